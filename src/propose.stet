// Proposes encodings for a field from a sample of its values. They're only guesses, and what each
// would cost is counted on the whole input before one is chosen.
import random
import ./encoding {
  CodeTable, Encoding, Mixed, NarrowWidth, Range, Step, TableWidth, Width, capacity,
}
import ./texts

// The grids that get the most votes are tried. Each try is a pass over the distinct values.
const grids_to_try = 6
const groups_per_size = 32

data Tally { value: Int, count: Size }

// The numbers that leave `remainder` when they're divided by `step`.
data Grid { step: Step, remainder: Int }

// An encoding, and how many of the sample's values it holds.
data Fit { encoding: Encoding, covered: Size }

// Returns the plain encoding, the best range of each width, and each code table that holds more of
// the sample than the others of its width or less. A field that has texts also gets a range that
// leaves codes for all of them, in each width that has enough. None has a code for another text.
pub fn encodings_for(sample: [Int], usual_texts: Size? = none) -> List<Encoding> {
  tallies = tally(sample)
  lowest = if usual_texts is none { Int.min_value() } else { texts.first_number }
  numbers = sample.filter(value => value >= lowest)
  number_tallies = tallies[tallies.partition_point(each => each.value < lowest)..]
  grids = likely_grids(numbers, number_tallies)
  var proposed: List<Encoding> = [:plain], most_covered = 0
  for width in [Width.one, :two, :four] {
    (range, covered) = best_range(width, capacity(width), lowest, grids, number_tallies)
    proposed.push(:range(range))
    most_covered = max(most_covered, covered)
    if usual_texts is some(text_count) and 0 < text_count < capacity(width) {
      (shorter, held) =
        best_range(width, capacity(width) - text_count, lowest, grids, number_tallies)
      proposed.push(:mixed(Mixed { range: shorter, text_count }))
      most_covered = max(most_covered, held + sample.size - numbers.size)
    }

    if width is :four or most_covered == sample.size { continue }

    codes = best_code_table(width, tallies)
    if codes.covered > most_covered {
      proposed.push(codes.encoding)
      most_covered = codes.covered
    }
  }

  proposed
}

// Returns the distinct values in rising order.
fn tally(sample: [Int]) -> List<Tally> {
  var values = copy sample, tallies = List<Tally>()
  values.sort_by_int(value => value)
  for run in values.chunks_by(value => value) {
    tallies.push(Tally { value: run[0], count: run.size })
  }

  tallies
}

// An exception takes more space than a table's entry, so even a value that's seen once is listed.
fn best_code_table(width: TableWidth, tallies: [Tally]) -> Fit {
  var commonest = copy tallies
  commonest.sort_by_int(each => -each.count)
  commonest.truncate(capacity(width))
  codes = CodeTable.new(width, commonest.map(each => each.value))
  Fit { encoding: :listed(codes), covered: commonest.sum(each => each.count) }
}

// Returns grids that many of the values may lie on, finest first.
//
// One stray value would spoil the common divisor of them all, so small groups vote as well. Groups
// of rows find a step despite many different strays, and groups of distinct values find it when
// nearly every row has the same value.
fn likely_grids(sample: [Int], tallies: [Tally]) -> List<Grid> {
  distinct_values = tallies.map(each => each.value)
  var grids: List<Grid> = [Grid { step: 1, remainder: 0 }]
  whole = grid_through(distinct_values)
  if whole is some(grid) { grids.push_unique(grid) }
  if sample.is_empty() { return grids }

  // The seed is fixed, so that the same input always gives the same file.
  var rng = random.new(1), votes = Map<Grid, Int>()
  for pool in [sample, distinct_values[..]] {
    for size in [3, 6, 12, 48] {
      for _ in 0..groups_per_size {
        group = List.filled_by(size, _ => pool[rng.below(pool.size)])
        if grid_through(group) is some(grid) { votes.increment(grid) }
      }
    }
  }

  for entry in votes.entry_list().sorted_by(entry => -entry.value).first_items(grids_to_try) {
    grids.push_unique(entry.key)
  }

  grids.sorted_by(grid => grid.step)
}

// Returns the coarsest grid that has all the values, or none if they're all the same or its step
// is too large for an Int.
fn grid_through(values: [Int]) -> Grid? {
  first = try values.first()
  var divisor = u64(0)
  for value in values {
    divisor = divisor.gcd(u64(i128(max(value, first)) - min(value, first)))
    if divisor == 1 { break }
  }

  step = try Step.of(try Int.of(divisor))
  Grid { step, remainder: first.floor_mod(step) }
}

// Returns the range whose first `room` codes hold the most values, and how many that is. A tie goes
// to the finest grid, which has the most room for later updates.
fn best_range(
  width: NarrowWidth,
  room: Size,
  lowest: Int,
  grids: [Grid],
  tallies: [Tally],
) -> (Range, Size) {
  var best = Range { width, base: 0, step: 1 }, most_covered = 0
  for grid in grids {
    on_grid = tallies.filter(each => each.value.floor_mod(grid.step) == grid.remainder)
    reach = i128(room - 1) * grid.step

    // The window is on_grid[low..=high], and slides up through the values.
    var low = 0, covered = 0
    for high in on_grid {
      covered += high.count
      while i128(high.value) - on_grid[low].value > reach {
        covered -= on_grid[low].count
        low += 1
      }

      if covered > most_covered {
        best = range_around(width, room, lowest, grid.step, on_grid[low].value, high.value)
        most_covered = covered
      }
    }
  }

  (best, most_covered)
}

// Returns a range that holds `low` and `high`. Its spare codes are for values that the sample
// missed, and for updates. It starts near zero if it can, and otherwise has room on both sides,
// down to `lowest`.
fn range_around(
  width: NarrowWidth,
  room: Size,
  lowest: Int,
  step: Step,
  low: Int,
  high: Int,
) -> Range {
  spare = room - 1 - (i128(high) - low) / step
  steps_below = if low >= 0 and low / step <= spare {
    i128(low / step)
  } else {
    min(spare / 2, (i128(low) - lowest) / step)
  }

  Range { width, base: Int(low - steps_below * step), step }
}
