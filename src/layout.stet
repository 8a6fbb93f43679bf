// Lays out a row, and chooses the widths that make the whole file smallest.
//
// A row has its widest fields first, so each is aligned to its own width, and is padded to a
// multiple of the widest, so the next row is too. Narrowing a field may therefore save nothing,
// and the fields have to be chosen together.
import ./encoding { Width }

pub data RowLayout { offsets: List<Size>, size: Size, padding: Size }

// Whether each field is inside the row, and no two of them share a byte.
pub spec fn RowLayout.has_room_for(self, widths: [Width]) -> Bool {
  @size >= widths.size and are_placed(@offsets, widths, @size, _ => true)
}

// The same, for just the chosen fields, and for a row that ends at `end`.
spec fn are_placed(offsets: [Size], widths: [Width], end: Int, is_chosen: fn(Int) -> Bool) -> Bool {
  offsets.size == widths.size
    and (every a, width in widths {
      if is_chosen(a) { offsets[a] + width.bytes <= end }
    })
    and every a in 0..widths.size {
      every b in 0..widths.size {
        if a != b and is_chosen(a) and is_chosen(b) {
          offsets[a] + widths[a].bytes <= offsets[b] or offsets[b] + widths[b].bytes <= offsets[a]
        }
      }
    }
}

pub fn RowLayout.new(widths: [Width]) -> RowLayout {
  claim result.has_room_for(widths)
  claim result.size == padded_size(widths)
  claim result.size == widths.sum(width => width.bytes) + result.padding

  var offsets = List<Size>.filled(widths.size, 0), used = 0
  for done, width in reverse Width.all {
    // The wider fields have been placed, and fill the first `used` bytes.
    invariant are_placed(offsets, widths, used, field => Int(widths[field]) >= done)
    invariant used == widths.sum(each => if Int(each) >= done { each.bytes } else { 0 })

    spec wider = used
    for field, field_width in widths {
      invariant are_placed(offsets, widths, used, other => {
        Int(widths[other]) > done or (widths[other] == width and other < field)
      })

      invariant used
        == wider + widths[..field].sum(each => if each == width { each.bytes } else { 0 })

      if field_width == width {
        offsets[field] = used
        used += width.bytes
      }
    }
  }

  size = row_size(widths)
  RowLayout { offsets, size, padding: size - used }
}

spec fn widest_bytes(widths: [Width]) -> Int {
  if widths.has(:eight) { return 8 }
  if widths.has(:four) { return 4 }
  if widths.has(:two) { 2 } else { 1 }
}

pub spec fn padded_size(widths: [Width]) -> Int {
  used = widths.sum(width => width.bytes)
  alignment = widest_bytes(widths)
  (used + alignment - 1) / alignment * alignment
}

fn row_size(widths: [Width]) -> Int {
  claim result == padded_size(widths)

  var used = 0, alignment = 1
  for field, width in widths {
    invariant used == widths[..field].sum(each => each.bytes)
    invariant alignment == widest_bytes(widths[..field])

    used += width.bytes
    alignment = max(alignment, width.bytes)
  }

  used.round_up(alignment)
}

// One way to store a field. `side_bytes` is what its code table and its exceptions would take.
pub data Cost { width: Width, side_bytes: Size }

// The ways to store one field, of which the first is the plain one.
pub type Costs = List<Cost> where it.size > 0 and it[0].width is :eight

pub spec fn are_picks(fields: [Costs], picks: [Size]) -> Bool {
  picks.size == fields.size and every field, pick in picks { pick < fields[field].size }
}

// The space for all the rows and side tables, if each field is stored the way it's picked.
pub spec fn space_for(fields: [Costs], picks: [Size], rows: Int) -> Int {
  require are_picks(fields, picks)

  all = range_list(0, fields.size)
  rows * padded_size(all.map(field => fields[field][picks[field]].width))
    + all.sum(field => fields[field][picks[field]].side_bytes)
}

fn total_bytes(fields: [Costs], picks: [Size], rows: Size) -> Int {
  require picks.size == fields.size
  claim are_picks(fields, picks) and result == space_for(fields, picks, rows)

  picked = List.filled_by(fields.size, field => fields[field][picks[field]])
  rows * row_size(picked.map(cost => cost.width)) + picked.sum(cost => cost.side_bytes)
}

pub fn plain_picks(field_count: Size) -> List<Size> { List<Size>.filled(field_count, 0) }

// Picks one of each field's costs, for the smallest total.
pub fn choose(fields: [Costs], rows: Size) -> List<Size> {
  claim are_picks(fields, result)

  // The plain layout is kept unless another is smaller.
  claim result == plain_picks(fields.size)
    or space_for(fields, result, rows) < space_for(fields, plain_picks(fields.size), rows)

  var best = plain_picks(fields.size)
  for widest in Width.all {
    picks = cheapest_aligned_to(widest.bytes, fields, rows) else continue
    if total_bytes(fields, picks, rows) < total_bytes(fields, best, rows) { best = picks }
  }

  best
}

// The cheapest way that has been found to store the fields so far. It ends with `pick`, and goes
// back through the previous field's route at `from`.
data Route { bytes: Int, pick: Size, from: Size }

// Returns the cheapest picks for rows that are padded to `alignment`, or none if some field can't
// be that narrow. The padding depends only on the row's size modulo the alignment, so it's enough
// to keep the cheapest route to each remainder.
fn cheapest_aligned_to(alignment: Int, fields: [Costs], rows: Size) -> List<Size>? {
  var routes = List.filled(fields.size + 1, List<Route?>.filled(alignment, none))
  routes[0][0] = Route { bytes: 0, pick: 0, from: 0 }
  for field, costs in fields {
    for from in 0..alignment {
      so_far = routes[field][from] else continue
      for pick, cost in costs {
        if cost.width.bytes > alignment { continue }
        bytes = so_far.bytes + rows * cost.width.bytes + cost.side_bytes
        edit best = routes[field + 1][(from + cost.width.bytes) % alignment]
        if best is some(other) and other.bytes <= bytes { continue }
        best = Route { bytes, pick, from }
      }
    }
  }

  var endings = List<(Int, Size)>()
  for remainder, route in routes[fields.size] {
    padding = remainder.round_up(alignment) - remainder
    if route is some(found) { endings.push((found.bytes + rows * padding, remainder)) }
  }

  var remainder = (try endings.min()).1, picks = plain_picks(fields.size)
  for field in reverse 0..fields.size {
    route = routes[field + 1][remainder] else panic("a route comes from one that was found")
    picks[field] = route.pick
    remainder = route.from
  }

  picks
}
