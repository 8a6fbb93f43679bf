// Reads the texts that a packed file's cells stand for.
import cores
import ./added_texts
import ./header { Field, Sections }
import ./journal { JournaledFile }
import ./records { Batch }
import ./text_table { Block, TextTable, block_texts }
import ./texts

// The row is sound, but the text that it has in this field isn't.
pub data DamagedText { row: Size, field: Text }

// `loaded` has either all of a field's blocks or none of them.
pub type TextReader {
  file: read JournaledFile,
  fields: [Field],
  sections: read Sections,
  tables: [TextTable],  // those of `sections`, one step nearer for each cell
  loaded: List<List<Block?>>,
}

// `rows` is how many will be read. A table is loaded whole if that takes fewer reads than a block
// for each row would. A damaged block matters only once a cell needs it.
pub fn TextReader.new(
  file: JournaledFile,
  fields: [Field],
  sections: Sections,
  rows: Size,
) -> TextReader {
  tables = sections.text_tables[..]
  loaded = tables.map(each => {
    count = if each.block_count() < rows { each.block_count() } else { 0 }
    cores.map(
      List<Size>.filled_by(count, number => number),
      number => each.read_block(file, number),
    )
  })

  TextReader { file, fields, sections, tables, loaded }
}

// Fails for the first damaged text, going along each row in turn.
pub fn TextReader.check(self, batch: Batch, first_row: Size) {
  for row in 0..batch.rows {
    for field in 0..@tables.size {
      if batch.columns[field][row] is some(value) and value < texts.first_number {
        @with_text(first_row + row, field, value, _ => {})
      }
    }
  }
}

// Passes `use` the text that a cell's value stands for. `row` is only for naming damage.
pub inline fn TextReader.with_text(self, row: Size, field: Size, value: Int, use: fn([u8])) {
  require value < texts.first_number

  if value >= texts.first_added {
    return use(added_texts.read(@file, @sections, value) else fail @damage(row, field))
  }

  position = value - texts.first_packed
  if position >= @tables[field].count { fail @damage(row, field) }
  (number, index) = (position / block_texts, position % block_texts)
  if @loaded[field].is_empty() {
    block = @tables[field].read_block(@file, number) else fail @damage(row, field)
    use(block.text(index))
  } else {
    block = @loaded[field][number] else fail @damage(row, field)
    use(block.text(index))
  }
}

fn TextReader.damage(self, row: Size, field: Size) -> DamagedText {
  DamagedText { row, field: @fields[field].name }
}
