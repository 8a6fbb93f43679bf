// Prints the texts that a packed file's cells stand for.
import cores
import ./added_texts
import ./header { Sections }
import ./journal { JournaledFile }
import ./text_records
import ./text_table { Block, TextTable, block_texts }
import ./texts

// `loaded` has either all of a field's blocks or none of them.
pub type TextReader {
  file: read JournaledFile,
  sections: read Sections,
  tables: List<TextTable>,
  loaded: List<List<Block?>>,
}

// A table is loaded whole if that takes fewer reads than a block for each row would. A damaged
// block matters only once a cell needs it.
pub fn TextReader.new(
  file: JournaledFile,
  sections: Sections,
  take tables: List<TextTable>,
  rows: Size,
) -> TextReader {
  loaded = tables.map(each => {
    count = if each.block_count() < rows { each.block_count() } else { 0 }
    cores.map(
      List<Size>.filled_by(count, number => number),
      number => each.read_block(file, number),
    )
  })

  TextReader { file, sections, tables, loaded }
}

// Returns false if the text is damaged.
pub inline fn TextReader.write(self, field: Size, value: Int, edit out: List<u8>) -> Bool {
  require value < texts.first_number

  if value >= texts.first_added {
    text = added_texts.read(@file, @sections, value) else return false
    text_records.write_text(text, edit out)
    return true
  }

  position = value - texts.first_packed
  if position >= @tables[field].count { return false }
  (number, index) = (position / block_texts, position % block_texts)
  if @loaded[field].is_empty() {
    return write_from(@tables[field].read_block(@file, number), index, edit out)
  }

  write_from(@loaded[field][number], index, edit out)
}

inline fn write_from(block: Block?, index: Size, edit out: List<u8>) -> Bool {
  sound = block else return false
  text_records.write_text(sound.text(index), edit out)
  true
}
