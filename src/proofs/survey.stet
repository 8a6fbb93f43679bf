// Ties the totals that `layout.choose` compares to the sizes of files.
part of survey

spec fn is_cost_of(cost: Cost, each: Encoding, exceptions: Int, cell_count: Int) -> Bool {
  cost.width == each.width()
    and cost.side_bytes == each.table_bytes() + exceptions * side_table.entry_bytes(cell_count)
}

// A file takes the space that was counted for its picks, and an overhead that they can't change.
proof fn totals_agree(
  packed: Header,
  names: [Text],
  kept: [FieldTexts?],
  costs: [Costs],
  picks: [Size],
) {
  require layout.are_picks(costs, picks), packed.fields.size == costs.size
  require packed.fields.map(field => field.name) == names
  require packed.fields.map(field => field.texts) == kept
  require every index, field in packed.fields {
    is_cost_of(
      costs[index][picks[index]],
      field.encoding,
      field.exceptions,
      packed.rows * costs.size,
    )
  }

  claim packed.file_bytes()
    == header.fixed_bytes(packed.format, names, packed.rows)
      + kept.sum(each => header.text_keeping_bytes(each))
      + layout.space_for(costs, picks, packed.rows)

  spec all = range_list(0, costs.size)
  spec entry_bytes = side_table.entry_bytes(packed.rows * costs.size)
  prove packed.widths() == all.map(field => costs[field][picks[field]].width)
  prove every count in 0..=costs.size {
    range_list(0, count).sum(field => costs[field][picks[field]].side_bytes)
      == packed.fields[..count].sum(field => field.encoding.table_bytes())
        + packed.fields[..count].sum(field => field.exceptions) * entry_bytes
  }
}

proof fn size_when_plain(packed: Header) {
  require every field in packed.fields { field.encoding is :plain }
  claim layout.padded_size(packed.widths()) == 8 * packed.fields.size
  claim packed.fields.sum(field => field.encoding.table_bytes()) == 0
}
