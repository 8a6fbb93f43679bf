// Ties the totals that `layout.choose` compares to the sizes of files.
part of survey

spec fn is_cost_of(cost: Cost, each: Encoding, exceptions: Int, cell_count: Int) -> Bool {
  cost.width == each.width()
    and cost.side_bytes == each.table_bytes() + exceptions * side_table.entry_bytes(cell_count)
}

// A file takes the space that was counted for its picks, and an overhead that they can't change.
proof fn totals_agree(
  planned: Header,
  names: [Text],
  summaries: [TextSummary?],
  costs: [Costs],
  picks: [Size],
) {
  require layout.are_picks(costs, picks), planned.fields.size == costs.size
  require planned.fields.map(field => field.name) == names
  require planned.fields.map(field => field.text_summary) == summaries
  require every index, field in planned.fields {
    is_cost_of(
      costs[index][picks[index]],
      field.encoding,
      field.exceptions,
      planned.rows * costs.size,
    )
  }

  claim planned.file_bytes()
    == header.fixed_bytes(planned.format, names, planned.rows)
      + summaries.sum(each => header.text_keeping_bytes(each))
      + layout.space_for(costs, picks, planned.rows)

  spec all = range_list(0, costs.size)
  spec entry_bytes = side_table.entry_bytes(planned.rows * costs.size)
  prove planned.widths() == all.map(field => costs[field][picks[field]].width)
  prove every count in 0..=costs.size {
    range_list(0, count).sum(field => costs[field][picks[field]].side_bytes)
      == planned.fields[..count].sum(field => field.encoding.table_bytes())
        + planned.fields[..count].sum(field => field.exceptions) * entry_bytes
  }
}

proof fn size_when_plain(planned: Header) {
  require every field in planned.fields { field.encoding is :plain }
  claim layout.padded_size(planned.widths()) == 8 * planned.fields.size
  claim planned.fields.sum(field => field.encoding.table_bytes()) == 0
}
