// Says what the writer has done after each row, and shows that no write disturbs an earlier one.
// Nothing here runs.

part of writer

spec fn is_writable(records: Records, plan: Plan) -> Bool {
  opaque

  plan.is_for(records) and plan.size <= format.max_batch_size
}

spec fn row_count(plan: Plan) -> Int { plan.templates.size + plan.placements.size }
spec fn table_count(plan: Plan) -> Int { plan.table_users.count(users => users > 0) }

spec fn source_at(plan: Plan, row: Int) -> Int {
  if 0 <= row < plan.templates.size {
    plan.templates[row].source
  } else {
    row - plan.templates.size
  }
}

spec fn placement_at(plan: Plan, row: Int) -> Placement {
  require 0 <= row < row_count(plan)

  if row >= plan.templates.size { return plan.placements[row - plan.templates.size] }
  Placement { template: 0, row: plan.templates[row].row }
}

spec fn base_at(records: Records, plan: Plan, row: Int) -> [Cell] {
  require 0 <= row < row_count(plan)

  inherited_cells(records, plan.templates, placement_at(plan, row).template)
}

spec fn stored_at(records: Records, plan: Plan, row: Int) -> [Cell] {
  require 0 <= row < row_count(plan)

  stored_cells(
    records.cells_at(source_at(plan, row)),
    base_at(records, plan, row),
    records.field_count,
  )
}

spec fn entry_at(plan: Plan, row: Int) -> Int {
  plan.header_size() + 9 * row + max(row - plan.templates.size, 0)
}

spec fn table_at(records: Records, plan: Plan, index: Int) -> Int {
  entry_at(plan, row_count(plan)) + index * layout.table_size(records.field_count)
}

// How many bytes the first rows take.
spec fn rows_size(plan: Plan, rows: Int) -> Int {
  opaque

  require 0 <= rows <= row_count(plan)
  claim result >= 0

  plan.templates[..min(rows, plan.templates.size)].sum(template => template.row.size)
    + plan.placements[..max(rows - plan.templates.size, 0)].sum(placement => placement.row.size)
}

spec fn has_header(bytes: [u8], records: Records, plan: Plan) -> Bool {
  bytes.size >= plan.header_size()
    and bytes[..4] == (if plan.sharing.values.size == 0 { "BID1".bytes } else { "BID2".bytes })
    and layout.shared_value_count(bytes) == plan.sharing.values.size
    and layout.number(bytes, 4, 4) == plan.size
    and layout.record_count(bytes) == records.count
    and layout.table_count(bytes) == table_count(plan)
    and layout.field_count(bytes) == records.field_count
    and layout.template_count(bytes) == plan.templates.size
}

spec fn has_row(
  bytes: [u8],
  records: Records,
  plan: Plan,
  references: [u32],
  row: Int,
  table_index: Int,
) -> Bool {
  opaque

  require 0 <= row < row_count(plan)

  entry = entry_at(plan, row)
  (values, width) = (layout.values_start(bytes, entry), layout.slot_width(bytes, entry))
  stored = stored_at(records, plan, row)
  layout.table_of(bytes, entry) == table_index
    and (row < plan.templates.size
      or layout.byte(bytes, entry + 9) == placement_at(plan, row).template)
    and plan.rows_start(records) <= values - stored.size * width
    and parts.has_cells(bytes, records, plan.sharing, references, values, width, stored)
}

spec fn Writer.has_table(self, records: Records, plan: Plan, table: Int) -> Bool {
  require 0 <= table < plan.field_sets.size

  if @table_indexes.get(table) is some(some(index)) {
    plan.table_users[table] > 0
      and index < @tables_written
      and plan.field_sets[table].size == records.field_count
      and parts.has_table(@output, table_at(records, plan, index), plan.field_sets[table])
  } else {
    true
  }
}

spec fn Writer.has_row(self, records: Records, plan: Plan, row: Int) -> Bool {
  require 0 <= row < row_count(plan)

  @table_indexes.get(placement_at(plan, row).row.table) is some(some(index))
    and has_row(@output, records, plan, @references, row, index)
}

// The output has the header, the shared values, the first rows with their entries and tables, and
// room for the rest.
spec fn Writer.has_written(self, records: Records, plan: Plan, rows: Int) -> Bool {
  0 <= rows <= row_count(plan)
    and @scratch.size == records.field_count
    and @tables_start == entry_at(plan, row_count(plan))
    and @table_indexes.size == plan.field_sets.size
    and @tables_written == @table_indexes.count(index => index is not none)
    and @tables_written <= table_count(plan)
    and @output.size == plan.rows_start(records) + rows_size(plan, rows)
    and has_header(@output, records, plan)
    and @references.size == plan.sharing.uses.size
    and parts.has_shared_values(
      @output,
      records,
      plan.sharing,
      @references,
      plan.tables_end(records),
    )
    and (every table in 0..plan.field_sets.size { @has_table(records, plan, table) })
    and (every row in 0..rows { @has_row(records, plan, row) })
}

proof fn plan_has_room(records: Records, plan: Plan) {
  require is_writable(records, plan)
  claim plan.placements.size == records.count and plan.templates.size <= 255
  claim every template in plan.templates { template.source < records.count }
  claim rows_size(plan, 0) == 0 and plan.sharing.is_for(records)
  claim plan.rows_start(records) + rows_size(plan, row_count(plan)) == plan.size
  claim entry_at(plan, row_count(plan)) <= plan.tables_end(records),
    plan.size <= format.max_batch_size
}

proof fn row_is_planned(records: Records, plan: Plan, row: Int) {
  spec placement = placement_at(plan, row)

  require is_writable(records, plan), 0 <= row < row_count(plan)

  claim 0 <= source_at(plan, row) < records.count
  claim placement.fits(records, plan.field_sets, plan.sharing, plan.templates, source_at(plan, row))
  claim rows_size(plan, row + 1) == rows_size(plan, row) + placement.row.size
  claim rows_size(plan, row + 1) <= rows_size(plan, row_count(plan))
}

// A table that's in use and isn't written yet has a place among the tables.
proof fn table_has_room(writer: Writer, records: Records, plan: Plan, rows: Int, table: Int) {
  require writer.has_written(records, plan, rows), 0 <= table < plan.field_sets.size
  require plan.table_users[table] > 0, writer.table_indexes[table] is none
  claim writer.tables_written < table_count(plan)
  claim table_at(records, plan, writer.tables_written + 1) <= plan.tables_end(records)
}

proof fn header_stays(a: [u8], b: [u8], records: Records, plan: Plan) {
  require has_header(a, records, plan), agree(a, b, 0, plan.header_size())
  claim has_header(b, records, plan)
}

proof fn row_stays(
  a: [u8],
  b: [u8],
  records: Records,
  plan: Plan,
  references: [u32],
  row: Int,
  table_index: Int,
) {
  require 0 <= row < row_count(plan), has_row(a, records, plan, references, row, table_index)
  require agree(a, b, entry_at(plan, row), entry_at(plan, row + 1))
  require agree(a, b, plan.rows_start(records), a.size)
  claim has_row(b, records, plan, references, row, table_index)

  entry = entry_at(plan, row)
  (values, width) = (layout.values_start(a, entry), layout.slot_width(a, entry))
  parts.cells_stay(
    a,
    b,
    records,
    plan.sharing,
    references,
    values,
    width,
    stored_at(records, plan, row),
  )
}

proof fn table_was_added(
  before: Writer,
  after: Writer,
  records: Records,
  plan: Plan,
  rows: Int,
  added: Int,
) {
  spec start = table_at(records, plan, before.tables_written)
  spec size = layout.table_size(records.field_count)

  require is_writable(records, plan), before.has_written(records, plan, rows)
  require 0 <= added < plan.field_sets.size, start + size <= plan.tables_end(records)
  require plan.table_users[added] > 0, before.table_indexes[added] is none
  require after.scratch.size == before.scratch.size, after.tables_start == before.tables_start
  require after.references == before.references
  require after.tables_written == before.tables_written + 1
  require after.table_indexes
    == before.table_indexes.with_item_at(added, some(before.tables_written))
  require differ_only_in(before.output, after.output, start, start + size)
  require parts.has_table(after.output, start, plan.field_sets[added])
  require plan.field_sets[added].size == records.field_count

  claim after.has_written(records, plan, rows)

  scaling_keeps_order(0, before.tables_written, size)
  parts.shared_values_stay(
    before.output,
    after.output,
    records,
    plan.sharing,
    before.references,
    plan.tables_end(records),
  )
  prove every table in 0..plan.field_sets.size { after.has_table(records, plan, table) } by {
    if before.table_indexes[table] is some(index) {
      parts.table_stays(
        before.output,
        after.output,
        table_at(records, plan, index),
        plan.field_sets[table],
      )
    }
  }

  prove every row in 0..rows { after.has_row(records, plan, row) } by {
    index = before.table_indexes[placement_at(plan, row).row.table] else 0
    row_stays(before.output, after.output, records, plan, before.references, row, index)
  }
}

proof fn row_was_added(
  before: Writer,
  after: Writer,
  records: Records,
  plan: Plan,
  added: Int,
  table_index: u32,
) {
  require is_writable(records, plan),
    before.has_written(records, plan, added),
    added < row_count(plan)
  require after.scratch.size == before.scratch.size, after.tables_start == before.tables_start
  require after.references == before.references
  require after.tables_written == before.tables_written, after.table_indexes == before.table_indexes
  require after.output.size == plan.rows_start(records) + rows_size(plan, added + 1)
  require agree(before.output, after.output, 0, entry_at(plan, added))
  require agree(before.output, after.output, entry_at(plan, added + 1), before.output.size)
  require after.table_indexes.get(placement_at(plan, added).row.table) == some(some(table_index))
  require has_row(after.output, records, plan, before.references, added, table_index)
  claim after.has_written(records, plan, added + 1)

  header_stays(before.output, after.output, records, plan)
  parts.shared_values_stay(
    before.output,
    after.output,
    records,
    plan.sharing,
    before.references,
    plan.tables_end(records),
  )
  prove every table in 0..plan.field_sets.size { after.has_table(records, plan, table) } by {
    if before.table_indexes[table] is some(index) {
      parts.table_stays(
        before.output,
        after.output,
        table_at(records, plan, index),
        plan.field_sets[table],
      )
    }
  }

  prove every row in 0..added { after.has_row(records, plan, row) } by {
    index = before.table_indexes[placement_at(plan, row).row.table] else 0
    row_stays(before.output, after.output, records, plan, before.references, row, index)
  }
}

spec fn Writer.is_finished(self, records: Records, plan: Plan) -> Bool {
  opaque

  is_writable(records, plan) and @has_written(records, plan, row_count(plan))
}

proof fn header_is_finished(writer: Writer, records: Records, plan: Plan) {
  require writer.is_finished(records, plan)
  claim has_header(writer.output, records, plan) and layout.is_batch(writer.output)
  claim layout.tables_end(writer.output) == plan.tables_end(records)
    and plan.sharing.is_for(records)
  claim is_writable(records, plan) and plan.placements.size == records.count
}

// A row has the fields that differ from its base, and no others.
proof fn row_reads_back(writer: Writer, records: Records, plan: Plan, row: Int, field: Int) {
  spec bytes = writer.output
  spec entry = entry_at(plan, row)
  spec cells = records.cells_at(source_at(plan, row))
  spec base = base_at(records, plan, row)

  require writer.is_finished(records, plan),
    0 <= row < row_count(plan),
    0 <= field < records.field_count

  claim layout.is_sound_row(bytes, entry, field)
  claim (layout.slot_number(bytes, entry, field) != 0) == (cells[field] != base[field])
  claim if cells[field] != base[field] {
    layout.row_value(bytes, entry, field) == records.value_of(cells[field])
  }

  claim if cells[field] != base[field] {
    index = layout.slot_number(bytes, entry, field) - 1
    stored_at(records, plan, row).get(index) == cells[field]
  }

  claim if cells[field] != base[field] and plan.sharing.has(cells[field]) {
    layout.row_span(bytes, entry, field)
      == parts.shared_span(bytes, writer.references, cells[field])
  }

  unfold writer.is_finished(records, plan)
  header_is_finished(writer, records, plan)
  row_is_planned(records, plan, row)
  table = placement_at(plan, row).row.table
  index = writer.table_indexes[table] else 0
  prove writer.has_row(records, plan, row) and writer.has_table(records, plan, table)

  fields = differences(cells, base)
  prove layout.table_start(bytes, index) == table_at(records, plan, index)
  unfold parts.has_table(bytes, table_at(records, plan, index), fields)
  prove layout.slot_number(bytes, entry, field) == parts.item_for(fields, field)
  if cells[field] != base[field] {
    parts.rank_finds_cell(cells, base, cells.size)
    (values, width) = (layout.values_start(bytes, entry), layout.slot_width(bytes, entry))
    parts.slot_reads_back(
      bytes,
      records,
      plan.sharing,
      writer.references,
      values,
      width,
      stored_at(records, plan, row),
      parts.rank(fields, field),
    )
  }
}

proof fn field_reads_back(writer: Writer, records: Records, plan: Plan, record: Int, field: Int) {
  spec bytes = writer.output
  spec supplied = records.value(record, field)

  require writer.is_finished(records, plan),
    0 <= record < records.count,
    0 <= field < records.field_count

  claim layout.is_readable(bytes, record, field) and layout.value(bytes, record, field) == supplied
  claim layout.overrides(bytes, record, field)
    == (supplied != layout.inherited(bytes, record, field))

  header_is_finished(writer, records, plan)
  row = plan.templates.size + record
  row_is_planned(records, plan, row)
  row_reads_back(writer, records, plan, row, field)
  template = plan.placements[record].template
  prove layout.template_of(bytes, record) == template by {
    prove writer.has_row(records, plan, row)
  }

  if template > 0 { row_reads_back(writer, records, plan, template - 1, field) }
  base = base_at(records, plan, row)
  prove layout.inherited(bytes, record, field) == records.value_of(base[field])
  cells_stand_for_values(records, records.cells_at(record)[field], base[field])
}

proof fn table_is_shared(writer: Writer, records: Records, plan: Plan, a: Int, b: Int) {
  require writer.is_finished(records, plan), 0 <= a < records.count, 0 <= b < records.count
  require layout.override_same_fields(writer.output, a, b)
  claim layout.have_one_table(writer.output, a, b)

  header_is_finished(writer, records, plan)
  (row_a, row_b) = (plan.templates.size + a, plan.templates.size + b)
  row_is_planned(records, plan, row_a)
  row_is_planned(records, plan, row_b)
  fields_a = differences(records.cells_at(a), base_at(records, plan, row_a))
  fields_b = differences(records.cells_at(b), base_at(records, plan, row_b))
  prove every field in 0..records.field_count { fields_a[field] == fields_b[field] } by {
    row_reads_back(writer, records, plan, row_a, field)
    row_reads_back(writer, records, plan, row_b, field)
    prove layout.overrides(writer.output, a, field) == layout.overrides(writer.output, b, field)
  }

  prove writer.has_row(records, plan, row_a) and writer.has_row(records, plan, row_b)
}

proof fn batch_is_finished(writer: Writer, records: Records, plan: Plan) {
  spec bytes = writer.output

  require writer.is_finished(records, plan)

  claim holds(bytes, records)
    and layout.stores_only_differences(bytes)
    and layout.shares_tables(bytes)

  header_is_finished(writer, records, plan)
  prove every record in 0..records.count {
    every field in 0..records.field_count {
      supplied = records.value(record, field)
      layout.is_readable(bytes, record, field)
        and layout.value(bytes, record, field) == supplied
        and layout.overrides(bytes, record, field)
          == (supplied != layout.inherited(bytes, record, field))
    }
  } by {
    field_reads_back(writer, records, plan, record, field)
  }

  prove every a in 0..records.count {
    every b in 0..records.count {
      if layout.override_same_fields(bytes, a, b) { layout.have_one_table(bytes, a, b) }
    }
  } by {
    table_is_shared(writer, records, plan, a, b)
  }
}

proof fn value_is_stored_once(
  writer: Writer,
  records: Records,
  plan: Plan,
  row_a: Int,
  field_a: Int,
  row_b: Int,
  field_b: Int,
) {
  spec bytes = writer.output

  require writer.is_finished(records, plan), plan.sharing.is_on
  require 0 <= row_a < row_count(plan), 0 <= field_a < records.field_count
  require 0 <= row_b < row_count(plan), 0 <= field_b < records.field_count

  claim not layout.is_stored_twice(bytes, row_a, field_a, row_b, field_b)

  if not layout.is_stored_twice(bytes, row_a, field_a, row_b, field_b) { return }
  header_is_finished(writer, records, plan)
  prove layout.row_entry(bytes, row_a) == entry_at(plan, row_a)
    and layout.row_entry(bytes, row_b) == entry_at(plan, row_b)
  unfold layout.is_stored_twice(bytes, row_a, field_a, row_b, field_b)
  row_reads_back(writer, records, plan, row_a, field_a)
  row_reads_back(writer, records, plan, row_b, field_b)
  (a, b) = (
    records.cells_at(source_at(plan, row_a))[field_a],
    records.cells_at(source_at(plan, row_b))[field_b],
  )
  cells_stand_for_values(records, a, b)

  // So one long cell is in two slots. But then it's shared, and both lead to the same bytes.
  prove a == b and value_size(a) >= 32
  index_a = layout.slot_number(bytes, entry_at(plan, row_a), field_a) - 1
  index_b = layout.slot_number(bytes, entry_at(plan, row_b), field_b) - 1
  row_is_counted(records, plan, row_a)
  row_is_counted(records, plan, row_b)
  long_value_is_shared(records, plan.rows(records), plan.sharing, row_a, index_a, row_b, index_b)
}

proof fn row_is_counted(records: Records, plan: Plan, row: Int) {
  require is_writable(records, plan), 0 <= row < row_count(plan)
  claim uses.are_counted(records, plan.rows(records), plan.sharing)
  claim row < plan.rows(records).size and plan.rows(records)[row] == stored_at(records, plan, row)
}

proof fn long_values_are_stored_once(writer: Writer, records: Records, plan: Plan) {
  require writer.is_finished(records, plan)
  claim if plan.sharing.is_on { layout.stores_long_values_once(writer.output) }

  if not plan.sharing.is_on { return }
  prove every row_a in 0..row_count(plan) {
    every row_b in 0..row_count(plan) {
      every field_a in 0..records.field_count {
        every field_b in 0..records.field_count {
          not layout.is_stored_twice(writer.output, row_a, field_a, row_b, field_b)
        }
      }
    }
  } by {
    value_is_stored_once(writer, records, plan, row_a, field_a, row_b, field_b)
  }
}
