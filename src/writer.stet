// Turns a plan into the bytes that format.stet describes.

part writer_proof

import ./format
import ./layout
import ./parts { agree, differ_only_in }
import ./plan { Placement, Plan, base_of, inherited_cells }
import ./records { Cell, Records, absent, cells_stand_for_values, value_size }
import ./rows { size_of, stored_cells, stored_size }
import ./tables { TableId, differences }
import ./uses { long_value_is_shared }

// The bytes are a batch, and each of its fields reads as it was supplied.
pub spec fn holds(bytes: [u8], records: Records) -> Bool {
  layout.is_batch(bytes)
    and layout.record_count(bytes) == records.count
    and layout.field_count(bytes) == records.field_count
    and every record in 0..records.count {
      every field in 0..records.field_count {
        layout.is_readable(bytes, record, field)
          and layout.value(bytes, record, field) == records.value(record, field)
      }
    }
}

pub fn write(records: Records, plan: Plan) -> List<u8> {
  require plan.size <= format.max_batch_size
  proved require plan.is_for(records)
  claim result.size == plan.size and layout.template_count(result) == plan.templates.size
  claim holds(result, records)
  claim layout.stores_only_differences(result) and layout.shares_tables(result)
  claim if plan.sharing.is_on { layout.stores_long_values_once(result) }
  claim never panics

  var writer = Writer.new(records, plan)
  for index, template in plan.templates {
    // Each earlier row is still as it was written, with its entry and its table.
    invariant writer.has_written(records, plan, index)

    writer.write_row(records, plan, index, template.source, Placement {
      template: 0,
      row: template.row,
    })
  }

  for record, placement in plan.placements {
    // The same, where the records' rows come after the templates'.
    invariant writer.has_written(records, plan, plan.templates.size + record)

    writer.write_row(records, plan, plan.templates.size + record, record, placement)
  }

  proof batch_is_finished(writer, records, plan)
  proof long_values_are_stored_once(writer, records, plan)
  take writer.output
}

// The header, entries and tables are filled in where they lie, and rows are appended.
type Writer {
  output: List<u8>,
  tables_start: Size,
  tables_written: u32,
  table_indexes: List<u32?>,  // By TableId, for the tables that have been written.
  references: List<u32>,      // To the shared values, by long_number.
  scratch: List<Cell>,
}

fn Writer.new(records: Records, plan: Plan) -> Writer {
  proved require is_writable(records, plan)
  claim result.has_written(records, plan, 0)

  shared_value_count = plan.sharing.values.size
  header_size = format.header_size(shared_value_count)
  tables_start = format.record_entry(header_size, u8(plan.templates.size), u32(records.count))
  table_count = plan.table_users.count(users => users > 0)

  var output = List<u8>()
  output.reserve(plan.size)
  output.extend(if shared_value_count == 0 { format.magic } else { format.sharing_magic })
  output.grow_to(tables_start + table_count * format.table_size(records.field_count), 0)
  output.store_le32(format.size_at, u32(plan.size))
  output.store_le32(format.record_count_at, u32(records.count))
  output.store_le32(format.table_count_at, u32(table_count))
  output.store_le16(format.field_count_at, records.field_count)
  output[format.template_count_at] = u8(plan.templates.size)
  if shared_value_count > 0 {
    output.store_le32(format.shared_value_count_at, u32(shared_value_count))
  }

  references = parts.append_shared_values(records, plan.sharing, edit output)

  Writer {
    output,
    tables_start,
    tables_written: 0,
    table_indexes: List.filled(plan.table_users.size, none),
    references,
    scratch: List.filled(records.field_count, absent),
  }
}

// Writes a row with the given record's cells. Rows are numbered from 0, with the templates first.
fn Writer.write_row(
  edit self,
  records: Records,
  plan: Plan,
  row: Size,
  source: Size,
  placement: Placement,
) {
  proved require is_writable(records, plan), @has_written(records, plan, row), row < row_count(plan)
  proved require source == source_at(plan, row), placement == placement_at(plan, row)
  claim @has_written(records, plan, row + 1)

  proof plan_has_room(records, plan)
  proof row_is_planned(records, plan, row)
  cells = records.cells_of(source)
  base = base_of(records, plan.templates, placement.template)
  table = placement.row.table
  table_index = @table_indexes[table] else {
    spec before = self
    proof table_has_room(self, records, plan, row, table)
    index = @write_table(table, cells, base)
    proof table_was_added(before, self, records, plan, row, table)
    index
  }

  spec before = self
  count = parts.gather(cells, base, edit @scratch)
  proof unfold stored_size(cells, base, plan.sharing)
  proof unfold size_of(@scratch[..count], plan.sharing)
  (values, width) =
    parts.append_row(records, plan.sharing, @references, @scratch[..count], edit @output)

  spec appended = @output
  record = row - plan.templates.size
  entry = format.header_size(plan.sharing.values.size)
    + min(row, plan.templates.size) * format.template_entry_size
    + max(record, 0) * format.record_entry_size
  template = if record >= 0 { some(placement.template) } else { none }
  parts.write_entry(entry, u32(values), table_index, u8(width), template, edit @output)
  proof parts.cells_stay(
    appended,
    @output,
    records,
    plan.sharing,
    @references,
    values,
    width,
    stored_at(records, plan, row),
  )
  prove has_row(@output, records, plan, @references, row, table_index)
  proof row_was_added(before, self, records, plan, row, table_index)
}

// Writes a table for the first row that uses it, and returns its index in the batch.
fn Writer.write_table(edit self, table: TableId, cells: [Cell], base: [Cell]) -> u32 {
  index = @tables_written
  start = @tables_start + Int(index) * format.table_size(u16(cells.size))
  parts.write_table(cells, base, start, edit @output)
  @table_indexes[table] = index
  @tables_written += 1
  index
}
