// Turns a plan into the bytes that format.stet describes.

import ./format
import ./parts
import ./plan { Plan, base_of }
import ./records { Cell, Records, absent }
import ./rows { stored_size }
import ./tables { TableId }

pub fn write(records: Records, plan: Plan) -> List<u8> {
  require plan.size <= format.max_batch_size
  proved require plan.is_for(records)

  var writer = Writer.new(records, plan)
  var entry: Size = format.header_size
  for template in plan.templates {
    cells = records.cells_of(template.source)
    writer.write_row(records, entry, template.row.table, cells, records.blank())
    entry += format.template_entry_size
  }

  for record, placement in plan.placements {
    base = base_of(records, plan.templates, placement.template)
    writer.write_row(records, entry, placement.row.table, records.cells_of(record), base)
    writer.output[entry + format.template_at] = placement.template
    entry += format.record_entry_size
  }

  if writer.output.size != plan.size { panic("the batch isn't the size that was planned") }
  take writer.output
}

// The header, entries and tables are filled in where they lie, and rows are appended.
type Writer {
  output: List<u8>,
  tables_start: Size,
  tables_written: u32,
  table_indexes: List<u32?>,  // By TableId, for the tables that have been written.
  scratch: List<Cell>,
}

fn Writer.new(records: Records, plan: Plan) -> Writer {
  tables_start = format.header_size
    + plan.templates.size * format.template_entry_size
    + records.count * format.record_entry_size
  table_count = plan.table_users.count(users => users > 0)

  var output = List<u8>()
  output.reserve(plan.size)
  output.extend(format.magic)
  output.grow_to(tables_start + table_count * format.table_size(records.field_count), 0)
  output.store_le32(format.size_at, u32(plan.size))
  output.store_le32(format.record_count_at, u32(records.count))
  output.store_le32(format.table_count_at, u32(table_count))
  output.store_le16(format.field_count_at, records.field_count)
  output[format.template_count_at] = u8(plan.templates.size)

  Writer {
    output,
    tables_start,
    tables_written: 0,
    table_indexes: List.filled(plan.table_users.size, none),
    scratch: List.filled(records.field_count, absent),
  }
}

// Appends the cells that differ from the base, and fills in the entry at the given position.
fn Writer.write_row(
  edit self,
  records: Records,
  entry: Size,
  table: TableId,
  cells: [Cell],
  base: [Cell],
) {
  proved require stored_size(cells, base) <= format.max_batch_size
  proved require every cell in cells { records.knows(cell) }

  count = parts.gather(cells, base, edit @scratch)
  (values, width) = parts.append_row(records, @scratch[..count], edit @output)
  table_index = @table_indexes[table] else { @write_table(table, cells, base) }
  @output.store_le32(entry, u32(values))
  @output.store_le32(entry + format.table_at, table_index)
  @output[entry + format.slot_width_at] = u8(width)
}

// Writes a table for the first row that uses it, and returns its index in the batch.
fn Writer.write_table(edit self, table: TableId, cells: [Cell], base: [Cell]) -> u32 {
  field_count = u16(cells.size)
  index = @tables_written
  start = @tables_start + Int(index) * format.table_size(field_count)
  parts.write_table(cells, base, start, edit @output)
  @table_indexes[table] = index
  @tables_written += 1
  index
}
