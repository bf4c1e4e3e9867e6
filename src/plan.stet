// Says how a batch will be laid out, and exactly how many bytes that takes.

import ./format
import ./records { Cell, Records, value_size }
import ./tables { TableId, Tables }

// How one record is stored. The size is that of its slots and values.
pub data Row { size: Size, table: TableId }

pub type Plan {
  pub readonly rows: List<Row>,
  pub readonly table_users: List<u32>,  // How many rows use each table, by TableId.
  pub readonly size: Size,              // Of the whole encoded batch.
}

// Returns the plan with no templates.
pub fn Plan.plain(records: Records, edit tables: Tables) -> Plan {
  rows = List.filled_by(records.count, record => {
    cells = records.cells_of(record)
    Row { size: row_size(cells, records.blank()), table: tables.id_for(cells, records.blank()) }
  })

  measured(records, tables, rows)
}

// Every plan is made here, so its size is never an estimate or out of date.
fn measured(records: Records, tables: Tables, take rows: List<Row>) -> Plan {
  var table_users = List.filled(tables.count(), u32(0))
  var size: Size = format.header_size
  for row in rows {
    size += format.record_entry_size + row.size
    table_users[row.table] += 1
  }

  size += table_users.count(users => users > 0) * format.table_size(records.field_count)
  Plan { rows, table_users, size }
}

// Returns the size of a row that stores the cells that differ from its base.
pub simd fn row_size(cells: [Cell], base: [Cell]) -> Size {
  require cells.size == base.size, cells.size <= u16.max_value()

  var slot_count = 0, value_bytes = 0
  for field, cell in cells {
    differs = cell != base[field]
    slot_count += Int(differs)
    value_bytes += if differs { value_size(cell) } else { 0 }
  }

  format.row_size(slot_count, value_bytes)
}
