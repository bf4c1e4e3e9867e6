// What every price of a template is made from. A group is the records that differ from a template
// in the same fields, and so would share a table.

import ./format
import ./records { Cell }
import ./rows { row_size_under }
import ./sharing { Sharing }
import ./tables { TableId, Tables }

// The row that a record would have on a new template. `index` is the record's position among those
// that were looked at, so it's the record's number unless those were a sample.
pub data Move { index: Size, row_size: Size, group: TableId }

// The records that could gain from a new template. `groups` numbers their tables, apart from any
// plan's.
pub data Gainers { moves: List<Move>, groups: Tables }

pub fn Gainers.new(field_count: u16) -> Gainers {
  Gainers { moves: [], groups: Tables.new(field_count) }
}

// Adds a record's move, if its row on the new base would take less than the record costs now.
pub inline fn Gainers.consider(
  edit self,
  index: Size,
  cost: Size,
  cells: [Cell],
  base: [Cell],
  sharing: Sharing,
) {
  row_size = row_size_under(cost, cells, base, sharing) else return
  @moves.push(Move { index, row_size, group: @groups.id_for(cells, base) })
}

// Returns what a group's table would add to the batch, which is nothing if it's in use anyway.
// Which rows count as using it depends on which are taken to move, so the caller says. `is_in_use`
// gets the table's id in `tables`.
pub inline fn table_price(
  tables: Tables,
  groups: Tables,
  group: Size,
  is_in_use: fn(Size) -> Bool,
) -> Size {
  if tables.find(groups, group) is some(table) and is_in_use(table) { return 0 }
  format.table_size(tables.field_count)
}
