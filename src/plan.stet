// Says how a batch will be laid out, and exactly how many bytes that takes.

import ./format
import ./records { Cell, Records, value_size }
import ./tables { TableId, Tables }

// How a record or a template is stored. The size is that of its slots and values.
pub data Row { size: Size, table: TableId }

// A template is a full copy of the record that it was picked from. It has no template of its own.
pub data Template { source: Size, row: Row }

// Templates are numbered from 1, and 0 means none.
pub data Placement { template: u8, row: Row }

pub type Plan {
  pub readonly templates: List<Template>,
  pub readonly placements: List<Placement>,  // One for each record.
  pub readonly table_users: List<u32>,       // How many rows use each table, by TableId.
  pub readonly size: Size,                   // Of the whole encoded batch.
}

// Returns the plan with no templates.
pub fn Plan.plain(records: Records, edit tables: Tables) -> Plan {
  placements = List.filled_by(records.count, record => place(records, edit tables, [], record, 0))
  measured(records, tables, [], placements)
}

// Returns this plan with a template made from the given record, and given to the records that seem
// to gain by it. The result may be larger than this plan.
pub fn Plan.with_template(self, records: Records, edit tables: Tables, source: Size) -> Plan {
  require @templates.size < u8.max_value()
  claim result.templates.size == @templates.size + 1

  base = records.cells_of(source)
  template = Template { source, row: place(records, edit tables, [], source, 0).row }
  moves = @possible_moves(records, edit tables, base)

  // Records that would share a table move together, and only if they save more than it costs.
  // Each is credited with its share of the table that it leaves.
  table_size = format.table_size(records.field_count)
  var savings = List.filled_by(tables.count(), table => {
    if @uses_table(table) or table == template.row.table { 0 } else { -table_size }
  })

  for (record, row) in moves {
    current = @placements[record].row
    savings[row.table] += current.size - row.size + table_size / @table_users[current.table]
  }

  var placements = copy @placements
  for (record, row) in moves {
    if savings[row.table] > 0 {
      placements[record] = Placement { template: u8(@templates.size + 1), row }
    }
  }

  measured(records, tables, @templates + [template], placements)
}

// Returns the records that could gain from a new base, each with the row that it would have.
fn Plan.possible_moves(
  self,
  records: Records,
  edit tables: Tables,
  base: [Cell],
) -> List<(Size, Row)> {
  table_size = format.table_size(records.field_count)
  var moves = List<(Size, Row)>()
  for record, placement in @placements {
    has_own_table = @table_users[placement.row.table] == 1
    cells = records.cells_of(record)
    size = row_size(cells, base)
    if size < placement.row.size + Int(has_own_table) * table_size {
      moves.push((record, Row { size, table: tables.id_for(cells, base) }))
    }
  }

  moves
}

// Returns this plan without the given template. Its records all go to the heir, which is numbered
// among the templates that are left. With no heir, each takes whichever makes its row smallest. The
// result may be larger than this plan.
pub fn Plan.without_template(
  self,
  records: Records,
  edit tables: Tables,
  removed: u8,
  heir: u8?,
) -> Plan {
  require 1 <= removed <= @templates.size

  var templates = copy @templates
  _ = templates.remove(removed - 1)
  var placements = copy @placements
  for record, edit placement in placements {
    if placement.template == removed {
      template = heir else closest_template(records, templates, record)
      placement = place(records, edit tables, templates, record, template)
    } else if placement.template > removed {
      placement.template -= 1
    }
  }

  measured(records, tables, templates, placements)
}

// Returns whichever template makes a record's row smallest, or 0 if none helps.
fn closest_template(records: Records, templates: [Template], record: Size) -> u8 {
  cells = records.cells_of(record)
  var best = u8(0), best_size = row_size(cells, records.blank())
  for index, template in templates {
    size = row_size(cells, records.cells_of(template.source))
    if size < best_size { (best, best_size) = (u8(index + 1), size) }
  }

  best
}

fn place(
  records: Records,
  edit tables: Tables,
  templates: [Template],
  record: Size,
  template: u8,
) -> Placement {
  cells = records.cells_of(record)
  base = base_of(records, templates, template)
  Placement {
    template,
    row: Row { size: row_size(cells, base), table: tables.id_for(cells, base) },
  }
}

// Returns the size of the tables that only serve records which had the given template in an earlier
// plan.
pub fn Plan.tables_only_for(self, records: Records, earlier: Plan, template: u8) -> Int {
  var other_users = copy @table_users
  for record, placement in earlier.placements {
    if placement.template == template { other_users[@placements[record].row.table] -= 1 }
  }

  count = @table_users.count(users => users > 0) - other_users.count(users => users > 0)
  count * format.table_size(records.field_count)
}

// A table that was numbered after this plan was made has no users in it.
fn Plan.uses_table(self, table: Size) -> Bool {
  table < @table_users.size and @table_users[table] > 0
}

// Returns the cells that a record with the given template inherits.
pub fn base_of(records: Records, templates: [Template], template: u8) -> [Cell] {
  if template == 0 { records.blank() } else { records.cells_of(templates[template - 1].source) }
}

// Every plan is made here, so its size is never an estimate or out of date.
fn measured(
  records: Records,
  tables: Tables,
  take templates: List<Template>,
  take placements: List<Placement>,
) -> Plan {
  var table_users = List.filled(tables.count(), u32(0))
  var size: Size = format.header_size
  for template in templates {
    size += format.template_entry_size + template.row.size
    table_users[template.row.table] += 1
  }

  for placement in placements {
    size += format.record_entry_size + placement.row.size
    table_users[placement.row.table] += 1
  }

  size += table_users.count(users => users > 0) * format.table_size(records.field_count)
  Plan { templates, placements, table_users, size }
}

// Returns the size of a row that stores the cells that differ from its base.
pub simd fn row_size(cells: [Cell], base: [Cell]) -> Size {
  require cells.size == base.size, cells.size <= u16.max_value()

  var slot_count = 0, value_bytes = 0
  for field, cell in cells {
    differs = cell != base[field]
    slot_count += Int(differs)
    value_bytes += if differs { value_size(cell) } else { 0 }
  }

  format.row_size(u16(slot_count), value_bytes)
}
