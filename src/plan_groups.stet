// Prices a new template with just its source and one group on it. A group is the records that
// differ from the template in the same fields, and so would share a table. The prices are exact
// with sharing off. With it on they're estimates, because a move may change which values are
// shared.

part of plan

// What would become of a table. If its users are all in one group, it goes when that group moves,
// which saves its bytes, less any by which their rows grow.
type Fate = unused | stays | goes_with(TableId, Int)

// Says for each record whether to move it, if any group makes the batch smaller. A member that
// would save nothing is left where it is. `considered` numbers the groups of the possible `moves`.
fn Plan.paying_group(
  self,
  records: Records,
  edit tables: Tables,
  edit considered: Tables,
  template: Template,
  moves: [(Size, Row)],
) -> List<Bool>? {
  claim has_grown(old tables, tables)

  table_size = format.table_size(records.field_count)
  fates = @table_fates(records, edit tables, edit considered, template)
  var savings = List.filled_by(considered.count(), group => {
    known = tables.find(considered, group) else return -table_size
    if fates[known] is :unused { -table_size } else { 0 }
  })

  for (record, row) in moves {
    if record == template.source { continue }
    savings[row.table] += max(@placements[record].row.size - row.size, 0)
  }

  for fate in fates {
    if fate is :goes_with(group, saving) { savings[group] += saving }
  }

  // This is what the template costs with only its source on it.
  new_tables = fates.count(fate => fate is not :unused) - @table_users.count(users => users > 0)
  growth = template.row.size - @placements[template.source].row.size
  cost = format.template_entry_size + growth + new_tables * table_size
  best = try savings.find_max_by(saving => saving)
  if savings[best] <= cost { return none }

  var is_moving = @placements.map(placement => {
    fates[placement.row.table] is :goes_with(group, _) and group == best
  })

  for (record, row) in moves {
    if row.table == best and row.size < @placements[record].row.size { is_moving[record] = true }
  }

  is_moving[template.source] = true
  is_moving
}

// Returns each table's fate by TableId, once the template is added and its source has moved to it.
// Most tables are seen to stay after a user or two, so few records are usually compared.
fn Plan.table_fates(
  self,
  records: Records,
  edit tables: Tables,
  edit considered: Tables,
  template: Template,
) -> List<Fate> {
  claim has_grown(old tables, tables)

  base = records.cells_of(template.source)
  source_table = tables.id_for(base, base)
  var fates = List.filled(tables.count(), Fate.unused)
  fates[source_table] = :stays
  for each in @templates + [template] { fates[each.row.table] = :stays }

  table_size = format.table_size(records.field_count)
  for record, placement in @placements {
    Row { size, table } = placement.row
    if record == template.source or fates[table] is :stays { continue }
    cells = records.cells_of(record)
    group = considered.id_for(cells, base)
    keeps_table = tables.find(considered, group) == Int(table)
    var saving = match fates[table] {
      :unused if not keeps_table => table_size
      :goes_with(other, so_far) if other == group => so_far
      else => 0
    }

    saving -= max(row_size(cells, base, @sharing) - size, 0)
    fates[table] = if saving > 0 { :goes_with(group, saving) } else { :stays }
  }

  fates
}
