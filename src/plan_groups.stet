// Decides which records to give a new template, by two prices. `likely_savings` is quick, and hopes
// that all the groups which gain will move. `paying_group` is for when that doesn't pay. It moves
// just the template's source and one group, and is exact with sharing off. With it on, both are
// estimates, because a move may change which values are shared.

part of plan

// Each move has the row that its record would have on a template made from the source.
spec fn moves_fit(records: Records, sharing: Sharing, gainers: Gainers, source: Int) -> Bool {
  base = records.cells_at(source)
  every move in gainers.moves {
    row = Row { size: move.row_size, table: move.group }
    row.fits(gainers.groups.field_sets, sharing, records.cells_at(move.index), base)
  }
}

// Returns all the records that could gain from a template made from the source.
fn Plan.gainers(self, records: Records, source: Size) -> Gainers {
  proved require @placements.size == records.count, source < records.count
  claim moves_fit(records, @sharing, result, source)

  base = records.cells_of(source)
  table_size = format.table_size(records.field_count)
  var gainers = Gainers.new(records.field_count)
  for record, placement in @placements {
    cost = @cost_of(placement.row, table_size)
    gainers.consider(record, cost, records.cells_of(record), base, @sharing)
  }

  gainers
}

// Returns what each group seems to save. A table that's in use now is taken to stay, and yet each
// record is credited with its share of the one that it leaves.
fn Plan.likely_savings(self, tables: Tables, gainers: Gainers, template: Template) -> List<Int> {
  var savings = List.filled_by(gainers.groups.count(), group => {
    -table_price(tables, gainers.groups, group, table => {
      @user_count(table) > 0 or table == template.row.table
    })
  })

  table_size = format.table_size(tables.field_count)
  for move in gainers.moves {
    current = @placements[move.index].row
    savings[move.group] += current.size - move.row_size + table_size / @table_users[current.table]
  }

  savings
}

// What would become of a table. If its users are all in one group, it goes when that group moves,
// which saves its bytes, less any by which their rows grow.
type Fate = unused | stays | goes_with(TableId, Int)

// Says for each record whether to move it, if any group makes the batch smaller. A member that
// would save nothing is left where it is.
fn Plan.paying_group(
  self,
  records: Records,
  edit tables: Tables,
  edit gainers: Gainers,
  template: Template,
) -> List<Bool>? {
  claim has_grown(old tables, tables)

  table_size = format.table_size(records.field_count)
  fates = @table_fates(records, edit tables, edit gainers.groups, template)

  // Here a table is in use if it still would be once the source has moved.
  var savings = List.filled_by(gainers.groups.count(), group => {
    -table_price(tables, gainers.groups, group, table => fates[table] is not :unused)
  })

  for move in gainers.moves {
    if move.index == template.source { continue }
    savings[move.group] += max(@placements[move.index].row.size - move.row_size, 0)
  }

  for fate in fates {
    if fate is :goes_with(group, saving) { savings[group] += saving }
  }

  // This is what the template costs with only its source on it.
  new_tables = fates.count(fate => fate is not :unused) - @table_users.count(users => users > 0)
  growth = template.row.size - @placements[template.source].row.size
  cost = format.template_entry_size + growth + new_tables * table_size
  best = try savings.find_max_by(saving => saving)
  if savings[best] <= cost { return none }

  var is_moving = @placements.map(placement => {
    fates[placement.row.table] is :goes_with(group, _) and group == best
  })

  for move in gainers.moves {
    if move.group == best and move.row_size < @placements[move.index].row.size {
      is_moving[move.index] = true
    }
  }

  is_moving[template.source] = true
  is_moving
}

// Returns each table's fate by TableId, once the template is added and its source has moved to it.
// Most tables are seen to stay after a user or two, so few records are usually compared.
fn Plan.table_fates(
  self,
  records: Records,
  edit tables: Tables,
  edit groups: Tables,
  template: Template,
) -> List<Fate> {
  claim has_grown(old tables, tables)

  base = records.cells_of(template.source)
  source_table = tables.id_for(base, base)
  var fates = List.filled(tables.count(), Fate.unused)
  fates[source_table] = :stays
  for each in @templates + [template] { fates[each.row.table] = :stays }

  table_size = format.table_size(records.field_count)
  for record, placement in @placements {
    Row { size, table } = placement.row
    if record == template.source or fates[table] is :stays { continue }
    cells = records.cells_of(record)
    group = groups.id_for(cells, base)
    keeps_table = tables.find(groups, group) == Int(table)
    var saving = match fates[table] {
      :unused if not keeps_table => table_size
      :goes_with(other, so_far) if other == group => so_far
      else => 0
    }

    saving -= max(row_size(cells, base, @sharing) - size, 0)
    fates[table] = if saving > 0 { :goes_with(group, saving) } else { :stays }
  }

  fates
}
