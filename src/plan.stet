// Says how a batch will be laid out, and exactly how many bytes that takes.

part plan_groups, plan_sharing

import ./format
import ./layout
import ./pricing { Gainers, table_price }
import ./records { Cell, Records }
import ./rows { count_row, least_row_size, row_size, size_of, stored_cells, stored_size, uses_in }
import ./sharing { Sharing }
import ./tables { FieldSet, TableId, Tables, are_distinct, differences }
import ./uses as counting { are_counted, marked_uses, total_size, total_uses }

// How a record or a template is stored. The size is that of its slots and values.
pub data Row { size: Size, table: TableId }

// A template is a full copy of the record that it was picked from. It has no template of its own.
pub data Template { source: Size, row: Row }

// Templates are numbered from 1, and 0 means none.
pub data Placement { template: u8, row: Row }

pub type Plan {
  pub readonly templates: List<Template>,
  pub readonly placements: List<Placement>,  // One for each record.
  pub readonly table_users: List<u32>,       // How many rows use each table, by TableId.
  pub readonly sharing: Sharing,
  pub readonly size: Size,                             // Of the whole encoded batch.
  pub readonly field_sets: ProofOnly<List<FieldSet>>,  // What each TableId stands for.
}
  claim @table_users.size <= u32.max_value()
  claim @table_users.size == @field_sets.size and are_distinct(@field_sets)
  claim every template in @templates { @table_users.get(template.row.table) is some(1..) }
  claim every placement in @placements { @table_users.get(placement.row.table) is some(1..) }

// The row has the size and the table of one that stores the cells that differ from the base.
pub spec fn Row.fits(
  self,
  field_sets: [FieldSet],
  sharing: Sharing,
  cells: [Cell],
  base: [Cell],
) -> Bool {
  @size == stored_size(cells, base, sharing)
    and @table < field_sets.size
    and field_sets[@table] == differences(cells, base)
}

pub spec fn inherited_cells(records: Records, templates: [Template], template: Int) -> [Cell] {
  records.cells_at(
    if 1 <= template <= templates.size { templates[template - 1].source } else { -1 }
  )
}

pub spec fn Placement.fits(
  self,
  records: Records,
  field_sets: [FieldSet],
  sharing: Sharing,
  templates: [Template],
  record: Int,
) -> Bool {
  @template <= templates.size
    and @row.fits(
      field_sets,
      sharing,
      records.cells_at(record),
      inherited_cells(records, templates, @template),
    )
}

pub spec fn templates_fit(
  records: Records,
  field_sets: [FieldSet],
  sharing: Sharing,
  templates: [Template],
) -> Bool {
  templates.size <= 255 and every template in templates {
    template.source < records.count
      and template.row.fits(
        field_sets,
        sharing,
        records.cells_at(template.source),
        records.cells_at(-1),
      )
  }
}

pub spec fn placements_fit(
  records: Records,
  field_sets: [FieldSet],
  sharing: Sharing,
  templates: [Template],
  placements: [Placement],
) -> Bool {
  every record, placement in placements {
    placement.fits(records, field_sets, sharing, templates, record)
  }
}

// The cells that each template stores.
pub spec fn template_rows(records: Records, templates: [Template]) -> List<List<Cell>> {
  opaque

  claim result.size == templates.size
  claim every index in 0..templates.size {
    result[index] == stored_cells(
      records.cells_at(templates[index].source),
      records.cells_at(-1),
      records.field_count,
    )
  }

  templates.map(
    template => stored_cells(
      records.cells_at(template.source),
      records.cells_at(-1),
      records.field_count,
    )
  )
}

pub spec fn record_row(
  records: Records,
  templates: [Template],
  record: Int,
  template: Int,
) -> List<Cell> {
  stored_cells(
    records.cells_at(record),
    inherited_cells(records, templates, template),
    records.field_count,
  )
}

pub spec fn record_rows(
  records: Records,
  templates: [Template],
  placements: [Placement],
) -> List<List<Cell>> {
  opaque

  claim result.size == placements.size
  claim every record in 0..placements.size {
    result[record] == record_row(records, templates, record, placements[record].template)
  }

  range_list(0, placements.size)
    .map(record => record_row(records, templates, record, placements.get(record)?.template else 0))
}

pub spec fn all_rows(
  records: Records,
  templates: [Template],
  placements: [Placement],
) -> List<List<Cell>> {
  template_rows(records, templates) + record_rows(records, templates, placements)
}

pub spec fn Plan.rows(self, records: Records) -> List<List<Cell>> {
  all_rows(records, @templates, @placements)
}

pub spec fn Plan.header_size(self) -> Int {
  if @sharing.values.size == 0 { 19 } else { 23 }
}

// How many bytes the header, the entries and the tables that are in use take.
pub spec fn Plan.tables_end(self, records: Records) -> Int {
  @header_size()
    + 9 * @templates.size
    + 10 * @placements.size
    + @table_users.count(users => users > 0) * layout.table_size(records.field_count)
}

pub spec fn Plan.rows_start(self, records: Records) -> Int { @tables_end(records) + @sharing.size }

// The plan describes these records, and its size counts every part of their batch.
pub spec fn Plan.is_for(self, records: Records) -> Bool {
  @placements.size == records.count
    and @sharing.is_for(records)
    and are_counted(records, @rows(records), @sharing)
    and templates_fit(records, @field_sets, @sharing, @templates)
    and placements_fit(records, @field_sets, @sharing, @templates, @placements)
    and @size
      == @rows_start(records)
        + @templates.sum(template => template.row.size)
        + @placements.sum(placement => placement.row.size)
}

// The same, and its table ids came from `tables`, which may have numbered more since.
pub spec fn Plan.is_from(self, records: Records, tables: Tables) -> Bool {
  @is_for(records) and @field_sets.is_prefix_of(tables.field_sets)
}

pub spec fn has_grown(before: Tables, after: Tables) -> Bool {
  before.field_sets.is_prefix_of(after.field_sets)
}

// What the records would take if each was stored whole, and had a table of its own.
pub spec fn size_with_own_tables(records: Records) -> Int {
  19
    + records.count * (10 + layout.table_size(records.field_count))
    + range_list(0, records.count)
      .sum(record => stored_size(records.cells_at(record), records.cells_at(-1), Sharing.off()))
}

// Returns the plan with no templates, and with sharing off.
pub fn Plan.plain(records: Records, edit tables: Tables) -> Plan {
  claim result.is_from(records, tables) and result.templates.is_empty()
  claim result.size <= size_with_own_tables(records) and not result.sharing.is_on

  sharing = Sharing.off()
  var placements = List<Placement>()
  placements.reserve(records.count)
  for record in 0..records.count {
    invariant placements.size == record
      and placements_fit(records, tables.field_sets, sharing, [], placements)
    invariant placements.sum(placement => placement.row.size) == range_list(0, record)
      .sum(each => stored_size(records.cells_at(each), records.cells_at(-1), Sharing.off()))

    placements.push(place(records, edit tables, sharing, [], record, 0))
  }

  measured(records, tables, sharing, [], placements)
}

// Returns this plan with a template made from the given record, and given to the records that seem
// to gain by it. The result may be larger than this plan. With sharing off, it's smaller whenever
// moving just that record and any one group would make it so.
pub fn Plan.with_template(self, records: Records, edit tables: Tables, source: Size) -> Plan {
  require @templates.size < u8.max_value()
  proved require @is_from(records, tables), source < records.count
  claim result.templates.size == @templates.size + 1 and result.sharing.is_on == @sharing.is_on
  claim result.is_from(records, tables) and has_grown(old tables, tables)

  template = Template { source, row: place(records, edit tables, @sharing, [], source, 0).row }
  var gainers = @gainers(records, source)
  savings = @likely_savings(tables, gainers, template)
  table_count = tables.count()
  trial = @with_groups(records, edit tables, template, gainers, savings)
  if trial.size < @size { return trial }

  // A table is only saved if all its users leave, so one group may pay where those together don't.
  is_moving = @paying_group(records, edit tables, edit gainers, template) else return trial

  // The caller never sees the first trial, so its tables have to be forgotten here.
  tables.truncate(table_count)
  @with_users(records, edit tables, template, is_moving)
}

// Returns this plan with a new template, which the gainers use if their group has a saving.
fn Plan.with_groups(
  self,
  records: Records,
  edit tables: Tables,
  template: Template,
  gainers: Gainers,
  savings: [Int],
) -> Plan {
  proved require @is_from(records, tables), moves_fit(records, @sharing, gainers, template.source)
  proved require templates_fit(records, tables.field_sets, @sharing, @templates + [template])
  claim result.templates.size == @templates.size + 1 and result.sharing.is_on == @sharing.is_on
  claim result.is_from(records, tables) and has_grown(old tables, tables)

  templates = @templates + [template]
  var placements = copy @placements
  for move in gainers.moves {
    if savings[move.group] <= 0 { continue }
    row = Row { size: move.row_size, table: tables.adopt(gainers.groups, move.group) }
    placements[move.index] = Placement { template: u8(templates.size), row }
  }

  @revised(records, tables, templates, placements)
}

// Returns this plan with a new template, which just the marked records use.
fn Plan.with_users(
  self,
  records: Records,
  edit tables: Tables,
  template: Template,
  is_moving: [Bool],
) -> Plan {
  proved require @is_from(records, tables)
  proved require templates_fit(records, tables.field_sets, @sharing, @templates + [template])
  claim result.templates.size == @templates.size + 1 and result.sharing.is_on == @sharing.is_on
  claim result.is_from(records, tables) and has_grown(old tables, tables)

  templates = @templates + [template]
  var placements = copy @placements
  for record, edit placement in placements {
    if not is_moving[record] { continue }
    placement = place(records, edit tables, @sharing, templates, record, u8(templates.size))
  }

  @revised(records, tables, templates, placements)
}

// Returns this plan without the given template. Its records all go to the heir, which is numbered
// among the templates that are left. With no heir, each takes whichever makes its row smallest. The
// result may be larger than this plan.
pub fn Plan.without_template(
  self,
  records: Records,
  edit tables: Tables,
  removed: u8,
  heir: u8?,
) -> Plan {
  require 1 <= removed <= @templates.size
  proved require @is_from(records, tables), (heir else 0) < @templates.size
  claim result.templates.size == @templates.size - 1 and result.sharing.is_on == @sharing.is_on
  claim result.is_from(records, tables) and has_grown(old tables, tables)

  var templates = copy @templates
  _ = templates.remove(removed - 1)
  var placements = copy @placements
  for record, edit placement in placements {
    invariant every done in 0..record {
      placements[done].fits(records, tables.field_sets, @sharing, templates, done)
    }

    invariant has_grown(old tables, tables)

    if placement.template == removed {
      template = heir else closest_template(records, @sharing, templates, record)
      placement = place(records, edit tables, @sharing, templates, record, template)
    } else if placement.template > removed {
      placement.template -= 1
    }
  }

  @revised(records, tables, templates, placements)
}

// Returns whichever template could make a record's row smallest, or 0 if none helps.
fn closest_template(records: Records, sharing: Sharing, templates: [Template], record: Size) -> u8 {
  claim result <= templates.size

  cells = records.cells_of(record)
  var best = u8(0), best_size = least_row_size(cells, records.blank(), sharing)
  for index, template in templates {
    size = least_row_size(cells, records.cells_of(template.source), sharing)
    if size < best_size { (best, best_size) = (u8(index + 1), size) }
  }

  best
}

fn place(
  records: Records,
  edit tables: Tables,
  sharing: Sharing,
  templates: [Template],
  record: Size,
  template: u8,
) -> Placement {
  proved require record < records.count, template <= templates.size
  proved require every each in templates { each.source < records.count }
  claim result.template == template
    and result.fits(records, tables.field_sets, sharing, templates, record)
  claim has_grown(old tables, tables)

  cells = records.cells_of(record)
  base = base_of(records, templates, template)
  Placement {
    template,
    row: Row { size: row_size(cells, base, sharing), table: tables.id_for(cells, base) },
  }
}

// A table that was numbered after this plan was made has no users in it.
pub fn Plan.user_count(self, table: Size) -> u32 { @table_users.get(table) else 0 }

// Returns what one of this plan's rows costs: its size, and its table's if no other row uses that.
pub inline fn Plan.cost_of(self, row: Row, table_size: Size) -> Size {
  row.size + Int(@table_users[row.table] == 1) * table_size
}

// Returns the cells that a record with the given template inherits.
pub fn base_of(records: Records, templates: [Template], template: u8) -> [Cell] {
  proved require every each in templates { each.source < records.count }
  claim result == inherited_cells(records, templates, template)

  if template == 0 { records.blank() } else { records.cells_of(templates[template - 1].source) }
}

spec fn has_user(templates: [Template], placements: [Placement], table: Int) -> Bool {
  (any template in templates { template.row.table == table })
    or any placement in placements { placement.row.table == table }
}

// Every plan is made here, so its size is never an estimate or out of date.
fn measured(
  records: Records,
  tables: Tables,
  take sharing: Sharing,
  take templates: List<Template>,
  take placements: List<Placement>,
) -> Plan {
  proved require templates_fit(records, tables.field_sets, sharing, templates)
  proved require placements_fit(records, tables.field_sets, sharing, templates, placements)
  proved require placements.size == records.count, sharing.is_for(records)
  proved require are_counted(records, all_rows(records, templates, placements), sharing)
  claim result.is_from(records, tables) and result.templates == old templates
  claim result.placements == old placements and result.sharing == old sharing
  claim result.table_users.count(users => users > 0) <= old templates.size + old placements.size
  claim every table, users in result.table_users {
    users == 0 or has_user(old templates, old placements, table)
  }

  var table_users = List.filled(tables.count(), u32(0))
  var size: Size = format.header_size(sharing.values.size) + sharing.size
  for template in templates {
    size += format.template_entry_size + template.row.size
    table_users[template.row.table] += 1
  }

  for placement in placements {
    size += format.record_entry_size + placement.row.size
    table_users[placement.row.table] += 1
  }

  size += table_users.count(users => users > 0) * format.table_size(records.field_count)
  Plan { templates, placements, table_users, sharing, size, field_sets: tables.field_sets }
}
