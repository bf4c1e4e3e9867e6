// Keeps a plan's shared values in step with its rows.

part of plan

// Returns this plan with sharing on. Each record keeps its template and its table.
pub fn Plan.with_sharing(take self, records: Records, tables: Tables) -> Plan {
  proved require @is_from(records, tables)
  claim result.is_from(records, tables) and result.templates.size == old @templates.size
  claim result.sharing.is_on and (old @sharing.is_on or result.size <= old @size)

  spec before = self
  var uses = List.filled(records.long_count() + 1, 0)
  all = all_records(records)
  count_uses(records, @templates, @placements, all, 1, edit uses)

  sharing = Sharing.of(records, uses)
  plan = resized(
    records,
    tables,
    sharing,
    take @templates,
    take @placements,
    all,
    proof_only(before.sharing),
  )
  proof no_more_tables(before.table_users, plan.table_users)
  proof sharing_is_no_larger(before, plan, records)
  plan
}

// Returns a plan with other rows, which has sharing on if this one does. A trial moves few records,
// so only their values and the templates' are counted again.
fn Plan.revised(
  self,
  records: Records,
  tables: Tables,
  take templates: List<Template>,
  take placements: List<Placement>,
) -> Plan {
  proved require @is_for(records), placements.size == records.count
  proved require templates_fit(records, tables.field_sets, @sharing, templates)
  proved require placements_fit(records, tables.field_sets, @sharing, templates, placements)
  claim result.is_from(records, tables) and result.templates.size == old templates.size
  claim result.sharing.is_on == @sharing.is_on

  if not @sharing.is_on {
    return measured(records, tables, @sharing, templates, placements)
  }

  has_moved = List.filled_by(records.count, record => {
    source_of(templates, placements[record].template)
      != source_of(@templates, @placements[record].template)
  })

  spec before = record_rows(records, @templates, @placements)
  spec after = record_rows(records, templates, placements)

  var uses = copy @sharing.uses
  count_uses(records, @templates, @placements, has_moved, -1, edit uses)
  is_in_other_rows = uses.map(count => count > 0)
  count_uses(records, templates, placements, has_moved, 1, edit uses)
  prove every number in 1..uses.size {
    uses[number] == total_uses(all_rows(records, templates, placements), number)
  } by {
    counting.unmarked_uses_stay(before, after, has_moved, records.count, number)
  }

  prove every number in 1..uses.size {
    is_in_other_rows[number] or every record in 0..records.count {
      has_moved[record] or uses_in(before[record], number) == 0
    }
  } by {
    counting.unmarked_uses_stay(before, after, has_moved, records.count, number)
  }

  sharing = Sharing.of(records, uses)

  // A move can tip the choice for a value that other rows store, and then their sizes change too.
  is_stale = if sharing.agrees_with(@sharing, is_in_other_rows) {
    has_moved
  } else {
    all_records(records)
  }

  prove every record in 0..records.count {
    is_stale[record]
      or placements[record].fits(records, tables.field_sets, sharing, templates, record)
  } by {
    if not is_stale[record] {
      base = inherited_cells(records, templates, placements[record].template)
      counting.size_stays(
        records,
        records.cells_at(record),
        base,
        sharing,
        @sharing,
        is_in_other_rows,
      )
    }
  }

  resized(records, tables, sharing, templates, placements, is_stale, proof_only(@sharing))
}

fn all_records(records: Records) -> List<Bool> { List.filled(records.count, true) }

fn source_of(templates: [Template], template: u8) -> Size? {
  if template == 0 { none } else { templates[template - 1].source }
}

// Adds `change` to a value's uses for each copy that a template or a marked record stores.
fn count_uses(
  records: Records,
  templates: [Template],
  placements: [Placement],
  is_marked: [Bool],
  change: Int,
  edit uses: List<Int>,
) {
  spec own_rows = template_rows(records, templates)
  spec rows = record_rows(records, templates, placements)

  proved require change is 1 | -1, placements.size == records.count, is_marked.size == records.count
  proved require every template in templates { template.source < records.count }
  claim uses.size == old uses.size
  claim every number in 1..uses.size {
    count = total_uses(own_rows, number) + marked_uses(rows, is_marked, records.count, number)
    uses[number] == (old uses)[number] + change * count
  }

  for index, template in templates {
    invariant every number in 1..uses.size {
      uses[number] == (old uses)[number] + change * total_uses(own_rows[..index], number)
    }

    count_row(records.cells_of(template.source), records.blank(), change, edit uses)
  }

  for record, placement in placements {
    invariant every number in 1..uses.size {
      count = total_uses(own_rows, number) + marked_uses(rows, is_marked, record, number)
      uses[number] == (old uses)[number] + change * count
    }

    if not is_marked[record] { continue }
    base = base_of(records, templates, placement.template)
    count_row(records.cells_of(record), base, change, edit uses)
  }
}

// Returns the plan for these rows, after sizing the templates and the stale records again.
fn resized(
  records: Records,
  tables: Tables,
  take sharing: Sharing,
  take templates: List<Template>,
  take placements: List<Placement>,
  is_stale: [Bool],
  sized_for: ProofOnly<Sharing>,
) -> Plan {
  spec rows = all_rows(records, old templates, old placements)

  proved require placements.size == records.count, is_stale.size == records.count
  proved require templates_fit(records, tables.field_sets, sized_for, templates)
  proved require placements_fit(records, tables.field_sets, sized_for, templates, placements)
  proved require every record in 0..records.count {
    is_stale[record]
      or placements[record].fits(records, tables.field_sets, sharing, templates, record)
  }

  proved require sharing.is_for(records),
    are_counted(records, all_rows(records, templates, placements), sharing)
  claim result.is_from(records, tables) and result.sharing == old sharing
  claim result.templates.size == old templates.size and result.rows(records) == rows
  claim every table, users in result.table_users {
    users == 0 or has_user(old templates, old placements, table)
  }

  for edit template in templates {
    template.row.size = row_size(records.cells_of(template.source), records.blank(), sharing)
  }

  for record, edit placement in placements {
    if not is_stale[record] { continue }
    base = base_of(records, templates, placement.template)
    placement.row.size = row_size(records.cells_of(record), base, sharing)
  }

  prove template_rows(records, templates) == template_rows(records, old templates)
  prove record_rows(records, templates, placements)
    == record_rows(records, old templates, old placements)
  measured(records, tables, sharing, templates, placements)
}

proof fn sharing_is_no_larger(before: Plan, after: Plan, records: Records) {
  require before.is_for(records), after.is_for(records), after.rows(records) == before.rows(records)
  require after.templates.size == before.templates.size
  require after.table_users.count(users => users > 0)
    <= before.table_users.count(users => users > 0)
  claim before.sharing.is_on or after.size <= before.size

  if before.sharing.is_on { return }
  prove before.sharing == Sharing.off()
  size_is_total(before, records)
  size_is_total(after, records)
  counting.sharing_pays(records, after.rows(records), after.sharing)
}

proof fn no_more_tables(before: [u32], after: [u32]) {
  require every table in 0..after.size { after[table] == 0 or before.get(table) is some(1..) }
  claim after.count(users => users > 0) <= before.count(users => users > 0)

  if after.size > 0 {
    no_more_tables(before[..min(before.size, after.size - 1)], after[..after.size - 1])
  }
}

proof fn size_is_total(plan: Plan, records: Records) {
  require plan.is_for(records)
  claim plan.size == plan.rows_start(records) + total_size(plan.rows(records), plan.sharing)
  claim counting.are_known(records, plan.rows(records))

  (own_rows, rows) =
    (template_rows(records, plan.templates), record_rows(records, plan.templates, plan.placements))
  prove every index, template in plan.templates {
    template.row.size == size_of(own_rows[index], plan.sharing)
  }

  prove every record, placement in plan.placements {
    placement.row.size == size_of(rows[record], plan.sharing)
  }
}
