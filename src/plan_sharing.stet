// Keeps a plan's shared values in step with its rows.

part of plan

// Returns this plan with sharing on. Each record keeps its template and its table.
pub fn Plan.with_sharing(take self, records: Records, tables: Tables) -> Plan {
  var uses = List.filled(records.long_count() + 1, 0)
  count_uses(records, @templates, @placements, all_records(records), 1, edit uses)
  sharing = Sharing.of(records, uses)
  resized(records, tables, sharing, take @templates, take @placements, all_records(records))
}

// Returns a plan with other rows, which has sharing on if this one does. A trial moves few records,
// so only their values and the templates' are counted again.
fn Plan.revised(
  self,
  records: Records,
  tables: Tables,
  take templates: List<Template>,
  take placements: List<Placement>,
) -> Plan {
  if not @sharing.is_on {
    return measured(records, tables, @sharing, templates, placements)
  }

  has_moved = List.filled_by(records.count, record => {
    source_of(templates, placements[record].template)
      != source_of(@templates, @placements[record].template)
  })

  var uses = copy @sharing.uses
  count_uses(records, @templates, @placements, has_moved, -1, edit uses)
  is_in_other_rows = uses.map(count => count > 0)
  count_uses(records, templates, placements, has_moved, 1, edit uses)
  sharing = Sharing.of(records, uses)

  // A move can tip the choice for a value that other rows store, and then their sizes change too.
  is_stale = if sharing.agrees_with(@sharing, is_in_other_rows) {
    has_moved
  } else {
    all_records(records)
  }

  resized(records, tables, sharing, templates, placements, is_stale)
}

fn all_records(records: Records) -> List<Bool> { List.filled(records.count, true) }

fn source_of(templates: [Template], template: u8) -> Size? {
  if template == 0 { none } else { templates[template - 1].source }
}

// Adds `change` to a value's uses for each place where a template or a marked record stores it.
fn count_uses(
  records: Records,
  templates: [Template],
  placements: [Placement],
  is_marked: [Bool],
  change: Int,
  edit uses: List<Int>,
) {
  for template in templates {
    count_row(records.cells_of(template.source), records.blank(), change, edit uses)
  }

  for record, placement in placements {
    if not is_marked[record] { continue }
    base = base_of(records, templates, placement.template)
    count_row(records.cells_of(record), base, change, edit uses)
  }
}

// Returns the plan for these rows, after sizing the templates and the stale records again.
fn resized(
  records: Records,
  tables: Tables,
  take sharing: Sharing,
  take templates: List<Template>,
  take placements: List<Placement>,
  is_stale: [Bool],
) -> Plan {
  for edit template in templates {
    template.row.size = row_size(records.cells_of(template.source), records.blank(), sharing)
  }

  for record, edit placement in placements {
    if not is_stale[record] { continue }
    base = base_of(records, templates, placement.template)
    placement.row.size = row_size(records.cells_of(record), base, sharing)
  }

  measured(records, tables, sharing, templates, placements)
}
