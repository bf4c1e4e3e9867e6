// Decides which records become templates.

import random
import ./candidates
import ./heirs
import ./plan { Plan, has_grown, size_with_own_tables }
import ./records { Records }
import ./tables { Tables }

// The search ends after this many rounds in a row that add nothing.
const max_misses = 4

pub fn best_plan(records: Records, max_templates: u8, share_values: Bool, named: [Int]) -> Plan {
  spec size_when_off = choose_templates(records, max_templates, false, named).plan.size
  spec size_with_none = plain(records, share_values).plan.size

  proved require records.has_records(named)
  claim result.is_for(records) and result.sharing.is_on == share_values
  claim result.templates.size <= max_templates
  claim if share_values { result.size <= size_when_off } else { result.size == size_when_off }
  claim result.size <= plain(records, false).plan.size - result.templates.size
  claim result.size <= size_with_none - min(result.templates.size, 1)
  claim if max_templates == 0 { result.size == size_with_none }

  var off = choose_templates(records, max_templates, false, named)
  if not share_values { return take off.plan }

  var on = choose_templates(records, max_templates, true, named)
  if on.plan.size <= off.plan.size { return take on.plan }

  // The search is greedy, so counting sharing can lead it to a larger batch. Sharing among the
  // templates that were found without it can't.
  start = off.plan.with_sharing(records, off.tables)
  drop_and_refill(records, edit off.tables, start, max_templates, edit off.names)
}

// A plan, what numbered its tables, and how far it got through the names.
pub data Found { plan: Plan, tables: Tables, names: Names }

// The named records in order, without repeats, and how many of them have had their turn.
pub data Names { sources: Set<Int>, tried: Size = 0 }

spec fn Names.are_in(self, records: Records) -> Bool {
  every source in @sources { 0 <= source < records.count }
}

fn Names.are_waiting(self) -> Bool { @tried < @sources.size }

fn Names.count_in(self, plan: Plan) -> Size {
  plan.templates.count(template => @sources.has(template.source))
}

// Returns the plan with no templates.
pub fn plain(records: Records, share_values: Bool) -> Found {
  claim result.plan.is_from(records, result.tables) and result.plan.templates.size == 0
  claim result.plan.sharing.is_on == share_values
    and result.plan.size <= size_with_own_tables(records)

  var tables = Tables.new(records.field_count)
  var plan = Plan.plain(records, edit tables)
  if share_values { plan = plan.with_sharing(records, tables) }
  Found { plan, tables, names: Names { sources: Set() } }
}

pub fn choose_templates(
  records: Records,
  max_templates: u8,
  share_values: Bool,
  named: [Int],
) -> Found {
  spec size_with_none = plain(records, share_values).plan.size

  proved require records.has_records(named)
  claim result.plan.is_from(records, result.tables) and result.plan.sharing.is_on == share_values
  claim result.plan.templates.size <= max_templates and result.names.are_in(records)
  claim result.plan.size <= size_with_none - result.plan.templates.size
  claim if max_templates == 0 { result.plan.size == size_with_none }

  start = plain(records, share_values)
  var tables = take start.tables, names = Names { sources: Set.of(named) }
  var plan = fill_places(records, edit tables, take start.plan, max_templates, edit names)
  plan = drop_and_refill(records, edit tables, plan, max_templates, edit names)
  Found { plan, tables, names }
}

// Drops the needless templates. If any were named, it fills the places again, which can make more
// needless. Doing that for the search's own would save little, for up to several times the time.
fn drop_and_refill(
  records: Records,
  edit tables: Tables,
  take start: Plan,
  max_templates: u8,
  edit names: Names,
) -> Plan {
  proved require start.is_from(records, tables), names.are_in(records)
  proved require start.templates.size <= max_templates
  claim result.is_from(records, tables) and result.sharing.is_on == old start.sharing.is_on
  claim improves_on(result, old start, max_templates) and names.are_in(records)

  var plan = start
  loop {
    // Each template that is added saves a byte, and no drop costs one.
    invariant improves_on(plan, old start, max_templates)
    decreases plan.size

    named_count = names.count_in(plan)
    plan = drop_needless_templates(records, edit tables, plan)
    if names.count_in(plan) == named_count { return plan }
    size = plan.size
    plan = fill_places(records, edit tables, plan, max_templates, edit names)
    if plan.size == size { return plan }
  }
}

// The plan is no larger than it was, and has saved at least a byte for each template that it
// gained.
spec fn improves_on(plan: Plan, start: Plan, max_templates: Int) -> Bool {
  plan.templates.size <= max_templates
    and plan.size <= start.size - max(plan.templates.size - start.templates.size, 0)
    and (max_templates > 0 or plan.size == start.size)
}

// The names that are waiting have first call on the free places, and sampling fills any that are
// left.
fn fill_places(
  records: Records,
  edit tables: Tables,
  take start: Plan,
  max_templates: u8,
  edit names: Names,
) -> Plan {
  proved require start.is_from(records, tables), names.are_in(records)
  proved require start.templates.size <= max_templates
  claim result.is_from(records, tables) and result.sharing.is_on == old start.sharing.is_on
  claim improves_on(result, old start, max_templates) and names.are_in(records)

  plan = add_named_templates(records, edit tables, start, max_templates, edit names)
  search(records, edit tables, plan, max_templates)
}

// Tries each waiting name once, in order, until the places are full. Like any other template, one
// takes a place only if the whole batch gets smaller.
fn add_named_templates(
  records: Records,
  edit tables: Tables,
  take start: Plan,
  max_templates: u8,
  edit names: Names,
) -> Plan {
  proved require start.is_from(records, tables), names.are_in(records)
  proved require start.templates.size <= max_templates
  claim result.is_from(records, tables) and result.sharing.is_on == old start.sharing.is_on
  claim improves_on(result, old start, max_templates) and names.are_in(records)

  var plan = start
  while plan.templates.size < max_templates and names.are_waiting() {
    // Each template that is added saves a byte, and no drop costs one.
    invariant improves_on(plan, old start, max_templates)
    decreases names.sources.size - names.tried

    source = names.sources.key_at(names.tried)
    names.tried += 1
    table_count = tables.count()
    trial = plan.with_template(records, edit tables, source)
    if trial.size >= plan.size {
      // Any number of names may not pay, so their tables can't be left to pile up.
      tables.truncate(table_count)
    } else if trial.templates.size == max_templates and names.are_waiting() {
      // Any number may each make one template needless, too. Trying just the likeliest first keeps
      // each of those from costing a look at them all.
      displaced = most_displaced(plan, trial) else return trial
      plan = try_dropping(records, edit tables, trial, displaced) else trial
    } else {
      plan = trial
    }
  }

  plan
}

// Returns the template that lost most records to a new one, for each that it kept. A tie goes to
// the newest.
fn most_displaced(before: Plan, after: Plan) -> u8? {
  claim if result is some(template) { 1 <= template <= before.templates.size }

  var kept = List.filled(before.templates.size + 1, 0), lost = List.filled(kept.size, 0)
  for record, placement in before.placements {
    edit counts = if after.placements[record].template == placement.template { kept } else { lost }
    counts[placement.template] += 1
  }

  List
    .filled_by(before.templates.size, index => u8(index + 1))
    .max_by(template => (F64(lost[template]) / F64(kept[template] + 1), template))
}

// Adds templates one at a time, and keeps each only if the whole batch gets smaller.
pub fn search(records: Records, edit tables: Tables, take start: Plan, max_templates: u8) -> Plan {
  spec added = result.templates.size - old start.templates.size

  proved require start.is_from(records, tables)
  claim result.is_from(records, tables) and result.sharing.is_on == old start.sharing.is_on

  // Each template saves at least a byte.
  claim added >= 0 and result.size <= old start.size - added
  claim added == 0 or result.templates.size <= max_templates
  claim if added == 0 { result.size == old start.size }

  var plan = start
  var rng = random.new(0)  // The seed is fixed so that the same records give the same bytes.
  var rejected = List<Size>(), misses = 0
  while plan.templates.size < max_templates and misses < max_misses {
    // The templates so far have each saved at least a byte.
    invariant plan.size + plan.templates.size <= old start.size + old start.templates.size
    decreases (plan.size, max_misses - misses)

    misses += 1
    source = candidates.propose(records, tables, plan, rejected, edit rng) else continue
    table_count = tables.count()
    trial = plan.with_template(records, edit tables, source)
    if trial.size < plan.size {
      plan = trial
      misses = 0
    } else {
      rejected.push(source)
      tables.truncate(table_count)
    }
  }

  plan
}

// Later templates can take most of an earlier one's records. This drops each template that the
// batch is no larger without. A drop changes which tables exist, which can make another template
// needless. So it goes round until each has been tried since the last drop.
pub fn drop_needless_templates(records: Records, edit tables: Tables, take start: Plan) -> Plan {
  proved require start.is_from(records, tables)
  claim result.is_from(records, tables) and result.sharing.is_on == old start.sharing.is_on
  claim result.size <= old start.size and result.templates.size <= old start.templates.size
  claim if old start.templates.size == 0 { result.size == old start.size }

  // The oldest are likeliest to go, so starting with them leaves the fewest to try again.
  var plan = start, template = 1, kept = 0
  while kept < plan.templates.size {
    decreases (plan.templates.size, plan.templates.size - kept)

    if template > plan.templates.size { template = 1 }
    if try_dropping(records, edit tables, plan, u8(template)) is some(rest) {
      (plan, kept) = (rest, 0)
    } else {
      (template, kept) = (template + 1, kept + 1)
    }
  }

  plan
}

// Returns a plan that's no larger without the given template, if it finds one.
fn try_dropping(records: Records, edit tables: Tables, plan: Plan, template: u8) -> Plan? {
  proved require plan.is_from(records, tables), 1 <= template <= plan.templates.size
  claim has_grown(old tables, tables)
  claim if result is some(rest) {
    rest.is_from(records, tables)
      and rest.sharing.is_on == plan.sharing.is_on
      and rest.size <= plan.size
      and rest.templates.size == plan.templates.size - 1
  }

  table_count = tables.count()
  closest = plan.without_template(records, edit tables, template, none)
  if closest.size <= plan.size { return closest }
  if heirs.find(records, tables, plan, template, closest) is some(heir) {
    trial = plan.without_template(records, edit tables, template, heir)
    if trial.size <= plan.size { return trial }
    if not plan.sharing.is_on { panic("with sharing off, an heir's price is exact") }
  }

  // Each refill has the templates tried again, so these tables can't be left to pile up.
  tables.truncate(table_count)
  none
}
