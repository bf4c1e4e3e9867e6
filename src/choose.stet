// Decides which records become templates.

import random
import ./candidates
import ./heirs
import ./plan { Plan, has_grown }
import ./records { Records }
import ./tables { Tables }

// The search ends after this many rounds in a row that add nothing.
const max_misses = 4

pub fn best_plan(records: Records, max_templates: u8, share_values: Bool) -> Plan {
  var unshared = search(records, max_templates, false)
  if not share_values { return take unshared.plan }

  var found = search(records, max_templates, true)
  if found.plan.size <= unshared.plan.size { return take found.plan }

  // The search is greedy, so counting sharing can lead it to a larger batch. Sharing among the
  // templates that were found without it can't.
  start = unshared.plan.with_sharing(records, unshared.tables)
  drop_needless_templates(records, edit unshared.tables, start)
}

// A plan, and what numbered its tables.
data Found { plan: Plan, tables: Tables }

fn search(records: Records, max_templates: u8, share_values: Bool) -> Found {
  var tables = Tables.new(records.field_count)
  var plan = Plan.plain(records, edit tables)
  if share_values { plan = plan.with_sharing(records, tables) }
  plan = add_templates(records, edit tables, plan, max_templates)
  plan = drop_needless_templates(records, edit tables, plan)
  Found { plan, tables }
}

// Adds templates one at a time, and keeps each only if the whole batch gets smaller.
pub fn add_templates(
  records: Records,
  edit tables: Tables,
  take start: Plan,
  max_templates: u8,
) -> Plan {
  spec added = result.templates.size - old start.templates.size

  proved require start.is_from(records, tables)
  claim result.is_from(records, tables)

  // Each template saves at least a byte.
  claim added >= 0 and result.size <= old start.size - added
  claim added == 0 or result.templates.size <= max_templates
  claim if added == 0 { result.size == old start.size }

  var plan = start
  var rng = random.new(0)  // The seed is fixed so that the same records give the same bytes.
  var rejected = List<Size>(), misses = 0
  while plan.templates.size < max_templates and misses < max_misses {
    // The templates so far have each saved at least a byte.
    invariant plan.size + plan.templates.size <= old start.size + old start.templates.size
    decreases (plan.size, max_misses - misses)

    misses += 1
    source = candidates.propose(records, plan, rejected, edit rng) else continue
    trial = plan.with_template(records, edit tables, source)
    if trial.size < plan.size {
      plan = trial
      misses = 0
    } else {
      rejected.push(source)
    }
  }

  plan
}

// Later templates can take most of an earlier one's records. This drops each template that the
// batch is no larger without. A drop changes which tables exist, which can make another template
// needless. So it goes round until each has been tried since the last drop.
pub fn drop_needless_templates(records: Records, edit tables: Tables, take start: Plan) -> Plan {
  proved require start.is_from(records, tables)
  claim result.is_from(records, tables)
  claim result.size <= old start.size and result.templates.size <= old start.templates.size
  claim if old start.templates.size == 0 { result.size == old start.size }

  // The oldest are likeliest to go, so starting with them leaves the fewest to try again.
  var plan = start, template = 1, kept = 0
  while kept < plan.templates.size {
    decreases (plan.templates.size, plan.templates.size - kept)

    if template > plan.templates.size { template = 1 }
    if try_dropping(records, edit tables, plan, u8(template)) is some(rest) {
      (plan, kept) = (rest, 0)
    } else {
      (template, kept) = (template + 1, kept + 1)
    }
  }

  plan
}

// Returns a plan that's no larger without the given template, if it finds one.
fn try_dropping(records: Records, edit tables: Tables, plan: Plan, template: u8) -> Plan? {
  proved require plan.is_from(records, tables), 1 <= template <= plan.templates.size
  claim has_grown(old tables, tables)
  claim if result is some(rest) {
    rest.is_from(records, tables)
      and rest.size <= plan.size
      and rest.templates.size == plan.templates.size - 1
  }

  closest = plan.without_template(records, edit tables, template, none)
  if closest.size <= plan.size { return closest }
  heir = try heirs.find(records, tables, plan, template, closest)
  trial = plan.without_template(records, edit tables, template, heir)
  if trial.size <= plan.size { return trial }
  if not plan.sharing.is_on { panic("with sharing off, an heir's price is exact") }
  none
}
