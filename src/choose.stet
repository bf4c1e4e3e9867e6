// Decides which records become templates.

import ./plan { Plan }
import ./records { Records }
import ./tables { Tables }

// Adds templates one at a time, and keeps each only if the whole batch gets smaller.
pub fn add_templates(
  records: Records,
  edit tables: Tables,
  take start: Plan,
  max_templates: u8,
) -> Plan {
  spec added = result.templates.size - old start.templates.size

  // Each template saves at least a byte.
  claim added >= 0 and result.size <= old start.size - added
  claim added == 0 or result.templates.size <= max_templates

  var plan = start
  for source in 0..records.count {
    if plan.templates.size >= max_templates { break }
    trial = plan.with_template(records, edit tables, source)
    if trial.size < plan.size { plan = trial }
  }

  plan
}
