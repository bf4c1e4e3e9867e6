// Looks for an heir: one template, or the lack of one, that could take all the records of another.
// Each is priced from those orphans alone, since a plan would take a pass over the whole batch.
// With sharing on, that's an estimate, because an heir may change which values are shared.

import ./format
import ./plan { Plan, base_of }
import ./pricing { table_price }
import ./records { Cell, Records }
import ./rows { row_size }
import ./sharing { Sharing }
import ./tables { Tables }

// Returns the first heir with which the batch is no larger without the removed template. `closest`
// is the plan in which its records each take their smallest row, and heirs are numbered as there.
pub fn find(records: Records, tables: Tables, plan: Plan, removed: u8, closest: Plan) -> u8? {
  proved require closest.is_for(records)
  claim if result is some(heir) { heir <= closest.templates.size }

  var orphans = List<Size>(), smallest_rows = 0, other_users = copy closest.table_users
  for record, placement in plan.placements {
    if placement.template != removed { continue }
    row = closest.placements[record].row
    orphans.push(record)
    smallest_rows += row.size
    other_users[row.table] -= 1
  }

  // This is what the orphans may spend on their rows, and on tables that no other row uses.
  table_size = format.table_size(records.field_count)
  own_tables = closest.table_users.count(users => users > 0) - other_users.count(users => users > 0)
  budget = plan.size - (closest.size - smallest_rows - own_tables * table_size)
  if smallest_rows > budget { return none }

  for heir in 0..=closest.templates.size {
    base = base_of(records, closest.templates, u8(heir))
    if fits_in(budget, records, orphans, base, closest.sharing, tables, other_users) {
      return u8(heir)
    }
  }

  none
}

// Says whether the orphans' rows and new tables take no more than the budget, with the given base.
fn fits_in(
  budget: Int,
  records: Records,
  orphans: [Size],
  base: [Cell],
  sharing: Sharing,
  tables: Tables,
  other_users: [u32],
) -> Bool {
  var cost = orphans.sum(record => Int(row_size(records.cells_of(record), base, sharing)))
  var groups = Tables.new(records.field_count)
  for record in orphans {
    if cost > budget { return false }
    counted = groups.count()
    group = groups.id_for(records.cells_of(record), base)
    if group < counted { continue }

    // All the orphans move, so a table is only in use if some other row has it.
    cost += table_price(tables, groups, group, table => other_users[table] > 0)
  }

  cost <= budget
}
