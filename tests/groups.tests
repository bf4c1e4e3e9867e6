// With sharing off, a name takes a free place whenever the batch would be smaller with just that
// record and one group on its template. A group is all the records that differ from it in exactly
// the same fields. This tries each group in the plain model of a batch's size.

import random
import /src/plan { Plan }
import /src/tables { Tables }
import ./helpers { Record, hold }
import ./sizes { batch_size, stored_fields }

fn a_group_pays(records: [Record], bases: List<Record>, choices: [Int], name: Int) -> Bool {
  size = batch_size(records, bases, choices, false)
  differences = records.map(record => stored_fields(record, records[name]))
  Set.of(differences).any(group => {
    moved = List.filled_by(records.size, record => {
      if record == name or differences[record] == group { bases.size } else { choices[record] }
    })

    batch_size(records, bases + [records[name]], moved, false) < size
  })
}

// A table costs about as much as a value, and has few users, so it often decides what pays.
fn draw_records(edit rng: random.Rng) -> List<Record> {
  (field_count, varied) = (5 + rng.below(20), 2 + rng.below(4))
  values = List.filled_by(varied + 2, fill => List.filled(rng.below(24), u8(fill)))
  List.filled_by(2 + rng.below(12), _ => {
    List.filled_by(field_count, field => {
      if field >= varied or rng.chance(0.3) { none } else { some(values[field + rng.below(3)]) }
    })
  })
}

// The earlier templates are added whether or not they pay, so that tables have all sorts of users.
test "with any templates or none, the trial of a name pays if it would with any one group" {
  set_time_limit(120s)
  for seed in 0..1000 {
    var rng = random.new(seed)
    records = draw_records(edit rng)
    held = hold(records[0].size, records)
    var tables = Tables.new(held.field_count)
    var plan = Plan.plain(held, edit tables)
    var bases: List<Record> = [List.filled(held.field_count, none)]
    for _ in 0..4 {
      choices = plan.placements.map(placement => Int(placement.template))
      for name in 0..records.size {
        if plan.with_template(held, edit tables, name).size < plan.size { continue }
        expect not a_group_pays(records, bases, choices, name)
      }

      source = rng.below(records.size)
      plan = plan.with_template(held, edit tables, source)
      bases.push(records[source])
    }
  }
}
