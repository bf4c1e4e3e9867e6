import random
import /tests/helpers { draw_runs, hold }

// With so few values, an heir often only just fits, or only just doesn't. The templates are added
// whether or not they pay.
test "pricing the heirs finds the same one as making a plan for each" {
  field_count = each(3, 24)
  for seed in 0..300 {
    var rng = random.new(seed)
    count = 4 + rng.below(10)
    held = hold(field_count, draw_runs(edit rng, field_count, count, "x8 x50 x15 x30 x3"))
    var tables = Tables.new(held.field_count)
    var plan = Plan.plain(held, edit tables)
    for source in 0..4 { plan = plan.with_template(held, edit tables, source) }
    for removed in u8(1)..=4 {
      closest = plan.without_template(held, edit tables, removed, none)
      found = find(held, tables, plan, removed, closest)
      sizes =
        List.filled_by(4, heir => plan.without_template(held, edit tables, removed, u8(heir)).size)
      expect found.map(heir => Int(heir)) == sizes.find_where(size => size <= plan.size)
    }
  }
}
