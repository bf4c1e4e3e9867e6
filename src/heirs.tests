import random

// With so few values, an heir often only just fits, or only just doesn't. The templates are added
// whether or not they pay.
test "pricing the heirs finds the same one as making a plan for each" {
  field_count = each(3, 24)
  for seed in 0..300 {
    var rng = random.new(seed), held = Records.new(u16(field_count))
    values = [8, 50, 15, 30, 3].map(size => "x".repeat(size))
    for _ in 0..4 + rng.below(10) {
      var record = List<[u8]?>()
      for field in 0..3 { record.push(values[field + rng.below(3)].bytes) }
      record.grow_to(field_count, none)
      held.add(record)
    }

    var tables = Tables.new(held.field_count)
    var plan = Plan.plain(held, edit tables)
    for source in 0..4 { plan = plan.with_template(held, edit tables, source) }
    for removed in u8(1)..=4 {
      closest = plan.without_template(held, edit tables, removed, none)
      found = find(held, tables, plan, removed, closest)
      sizes =
        List.filled_by(4, heir => plan.without_template(held, edit tables, removed, u8(heir)).size)
      expect found.map(heir => Int(heir)) == sizes.find_where(size => size <= plan.size)
    }
  }
}
