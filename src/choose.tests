import /tests/helpers { draw_runs, hold }
import ./reader { Batch }
import ./writer

test "a template is dropped once later ones have taken its records" {
  // Record 0 has something in common with each of two families.
  sites = ["https://news.example/today", "https://games.example/chess"]
  rules = ["no gambling and no alcohol", "no sound and no animation"]
  var requests: List<(Str, Str)> = [(sites[0], rules[1])]
  for index in 0..20 { requests.push((sites[index % 2], rules[index % 2])) }
  var held = Records.new(2)
  for (site, rule) in requests { held.add([site, rule]) }

  var tables = Tables.new(held.field_count)
  var plan = Plan.plain(held, edit tables)
  for source in 0..3 {
    trial = plan.with_template(held, edit tables, source)
    expect trial.size < plan.size
    plan = trial
  }

  var chooser = Chooser { records: held, max_templates: 3, plan, tables }
  chooser.drop_needless_templates()
  tidied = chooser.plan
  expect tidied.templates.map(template => template.source) == [1, 2]
  expect tidied.size < plan.size

  bytes = writer.write(held, tidied)
  batch = Batch.open(bytes)
  for record, (site, rule) in requests {
    expect batch.get(record, 0) == site.bytes and batch.get(record, 1) == rule.bytes
  }
}

// Two equal records with one value of n bytes save a row of n + 1. The template costs an entry of 9
// bytes, and a table of 1.
test "a template that only breaks even is dropped" {
  saving = each(-1, 0, 1)
  value = "x".repeat(9 + saving)
  var held = Records.new(1)
  for _ in 0..2 { held.add([value.bytes]) }

  var tables = Tables.new(held.field_count)
  plain = Plan.plain(held, edit tables)
  plan = plain.with_template(held, edit tables, 0)
  expect plan.size == plain.size - saving

  var chooser = Chooser { records: held, max_templates: 1, plan, tables }
  chooser.drop_needless_templates()
  expect chooser.plan.templates.size == Int(saving > 0)
}

// The plain search: in each round, try every record and keep the best.
fn size_by_trying_all(held: Records, max_templates: u8) -> Size {
  var tables = Tables.new(held.field_count)
  var plan = Plan.plain(held, edit tables)
  for _ in 0..max_templates {
    trials = List.filled_by(held.count, source => plan.with_template(held, edit tables, source))
    best = trials.min_by(trial => trial.size) else break
    if best.size >= plan.size { break }
    plan = best
  }

  plan.size
}

test "sampling comes within 10% of trying every record" {
  var rng = random.new(each(0..8))
  var held = Records.new(12)
  for id in 0..120 {
    site = rng.below(1 + rng.below(8))
    values = List.filled_by(12, field => {
      match field {
        0 => "request-{id}"
        1..=3 => "visitor-{rng.below(1 + rng.below(4))}"
        else => "site-{site}".repeat(field % 4)
      }
    })

    var borrowed = List<[u8]?>()
    for value in values { borrowed.push(value.bytes) }
    held.add(borrowed)
  }

  Start { plan, tables } = plain(held, false)
  var chooser = Chooser { records: held, max_templates: 16, plan, tables }
  chooser.search()
  expect chooser.plan.size * 100 <= size_by_trying_all(held, 16) * 110
}

// The templates are added whether or not they pay, so that records move in all sorts of ways.
test "counting only the moved records gives the same plan as counting them all" {
  for seed in 0..500 {
    var rng = random.new(seed)
    count = 4 + rng.below(10)
    held = hold(3, draw_runs(edit rng, 3, count, "x8 x120 x15 x32 x6"))
    var tables = Tables.new(held.field_count)
    var plan = Plan.plain(held, edit tables)
    plan = plan.with_sharing(held, tables)
    for step in 0..8 {
      plan = if step < 4 {
        plan.with_template(held, edit tables, rng.below(held.count))
      } else {
        plan.without_template(held, edit tables, u8(1 + rng.below(plan.templates.size)), none)
      }

      recounted = plan.with_sharing(held, tables)
      expect plan.sharing.uses == recounted.sharing.uses
      expect plan.placements == recounted.placements and plan.size == recounted.size
    }
  }
}
