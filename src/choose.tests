import ./reader { Batch }
import ./writer

test "a template is dropped once later ones have taken its records" {
  // Record 0 has something in common with each of two families.
  sites = ["https://news.example/today", "https://games.example/chess"]
  rules = ["no gambling and no alcohol", "no sound and no animation"]
  var requests: List<(Str, Str)> = [(sites[0], rules[1])]
  for index in 0..20 { requests.push((sites[index % 2], rules[index % 2])) }
  var held = Records.new(2)
  for (site, rule) in requests { held.add([site, rule]) }

  var tables = Tables.new()
  var plan = Plan.plain(held, edit tables)
  for source in 0..3 {
    trial = plan.with_template(held, edit tables, source)
    expect trial.size < plan.size
    plan = trial
  }

  tidied = drop_needless_templates(held, edit tables, plan)
  expect tidied.templates.map(template => template.source) == [1, 2]
  expect tidied.size < plan.size

  bytes = writer.write(held, tidied)
  batch = Batch.open(bytes)
  for record, (site, rule) in requests {
    expect batch.get(record, 0) == site.bytes and batch.get(record, 1) == rule.bytes
  }
}
