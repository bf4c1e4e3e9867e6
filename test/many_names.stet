// Checks that encoding stays cheap when most records are named. Each name should take about a pass
// over the records, and memory shouldn't grow with their number.

import bidbatch { Batch, Builder }
import random
import tasks

const record_count = 3000
const field_count = 24
const max_templates = 255

// Nearly one name in ten pays, so naming them all would fill the places before the list ended.
const name_count = 2400

// Each name may take this many times as long as encoding with no templates, and all of them this
// many times the builder's memory, which is 8 bytes a field.
const allowance = 4

// A chain of names may multiply the time by this. It's usually 2, and the rest is for a busy
// machine.
const chain_allowance = 12

// Each pair of records has the same fields absent, and so shares a table. Most trials then give
// many records new tables, and turn out not to pay.
fn paired_records() -> Builder {
  var rng = random.new(1), builder = Builder.new(field_count)
  for id in 0..record_count {
    var pair_rng = random.new(id / 2), values = List<[u8]?>()
    for _ in 0..field_count {
      values.push(if pair_rng.chance(0.3) { none } else { ["0", "1"][rng.below(2)].bytes })
    }

    builder.add(values)
  }

  builder
}

fn is_cheap(builder: Builder, share_values: Bool) -> Bool {
  start = Clock.monotonic()
  _ = builder.encode(0, share_values)
  limits = tasks.Limits {
    cpu: :total((Clock.monotonic() - start) * (allowance * name_count)),
    memory: allowance * 8 * field_count * record_count,
  }

  named = List.filled_by(name_count, record => record)
  bytes = tasks.isolated(
    limits,
    () => builder.encode(max_templates, share_values, named),
  ) catch tasks.StopReport(stop) {
    Console.print("with share_values {share_values}: {stop}")
    return false
  }

  if Batch.open(bytes).template_count == max_templates { panic("not every name was tried") }
  true
}

// 253 sites of two records take all but two places. Each of the next 150 records has one value of
// the last 700, which is a byte longer each time. So each makes the one before it needless.
fn chained_records() -> Builder {
  var builder = Builder.new(151)
  values = List.filled_by(150, field => "x".repeat(field))
  for id in 0..506 + 150 + 700 {
    site = (id / 2).zero_pad(200)
    var record: List<[u8]?> = List.filled(151, none)
    if id < 506 { record[150] = site.bytes }
    for field, value in values {
      if id == 506 + field or id >= 506 + 150 { record[field] = value.bytes }
    }

    builder.add(record)
  }

  builder
}

// A name that frees a place mustn't cost a look at every template.
fn chain_is_cheap() -> Bool {
  builder = chained_records()
  named = List.filled_by(506 + 150, record => record)
  start = Clock.monotonic()
  _ = builder.encode(max_templates, false, named[..506])
  limits = tasks.Limits { cpu: :total((Clock.monotonic() - start) * chain_allowance) }
  _ = tasks.isolated(
    limits,
    () => builder.encode(max_templates, false, named),
  ) catch tasks.StopReport(stop) {
    Console.print("with names that each make the last needless: {stop}")
    return false
  }

  true
}

fn main() -> u8 {
  builder = paired_records()
  failures = [false, true].count(share_values => not is_cheap(builder, share_values))
  if failures == 0 and chain_is_cheap() { 0 } else { 1 }
}
