// Checks that encoding stays cheap when every record is named. Each name should take about a pass
// over the records, and memory shouldn't grow with their number.

import bidbatch { Batch, Builder }
import random
import tasks

const record_count = 3000
const field_count = 24
const max_templates = 255

// Each name may take this many times as long as encoding with no templates, and all of them this
// many times the builder's memory, which is 8 bytes a field.
const allowance = 4

// Each pair of records has the same fields absent, and so shares a table. Most trials then give
// many records new tables, and turn out not to pay.
fn paired_records() -> Builder {
  var rng = random.new(1), builder = Builder.new(field_count)
  for id in 0..record_count {
    var pair_rng = random.new(id / 2), values = List<[u8]?>()
    for _ in 0..field_count {
      values.push(if pair_rng.chance(0.3) { none } else { ["0", "1"][rng.below(2)].bytes })
    }

    builder.add(values)
  }

  builder
}

fn is_cheap(builder: Builder, share_values: Bool) -> Bool {
  start = Clock.monotonic()
  _ = builder.encode(0, share_values)
  limits = tasks.Limits {
    cpu: :total((Clock.monotonic() - start) * (allowance * record_count)),
    memory: allowance * 8 * field_count * record_count,
  }

  named = List.filled_by(record_count, record => record)
  bytes = tasks.isolated(
    limits,
    () => builder.encode(max_templates, share_values, named),
  ) catch tasks.StopReport(stop) {
    Console.print("with share_values {share_values}: {stop}")
    return false
  }

  if Batch.open(bytes).template_count == max_templates { panic("not every name was tried") }
  true
}

fn main() -> u8 {
  builder = paired_records()
  failures = [false, true].count(share_values => not is_cheap(builder, share_values))
  if failures == 0 { 0 } else { 1 }
}
