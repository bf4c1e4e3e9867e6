// Checks that encoding stays cheap when the most templates are allowed. Its time should be about a
// pass over the records for each template, and its memory shouldn't grow with their number.

import bidbatch { Builder }
import random
import tasks

const max_templates = 255

// The yardstick is the same records encoded with no templates, so that the machine doesn't matter.
// Each template may take this many times as long, and all of them this many times its size in
// memory. Both are usually under 1.
const allowance = 4

// Each request has an id, some fields that depend on its site, and some flags of three values. The
// flags make requests override different fields, so they need many tables.
data Shape { count: Size, field_count: u16, site_count: Size, site_fields: Size, flags: Size }

fn draw_shape(seed: Int) -> Shape {
  var rng = random.new(seed)
  field_count = 30 + rng.below(270)
  Shape {
    count: 1000 + rng.below(4000),
    field_count: u16(field_count),
    site_count: 1 + rng.below(1 + rng.below(600)),
    site_fields: 1 + rng.below(20),
    flags: rng.below(field_count / 3),
  }
}

fn builder_of(shape: Shape) -> Builder {
  var rng = random.new(1), builder = Builder.new(shape.field_count)
  for id in 0..shape.count {
    site = rng.below(shape.site_count)
    request: List<Text?> = List.filled_by(shape.field_count, field => {
      if field == 0 { return some("request-{id}") }
      if field <= shape.site_fields { return some("site-{site}-field-{field}") }
      if field <= shape.site_fields + shape.flags { return some("{rng.below(3)}") }
      if field % 2 == 0 { some("usd") } else { none }
    })

    var values = List<[u8]?>()
    for value in request {
      values.push(if value is some(text) { text.bytes } else { none })
    }

    builder.add(values)
  }

  builder
}

fn is_cheap(shape: Shape) -> Bool {
  builder = builder_of(shape)
  start = Clock.monotonic()
  plain_size = builder.encode(0).size
  pass = Clock.monotonic() - start

  limits = tasks.Limits {
    cpu: :total(pass * (allowance * max_templates)),
    memory: allowance * plain_size,
  }

  _ = tasks.isolated(limits, () => builder.encode(max_templates)) catch tasks.StopReport(stop) {
    Console.print("{shape}: {stop}")
    return false
  }

  true
}

fn main() -> u8 {
  large: List<Shape> = [
    Shape { count: 5000, field_count: 100, site_count: 24, site_fields: 3, flags: 20 },
    Shape { count: 5000, field_count: 200, site_count: 300, site_fields: 10, flags: 60 },
  ]

  shapes = large + List.filled_by(20, seed => draw_shape(seed))
  if shapes.count(shape => not is_cheap(shape)) == 0 { 0 } else { 1 }
}
