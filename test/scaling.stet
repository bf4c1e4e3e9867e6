// Checks that encoding stays cheap when the most templates are allowed. Its time should be about a
// pass over the records for each template, and its memory shouldn't grow with their number.
// With sharing on, it may take a few times as long.

import bidbatch { Builder }
import random
import tasks

const max_templates = 255

// The yardstick is the same records encoded with no templates, so that the machine doesn't matter.
// Each template may take this many times as long, and all of them this many times its size in
// memory. Both are usually under 1.
const allowance = 4

// Sharing may multiply the time by this. It's usually 3 to 6, and the rest is for a busy machine.
const sharing_allowance = 20

// Each request has an id, some fields that depend on its site, and some flags of three values. The
// flags make requests override different fields, so they need many tables.
data Shape { count: Size, field_count: u16, site_count: Size, site_fields: Size, flags: Size }

fn draw_shape(seed: Int) -> Shape {
  var rng = random.new(seed)
  field_count = 30 + rng.below(270)
  Shape {
    count: 1000 + rng.below(4000),
    field_count: u16(field_count),
    site_count: 1 + rng.below(1 + rng.below(600)),
    site_fields: 1 + rng.below(20),
    flags: rng.below(field_count / 3),
  }
}

fn builder_of(shape: Shape) -> Builder {
  var rng = random.new(1), builder = Builder.new(shape.field_count)
  for id in 0..shape.count {
    site = rng.below(shape.site_count)
    request: List<Text?> = List.filled_by(shape.field_count, field => {
      if field == 0 { return some("request-{id}") }
      if field <= shape.site_fields { return some("site-{site}-field-{field}") }
      if field <= shape.site_fields + shape.flags { return some("{rng.below(3)}") }
      if field % 2 == 0 { some("usd") } else { none }
    })

    var values = List<[u8]?>()
    for value in request {
      values.push(if value is some(text) { text.bytes } else { none })
    }

    builder.add(values)
  }

  builder
}

fn is_cheap(shape: Shape) -> Bool {
  builder = builder_of(shape)
  start = Clock.monotonic()
  plain_size = builder.encode(0).size
  pass = Clock.monotonic() - start

  limits = tasks.Limits {
    cpu: :total(pass * (allowance * max_templates)),
    memory: allowance * plain_size,
  }

  _ = tasks.isolated(limits, () => builder.encode(max_templates)) catch tasks.StopReport(stop) {
    Console.print("{shape}: {stop}")
    return false
  }

  true
}

fn sharing_is_cheap(shape: Shape, limit: u8) -> Bool {
  builder = builder_of(shape)
  plain_size = builder.encode(0).size
  start = Clock.monotonic()
  _ = builder.encode(limit)
  limits = tasks.Limits {
    cpu: :total((Clock.monotonic() - start) * sharing_allowance),
    memory: allowance * plain_size,
  }

  _ = tasks.isolated(limits, () => builder.encode(limit, true)) catch tasks.StopReport(stop) {
    Console.print("{shape}, with sharing on and a limit of {limit}: {stop}")
    return false
  }

  true
}

fn main() -> u8 {
  large: List<Shape> = [
    Shape { count: 5000, field_count: 100, site_count: 24, site_fields: 3, flags: 20 },
    Shape { count: 5000, field_count: 200, site_count: 300, site_fields: 10, flags: 60 },
  ]

  shapes = large + List.filled_by(20, seed => draw_shape(seed))
  var failures = shapes.count(shape => not is_cheap(shape))

  // Many templates, then many records, and then many shared values.
  sharing_cases: List<(Shape, u8)> = [
    (Shape { ..large[0], count: 2000 }, max_templates),
    (Shape { ..large[1], count: 2000 }, max_templates),
    (Shape { count: 50_000, field_count: 20, site_count: 24, site_fields: 8, flags: 3 }, 16),
    (Shape { count: 50_000, field_count: 20, site_count: 12_000, site_fields: 8, flags: 3 }, 16),
  ]

  failures += sharing_cases.count(((shape, limit)) => not sharing_is_cheap(shape, limit))
  if failures == 0 { 0 } else { 1 }
}
