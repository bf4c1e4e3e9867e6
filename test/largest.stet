// Encodes and reads the largest batch that the format allows, and checks that one more byte is
// refused, as is a value of that size. It needs a little over 4 GiB of memory.

import bidbatch { Batch, BuildError, Builder }

const field_count = 255
const max_batch_size = (1 << 31) - 1

// What's left after the header, one entry, one table and the widest slots.
const max_value_bytes = max_batch_size - 19 - 10 - field_count - 4 * field_count

// All but the last field have the same value, so the builder itself stays small.
fn one_record(repeated: [u8], last: [u8]) -> Builder {
  var values: List<[u8]?> = List.filled(field_count, some(repeated))
  values[field_count - 1] = last
  var builder = Builder.new(field_count)
  builder.add(values)
  builder
}

fn check_value_limit() {
  var builder = Builder.new(2)
  before = builder.encode()
  too_long = List.filled(max_batch_size + 1, u8(0))
  builder.add(["fits in a batch", too_long[..]]) catch :too_large {
    if builder.encode() != before { panic("a refused record changed the builder") }
    return
  }

  panic("a value of 2 GiB wasn't refused")
}

fn check_batch_limit() {
  repeated = List.filled_by(max_value_bytes / field_count, at => u8(at % 251))
  var last = List.filled(max_value_bytes - (field_count - 1) * repeated.size, u8('z'))

  bytes = one_record(repeated, last).encode()
  if bytes.size != max_batch_size { panic("the batch isn't the largest") }
  batch = Batch.open(bytes)
  for field in 0..field_count {
    expected = if field == field_count - 1 { last[..] } else { repeated[..] }
    if batch.get(0, field) != expected { panic("field {field} is wrong") }
  }

  last.push('z')
  _ = one_record(repeated, last).encode() catch :too_large { return }
  panic("a batch of 2 GiB wasn't refused")
}

// The claims only say that encoding succeeds if the records would fit with no templates. These fit
// with a template, or with sharing on.
fn check_fits_by_sharing() {
  shared = List.filled(1 << 23, u8('s'))
  var builder = Builder.new(2)
  for id in 0..256 { builder.add([id.zero_pad(4).bytes, shared[..]]) }
  bytes = builder.encode()
  if Batch.open(bytes).get(255, 1) != shared[..] { panic("the shared value is wrong") }

  without_templates = builder.encode(0, share_values: true)
  batch = Batch.open(without_templates)
  if without_templates.size >= 9 << 20 or batch.shared_value_count != 1 {
    panic("the value isn't stored once")
  }

  for id in 0..256 {
    if batch.get(id, 0) != id.zero_pad(4).bytes or batch.get(id, 1) != shared[..] {
      panic("record {id} is wrong")
    }
  }

  _ = builder.encode(0) catch :too_large { return }
  panic("the records fit with no templates")
}

// These records only fit if the one place goes to the large site, and not to the last two.
fn check_names_at_the_limit() {
  (large, small) = (List.filled(1 << 23, u8('l')), List.filled(100, u8('s')))
  var builder = Builder.new(1)
  for id in 0..258 {
    builder.add([if id < 256 { large[..] } else { small[..] }])
  }

  bytes = builder.encode(1, templates_from: [255, 256])
  if Batch.open(bytes).get(0, 0) != large[..] { panic("the named template's value is wrong") }

  if refusal(builder, [256, 255]) != :too_large { panic("the first name didn't take the place") }
  if refusal(builder, [256, 258]) != :no_such_record(258) { panic("the size hid a wrong number") }
}

fn refusal(builder: Builder, named: [Int]) -> BuildError? {
  _ = builder.encode(1, templates_from: named) catch e { return e }
  none
}

// Each value is in two fields of one record, so nearly all of the batch is shared values.
fn check_batch_limit_with_sharing(excess: Size) {
  count = 127
  value_bytes = max_batch_size + excess - 23 - 10 - 2 * count * (1 + 2 + 4) - count * 4

  // The values are slices of this, each starting a byte later. The last takes what's left over.
  size = value_bytes / count
  source = List.filled_by(count - 1 + size + value_bytes % count, at => u8(at % 251))
  var values = List<[u8]?>()
  for field in 0..2 * count {
    start = field % count
    values.push(if start == count - 1 { source[start..] } else { source[start..start + size] })
  }

  var builder = Builder.new(u16(values.size))
  builder.add(values)
  bytes = builder.encode(share_values: true) catch :too_large {
    if excess == 0 { panic("the largest batch was refused") }
    return
  }

  if excess > 0 or bytes.size != max_batch_size { panic("the batch isn't the largest") }
  batch = Batch.open(bytes)
  for field, value in values {
    if batch.get(0, field) != value { panic("field {field} is wrong") }
  }
}

fn main() {
  check_value_limit()
  check_batch_limit()
  check_fits_by_sharing()
  check_names_at_the_limit()
  for excess in 0..=1 { check_batch_limit_with_sharing(excess) }
}
