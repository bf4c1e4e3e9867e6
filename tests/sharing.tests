import bidbatch { Batch }
import random
import ./helpers {
  FieldCount, Record, RecordCount, borderline_runs, builder_of, draw_runs, pad, record_of,
  records_of_runs, similar_records,
}
import ./rules { checked_encode }

// Returns the records' batch with sharing off, and then with it on.
fn encode_both(
  field_count: Size,
  records: [Record],
  max_templates: u8 = 16,
) -> (List<u8>, List<u8>) {
  off = checked_encode(field_count, records, max_templates)
  on = checked_encode(field_count, records, max_templates, share_values: true)
  (off.bytes, on.bytes)
}

// Returns how many templates and how many shared values a batch has.
fn counts(bytes: [u8]) -> (Int, Int) {
  batch = Batch.open(bytes)
  (batch.template_count, batch.shared_value_count)
}

test "sites, pages and devices that vary apart are each stored once" {
  records = List.filled_by(1000, i => {
    values = [pad(i, '0', 8), pad(i % 10, 's', 60), pad(i % 101, 'p', 70), pad(i % 37, 'u', 120)]
    record_of(values.join(","))
  })

  (off, on) = encode_both(4, records)
  expect off.size == 187_533 and on.size < 60_000

  long_values = Set.of(records.flat_map(record => record[1..].filter_map(value => value)))
  expect long_values.size == 148
  for value in long_values { expect on.find_all_bytes(value).size == 1 }
}

test "two fields of one record share a value, and a part of it isn't matched" {
  (a40, a39) = ("a".repeat(40), "a".repeat(39))
  (off, on) = encode_both(5, [record_of("{a40},{a40},{a39},,-")])
  expect off.size == 157 and on.size < 157 and counts(on) == (0, 1)
}

test "short values that are used often are shared, with no templates allowed" {
  records = List.filled_by(1000, i => record_of(pad(i % 7, 'c', 12)))
  (off, on) = encode_both(1, records, 0)
  expect off.size == 23_020 and on.size < 20_000 and counts(on) == (0, 7)
}

test "a batch that shares nothing has the same bytes as with sharing off" {
  (off, on) = encode_both(2, [record_of("r1,US"), record_of("r2,US")])
  expect on == off and on.size == 53 and counts(on) == (0, 0)
}

test "a template that only paid without sharing isn't added" {
  rest = "a".repeat(1000) + ",-".repeat(253)
  (off, on) = encode_both(255, [record_of("r1,{rest}"), record_of("r2,{rest}")])
  expect off.size == 1822 and counts(off) == (1, 0)
  expect on.size < 1400 and counts(on) == (0, 1)
}

// The last field is a40 in most records, and then absent, empty and twice b40.
fn mostly_alike() -> List<Record> {
  List.filled_by(100, i => {
    last: Text = match i {
      96 => "-"
      97 => ""
      98 | 99 => "b".repeat(40)
      else => "a".repeat(40)
    }

    record_of(pad(i, '0', 8) + ",x".repeat(30) + ",{last}")
  })
}

test "a value that only a template stores isn't shared, and sharing doesn't split a table" {
  (off, on) = encode_both(32, mostly_alike(), 1)
  expect off.size == 2241 and on.size < 2241 and counts(on) == (1, 1)

  shared_start = 23 + 9 + 100 * 10 + Int(Batch.open(on).table_count) * 32
  expect on.le32(shared_start) == 40 and on[shared_start + 4..].starts_with("b".repeat(40))
  expect Set.of([96, 97, 98, 99].map(record => on.le32(23 + 9 + record * 10 + 4))).size == 1
}

test "a batch that shares values is refused if it's cut short" {
  (_, bytes) = encode_both(32, mostly_alike(), 1)
  for size in 0..19 { expect Batch.open(bytes[..size]) fails :not_a_batch }
  for size in 19..bytes.size { expect Batch.open(bytes[..size]) fails :wrong_size }
}

test "no damaged byte of a batch that shares values crashes a reader" {
  (_, sound) = encode_both(32, mostly_alike(), 1)
  byte: u8 = each(0, 255)
  for at in 0..sound.size {
    var bytes = copy sound
    bytes[at] = byte
    batch = Batch.open(bytes) catch _ { continue }
    for record in 0..batch.record_count {
      for field in 0..batch.field_count {
        _ = batch.get(record, field) catch e { expect e == :damaged }
      }
    }
  }
}

test "a value is shared just when that saves bytes by itself" {
  (size, uses) = each((5, 14), (6, 8), (7, 6), (8, 5), (9, 4), (10, 4), (11, 3), (16, 3), (17, 2))
  is_enough = each(false, true)
  record: Record = List.filled(uses - Int(not is_enough), some(List.filled(size, u8('v'))))
  (off, on) = encode_both(record.size, [record])
  expect counts(on) == (0, Int(is_enough)) and (on.size < off.size) == is_enough
}

test "values that are absent, empty or no longer than a reference are never shared" {
  (off, on) = encode_both(4, List.filled(1000, record_of("-,,a,abcd")), 0)
  expect on == off
}

test "sharing may be on with no records, no fields or no values" {
  field_count = each(0, 1, 5)
  records: List<Record> = List.filled(each(0, 1, 40), List.filled(field_count, none))
  (off, on) = encode_both(field_count, records)
  expect on == off
}

// If a reference's slot needed one more bit, this row's 1,000 slots would each need one more byte.
test "sharing doesn't widen a row's slots" {
  a32 = "a".repeat(32)
  record = record_of("{a32},{a32}," + "b".repeat(63) + ",".repeat(997))
  (off, on) = encode_both(1000, [record])
  expect on.size == off.size - 16
}

// Counting sharing, the search ends at 196, 281 and 299 bytes. The templates that are found without
// it do better. In the last case, one of those is needless once values are shared.
test "sharing doesn't lead the search to a larger batch" {
  (field_count, sizes, text) = each(
    (3, (193, 193), "a120 c6 f3 | a120 d3 f3"),
    (6, (280, 264), "a15 c32 e32 | a15 c32 e32 | b32 c32 f32 | a15 d6 f32"),
    (
      6,
      (298, 281),
      """
        b15 c15 e6 | a32 c15 f32 | b15 d6 e6 | b15 c15 f32 | a32 d6 f32 | b15 c15 f32 | a32 c15 f32
        """,
    ),
  )
  (off, on) = encode_both(field_count, records_of_runs(field_count, text))
  expect (off.size, on.size) == sizes
}

test "small batches of a few values keep every rule of sharing" {
  (field_count, max_templates) = each((3, 1), (3, 16), (12, 2), (24, 16))
  for seed in 0..400 {
    var rng = random.new(seed)
    count = 2 + rng.below(14)
    records = draw_runs(edit rng, field_count, count, borderline_runs)
    _ = encode_both(field_count, records, u8(max_templates))
  }
}

test "batches of similar records keep every rule of sharing" (
  seed: u32,
  field_count: FieldCount,
  count: RecordCount,
  max_templates: u8,
) {
  _ = encode_both(field_count, similar_records(seed, field_count, count), max_templates)
}

test "sharing works with tables of either width" {
  field_count = each(255, 256, 300)
  (_, on) = encode_both(field_count, similar_records(1, field_count, 20))
  (templates, shared) = counts(on)
  expect templates > 0 and shared > 0
}

test "the same records and options give the same bytes, whatever was encoded before" (seed: u32) {
  records = similar_records(seed, 8, 50)
  (off, on) = encode_both(8, records)
  builder = builder_of(8, records)
  expect builder.encode(share_values: true) == on and builder.encode() == off
}
