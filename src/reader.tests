// Three records of three fields, written by hand from the description in format.stet.
fn sample() -> List<u8> {
  [
    'B', 'I', 'D', '1', 80, 0, 0, 0, 3, 0, 0, 0, 3, 0, 0, 0, 3, 0, 1,
    69, 0, 0, 0, 0, 0, 0, 0, 1,     // 19: the template's entry
    72, 0, 0, 0, 1, 0, 0, 0, 1, 1,  // 28: record 0 overrides nothing
    74, 0, 0, 0, 2, 0, 0, 0, 1, 1,  // 38: record 1 overrides fields 1 and 2
    79, 0, 0, 0, 2, 0, 0, 0, 2, 0,  // 48: record 2 has the same table, wider slots and no template
    1, 2, 0, 0, 0, 0, 0, 1, 2,      // 58: the tables
    6, 4, 'a', 'b', 'c',            // 67: the template's row
    2, 1, 'x',                      // 72: record 1's row
    2, 0, 0, 0, 'y',                // 75: record 2's row
  ]
}

fn shown(batch: Batch, record: Int) -> List<Text> {
  List.filled_by(3, field => (batch.get(record, field) else "absent".bytes).utf8_lossy())
}

test "a field comes from its record, or else from its template" {
  bytes = sample()
  batch = Batch.open(bytes)
  expect batch.record_count == 3 and batch.field_count == 3
  expect batch.template_count == 1 and batch.table_count == 3
  expect shown(batch, 0) == ["ab", "c", "absent"]
  expect shown(batch, 1) == ["ab", "absent", "x"]
  expect shown(batch, 2) == ["absent", "", "y"]
}

test "a record or field out of range is refused" {
  bytes = sample()
  batch = Batch.open(bytes)
  index = each(-1, 3, Int.min_value(), Int.max_value())
  expect batch.get(index, 0) fails :no_such_record(_)
  expect batch.get(0, index) fails :no_such_field(_)
}

test "bytes that aren't one whole batch are refused" {
  bytes = sample()
  for size in 0..19 { expect Batch.open(bytes[..size]) fails :not_a_batch }
  for size in 19..bytes.size { expect Batch.open(bytes[..size]) fails :wrong_size }
  longer = bytes + [0]
  expect Batch.open(longer) fails :wrong_size
  expect Batch.open(bytes[1..]) fails :not_a_batch
}

test "counts that don't fit in the batch are refused" {
  var bytes = sample()
  bytes[each(8, 12, 16, 18)] = 99
  expect Batch.open(bytes) fails :damaged
}

test "an impossible position, table, width, template or slot is reported" {
  (at, byte) = each((38, 200), (38, 20), (42, 3), (46, 0), (46, 5), (66, 9), (72, 200), (73, 4))
  var bytes = sample()
  bytes[at] = u8(byte)
  expect Batch.open(bytes).get(1, 2) fails :damaged

  bytes[37] = 2
  expect Batch.open(bytes).get(0, 0) fails :damaged
}

// Two records and a template that share two values, also written by hand.
fn sharing_sample() -> List<u8> {
  [
    'B', 'I', 'D', '2', 97, 0, 0, 0, 2, 0, 0, 0, 2, 0, 0, 0, 3, 0, 1, 2, 0, 0, 0,
    74, 0, 0, 0, 0, 0, 0, 0, 1,                       // 23: the template's entry
    82, 0, 0, 0, 1, 0, 0, 0, 1, 1,                    // 32: record 0 overrides fields 1 and 2
    89, 0, 0, 0, 0, 0, 0, 0, 1, 0,                    // 42: record 1 has no template
    1, 2, 3, 0, 1, 2,                                 // 52: the tables
    3, 0, 0, 0, 'a', 'b', 'c', 2, 0, 0, 0, 'd', 'e',  // 58: the shared values
    12, 10, 9, 4, 0, 0, 0, 'x', 'y',                  // 71: the template's row
    9, 9, 11, 0, 0, 0,                                // 80: record 0's row
    17, 8, 9, 11, 0, 0, 0, 4, 0, 0, 0,                // 86: record 1's row
  ]
}

test "a record or its template may refer to a shared value" {
  (bytes, old_bytes) = (sharing_sample(), sample())
  batch = Batch.open(bytes)
  expect shown(batch, 0) == ["abc", "de", "absent"]
  expect shown(batch, 1) == ["de", "", "abc"]
  expect batch.shared_value_count == 2 and Batch.open(old_bytes).shared_value_count == 0
}

test "a batch in the first format has no references" {
  var bytes = sample()
  bytes[72] = 9
  expect Batch.open(bytes).get(1, 2) is none
}

test "a later format is refused" {
  var bytes = sharing_sample()
  bytes[3] = '3'
  expect Batch.open(bytes) fails :not_a_batch
}

test "a header that should count shared values and doesn't is refused" {
  var bytes = sharing_sample()
  bytes[19] = 0
  expect Batch.open(bytes) fails :damaged

  size = each(19..23)
  (bytes[4], bytes[19]) = (u8(size), 2)
  expect Batch.open(bytes[..size]) fails :damaged
}

test "a reference or a shared value with an impossible position or size is reported" {
  (at, byte) = each((81, 7), (81, 11), (82, 200), (85, 255), (65, 29), (68, 255))
  var bytes = sharing_sample()
  bytes[at] = u8(byte)
  expect Batch.open(bytes).get(0, 1) fails :damaged
}
