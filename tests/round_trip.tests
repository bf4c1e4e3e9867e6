import bidbatch { Batch }
import ./helpers { Record, builder_of, read_all, record_of }

test "a batch with no templates, worked by hand" {
  expect builder_of(3, [record_of("ab,-,"), record_of("c,-,d")]).encode() == [
    'B', 'I', 'D', '1', 50, 0, 0, 0, 2, 0, 0, 0, 1, 0, 0, 0, 3, 0, 0,
    44, 0, 0, 0, 0, 0, 0, 0, 1, 0,
    48, 0, 0, 0, 0, 0, 0, 0, 1, 0,
    1, 0, 2,
    4, 4, 'a', 'b',
    4, 2, 'c', 'd',
  ]
}

test "any records read as they were supplied" (drawn: List<[List<u8>?; 3]>) {
  records: List<Record> = drawn.map(values => copy values[..])
  expect read_all(builder_of(3, records).encode()) == records
}

test "a batch may have no records, no fields or no values" {
  field_count = each(0, 1, 5)
  records: List<Record> = List.filled(each(0, 1, 40), List.filled(field_count, none))
  bytes = builder_of(field_count, records).encode()
  expect read_all(bytes) == records
  expect Batch.open(bytes).field_count == field_count
}

test "slots widen just when a row's values need it" {
  (size, width) = each((127, 1), (128, 2), (32_767, 2), (32_768, 3), (8_388_607, 3), (8_388_608, 4))
  long = List.filled(size - 1, u8('x'))
  var builder = bidbatch.Builder.new(3)
  builder.add([long[..], "y", ""])
  bytes = builder.encode()
  expect bytes.size == 19 + 10 + 3 + 3 * width + size
  batch = Batch.open(bytes)
  expect batch.get(0, 0) == long[..]
    and batch.get(0, 1) == "y".bytes
    and batch.get(0, 2) == "".bytes
}

test "every field can be stored, however many there are" {
  field_count = each(63, 64, 65, 255, 256, 65_535)
  full: Record = List.filled_by(field_count, field => some("{field}".into_bytes()))
  var records = [full, full, full]
  records[1][field_count - 1] = none
  records[2][0] = none
  expect read_all(builder_of(field_count, records).encode()) == records
}
