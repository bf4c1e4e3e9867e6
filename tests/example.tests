// The batch in README.md's first example.

import bidbatch { Batch, BuildError, ReadError }
import ./helpers { Record, builder_of, record_of }
import ./rules { checked_encode }

const site = "https://news.example/sport"

fn requests() -> List<Record> {
  ["r1,{site},spring-sale", "r2,{site},spring-sale", "r3,{site},-"].map(line => record_of(line))
}

fn example() -> List<u8> { checked_encode(3, requests()).bytes }

test "the example has one template, which leaves nothing to share" {
  bytes = example()
  batch = Batch.open(bytes)
  expect bytes.size == 119 and batch.template_count == 1 and batch.table_count == 4
  expect checked_encode(3, requests(), share_values: true).bytes == bytes
}

test "with no templates, the example shares just its site" {
  expect checked_encode(3, requests(), 0).bytes.size == 169
  on = checked_encode(3, requests(), 0, share_values: true).bytes
  expect on.size == 137 and Batch.open(on).shared_value_count == 1
  expect on.find_all_bytes(site).size == 1
}

test "each refusal says what's wrong" {
  var bytes = example()
  expect Batch.open(bytes).get(3, 7) fails :no_such_record(3)
  expect "{ReadError.no_such_record(3)}" == "the batch has no record 3"
  expect Batch.open(bytes).get(2, 7) fails :no_such_field(7)
  expect "{ReadError.no_such_field(7)}" == "the batch has no field 7"

  expect Batch.open(bytes[..18]) fails :not_a_batch
  expect "{ReadError.not_a_batch}" == "the bytes don't start with a batch's header"
  expect Batch.open(bytes[..19]) fails :wrong_size
  expect "{ReadError.wrong_size}" == "the batch is cut short, or has other bytes after it"
  bytes[18] = 99
  expect Batch.open(bytes) fails :damaged
  expect "{ReadError.damaged}" == "the batch has an impossible offset or count"

  var builder = builder_of(3, requests())
  expect builder.add(["r4", site]) fails :wrong_field_count(2)
  expect "{BuildError.wrong_field_count(2)}"
    == "a record's field count is 2, which isn't its batch's"
}

test "damage to a template's value isn't noticed, and reaches all its records" {
  var bytes = example()
  expect bytes[83] == 'n'
  bytes[83] = 'm'
  expect Batch.open(bytes).get(each(0..3), 1) == "https://mews.example/sport".bytes
}

test "a batch can be a value in another" {
  records: List<Record> = [[copy "b1".bytes, example()], [copy "b2".bytes, example()]]
  bytes = checked_encode(2, records, share_values: each(false, true)).bytes
  outer = Batch.open(bytes)
  expect bytes.size == 180 and outer.template_count == 1 and outer.shared_value_count == 0
  inner = Batch.open(try outer.get(1, 1))
  expect inner.get(2, 0) == "r3".bytes and inner.get(2, 2) is none
}
