// A plain model of a batch's size, which calls nothing in the package. `bases` has a record with
// every field absent, and then the templates. `choices` says which of those each record uses, and
// `is_on` whether sharing is.

import ./helpers { Record }

// The line that README.md draws: a value of s bytes that would have n copies is shared if
// (n - 1) * s > 4 * n + 8.
pub fn shared_values(
  records: [Record],
  bases: [Record],
  choices: [Int],
  is_on: Bool,
) -> Set<List<u8>> {
  if not is_on { return Set() }
  var copies = Map<List<u8>, Int>()
  for index, row in records + bases[1..] {
    for field in stored_fields(row, bases[if index < records.size { choices[index] } else { 0 }]) {
      if row[field] is some(value) { copies.increment(value) }
    }
  }

  copies.retain((value, count) => (count - 1) * value.size > 4 * count + 8)
  Set.of(copies.keys())
}

pub fn batch_size(records: [Record], bases: [Record], choices: [Int], is_on: Bool) -> Int {
  shared = shared_values(records, bases, choices, is_on)
  var size = (if shared.size == 0 { 19 } else { 23 }) + shared.keys().sum(value => 4 + value.size)
  var tables = Set<List<Int>>()
  for template in bases[1..] {
    size += 9 + row_size(template, bases[0], shared)
    tables.add(stored_fields(template, bases[0]))
  }

  for index, record in records {
    size += 10 + row_size(record, bases[choices[index]], shared)
    tables.add(stored_fields(record, bases[choices[index]]))
  }

  field_count = bases[0].size
  size + tables.size * field_count * if field_count > 255 { 2 } else { 1 }
}

// The batch would be larger without any one template, whether its records each took their smallest
// row, or all went to one other template, or to none. With sharing on, a record compares its rows
// as if every value of over 4 bytes was shared.
pub fn expect_templates_pay(records: [Record], bases: [Record], choices: [Int], is_on: Bool) {
  size = batch_size(records, bases, choices, is_on)
  long_values = Set.of(
    records
      .flat_map(record => record.filter_map(value => value))
      .filter(value => is_on and value.size > 4)
  )
  for dropped in 1..bases.size {
    var rest = copy bases
    _ = rest.remove(dropped)
    closest = List.filled_by(records.size, index => {
      if choices[index] != dropped { return choices[index] - Int(choices[index] > dropped) }
      rest.find_min_by(base => row_size(records[index], base, long_values))
        else panic("there's always a base")
    })

    expect batch_size(records, rest, closest, is_on) > size

    // Trying every pair of templates is too slow for the test that has 255. With sharing on, the
    // encoder only estimates these sizes, so it may miss one.
    if rest.size > 16 or is_on { continue }
    for heir in 0..rest.size {
      moved =
        choices.map(choice => if choice == dropped { heir } else { choice - Int(choice > dropped) })
      expect batch_size(records, rest, moved, is_on) > size
    }
  }
}

pub fn stored_fields(record: Record, base: Record) -> List<Int> {
  List.filled_by(record.size, field => field).filter(field => record[field] != base[field])
}

fn row_size(record: Record, base: Record, shared: Set<List<u8>>) -> Int {
  fields = stored_fields(record, base)
  value_bytes = fields.sum(field => {
    value = record[field] else return 0
    if shared.has(value) { 4 } else { value.size }
  })

  width = 1 + [128, 32_768, 8_388_608].count(limit => value_bytes >= limit)
  fields.size * width + value_bytes
}
