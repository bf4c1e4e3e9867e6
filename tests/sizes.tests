// A plain model of a batch's size, which calls nothing in the package. `bases` has a record with
// every field absent, and then the templates. `choices` says which of those each record uses.

import ./helpers { Record }

pub fn batch_size(records: [Record], bases: [Record], choices: [Int]) -> Int {
  var size = 19, tables = Set<List<Int>>()
  for template in bases[1..] {
    size += 9 + row_size(template, bases[0])
    tables.add(stored_fields(template, bases[0]))
  }

  for index, record in records {
    size += 10 + row_size(record, bases[choices[index]])
    tables.add(stored_fields(record, bases[choices[index]]))
  }

  field_count = bases[0].size
  size + tables.size * field_count * if field_count > 255 { 2 } else { 1 }
}

// The batch would be larger without any one template, whether its records each took their smallest
// row, or all went to one other template, or to none.
pub fn expect_templates_pay(records: [Record], bases: [Record], choices: [Int]) {
  size = batch_size(records, bases, choices)
  for dropped in 1..bases.size {
    var rest = copy bases
    _ = rest.remove(dropped)
    closest = List.filled_by(records.size, index => {
      if choices[index] != dropped { return choices[index] - Int(choices[index] > dropped) }
      rest.find_min_by(base => row_size(records[index], base)) else panic("there's always a base")
    })

    expect batch_size(records, rest, closest) > size

    // Trying every pair of templates is too slow for the test that has 255.
    if rest.size > 16 { continue }
    for heir in 0..rest.size {
      moved =
        choices.map(choice => if choice == dropped { heir } else { choice - Int(choice > dropped) })
      expect batch_size(records, rest, moved) > size
    }
  }
}

fn stored_fields(record: Record, base: Record) -> List<Int> {
  List.filled_by(record.size, field => field).filter(field => record[field] != base[field])
}

fn row_size(record: Record, base: Record) -> Int {
  fields = stored_fields(record, base)
  value_bytes = fields.sum(field => record[field]?.size else 0)
  width = 1 + [128, 32_768, 8_388_608].count(limit => value_bytes >= limit)
  fields.size * width + value_bytes
}
