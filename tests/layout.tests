// A plain reader, written from the description of the format. It calls nothing in the package, and
// checks how a batch is laid out as well as what it holds.

import ./helpers { Record }
import ./sizes { batch_size, expect_templates_pay }

fn number(bytes: [u8], at: Int, width: Int) -> Int {
  var total = 0
  for byte in reverse bytes[at..at + width] { total = total * 256 + byte }
  total
}

// Accounts for every byte of a batch, given the records that it should hold.
pub fn expect_layout(bytes: [u8], records: [Record]) {
  (table_count, field_count, template_count) =
    (number(bytes, 12, 4), number(bytes, 16, 2), Int(bytes[18]))
  expect number(bytes, 4, 4) == bytes.size and number(bytes, 8, 4) == records.size

  tables_start = 19 + 9 * template_count + 10 * records.size
  width = if field_count > 255 { 2 } else { 1 }
  tables = List.filled_by(table_count, table => {
    List.filled_by(field_count, field => {
      number(bytes, tables_start + (table * field_count + field) * width, width)
    })
  })

  // No two tables are for the same fields.
  expect Set.of(tables.map(table => table.map(slot => slot > 0))).size == table_count

  var rows = Rows { bytes, tables, at: tables_start + table_count * field_count * width }
  var bases: List<Record> = [List.filled(field_count, none)]
  for index in 0..template_count {
    // A template is one of the records, and is whole without the help of any other.
    template = rows.next(19 + 9 * index, bases[0])
    expect records.has(template)
    bases.push(template)
  }

  var choices = List<Int>()
  for index, record in records {
    entry = 19 + 9 * template_count + 10 * index
    choices.push(bytes[entry + 9])
    expect rows.next(entry, bases[bytes[entry + 9]]) == record
  }

  expect rows.at == bytes.size and rows.used_tables.size == table_count
  for template in 1..=template_count { expect choices.has(template) }
  expect bytes.size == batch_size(records, bases, choices)
  expect_templates_pay(records, bases, choices)
}

type Rows { bytes: [u8], tables: List<List<Int>>, at: Int, used_tables: Set<Int> = Set() }

// Expands the next row, which may only store what differs from its base.
fn Rows.next(edit self, entry: Int, base: Record) -> Record {
  (values, table, width) =
    (number(@bytes, entry, 4), number(@bytes, entry + 4, 4), Int(@bytes[entry + 8]))
  @used_tables.add(table)
  expect values == @at + width * @tables[table].count(slot => slot > 0)
  @at = values

  var record = copy base
  for field, slot_number in @tables[table] {
    if slot_number == 0 { continue }
    slot = number(@bytes, values - slot_number * width, width)
    end = values + slot / 2
    record[field] = if slot % 2 == 1 { none } else { some(copy @bytes[@at..end]) }
    expect record[field] != base[field]
    @at = end
  }

  record
}
