// A plain reader, written from the description of the format. It calls nothing in the package, and
// checks how a batch is laid out as well as what it holds.

import ./helpers { Record }
import ./sizes { batch_size, expect_templates_pay, shared_values }

fn number(bytes: [u8], at: Int, width: Int) -> Int {
  var total = 0
  for byte in reverse bytes[at..at + width] { total = total * 256 + byte }
  total
}

// Accounts for every byte of a batch, given the records that it should hold. Returns its templates.
pub fn expect_layout(
  bytes: [u8],
  records: [Record],
  share_values: Bool,
  unused_templates: Size,
) -> List<Record> {
  (table_count, field_count, template_count) =
    (number(bytes, 12, 4), number(bytes, 16, 2), Int(bytes[18]))
  expect number(bytes, 4, 4) == bytes.size and number(bytes, 8, 4) == records.size

  (header, shared_count) = if bytes.starts_with("BID2") {
    (23, number(bytes, 19, 4))
  } else {
    (19, 0)
  }

  tables_start = header + 9 * template_count + 10 * records.size
  width = if field_count > 255 { 2 } else { 1 }
  expect table_count <= template_count + records.size and table_count * field_count <= bytes.size
  tables = List.filled_by(table_count, table => {
    List.filled_by(field_count, field => {
      number(bytes, tables_start + (table * field_count + field) * width, width)
    })
  })

  // No two tables are for the same fields.
  expect Set.of(tables.map(table => table.map(slot => slot > 0))).size == table_count

  var rows = Rows { bytes, tables, at: tables_start + table_count * field_count * width }
  rows.read_shared(shared_count)
  var bases: List<Record> = [List.filled(field_count, none)]
  for index in 0..template_count {
    // A template is one of the records, and is whole without the help of any other.
    template = rows.next(header + 9 * index, bases[0])
    expect records.has(template)
    bases.push(template)
  }

  var choices = List<Int>()
  for index, record in records {
    entry = header + 9 * template_count + 10 * index
    choices.push(bytes[entry + 9])
    expect rows.next(entry, bases[bytes[entry + 9]]) == record
  }

  expect rows.at == bytes.size and rows.used_tables.size == table_count
  templates = List.filled_by(template_count, index => index + 1)
  expect templates.count(template => not choices.has(template)) == unused_templates
  shared = shared_values(records, bases, choices, share_values)
  expect Set.of(rows.shared.values()) == shared and shared.size == shared_count
  expect bytes.size == batch_size(records, bases, choices, share_values)
  expect_templates_pay(records, bases, choices, share_values)

  long_copies = (rows.written_out + rows.shared.values()).filter(value => value.size >= 32)
  if share_values { expect Set.of(long_copies).size == long_copies.size }
  copy bases[1..]
}

type Rows {
  bytes: [u8],
  tables: List<List<Int>>,
  at: Int,
  used_tables: Set<Int> = Set(),
  shared: Map<Int, List<u8>> = Map(),  // By reference.
  written_out: List<List<u8>> = [],    // Each value that's written out in a row.
}

fn Rows.read_shared(edit self, count: Int) {
  tables_end = @at
  for _ in 0..count {
    start = @at + 4
    @at = start + number(@bytes, @at, 4)
    @shared[start - tables_end] = copy @bytes[start..@at]
  }
}

// Expands the next row, which may only store what differs from its base.
fn Rows.next(edit self, entry: Int, base: Record) -> Record {
  (values, table, width) =
    (number(@bytes, entry, 4), number(@bytes, entry + 4, 4), Int(@bytes[entry + 8]))
  @used_tables.add(table)
  expect values == @at + width * @tables[table].count(slot => slot > 0)
  @at = values

  var record = copy base
  for field, slot_number in @tables[table] {
    if slot_number == 0 { continue }
    slot = number(@bytes, values - slot_number * width, width)
    end = values + slot / 2
    if slot % 2 == 0 {
      record[field] = copy @bytes[@at..end]
      @written_out.push(copy @bytes[@at..end])
    } else if end == @at {
      record[field] = none
    } else {
      expect end == @at + 4
      record[field] = @shared.get(number(@bytes, @at, 4)) else panic("no shared value starts there")
    }

    expect record[field] != base[field]
    @at = end
  }

  record
}
