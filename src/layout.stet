// What a batch's bytes mean, as format.stet describes them. Only claims use these functions. The
// reader is proved to follow them, and the writer to make bytes that mean what was supplied.

// A byte outside the batch counts as 0, so that every function here has an answer.
pub spec fn byte(bytes: [u8], at: Int) -> Int {
  claim 0 <= result < 256

  if 0 <= at < bytes.size { bytes[at] } else { 0 }
}

// A little-endian number of 1 to 4 bytes.
pub spec fn number(bytes: [u8], at: Int, width: Int) -> Int {
  claim 0 <= result < 1 << 32

  byte(bytes, at)
    + (if width > 1 { 0x100 * byte(bytes, at + 1) } else { 0 })
    + (if width > 2 { 0x1_0000 * byte(bytes, at + 2) } else { 0 })
    + (if width > 3 { 0x100_0000 * byte(bytes, at + 3) } else { 0 })
}

pub spec fn record_count(bytes: [u8]) -> Int { number(bytes, 8, 4) }
pub spec fn table_count(bytes: [u8]) -> Int { number(bytes, 12, 4) }
pub spec fn field_count(bytes: [u8]) -> Int { number(bytes, 16, 2) }
pub spec fn template_count(bytes: [u8]) -> Int { byte(bytes, 18) }

pub spec fn shares_values(bytes: [u8]) -> Bool { byte(bytes, 3) == '2' }

pub spec fn header_size(bytes: [u8]) -> Int {
  if shares_values(bytes) { 23 } else { 19 }
}

pub spec fn shared_value_count(bytes: [u8]) -> Int {
  if shares_values(bytes) { number(bytes, 19, 4) } else { 0 }
}

pub spec fn table_size(fields: Int) -> Int {
  if fields <= 255 { fields } else { 2 * fields }
}

// The width that the writer gives a row's slots. The reader takes any.
pub spec fn narrowest_slot(value_bytes: Int) -> Int {
  1
    + Int(value_bytes >= 1 << 7)
    + Int(value_bytes >= 1 << 15)
    + Int(value_bytes >= 1 << 23)
    + Int(value_bytes >= 1 << 31)
    + Int(value_bytes >= 1 << 39)
    + Int(value_bytes >= 1 << 47)
    + Int(value_bytes >= 1 << 55)
}

pub spec fn template_entry(bytes: [u8], template: Int) -> Int {
  header_size(bytes) + 9 * (template - 1)
}

pub spec fn record_entry(bytes: [u8], record: Int) -> Int {
  header_size(bytes) + 9 * template_count(bytes) + 10 * record
}

pub spec fn table_start(bytes: [u8], table: Int) -> Int {
  record_entry(bytes, record_count(bytes)) + table * table_size(field_count(bytes))
}

pub spec fn tables_end(bytes: [u8]) -> Int { table_start(bytes, table_count(bytes)) }

pub spec fn is_batch(bytes: [u8]) -> Bool {
  bytes.size >= 19
    and bytes[..4] == (if shared_value_count(bytes) == 0 { "BID1".bytes } else { "BID2".bytes })
    and number(bytes, 4, 4) == bytes.size
    and tables_end(bytes) <= bytes.size
}

pub spec fn template_of(bytes: [u8], record: Int) -> Int {
  byte(bytes, record_entry(bytes, record) + 9)
}

// The functions from here on name a row by the position of its entry.
pub spec fn values_start(bytes: [u8], entry: Int) -> Int { number(bytes, entry, 4) }
pub spec fn table_of(bytes: [u8], entry: Int) -> Int { number(bytes, entry + 4, 4) }
pub spec fn slot_width(bytes: [u8], entry: Int) -> Int { byte(bytes, entry + 8) }

pub spec fn table_item(bytes: [u8], start: Int, fields: Int, field: Int) -> Int {
  if fields <= 255 { byte(bytes, start + field) } else { number(bytes, start + 2 * field, 2) }
}

// This is 0 if the row doesn't store the field.
pub spec fn slot_number(bytes: [u8], entry: Int, field: Int) -> Int {
  table_item(bytes, table_start(bytes, table_of(bytes, entry)), field_count(bytes), field)
}

// Slots are numbered from 1. Taking slot 0 to be 0 makes the first value start like the others.
pub spec fn slot(bytes: [u8], values: Int, width: Int, index: Int) -> Int {
  claim result >= 0

  if index == 0 { 0 } else { number(bytes, values - index * width, width) }
}

pub spec fn slot_end(bytes: [u8], values: Int, width: Int, index: Int) -> Int {
  values + slot(bytes, values, width, index) / 2
}

pub spec fn is_absent(bytes: [u8], values: Int, width: Int, index: Int) -> Bool {
  has_start = index == 1 or values - (index - 2) * width <= bytes.size
  is_empty = slot_end(bytes, values, width, index - 1) == slot_end(bytes, values, width, index)
  slot(bytes, values, width, index) % 2 == 1
    and (not shares_values(bytes) or (has_start and is_empty))
}

// Where a slot's value starts and ends. What a reference points to is the value, so one can't lead
// to another.
pub spec fn slot_span(bytes: [u8], values: Int, width: Int, index: Int) -> (Int, Int)? {
  start = slot_end(bytes, values, width, index - 1)
  end = slot_end(bytes, values, width, index)
  if slot(bytes, values, width, index) % 2 == 0 { return (start, end) }
  if not shares_values(bytes) or end != start + 4 or end > bytes.size { return none }
  target = tables_end(bytes) + number(bytes, start, 4)
  (target, target + number(bytes, target - 4, 4))
}

pub spec fn slot_value(bytes: [u8], values: Int, width: Int, index: Int) -> [u8]? {
  (start, end) = slot_span(bytes, values, width, index) else return none
  if 0 <= start <= end <= bytes.size { bytes[start..end] } else { none }
}

// The slot is after the tables, and its value is either marked absent or inside the batch.
pub spec fn is_sound_slot(bytes: [u8], values: Int, width: Int, index: Int) -> Bool {
  1 <= width <= 4
    and tables_end(bytes) <= values - index * width <= bytes.size - width
    and (is_absent(bytes, values, width, index)
      or slot_value(bytes, values, width, index) is not none)
}

// What a row has for a field by itself, with no help from a template.
pub spec fn row_value(bytes: [u8], entry: Int, field: Int) -> [u8]? {
  index = slot_number(bytes, entry, field)
  if index == 0 { return none }
  slot_value(bytes, values_start(bytes, entry), slot_width(bytes, entry), index)
}

pub spec fn is_sound_row(bytes: [u8], entry: Int, field: Int) -> Bool {
  index = slot_number(bytes, entry, field)
  table_of(bytes, entry) < table_count(bytes)
    and (index == 0
      or is_sound_slot(bytes, values_start(bytes, entry), slot_width(bytes, entry), index))
}

pub spec fn overrides(bytes: [u8], record: Int, field: Int) -> Bool {
  slot_number(bytes, record_entry(bytes, record), field) != 0
}

// Only the template's own row is read, so one template can't lead to another.
pub spec fn inherited(bytes: [u8], record: Int, field: Int) -> [u8]? {
  template = template_of(bytes, record)
  if template == 0 { none } else { row_value(bytes, template_entry(bytes, template), field) }
}

pub spec fn value(bytes: [u8], record: Int, field: Int) -> [u8]? {
  if overrides(bytes, record, field) {
    row_value(bytes, record_entry(bytes, record), field)
  } else {
    inherited(bytes, record, field)
  }
}

// Nothing that's needed to find the field's value is damaged.
pub spec fn is_readable(bytes: [u8], record: Int, field: Int) -> Bool {
  template = template_of(bytes, record)
  is_sound_row(bytes, record_entry(bytes, record), field)
    and (overrides(bytes, record, field)
      or template == 0
      or (template <= template_count(bytes)
        and is_sound_row(bytes, template_entry(bytes, template), field)))
}

// A record stores a field exactly when it differs from its template's. With no template, that's
// when it's present.
pub spec fn stores_only_differences(bytes: [u8]) -> Bool {
  every record in 0..record_count(bytes) {
    every field in 0..field_count(bytes) {
      overrides(bytes, record, field)
        == (value(bytes, record, field) != inherited(bytes, record, field))
    }
  }
}

pub spec fn override_same_fields(bytes: [u8], a: Int, b: Int) -> Bool {
  every field in 0..field_count(bytes) { overrides(bytes, a, field) == overrides(bytes, b, field) }
}

pub spec fn have_one_table(bytes: [u8], a: Int, b: Int) -> Bool {
  table_of(bytes, record_entry(bytes, a)) == table_of(bytes, record_entry(bytes, b))
}

pub spec fn shares_tables(bytes: [u8]) -> Bool {
  every a in 0..record_count(bytes) {
    every b in 0..record_count(bytes) {
      if override_same_fields(bytes, a, b) { have_one_table(bytes, a, b) }
    }
  }
}

// Rows are numbered from 0, with the templates first.
pub spec fn row_count(bytes: [u8]) -> Int { template_count(bytes) + record_count(bytes) }

pub spec fn row_entry(bytes: [u8], row: Int) -> Int {
  record = row - template_count(bytes)
  if record < 0 { template_entry(bytes, row + 1) } else { record_entry(bytes, record) }
}

pub spec fn row_span(bytes: [u8], entry: Int, field: Int) -> (Int, Int)? {
  slot_span(
    bytes,
    values_start(bytes, entry),
    slot_width(bytes, entry),
    slot_number(bytes, entry, field),
  )
}

// Two fields have equal values of 32 bytes or more, which are at different offsets in the batch.
pub spec fn is_stored_twice(
  bytes: [u8],
  row_a: Int,
  field_a: Int,
  row_b: Int,
  field_b: Int,
) -> Bool {
  opaque

  (a, b) = (row_entry(bytes, row_a), row_entry(bytes, row_b))
  row_value(bytes, a, field_a) is some(long)
    and long.size >= 32
    and row_value(bytes, b, field_b) == long
    and row_span(bytes, a, field_a) != row_span(bytes, b, field_b)
}

pub spec fn stores_long_values_once(bytes: [u8]) -> Bool {
  every row_a in 0..row_count(bytes) {
    every row_b in 0..row_count(bytes) {
      every field_a in 0..field_count(bytes) {
        every field_b in 0..field_count(bytes) {
          not is_stored_twice(bytes, row_a, field_a, row_b, field_b)
        }
      }
    }
  }
}
