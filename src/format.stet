// The layout of a batch. Numbers are unsigned and little-endian, and nothing is padded.
//
//   header      "BID1", the batch's size (4 bytes), and how many records (4), offset tables (4),
//               fields (2) and templates (1) it has. A batch that shares values starts with "BID2"
//               instead, and its header ends with how many it shares (4), which is never 0
//   templates   an entry for each: where its values start (4), its table's index (4), and the
//               width of its slots (1)
//   records     the same entry for each, and then its template's number from 1, or 0 for none (1)
//   tables      for each field, the number of its slot from 1, or 0 if the row doesn't store it.
//               A number takes 1 byte, or 2 if there are more than 255 fields
//   shared      for each shared value, its size (4) and then its bytes
//   rows        for each template and record, its slots from last to first, and then its values
//
// A row stores the fields that differ from its template. With no template, those are the fields
// that are present. A template's entry has no room to name another template.
//
// A slot holds twice the offset at which its value ends, plus 1 if the field is absent. A value
// starts where the one before it ends. Since lengths and absence are in the slots, a table depends
// only on which fields a row stores, and all rows that store the same fields can share it. Slots
// run backward from the values so that one position finds both.
//
// In place of a shared value, a row has a reference: how far that value's bytes are from the end of
// the tables (4). Its slot has the 1 added too, and differs from an absent field's by not being
// empty. A bit of its own would widen some rows' slots, and then sharing could cost space.

import ./layout

pub const magic = "BID1"
pub const sharing_magic = "BID2"

// Where the header's numbers are.
pub const size_at = 4
pub const record_count_at = 8
pub const table_count_at = 12
pub const field_count_at = 16
pub const template_count_at = 18
pub const shared_value_count_at = 19
pub const short_header_size = 19
pub const long_header_size = 23

// Where an entry's numbers are, after the position of its values.
pub const table_at = 4
pub const slot_width_at = 8
pub const template_at = 9
pub const template_entry_size = 9
pub const record_entry_size = 10

pub const reference_size = 4
pub const size_prefix = 4  // What a shared value has before its bytes.

// The widest slot has 31 bits for an offset.
pub const max_batch_size = (1 << 31) - 1

pub fn header_size(shared_value_count: Size) -> u8 {
  if shared_value_count == 0 { short_header_size } else { long_header_size }
}

// Returns where a record's entry is. The tables start where one more record's would be.
pub fn record_entry(header: u8, template_count: u8, record: u32) -> Size {
  header + Int(template_count) * template_entry_size + Int(record) * record_entry_size
}

// Returns how many bytes an offset table takes for each field.
pub fn table_width(field_count: u16) -> Int {
  if field_count <= 255 { 1 } else { 2 }
}

pub fn table_size(field_count: u16) -> Size { Int(field_count) * table_width(field_count) }

// Returns the fewest bytes that can hold every slot of a row.
pub fn slot_width(value_bytes: Size) -> Int {
  claim 2 * value_bytes + 1 < 1 << (8 * result)
  claim result == layout.narrowest_slot(value_bytes)

  u64(value_bytes).bit_width() / 8 + 1
}

pub fn row_size(slot_count: u16, value_bytes: Size) -> Size {
  proved require value_bytes <= 1 << 48

  slot_count * slot_width(value_bytes) + value_bytes
}
