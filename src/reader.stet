// Reads fields straight from a batch's bytes, which may come from anyone.

must not panic

import ./format
import ./layout

// Why some bytes can't be opened, or a field can't be read.
pub type ReadError = not_a_batch | wrong_size | damaged | no_such_record(Int) | no_such_field(Int)

ReadError is Shown {
  fn text(self) -> Text {
    match self {
      :not_a_batch => "the bytes don't start with a batch's header"
      :wrong_size => "the batch is cut short, or has other bytes after it"
      :damaged => "the batch has an impossible offset or count"
      :no_such_record(record) => "the batch has no record {record}"
      :no_such_field(field) => "the batch has no field {field}"
    }
  }
}

// A view of an encoded batch. It borrows the bytes, and so does each value that's read from it.
pub type Batch {
  bytes: [u8],
  header_size: u8,
  pub readonly record_count: u32,
  pub readonly field_count: u16,
  pub readonly template_count: u8,
  pub readonly table_count: u32,
  pub readonly shared_value_count: u32,
}
  claim layout.is_batch(@bytes)
  claim @record_count == layout.record_count(@bytes), @field_count == layout.field_count(@bytes)
  claim @template_count == layout.template_count(@bytes), @table_count == layout.table_count(@bytes)
  claim @shared_value_count == layout.shared_value_count(@bytes)
  claim @header_size == layout.header_size(@bytes)

// Reads just the header, so it takes the same time for a batch of any size.
pub fn Batch.open(bytes: [u8]) -> Batch fails ReadError {
  claim never allocates
  claim terminates
  claim succeeds == layout.is_batch(bytes)
  claim if succeeds { result.bytes == bytes }

  if bytes.size < format.short_header_size { fail :not_a_batch }
  shares_values = bytes.starts_with(format.sharing_magic)
  if not shares_values and not bytes.starts_with(format.magic) { fail :not_a_batch }
  if bytes.load_le32(format.size_at) != bytes.size { fail :wrong_size }
  record_count = bytes.load_le32(format.record_count_at)
  field_count = bytes.load_le16(format.field_count_at)
  template_count = bytes[format.template_count_at]
  table_count = bytes.load_le32(format.table_count_at)
  var shared_value_count = u32(0)
  if shares_values {
    shared_value_count = bytes.le32(format.shared_value_count_at) else fail :damaged
    if shared_value_count == 0 { fail :damaged }
  }

  header_size = format.header_size(shared_value_count)
  tables_end = format.record_entry(header_size, template_count, record_count)
    + Int(table_count) * format.table_size(field_count)
  if tables_end > bytes.size { fail :damaged }
  Batch {
    bytes,
    header_size,
    record_count,
    field_count,
    template_count,
    table_count,
    shared_value_count,
  }
}

// Returns a field's value, or none if it's absent. Records and fields are numbered from 0.
// It has no loop, and looks at no more than two entries, two table items, two slots and one
// reference.
pub inline fn Batch.get(self, record: Int, field: Int) -> [u8]? fails ReadError {
  claim never allocates
  claim terminates
  claim succeeds
    == (0 <= record < @record_count
      and 0 <= field < @field_count
      and layout.is_readable(@bytes, record, field))
  claim if succeeds { result == layout.value(@bytes, record, field) }

  if not (0 <= record < @record_count) { fail :no_such_record(record) }
  if not (0 <= field < @field_count) { fail :no_such_field(field) }

  var entry = format.record_entry(@header_size, @template_count, u32(record))
  var slot = @slot_number(entry, field)
  if slot == 0 {
    template = @bytes.get(entry + format.template_at) else fail :damaged
    if template == 0 { return none }
    if template > @template_count { fail :damaged }
    entry = @header_size + (Int(template) - 1) * format.template_entry_size
    slot = @slot_number(entry, field)
    if slot == 0 { return none }
  }

  @value(entry, slot)
}

fn Batch.table_start(self, index: u32) -> Size {
  claim result == layout.table_start(@bytes, index)

  format.record_entry(@header_size, @template_count, @record_count)
    + Int(index) * format.table_size(@field_count)
}

fn Batch.tables_end(self) -> Size { @table_start(@table_count) }

// Looks a field up in the offset table of the row whose entry is at the given position.
inline fn Batch.slot_number(self, entry: Size, field: Size) -> u16 fails ReadError {
  proved require entry + format.template_entry_size <= @bytes.size, field < @field_count
  claim succeeds == (layout.table_of(@bytes, entry) < @table_count)
  claim if succeeds { result == layout.slot_number(@bytes, entry, field) }

  index = @bytes.le32(entry + format.table_at) else fail :damaged
  if index >= @table_count { fail :damaged }
  start = @table_start(index)
  if format.table_width(@field_count) == 1 {
    @bytes.get(start + field) else fail :damaged
  } else {
    @bytes.le16(start + 2 * field) else fail :damaged
  }
}

inline fn Batch.value(self, entry: Size, slot_number: u16) -> [u8]? fails ReadError {
  spec values_start = layout.values_start(@bytes, entry)
  spec slot_width = layout.slot_width(@bytes, entry)

  proved require entry + format.template_entry_size <= @bytes.size, slot_number > 0
  claim succeeds == layout.is_sound_slot(@bytes, values_start, slot_width, slot_number)
  claim if succeeds {
    result == layout.slot_value(@bytes, values_start, slot_width, slot_number)
  }

  values = Int(@bytes.le32(entry) else fail :damaged)
  width = Int(@bytes.get(entry + format.slot_width_at) else fail :damaged)
  at = values - Int(slot_number) * width
  if not (1 <= width <= 4) or at < @tables_end() { fail :damaged }

  slot = @slot(at, width)
  if slot & 1 == 1 and @shared_value_count == 0 { return none }
  start = if slot_number == 1 { 0 } else { @slot(at + width, width) >> 1 }
  end = slot >> 1
  if slot & 1 == 0 {
    return @bytes.slice(values + start, values + end) else fail :damaged
  }

  if end == start { return none }
  if end != start + format.reference_size { fail :damaged }
  @shared_value(values + start)
}

// Follows the reference at the given position.
inline fn Batch.shared_value(self, reference: Int) -> [u8] fails ReadError {
  start = @tables_end() + (@bytes.le32(reference) else fail :damaged)
  size = @bytes.le32(start - format.size_prefix) else fail :damaged
  @bytes.slice(start, start + size) else fail :damaged
}

// Loads the four bytes that end with the slot, so that no width needs a branch of its own.
inline fn Batch.slot(self, at: Size, width: Int) -> u32 fails ReadError {
  require 1 <= width <= 4
  proved require at >= format.short_header_size
  claim succeeds == (at + width <= @bytes.size)
  claim if succeeds { result == layout.number(@bytes, at, width) }

  word = @bytes.le32(at + width - 4) else fail :damaged
  word >> (32 - 8 * width)
}
