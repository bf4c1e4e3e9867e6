// Holds the records that are waiting to be encoded.
//
// Choosing templates compares each record with many others. So each value is reduced once to a
// 64-bit cell, and two cells are equal exactly when their values are.

import ./format

// A cell's high half is its value's size. The low half is the value itself if it fits, and
// otherwise its position in `long_values`.
pub type Cell = u64

pub const absent: Cell = 0
const empty: Cell = 1
const max_short_size = 4

pub fn value_size(cell: Cell) -> u32 { u32(cell >> 32) }

// Why a record can't be added, or a batch can't be encoded.
pub type BuildError = wrong_field_count(Size) | too_large

BuildError is Shown {
  fn text(self) -> Text {
    match self {
      :wrong_field_count(count) => "a record's field count is {count}, which isn't its batch's"
      :too_large => "the batch would take 2 GiB or more"
    }
  }
}

pub type Records {
  pub readonly field_count: u16,
  pub readonly count: Size,
  cells: List<Cell>,  // A record with every field absent, and then each one that was added.
  long_values: Map<List<u8>, ()>,
}

pub fn Records.new(field_count: u16) -> Records {
  Records { field_count, count: 0, cells: List.filled(field_count, absent), long_values: Map() }
}

pub fn Records.add(edit self, values: [[u8]?]) fails BuildError {
  claim if succeeds { @count == old @count + 1 } else { identical(self, old self) }

  if values.size != @field_count { fail :wrong_field_count(values.size) }

  // No batch could hold such a value or so many different ones, and nor could a cell.
  if @long_values.size > format.max_batch_size { fail :too_large }
  if values.any(value => value is some(bytes) and bytes.size > format.max_batch_size) {
    fail :too_large
  }

  for value in values {
    @cells.push(if value is some(bytes) { to_cell(bytes, edit @long_values) } else { absent })
  }

  @count += 1
}

inline fn to_cell(value: [u8], edit long_values: Map<List<u8>, ()>) -> Cell {
  if value.is_empty() { return empty }
  low = if value.size <= max_short_size {
    value.load_le64_padded()
  } else {
    u64(long_values.position_or_insert(value, ()))
  }

  (u64(value.size) << 32) | low
}

pub fn Records.cells_of(self, record: Size) -> [Cell] {
  start = (record + 1) * @field_count
  @cells[start..start + @field_count]
}

// Returns what a row with no template is compared with: a record whose fields are all absent.
pub fn Records.blank(self) -> [Cell] { @cells[..@field_count] }

pub inline fn Records.append_value(self, cell: Cell, edit output: List<u8>) {
  size = value_size(cell)
  if size <= max_short_size {
    output.extend(cell.le_bytes()[..size])
  } else {
    output.extend(@long_values.key_at(u32.wrap(cell)))
  }
}
