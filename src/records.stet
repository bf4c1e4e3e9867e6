// Holds the records that are waiting to be encoded.
//
// Choosing templates compares each record with many others. So each value is reduced once to a
// 64-bit cell, and two cells are equal exactly when their values are.

import ./format

// A cell's high half is its value's size. The low half is the value itself if it fits, and
// otherwise its position in `long_values`.
pub type Cell = u64

pub const absent: Cell = 0
const empty: Cell = 1
const max_short_size = 4

pub fn value_size(cell: Cell) -> u32 { u32(cell >> 32) }

// Numbers the different long values from 1. Any other value's number is 0.
pub fn long_number(cell: Cell) -> Size {
  if value_size(cell) > max_short_size { Int(u32.wrap(cell)) + 1 } else { 0 }
}

// Why a record can't be added, or a batch can't be encoded.
pub type BuildError = wrong_field_count(Size) | too_large | no_such_record(Int)

BuildError is Shown {
  fn text(self) -> Text {
    match self {
      :wrong_field_count(count) => "a record's field count is {count}, which isn't its batch's"
      :too_large => "the batch would take 2 GiB or more"
      :no_such_record(record) => "there's no record {record} to make a template from"
    }
  }
}

pub type Records {
  pub readonly field_count: u16,
  pub readonly count: Size,
  cells: List<Cell>,  // A record with every field absent, and then each one that was added.
  long_values: LongValues,
}
  claim @cells.size == (@count + 1) * @field_count
  claim every field in 0..@field_count { @cells[field] == absent }
  claim every cell in @cells { is_cell(@long_values, cell) }
  claim are_long(@long_values)

type LongValues = Map<List<u8>, ()>

spec fn are_long(long_values: LongValues) -> Bool {
  every entry in long_values.entry_list() {
    max_short_size < entry.key.size <= format.max_batch_size
  }
}

// A cell that `to_cell` could have made. There's only one for each value.
spec fn is_cell(long_values: LongValues, cell: Cell) -> Bool {
  (size, low) = (value_size(cell), u32.wrap(cell))
  if size == 0 { return cell == absent or cell == empty }
  if size <= max_short_size { return low < 1 << (8 * size) }
  low < long_values.size and long_values.entry_list()[low].key.size == size
}

spec fn cell_bytes(long_values: LongValues, cell: Cell) -> [u8] {
  (size, low) = (value_size(cell), u32.wrap(cell))
  if size <= max_short_size { return cell.le_bytes()[..size] }
  if low < long_values.size { long_values.entry_list()[low].key } else { [] }
}

spec fn stands_for(long_values: LongValues, cell: Cell, value: [u8]?) -> Bool {
  is_cell(long_values, cell)
    and if value is some(bytes) {
      cell != absent and cell_bytes(long_values, cell) == bytes
    } else {
      cell == absent
    }
}

spec fn keeps_cells(before: LongValues, after: LongValues) -> Bool {
  every cell: Cell {
    if is_cell(before, cell) {
      is_cell(after, cell) and cell_bytes(after, cell) == cell_bytes(before, cell)
    }
  }
}

pub spec fn Records.knows(self, cell: Cell) -> Bool {
  opaque

  claim if result { long_number(cell) <= @long_count() }

  is_cell(@long_values, cell)
}

pub spec fn Records.bytes_of(self, cell: Cell) -> [u8] {
  opaque

  claim if @knows(cell) { result.size == value_size(cell) }

  cell_bytes(@long_values, cell)
}

pub spec fn Records.value_of(self, cell: Cell) -> [u8]? {
  if cell == absent { none } else { some(@bytes_of(cell)) }
}

// Every number is a record's.
pub spec fn Records.has_records(self, numbers: [Int]) -> Bool {
  every record in numbers { 0 <= record < @count }
}

// The cells of a record, for claims. Any other number gives the blank record's.
pub spec fn Records.cells_at(self, record: Int) -> [Cell] {
  opaque

  claim result.size == @field_count
  claim every cell in result { @knows(cell) }
  claim if record < 0 {
    every cell in result { cell == absent }
  }

  start = if 0 <= record < @count { (record + 1) * @field_count } else { 0 }
  @cells[start..start + @field_count]
}

// What was supplied for a field of a record.
pub spec fn Records.value(self, record: Int, field: Int) -> [u8]? {
  if 0 <= field < @field_count { @value_of(@cells_at(record)[field]) } else { none }
}

// Comparing cells is the same as comparing their values.
pub proof fn cells_stand_for_values(records: Records, a: Cell, b: Cell) {
  require records.knows(a), records.knows(b)
  claim (a == b) == (records.value_of(a) == records.value_of(b))

  unfold records.knows(a)
  unfold records.bytes_of(a)
  unfold records.bytes_of(b)
}

pub proof fn numbers_stand_for_cells(records: Records, a: Cell, b: Cell) {
  require records.knows(a), records.knows(b), long_number(b) > 0
  claim (a == b) == (long_number(a) == long_number(b))
}

pub fn Records.new(field_count: u16) -> Records {
  claim result.field_count == field_count and result.count == 0

  Records { field_count, count: 0, cells: List.filled(field_count, absent), long_values: Map() }
}

// The limits are written out, so that a slip in the code's own can't change them.
pub spec fn Records.accepts(self, values: [[u8]?]) -> Bool {
  values.size == @field_count and @long_values.size < 1 << 31 and every value in values {
    if value is some(bytes) { bytes.size < 1 << 31 }
  }
}

pub fn Records.add(edit self, values: [[u8]?]) fails BuildError {
  claim if succeeds { @count == old @count + 1 } else { identical(self, old self) }
  claim succeeds == (old self).accepts(values)
  claim @field_count == old @field_count
  claim if succeeds {
    every field, value in values { @value(old @count, field) == value }
  }

  claim every record in 0..old @count {
    every field in 0..@field_count { @value(record, field) == (old self).value(record, field) }
  }

  if values.size != @field_count { fail :wrong_field_count(values.size) }

  // No batch could hold such a value or so many different ones, and nor could a cell.
  if @long_values.size > format.max_batch_size { fail :too_large }
  if values.any(value => value is some(bytes) and bytes.size > format.max_batch_size) {
    fail :too_large
  }

  for done, value in values {
    invariant @cells.size == old @cells.size + done and (old @cells).is_prefix_of(@cells)
    invariant every cell in @cells { is_cell(@long_values, cell) }
    invariant keeps_cells(old @long_values, @long_values) and are_long(@long_values)
    invariant every field in 0..done {
      stands_for(@long_values, @cells[old @cells.size + field], values[field])
    }

    @cells.push(if value is some(bytes) { to_cell(bytes, edit @long_values) } else { absent })
  }

  @count += 1
}

inline fn to_cell(value: [u8], edit long_values: LongValues) -> Cell {
  proved require value.size <= format.max_batch_size
  claim stands_for(long_values, result, value)
  claim keeps_cells(old long_values, long_values)
  claim if are_long(old long_values) { are_long(long_values) }

  if value.is_empty() { return empty }
  low = if value.size <= max_short_size {
    value.load_le64_padded()
  } else {
    u64(long_values.position_or_insert(value, ()))
  }

  (u64(value.size) << 32) | low
}

pub fn Records.cells_of(self, record: Size) -> [Cell] {
  claim if record < @count { result == @cells_at(record) }

  start = (record + 1) * @field_count
  @cells[start..start + @field_count]
}

// Returns what a row with no template is compared with: a record whose fields are all absent.
pub fn Records.blank(self) -> [Cell] {
  claim result == @cells_at(-1)

  @cells[..@field_count]
}

pub fn Records.long_count(self) -> Size { @long_values.size }

// Returns the cell that has the given long_number.
pub fn Records.long_cell(self, number: Size) -> Cell {
  claim @knows(result) and long_number(result) == number
  claim every cell: Cell {
    if @knows(cell) and long_number(cell) == number { cell == result }
  }

  (u64(@long_values.key_at(number - 1).size) << 32) | u64(number - 1)
}

pub inline fn Records.append_value(self, cell: Cell, edit output: List<u8>) {
  claim output == old output + @bytes_of(cell)

  size = value_size(cell)
  if size <= max_short_size {
    output.extend(cell.le_bytes()[..size])
  } else {
    output.extend(@long_values.key_at(u32.wrap(cell)))
  }
}
