// Writes the parts of a batch: the shared values, a row's slots and values, an offset table, and
// an entry.

import ./format
import ./layout
import ./records { Cell, Records, absent, long_number, numbers_stand_for_cells, value_size }
import ./rows { stored_cells, values_size, width_of }
import ./sharing { Sharing, shared_size }
import ./tables { FieldSet, differences }

// Both have the same bytes in a range.
pub spec fn agree(a: [u8], b: [u8], from: Int, to: Int) -> Bool {
  0 <= from and to <= a.size and to <= b.size and every at in from..to { a[at] == b[at] }
}

pub spec fn differ_only_in(a: [u8], b: [u8], from: Int, to: Int) -> Bool {
  a.size == b.size and agree(a, b, 0, from) and agree(a, b, to, a.size)
}

pub spec fn reference_to(references: [u32], cell: Cell) -> u32 {
  references.get(long_number(cell)) else 0
}

pub spec fn shared_span(bytes: [u8], references: [u32], cell: Cell) -> (Int, Int) {
  start = layout.tables_end(bytes) + reference_to(references, cell)
  (start, start + value_size(cell))
}

// The cell's value is at the position `at`, after its size, and both are in the range.
pub spec fn has_value(
  bytes: [u8],
  records: Records,
  cell: Cell,
  at: Int,
  from: Int,
  to: Int,
) -> Bool {
  opaque

  from + 4 <= at
    and at + value_size(cell) <= to
    and layout.number(bytes, at - 4, 4) == value_size(cell)
    and records.knows(cell)
    and appears_at(bytes, records.bytes_of(cell), at)
}

// Each shared value is as far from `start` as its reference says.
pub spec fn has_shared_values(
  bytes: [u8],
  records: Records,
  sharing: Sharing,
  references: [u32],
  start: Int,
) -> Bool {
  opaque

  every cell in sharing.values {
    has_value(
      bytes,
      records,
      cell,
      start + reference_to(references, cell),
      start,
      start + sharing.size,
    )
  }
}

// Appends the shared values, and returns the reference to each, by long_number.
pub fn append_shared_values(
  records: Records,
  sharing: Sharing,
  edit output: List<u8>,
) -> List<u32> {
  proved require sharing.is_for(records), output.size + sharing.size <= format.max_batch_size
  claim output.size == old output.size + sharing.size and result.size == sharing.uses.size
  claim agree(old output, output, 0, old output.size)
  claim has_shared_values(output, records, sharing, result, old output.size)

  start = output.size
  var references = List.filled(sharing.uses.size, u32(0))
  for index, cell in sharing.values {
    invariant output.size == start + shared_size(sharing.values[..index])
    invariant every done in 0..index {
      earlier = sharing.values[done]
      has_value(
        output,
        records,
        earlier,
        start + reference_to(references, earlier),
        start,
        output.size,
      )
    }

    spec before = output
    spec before_references = references
    prove records.knows(cell) and long_number(cell) > 0
    output.put_le32(value_size(cell))
    references[long_number(cell)] = u32(output.size - start)
    records.append_value(cell, edit output)
    prove agree(before, output, 0, before.size)
    prove every done in 0..index {
      earlier = sharing.values[done]
      at = start + reference_to(references, earlier)
      has_value(output, records, earlier, at, start, output.size)
    } by {
      other = sharing.values[done]
      numbers_stand_for_cells(records, other, cell)
      value_stays(
        before,
        output,
        records,
        other,
        start + reference_to(before_references, other),
        start,
        before.size,
        output.size,
      )
    }
  }

  references
}

// Puts the cells that differ from the base at the start of `stored`, and returns how many there
// are.
pub inline fn gather(cells: [Cell], base: [Cell], edit stored: List<Cell>) -> Size {
  require cells.size == base.size, cells.size == stored.size
  claim stored.size == cells.size and result <= cells.size
  claim stored[..result] == stored_cells(cells, base, cells.size)

  // Which cells differ is hard to predict, so they're gathered without a branch.
  var count: Size = 0
  for field, cell in cells {
    stored[count] = cell
    count += Int(cell != base[field])
  }

  count
}

// How many bytes the first values of a row take.
pub spec fn offset(stored: [Cell], sharing: Sharing, count: Int) -> Int {
  claim 0 <= result <= values_size(stored, sharing)

  if 0 <= count <= stored.size { values_size(stored[..count], sharing) } else { 0 }
}

pub spec fn slot_for(stored: [Cell], sharing: Sharing, index: Int) -> Int {
  2 * offset(stored, sharing, index + 1)
    + Int(stored.get(index) is some(cell) and (cell == absent or sharing.has(cell)))
}

spec fn bytes_in_row(records: Records, sharing: Sharing, references: [u32], cell: Cell) -> [u8] {
  if sharing.has(cell) { reference_to(references, cell).le_bytes() } else { records.bytes_of(cell) }
}

// The slots and values of these cells are around the position `values`.
pub spec fn has_cells(
  bytes: [u8],
  records: Records,
  sharing: Sharing,
  references: [u32],
  values: Int,
  width: Int,
  stored: [Cell],
) -> Bool {
  opaque

  1 <= width <= 4
    and values + values_size(stored, sharing) <= bytes.size
    and every index in 0..stored.size {
      layout.slot(bytes, values, width, index + 1) == slot_for(stored, sharing, index)
        and appears_at(
          bytes,
          bytes_in_row(records, sharing, references, stored[index]),
          values + offset(stored, sharing, index),
        )
    }
}

// Appends a row, and returns where its values start and how wide its slots are.
pub inline fn append_row(
  records: Records,
  sharing: Sharing,
  references: [u32],
  stored: [Cell],
  edit output: List<u8>,
) -> (Size, Int) {
  proved require values_size(stored, sharing) <= format.max_batch_size
  proved require every cell in stored { records.knows(cell) }
  proved require references.size == sharing.uses.size
  claim result.1 == width_of(stored, sharing)
    and result.0 == old output.size + stored.size * result.1
  claim output.size == result.0 + values_size(stored, sharing)
  claim agree(old output, output, 0, old output.size)
  claim has_cells(output, records, sharing, references, result.0, result.1, stored)

  width = format.slot_width(stored.sum(cell => Int(sharing.size_in_row(cell))))
  output.grow_by(stored.size * width, 0)
  values = output.size
  for index, cell in stored {
    invariant output.size == values + offset(stored, sharing, index)
    invariant agree(old output, output, 0, old output.size)
    invariant every done in 0..index {
      layout.slot(output, values, width, done + 1) == slot_for(stored, sharing, done)
    }

    invariant every done in 0..index {
      appears_at(
        output,
        bytes_in_row(records, sharing, references, stored[done]),
        values + offset(stored, sharing, done),
      )
    }

    spec before = output
    is_shared = sharing.has(cell)
    if is_shared {
      output.put_le32(references[long_number(cell)])
    } else {
      records.append_value(cell, edit output)
    }

    slot = 2 * (output.size - values) + Int(cell == absent or is_shared)
    prove slot == slot_for(stored, sharing, index)
    write_number(slot, values - (index + 1) * width, width, edit output)
    prove every done in 0..index {
      layout.slot(output, values, width, done + 1) == slot_for(stored, sharing, done)
    } by {
      scaling_keeps_order(done + 1, index + 1, width)
      number_stays(before, output, values - (done + 1) * width, width)
    }
  }

  (values, width)
}

inline fn write_number(number: Int, at: Int, width: Int, edit output: List<u8>) {
  proved require 1 <= width <= 4, 0 <= number < 1 << (8 * width), 0 <= at <= output.size - width
  claim layout.number(output, at, width) == number
  claim differ_only_in(old output, output, at, at + width)

  for byte in 0..width { output[at + byte] = u8.wrap(number >> (8 * byte)) }
}

// How many of the first fields are stored.
pub spec fn rank(fields: FieldSet, count: Int) -> Int {
  claim 0 <= result <= max(count, 0)

  if 0 < count <= fields.size { rank(fields, count - 1) + Int(fields[count - 1]) } else { 0 }
}

pub spec fn item_for(fields: FieldSet, field: Int) -> Int {
  if fields.get(field) == true { rank(fields, field + 1) } else { 0 }
}

pub spec fn has_table(bytes: [u8], start: Int, fields: FieldSet) -> Bool {
  opaque

  every field in 0..fields.size {
    layout.table_item(bytes, start, fields.size, field) == item_for(fields, field)
  }
}

// Writes the table of a row that stores the cells that differ from its base.
pub fn write_table(cells: [Cell], base: [Cell], start: Size, edit output: List<u8>) {
  spec fields = differences(cells, base)
  spec end = start + layout.table_size(cells.size)

  require cells.size == base.size, cells.size <= u16.max_value()
  require start + format.table_size(u16(cells.size)) <= output.size
  claim has_table(output, start, fields) and differ_only_in(old output, output, start, end)

  var slot_count = u16(0)
  for field, cell in cells {
    invariant slot_count == rank(fields, field) and differ_only_in(old output, output, start, end)
    invariant every done in 0..field {
      layout.table_item(output, start, fields.size, done) == item_for(fields, done)
    }

    is_stored = cell != base[field]
    slot_count += u16(is_stored)
    item = if is_stored { slot_count } else { 0 }
    if format.table_width(u16(cells.size)) == 1 {
      output[start + field] = u8(item)
    } else {
      output.store_le16(start + 2 * field, item)
    }
  }
}

// Only a record's entry has a template's number.
pub inline fn write_entry(
  entry: Size,
  values: u32,
  table: u32,
  width: u8,
  template: u8?,
  edit output: List<u8>,
) {
  spec end = entry + 9 + Int(template is not none)

  proved require end <= output.size
  claim layout.values_start(output, entry) == values and layout.table_of(output, entry) == table
  claim layout.slot_width(output, entry) == width
  claim if template is some(number) { layout.byte(output, entry + 9) == number }
  claim differ_only_in(old output, output, entry, end)

  output.store_le32(entry, values)
  output.store_le32(entry + format.table_at, table)
  output[entry + format.slot_width_at] = width
  if template is some(number) { output[entry + format.template_at] = number }
}

pub proof fn number_stays(a: [u8], b: [u8], at: Int, width: Int) {
  require 1 <= width, agree(a, b, at, at + width)
  claim layout.number(a, at, width) == layout.number(b, at, width)
}

pub proof fn table_stays(a: [u8], b: [u8], start: Int, fields: FieldSet) {
  require has_table(a, start, fields), agree(a, b, start, start + layout.table_size(fields.size))
  claim has_table(b, start, fields)
}

proof fn value_stays(
  a: [u8],
  b: [u8],
  records: Records,
  cell: Cell,
  at: Int,
  from: Int,
  to: Int,
  new_to: Int,
) {
  require has_value(a, records, cell, at, from, to), agree(a, b, from, to), to <= new_to
  claim has_value(b, records, cell, at, from, new_to)
}

pub proof fn shared_values_stay(
  a: [u8],
  b: [u8],
  records: Records,
  sharing: Sharing,
  references: [u32],
  start: Int,
) {
  require has_shared_values(a, records, sharing, references, start)
  require agree(a, b, start, start + sharing.size)
  claim has_shared_values(b, records, sharing, references, start)
}

pub proof fn cells_stay(
  a: [u8],
  b: [u8],
  records: Records,
  sharing: Sharing,
  references: [u32],
  values: Int,
  width: Int,
  stored: [Cell],
) {
  require has_cells(a, records, sharing, references, values, width, stored)
  require agree(a, b, values - stored.size * width, a.size)
  claim has_cells(b, records, sharing, references, values, width, stored)
}

// A slot that was written gives its cell's value.
pub proof fn slot_reads_back(
  bytes: [u8],
  records: Records,
  sharing: Sharing,
  references: [u32],
  values: Int,
  width: Int,
  stored: [Cell],
  index: Int,
) {
  require has_cells(bytes, records, sharing, references, values, width, stored),
    0 <= index < stored.size
  require records.knows(stored[index]), layout.tables_end(bytes) <= values - stored.size * width
  require sharing.is_for(records), layout.shares_values(bytes) == (sharing.values.size > 0)
  require has_shared_values(bytes, records, sharing, references, layout.tables_end(bytes))
  claim layout.slot_value(bytes, values, width, index + 1) == records.value_of(stored[index])
  claim layout.is_sound_slot(bytes, values, width, index + 1)
  claim if sharing.has(stored[index]) {
    layout.slot_span(bytes, values, width, index + 1)
      == shared_span(bytes, references, stored[index])
  }

  (cell, start) = (stored[index], values + offset(stored, sharing, index))
  unfold has_cells(bytes, records, sharing, references, values, width, stored)
  prove offset(stored, sharing, index + 1)
    == offset(stored, sharing, index) + sharing.size_in_row(cell)
  prove layout.slot(bytes, values, width, index + 1) == slot_for(stored, sharing, index)
  prove layout.slot_end(bytes, values, width, index) == start
  prove layout.slot_end(bytes, values, width, index + 1) == start + sharing.size_in_row(cell)
  if sharing.has(cell) {
    prove sharing.values.has(cell) and cell != absent
    reference_reads_back(bytes, reference_to(references, cell), start)
    from = layout.tables_end(bytes)
    prove has_value(
      bytes,
      records,
      cell,
      from + reference_to(references, cell),
      from,
      from + sharing.size,
    )
  }
}

proof fn reference_reads_back(bytes: [u8], reference: u32, at: Int) {
  require appears_at(bytes, reference.le_bytes(), at)
  claim layout.number(bytes, at, 4) == reference
}

// A table's item for a field is the number of the slot that has its cell.
pub proof fn rank_finds_cell(cells: [Cell], base: [Cell], count: Int) {
  spec stored = stored_cells(cells, base, count)
  spec fields = differences(cells, base)

  require cells.size == base.size, 0 <= count <= cells.size

  claim stored.size == rank(fields, count)
  claim every field in 0..count {
    if fields[field] {
      rank(fields, field) < stored.size and stored[rank(fields, field)] == cells[field]
    }
  }

  if count > 0 { rank_finds_cell(cells, base, count - 1) }
}
