// What a row holds, and how many bytes that takes.

import ./format
import ./layout
import ./records { Cell, long_number, value_size }
import ./sharing { Sharing }

// The cells that a row stores, among the first `count` fields.
pub spec fn stored_cells(cells: [Cell], base: [Cell], count: Int) -> [Cell] {
  claim result.size <= max(count, 0)
  claim every cell in result { cells.has(cell) }

  if not (0 < count <= min(cells.size, base.size)) { return [] }
  before = stored_cells(cells, base, count - 1)
  if cells[count - 1] != base[count - 1] { before + [cells[count - 1]] } else { before }
}

pub spec fn values_size(stored: [Cell], sharing: Sharing) -> Int {
  claim result >= 0

  stored.sum(cell => sharing.size_in_row(cell))
}

pub spec fn width_of(stored: [Cell], sharing: Sharing) -> Int {
  layout.narrowest_slot(values_size(stored, sharing))
}

pub spec fn size_of(stored: [Cell], sharing: Sharing) -> Int {
  opaque

  claim result >= 0

  stored.size * width_of(stored, sharing) + values_size(stored, sharing)
}

// How many of the cells have the given long_number.
pub spec fn uses_in(stored: [Cell], number: Int) -> Int {
  claim result >= 0

  stored.count(cell => long_number(cell) == number)
}

pub spec fn stored_size(cells: [Cell], base: [Cell], sharing: Sharing) -> Int {
  opaque

  claim result >= 0

  size_of(stored_cells(cells, base, cells.size), sharing)
}

// Returns the size of a row that stores the cells that differ from its base.
pub inline fn row_size(cells: [Cell], base: [Cell], sharing: Sharing) -> Size {
  claim result == stored_size(cells, base, sharing)

  if not sharing.is_on {
    row_size_when_off(cells, base)
  } else {
    row_size_when_on(cells, base, sharing)
  }
}

// The same, if it's under the limit. With sharing on, most rows that aren't need no lookups.
pub inline fn row_size_under(limit: Int, cells: [Cell], base: [Cell], sharing: Sharing) -> Size? {
  claim if result is some(size) { size == stored_size(cells, base, sharing) and size < limit }

  if sharing.is_on and least_row_size(cells, base, sharing) >= limit { return none }
  size = row_size(cells, base, sharing)
  if size < limit { size } else { none }
}

// With sharing off there's nothing to look up, so this is several times as fast.
simd fn row_size_when_off(cells: [Cell], base: [Cell]) -> Size {
  require cells.size == base.size, cells.size <= u16.max_value()
  claim result == stored_size(cells, base, Sharing.off())

  var slot_count = 0, value_bytes = 0
  for field, cell in cells {
    invariant slot_count == stored_cells(cells, base, field).size
    invariant value_bytes == values_size(stored_cells(cells, base, field), Sharing.off())

    differs = cell != base[field]
    slot_count += Int(differs)
    value_bytes += if differs { value_size(cell) } else { 0 }
  }

  format.row_size(u16(slot_count), value_bytes)
}

fn row_size_when_on(cells: [Cell], base: [Cell], sharing: Sharing) -> Size {
  require cells.size == base.size, cells.size <= u16.max_value()
  claim result == stored_size(cells, base, sharing)

  var slot_count = 0, value_bytes = 0
  for field, cell in cells {
    invariant slot_count == stored_cells(cells, base, field).size
    invariant value_bytes == values_size(stored_cells(cells, base, field), sharing)

    if cell == base[field] { continue }
    slot_count += 1
    value_bytes += sharing.size_in_row(cell)
  }

  format.row_size(u16(slot_count), value_bytes)
}

// Returns a row's size with sharing off. With it on, this is the least that the row could take, if
// every long value was shared. That needs no lookups, so it's as quick as with sharing off.
pub inline fn least_row_size(cells: [Cell], base: [Cell], sharing: Sharing) -> Size {
  if sharing.is_on { all_shared_row_size(cells, base) } else { row_size_when_off(cells, base) }
}

simd fn all_shared_row_size(cells: [Cell], base: [Cell]) -> Size {
  require cells.size == base.size, cells.size <= u16.max_value()

  var slot_count = 0, value_bytes = 0
  for field, cell in cells {
    differs = cell != base[field]
    slot_count += Int(differs)
    value_bytes += if differs { min(Int(value_size(cell)), format.reference_size) } else { 0 }
  }

  format.row_size(u16(slot_count), value_bytes)
}

// Adds `change` to a value's uses for each copy that a row stores.
pub fn count_row(cells: [Cell], base: [Cell], change: Int, edit uses: List<Int>) {
  require cells.size == base.size
  proved require change is 1 | -1
  claim uses.size == old uses.size
  claim every number in 1..uses.size {
    uses[number]
      == (old uses)[number] + change * uses_in(stored_cells(cells, base, cells.size), number)
  }

  for field, cell in cells {
    invariant every number in 1..uses.size {
      uses[number]
        == (old uses)[number] + change * uses_in(stored_cells(cells, base, field), number)
    }

    if cell != base[field] and long_number(cell) > 0 { uses[long_number(cell)] += change }
  }
}
