// What a row holds, and how many bytes that takes.

import ./format
import ./layout
import ./records { Cell, value_size }
import ./sharing { Sharing }

// The cells that a row stores, among the first `count` fields.
pub spec fn stored_cells(cells: [Cell], base: [Cell], count: Int) -> [Cell] {
  claim result.size <= max(count, 0)
  claim every cell in result { cells.has(cell) }

  if not (0 < count <= min(cells.size, base.size)) { return [] }
  before = stored_cells(cells, base, count - 1)
  if cells[count - 1] != base[count - 1] { before + [cells[count - 1]] } else { before }
}

pub spec fn values_size(stored: [Cell], sharing: Sharing) -> Int {
  claim result >= 0

  stored.sum(cell => sharing.size_in_row(cell))
}

pub spec fn width_of(stored: [Cell], sharing: Sharing) -> Int {
  layout.narrowest_slot(values_size(stored, sharing))
}

pub spec fn stored_size(cells: [Cell], base: [Cell], sharing: Sharing) -> Int {
  opaque

  claim result >= 0

  stored = stored_cells(cells, base, cells.size)
  stored.size * width_of(stored, sharing) + values_size(stored, sharing)
}

// Returns the size of a row that stores the cells that differ from its base.
pub simd fn row_size(cells: [Cell], base: [Cell], sharing: Sharing) -> Size {
  require cells.size == base.size, cells.size <= u16.max_value()
  claim result == stored_size(cells, base, sharing)

  var slot_count = 0, value_bytes = 0
  for field, cell in cells {
    invariant slot_count == stored_cells(cells, base, field).size
    invariant value_bytes == values_size(stored_cells(cells, base, field), sharing)

    differs = cell != base[field]
    slot_count += Int(differs)
    value_bytes += if differs { sharing.size_in_row(cell) } else { 0 }
  }

  format.row_size(u16(slot_count), value_bytes)
}
