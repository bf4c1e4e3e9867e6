// Decides which values a batch keeps once, for its rows to refer to.

import ./format
import ./records { Cell, Records, long_number, value_size }

pub type Sharing {
  pub readonly is_on: Bool,
  pub readonly values: List<Cell>,  // In the order that they're written.
  pub readonly size: Size,          // Of those values, each with its size before it.
  references: List<Size>,           // By long_number. It's 0 for a value that isn't shared.
}

pub fn Sharing.off() -> Sharing {
  Sharing { is_on: false, values: [], size: 0, references: [] }
}

// A value has to pay by itself for the longer header too, so that sharing can never cost space.
fn is_worth_sharing(size: u32, uses: Size) -> Bool {
  overhead = format.size_prefix + format.long_header_size - format.short_header_size
  overhead + Int(size) + uses * format.reference_size < uses * size
}

// Shares each value that's worth it. `uses` says how many places would store each, by long_number.
pub fn Sharing.of(records: Records, uses: [Size]) -> Sharing {
  var values = List<Cell>(), size: Size = 0
  var references: List<Size> = List.filled(uses.size, 0)
  for number in 1..uses.size {
    // Most values are used once, and this saves looking them up.
    if uses[number] < 2 { continue }
    cell = records.long_cell(number)
    if not is_worth_sharing(value_size(cell), uses[number]) { continue }
    values.push(cell)
    references[number] = size + format.size_prefix
    size += format.size_prefix + Int(value_size(cell))
  }

  Sharing { is_on: true, values, size, references }
}

// Counts a use of each cell that differs from its base.
pub fn count_uses(cells: [Cell], base: [Cell], edit uses: List<Size>) {
  require cells.size == base.size

  for field, cell in cells {
    if cell != base[field] { uses[long_number(cell)] += 1 }
  }
}

// Returns what a row has in place of a shared value, or 0 if the value isn't shared.
pub inline fn Sharing.reference(self, cell: Cell) -> Size {
  @references.get(long_number(cell)) else 0
}

pub inline fn Sharing.has(self, cell: Cell) -> Bool { @reference(cell) != 0 }

pub inline fn Sharing.size_in_row(self, cell: Cell) -> u32 {
  if @has(cell) { format.reference_size } else { value_size(cell) }
}
