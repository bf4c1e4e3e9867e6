// Decides which values a batch keeps once, for its rows to refer to.

import ./format
import ./records { Cell, Records, long_number, value_size }

pub type Sharing {
  pub readonly is_on: Bool,
  pub readonly uses: List<Int>,     // How many places store each value, by long_number.
  pub readonly values: List<Cell>,  // The ones that are shared.
  pub readonly size: Size,          // Of those values, each with its size before it.
  is_shared: List<Bool>,            // By long_number.
}

pub fn Sharing.off() -> Sharing {
  Sharing { is_on: false, uses: [], values: [], size: 0, is_shared: [] }
}

// A value has to pay by itself for the longer header too, so that sharing can never cost space.
fn is_worth_sharing(size: u32, uses: Int) -> Bool {
  overhead = format.size_prefix + format.long_header_size - format.short_header_size
  overhead + Int(size) + uses * format.reference_size < uses * size
}

// Shares each value that's worth it.
pub fn Sharing.of(records: Records, take uses: List<Int>) -> Sharing {
  var values = List<Cell>(), size: Size = 0, is_shared = List.filled(uses.size, false)
  for number in 1..uses.size {
    // Most values are used once, and this saves looking them up.
    if uses[number] < 2 { continue }
    cell = records.long_cell(number)
    if not is_worth_sharing(value_size(cell), uses[number]) { continue }
    values.push(cell)
    is_shared[number] = true
    size += format.size_prefix + Int(value_size(cell))
  }

  Sharing { is_on: true, uses, values, size, is_shared }
}

// Testing `is_on` first saves the lookup when sharing is off.
pub inline fn Sharing.has(self, cell: Cell) -> Bool {
  @is_on and @is_shared.get(long_number(cell)) == true
}

pub inline fn Sharing.size_in_row(self, cell: Cell) -> u32 {
  if @has(cell) { format.reference_size } else { value_size(cell) }
}

// Says whether both make the same choice for each value that's marked, by long_number.
pub fn Sharing.agrees_with(self, other: Sharing, is_marked: [Bool]) -> Bool {
  @values.all(cell => other.has(cell) or not is_marked[long_number(cell)])
    and other.values.all(cell => @has(cell) or not is_marked[long_number(cell)])
}
