// Decides which values a batch keeps once, for its rows to refer to.

import ./format
import ./records { Cell, Records, long_number, value_size }

pub type Sharing {
  pub readonly is_on: Bool,
  pub readonly uses: List<Int>,     // How many times the rows store each value, by long_number.
  pub readonly values: List<Cell>,  // The ones that are shared.
  pub readonly size: Size,          // Of those values, each with its size before it.
  is_shared: List<Bool>,            // By long_number.
}
  claim @is_on or (@uses.size == 0 and @values.size == 0)
  claim @is_shared.size == @uses.size and @size == shared_size(@values)

pub spec fn shared_size(values: [Cell]) -> Int {
  claim result >= 4 * values.size

  values.sum(cell => 4 + value_size(cell))
}

// What its references save covers a value's own bytes, its size and the header's count.
pub spec fn pays(cell: Cell, uses: [Int]) -> Bool {
  0 < long_number(cell) < uses.size
    and uses[long_number(cell)] * (value_size(cell) - 4) > value_size(cell) + 8
}

pub spec fn must_be_shared(cell: Cell, uses: [Int]) -> Bool {
  value_size(cell) >= 32 and uses.get(long_number(cell)) is some(2..)
}

pub spec fn has_no_repeats(values: [Cell]) -> Bool {
  every later in 0..values.size {
    every earlier in 0..later { values[earlier] != values[later] }
  }
}

// Rows refer to just the values that are listed. Each of those pays, and no long one is missed.
pub spec fn Sharing.is_for(self, records: Records) -> Bool {
  opaque

  has_no_repeats(@values)
    and (every cell in @values { records.knows(cell) and @has(cell) and pays(cell, @uses) })
    and every cell: Cell {
      if records.knows(cell) and (@has(cell) or must_be_shared(cell, @uses)) { @values.has(cell) }
    }
}

pub fn Sharing.off() -> Sharing {
  Sharing { is_on: false, uses: [], values: [], size: 0, is_shared: [] }
}

// A value has to pay by itself for the longer header too, so that sharing can never cost space.
fn is_worth_sharing(size: u32, uses: Int) -> Bool {
  claim result == (uses * (size - 4) > size + 8)
  claim if size >= 32 and uses >= 2 { result }

  overhead = format.size_prefix + format.long_header_size - format.short_header_size
  overhead + Int(size) + uses * format.reference_size < uses * size
}

// Shares each value that's worth it.
pub fn Sharing.of(records: Records, take uses: List<Int>) -> Sharing {
  claim result.is_on and result.uses == old uses and result.is_for(records)

  var values = List<Cell>(), size: Size = 0, is_shared = List.filled(uses.size, false)
  for number in 1..uses.size {
    invariant has_no_repeats(values)
    invariant every cell in values {
      long_number(cell) < number
        and records.knows(cell)
        and pays(cell, uses)
        and is_shared[long_number(cell)]
    }

    invariant every cell: Cell {
      if records.knows(cell) and is_shared.get(long_number(cell)) == true { values.has(cell) }
    }

    // Most values are used once, and this saves looking them up.
    if uses[number] < 2 { continue }
    cell = records.long_cell(number)
    if not is_worth_sharing(value_size(cell), uses[number]) { continue }
    values.push(cell)
    is_shared[number] = true
    size += format.size_prefix + Int(value_size(cell))
  }

  Sharing { is_on: true, uses, values, size, is_shared }
}

// Testing `is_on` first saves the lookup when sharing is off.
pub inline fn Sharing.has(self, cell: Cell) -> Bool {
  @is_on and @is_shared.get(long_number(cell)) == true
}

pub inline fn Sharing.size_in_row(self, cell: Cell) -> u32 {
  if @has(cell) { format.reference_size } else { value_size(cell) }
}

pub spec fn Sharing.chooses_like(self, other: Sharing, is_marked: [Bool]) -> Bool {
  (every cell in @values { other.has(cell) or is_marked.get(long_number(cell)) == false })
    and every cell in other.values { @has(cell) or is_marked.get(long_number(cell)) == false }
}

// Says whether both make the same choice for each value that's marked, by long_number.
pub fn Sharing.agrees_with(self, other: Sharing, is_marked: [Bool]) -> Bool {
  claim if result { @chooses_like(other, is_marked) }

  @values.all(cell => other.has(cell) or not is_marked[long_number(cell)])
    and other.values.all(cell => @has(cell) or not is_marked[long_number(cell)])
}
