// Numbers the offset tables that have been considered for a batch. A table depends only on which
// fields a row stores, so rows that store the same fields get the same id.

import ./records { Cell }

pub type TableId = u32

pub type Tables {
  field_sets: Map<List<u8>, ()>,  // Each has a bit for each field.
  scratch: List<u8>,
}

pub fn Tables.new() -> Tables { Tables { field_sets: Map(), scratch: [] } }

pub fn Tables.count(self) -> Size { @field_sets.size }

// Returns the table of a row that stores the cells that differ from its base.
pub fn Tables.id_for(edit self, cells: [Cell], base: [Cell]) -> TableId {
  @scratch.clear()
  append_differences(cells, base, edit @scratch)
  u32(@field_sets.position_or_insert(@scratch, ()))
}

simd fn append_differences(cells: [Cell], base: [Cell], edit bits: List<u8>) {
  require cells.size == base.size

  for start in 0..cells.size by 64 {
    var word = u64(0)
    for bit in 0..min(64, cells.size - start) {
      word |= if cells[start + bit] != base[start + bit] { u64(1) << bit } else { 0 }
    }

    bits.put_le64(word)
  }
}
