// Numbers offset tables. A table depends only on which fields a row stores, so rows that store the
// same fields get the same id.
//
// A table stays when no row uses it, and each plan counts the users of them all. So number one
// that's only being considered in a Tables of its own, and adopt it if a row takes it.

import ./records { Cell }

pub type TableId = u32

// For each field, whether a row stores it.
pub type FieldSet = List<Bool>

pub spec fn differences(cells: [Cell], base: [Cell]) -> FieldSet {
  opaque

  claim result.size == cells.size
  claim every field in 0..min(cells.size, base.size) {
    result[field] == (cells[field] != base[field])
  }

  range_list(0, cells.size).map(field => cells.get(field) != base.get(field))
}

pub type Tables {
  pub readonly field_count: u16,
  ids: Map<List<u8>, ()>,  // Each key has a bit for each field, and its position is its id.
  scratch: List<u8>,
  pub readonly field_sets: ProofOnly<List<FieldSet>>,  // By TableId.
}
  claim @field_sets.size == @ids.size
  claim every fields in @field_sets { fields.size == @field_count }
  claim every id in 0..@ids.size {
    @ids.entry_list()[id].key == packed(@field_sets[id], word_count(@field_sets[id]))
  }

pub spec fn are_distinct(field_sets: [FieldSet]) -> Bool {
  every a in 0..field_sets.size {
    every b in 0..field_sets.size {
      if field_sets[a] == field_sets[b] { a == b }
    }
  }
}

pub fn Tables.new(field_count: u16) -> Tables {
  Tables { field_count, ids: Map(), scratch: [], field_sets: proof_only([]) }
}

pub fn Tables.count(self) -> Size {
  claim result == @field_sets.size and are_distinct(@field_sets)

  @ids.size
}

// Returns the table of a row that stores the cells that differ from its base.
pub fn Tables.id_for(edit self, cells: [Cell], base: [Cell]) -> TableId {
  spec fields = differences(cells, base)

  require cells.size == @field_count
  claim result < @field_sets.size and @field_sets[result] == fields
  claim (old @field_sets).is_prefix_of(@field_sets)

  @scratch.clear()
  append_differences(cells, base, edit @scratch)
  id = @ids.position_or_insert(@scratch, ())
  @field_sets = proof_only(if id < @field_sets.size { @field_sets } else { @field_sets + [fields] })
  proof packing_loses_nothing(@field_sets[id], fields, word_count(fields))
  u32(id)
}

// Returns the id that another's table has here, if it has one.
pub fn Tables.find(self, other: Tables, table: Size) -> Size? {
  require other.field_count == @field_count

  @ids.position(other.ids.key_at(table))
}

// Returns the id that another's table has here, and gives it one if it has none.
pub fn Tables.adopt(edit self, other: Tables, table: TableId) -> TableId {
  spec fields = other.field_sets[table]

  require other.field_count == @field_count, table < other.count()
  claim result < @field_sets.size and @field_sets[result] == fields
  claim (old @field_sets).is_prefix_of(@field_sets)

  id = @ids.position_or_insert(other.ids.key_at(table), ())
  @field_sets = proof_only(if id < @field_sets.size { @field_sets } else { @field_sets + [fields] })
  proof packing_loses_nothing(@field_sets[id], fields, word_count(fields))
  u32(id)
}

// Forgets all but the first `count` tables, which keep their ids.
pub fn Tables.truncate(edit self, count: Size) {
  proved require count <= @field_sets.size
  claim @field_sets == (old @field_sets)[..count]

  while @ids.size > count {
    newest = copy @ids.key_at(@ids.size - 1)
    @ids.swap_remove(newest)
    @field_sets = proof_only(@field_sets[..@ids.size])
  }
}

simd fn append_differences(cells: [Cell], base: [Cell], edit bits: List<u8>) {
  spec fields = differences(cells, base)

  require cells.size == base.size
  claim bits == old bits + packed(fields, word_count(fields))

  for index in 0..cells.size.ceil_div(64) {
    invariant bits == old bits + packed(fields, index)

    start = 64 * index
    var word = u64(0)
    for bit in 0..min(64, cells.size - start) {
      invariant word == word_of(fields, start, bit)

      word |= if cells[start + bit] != base[start + bit] { u64(1) << bit } else { 0 }
    }

    bits.put_le64(word)
  }
}

spec fn word_count(fields: FieldSet) -> Int { (fields.size + 63) / 64 }

spec fn word_of(fields: FieldSet, start: Int, count: Int) -> u64 {
  if not (0 < count <= 64) { return 0 }
  last = if fields.get(start + count - 1) == true { u64(1) <<% (count - 1) } else { 0 }
  word_of(fields, start, count - 1) | last
}

// The first words of a field set's key.
spec fn packed(fields: FieldSet, words: Int) -> [u8] {
  claim result.size == 8 * max(words, 0)

  if words <= 0 { return [] }
  start = 64 * (words - 1)
  packed(fields, words - 1) + word_of(fields, start, min(64, fields.size - start)).le_bytes()
}

proof fn word_has_bit(fields: FieldSet, start: Int, count: Int, bit: Int) {
  require 0 <= count <= 64, 0 <= bit < 64
  claim ((word_of(fields, start, count) >> bit) & 1 == 1)
    == (bit < count and fields.get(start + bit) == true)

  if count > 0 { word_has_bit(fields, start, count - 1, bit) }
}

proof fn packing_loses_nothing(a: FieldSet, b: FieldSet, words: Int) {
  require a.size == b.size, 0 <= words <= word_count(a), packed(a, words) == packed(b, words)
  claim every field in 0..min(a.size, 64 * words) { a[field] == b[field] }

  if words == 0 { return }
  start = 64 * (words - 1)
  count = min(64, a.size - start)
  packing_loses_nothing(a, b, words - 1)
  prove every field in start..start + count { a[field] == b[field] } by {
    word_has_bit(a, start, count, field - start)
    word_has_bit(b, start, count, field - start)
  }
}
