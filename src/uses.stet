// Counts how often rows store each value, and shows what follows for sharing. A row here is just
// the cells that it stores. Nothing here runs.

import ./records { Cell, Records, long_number, numbers_stand_for_cells, value_size }
import ./rows { size_of, stored_cells, stored_size, uses_in, values_size, width_of }
import ./sharing { Sharing, shared_size }

pub spec fn total_uses(rows: [List<Cell>], number: Int) -> Int {
  claim result >= 0

  rows.sum(row => uses_in(row, number))
}

// The same, for just the marked ones among the first `count` rows.
pub spec fn marked_uses(rows: [List<Cell>], is_marked: [Bool], count: Int, number: Int) -> Int {
  if not (0 < count <= min(rows.size, is_marked.size)) { return 0 }
  last = if is_marked[count - 1] { uses_in(rows[count - 1], number) } else { 0 }
  marked_uses(rows, is_marked, count - 1, number) + last
}

pub spec fn total_size(rows: [List<Cell>], sharing: Sharing) -> Int {
  rows.sum(row => size_of(row, sharing))
}

pub spec fn are_known(records: Records, rows: [List<Cell>]) -> Bool {
  every row in rows {
    every cell in row { records.knows(cell) }
  }
}

// If sharing is on, its counts are those of these rows.
pub spec fn are_counted(records: Records, rows: [List<Cell>], sharing: Sharing) -> Bool {
  opaque

  if not sharing.is_on { return true }
  sharing.uses.size == records.long_count() + 1
    and every number in 1..sharing.uses.size { sharing.uses[number] == total_uses(rows, number) }
}

// If only marked rows differ, then the others have the same uses in both.
pub proof fn unmarked_uses_stay(
  a: [List<Cell>],
  b: [List<Cell>],
  is_marked: [Bool],
  count: Int,
  number: Int,
) {
  spec rest = total_uses(a[..count], number) - marked_uses(a, is_marked, count, number)

  require 0 <= count <= a.size, b.size == a.size, is_marked.size == a.size
  require every row in 0..a.size { is_marked[row] or a[row] == b[row] }

  claim rest == total_uses(b[..count], number) - marked_uses(b, is_marked, count, number)
  claim rest >= 0 and every row in 0..count { is_marked[row] or uses_in(a[row], number) <= rest }

  if count > 0 { unmarked_uses_stay(a, b, is_marked, count - 1, number) }
}

// A row keeps its size if the choice is the same for each value that it stores.
pub proof fn size_stays(
  records: Records,
  cells: [Cell],
  base: [Cell],
  a: Sharing,
  b: Sharing,
  is_marked: [Bool],
) {
  spec row = stored_cells(cells, base, cells.size)

  require a.is_for(records), b.is_for(records), a.chooses_like(b, is_marked)
  require is_marked.size == records.long_count() + 1, every cell in cells { records.knows(cell) }
  require every number in 1..is_marked.size { is_marked[number] or uses_in(row, number) == 0 }

  claim stored_size(cells, base, a) == stored_size(cells, base, b)

  prove every index, cell in row { a.has(cell) == b.has(cell) } by {
    copies_are_counted(row, index, index, long_number(cell))
    prove records.knows(cell)
  }
}

// A value of 32 bytes or more that would be stored twice is shared.
pub proof fn long_value_is_shared(
  records: Records,
  rows: [List<Cell>],
  sharing: Sharing,
  a: Int,
  i: Int,
  b: Int,
  j: Int,
) {
  require sharing.is_on, sharing.is_for(records), are_counted(records, rows, sharing)
  require 0 <= a < rows.size, 0 <= i < rows[a].size, 0 <= b < rows.size, 0 <= j < rows[b].size
  require a != b or i != j,
    rows[a][i] == rows[b][j],
    records.knows(rows[a][i]),
    value_size(rows[a][i]) >= 32
  claim sharing.has(rows[a][i])

  number = long_number(rows[a][i])
  rows_are_counted(rows, a, b, number)
}

proof fn copies_are_counted(row: [Cell], i: Int, j: Int, number: Int) {
  require 0 <= i < row.size, 0 <= j < row.size, long_number(row[i]) == number, row[j] == row[i]
  claim uses_in(row, number) >= 1 + Int(i != j)
}

proof fn rows_are_counted(rows: [List<Cell>], a: Int, b: Int, number: Int) {
  require 0 <= a < rows.size, 0 <= b < rows.size
  claim total_uses(rows, number)
    >= uses_in(rows[a], number) + if a == b { 0 } else { uses_in(rows[b], number) }
}

// How many fewer bytes a row's values take if it refers to the given ones.
spec fn saving(row: [Cell], values: [Cell]) -> Int {
  row.sum(cell => if values.has(cell) { value_size(cell) - 4 } else { 0 })
}

spec fn total_saving(rows: [List<Cell>], values: [Cell]) -> Int {
  rows.sum(row => saving(row, values))
}

// The rows shrink by enough to pay for the shared values, and for a longer header.
pub proof fn sharing_pays(records: Records, rows: [List<Cell>], sharing: Sharing) {
  require are_known(records, rows), sharing.is_for(records), are_counted(records, rows, sharing)
  claim total_size(rows, sharing) + sharing.size + 4 * sharing.values.size
    <= total_size(rows, Sharing.off())

  rows_shrink(records, rows, sharing)
  values_pay(records, rows, sharing, sharing.values.size)
}

proof fn rows_shrink(records: Records, rows: [List<Cell>], sharing: Sharing) {
  require are_known(records, rows), sharing.is_for(records)
  claim total_size(rows, sharing) + total_saving(rows, sharing.values)
    <= total_size(rows, Sharing.off())

  row = rows.last() else return
  rows_shrink(records, rows[..rows.size - 1], sharing)
  values_shrink(records, row, sharing)
}

proof fn values_shrink(records: Records, row: [Cell], sharing: Sharing) {
  require every cell in row { records.knows(cell) }, sharing.is_for(records)
  claim saving(row, sharing.values) >= 0
  claim values_size(row, sharing) + saving(row, sharing.values) == values_size(row, Sharing.off())

  cell = row.last() else return
  values_shrink(records, row[..row.size - 1], sharing)
  unfold sharing.is_for(records)
  prove sharing.has(cell) == sharing.values.has(cell)
}

proof fn values_pay(records: Records, rows: [List<Cell>], sharing: Sharing, count: Int) {
  spec values = sharing.values[..count]

  require are_known(records, rows), sharing.is_for(records), are_counted(records, rows, sharing)
  require 0 <= count <= sharing.values.size

  claim total_saving(rows, values) >= shared_size(values) + 4 * count

  if count == 0 { return }
  (earlier, value) = (sharing.values[..count - 1], sharing.values[count - 1])
  values_pay(records, rows, sharing, count - 1)
  each_row_saves(records, rows, earlier, value)
}

proof fn each_row_saves(records: Records, rows: [List<Cell>], values: [Cell], value: Cell) {
  require are_known(records, rows),
    records.knows(value),
    long_number(value) > 0,
    not values.has(value)
  claim total_saving(rows, values + [value])
    == total_saving(rows, values) + total_uses(rows, long_number(value)) * (value_size(value) - 4)

  row = rows.last() else return
  each_row_saves(records, rows[..rows.size - 1], values, value)
  each_copy_saves(records, row, values, value)
}

proof fn each_copy_saves(records: Records, row: [Cell], values: [Cell], value: Cell) {
  require every cell in row { records.knows(cell) }
  require records.knows(value), long_number(value) > 0, not values.has(value)
  claim saving(row, values + [value])
    == saving(row, values) + uses_in(row, long_number(value)) * (value_size(value) - 4)

  cell = row.last() else return
  each_copy_saves(records, row[..row.size - 1], values, value)
  numbers_stand_for_cells(records, cell, value)
}
