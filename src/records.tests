// With so few bytes to choose from, values often match, or differ only by a zero at the end.
type Bit = u8 where it <= 1
type Value = List<Bit> where it.size <= 6

test "cells are equal exactly when their values are" (drawn: List<Value?>) {
  values = drawn.map(value => value.map(bits => bits.map(bit => u8(bit))))
  var records = Records.new(1)
  for value in values {
    records.add([if value is some(bytes) { bytes[..] } else { none }])
  }

  for a in 0..values.size {
    expect (records.cells_of(a) == records.blank()) == (values[a] is none)
    for b in 0..a {
      expect (records.cells_of(a) == records.cells_of(b)) == (values[a] == values[b])
    }
  }
}

test "a cell gives its value back" (values: List<List<u8>>) {
  var records = Records.new(1)
  for value in values { records.add([value[..]]) }
  for record, value in values {
    cell = records.cells_of(record)[0]
    var output = List<u8>()
    records.append_value(cell, edit output)
    expect output == value and value_size(cell) == value.size
  }
}

test "a record with too few or too many fields is refused" {
  var records = Records.new(2)
  expect records.add(["a"]) fails :wrong_field_count(1)
  expect records.add(["a", none, none]) fails :wrong_field_count(3)
  expect records.count == 0
}
