// Checks that a read takes a fixed number of steps, by running the reader and by looking at it.

import bidbatch { Batch, Builder }

// Tests aren't optimized, and one is stopped after 60 billion steps. These three take a small part
// of that, and would take many times the limit if a read walked over the records or the fields. So
// don't give them a `set_time_limit`, which lifts it.
test "the last of many records is reached without passing the others" {
  count = 200_000
  var builder = Builder.new(2)
  for id in 0..count {
    builder.add([u32(id).le_bytes()[..], "a site that they share"])
  }

  bytes = builder.encode(1)
  expect bytes.find_all_bytes("a site").size == 1
  expect read_often(bytes, count - 1, 0) == 4 and read_often(bytes, count - 1, 1) == 22
}

test "the last of many fields is reached without passing the others" {
  values: List<[u8]?> = List.filled(65_535, some("abc".bytes))
  var builder = Builder.new(65_535)
  builder.add(values)
  expect read_often(builder.encode(), 0, 65_534) == 3
}

test "the last of many shared values is reached without passing the others" {
  count = 100_000
  var builder = Builder.new(2)
  for id in 0..count {
    value = id.zero_pad(32)
    builder.add([value.bytes, value.bytes])
  }

  bytes = builder.encode(0, share_values: true)
  expect Batch.open(bytes).shared_value_count == count
  expect read_often(bytes, count - 1, 1) == 32
}

// Returns the size of a value, after opening the batch and reading it many times.
fn read_often(bytes: [u8], record: Int, field: Int) -> Int {
  rounds = 2_000_000
  var total = 0
  for _ in 0..rounds { total += Batch.open(bytes).get(record, field)?.size else 0 }
  total / rounds
}

const reader_source: [u8] = embed "../src/reader.stet"
const format_source: [u8] = embed "../src/format.stet"

// What the reader may call outside those files. Add a name only if its steps are fixed.
const fixed_step_calls =
  "Int u32 u64 some bit_width get le16 le32 load_le16 load_le32 slice starts_with"

const punctuation =
  ascii_set_where(c => c is not 'a'..='z' | 'A'..='Z' | '0'..='9' | '_' | '.' | ':')

// This also catches a loop that's too short for the tests above, such as one over the templates.
// The reader's `must not panic` rules out recursion.
test "the reader has no loop, and calls nothing that could hide one" {
  source = concat([reader_source, format_source]).utf8_lossy()
  for line in source.lines() {
    (code, _) = line.cut_text("//")
    if code.starts_with("pub type ") { continue }
    expect code.split_in(punctuation).filter(word => word is "for" | "while" | "loop") == []

    outside = callees(code).filter(name => {
      not source.contains("fn {name}(") and not source.contains("fn Batch.{name}(")
    })

    expect outside.filter(name => not fixed_step_calls.words().has(name)) == []
  }
}

// Returns the names of the functions and methods that a line calls. Those in layout.stet never run.
fn callees(code: Str) -> List<Text> {
  var names = List<Text>()
  for at in code.find_all_bytes("(") {
    path = code[..at].split_in(punctuation).last() else continue
    if path.is_empty() or path.starts_with(":") or path.starts_with("layout.") { continue }
    names.push(path.split('.').last() else path)
  }

  names
}
