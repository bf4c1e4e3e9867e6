import bidbatch { Batch, BuildError }
import random
import ./helpers {
  FieldCount, Record, RecordCount, borderline_runs, builder_of, draw_runs, pad, record_of,
  records_of_runs, similar_records,
}
import ./rules { Encoded, checked_encode }

// A shorter way to call `checked_encode` with names.
fn encode_naming(
  records: [Record],
  named: [Int],
  max_templates: u8 = 16,
  share_values: Bool = false,
) -> Encoded {
  checked_encode(records[0].size, records, max_templates, share_values, named)
}

fn first_numbers(count: Size) -> List<Int> { List.filled_by(count, number => number) }

// 16 sites have 5 requests each, and the rest have one.
fn site(record: Int) -> Int {
  if record < 80 { record % 16 } else { record }
}

// Records 0 to 9 are from one site, and 10 to 12 from another.
fn two_sites() -> List<Record> {
  List.filled_by(
    13,
    i => record_of(pad(i, '0', 8) + "," + (if i < 10 { "a" } else { "b" }).repeat(100)),
  )
}

test "small sites that the search misses get templates when they're named" {
  records = List.filled_by(1000, i => record_of(pad(i, '0', 8) + "," + pad(site(i), 's', 200)))
  unnamed = encode_naming(records, [])
  expect unnamed.bytes.size == 222_021 and unnamed.sources == []
  named = encode_naming(records, first_numbers(16))
  expect named.bytes.size == 209_177 and named.sources == first_numbers(16)
}

test "the first name takes the only place, even if a later one is better" {
  worse = encode_naming(two_sites(), [10, 0], 1)
  expect worse.bytes.size == 1392 and worse.sources == [10]
  better = encode_naming(two_sites(), [0, 10], 1)
  expect better.bytes.size == 685 and better.sources == [0]
}

test "the search fills the places that are left" {
  Encoded { bytes, sources } = encode_naming(two_sites(), [10], 2)
  expect bytes.size == 492 and sources is [10, 0..=9]
}

test "a repeated name takes one place" {
  once = encode_naming(two_sites(), [10, 0], 2)
  expect once.bytes.size == 492 and once.sources == [10, 0]
  expect encode_naming(two_sites(), [10, 10, 0], 2) == once
  expect encode_naming(two_sites(), [10, 0, 10], 2) == once
}

test "names change nothing if no templates are allowed" {
  named = encode_naming(two_sites(), [0, 10], 0)
  expect named.bytes.size == 1581 and named.sources == []
  expect named == encode_naming(two_sites(), [], 0)
}

test "the first number that isn't a record is refused, whatever the limit" {
  max_templates: u8 = each(0, 1, 16)
  share_values = each(false, true)
  builder = builder_of(2, two_sites())
  expect builder.encode(max_templates, share_values, [0, 13, 99]) fails :no_such_record(13)
  expect builder.encode(max_templates, share_values, [12, 99, 13]) fails :no_such_record(99)
  expect builder.encode(max_templates, share_values, [0, 10, -1]) fails :no_such_record(-1)
  expect builder.encode(1).size == 685
}

test "a batch with no records has none to name" {
  expect builder_of(2, []).encode(templates_from: [0]) fails :no_such_record(0)
}

expect "{BuildError.no_such_record(13)}" == "there's no record 13 to make a template from"

test "a field stays absent or empty whichever record is named" {
  records = List.filled_by(4, i => {
    record_of(pad(i, '0', 8) + "," + "a".repeat(100) + "," + ["-", "", "d1", "d1"][i])
  })

  (name, size, table_count) = each((0, 221, 3), (2, 222, 4))
  Encoded { bytes, sources } = encode_naming(records, [name], 1)
  batch = Batch.open(bytes)
  expect sources == [name] and bytes.size == size and batch.table_count == table_count
  expect batch.get(0, 2) is none and batch.get(1, 2) == "".bytes
}

test "names work with sharing on or off" {
  records = List.filled_by(1000, i => {
    last: Text = if i is 16 | 17 { "a".repeat(40) } else { "-" }
    record_of(pad(i, '0', 8) + ",{pad(site(i), 's', 3)}".repeat(30) + ",{last}")
  })

  (name_count, share_values, size, shared_count) =
    each((0, true, 139_141, 1), (16, false, 131_693, 0), (16, true, 131_669, 1))
  Encoded { bytes, sources } = encode_naming(records, first_numbers(name_count), 16, share_values)
  expect bytes.size == size and sources == first_numbers(name_count)
  expect Batch.open(bytes).shared_value_count == shared_count
}

test "a list applies to one encoding, and always gives the same bytes" {
  share_values = each(false, true)
  builder = builder_of(2, two_sites())
  unnamed = builder.encode(1, share_values)
  named = builder.encode(1, share_values, [10])
  expect named != unnamed and builder.encode(1, share_values) == unnamed
  expect builder_of(2, two_sites()).encode(1, share_values, [10]) == named
}

test "a name that doesn't pay leaves its place to the next name, or to the search" {
  records = two_sites() + [record_of("alone,unlike-the-others")]
  expect encode_naming(records, [13, 10], 1).sources == [10]
  expect encode_naming(records, [13], 1) == encode_naming(records, [], 1)

  // Record 1's site already has a template.
  expect encode_naming(records, [0, 1, 12], 2).sources == [0, 12]
}

// Two equal records with one value of n bytes save a row of n + 1. The template costs an entry of 9
// bytes, and a table of 1.
test "a name that only breaks even takes no place" {
  saving = each(-1, 0, 1)
  records = records_of_runs(1, "x{9 + saving} | x{9 + saving} | a50 | a50")
  expect encode_naming(records, [0, 2], 1).sources == [if saving > 0 { 0 } else { 2 }]
}

// 90 other records have the site's device. Each shares a table with one that hasn't, so it would
// need a new table if it moved, and wouldn't save its old one.
test "a name gets its template although other records would lose by it" {
  records = List.filled_by(190, i => {
    site: Text = if i < 10 { "a".repeat(200) } else { "-" }
    device = if i < 10 or i % 2 == 0 { "u".repeat(60) } else { pad(i, 'd', 60) }
    var record = record_of(pad(i, '0', 8) + ",{site},{device}" + ",-".repeat(97))
    if i >= 10 { record[i / 2] = copy "1".bytes }
    record
  })

  Encoded { bytes, sources } = encode_naming(records, [0], each(1, 16))
  expect sources.has(0) and bytes.size <= 24_543
}

// The sites start at records 0, 20 and 23. The second saves less than its tables cost, so it only
// pays once another site has paid for them.
fn small_site_between_two() -> List<Record> {
  List.filled_by(43, id => {
    letter = if id < 20 { "a" } else if id < 23 { "b" } else { "c" }
    record_of("{id},{letter.repeat(30)}" + ",-".repeat(98))
  })
}

test "a name that didn't pay isn't tried again where it's repeated" {
  records = small_site_between_two()
  expect encode_naming(records, [0, 20, 23], 2).sources == [0, 20]
  expect encode_naming(records, [20, 0, 20, 23], 2).sources == [0, 23]
}

test "the search may still pick a name that didn't pay at its turn" {
  two = encode_naming(small_site_between_two(), [20, 0], 2)
  expect two.bytes.size == 1008 and two.sources == [0, 23]
  three = encode_naming(small_site_between_two(), [20, 0], 3)
  expect three.bytes.size == 989 and three.sources == [0, 23, 20]
}

test "with sharing on, a name has to beat sharing alone to take a place" {
  records = records_of_runs(8, "a100 | a100" + " | b4 c4 d4".repeat(4))
  expect encode_naming(records, [0, 2], 1).sources == [0]
  expect encode_naming(records, [0, 2], 1, share_values: true).sources == [2]
}

// The template has the 14th copy of v5, which gets it shared. That takes the last record's values
// under 128 bytes, and so saves a byte in each of its 213 slots.
test "with sharing on, a template that no record uses stays if it pays" {
  last = "-" + ",vvvvv".repeat(12) + "," + "x".repeat(68) + ",".repeat(200) + ",-".repeat(41)
  records = records_of_runs(255, "v5 | w1") + [record_of(last)]
  bytes = checked_encode(255, records, 1, share_values: true, named: [0], unused_templates: 1).bytes
  batch = Batch.open(bytes)
  expect bytes.size == 922 and batch.template_count == 1 and batch.shared_value_count == 1

  plain = encode_naming(records, [0], 0, share_values: true).bytes
  expect plain.size == 1121 and Batch.open(plain).shared_value_count == 0
}

// Counting sharing, the search ends at 244 bytes.
test "sharing falls back on the named template that's found with it off" {
  records = records_of_runs(6, "b15 c6 f32 | a6 c6 e32 | a6 d15 f32 | b15 d15 f32")
  Encoded { bytes, sources } = encode_naming(records, [0], 1, share_values: true)
  expect bytes.size == 233 and sources == [0]
}

// Record 0 has something in common with each of two families.
test "a named template is dropped once later ones have made it needless" {
  records = records_of_runs(2, "a30 d30" + " | a30 b30 | c30 d30".repeat(10))
  expect encode_naming(records, [0, 1, 2], 2).sources == [0, 1]
  expect encode_naming(records, [0, 1, 2], 3).sources == [1, 2]
  expect encode_naming(records, [0], 3).sources.sorted() == [1, 2]
}

// Records 1 and 2 make record 0 needless, and 3 is from a third site. `extra` are from a fourth.
fn three_sites(extra: Size = 0, field_count: Size = 2) -> List<Record> {
  sites = " | a30 b30 | c30 d30 | e30 f30".repeat(10)
  records_of_runs(field_count, "a30 d30" + sites + " | g30 h30".repeat(extra))
}

test "a dropped name's place goes to a name that was passed over" {
  (share_values, size) = each((false, 579), (true, 565))
  Encoded { bytes, sources } = encode_naming(three_sites(), [0, 1, 2, 3], 3, share_values)
  expect bytes.size == size and sources == [1, 2, 3]
}

test "a dropped name's place goes to the search if no name is waiting" {
  (share_values, size) = each((false, 579), (true, 565))
  Encoded { bytes, sources } = encode_naming(three_sites(), [0, 1, 2], 3, share_values)
  expect bytes.size == size and sources == [1, 2, 3]
}

test "a dropped name's place goes to the first name that pays, and not to the best" {
  (extra, size, last) = each((3, 1229, 31), (1, 651, 3))
  Encoded { bytes, sources } = encode_naming(three_sites(extra), [0, 1, 2, 31, 3], 3)
  expect bytes.size == size and sources == [1, 2, last]
}

// Record 31's site only pays once others have paid for its tables, as they have by the drop.
test "a dropped name's place doesn't go to a name that has been tried" {
  records = three_sites(2, field_count: 100)
  expect encode_naming(records, [0, 1, 2, 31, 3], 3).sources == [1, 2, 31]
  expect encode_naming(records, [31, 0, 1, 2, 31, 3], 3).sources == [1, 2, 3]
}

// Counting sharing, the search ends at 362 bytes, so it falls back on the templates found without.
test "a name that's dropped after sharing falls back leaves its place to the next" {
  records =
    records_of_runs(3, "a4 c6 e8 | b15 c6 f120 | c6 e8 e8 | a4 c6 f120 | b15 d32 c6 | a4 e8 e8")
  off = encode_naming(records, [0, 1, 2], 2)
  expect off.bytes.size == 353 and off.sources == [0, 1]
  on = encode_naming(records, [0, 1, 2], 2, share_values: true)
  expect on.bytes.size == 348 and on.sources == [1, 2]
}

// A site's template always pays. A bridge has one value each from two sites, and a loner is like no
// other record.
type Role = site | bridge(Int, Int) | loner

// The records that the next test names, by number.
const roles: List<Role> = List.filled(8, Role.site)
  + [:bridge(0, 1), :bridge(2, 3), :bridge(4, 5), :bridge(6, 7), :loner, :loner]

// Returns a record for each role, and then nine more copies of each site's.
fn bridged_sites() -> List<Record> {
  firsts: List<Record> = List.filled_by(roles.size, record => {
    owners = match roles[record] {
      :bridge(left, right) => [left, right, record, record, record, record]
      :site | :loner => [record; 6]
    }

    List.filled_by(6, field => some(pad(10 * owners[field] + field, 'v', 30).into_bytes()))
  })

  site_count = roles.count(role => role is :site)
  firsts + List.filled_by(9 * site_count, i => firsts[i % site_count])
}

// Says whether a record is worth a place beside the given templates.
fn is_useful(record: Int, places: [Int]) -> Bool {
  match roles[record] {
    :site => true
    :bridge(left, right) => not (places.has(left) and places.has(right))
    :loner => false
  }
}

test "names get the places in order, however many are dropped, and none is left empty" {
  share_values = each(false, true)
  records = bridged_sites()
  for seed in 0..150 {
    var rng = random.new(seed), places = List<Int>()
    max_templates = 1 + rng.below(8)
    named = List.filled_by(rng.below(30), _ => rng.below(roles.size))
    for name in Set.of(named) {
      if places.size < max_templates and is_useful(name, places) { places.push(name) }
      places = places.filter(record => is_useful(record, places))
    }

    // The search may go on to make a bridge needless.
    sources = encode_naming(records, named, u8(max_templates), share_values).sources
    expect sources.size == max_templates
    kept = places.filter(record => is_useful(record, sources))
    expect sources[..kept.size] == kept
  }
}

test "names stop at the limit, up to the format's last template" {
  max_templates: u8 = each(1, 16, 255)
  records = List.filled_by(600, i => record_of("{i}," + pad(i % 300, 's', 40)))
  named = first_numbers(300).reversed()
  expect encode_naming(records, named, max_templates).sources == named[..max_templates]
}

// With so few values, names overlap, and often only just pay for themselves.
test "small batches of a few values keep every rule, whichever records are named" {
  (field_count, share_values) = (each(3, 24), each(false, true))
  for seed in 0..400 {
    var rng = random.new(seed)
    count = 2 + rng.below(14)
    records = draw_runs(edit rng, field_count, count, borderline_runs)
    named = List.filled_by(1 + rng.below(8), _ => rng.below(count))
    _ = encode_naming(records, named, u8(1 + rng.below(5)), share_values)
  }
}

test "batches of similar records keep every rule, whichever are named" (
  seed: u32,
  field_count: FieldCount,
  last: RecordCount,
  drawn: List<u8>,
  max_templates: u8,
  share_values: Bool,
) {
  records = similar_records(seed, field_count, last + 1)
  named = drawn.map(number => Int(number) % records.size)
  _ = encode_naming(records, named, max_templates, share_values)
}
