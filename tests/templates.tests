import bidbatch { Batch }
import random
import ./helpers {
  FieldCount, Record, RecordCount, builder_of, draw_runs, record_of, records_of_runs,
  similar_records,
}
import ./rules { checked_encode }

test "a field stays absent or empty although its template has a value" {
  var records = List.filled(8, record_of("news.example/sport/football,300x250,deal-7,-"))
  records.push(record_of("news.example/sport/football,300x250,-,-"))
  records.push(record_of("news.example/sport/football,300x250,,-"))
  records.push(record_of("news.example/sport/football,300x250,a-much-longer-deal,-"))
  bytes = checked_encode(4, records).bytes
  batch = Batch.open(bytes)
  expect batch.get(0, 2) == "deal-7".bytes
  expect batch.get(8, 2) is none
  expect batch.get(9, 2) == "".bytes

  // There's a table for the template, one for its copies, and one that the last three share.
  expect batch.template_count == 1 and batch.table_count == 3
  expect bytes.size == 19 + 9 + 11 * 10 + 3 * 4 + (3 + 40) + 1 + 1 + (1 + 18)
}

// Two equal records with one value of n bytes save a row of n + 1. The template costs an entry of 9
// bytes, and a new table for the records that override nothing.
test "a template that would only break even isn't added" {
  field_count = each(1, 20, 100)
  saving = each(-1, 0, 1, 2)
  var record: Record = List.filled(field_count, none)
  record[0] = List.filled(8 + field_count + saving, u8('x'))
  bytes = checked_encode(field_count, [record, record]).bytes
  expect Batch.open(bytes).template_count == Int(saving > 0)
  expect bytes.size == checked_encode(field_count, [record, record], 0).bytes.size - max(saving, 0)
}

test "a record doesn't take a template if its new table would cost more than it saves" {
  padding = ",-".repeat(47)
  var records = List.filled(5, record_of("a-site-that-many-share.example,300x250,us{padding}"))
  before = checked_encode(50, records).bytes.size
  records.push(record_of("other.example,728x90,us{padding}"))
  expect checked_encode(50, records).bytes.size == before + 10 + 3 + 21
}

// The second site saves less than a table costs, so it only pays by sharing the first one's.
test "a template isn't charged for tables that are already in use" {
  records = List.filled_by(42, id => {
    site = if id < 20 { "a".repeat(30) } else if id < 23 { "b".repeat(30) } else { "{id}" }
    record_of("{id},{site}" + ",-".repeat(98))
  })

  expect Batch.open(checked_encode(100, records).bytes).template_count == 2
}

test "a template is dropped if dropping another has made it needless" {
  records = records_of_runs(3, """
    a8 a50 b30 | b15 b30 a50 | a8 b30 c50 | a8 a50 b30 | b15 a50 b30 | b15 c3 a50 |
    b15 a50 c50 | a8 a50 a50 | a8 c3 c50 | a8 c3 c50 | a8 b30 c50 | b15 a50 a50
    """)
  bytes = checked_encode(3, records).bytes
  expect bytes.size == 598 and Batch.open(bytes).template_count == 2
}

test "a template is dropped if larger rows would save a table" {
  records = records_of_runs(22, "b50 c8 | a8 c8 | b50 a8 | a8 a8 | c30 c8 | c30 c8")
  expect Batch.open(checked_encode(22, records).bytes).template_count == 2
}

// In the first, its records each take their smallest row. In the second, they all go to one heir.
test "a template that breaks even among others is dropped" {
  (field_count, size, text) = each(
    (6, 226, "c11 a4 | a19 a4 | c11 b17 | a19 c11 | b17 c11 | b17 c11"),
    (
      3,
      376,
      """
        b14 b14 b8 | a22 a22 b8 | a22 a22 a22 | b14 b14 b8 | c20 b14 a22 | b14 c20 a22 |
        b14 a22 a22 | c20 b14 a22
        """,
    ),
  )
  expect checked_encode(field_count, records_of_runs(field_count, text)).bytes.size == size
}

// With a limit of 3, the search fills the places and one of its templates is then dropped.
test "a place that one of the search's own templates leaves isn't filled again" {
  records = records_of_runs(
    2,
    "b30 b30 | b15 b15 | a50 b30 | a8 a50 | b15 c3 | a50 b30 | b30 a50 | b30 b30",
  )
  (max_templates, size, template_count) = each((4, 405, 3), (3, 410, 2))
  bytes = checked_encode(2, records, u8(max_templates)).bytes
  expect bytes.size == size and Batch.open(bytes).template_count == template_count
}

// With so few values, templates overlap, and often only just pay for themselves.
test "small batches of a few values keep every rule" {
  field_count = each(3, 24)
  for seed in 0..500 {
    var rng = random.new(seed)
    count = 4 + rng.below(10)
    records = draw_runs(edit rng, field_count, count, "a8 a50 b15 b30 c3 c50")
    _ = checked_encode(field_count, records)
  }
}

test "batches of similar records keep every rule" (
  seed: u32,
  field_count: FieldCount,
  count: RecordCount,
  max_templates: u8,
) {
  _ = checked_encode(field_count, similar_records(seed, field_count, count), max_templates)
}

test "templates work with tables of either width" {
  field_count = each(255, 256, 300)
  bytes = checked_encode(field_count, similar_records(1, field_count, 20)).bytes
  expect Batch.open(bytes).template_count > 0
}

test "the same records always give the same bytes" (seed: u32) {
  records = similar_records(seed, 8, 50)
  expect builder_of(8, records).encode() == builder_of(8, records).encode()
}

test "a builder can take more records after it's encoded" {
  records = similar_records(1, 2, 30)
  var builder = builder_of(2, records)
  expect builder.encode() == builder.encode()
  builder.add(["one more", none])
  expect builder.encode() == checked_encode(2, records + [record_of("one more,-")]).bytes
}

fn request(id: Int, site: Int) -> Record {
  record_of("{id},https://site-{site}.example/news/today,publisher-{site},300x250")
}

test "each site gets a template, whether its records are together or interleaved" {
  site_count = each(1, 4, 16)
  is_interleaved = each(false, true)
  records = List.filled_by(800, id => {
    request(id, if is_interleaved { id % site_count } else { id * site_count / 800 })
  })

  bytes = checked_encode(4, records).bytes
  expect Batch.open(bytes).template_count == site_count
  expect bytes.find_all_bytes("https://").size == site_count
}

test "the only template goes to the site that saves most" {
  records = List.filled_by(300, id => request(id, if id < 100 { id / 10 } else { 10 }))
  expect checked_encode(4, records, 1).bytes.find_all_bytes("site-10.").size == 1
}

test "there are at most 16 templates unless the caller allows more" {
  builder = builder_of(4, List.filled_by(400, id => request(id, id % 20)))
  expect Batch.open(builder.encode()).template_count == 16
  expect Batch.open(builder.encode(17)).template_count == 17
}

test "the format's last template can be used" {
  records = List.filled_by(3000, id => request(id, id % 300))
  expect Batch.open(checked_encode(4, records, 255).bytes).template_count == 255
}

test "records with nothing in common get no template" {
  records = List.filled_by(100, id => record_of("request-{id},site-{id}"))
  expect Batch.open(checked_encode(2, records).bytes).template_count == 0
}

test "one huge record doesn't hide what the rest share" {
  var records = List.filled_by(200, id => request(id, 0))
  records[0][0] = List.filled(2_000_000, u8('x'))
  expect checked_encode(4, records).bytes.find_all_bytes("https://").size == 1
}

test "two large records that are alike are found among many that aren't" {
  var records = List.filled_by(1000, id => record_of("request-{id},-"))
  for id in [300, 700] { records[id][1] = List.filled(10_000, u8('x')) }
  expect Batch.open(checked_encode(2, records).bytes).template_count == 1
}

// The large family's records all have one table as they are, and would each need their own if they
// had a template.
test "a family whose tables cost too much doesn't hide one that pays" {
  var rng = random.new(1)
  var records: List<Record> = List.filled_by(200, _ => {
    List.filled_by(100, field => if field < 40 { some([u8(rng.below(2))]) } else { none })
  })

  records.append(List.filled(100, record_of("-,".repeat(99) + "a-value-that-is-worth-sharing")))
  bytes = checked_encode(100, records).bytes
  expect Batch.open(bytes).template_count == 1 and bytes.find_all_bytes("worth").size == 1
}
