// Times batches of made-up bid requests, and checks every field against the plain lists.

import bidbatch { Batch, Builder }
import random

const field_count = 40
const site_count = 24

// This many records are timed at each batch size.
const records_per_run = 100_000

type Request = List<Text?>

// A few sites send most requests. 30 fields depend on the site, and the rest on the visitor. In
// a mixed request, the page, the device and the city each vary widely, and apart from the site.
fn make_request(edit rng: random.Rng, is_mixed: Bool) -> Request {
  site = rng.below(1 + rng.below(site_count))
  var site_rng = random.new(site)
  var request: Request = List.filled_by(30, field => {
    size = [1, 3, 7, 12, 24, 60][field % 6]
    if site_rng.chance(0.2) { none } else { some(digits(edit site_rng, size)) }
  })

  if rng.chance(0.1) { request[rng.below(30)] = none }
  for size in [16, 22, 12] { request.push(digits(edit rng, size)) }
  device = rng.below(1 + rng.below(8))
  for size in [110, 7, 1] { request.push("{device}".repeat(size)) }
  country = rng.below(1 + rng.below(4))
  for size in [3, 2] { request.push("{country}".repeat(size)) }
  request.push("{rng.below(5)}.50")
  request.push(if rng.chance(0.3) { some("deal-{site}") } else { none })
  if is_mixed {
    request[31] = one_of(edit rng, 300, 'p', 70)
    request[33] = one_of(edit rng, 100, 'u', 120)
    request[36] = one_of(edit rng, 50, 'c', 12)
  }

  request
}

// Returns one of several values of the given size. The first are the likeliest.
fn one_of(edit rng: random.Rng, count: Size, fill: u8, size: Size) -> Text {
  "{rng.below(1 + rng.below(count))}".pad_start(size, fill)
}

fn digits(edit rng: random.Rng, size: Size) -> Text {
  var text = ""
  for _ in 0..size { text.add_int(rng.below(10)) }
  text
}

// Returns the mean time of one of the operations, in nanoseconds.
fn time<E>(rounds: Int, operations: Int, work: fn() fails E) -> Text fails E {
  start = Clock.monotonic()
  for _ in 0..rounds { work() }
  seconds = (Clock.monotonic() - start).float_seconds()
  (seconds * 1e9 / F64(rounds * operations)).to_fixed(1)
}

fn run(count: Size, is_mixed: Bool, share_values: Bool) {
  var rng = random.new(1)
  requests = List.filled_by(count, _ => make_request(edit rng, is_mixed))
  var plain = List<List<[u8]?>>()
  for request in requests {
    var values = List<[u8]?>()
    for value in request {
      values.push(if value is some(text) { text.bytes } else { none })
    }

    plain.push(values)
  }

  rounds = records_per_run / count
  var builder = Builder.new(field_count), bytes = List<u8>()
  add_time = time(rounds, count, () => {
    builder = Builder.new(field_count)
    for values in plain { builder.add(values) }
  })

  encode_time = time(rounds, count, () => { bytes = builder.encode(16, share_values) })
  batch = Batch.open(bytes)
  for record, values in plain {
    for field, value in values {
      if batch.get(record, field) != value { panic("field {field} of record {record} is wrong") }
    }
  }

  places = List.filled_by(100_000, _ => (rng.below(count), rng.below(field_count)))
  var total = 0, plain_total = 0
  get_time = time(10, places.size, () => {
    for (record, field) in places { total += first_byte(batch.get(record, field)) }
  })

  plain_time = time(10, places.size, () => {
    for (record, field) in places { plain_total += first_byte(plain[record][field]) }
  })

  if total != plain_total { panic("the timed reads disagree") }
  (kind, sharing) =
    (if is_mixed { "mixed" } else { "similar" }, if share_values { "on" } else { "off" })
  plain_size = builder.encode(0, share_values).size
  Console.print("{count} {kind} records, with sharing {sharing}")
  Console.print(
    "  {batch.template_count} templates, {batch.table_count} tables, {batch.shared_value_count} shared"
  )
  Console.print("  bytes a record: {bytes.size / count}, or {plain_size / count} with no templates")
  Console.print("  ns a record: {add_time} to add, {encode_time} to encode")
  Console.print("  ns a random read: {get_time}, or {plain_time} from plain lists")
}

fn first_byte(value: [u8]?) -> Int {
  if value is some([byte, ..]) { byte } else { 0 }
}

fn main() {
  for count in [100, 1000, 100_000] {
    run(count, is_mixed: false, share_values: false)
    for share_values in [false, true] { run(count, true, share_values) }
  }
}
