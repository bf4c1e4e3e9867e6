import bidbatch { Batch, Builder }
import random
import /src/records as held_records { Records }

// The plain version of a record, and a list of them is the plain version of a batch.
pub type Record = List<List<u8>?>

// Makes a record from values between commas, where "-" is an absent one.
pub fn record_of(line: Str) -> Record {
  line.split(',').map(value => if value == "-" { none } else { some(copy value.bytes) })
}

pub fn pad(number: Int, fill: u8, size: Size) -> Text { "{number}".pad_start(size, fill) }

// Borrows a record's values, as `add` takes them.
fn values_of(record: Record) -> List<[u8]?> {
  var values = List<[u8]?>()
  for value in record {
    values.push(if value is some(bytes) { bytes[..] } else { none })
  }

  values
}

pub fn builder_of(field_count: Size, records: [Record]) -> Builder {
  var builder = Builder.new(u16(field_count))
  for record in records { builder.add(values_of(record)) }
  builder
}

// Returns what a builder would hold, for tests that make plans themselves.
pub fn hold(field_count: Size, records: [Record]) -> Records {
  var held = Records.new(u16(field_count))
  for record in records { held.add(values_of(record)) }
  held
}

pub fn read_all(bytes: [u8]) -> List<Record> {
  batch = Batch.open(bytes)
  List.filled_by(batch.record_count, record => {
    List.filled_by(batch.field_count, field => batch.get(record, field).map(value => copy value))
  })
}

// Makes records from a text such as "a8 b3 | a8 c2", where a8 is eight bytes of "a". Any other
// fields are absent.
pub fn records_of_runs(field_count: Size, text: Str) -> List<Record> {
  text.split('|').map(line => {
    var record: Record = line.words().map(run => {
      some(List.filled(run[1..].to_int() else panic("a run has a size"), run[0]))
    })

    record.grow_to(field_count, none)
    record
  })
}

// These sizes are near the line for sharing, so one record's move often changes what others share.
pub const borderline_runs = "a8 a120 b15 b32 c3 c6"

// Draws records with three of the given runs each. Field 0 takes any but the last two, field 1 any
// but the first and the last, and field 2 any but the first two. Any other fields are absent.
pub fn draw_runs(edit rng: random.Rng, field_count: Size, count: Size, runs: Str) -> List<Record> {
  choices = runs.words().list()
  lines = List.filled_by(count, _ => {
    List.filled_by(3, field => choices[field + rng.below(choices.size - 2)]).join(" ")
  })

  records_of_runs(field_count, lines.join("|"))
}

pub type FieldCount = Int where 1 <= it <= 70
pub type RecordCount = Int where 0 <= it <= 60

// Makes a few families of records, each with changes at random. A change may drop a field.
pub fn similar_records(seed: u32, field_count: Size, count: Size) -> List<Record> {
  var rng = random.new(seed)
  families =
    List.filled_by(1 + rng.below(5), _ => List.filled_by(field_count, _ => any_value(edit rng)))
  change_rate = rng.float() / 2.0
  List.filled_by(count, _ => {
    family = families[rng.below(families.size)]
    family.map(value => if rng.chance(change_rate) { any_value(edit rng) } else { value })
  })
}

fn any_value(edit rng: random.Rng) -> List<u8>? {
  if rng.chance(0.25) { return none }
  List.filled([0, 1, 4, 5, 20, 130][rng.below(6)], u8(rng.below(3)))
}
