import bidbatch { Batch, Builder }

// The plain version of a record, and a list of them is the plain version of a batch.
pub type Record = List<List<u8>?>

// Makes a record from values between commas, where "-" is an absent one.
pub fn record_of(line: Str) -> Record {
  line.split(',').map(value => if value == "-" { none } else { some(copy value.bytes) })
}

pub fn builder_of(field_count: Size, records: [Record]) -> Builder {
  var builder = Builder.new(u16(field_count))
  for record in records {
    var values = List<[u8]?>()
    for value in record {
      values.push(if value is some(bytes) { bytes[..] } else { none })
    }

    builder.add(values)
  }

  builder
}

pub fn read_all(bytes: [u8]) -> List<Record> {
  batch = Batch.open(bytes)
  List.filled_by(batch.record_count, record => {
    List.filled_by(batch.field_count, field => batch.get(record, field).map(value => copy value))
  })
}
