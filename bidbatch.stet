// Lays out a batch of similar records as a few shared templates and each record's overrides, so
// that any field can be read where it lies. src/format.stet describes the bytes.

pub module

import ./src/choose
import ./src/format
import ./src/plan { Plan }
import ./src/reader
import ./src/records { Records }
import ./src/tables { Tables }
import ./src/writer

pub type Batch = reader.Batch
pub type ReadError = reader.ReadError
pub type BuildError = records.BuildError

// Collects the records of one batch. It keeps its own copy of each different value.
pub type Builder { records: Records }

pub fn Builder.new(field_count: u16) -> Builder { Builder { records: Records.new(field_count) } }

// Adds a record, given a value for each field in order, or none for one that's absent. A record
// that's refused changes nothing.
pub fn Builder.add(edit self, values: [[u8]?]) fails BuildError {
  claim if fails { identical(self, old self) }

  @records.add(values)
}

// Returns the records so far as a batch, which `Batch.open` reads. The same records always give the
// same bytes. Each template that's tried costs one pass over the records.
pub fn Builder.encode(self, max_templates: u8 = 16) -> List<u8> fails BuildError {
  claim terminates

  var tables = Tables.new(@records.field_count)
  var plan = Plan.plain(@records, edit tables)
  plan = choose.add_templates(@records, edit tables, plan, max_templates)
  plan = choose.drop_needless_templates(@records, edit tables, plan)
  if plan.size > format.max_batch_size { fail :too_large }
  writer.write(@records, plan)
}
