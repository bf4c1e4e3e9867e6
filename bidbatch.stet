// Lays out a batch of similar records as a few shared templates and each record's overrides, so
// that any field can be read where it lies. src/format.stet describes the bytes.

pub module

import ./src/choose
import ./src/format
import ./src/layout
import ./src/plan
import ./src/reader
import ./src/records { Records }
import ./src/writer

pub type Batch = reader.Batch
pub type ReadError = reader.ReadError
pub type BuildError = records.BuildError

// Collects the records of one batch. It keeps its own copy of each different value.
pub type Builder { records: Records }

pub spec fn Builder.field_count(self) -> Int { @records.field_count }
pub spec fn Builder.record_count(self) -> Int { @records.count }
pub spec fn Builder.has_records(self, numbers: [Int]) -> Bool { @records.has_records(numbers) }

// What was supplied for a field of a record.
pub spec fn Builder.value(self, record: Int, field: Int) -> [u8]? { @records.value(record, field) }

pub fn Builder.new(field_count: u16) -> Builder {
  claim result.field_count() == field_count and result.record_count() == 0

  Builder { records: Records.new(field_count) }
}

// Adds a record, given a value for each field in order, or none for one that's absent. A record
// that's refused changes nothing.
pub fn Builder.add(edit self, values: [[u8]?]) fails BuildError {
  claim if fails { identical(self, old self) }
  claim succeeds == (old @records).accepts(values)
  claim @field_count() == (old self).field_count()
  claim @record_count() == (old self).record_count() + Int(succeeds)

  // The new record has these values, and the earlier ones keep theirs.
  claim if succeeds {
    every field, value in values { @value(@record_count() - 1, field) == value }
  }

  claim every record in 0..(old self).record_count() {
    every field in 0..@field_count() { @value(record, field) == (old self).value(record, field) }
  }

  @records.add(values)
}

// Returns the records so far as a batch, which `Batch.open` reads. The same records and options
// always give the same bytes. Each template that's tried costs about one pass over the records.
//
// With `share_values`, a value that would be stored several times is kept once. That takes a few
// times as long, and bidders need a release that can read it.
//
// `templates_from` names records, counted from 0, to try as templates before the search does. Each
// in turn takes a place if it makes the batch smaller, until `max_templates` of them have. If one
// becomes needless, its place goes to the names that haven't had a turn, and then to the search.
pub fn Builder.encode(
  self,
  max_templates: u8 = 16,
  share_values: Bool = false,
  templates_from: [Int] = [],
) -> List<u8> fails BuildError {
  claim terminates
  claim if succeeds { writer.holds(result, @records) }
  claim if succeeds {
    layout.stores_only_differences(result) and layout.shares_tables(result)
  }

  claim if succeeds and share_values { layout.stores_long_values_once(result) }

  // Templates never cost space: together they save at least a byte each.
  claim if succeeds {
    result.size <= @plain_size(false) - layout.template_count(result)
  }

  claim if succeeds and layout.template_count(result) > 0 {
    result.size < @plain_size(share_values)
  }

  claim if succeeds {
    layout.template_count(result) <= max_templates and result.size < 1 << 31
  }

  claim if succeeds and max_templates == 0 { result.size == @plain_size(share_values) }
  claim if @has_records(templates_from) and @plain_size(share_values) < 1 << 31 { succeeds }

  // Nor does sharing, and it does nothing unless it's asked for.
  claim if succeeds { result.size <= @size_when_off(max_templates, templates_from) }
  claim if @has_records(templates_from)
      and @size_when_off(max_templates, templates_from) < 1 << 31 {
    succeeds
  }

  claim if succeeds and not share_values {
    result.size == @size_when_off(max_templates, templates_from)
      and layout.shared_value_count(result) == 0
  }

  // The first number that isn't a record is refused, wherever it is, and no other is.
  claim if not @has_records(templates_from) { fails :no_such_record(_) }
  claim if fails :no_such_record(number) {
    templates_from.first_where(record => record < 0 or record >= @record_count()) == number
  }

  for record in templates_from {
    if not (0 <= record < @records.count) { fail :no_such_record(record) }
  }

  plan = choose.best_plan(@records, max_templates, share_values, templates_from)
  if plan.size > format.max_batch_size { fail :too_large }
  writer.write(@records, plan)
}

// The size of the batch with no templates, for claims.
fn Builder.plain_size(self, share_values: Bool) -> Size {
  claim result <= plan.size_with_own_tables(@records)

  choose.plain(@records, share_values).plan.size
}

// The size of the batch with sharing off, for claims.
fn Builder.size_when_off(self, max_templates: u8, named: [Int]) -> Size {
  proved require @records.has_records(named)

  choose.choose_templates(@records, max_templates, false, named).plan.size
}
