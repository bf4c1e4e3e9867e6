// The rules that span several calls, stated as a user of the package would make them. This file is
// only here for its proofs, and users can't import it.

import ./bidbatch { Batch, BuildError, Builder }

// Every field reads exactly as it was supplied, whether it's absent, empty or any other bytes.
pub fn encode_all(field_count: u16, records: [List<[u8]?>], max_templates: u8) -> List<u8>
    fails BuildError {
  claim if succeeds {
    batch = Batch.open(result)
    batch.record_count == records.size and batch.field_count == field_count
  }

  claim if succeeds {
    every record, values in records {
      every field, value in values { Batch.open(result).get(record, field) == value }
    }
  }

  var builder = Builder.new(field_count)
  for added, values in records {
    invariant builder.record_count() == added and builder.field_count() == field_count
    invariant every record in 0..added {
      records[record].size == field_count
        and every field in 0..field_count { builder.value(record, field) == records[record][field] }
    }

    builder.add(values)
  }

  builder.encode(max_templates)
}

// Allowing templates never makes a batch too large to encode, and it's at least a byte smaller for
// each one that it has.
pub proof fn templates_never_cost_space(builder: Builder, max_templates: u8) {
  claim if builder.encode(0) returns _ { not (builder.encode(max_templates) fails _) }
  claim if builder.encode(0) returns plain and builder.encode(max_templates) returns bytes {
    template_count = Batch.open(bytes).template_count
    template_count <= max_templates and bytes.size <= plain.size - template_count
  }
}
