// The rules that span several calls, stated as a user of the package would make them. This file is
// only here for its proofs, and users can't import it.

import ./bidbatch { Batch, BuildError, Builder }

// Every field reads exactly as it was supplied, whether it's absent, empty or any other bytes,
// whether or not it's shared, and whichever records are named.
pub fn encode_all(
  field_count: u16,
  records: [List<[u8]?>],
  max_templates: u8,
  share_values: Bool,
  named: [Int],
) -> List<u8> fails BuildError {
  claim if succeeds {
    batch = Batch.open(result)
    batch.record_count == records.size and batch.field_count == field_count
  }

  claim if succeeds {
    every record, values in records {
      every field, value in values { Batch.open(result).get(record, field) == value }
    }
  }

  var builder = Builder.new(field_count)
  for added, values in records {
    invariant builder.record_count() == added and builder.field_count() == field_count
    invariant every record in 0..added {
      records[record].size == field_count
        and every field in 0..field_count { builder.value(record, field) == records[record][field] }
    }

    builder.add(values)
  }

  builder.encode(max_templates, share_values, named)
}

// However many records are named, a bidder finds no more templates than the limit.
pub proof fn templates_stay_within_limit(
  builder: Builder,
  max_templates: u8,
  share_values: Bool,
  named: [Int],
) {
  claim if builder.encode(max_templates, share_values, named) returns bytes {
    Batch.open(bytes).template_count <= max_templates
  }
}

// Allowing templates never makes a batch too large to encode, and it's at least a byte smaller for
// each one that it has, named or not.
pub proof fn templates_never_cost_space(builder: Builder, max_templates: u8, named: [Int]) {
  claim if builder.has_records(named) and builder.encode(0) returns _ {
    not (builder.encode(max_templates, false, named) fails _)
  }

  claim if builder.encode(0) returns plain
      and builder.encode(max_templates, false, named) returns bytes {
    template_count = Batch.open(bytes).template_count
    template_count <= max_templates and bytes.size <= plain.size - template_count
  }
}

// With sharing on, a batch that has templates is still smaller than one that isn't allowed any.
pub proof fn templates_pay_with_sharing(builder: Builder, max_templates: u8, named: [Int]) {
  claim if builder.has_records(named) and builder.encode(0, true) returns _ {
    not (builder.encode(max_templates, true, named) fails _)
  }

  claim if builder.encode(0, true) returns plain
      and builder.encode(max_templates, true, named) returns bytes {
    Batch.open(bytes).template_count == 0 or bytes.size < plain.size
  }
}

// Turning sharing on never makes a batch larger, and never makes encoding refuse it.
pub proof fn sharing_never_costs_space(builder: Builder, max_templates: u8, named: [Int]) {
  claim if builder.encode(max_templates, false, named) returns _ {
    not (builder.encode(max_templates, true, named) fails _)
  }

  claim if builder.encode(max_templates, false, named) returns off
      and builder.encode(max_templates, true, named) returns on {
    on.size <= off.size
  }
}

// Releases from before sharing open only what starts with "BID1". A batch does just if it shares
// nothing, as it always does with sharing off.
pub proof fn old_bidders_see_no_references(
  builder: Builder,
  max_templates: u8,
  share_values: Bool,
  named: [Int],
) {
  claim if builder.encode(max_templates, share_values, named) returns bytes {
    shares_nothing = Batch.open(bytes).shared_value_count == 0
    bytes.starts_with("BID1") == shares_nothing and (share_values or shares_nothing)
  }
}
