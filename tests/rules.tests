// The one list of the rules that hold for every batch, whatever its options.

import bidbatch { Batch }
import ./helpers { Record, builder_of, read_all }
import ./layout { expect_layout }

// A batch, and the first record that's equal to each of its templates.
pub data Encoded { bytes: List<u8>, sources: List<Int> }

// Encodes records, and checks every rule. Each template has to have a user, unless the test says
// exactly how many don't.
pub fn checked_encode(
  field_count: Size,
  records: [Record],
  max_templates: u8 = 16,
  share_values: Bool = false,
  named: [Int] = [],
  unused_templates: Size = 0,
) -> Encoded {
  builder = builder_of(field_count, records)
  bytes = builder.encode(max_templates, share_values, named)
  batch = Batch.open(bytes)
  expect read_all(bytes) == records

  templates = expect_layout(bytes, records, share_values, unused_templates)
  expect templates.size == batch.template_count and templates.size <= max_templates

  // Templates never cost space.
  expect bytes.size <= builder.encode(0).size - templates.size
  if templates.size > 0 { expect bytes.size < builder.encode(0, share_values).size }

  // Nor does sharing, and it does nothing unless it's asked for.
  off = builder.encode(max_templates, templates_from: named)
  expect bytes.size <= off.size and Batch.open(off).shared_value_count == 0

  // Releases from before sharing open only what starts like this.
  expect bytes.starts_with("BID1") == (batch.shared_value_count == 0)
  Encoded { bytes, sources: templates.filter_map(template => records.find(template)) }
}
