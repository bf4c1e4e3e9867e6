# Notes

## Open questions
- SPEC.md doesn't say what a field is. Here fields are numbered from 0, and each is a string of bytes or is absent. The exchange and its bidders agree on what the numbers mean, and a batch carries no names or types.
- SPEC.md doesn't say how many templates are "a few". The default is at most 16, and a caller may allow from 0 to 255.

## Rules that must always hold
1. Every field reads exactly as I supplied it. An absent field stays absent even if its template has a value, and an empty value isn't an absent one.
2. I can read any field in a fixed number of steps, without expanding or copying the batch.
3. A template never refers to another template.
4. A template is added only when it makes the whole batch smaller, counting its own bytes and tables. So templates never cost me space.
5. A record stores only the fields that differ from its template, and records that override the same fields share one offset table.
6. No batch, however damaged, can crash my bidder.

## Other rules
- A template that only breaks even is dropped, just as it wouldn't be added.
- The same records, with the same limit on templates, always encode to the same bytes.
- Encoding leaves the builder as it was, so more records can be added and the whole batch encoded again.
