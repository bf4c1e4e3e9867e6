# Notes

## Open questions
- Must every template in the finished batch be needed, or only make it smaller when it's added? Here it's the second, and the encoder then drops the needless ones that it finds. In made-up batches of up to 300 requests, one in six of those with templates kept one that a finer split of its records would make needless. That typically cost 0.4% of the batch, and at most 7%. For example, if a8 is eight bytes of "a" and 36 more fields are absent, `a8 a50 b15 c3 | a50 a50 c3 c3 | a50 b30 c3 c3 | a50 b30 c3 c50` takes 513 bytes with two templates, where the second alone could do it in 500. Trying more splits would find more of these and change the bytes, but finding all is a set cover problem.
- May templates be added together, if they only pay as a group? SPEC.md has each pay for itself, so the first bears the whole cost of a table that the rest would share. With 256 fields, 96 requests that each have an id and one of 16 sites of 40 bytes get no template and take 5,801 bytes. With a template for each site they'd take 3,689.
- SPEC.md doesn't say what a field is. Here fields are numbered from 0, and each is a string of bytes or is absent. The exchange and its bidders agree on what the numbers mean, and a batch carries no names or types.
- SPEC.md doesn't say how many templates are "a few". The default is at most 16, and a caller may allow from 0 to 255.

## Rules that must always hold
1. Every field reads exactly as I supplied it. An absent field stays absent even if its template has a value, and an empty value isn't an absent one.
2. I can read any field in a fixed number of steps, without expanding or copying the batch.
3. A template never refers to another template.
4. A template is added only when it makes the whole batch smaller, counting its own bytes and tables. So templates never cost me space.
5. A record stores only the fields that differ from its template, and records that override the same fields share one offset table.
6. No batch, however damaged, can crash my bidder.

## Other rules
- A template that only breaks even is dropped, just as it wouldn't be added.
- The same records, with the same limit on templates, always encode to the same bytes.
- Encoding leaves the builder as it was, so more records can be added and the whole batch encoded again.
