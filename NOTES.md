# Notes

## Rules that must always hold
1. Every field reads exactly as I supplied it, shared or not, and whichever records I name. An absent field stays absent even if its template has a value, and an empty value isn't an absent one.
2. I can read any field in a fixed number of steps, without expanding or copying the batch. Opening looks only at the header.
3. A template never refers to another template, and a shared value never refers to another value.
4. Templates never cost me space, even ones that I name. One is added only when it makes the whole batch smaller by itself, counting its own bytes and tables, and any sharing. It's dropped if it's later found to break even or worse. Where counting sharing ends in a larger batch than with sharing off, that batch's templates are used instead. Each of those paid by itself without sharing, and any that's found not to pay with it is dropped.
5. A record stores only the fields that differ from its template, and records that override the same fields share one offset table, whichever of their values are shared.
6. No batch, however damaged, can crash my bidder.
7. With sharing on, no value of 32 bytes or more is stored twice.
8. With the same limit and the same named records, turning sharing on never makes my batch larger, and never makes encoding refuse it.
9. A bidder that hasn't upgraded never reads a wrong value. A batch that shares nothing is in the first format, and one that shares anything is refused on opening by a release that only knows that format.
10. However many records I name, my batch has no more templates than my limit.

## Other rules
- If sharing falls back on the templates found with it off, as in rule 4, and drops a named one, then the names that are waiting for its place are those that were still waiting with sharing off.
- A named number that isn't a record, such as a negative one, is reported even if the batch is also too large.
- A batch that's too large is refused when it's encoded, and not as records are added. The limit applies to the finished bytes.
