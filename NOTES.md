# Notes

## Open questions
- Should a place be filled again when one of the search's own templates is dropped? The ticket only asks that for named ones, so here it isn't. Doing it made batches under 1% smaller on average, and took one of README.md's past 1.5 times as long to encode.

## Rules that must always hold
1. Every field reads exactly as I supplied it, shared or not, and whichever records I name. An absent field stays absent even if its template has a value, and an empty value isn't an absent one.
2. I can read any field in a fixed number of steps, without expanding or copying the batch. Opening looks only at the header.
3. A template never refers to another template, and a shared value never refers to another value.
4. A template is added only when it makes the whole batch smaller by itself, counting its own bytes and tables, and any sharing. So templates never cost me space, even ones that I name.
5. A record stores only the fields that differ from its template, and records that override the same fields share one offset table, whichever of their values are shared.
6. No batch, however damaged, can crash my bidder.
7. With sharing on, no value of 32 bytes or more is stored twice.
8. With the same limit and the same named records, turning sharing on never makes my batch larger, and never makes encoding refuse it.
9. A bidder that hasn't upgraded never reads a wrong value. A batch that shares nothing is in the first format, and one that shares anything is refused on opening by a release that only knows that format.
10. However many records I name, my batch has no more templates than my limit.

## Other rules
- A template that only breaks even is dropped, just as it wouldn't be added.
- If the search that counts sharing ends larger than the batch with sharing off, that batch's templates are used instead. Each of those paid by itself without sharing, and any that's found not to pay with it is dropped. If that one was named, its place goes to the names that were still waiting with sharing off, and then to the search.
- A named record is tried once, where it first appears in the list. It gets no second turn if it's repeated, or if a place comes free, though the search may still pick it.
- A named number that isn't a record, such as a negative one, is reported even if the batch is also too large.
- The same records, with the same options, always encode to the same bytes.
- Encoding leaves the builder as it was, so more records can be added and the whole batch encoded again.
- A batch that's too large is refused when it's encoded, and not as records are added. The limit applies to the finished bytes.
