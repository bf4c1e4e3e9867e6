# bidbatch
A Stet package that lays out a batch of similar bid requests as a few shared templates and each record's overrides. A bidder reads any field straight from the bytes, without expanding the batch.

## Using it
Add it to a program with `stet add PATH/TO/THIS/FOLDER ads/bidbatch`.

```stet
import ads/bidbatch { Batch, Builder }

fn main() {
  // The exchange: each record has an id, a site and perhaps a deal.
  var builder = Builder.new(3)
  builder.add(["r1", "https://news.example/sport", "spring-sale"])
  builder.add(["r2", "https://news.example/sport", "spring-sale"])
  builder.add(["r3", "https://news.example/sport", none])
  bytes = builder.encode()

  // A bidder.
  batch = Batch.open(bytes)
  if batch.get(2, 1) is some(site) { Console.print(site.utf8_lossy()) }
  if batch.get(2, 2) is none { Console.print("no deal") }
}
```

Records and fields are numbered from 0. A value is any bytes, or `none` if it's absent, which isn't the same as empty. demo/main.stet gives its fields names. Build it with `stet build demo/main.stet -o tmp/demo`, and run `tmp/demo`.

| Call | What it does |
|-|-|
| `Builder.new(field_count)` | Starts a batch whose records each have that many fields, up to 65,535. |
| `builder.add(values)` | Copies in a record. It fails if the record has the wrong number of fields, or a value of 2 GiB or more, or if the builder already holds 2^31 different values of over 4 bytes. |
| `builder.encode(max_templates: 16)` | Picks templates, up to 255 if you allow it, and returns the bytes. It fails if they'd take 2 GiB or more. |
| `Batch.open(bytes)` | Checks the header and borrows the bytes. It fails if they aren't one whole batch. |
| `batch.get(record, field)` | Returns a slice of the bytes, or `none`. It fails if there's no such record or field, or it meets an impossible offset. |
| `batch.record_count` | How many records there are. There are also `field_count`, `template_count` and `table_count`. |

There's no checksum, so damage in transit can give wrong values.

## How it works
A record stores only the fields that differ from its template, and an offset table says which of its slots each is in. Lengths and absence are in the slots, so all records that override the same fields share one table. A read looks in the record's table, and then at most in its template's. src/format.stet describes the bytes.

The encoder proposes a template from a sample, works out the exact size of the whole batch with it, and keeps it only if that's smaller. At the end it tries the batch without each template: its records each take whichever other gives the smallest row, or all go to one other template, or to none. It drops the template if the batch is no larger, and goes on until none can be dropped. This is a greedy search, so it may not find the smallest layout, and may keep a template that some other split of its records would make needless.

A table takes a byte for each field, or two if there are over 255. So very wide records that each override different fields gain little.

## Size and speed
test/bench.stet makes up requests of 40 fields from 24 sites. These are rough figures from one core of a Xeon server. In the largest batch, cache misses dominate.

| Records in a batch | Bytes a record | With no templates | Add and encode a record | Read a random field |
|-:|-:|-:|-:|-:|
| 100 | 286 | 698 | 3.5 µs | 10 ns |
| 1,000 | 225 | 681 | 1.4 µs | 11 ns |
| 100,000 | 201 | 678 | 4 µs | 30 to 60 ns |

Encoding takes about one pass over the records for each template, and more when they need many tables. 100,000 requests of 100 fields, of which 20 vary at random, take 9 µs a record with 16 templates and 60 µs with 255. A builder holds 8 bytes for each field of each record, even an absent one.

## What's proved
The claims are in proved.stet, bidbatch.stet, src/reader.stet and src/writer.stet. src/layout.stet says what a batch's bytes mean.

Of every batch that `encode` returns:
- It opens, and `get` returns every field exactly as it was given to `add`, whether absent, empty or anything else.
- A record stores exactly the fields that differ from its template, and records that override the same fields have the same offset table.
- It has no more templates than you allow. With n of them, it's at least n bytes smaller than the same records encoded with none.

Of reading, whatever the bytes:
- `open` and `get` finish, and never panic or allocate.
- They succeed exactly when the parts that they need exist and are sound, and `get` returns what the format says. That's the record's own value or its template's own, so a template can't refer to another.

Of building:
- `add` refuses just the records that the table above lists, and then leaves the builder as it was.
- The writer makes exactly as many bytes as were worked out when the templates were chosen.
- `encode` never loops forever, and never refuses records that would take under 2 GiB with no templates. They then take no more than if each was stored whole with a table of its own.

The proofs about `add` and `encode` cover the calls that don't panic. Writing the bytes is proved never to panic, but adding records and choosing templates keep checks on their indexes, sums and sizes at run time. Nothing covers running out of memory.

## What's only tested
- That a read takes a fixed number of steps. Two tests would run out of steps if it walked over the records or the fields. Another checks that the reader's source has no loop, and makes only calls from a short list.
- That each template pays for itself. A plain model works out the batch's size without it, in the ways that "How it works" lists.
- That the search finds templates at all, and good ones. An encoder that never added one would pass the proofs.
- That encoding's time grows no faster than the number of templates, and that its memory stays within a few times the records' size. test/scaling.stet checks batches of many shapes.
- That records which only fit in 2 GiB with templates get encoded. That depends on the search finding them.
- That there are no unused tables, templates or bytes, that templates share tables too, and that each is one of the records. A second, plain reader checks these.
- The default limit of 16 templates, that the same records give the same bytes, and which error a refusal gives.
