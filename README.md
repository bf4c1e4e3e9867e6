# bidbatch
A Stet package that lays out a batch of similar bid requests as a few shared templates and each record's overrides. A bidder reads any field straight from the bytes, without expanding the batch.

## Using it
Add it to a program with `stet add PATH/TO/THIS/FOLDER ads/bidbatch`.

```stet
import ads/bidbatch { Batch, Builder }

fn main() {
  // The exchange: each record has an id, a site and perhaps a deal.
  var builder = Builder.new(3)
  builder.add(["r1", "https://news.example/sport", "spring-sale"])
  builder.add(["r2", "https://news.example/sport", "spring-sale"])
  builder.add(["r3", "https://news.example/sport", none])
  bytes = builder.encode()

  // A bidder.
  batch = Batch.open(bytes)
  if batch.get(2, 1) is some(site) { Console.print(site.utf8_lossy()) }
  if batch.get(2, 2) is none { Console.print("no deal") }
}
```

Records and fields are numbered from 0. A value is any bytes, or `none` if it's absent, which isn't the same as empty. demo/main.stet gives its fields names. Build it with `stet build demo/main.stet -o tmp/demo`, and run `tmp/demo`.

| Call | What it does |
|-|-|
| `Builder.new(field_count)` | Starts a batch whose records each have that many fields, up to 65,535. |
| `builder.add(values)` | Copies in a record. It fails if the record has the wrong number of fields, or a value that no batch could hold. |
| `builder.encode(max_templates: 16)` | Picks templates, up to 255 if you allow it, and returns the bytes. It fails if they'd take 2 GiB or more. |
| `Batch.open(bytes)` | Checks the header and borrows the bytes. It fails if they aren't one whole batch. |
| `batch.get(record, field)` | Returns a slice of the bytes, or `none`. It fails if there's no such record or field, or it meets an impossible offset. |
| `batch.record_count` | How many records there are. There are also `field_count`, `template_count` and `table_count`. |

There's no checksum, so damage in transit can give wrong values.

## How it works
A record stores only the fields that differ from its template, and an offset table says which of its slots each is in. Lengths and absence are in the slots, so all records that override the same fields share one table. A read looks in the record's table, and then at most in its template's. src/format.stet describes the bytes.

The encoder proposes a template from a sample, works out the exact size of the whole batch with it, and keeps it only if that's smaller. At the end it drops any that later ones have made needless. This is a greedy search, so it may not find the smallest layout.

A table takes a byte for each field, or two if there are over 255. So very wide records that each override different fields gain little.

## Size and speed
test/bench.stet makes up requests of 40 fields from 24 sites. These are rough figures from one core of a Xeon server. In the largest batch, cache misses dominate.

| Records in a batch | Bytes a record | With no templates | Add and encode a record | Read a random field |
|-:|-:|-:|-:|-:|
| 100 | 286 | 698 | 3.5 µs | 10 ns |
| 1,000 | 225 | 681 | 1.4 µs | 11 ns |
| 100,000 | 201 | 678 | 4 µs | 30 to 60 ns |

## What's proved
- Whatever the bytes, `open` and `get` finish, and never panic or allocate.
- Each template that's added makes the batch's planned size smaller, no more are added than you allow, and dropping one never makes it larger.
- The slot width that's worked out for a row's size can hold every offset in it.
- A record that's refused leaves the builder as it was, and `encode` never loops forever.

## What's checked or only tested
- Every `encode` checks that the bytes it wrote are exactly the planned size, and panics if they aren't.
- That every field reads as supplied is only tested, on generated batches, at each width of slot and table, and on the largest batch. So is which inputs are refused.
- The tests have a second, plain reader that accounts for every byte. It checks that rows store only what differs, that no two tables are for the same fields, and that every template is in use and is a whole record.
- Two rules follow from the design, and have no proof. A template's entry has no room to name another template, and `get` has no loop or recursion, so its steps are fixed.
