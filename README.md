# bidbatch
bidbatch is a Stet package for an advertising exchange that sends batches of bid requests to its bidders. Most requests repeat the same site, format and rules, so the package stores those once. A bidder reads any field straight from the bytes, in a fixed number of steps and without expanding the batch.

Each request is a *record*, and all the records of a batch have the same fields. A *template* is a whole copy of one record. The encoder picks a few, and a record that uses one stores only the fields in which it differs, which are its *overrides*. Any other record stores all its values. An *offset table*, or just a table, says which fields a record stores and where to look for each. Records that override the same fields share one table.

It's proved that every field reads back exactly as it was supplied, and that reading never crashes, however damaged the batch is. That the encoder finds good templates is only tested. [What's proved](#whats-proved) and [What's only tested](#whats-only-tested) have the full lists.

## Encoding and reading a batch
Add the package to a program with `stet add PATH/TO/THIS/FOLDER ads/bidbatch`.

```stet
import ads/bidbatch { Batch, Builder }

fn main() {
  // The exchange: each record has an id, a site and perhaps a deal.
  var builder = Builder.new(3)
  builder.add(["r1", "https://news.example/sport", "spring-sale"])
  builder.add(["r2", "https://news.example/sport", "spring-sale"])
  builder.add(["r3", "https://news.example/sport", none])
  bytes = builder.encode()

  // A bidder.
  batch = Batch.open(bytes)
  Console.print("{batch.record_count} records, {batch.template_count} template, {bytes.size} bytes")
  if batch.get(2, 1) is some(site) { Console.print(site.utf8_lossy()) }
  if batch.get(2, 2) is none { Console.print("no deal") }
}
```

That program prints:

```text
3 records, 1 template, 119 bytes
https://news.example/sport
no deal
```

Records and fields are numbered from 0. A value is any bytes, or `none` if it's absent, which isn't the same as empty.

**A batch holds no field names, so the exchange and its bidders must agree on the order of the fields.** demo/main.stet does that with one type that both sides use. Build it with `stet build demo/main.stet -o tmp/demo`, and run `tmp/demo`.

| Call | What it does |
|-|-|
| `Builder.new(field_count)` | It starts a batch whose records each have that many fields, up to 65,535. |
| `builder.add(values)` | It copies in a record. It fails if the record has the wrong number of fields, or a value of 2 GiB or more, or if the builder already holds 2^31 different values of over 4 bytes. |
| `builder.encode(max_templates: 16, share_values: false, templates_from: [])` | It picks templates, up to 255 if you allow it, starting from any records that you name. It stores repeated values once if you ask, and returns the bytes. It fails if a named number isn't a record, or if the bytes would take 2 GiB or more. |
| `Batch.open(bytes)` | It checks the header and borrows the bytes. It fails if they aren't one whole batch. |
| `batch.get(record, field)` | It returns a slice of the bytes, or `none`. It fails if there's no such record or field, or it meets an impossible offset. |
| `batch.record_count` | It says how many records there are. There are also `field_count`, `template_count`, `table_count` and `shared_value_count`. |

You can add more records after encoding, and encode them all again. The same records and options always give the same bytes.

There's no checksum, so damage in transit can give wrong values with no error.

## Sharing values
A record has one template, so a device or a page that varies apart from its site is stored again and again. With `builder.encode(share_values: true)`, the batch keeps such a value once, and each record or template that would store it has a reference of 4 bytes. Values match when they're equal byte for byte, in any fields. The batch is never larger than with sharing off.

Bidders use the same calls, but **upgrade them first.** A release from before sharing refuses to open a batch that shares anything, with `not_a_batch`. A batch that shares nothing is in the old format, and its `shared_value_count` is 0.

A value of s bytes, of which the batch would otherwise store n copies, is shared if (n - 1) × s > 4 × n + 8. That's when it saves bytes by itself, after paying for its references, 4 bytes for its size, and 4 for the longer header. A value in a template is one copy, however many records use that template.

| A value's bytes | 0 to 4 | 5 | 6 | 7 | 8 | 9 or 10 | 11 to 16 | 17 or more |
|-|-:|-:|-:|-:|-:|-:|-:|-:|
| Copies that it takes to be shared | never | 14 | 8 | 6 | 5 | 4 | 3 | 2 |

## Naming records
The *limit*, `max_templates`, is how many templates a batch has room for, and the room for one is a *place*. The encoder fills the places by a *search*, which looks at samples of the records, and so can miss small sites in a busy batch. If you know where those are, you can *name* a record from each, by listing its number in `templates_from`.

Naming each site's first request suits a batch that has a place for every site with repeated requests. **With more such sites than places, it can do harm,** because the places go to the sites that come first, and not to those that save most. With 50 or 300 sites, a limit of 16 and sharing off, it made batches 7 to 11% larger than an empty list did. In that case, leave the list empty, raise the limit, or name only the busiest sites.

This function names each site's first request:

```stet
import ads/bidbatch { Builder }

data Request { id: Text, site: Text, rules: Text }

fn encode_requests(requests: [Request]) -> List<u8> {
  var builder = Builder.new(3), sites = Set<Text>(), firsts = List<Int>()
  for record, request in requests {
    builder.add([request.id.bytes, request.site.bytes, request.rules.bytes])
    if sites.add(request.site) { firsts.push(record) }
  }

  builder.encode(templates_from: firsts)
}
```

- Names take the places that `max_templates` allows, in the order given. Once those are full, the rest of the list waits. The search goes on in any places that are left.
- **A name only takes a place if its template makes the batch smaller,** counting sharing if it's on. A site with one request usually doesn't.
- With sharing off, a name always takes a free place if the batch would be smaller with just that record and any one group on its template. A group is all the records that differ from it in exactly the same fields.
- A named template is dropped if later ones make it needless. Its place is then offered to the names that are waiting, in order, and then to the search. A name that has been tried gets no second turn, though the search may still pick its record.
- Any record may use a named template, and the encoder decides which do.
- A repeated number counts once, where it first appears.
- The first number that isn't a record fails with `no_such_record(number)`, wherever it is in the list, and even with a limit of 0.

The list applies to that one call, with sharing on or off, and bidders need no upgrade for it.

Put the sites that matter most first. A name keeps its place even from a better template, so **a poor list can make a batch several times larger than an empty one,** or too large to encode. Encoding doesn't fall back on an empty list.

Each name that's tried takes about one pass over the records, whether or not it pays, and however many there are. With 100,000 records of two fields, that was 0.6 ms, or 2 ms with sharing on. So in a large batch, leave out the sites that have just one request.

## What's proved
The claims are in proved.stet, bidbatch.stet, src/reader.stet and src/writer.stet. src/layout.stet says what a batch's bytes mean.

The proofs about `add` and `encode` only cover calls that don't panic. Writing the bytes is proved never to panic. Adding records and choosing templates and shared values aren't: their indexes, sums and sizes are checked at run time. Nothing covers running out of memory.

These hold for every batch that `encode` returns, with sharing on or off, and whichever records you name:
- It opens, and `get` returns every field exactly as it was given to `add`, whether absent, empty or anything else.
- A record stores exactly the fields that differ from its template, and records that override the same fields have the same offset table.
- It has no more templates than you allow. With n of them, it's at least n bytes smaller than the same records encoded with none and with sharing off.
- It starts with the old format's "BID1" exactly when it shares nothing, and with sharing off it shares nothing.

These also hold with sharing on:
- No value of 32 bytes or more is stored twice. Wherever records or templates have equal ones, they're the same bytes of the batch.
- The batch is never larger than with sharing off and the same limit and names, and is never refused if that one isn't.
- If it has templates, it's smaller than with sharing on and none allowed.

These hold for reading, whatever the bytes are:
- `open` and `get` finish, and never panic or allocate.
- They fail just when the header is wrong, there's no such record or field, or an offset that they need is impossible. Other damage isn't noticed.
- `get` returns the record's own value or its template's, and follows at most one reference. So a template can't refer to another template, nor a shared value to another value.

These hold for building:
- `add` refuses a record in just the cases given under "Encoding and reading a batch", and then leaves the builder as it was.
- The writer makes exactly as many bytes as were worked out when the templates were chosen.
- `encode` fails with `no_such_record` exactly when a named number isn't a record, and gives the first such number.
- `encode` never loops forever. If every name is a record, it never refuses records that would take under 2 GiB with no templates, counting sharing if it's on.
- A batch is never larger than if each record was stored whole, with a table of its own.

## What's only tested
- A read takes a fixed number of steps. Three tests would run out of steps if it walked over the records, the fields or the shared values. Another checks that the reader's source has no loop, and makes only calls from a short list.
- Each template pays for itself. A plain model works out the batch's size without it, in the ways that "How it works" lists. With sharing on, it tries just the first of those.
- Values of under 32 bytes are shared just as "Sharing values" says, and a value with only one copy is never shared.
- The search finds templates, and good ones. An encoder that never added one would pass the proofs. On drawn mixes of sites with varying flags, a test compares the search with naming each site.
- Names take the places in order and ahead of the search, a repeat counts once, one that doesn't pay takes no place, and a dropped one's place is offered again. An encoder that only checked the list's numbers would pass the proofs.
- With sharing off, a name gets a free place if it would pay with any one group. The plain model tries every group.
- Each name takes about one pass, and memory doesn't pile up with names that don't pay. test/many_names.stet names most records of a batch, and 150 records that each make the last one needless.
- Encoding's time grows no faster than the number of templates, and its memory stays within a few times the records' size. test/scaling.stet checks batches of many shapes, and on four that sharing takes under 20 times as long.
- Records that only fit in 2 GiB with templates get encoded, so long as the search finds those templates.
- A batch has no unused tables, templates, shared values or bytes, templates share tables too, and each template is one of the records. A second, plain reader checks these. With sharing on, a template that no record uses can stay, in the rare case that it still makes the batch smaller.
- The default limit is 16 templates, the same records and options give the same bytes, and the other refusals each give the right error.

## How it works
What a record or a template stores is its *row*. A row has the values, and a *slot* for each that says where it ends or that it's absent. The row's offset table says which slot belongs to which field. It holds no lengths, which is why all records that override the same fields can share it. A read looks in the record's table, and then at most in its template's, and follows at most one reference. src/format.stet describes the bytes.

The encoder tries the named records as templates, and then ones that the search proposes from a sample, by what they seem to save in rows and cost in tables. For each, it works out the exact size of the whole batch with it, and keeps it only if that's smaller. At the end it tries the batch without each template: its records each take whichever other gives the smallest row, or all go to one other template, or to none. It drops the template if the batch is no larger, and goes on until none can be dropped. If it dropped a named one, it fills the places again, and so on.

With sharing on, each trial's size counts the values that it would share, so a template has to beat sharing alone. Which records to move is then only estimated. The encoder also chooses templates with sharing off, from the same names. If that batch is smaller, it takes those templates instead, shares values among their rows, and drops the templates that no longer pay.

A table takes a byte for each field, or two if there are over 255. So very wide records that each override different fields gain little.

## What the search can miss
The search adds one template at a time, so it may not find the smallest layout. Each round samples about 32 records, or the square root of their number if that's more, and it stops after four rounds in a row that add nothing. It has these limits, which naming records can get round:
- **It can miss a small site.** It needs two of a site's requests in one sample, and usually three if sites with varying flags are using up the rounds. Beside many such sites, it has missed one with a tenth of the requests.
- **It can miss a rare request that would make the best template.** Where flags vary, that's often one with no flags, since all the others then share a table. In 1,000 requests from one site, it was found in all of 100 batches if one request in 10 had no flags, and in over 90 if one in 50 had none. It's missed more often among other sites with flags. A poorer template may then take the place, and the batch can be several times too large.
- **It can miss tables that are shared too thinly to show in a sample.** It then prefers a template that needs fewer tables, even if that saves less. That has cost up to 10% with 100,000 requests, and 50% in a batch of 2 million with 20 random flags.
- **It doesn't fill a place that one of its own templates leaves.** Places are only filled again when a named template is dropped.

The encoder has other limits too:
- A higher limit on templates can give a larger batch.
- It never adds templates that would only pay together, and may keep one that some other split of its records would make needless.
- With sharing on, a needless template can stay, as can one that pays although no record uses it.

## Size and speed
test/bench.stet makes up requests of 40 fields from 24 sites. These are rough figures from one core of a Xeon server. In the largest batch, cache misses dominate.

| Records in a batch | Bytes a record | With no templates | Add and encode a record | Read a random field |
|-:|-:|-:|-:|-:|
| 100 | 286 | 698 | 2.9 µs | 10 ns |
| 1,000 | 225 | 681 | 1.2 µs | 11 ns |
| 100,000 | 201 | 678 | 2.1 µs | 30 to 60 ns |

Encoding takes about one pass over the records for each template, and more when they need many tables. 100,000 requests of 100 fields, of which 20 vary at random, take 6 µs a record to encode with 16 templates, and 50 µs with 255. A builder holds 8 bytes for each field of each record, even an absent one.

The benchmark's mixed requests also have one of 300 pages, 100 devices and 50 cities, each drawn apart from the site. Each pair of figures is with sharing off, and then on, and the limit is 16 templates.

| Mixed records in a batch | Bytes a record | With no templates | Add and encode a record | Read a random field |
|-:|-:|-:|-:|-:|
| 100 | 377, 299 | 756, 422 | 3.0, 18 µs | 10, 11 ns |
| 1,000 | 309, 121 | 748, 237 | 1.2, 4.8 µs | 11, 13 ns |
| 100,000 | 295, 76 | 744, 193 | 1.8, 5.4 µs | 23, 24 ns |

Those times are the best of four runs. With sharing on, `encode` usually takes 3 to 7 times as long. It has taken 16 times as long, with a limit of 255, where it found many more templates. Peak memory, counting the builder, was at most 15% higher in two batches of 100,000.
