# Reviews

## 2027-01-08, at 5a77172
One bug, which costs space. I found no wrong value, panic or broken limit.

### What I tried
- A caller added with `stet add`, whose bytes a separate reader and size model checked: 500,000 small drawn batches (0 to 256 fields, many ties, repeated names, limits of 0 to 255, sharing off and on). I also compared sizes with and without names on 2,800 batches of made-up requests.
- 65,535 fields, a million records with no fields, a million repeats of one name, 255 names that each make the last one needless, and records that only fit in 2 GiB with the right template.
- Names and reads from the least Int to the greatest, README.md's example of naming, a batch as a value in another, a batch twice over, and every cut and flipped bit of one batch.

Below, pad and "a200" are as in TICKET.md, and sharing is off unless it says otherwise.

### Bug: a named record that would pay gets no template
**Input.** There are 190 records of 100 fields. Field 0 is pad(i, "0", 8), and any field that isn't listed is absent.
- Records 0 to 9 are one site. Field 1 is a200, and field 2, the device, is u60.
- Records 10 to 189 are pairs, each with an optional field of its own: field i / 2, rounded down, is "1". Field 2 is u60 if i is even, and otherwise pad(i, "d", 60).

Call `encode(templates_from: [0])`.

**Right answer.** Record 0 becomes a template. With records 0 to 9 on it and the rest on none, the batch takes 24,543 bytes, which is 8% less. The ticket's rule 1 gives names first call on the places, NOTES.md only excuses one that doesn't make the batch smaller, and the comment on `encode` says that each "takes a place if it makes the batch smaller". Rule 3 lets the encoder decide who uses the template, but not that there is none.

**What it did.** It returned 26,719 bytes with no template and no error, as with a limit of 0. So did limits of 1 and 255, and naming all of 0 to 9. If the even records from 10 on have pad(i, "d", 60) too, the same call gives the template and 24,543 bytes. So the site loses its template because other requests have its device.

The search misses this site too, with an empty list. It's rare in made-up requests: I tried three names in each of the 2,800 batches, and saw it twice, both with sharing on and for under 1%.

### For the owner to decide
README.md or NOTES.md names each of these gaps, apart from the last.
1. **Should a dropped name's place be filled again?** Take the record (a30, d30), and then (a30, b30), (c30, d30), (e30, f30) ten times over. With a limit of 3, naming (0, 1, 2, 3) gives 2 templates and 1,128 bytes, and record 3 gets none. An empty list gives 3 and 858. In made-up requests, naming each site's first one sometimes left 5 to 7 of the 16 places empty.
2. **Should `encode` fall back on an empty list when names do harm?** Naming each site's first request, as README.md's example does, made some batches 30 to 40% larger. And take 258 records of an id and a value, which is x100 in the first two and the same 8 MiB in the rest. With a limit of 1, an empty list gives 8.4 MB, and naming (0) is refused as too large.
3. **Should there be a limit on names that don't pay?** Naming all of 50,000 requests from 5 sites took 19 s, against 0.012 s with no names, for the same size. That's within the ticket's one trial a name.
4. **Does a batch need a checksum?** Of the 6,064 one-bit flips of a 758-byte batch, 2,704 gave a wrong value and no error.
5. **Is a needless template acceptable with sharing on?** About 1 small drawn batch in 3,000 kept one whose records could all have gone to one other template, or to none, at no cost. The worst took 483 bytes where 457 would do.
6. **May a template have no users?** Take 3 records of 255 fields. The first has v5 in field 0, and the second w1. The third has v5 in fields 1 to 12, x68 in 13, and empty values in 14 to 213. With sharing on and a limit of 1, naming (0) gives a template that no record uses. It does pay (922 bytes against 1,121), so I don't count it as a bug, but README.md said that there are no unused templates.
