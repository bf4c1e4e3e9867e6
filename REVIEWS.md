# Reviews

## 2027-01-08, second review, at 1ea1f1a
Two bugs, both in the search with an empty list, and both cost space. I found no wrong value, panic or broken limit. The code hasn't changed since the review below, so its bug and its six questions are still open.

### What I tried
That review was mostly of names and small batches, so I looked at the search, older releases and other targets.
- 1,200 made-up batches (20 to 2,000 requests, 10 to 400 fields, 1 to 50 sites, with flags and optional fields), at limits of 0 to 17 and 255, with sharing off and on, and shuffled. Every field read back.
- The same batches on the releases from before naming (a56ad91) and before sharing (e948605), with the options that each has. The bytes were the same. The second of those refused each of 47 batches that share values, and opened the 13 that don't. On one large batch, an empty list was about as fast as before naming.
- Times on 160 batches of up to 20,000 requests, and peak memory on six of the slowest. Also values that drift through a batch, and 500,000 values that differ in only a few bytes.
- JavaScript and Wasm, which gave the native bytes for ten batches and passed tests/naming.tests. Also `stet release`, the demo, six tasks encoding one builder, and adding a batch's own values to a copy of its builder.

Below, pad and "s60" are as in TICKET.md, and sharing is off unless it says otherwise. "The flags" are fields 2 to 21, where field 2 + j is bit j of i, as "0" or "1". Any field that isn't listed is absent.

README.md allows that the search "may not find the smallest layout", and that it can miss small sites. I count these two as bugs because each misses half of the requests or more, which is the case that SPEC.md is for, and each template that's missed would pay by itself.

### Bug 1: a batch from one site stores that site in 9 of 10 records
**Input.** There are 1,000 records of 100 fields. Field 0 is pad(i, "0", 8), and field 1 is s60 in them all. Each has the flags, unless i is a multiple of 10. Call `encode()`.

**Right answer.** About 55,459 bytes, with the records on one template that has no flags. SPEC.md says that the package picks a few templates "and stores only the differing fields for the others". Naming any of the 100 records without flags gives that size.

**What it did.** It returned 112,228 bytes, twice as many, with one template and 900 copies of s60. With no templates the batch takes 116,219. Limits of 1 and 255 gave the same.
- With 300 fields and s400, it returned 439,400 bytes, where naming (0) gives 57,643. That's 7.6 times as many.
- With sharing on, the first input gets no template and takes 60,287 bytes, where naming (0) gives 55,415.
- With random flags and shuffled records, the first input came out twice too large in 12 of 20 batches. With 10,000 records and 30 flags, all 20 used up the 16 places and were 1.8 times too large.
- If one record in 5 has no flags, it finds the template.

### Bug 2: four busy sites leave all the others without templates
**Input.** There are 3,200 records of 100 fields. Field 0 is pad(i, "0", 8), and field 1 is pad(site, "s", 60). Call `encode()`.
- In records 0 to 1,599, the site is i / 400, rounded down, and each has the flags.
- In the rest, the site is 4 + (i - 1,600) / 100, rounded down. So these are 16 sites of 100 requests, which differ only in their ids.

**Right answer.** About 224,959 bytes, with a template for each of the 16 sites, as naming their first records gives. Encoded by themselves, those 1,600 records get all 16. tests/templates.tests has the rule that "a family whose tables cost too much doesn't hide one that pays", but tries only one such family.

**What it did.** It returned 320,219 bytes with no template, 42% more, and the same with a limit of 255.
- If only three of the busy sites have flags, it fills all 16 places.
- With 30 random flags and shuffled records, 16 of 20 batches got no template. With three busy sites, all 20 got 16.
- It isn't only small sites: with 2,000 requests from each busy site and 1,000 from each other, there's still no template (2,240,219 bytes against 1,266,559).

### For the owner to decide
These follow on from the six below.

7. **Is sharing still acceptable at 15 times as long?** The ticket accepts 8, and README.md gives that as the most that was measured. With a limit of 255, one made-up batch of 3,000 requests took 0.014 s with sharing off and 0.22 s with it on, which found 84 templates against 14. With a limit of 16, the most I saw was 6 times.
8. **May a higher limit give a larger batch?** Nothing promises otherwise. It happened somewhere between limits of 0 and 17 in 101 of 2,400 runs, by up to 9%, and the worst had sharing on. One batch of 5 sites took 24,394 bytes with a limit of 5 and 26,636 with the default of 16, with 5 templates each time.
9. **Does this change the answer to question 2?** Names can do far more harm than the 40% given there. Take 20,000 records of 100 fields, where field 0 is pad(i, "0", 8), and each other field f is pad((i + 5f) / 500, "v", 17), rounded down, and then pad(f, "0", 3). With a limit of 255, an empty list gives 2.9 MB, and naming every 40th record gives 22.3 MB.

## 2027-01-08, at 5a77172
One bug, which costs space. I found no wrong value, panic or broken limit.

### What I tried
- A caller added with `stet add`, whose bytes a separate reader and size model checked: 500,000 small drawn batches (0 to 256 fields, many ties, repeated names, limits of 0 to 255, sharing off and on). I also compared sizes with and without names on 2,800 batches of made-up requests.
- 65,535 fields, a million records with no fields, a million repeats of one name, 255 names that each make the last one needless, and records that only fit in 2 GiB with the right template.
- Names and reads from the least Int to the greatest, README.md's example of naming, a batch as a value in another, a batch twice over, and every cut and flipped bit of one batch.

Below, pad and "a200" are as in TICKET.md, and sharing is off unless it says otherwise.

### Bug: a named record that would pay gets no template
**Input.** There are 190 records of 100 fields. Field 0 is pad(i, "0", 8), and any field that isn't listed is absent.
- Records 0 to 9 are one site. Field 1 is a200, and field 2, the device, is u60.
- Records 10 to 189 are pairs, each with an optional field of its own: field i / 2, rounded down, is "1". Field 2 is u60 if i is even, and otherwise pad(i, "d", 60).

Call `encode(templates_from: [0])`.

**Right answer.** Record 0 becomes a template. With records 0 to 9 on it and the rest on none, the batch takes 24,543 bytes, which is 8% less. The ticket's rule 1 gives names first call on the places, NOTES.md only excuses one that doesn't make the batch smaller, and the comment on `encode` says that each "takes a place if it makes the batch smaller". Rule 3 lets the encoder decide who uses the template, but not that there is none.

**What it did.** It returned 26,719 bytes with no template and no error, as with a limit of 0. So did limits of 1 and 255, and naming all of 0 to 9. If the even records from 10 on have pad(i, "d", 60) too, the same call gives the template and 24,543 bytes. So the site loses its template because other requests have its device.

The search misses this site too, with an empty list. It's rare in made-up requests: I tried three names in each of the 2,800 batches, and saw it twice, both with sharing on and for under 1%.

### For the owner to decide
README.md or NOTES.md names each of these gaps, apart from the last.
1. **Should a dropped name's place be filled again?** Take the record (a30, d30), and then (a30, b30), (c30, d30), (e30, f30) ten times over. With a limit of 3, naming (0, 1, 2, 3) gives 2 templates and 1,128 bytes, and record 3 gets none. An empty list gives 3 and 858. In made-up requests, naming each site's first one sometimes left 5 to 7 of the 16 places empty.
2. **Should `encode` fall back on an empty list when names do harm?** Naming each site's first request, as README.md's example does, made some batches 30 to 40% larger. And take 258 records of an id and a value, which is x100 in the first two and the same 8 MiB in the rest. With a limit of 1, an empty list gives 8.4 MB, and naming (0) is refused as too large.
3. **Should there be a limit on names that don't pay?** Naming all of 50,000 requests from 5 sites took 19 s, against 0.012 s with no names, for the same size. That's within the ticket's one trial a name.
4. **Does a batch need a checksum?** Of the 6,064 one-bit flips of a 758-byte batch, 2,704 gave a wrong value and no error.
5. **Is a needless template acceptable with sharing on?** About 1 small drawn batch in 3,000 kept one whose records could all have gone to one other template, or to none, at no cost. The worst took 483 bytes where 457 would do.
6. **May a template have no users?** Take 3 records of 255 fields. The first has v5 in field 0, and the second w1. The third has v5 in fields 1 to 12, x68 in 13, and empty values in 14 to 213. With sharing on and a limit of 1, naming (0) gives a template that no record uses. It does pay (922 bytes against 1,121), so I don't count it as a bug, but README.md said that there are no unused templates.
