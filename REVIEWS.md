# Reviews

## 2027-01-08, at aa38390

One small bug. With its files intact, the server gave no wrong answer and lost nothing.

### Bug: `/manual/about` describes a manual that `/manual` refuses

- **Input:** Upload a manual with `models=gone`. Delete its file in `DATA/blobs`, or cut five bytes off
  it, or change some of its bytes. Ask both routes for `model=gone&region=x`.
- **Right answer:** Both are refused. Rule 13 in NOTES.md, which is one of the ticket's "must hold", says
  that `/manual/about` describes the manual that `/manual` sends, or both are refused. NOTES.md also says
  that a manual whose file is missing or cut short gets 503.
- **What it did:** `/manual` got 503, and `/manual/about` got 200 with the title, filename, size and hash.
  It was the same after a restart. So a page would offer a download that can't be had.
  It takes damage on disk, and no damaged file was sent.

### For the owner to decide

These are written down, or follow from what is, but could hurt a user. I saw each of them.

1. **A name that's spelled a little differently gets the general manual, with no warning.** That happened
   to `S21+5G` with a bare plus, and to `TÜRKİYE` for `Türkiye`, both of which README.md names. It also
   happened to `X100 Pro` with two spaces, and to `KD-55` with a no-break hyphen or full-width letters,
   which it doesn't name. A no-break space inside a name gets 400.
2. **A wrong id in `replaces` deletes an unrelated manual for good.** Publishing a held `models=aa` with a
   `models=bb` manual as `replaces` got 204, and bb's customers then got 404. The two needn't share a
   device. Only the catalog guards against it, and only if a sold device would have no manual at all.
3. **A customer who can't see their version may get nothing,** which is NOTES.md's open question. A model
   whose only manual has `version_from=1` gets 400. So does one with the very same file for versions
   before 2 and from 2.
4. **Version 1.05 gets the manual for 1.1 and later,** which is wrong for firmware numbered in decimals.
5. **An upload that gets 422 leaves its file on disk until a restart.** It took 2,500 nested manuals.

### What I tried

All of it was against the built server.
- 79 random histories of 50 steps, with uploads, replacements, removals, products and 95 kills. The
  replies, all three reports with and without `sold=true`, and 28,000 full and partial lookups on both
  routes agreed with a separate model that tries every device.
- Empty, blank, repeated, `null` and malformed details, the first and last dates, the last version, and
  odd filenames and types. Of 339,000 Unicode names, each that was accepted read back as it was shown.
- Strangers and writers on routes that aren't theirs. Idempotency keys repeated at once, after a kill, by
  another writer and with another body. Uploads that were cut short, gzipped or multipart.
- 64 uploads racing for the same devices, 500 replacements under eight downloaders, a replacement during
  a 256 MiB download, and five kills during uploads, which lost none of the 1,543 that were acknowledged.
- Data saved by the build from before the catalog. Its manuals and full lookups were unchanged.
- Four libraries of 9,600 to 10,000 manuals, each with a full catalog. On a busy machine, lookups took
  10 to 40 ms, and reports under 1.5 s. A full library got 409. The limits that README.md names gave a
  clean 414, 422 and 507.

### What's called proved

The claims bear out README.md, but for three places where it read as more than they say. It now names them.
- Nothing proves that a detail that's left out reaches the search as unknown. In a scratch copy where a
  missing date became 2020-01-01, the claims of `document_in`, and those that I tried in privacy.stet and
  conditions.stet, were still proved.
- The claims about conflicts hold for whatever manuals and catalog are passed in, and none says which are.
- Lookups and changes aren't proved not to panic, though README.md only said so of reports.

## 2027-01-08, a second review, at 57bc845

One bug, in which a report is slow or never comes. No customer got a wrong manual. The code hasn't
changed since the review above, so its bug is still open.

### Bug: `sold=true` reports get 507, even with nothing to report, if products are sold in many countries

- **Input:** Add 2,000 products. Each has 10 models drawn at random from 1,000, 100 regions drawn from
  200, and a range of dates of up to five years that starts between 2005 and 2024. Upload one manual with
  no conditions, so that every device is covered. Ask for `/reports/gaps?sold=true`.
- **Right answer:** `{"gaps":[]}`, in a few seconds. Without `sold=true` that answer comes at once, and
  sold devices can't have more gaps than all devices do. README.md warns of 504 and 507 only where the
  answer runs to tens of megabytes, or products list thousands of models, and those are the limits that the
  owner accepted. This answer has 11 bytes. The catalog's ticket promised speed only for "a few regions",
  but a maker that lists its countries could well have a hundred.
- **What it did:** 507 `over_memory`, after 7 to 9 s, each time.
- **Conflicts fails too.** Upload a second manual with no conditions, and two with `models=m1`, so that two
  are held. `/reports/conflicts?sold=true&limit=1` gets 507, and so gives no `next`. That report can't be
  narrowed, so the small conflict on its second page is out of reach as well.
- **Smaller catalogs are slow.** With 10 of 500 models and 50 of 150 regions, the empty report of gaps took
  21 to 26 s, with one manual or with 3,500. A page of conflicts that listed none took 24 s. Eight such
  reports of gaps at once all got 504, took the server to 2 GB, and held up a customer for 2.4 s. With 10
  of 500 models and 30 of 100 regions, gaps took 13 s.
- Products with up to eight models and eight regions took under 3 s. Narrowing gaps to one region works.

### For the owner to decide

I saw each of these. None is written down.

1. **A `from` that can't be read gives the first page, with 200.** That goes for junk, a manual's id and a
   `next` that's cut short, on `/manuals` and `/reports/conflicts`. A script that passes the last id as
   `from` would go round for ever. Other slips in a report's parameters get 400.
2. **A list with the wrong separator is published as one name.** `models=a;b`, `a，b` and `a、b` got 201, as
   did `models=*`, which covers just a model called "*". The models that were meant don't get that manual.
   Only `unknown_models` would warn of it, and only once there's a catalog.
3. **After a crash, a journal that's been cut short loses manuals with little warning.** I killed the
   server and cut its journal in half. It started with 13 of 30 acknowledged manuals, and said it was
   healthy. The log had one line, about 463 incomplete bytes. The 17 files stayed on disk. After a clean
   stop, the same damage keeps it from starting. This is the store's way, and takes damage on disk.
4. **The log doesn't say which manual a replacement deleted.** It has the id that was published, but not
   `replaces`. So a wrong id there (2, in the review above) leaves no record of what was lost.

### What I tried

All of it was against the built server, and nothing else failed.
- Downloads with HEAD, ranges and conditions. One that's resumed after a replacement gets the whole new
  edition. Forty downloads of 256 MiB at once, and requests beside 700 stalled downloads and 100 stalled
  uploads, followed by SIGTERM.
- Chunked uploads of 256 MiB and of one byte more, partial uploads, and queries with stray `#`, `;`, `%`
  and `&`. An idempotency key used again with other conditions, after a refusal, and after a removal.
- Paging across removals and a kill. Empty tokens, and one that's both a writer's and an editor's.
- README.md's steps for releasing and revising a held upload, which worked for all of 1,300 random ones.
- Two servers on one folder, a linked folder, and a journal that's missing, empty or has a changed bit.
  With files limited in size, as on a full disk, uploads got 507, and all 605 acknowledged ones were kept.
- A grid of 9,900 dates and versions for one model, 4,100 manuals that are nearly all unreachable, and
  9,000 with regions and dates. Reports took about 2 s at most. Changes queued behind slow ones all went
  through, and customers didn't wait for them.
- About 35 catalogs whose products overlap in different ways, which is where the bug showed.
