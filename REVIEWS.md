# Reviews

## 2027-01-08, at aa38390

One small bug. With its files intact, the server gave no wrong answer and lost nothing.

### Bug: `/manual/about` describes a manual that `/manual` refuses

- **Input:** Upload a manual with `models=gone`. Delete its file in `DATA/blobs`, or cut five bytes off
  it, or change some of its bytes. Ask both routes for `model=gone&region=x`.
- **Right answer:** Both are refused. Rule 13 in NOTES.md, which is one of the ticket's "must hold", says
  that `/manual/about` describes the manual that `/manual` sends, or both are refused. NOTES.md also says
  that a manual whose file is missing or cut short gets 503.
- **What it did:** `/manual` got 503, and `/manual/about` got 200 with the title, filename, size and hash.
  It was the same after a restart. So a page would offer a download that can't be had.
  It takes damage on disk, and no damaged file was sent.

### For the owner to decide

These are written down, or follow from what is, but could hurt a user. I saw each of them.

1. **A name that's spelled a little differently gets the general manual, with no warning.** That happened
   to `S21+5G` with a bare plus, and to `TÜRKİYE` for `Türkiye`, both of which README.md names. It also
   happened to `X100 Pro` with two spaces, and to `KD-55` with a no-break hyphen or full-width letters,
   which it doesn't name. A no-break space inside a name gets 400.
2. **A wrong id in `replaces` deletes an unrelated manual for good.** Publishing a held `models=aa` with a
   `models=bb` manual as `replaces` got 204, and bb's customers then got 404. The two needn't share a
   device. Only the catalog guards against it, and only if a sold device would have no manual at all.
3. **A customer who can't see their version may get nothing,** which is NOTES.md's open question. A model
   whose only manual has `version_from=1` gets 400. So does one with the very same file for versions
   before 2 and from 2.
4. **Version 1.05 gets the manual for 1.1 and later,** which is wrong for firmware numbered in decimals.
5. **An upload that gets 422 leaves its file on disk until a restart.** It took 2,500 nested manuals.

### What I tried

All of it was against the built server.
- 79 random histories of 50 steps, with uploads, replacements, removals, products and 95 kills. The
  replies, all three reports with and without `sold=true`, and 28,000 full and partial lookups on both
  routes agreed with a separate model that tries every device.
- Empty, blank, repeated, `null` and malformed details, the first and last dates, the last version, and
  odd filenames and types. Of 339,000 Unicode names, each that was accepted read back as it was shown.
- Strangers and writers on routes that aren't theirs. Idempotency keys repeated at once, after a kill, by
  another writer and with another body. Uploads that were cut short, gzipped or multipart.
- 64 uploads racing for the same devices, 500 replacements under eight downloaders, a replacement during
  a 256 MiB download, and five kills during uploads, which lost none of the 1,543 that were acknowledged.
- Data saved by the build from before the catalog. Its manuals and full lookups were unchanged.
- Four libraries of 9,600 to 10,000 manuals, each with a full catalog. On a busy machine, lookups took
  10 to 40 ms, and reports under 1.5 s. A full library got 409. The limits that README.md names gave a
  clean 414, 422 and 507.

### What's called proved

The claims bear out README.md, but for three places where it read as more than they say. It now names them.
- Nothing proves that a detail that's left out reaches the search as unknown. In a scratch copy where a
  missing date became 2020-01-01, the claims of `document_in`, and those that I tried in privacy.stet and
  conditions.stet, were still proved.
- The claims about conflicts hold for whatever manuals and catalog are passed in, and none says which are.
- Lookups and changes aren't proved not to panic, though README.md only said so of reports.
