# Notes

## Rules that must always hold
1. I get a manual that covers my device, and no published manual for it is more specific. If any
   published manual covers it, I get one.
2. One manual overrides another only when its coverage lies strictly inside the other's.
3. No device ever has two equally good manuals.
4. My upload is held only if it would cause such a tie, and the example device really has that tie.
   No customer is sent a held upload.
5. A reported gap contains no covered device, and no uncovered device that I asked about is left out.
6. A manual is reported as unreachable exactly when no request would get it, or with `sold=true`, when
   no sold device would.
7. An upload that was acknowledged stays, byte for byte, until an editor removes it.
8. A name that I typed with a plus at its end is never taken for the name without it.
9. A sold device that has a manual never loses its last one, unless an editor allows that gap.
10. A report with `sold=true` describes no unsold device as a gap, an overlap or an example, and misses
    no problem that it should show.
11. What's in the catalog never changes the answer that a customer gets.
12. A lookup that gives all four details gets the same answer as it did when all four were required.
13. For the same request and the same library, `/manual/about` describes the manual that `/manual` sends,
    or both are refused, unless a file is missing or damaged on disk.
14. A replacement never deletes a manual that shares no device with the one that it publishes.
15. While a manual's file is missing or has the wrong length, both `GET /manual` and `HEAD /manual` get 503,
    unless the request's own headers rule out sending the file. Such a request keeps its 304, 412 or 416.

## Other rules
- A lookup may leave out `made`, `version` or both, and an empty one counts as left out. It gets a manual
  if every device with the details that were given would get that same one, and 404 `no_manual` if none
  of them has a manual. Otherwise it gets 400, whose `field` is a detail that the answer depends on, and
  is `made` if it depends on both. A customer is never sent a guess.
- That goes by every date and version, sold or not. So a manual with `version_from=1` needs the version,
  since it doesn't cover 0.9. Two uploads of the same file count as different manuals.
- Every model, region, date and version that a customer could ask about counts as a device. So a tie
  holds an upload or refuses a change even if no such device was sold. A tie's `sold` is true exactly
  when some sold device would have a tie, and its example is then one of those.
- A device is sold if any product in the catalog has it. A product's conditions are read as a manual's
  are, but `models` is required. Products may overlap or repeat.
- Changing the catalog never changes or publishes a manual, and is never refused because of one.
- An upload's `unknown_models` only warns. It goes by the `coverage` in the reply, so a model that's in
  both `models` and `except_models` isn't named. A product has only the models in its own `coverage`.
- Only an editor ends a hold, by publishing the upload or deleting it. Nothing is published just because
  its conflict went away.
- A removal that would leave a tie is refused, with an example device.
- A replacement whose two manuals share no device, sold or not, gets 409 `unrelated`, even with
  `allow_gap=true`. That comes after a missing manual or a wrong status, and before a tie or a gap.
- A removal or a replacement that would take a sold device's last manual gets 409 `would_uncover`, with
  one such device, unless it has `allow_gap=true`. A tie is reported first, and is never allowed.
- A replacement that goes through logs one line, with both ids and the editor's name. One that's refused
  doesn't log the id in `replaces`.
- `allow_gap=true` allows every gap that its one request makes. It's accepted where there's none.
- The pieces of a conflict's `overlap` may overlap each other, but only with `sold=true`. Gaps never do.
- With `sold=true`, every held upload is still listed. One with no conflicts may yet be refused, for a
  tie on an unsold device.
- `sold` and `allow_gap` get 400 for any value but `true`, including `false` and an empty one.
- A published manual is public, even to someone who guesses an unannounced model's name.
- Two manuals may partly overlap if more specific manuals cover all of the overlap.
- Two manuals with the same coverage tie, unless more specific ones cover all of it. Both are then
  published, and unreachable.
- A held upload covers nothing: it fills no gap, settles no overlap and conflicts with no later upload.
- Models and regions ignore case and surrounding spaces, and are shown in lower case. They have 1 to
  100 characters, and no commas or invisible ones. Case follows Unicode's default rules, so `TÜRKİYE`
  isn't `Türkiye`.
- A bare `+` among the spaces at a name's end gets 400, whatever the library has. Any Unicode space
  counts, such as a tab or a no-break space. A `+` that's all by itself is refused as an empty name.
- A version has one to three whole numbers, each under 1,000,000. 2 is 2.0.0, 1.10 comes after 1.9, and
  1.05 is 1.5, which comes after 1.1. A suffix such as -beta is refused.
- A condition that's misspelled, empty, repeated or impossible to meet gets 400, as does an empty file.
- A `from` that isn't a `next` of that list gets 400. `/manuals` and `/reports/conflicts` take each
  other's. While there are no manuals, or no products, any `from` of the right form gets their empty page.
- A report, or a change to the library or the catalog, gets 400 for a parameter that it doesn't take.
  Of the changes, only an upload takes a body.
- Where an example device needs a model or a region that isn't listed, it's called "other", or else
  "other-2" and so on.
- A manual's file and conditions never change. Removing or replacing it deletes the file for good.
- Files are sent as downloads, and HTML and scripts are sent as plain text.
- Customers aren't shown a manual's coverage, which may name models that haven't been announced, and
  can't tell that an upload is held or what's in the catalog. An unsold device still gets its manual.
- A gap, an overlap or an example that's sent back in a request means the same devices. But a request's
  head holds 32 KB, so one that lists thousands of names gets 414, and has to be split or narrowed.
- Lists of thousands of names, in a manual or a product, and manuals nested a thousand deep, aren't
  expected. README.md gives the limits.
- An upload to a full library gets 409. A change that takes over 10 s to check gets 422. Neither is saved,
  though after a 422 the upload's file takes up disk space until the server is restarted.
- The catalog holds 2,000 products, counting repeats, and the next gets 409.
- A report that takes over 30 s gets 504, and one that needs over 256 MiB of memory gets 507.
- A download whose file is missing or has the wrong length gets 503, and works again once it's put back.
- `/manual/about` goes by the library alone, so it describes a manual even while its file is missing or
  damaged. It never looks at the stored files.
