# Notes

## Rules that must always hold
1. I get a manual that covers my device, and no published manual for it is more specific. If any
   published manual covers it, I get one.
2. One manual overrides another only when its coverage lies strictly inside the other's.
3. No device ever has two equally good manuals.
4. My upload is held only if it would cause such a tie, and the example device really has that tie.
   No customer is sent a held upload.
5. A reported gap contains no covered device, and no uncovered device that I asked about is left out.
6. A manual is reported as unreachable exactly when no request would get it, or with `sold=true`, when
   no sold device would.
7. An upload that was acknowledged stays, byte for byte, until an editor removes or replaces it. That
   deletes its file for good.
8. A name that I typed with a plus at its end is never taken for the name without it.
9. A sold device that has a manual never loses its last one, unless an editor allows that gap.
10. A report with `sold=true` describes no unsold device as a gap, an overlap or an example, and misses
    no problem that it should show.
11. What's in the catalog never changes the answer that a customer gets.
12. For the same request and the same library, `/manual/about` describes the manual that `/manual` sends,
    or both are refused, unless a file is missing or damaged on disk.
13. A replacement never deletes a manual that shares no device, sold or not, with the one that it
    publishes. It gets 409 `unrelated`, even with `allow_gap=true`.
14. While a manual's file is missing or has the wrong length, both `GET /manual` and `HEAD /manual` get 503,
    unless the request's own headers rule out sending the file. Such a request keeps its 304, 412 or 416.

## Other rules
These are the ones that neither SPEC.md nor README.md gives.

### Lookups
- Every model, region, date and version that a customer could ask about counts as a device, sold or not.
  So a manual with `version_from=1` needs the version, since it doesn't cover 0.9.
- Two uploads of the same file count as different manuals, so a customer may be asked for a detail that
  only decides between them.
- A published manual is public, even to someone who guesses an unannounced model's name. So customers
  aren't shown its coverage, which may name such models.
- Files are sent as downloads, and HTML and scripts are sent as plain text.

### Holds and changes
- Two manuals may overlap, or even have the same coverage, if more specific manuals cover all of the
  overlap. Two with the same coverage are then both published, and unreachable.
- A held upload covers nothing: it fills no gap, settles no overlap and conflicts with no later upload.
- Only an editor ends a hold, by publishing the upload or deleting it. Nothing is published just because
  its conflict went away.
- If a change could be refused for several reasons, the reply gives the first of these: a missing manual
  or a wrong status, two manuals that share no device, a tie, and a gap.
- `allow_gap=true` allows every gap that its one request makes. It's accepted where there's none.
- A replacement that's refused doesn't log the id in `replaces`.

### The catalog and reports
- Products may overlap or repeat. Changing the catalog is never refused because of a manual.
- `unknown_models` doesn't name a model that's in both `models` and `except_models`. Likewise, a product
  has only the models in its own `coverage`.
- A held upload that has no conflicts with `sold=true` may yet be refused, for a tie on an unsold device.
- Where an example device needs a model or a region that isn't listed, it's called "other", or else
  "other-2" and so on.

### Requests
- A condition that's misspelled, empty, repeated or impossible to meet gets 400, as does an empty file.
- A report, or a change to the library or the catalog, gets 400 for a parameter that it doesn't take.
  Of the changes, only an upload takes a body.
- `sold` and `allow_gap` get 400 for any value but `true`, including `false` and an empty one.
- The 400 for a bare `+` among the spaces at a name's end doesn't depend on what the library has. Any
  Unicode space counts, such as a tab or a no-break space. A `+` by itself is refused as an empty name.
- A `from` that isn't a `next` of that list gets 400, but `/manuals` and `/reports/conflicts` take each
  other's. While there are no manuals, or no products, any `from` of the right form gets their empty page.
