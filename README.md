# The Right Product Manual

This is an HTTP service that sends an electronics maker's customers the right manual for their device.
Writers upload manuals, each of which covers some models, regions, production dates and software
versions. A customer describes their device, and gets the most specific manual that covers it.

One manual overrides another only if its coverage lies strictly inside the other's. If an upload would
leave any device with two equally good manuals, which is called a **tie**, it's **held** until an editor
deals with it. Editors also get reports of gaps, conflicts and unreachable manuals, and keep a catalog of
the devices that were really sold.

This page covers [running it](#running-it), its [routes](#routes), [the catalog](#the-catalog),
[spellings](#spelling-names-and-versions), [damaged files](#damaged-files), [limits](#limits) and
[what's proved and tested](#whats-proved-and-whats-tested). NOTES.md has the finer rules.

## Running it

These commands build the server, start it with one writer and one editor, and wait until it's ready.

    stet build
    export WRITER_KEY=$(openssl rand -hex 16) EDITOR_KEY=$(openssl rand -hex 16)
    WRITER_TOKENS=wendy:$WRITER_KEY EDITOR_TOKENS=ed:$EDITOR_KEY tmp/main &
    site=http://127.0.0.1:8080
    curl -s --retry 5 --retry-connrefused "$site/healthz"

The writer then uploads three manuals.

    upload() {
      curl "$site/manuals?title=$1&filename=$1.txt&$2" -H "Authorization: Bearer $WRITER_KEY" \
        -H 'Content-Type: text/plain' --data-binary "The $1 manual"
    }

    upload general 'models=x1,x2'
    upload european 'models=x1&regions=eu,uk'   # It's inside the first, so it overrides it.
    upload updated 'models=x1&version_from=2'   # Held: an x1 in the EU on 2.0.0 would have two.

Customers ask for their manuals without signing in.

    curl "$site/manual?model=X1&region=EU&made=2024-06-01&version=2.1"
    # The european manual
    curl "$site/manual?model=X2&region=EU"
    # The general manual

The editor asks which devices in the EU have no manual, and why the third upload was held.

    curl "$site/reports/gaps?regions=eu" -H "Authorization: Bearer $EDITOR_KEY"
    # {"gaps":[{"except_models":["x1","x2"],"regions":["eu"]}]}
    curl "$site/reports/conflicts" -H "Authorization: Bearer $EDITOR_KEY"

The server keeps running until you stop it, with `kill $!` in the same shell.

### Settings

`WRITER_TOKENS` and `EDITOR_TOKENS` are each a comma-separated list of `name:token`, and only
`EDITOR_TOKENS` is required. The server listens on `HOST` and `PORT` (127.0.0.1:8080), and keeps its data
in the folder `DATA` (data/). Back that folder up, since damage to it after a crash can lose the latest
changes, even acknowledged ones.

## Routes

| Route | Who | What it does |
|-|-|-|
| `GET /manual?model&region&made&version` | anyone | Sends the device's manual, or 404 `no_manual`. `made` and `version` are optional |
| `HEAD /manual?…` | anyone | Checks that download first: gives its status, with no body |
| `GET /manual/about?…` | anyone | Gives that manual's title, filename, size and hash |
| `POST /manuals?title&filename&CONDITIONS` | writer | Stores the body. 201 if it's published, or 202 with a `tie` if it's held |
| `GET /manuals`, `/manuals/:id`, `/manuals/:id/file` | writer | Lists, shows and downloads manuals, including held ones |
| `POST /manuals/:id/publish` | editor | Publishes a held upload. `?replaces=ID` removes another in the same step |
| `DELETE /manuals/:id` | editor | Removes a manual |
| `POST /products?CONDITIONS` | editor | Adds those devices to the catalog. `models` is required. 201 with `id` and `coverage` |
| `GET /products` | writer | Lists the catalog |
| `DELETE /products/:id` | editor | Removes a product |
| `GET /reports/gaps?CONDITIONS` | editor | Describes the devices that meet the conditions and have no manual |
| `GET /reports/conflicts` | editor | Lists held uploads, each with its rivals, where they tie, and an example |
| `GET /reports/unreachable` | editor | Lists published manuals that no device gets, with an example of what's sent instead |

An editor may do all that a writer may. A write can be retried safely under an `Idempotency-Key` header.
`/healthz` says whether the server is ready.

### Conditions

Where a route takes `CONDITIONS`, give any of these in its query.

| Condition | Example |
|-|-|
| `models`, `except_models`, `regions`, `except_regions` | `x1,x2` |
| `made_from`, `made_before` | `2024-06-01` |
| `version_from`, `version_before` | `2.10.1` |

A condition that's left out allows anything. A range includes its `from`, but not its `before`.

### Leaving out the date or the version

A lookup may leave out `made`, `version` or both, and an empty one counts as left out. It's answered
as a full one is, so long as the answer would be the same whatever was left out. Otherwise it gets 400,
with the `field` to ask the customer for, which is `made` if both matter. So the date is needed just
when a published manual that fits the other details has a range of dates, and likewise the version.
With one manual for every r1 and another from version 2, an r1's owner has to give the version.

### Publishing, replacing and removing

To release a held upload, first upload manuals for the `overlap` that the report of conflicts shows, and
then publish it. Publishing and removing a manual answer 204. If the change would leave a tie, they answer
409 with a `tie`, which has an example device and its two manuals. They may also answer 409
`would_uncover`, as [the catalog](#the-catalog) explains.

To revise a manual, upload the new edition with the same conditions. That's held, and an editor publishes
it with `replaces`. That gets 409 `unrelated` if the two manuals share no device, so an editor who means
it has to remove one and publish the other. Once a replacement is saved, the log gets the line
`replacement: EDITOR published NEW_ID and deleted OLD_ID`, unless the server crashes just then.

### Pages

`/manuals`, `/products` and `/reports/conflicts` come in pages. Pass `limit` for a page's size, and the
reply's `next` as `from` for the following page. A page that's large or slow to work out ends early, so go
on until there's no `next`. An empty `from` gives the first page, and one that can't be read gets 400. A
`next` still works after its item is removed, and after a restart.

## The catalog

A device is **sold** if any product has it. Customers learn nothing from the catalog, and an unsold
device still gets its manual. This goes on from the example above, while its server is still running.

    curl -X POST "$site/products?models=x1,x3&regions=eu" -H "Authorization: Bearer $EDITOR_KEY"
    curl "$site/reports/gaps?sold=true" -H "Authorization: Bearer $EDITOR_KEY"
    # {"gaps":[{"models":["x3"],"regions":["eu"]}]}

- **Reports** take `sold=true`, and then count only sold devices. Conflicts still lists every held
  upload, and only then may the pieces of an `overlap` overlap each other. Gaps never do. Each
  unreachable manual has a `reason`: `overridden`, or else `not_sold`, which has no `example` or
  `served_instead`.
- **A tie** counts whether or not its device was sold. Its `sold` is true if some sold device would
  have a tie, and the example is then one of those.
- **An upload's reply** warns of `unknown_models`, which its `coverage` names and no product has. That's
  left out if there are none, or if the catalog is empty.
- **Removing or replacing a manual** gets 409 `would_uncover`, with a `device`, if a sold device would
  lose its last manual. Add `allow_gap=true` to do it anyway. That never allows a tie.

## Spelling names and versions

Percent-encode names as in any query: the model S21+ is `S21%2B`. On every route, a model or a region
gets 400 if a bare `+` is among the spaces at its end, as in `models=S21+,S22`, since that could mean a
plus or a space. Before a name or inside one, a bare `+` is a space. So `S21+5G` means "S21 5G", and the
S21+5G has to be written `S21%2B5G`.

Names ignore case and surrounding spaces, and are shown in lower case. Case follows Unicode's default
rules, so `TÜRKİYE` isn't `Türkiye`. Codes such as `tr` avoid that. Names that differ in their inner
spaces, their kind of hyphen or the width of their letters are different names, so `KD-55` isn't `ＫＤ-55`.
Only a plain comma separates names, and `*` is just a name, so `models=a;b` and `models=*` each cover one
model.

Each part of a version is a whole number, so 2 is 2.0.0, 1.10 comes after 1.9, and 1.05 is 1.5, which comes
after 1.1. That doesn't suit firmware that's numbered in decimals. A suffix such as -beta is refused.

## Damaged files

If a manual's file is missing from the disk or has the wrong length, `GET /manual` and `HEAD /manual` both
get 503 until it's put back. `/manual/about` goes by the library alone, so it describes the manual even
while its file is missing or damaged. To avoid offering a dead download, a page can check it first with
`HEAD /manual`. That doesn't read the file through, so changed bytes in a file of the right length may
show only in the download, which then gets 503 or breaks off.

Send that `HEAD` with no conditional headers. A request whose own headers rule out sending the file is
answered before the file is opened, so it doesn't get the 503. A matching `If-None-Match` gets 304, an
`If-Match` that doesn't match gets 412, and a download that's resumed past the file's end gets 416.

## Limits

### Sizes

- The library holds 10,000 manuals, including held ones. An upload to a full library gets 409, and isn't
  saved.
- A file may have 256 MiB, and each uploader may store 100 GiB.
- The catalog holds 2,000 products, counting repeats, and the next gets 409.
- A title or a filename has 1 to 200 characters.
- A model or a region has 1 to 100 characters, with no commas or invisible ones.
- A version has one to three parts, each under 1,000,000.
- A page's `limit` may be up to 200.
- A request's head holds 32 KB, so a list of thousands of names may get 414. A gap or an overlap that's
  so long has to be split or narrowed before it's sent back.

### Time and memory

- A change that takes over 10 s to check gets 422, and isn't saved. If it was an upload, its file takes up
  disk space until the server is restarted.
- A report that takes over 30 s gets 504, and one that needs over 256 MiB of memory gets 507.

When the library is full, a lookup takes about 5 ms, or up to twice that without a date or a version. A
report or a change that touches every manual typically takes 0.2 s.

With a full catalog too, whose products each have a few models, a few regions and a range of dates, a
report with `sold=true` typically takes 1 to 2 s, and a change that touches every manual about 1 s. The
slowest took 9 s. With 10 models and 100 regions in each product, a short report takes up to 2 s, and a
page of conflicts up to 5 s.

### What can reach those limits

The service isn't meant for lists of thousands of names, in a manual or a product, or for manuals that are
nested a thousand deep.

- Manuals that are nested hundreds deep, each with long lists of models and regions, are the slowest that
  we've found. With 800 of those a report takes 5 s. With 1,400 it takes 22 s, and a change that touches
  them all gets 422.
- Thousands of manuals with unrelated conditions can leave megabytes of gaps, so narrow that report.
- A report takes longer once its answer runs to tens of megabytes. With `sold=true`, a tie that spans a
  full catalog with 10 models and 100 regions in each product takes 1.6 MB, and 50 rivals like that still
  fit on a page. Hundreds of them, or a huge list of gaps, get 504 or 507. So may gaps and conflicts if the
  products each list thousands of models. Narrow the report of gaps, or ask without `sold=true`.

## What's proved, and what's tested

The next four lists are proved for every library, catalog and device, assuming that the store gives back
what was saved. They say that an answer is right, and not that one always comes: a request that hits a
limit, a damaged file or a panic gets an error instead. Only the search behind ties, gaps and unreachable
manuals is proved never to panic.

### Proved of lookups

- One manual overrides another exactly when its devices are a strict subset of the other's.
- The manual chosen for a device is published and covers it, and lies strictly inside every other
  published manual that does. One is chosen whenever a published manual covers the device.
- If the date or the version is left out, a manual that's chosen is the best whatever they really are.
  The lookup gets 404 exactly when no device with the given details has a manual. It gets 400 exactly
  when a missing detail could change which manual is the best, or whether there's one.
- A customer's answer, or refusal, depends only on which manuals are best for the devices with their
  details. Held uploads, the catalog and the other devices that those manuals cover make no difference.

### Proved of changes

- No route can leave a device with two equally good manuals, or change a manual's file or conditions.
  Only an editor's request can change or remove a stored manual, or change the catalog.
- An upload is held only with an example device, and publishing it really would give that device a tie.
- Publishing, replacing or removing a manual either does what was asked, or is refused and changes
  nothing. It's refused only if:
  - a manual that it names is missing or has the wrong status
  - the two manuals of a replacement share no device
  - the example device really would have a tie between the two manuals
  - there'd be no tie, but a sold device really would lose its last manual, and that gap wasn't allowed
- A replacement never deletes a manual that shares no device with the one that it publishes.
- No sold device loses its last manual, unless the gap is allowed.
- A tie's example is a sold device if any would have a tie, and `sold` says whether the example is.
- Uploading, publishing, replacing or removing a manual leaves every other manual as it was.
- Adding or removing a product changes no manual and no other product.

### Proved of reports

With `sold=true`, "device" here means a sold one, so no unsold device is in a gap, an overlap or an example.
- The gaps contain no covered device, and contain every uncovered one that was asked about.
- A held upload's conflicts name every rival, each with exactly the devices where it would tie, and
  with one of those as its example. That the report looks for them among the published manuals, and
  with `sold=true` among the sold devices, is only tested.
- A published manual is reported as unreachable exactly when it's the best for no device. It's shown
  with its own coverage, a device in that, and the manual that's best for that device. With
  `sold=true`, it's `not_sold`, and has no example, exactly when it covers no sold device.

### Proved of conditions

- Conditions that have been read cover just the devices that meet them, and are refused only if none does.
- A coverage, gap or overlap that's shown has the same devices when its fields are given as conditions.
  An example that's shown is the same device when its fields are given in a lookup.
- A version that's shown is read back as the same version. A list has just the names between its commas.

### Only tested

The proofs start once a request has been read, and stop before the reply is written. The rest of this list
is only tested.

- JSON, query strings and dates are read and written correctly. A route refuses what it doesn't take, and
  a `from` that can't be read.
- A missing or empty `made` or `version` is treated as unknown, and is never filled in with a guess.
- A 400's `field` names the detail that's needed. While the files are intact, `/manual/about` describes
  what `/manual` sends, or is refused with it.
- While a file is missing or has the wrong length, `GET /manual` and `HEAD /manual` both get 503, unless
  their headers rule out sending it. Its description stays the same.
- Spellings of a name are told apart, and versions are put in order, as described above.
- A name that ends in a bare `+` is refused. Random spellings of names are sent to each route that takes
  them.
- Each handler passes on the right values, including `sold`, `allow_gap` and the tie or the device in a
  reply, and the report of conflicts has each held upload once in its pages. Random histories of requests
  are compared with a model that tries every device of a small world, and what the replies show is sent
  back.
- An upload's reply has the right `unknown_models`, and the log names each manual that's deleted.
- The headers and bodies that customers are sent give away no held upload, no product and no other
  model's name. How long a reply takes isn't checked.
- Gaps don't overlap, and no two could be joined, though they may not be the fewest possible.
- Each route admits only those who may use it. Files are sent and deleted correctly, simultaneous requests
  don't disturb each other, and acknowledged changes survive crashes.
- Calls finish in time. Lookups, pages of conflicts and the search among sold devices are tested in large
  libraries, by counting steps. The 422 for a slow change is tested with 50 ms in place of 10 s.

That the library holds at most 10,000 manuals, and the catalog 2,000 products, is checked at every
change, and isn't proved. The tests that always run check the 409 that follows each limit.

### Running the checks

`stet prove --thorough` proves the claims, and `stet test --thorough --scripts` runs the tests. The scripts
in test/ run the built server with the largest file, with a large library, and with products that are sold
in many countries. slow/full.stet runs it with a full library and a full catalog, and has to be run by hand,
as its first lines show. AGENTS.md says where the code and the tests are.
