// The routes that report on the library to editors.
import error
import json { Json }
import server/http { Request }
import server/verbs { Verbs }
import ./access { Editor }
import ./audit
import ./catalog { Catalog }
import ./conditions { Conditions, CoverageView, DeviceView }
import ./coverage { Coverage, Device }
import ./merging
import ./paging { Paging, cursor_after, items_that_fit }
import ./ranking { Listing }
import ./state { database, State }
import ./strict
import ./survey

pub fn add_routes(edit router: http.Router<Text>) {
  router.read("GET /reports/gaps", gaps)
  router.read("GET /reports/conflicts", conflicts)
  router.read("GET /reports/unreachable", unreachable)
}

// Writing a long report's JSON takes more CPU time than a request may use outside `database.read`.
fn reply_with<T: Json + Owned>(
  request: Request,
  report: pure fn(State) -> T fails error.Error,
) -> http.Response {
  database.read(request, state => http.json_of(200, report(state)))
}

// Which devices a report is about.
data Filter { sold: strict.Yes? = none }
Filter is http.Query { null_is_none = false }

spec fn Filter.counts(self, state: State, device: Device) -> Bool {
  @sold is none or state.sells(device)
}

fn Filter.devices(self, state: State) -> Catalog {
  claim every device: Device { result.holds(device) == @counts(state, device) }

  if @sold is none { catalog.of_everything() } else { state.catalog() }
}

// One of the views, if it were sent back as conditions, would allow the device.
spec fn describe(views: [CoverageView], asked: DeviceView) -> Bool {
  any view in views { view.sent_back().allow(asked) }
}

fn views_of(areas: [Coverage]) -> List<CoverageView> {
  claim every asked: DeviceView {
    describe(result, asked) == merging.hold(areas, asked.device())
  }

  areas.map(area => CoverageView.of(area))
}

data Gaps is Json { gaps: List<CoverageView> }

fn Gaps.of(state: State, scope: Coverage, filter: Filter) -> Gaps {
  // A device is in a gap exactly when it was asked about and no published manual covers it.
  claim every asked: DeviceView {
    describe(result.gaps, asked)
      == (scope.holds(asked.device())
        and filter.counts(state, asked.device())
        and not state.covers(asked.device()))
  }

  Gaps { gaps: views_of(audit.gaps(state.published(), scope, filter.devices(state))) }
}

fn gaps(_: Editor, request: Request, given: Conditions, filter: Filter) -> http.Response {
  strict.refuse_unknown(request, conditions.param_names + ["sold"])
  strict.refuse_trailing_plus(request, conditions.list_params)
  scope = given.coverage()
  reply_with(request, state => Gaps.of(state, scope, filter))
}

data Mention is Json { id: Text, title: Text }

fn mention(state: State, id: Str) -> Mention {
  manual = state.manuals.get(id) else panic("a report only names stored manuals")
  Mention { id, title: manual.document.title }
}

data ConflictView is Json { rival: Mention, example: DeviceView, overlap: List<CoverageView> }
data Held is Json { manual: Mention, conflicts: List<ConflictView> }
data HeldPage is Json { held: List<Held>, next: Text? }

fn Held.of(state: State, library: [Listing], upload: Listing, among: Catalog) -> Held {
  // Each rival is shown with just the devices where it would tie, and with one of them.
  claim every shown in result.conflicts {
    describe(shown.overlap, shown.example) and every asked: DeviceView {
      describe(shown.overlap, asked)
        == (among.holds(asked.device())
          and audit.would_tie(library, upload, shown.rival.id, asked.device()))
    }
  }

  // No rival is left out.
  claim every rival_id: Text {
    every device: Device {
      if among.holds(device) and audit.would_tie(library, upload, rival_id, device) {
        any shown in result.conflicts { shown.rival.id == rival_id }
      }
    }
  }

  found = audit.conflicts(library, upload, among).map(conflict => ConflictView {
    rival: mention(state, conflict.rival_id),
    example: DeviceView.of(conflict.example),
    overlap: views_of(conflict.overlap),
  })

  Held { manual: mention(state, upload.id), conflicts: found }
}

const max_page_effort = 2_000_000  // About half a second.

// Each held upload takes a survey, so a page only has as many as fit in `max_effort`, or else one.
fn within_effort(
  uploads: [Listing],
  library: [Listing],
  among: Catalog,
  max_effort: Int,
) -> [Listing] {
  var effort = 0
  for count, upload in uploads {
    effort += survey.effort(library, upload.coverage.value, among)
    if effort > max_effort { return uploads[..max(count, 1)] }
  }

  uploads
}

// Published manuals never tie with each other, so every conflict belongs to a held upload.
fn HeldPage.of(
  state: State,
  paging: Paging,
  filter: Filter,
  max_effort: Int = max_page_effort,
) -> HeldPage {
  (library, among) = (state.published(), filter.devices(state))
  uploads = paging.page_of(state.manuals, (id, manual) => {
    if manual.status is :held { manual.listing(id) } else { none }
  })

  ids = within_effort(uploads.items, library, among, max_effort).map(upload => upload.id)
  held = items_that_fit(state.manuals, ids, (id, manual) => {
    Held.of(state, library, manual.listing(id), among)
  })

  // If time or room ran out, the next page starts with the first upload that was left out.
  is_whole = held.size == uploads.items.size
  next = if is_whole { uploads.next } else { cursor_after(state.manuals, ids[held.size - 1]) }
  HeldPage { held, next }
}

fn conflicts(_: Editor, request: Request, paging: Paging, filter: Filter) -> http.Response {
  strict.refuse_unknown(request, ["from", "limit", "sold"])
  reply_with(request, state => HeldPage.of(state, paging, filter))
}

type Reason = not_sold | overridden

data Hidden is Json {
  manual: Mention,
  coverage: CoverageView,
  reason: Reason?,  // Only in a report on sold devices.
  example: DeviceView?,
  served_instead: Mention?,
}

// The example is a device that counts and that the manual covers, and whose customer is sent the
// other manual. It's only left out if there's no such device, and the reason says which it is.
spec fn Hidden.is_explained(self, state: State, filter: Filter, covered: Coverage) -> Bool {
  if (@example, @served_instead) is (some(example), some(other)) {
    covered.holds(example.device())
      and filter.counts(state, example.device())
      and state.serves(other.id, example.device())
      and if filter.sold is none { @reason is none } else { @reason is some(:overridden) }
  } else {
    filter.sold is not none
      and @reason is some(:not_sold)
      and @example is none
      and @served_instead is none
      and every device: Device { not (covered.holds(device) and state.sells(device)) }
  }
}

data Unreachable is Json { unreachable: List<Hidden> }

fn Unreachable.of(state: State, filter: Filter) -> Unreachable {
  // It lists the published manuals that are best for no device that counts, and no others.
  claim every id: Text {
    (any hidden in result.unreachable { hidden.manual.id == id })
      == (state.status_of(id) is some(:published)
        and not any device: Device { filter.counts(state, device) and state.serves(id, device) })
  }

  // Each is shown with its own coverage.
  claim every hidden in result.unreachable {
    state.manuals.row(hidden.manual.id) is some(manual) and every asked: DeviceView {
      hidden.coverage.sent_back().allow(asked) == manual.coverage.holds(asked.device())
    }
  }

  claim every hidden in result.unreachable {
    state.manuals.row(hidden.manual.id) is some(manual)
      and hidden.is_explained(state, filter, manual.coverage.value)
  }

  (library, among) = (state.published(), filter.devices(state))
  prove every id: Text {
    audit.is_reached(library, id, among)
      == any device: Device { among.holds(device) and state.serves(id, device) }
  } by {
    prove every device: Device {
      state.serves(id, device)
        == any manual in library { manual.id == id and ranking.is_best(library, manual, device) }
    }
  }

  hidden = audit.unreachable(library, among).map(manual => {
    trial = audit.try_out(library, manual, among)
    prove manual.coverage.holds(manual.coverage.member())
    reason = if trial is none { Reason.not_sold } else { Reason.overridden }
    Hidden {
      manual: mention(state, manual.id),
      coverage: CoverageView.of(manual.coverage.value),
      reason: filter.sold.map(_ => reason),
      example: trial.map(found => DeviceView.of(found.device)),
      served_instead: trial.map(found => mention(state, found.served.id)),
    }
  })

  Unreachable { unreachable: hidden }
}

fn unreachable(_: Editor, request: Request, filter: Filter) -> http.Response {
  strict.refuse_unknown(request, ["sold"])
  reply_with(request, state => Unreachable.of(state, filter))
}
