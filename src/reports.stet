// The routes that report on the library to editors.
import json { Json }
import server/http { Request }
import server/verbs { Verbs }
import ./access { Editor }
import ./audit
import ./conditions { Conditions, CoverageView, DeviceView }
import ./manuals { Paging }
import ./state { database, State }

pub fn add_routes(edit router: http.Router<Text>) {
  router.read("GET /reports/gaps", gaps)
  router.read("GET /reports/conflicts", conflicts)
  router.read("GET /reports/unreachable", unreachable)
}

data Gaps is Json { gaps: List<CoverageView> }

fn gaps(_: Editor, request: Request, given: Conditions) -> Gaps {
  conditions.refuse_unknown(request)
  scope = given.coverage()
  database.read(request, state => {
    Gaps { gaps: audit.gaps(state.published(), scope).map(gap => CoverageView.of(gap)) }
  })
}

data Mention is Json { id: Text, title: Text }

fn mention(state: State, id: Str) -> Mention {
  manual = state.manuals.get(id) else panic("a report only names stored manuals")
  Mention { id, title: manual.document.title }
}

data ConflictView is Json { rival: Mention, example: DeviceView, overlap: List<CoverageView> }
data Held is Json { manual: Mention, conflicts: List<ConflictView> }
data HeldPage is Json { held: List<Held>, next: Text? }

// Published manuals never tie with each other, so every conflict belongs to a held upload.
fn conflicts(_: Editor, request: Request, paging: Paging) -> HeldPage {
  database.read(request, state => {
    library = state.published()
    page = state.manuals.all().page(paging.from, paging.limit, (id, manual) => {
      if manual.status is not :held { return none }
      found = audit.conflicts(library, manual.listing(id)).map(conflict => ConflictView {
        rival: mention(state, conflict.rival_id),
        example: DeviceView.of(conflict.example),
        overlap: conflict.overlap.map(area => CoverageView.of(area)),
      })

      Held { manual: mention(state, id), conflicts: found }
    })

    HeldPage { held: page.items, next: page.next }
  })
}

data Hidden is Json {
  manual: Mention,
  coverage: CoverageView,
  example: DeviceView,
  served_instead: Mention,
}

data Unreachable is Json { unreachable: List<Hidden> }

fn unreachable(_: Editor, request: Request) -> Unreachable {
  database.read(request, state => {
    library = state.published()
    hidden = audit.unreachable(library).map(manual => {
      trial = audit.try_out(library, manual)
      Hidden {
        manual: mention(state, manual.id),
        coverage: CoverageView.of(manual.coverage.value),
        example: DeviceView.of(trial.device),
        served_instead: mention(state, trial.served.id),
      }
    })

    Unreachable { unreachable: hidden }
  })
}
