// The routes that report on the library to editors.
import json { Json }
import server/http { Request }
import server/verbs { Verbs }
import ./access { Editor }
import ./audit
import ./conditions { Conditions, CoverageView }
import ./state { database }

pub fn add_routes(edit router: http.Router<Text>) { router.read("GET /reports/gaps", gaps) }

data Gaps is Json { gaps: List<CoverageView> }

fn gaps(_: Editor, request: Request, given: Conditions) -> Gaps {
  conditions.refuse_unknown(request)
  scope = given.coverage()
  database.read(request, state => {
    Gaps { gaps: audit.gaps(state.published(), scope).map(gap => CoverageView.of(gap)) }
  })
}
