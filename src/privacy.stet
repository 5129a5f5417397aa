// Proves what a customer's answer doesn't depend on. Nothing calls this code. Each function asks
// two libraries about the same device, and compares the answers, including a refusal.
import error
import ./conditions { DetailsView }
import ./coverage { Device }
import ./details { Details }
import ./lookup
import ./state { Document, State }

type Answer = found(Document) | refused(error.Error)

fn answer(state: State, asked: DetailsView) -> Answer {
  :found(lookup.document_in(state, asked) catch refusal { return :refused(refusal) })
}

// The libraries have the same published manuals, and any held uploads at all.
pub fn held_uploads_change_no_answer(a: State, b: State, asked: DetailsView) -> ProofOnly<Bool>
    fails nothing {
  claim result

  proof the_same_manuals_need_the_same_details(a, b, asked.details())
  (first, second) = (answer(a, asked), answer(b, asked))
  proof_only(
    identical(first, second) or any id: Text {
      (a.status_of(id) is some(:published) or b.status_of(id) is some(:published))
        and not identical(a.manuals.row(id), b.manuals.row(id))
    }
  )
}

// The libraries have the same manuals, and any catalogs at all.
pub fn the_catalog_changes_no_answer(a: State, b: State, asked: DetailsView) -> ProofOnly<Bool>
    fails nothing {
  claim result

  (first, second) = (answer(a, asked), answer(b, asked))
  proof_only(identical(first, second) or not identical(a.manuals, b.manuals))
}

// The same document is best for the device in both libraries, or neither covers it. What else that
// manual covers may differ, as may all the other manuals. If a detail is left out, that goes for
// each device that fits, and those manuals have the same ids too.
pub fn coverage_changes_no_answer(a: State, b: State, asked: DetailsView) -> ProofOnly<Bool>
    fails nothing {
  claim result

  proof the_same_manuals_need_the_same_details(a, b, asked.details())
  (first, second) = (answer(a, asked), answer(b, asked))
  proof_only(
    identical(first, second) or any device: Device {
      asked.details().fit(device)
        and ((any document: Document { a.sends(document, device) != b.sends(document, device) })
          or (not asked.details().are_complete()
            and any id: Text { a.serves(id, device) != b.serves(id, device) }))
    }
  )
}

proof fn the_same_manuals_need_the_same_details(a: State, b: State, given: Details) {
  claim (a.needs(:made, given) == b.needs(:made, given)
      and a.needs(:version, given) == b.needs(:version, given))
    or (not given.are_complete() and any device: Device {
      given.fit(device) and any id: Text { a.serves(id, device) != b.serves(id, device) }
    })
}
