// The routes by which customers get the manual for their device.
import error
import json { Json }
import server/http { Anyone, Request }
import server/verbs { Verbs }
import ./conditions { DetailsView }
import ./coverage { Device }
import ./manuals
import ./state { database, Document, State }
import ./strict

pub fn add_routes(edit router: http.Router<Text>) {
  router.stream("GET /manual", download)
  router.read("GET /manual/about", describe)
}

// All that a customer's request learns from the library. privacy.stet proves what that leaves out.
pub fn document_in(state: State, asked: DetailsView) -> Document {
  // A manual that's sent is the best for the customer's device, whatever they left out.
  claim if succeeds {
    every device: Device {
      if asked.details().fit(device) { state.sends(result, device) }
    }
  }

  // A customer who gives every detail gets a manual if any covers their device.
  claim every device: Device {
    if asked.details().are_complete() and asked.details().fit(device) {
      succeeds == state.covers(device)
    }
  }

  // They're told that there's no manual exactly when no device that fits has one.
  claim (fails error.Error { status: 404, .. })
    == every device: Device { not (asked.details().fit(device) and state.covers(device)) }

  // The only other refusal is for a detail that really decides the answer.
  claim (fails error.Error { status: 400, .. })
    == (state.needs(:made, asked.details()) or state.needs(:version, asked.details()))
  claim succeeds or fails error.Error { status: 400 | 404, .. }

  given = asked.details()
  if state.detail_needed(given) is some(detail) {
    fail error.with_field(error.bad_request("it is needed to find the right manual"), detail.name)
  }

  // Every device that fits the details gets the same answer, so any of them will do.
  manual = state.manual_for(given.example_for(coverage.everything()))
    else fail error.new(404, "No manual covers this device.", code: "no_manual")
  manual.document.value
}

fn document_for(request: Request, asked: DetailsView) -> Document {
  strict.refuse_trailing_plus(request, ["model", "region"])
  database.read(request, state => document_in(state, asked))
}

fn download(_: Anyone, edit out: http.Stream, request: Request, asked: DetailsView) {
  manuals.send_file(request, document_for(request, asked), edit out) catch failure {
    has_begun = out.status() != 0
    if failure.status != 503 or has_begun { fail failure }

    // An editor may have replaced the manual after it was found and before its file was opened.
    manuals.send_file(request, document_for(request, asked), edit out)
  }
}

// This leaves out the coverage, which may name models that haven't been announced.
data About is Json { title: Text, filename: Text, size: Int, sha256: Text }

fn describe(_: Anyone, request: Request, asked: DetailsView) -> About {
  Document { title, filename, file, .. } = document_for(request, asked)
  About { title, filename, size: file.blob.size, sha256: file.sha256 }
}
