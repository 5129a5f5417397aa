// The routes by which customers get the manual for their device.
import error
import json { Json }
import server/http { Anyone, Request }
import server/verbs { Verbs }
import ./conditions { DeviceView }
import ./manuals
import ./state { database, Document, State }
import ./strict

pub fn add_routes(edit router: http.Router<Text>) {
  router.stream("GET /manual", download)
  router.read("GET /manual/about", describe)
}

// All that a customer's request learns from the library. privacy.stet proves what that leaves out.
pub fn document_in(state: State, asked: DeviceView) -> Document {
  claim succeeds == state.covers(asked.device())
  claim if succeeds { state.sends(result, asked.device()) }

  manual = state.manual_for(asked.device())
    else fail error.new(404, "No manual covers this device.", code: "no_manual")
  manual.document.value
}

fn document_for(request: Request, asked: DeviceView) -> Document {
  strict.refuse_trailing_plus(request, ["model", "region"])
  database.read(request, state => document_in(state, asked))
}

fn download(_: Anyone, edit out: http.Stream, request: Request, asked: DeviceView) {
  manuals.send_file(request, document_for(request, asked), edit out) catch failure {
    has_begun = out.status() != 0
    if failure.status != 503 or has_begun { fail failure }

    // An editor may have replaced the manual after it was found and before its file was opened.
    manuals.send_file(request, document_for(request, asked), edit out)
  }
}

// This leaves out the coverage, which may name models that haven't been announced.
data About is Json { title: Text, filename: Text, size: Int, sha256: Text }

fn describe(_: Anyone, request: Request, asked: DeviceView) -> About {
  Document { title, filename, file, .. } = document_for(request, asked)
  About { title, filename, size: file.blob.size, sha256: file.sha256 }
}
