// The routes by which writers and editors keep the library.
import error
import json { Json }
import server/attachments
import server/http { Request }
import server/rules
import server/verbs { Verbs }
import ./access { Editor, Writer }
import ./conditions { Conditions, CoverageView, DeviceView }
import ./paging { Paging }
import ./ranking { Listing }
import ./state { database, Document, Label, Manual, Refusal, State, Status }
import ./strict
import ./ties { Tie }

const max_file_bytes = 256 << 20

pub fn add_routes(edit router: http.Router<Text>, max_check_time: http.CpuTime) {
  router.read("GET /manuals", list)
  router.read("GET /manuals/:id", show)
  router.stream("GET /manuals/:id/file", download)

  // A manual for every device has to be compared with the whole library.
  router.with(http.Options { cpu: max_check_time }, changes => {
    changes.write("POST /manuals/:id/publish", publish)
    changes.write("DELETE /manuals/:id", remove)
    changes.with(http.Options { max_body: max_file_bytes, stream_body: true }, uploads => {
      uploads.write_stream("POST /manuals", upload)
    })
  })
}

data TieView is Json { device: DeviceView, manuals: [Text; 2], sold: Bool }

fn TieView.of(state: State, tie: Tie) -> TieView {
  claim result.device.device() == tie.device and result.sold == state.sells(tie.device)

  TieView {
    device: DeviceView.of(tie.device),
    manuals: [tie.first.id, tie.second.id],
    sold: state.catalog().has(tie.device),
  }
}

data ManualView is Json {
  id: Text,
  status: Status,
  tie: TieView? = none,                // Why an upload has just been held.
  unknown_models: List<Text>? = none,  // A warning that comes with an upload's reply.
  title: Text,
  coverage: CoverageView,
  filename: Text,
  size: Int,
  sha256: Text,
  uploaded_by: Text,
  uploaded_at: Moment,
}

fn ManualView.of(id: Str, manual: Manual) -> ManualView {
  document = manual.document
  ManualView {
    id,
    status: manual.status,
    title: document.title,
    coverage: CoverageView.of(manual.coverage.value),
    filename: document.filename,
    size: document.file.blob.size,
    sha256: document.file.sha256,
    uploaded_by: document.uploaded_by,
    uploaded_at: document.uploaded_at,
  }
}

data ManualPage is Json { manuals: List<ManualView>, next: Text? }

fn list(_: Writer, request: Request, paging: Paging) -> ManualPage {
  database.read(request, state => {
    page = paging.page_of(state.manuals, (id, manual) => ManualView.of(id, manual))
    ManualPage { manuals: page.items, next: page.next }
  })
}

fn show(_: Writer, request: Request, id: Str) -> ManualView {
  database.read(request, state => ManualView.of(id, error.found(state.manuals.get(id))))
}

fn download(_: Writer, edit out: http.Stream, request: Request, id: Str) {
  send_file(request, error.found(database.state().manuals.get(id)).document.value, edit out)
}

pub fn send_file(request: Request, document: Document, edit out: http.Stream) {
  folder = database.upload_folder()
  attachments.send(request, folder, document.file, document.media_type, document.filename, edit out)
}

data Upload is http.Query { title: Label, filename: Label }

fn upload(
  writer: Writer,
  edit out: http.Stream,
  request: Request,
  sent: Upload,
  given: Conditions,
) {
  strict.refuse_unknown(request, conditions.param_names + ["title", "filename"])
  strict.refuse_trailing_plus(request, conditions.list_params)
  coverage = Frozen.of(given.coverage())
  media_type = request.header("content-type") else "application/octet-stream"
  attachments.receive(
    request,
    rules.caller(writer),
    database.upload_folder(),
    max_file_bytes,
    edit out,
    database,
    (_, tx) => tx.user_id,
    (state, tx, file) => {
      if file.blob.size == 0 {
        fail error.bad_request("the file is empty", code: "empty_file")
      }

      id = tx.new_id()
      document = Document {
        title: sent.title,
        filename: sent.filename,
        media_type,
        file,
        uploaded_by: tx.user_id,
        uploaded_at: tx.now,
      }

      tie = state.add(Listing { id, coverage }, document)
      var view = ManualView.of(id, state.manuals.get(id) else panic("it has just been added"))
      unknown_models = state.catalog().unknown_models(coverage.value)
      if not unknown_models.is_empty() { view.unknown_models = unknown_models }

      found = tie else return http.json_of(201, view)
      http.json_of(202, ManualView { ..view, tie: TieView.of(state, found) })
    },
  )
}

data RefusalView is Json {
  error: Text,
  message: Text,
  tie: TieView? = none,
  device: DeviceView? = none,
}

fn RefusalView.of(state: State, refusal: Refusal) -> RefusalView {
  match refusal {
    :tie(tie) => RefusalView {
      error: "tie",
      message: "That would leave a device with two equally good manuals.",
      tie: TieView.of(state, tie),
    }
    :would_uncover(device) => RefusalView {
      error: "would_uncover",
      message: "That would leave a sold device with no manual. To do it anyway, add allow_gap=true.",
      device: DeviceView.of(device),
    }
  }
}

fn reply_to_change(state: State, refusal: Refusal?) -> http.Response {
  http.json(409, json.encode(RefusalView.of(state, refusal else return http.empty(204))))
}

data Publishing { replaces: Text?, allow_gap: strict.Yes? }
Publishing is http.Query { null_is_none = false }

fn publish(
  editor: Editor,
  request: Request,
  id: Str,
  sent: Publishing,
  body: http.Body,
) -> http.Response {
  strict.refuse_unknown(request, ["replaces", "allow_gap"])
  strict.refuse_body(body)
  database.write(request, editor, (state, tx) => {
    refusal = state.publish(id, sent.replaces, allows_gap: sent.allow_gap is not none)
    if refusal is none and sent.replaces is some(old_id) {
      tx.log_after_commit("replacement: {tx.user_id} published {id} and deleted {old_id}")
    }

    reply_to_change(state, refusal)
  })
}

data Removing { allow_gap: strict.Yes? }
Removing is http.Query { null_is_none = false }

fn remove(
  editor: Editor,
  request: Request,
  id: Str,
  sent: Removing,
  body: http.Body,
) -> http.Response {
  strict.refuse_unknown(request, ["allow_gap"])
  strict.refuse_body(body)
  database.write(request, editor, (state, _) => {
    refusal = state.remove(id, allows_gap: sent.allow_gap is not none)
    reply_to_change(state, refusal)
  })
}
