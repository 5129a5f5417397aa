// The routes by which writers and editors keep the library.
import error
import json { Json }
import server/attachments
import server/http { Request }
import server/rules
import server/verbs { Verbs }
import ./access { Writer }
import ./state { database, Label, Manual }

const max_file_bytes = 256 << 20

pub fn add_routes(edit router: http.Router<Text>) {
  router.with(http.Options { max_body: max_file_bytes, stream_body: true }, group => {
    group.write_stream("POST /manuals", upload)
  })
}

data Upload is http.Query { title: Label, filename: Label }
data Uploaded is Json { id: Text, size: Int, sha256: Text }

fn upload(writer: Writer, edit out: http.Stream, request: Request, sent: Upload) {
  media_type = request.header("content-type") else "application/octet-stream"
  attachments.receive(
    request,
    rules.caller(writer),
    database.upload_folder(),
    max_file_bytes,
    edit out,
    database,
    (_, tx) => tx.user_id,
    (state, tx, file) => {
      if file.blob.size == 0 {
        fail error.bad_request("the file is empty", code: "empty_file")
      }

      id = tx.new_id()
      manual = Manual {
        title: sent.title,
        filename: sent.filename,
        media_type,
        file,
        uploaded_by: tx.user_id,
        uploaded_at: tx.now,
      }

      state.add(id, manual)
      http.json_of(201, Uploaded { id, size: file.blob.size, sha256: file.sha256 })
    },
  )
}
