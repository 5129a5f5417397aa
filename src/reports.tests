import tasks
import server/attachments
import ./coverage { Span }
import ./names { Names }
import ./state { Document }

// Adds a manual, which is numbered in the order that it came, and returns whether it was held.
fn upload(edit state: State, area: Coverage) -> Bool {
  document = Document {
    title: "a",
    filename: "a.txt",
    media_type: "text/plain",
    file: attachments.fake_file("a"),
    uploaded_by: "wendy",
    uploaded_at: Moment.epoch(),
  }

  id = state.manuals.size().zero_pad(5)
  state.add(Listing { id, coverage: Frozen.of(area) }, document) is not none
}

fn family(prefix: Str, size: Int) -> Coverage {
  models = names.list_of(List.filled_by(size, at => "{prefix}{at}"))
  Coverage { ..coverage.everything(), models: :only(Frozen.of(models)) }
}

fn for_version(area: Coverage, number: Int) -> Coverage {
  Coverage { ..area, versions: Span { from: number, before: number + 1 } }
}

// A request has 30 s. This allows far less, so that the libraries here can be small.
fn page_in_time(state: State, paging: Paging) -> HeldPage {
  tasks.isolated(limits: tasks.Limits { cpu: :total(1s) }, () => HeldPage.of(state, paging))
}

test "a page of conflicts comes in time when many editions of a general manual are held" {
  var state = State()
  general = family("m", 100)
  expect not upload(edit state, general)
  for number in 0..500 { expect not upload(edit state, for_version(general, number)) }
  for _ in 0..200 { expect upload(edit state, general) }

  expect page_in_time(state, Paging { limit: 200 }).held[0].manual.id == "00501"
}
