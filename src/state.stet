// The stored manuals, and the rules that every change to them follows.
import error
import server/attachments
import server/saved_state { Tx }
import server/store
import ./access
import ./coverage { Coverage, Device }
import ./ranking { Listing }
import ./ties { Tie }

pub const max_manuals = 10_000

pub type Label = Text
  where not it.is_blank() and it.char_count() <= 200, "must have 1 to 200 characters"

pub data Document {
  title: Label,
  filename: Label,
  media_type: Text,
  file: attachments.File,
  uploaded_by: Text,
  uploaded_at: Moment,
}

pub type Status = published | held

// Reading a row copies it, and a lookup reads them all, so the large parts are Frozen.
pub data Manual { status: Status, coverage: Frozen<Coverage>, document: Frozen<Document> }

pub fn Manual.listing(self, id: Str) -> Listing { Listing { id, coverage: @coverage } }

pub type State { pub readonly manuals: store.Table<Text, Manual> = store.Table() }
pub State is store.Tables

pub const database = saved_state.Database<State>.new()

// The manuals that customers can be sent.
pub fn State.published(self) -> List<Listing> {
  var library = List<Listing>()
  @manuals.with_prefix("", (id, manual) => {
    if manual.status is :published { library.push(manual.listing(id)) }
  })

  library
}

pub fn State.manual_for(self, device: Device) -> Manual? {
  match ranking.best_for(@published(), device) {
    [] => none
    [best] => @manuals.get(best.id)
    else => panic("published manuals never tie")
  }
}

// Publishes an upload, or else holds it and returns the tie that it would cause.
pub fn State.add(edit self, upload: Listing, document: Document) -> Tie? {
  tie = ties.after_adding(@published(), upload)
  status = if tie is none { Status.published } else { Status.held }
  @manuals.insert(upload.id, Manual {
    status,
    coverage: upload.coverage,
    document: Frozen.of(document),
  })

  tie
}

// Publishes a held upload, and removes the manual that it replaces, if any. If that would cause a
// tie, it changes nothing and returns the tie.
pub fn State.publish(edit self, id: Str, replaces: Text?) -> Tie? {
  manual = error.found(@manuals.get(id))
  if manual.status is not :held {
    fail error.conflict("That manual is already published.", code: "not_held")
  }

  if replaces is some(old_id) {
    replaced = error.found(@manuals.get(old_id))
    if replaced.status is not :published {
      fail error.conflict("Only a published manual can be replaced.", code: "not_published")
    }

    tie = ties.after_replacing(@published(), replaced.listing(old_id), manual.listing(id))
    if tie is not none { return tie }
    @manuals.remove(old_id)
  } else {
    tie = ties.after_adding(@published(), manual.listing(id))
    if tie is not none { return tie }
  }

  @manuals.put(id, Manual { ..manual, status: :published })
  none
}

// Removes a manual, unless it's needed to settle a tie, which it then returns.
pub fn State.remove(edit self, id: Str) -> Tie? {
  manual = error.found(@manuals.get(id))
  if manual.status is :published {
    tie = ties.after_removing(@published(), manual.listing(id))
    if tie is not none { return tie }
  }

  @manuals.remove(id)
  none
}

pub State is saved_state.Stored {
  keeps_files = true

  fn rules(before: State, after: State, edit tx: Tx) {
    State { manuals } = after  // A new table won't compile until it's listed here.

    by_editor = manuals.all_old_rows(before.manuals, _ => tx.role >= access.editor_role)
    tx.guard_rule("only an editor can change or remove a stored manual", by_editor)

    tx.guard_rule(
      "the library stays within its quota",
      manuals.size() <= max_manuals,
      message: "The library is full. An editor has to remove a manual first.",
    )
  }
}
