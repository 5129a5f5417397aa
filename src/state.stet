// The stored manuals and products, and the rules that every change to them follows.
import error
import server/attachments
import server/saved_state { Tx }
import server/store
import ./access
import ./audit
import ./catalog { Catalog }
import ./coverage { Coverage, Device, share_a_device }
import ./details { Detail, Details }
import ./ranking { Listing }
import ./ties { Change, Tie }

pub const max_manuals = 10_000
pub const max_products = 2_000

pub type Label = Text
  where not it.is_blank() and it.char_count() <= 200, "must have 1 to 200 characters"

pub data Document {
  title: Label,
  filename: Label,
  media_type: Text,
  file: attachments.File,
  uploaded_by: Text,
  uploaded_at: Moment,
}

pub type Status = published | held

// Reading a row copies it, and a lookup reads them all, so the large parts are Frozen.
pub data Manual { status: Status, coverage: Frozen<Coverage>, document: Frozen<Document> }

pub fn Manual.listing(self, id: Str) -> Listing { Listing { id, coverage: @coverage } }

// Some devices that were really sold.
pub data Product { coverage: Frozen<Coverage> }

pub type State {
  pub readonly manuals: store.Table<Text, Manual> = store.Table(),
  pub readonly products: store.Table<Text, Product> = store.Table(),
}

pub State is store.Tables

// An empty library, for other modules' tests.
pub fn State.new() -> State { State {} }

pub const database = saved_state.Database<State>.new()

spec fn State.is_published(self, listing: Listing) -> Bool {
  @manuals.row(listing.id) is some(manual)
    and manual.status is :published
    and manual.coverage == listing.coverage
}

spec fn State.is_held(self, listing: Listing) -> Bool {
  @manuals.row(listing.id) is some(manual)
    and manual.status is :held
    and manual.coverage == listing.coverage
}

spec fn State.is_best(self, manual: Listing, device: Device) -> Bool {
  @is_published(manual) and manual.coverage.holds(device) and every other: Listing {
    not (@is_published(other) and other.coverage.holds(device) and ranking.beats(other, manual))
  }
}

spec fn State.has_no_ties(self) -> Bool {
  every tie: Tie {
    tie.first == tie.second
      or not (@is_best(tie.first, tie.device) and @is_best(tie.second, tie.device))
  }
}

pub spec fn State.covers(self, device: Device) -> Bool {
  any manual: Listing { @is_published(manual) and manual.coverage.holds(device) }
}

// The manual with this id is best for the device.
pub spec fn State.serves(self, id: Text, device: Device) -> Bool {
  @manuals.row(id) is some(manual) and @is_best(Listing { id, coverage: manual.coverage }, device)
}

pub spec fn State.sends(self, document: Document, device: Device) -> Bool {
  any id: Text {
    @serves(id, device)
      and @manuals.row(id) is some(manual)
      and identical(manual.document.value, document)
  }
}

// Of two devices that fit the details, and differ only in this one, just one gets some manual.
pub spec fn State.needs(self, detail: Detail, given: Details) -> Bool {
  any id: Text {
    any a: Device {
      any b: Device {
        given.fit_both(a, b, detail) and @serves(id, a) and not @serves(id, b)
      }
    }
  }
}

pub spec fn State.sells(self, device: Device) -> Bool {
  any id: Text {
    @products.row(id) is some(product) and product.coverage.holds(device)
  }
}

pub spec fn State.status_of(self, id: Str) -> Status? { @manuals.row(id)?.status }

spec fn State.are_related(self, id: Str, other_id: Str) -> Bool {
  (@manuals.row(id), @manuals.row(other_id)) is (some(a), some(b))
    and share_a_device(a.coverage.value, b.coverage.value)
}

// The manuals that customers would be sent if `added` were published and `removed` were gone.
spec fn State.would_publish(self, listing: Listing, added: Text?, removed: Text?) -> Bool {
  @manuals.row(listing.id) is some(manual)
    and manual.coverage == listing.coverage
    and (manual.status is :published or added == listing.id)
    and removed != listing.id
}

// That change would leave the tie's device with both of its manuals, and with none that's better.
spec fn State.would_have(self, tie: Tie, added: Text?, removed: Text?) -> Bool {
  tie.first.id != tie.second.id and every manual in [tie.first, tie.second] {
    @would_publish(manual, added, removed)
      and manual.coverage.holds(tie.device)
      and every other: Listing {
        if @would_publish(other, added, removed) and other.coverage.holds(tie.device) {
          not ranking.beats(other, manual)
        }
      }
  }
}

// The tie's device was sold, unless that change would give no sold device a tie.
spec fn State.prefers_sold(self, tie: Tie, added: Text?, removed: Text?) -> Bool {
  @sells(tie.device) or not @has_no_ties() or every other: Tie {
    not (@sells(other.device) and @would_have(other, added, removed))
  }
}

// That change would take the last manual of a device that was sold.
spec fn State.would_uncover(self, device: Device, added: Text?, removed: Text?) -> Bool {
  @sells(device) and @covers(device) and not any manual: Listing {
    @would_publish(manual, added, removed) and manual.coverage.holds(device)
  }
}

// Why an editor's change wasn't made.
pub type Refusal = tie(Tie) | would_uncover(Device)

// The refusal's example is real. A gap is only the reason if it wasn't allowed and there's no tie.
spec fn State.justifies(
  self,
  refusal: Refusal,
  added: Text?,
  removed: Text?,
  allows_gap: Bool,
) -> Bool {
  match refusal {
    :tie(tie) => @would_have(tie, added, removed) and @prefers_sold(tie, added, removed)
    :would_uncover(device) => {
      not allows_gap
        and @would_uncover(device, added, removed)
        and if @has_no_ties() {
          every tie: Tie { not @would_have(tie, added, removed) }
        }
    }
  }
}

// That change would make no tie, and no gap that isn't allowed.
spec fn State.permits(self, added: Text?, removed: Text?, allows_gap: Bool) -> Bool {
  (if @has_no_ties() {
    every tie: Tie { not @would_have(tie, added, removed) }
  }) and (allows_gap or every device: Device { not @would_uncover(device, added, removed) })
}

// Every sold device that had a manual still has one.
spec fn State.keeps_customers_of(self, before: State) -> Bool {
  every device: Device {
    if before.sells(device) and before.covers(device) { @covers(device) }
  }
}

// Ties in the state are ties in its list of manuals, before a change and after it.
proof fn ties_are_the_lists(
  state: State,
  before: [Listing],
  after: [Listing],
  added: Text?,
  removed: Text?,
) {
  require every listing: Listing { before.has(listing) == state.is_published(listing) }
  require every listing: Listing {
    after.has(listing) == state.would_publish(listing, added, removed)
  }

  claim if state.has_no_ties() { ties.has_no_ties(before) }
  claim every tie: Tie {
    state.would_have(tie, added, removed) == tie.is_real_in(after)
  }
}

pub proof fn a_new_library_has_no_ties() { claim State {}.has_no_ties() }

// The manuals that customers can be sent.
pub fn State.published(self) -> List<Listing> {
  claim every listing: Listing { result.has(listing) == @is_published(listing) }

  var library = List<Listing>()
  for row in @manuals.all() {
    invariant every listing: Listing {
      if @is_published(listing) { library.has(listing) or _rest.rows_left().has(listing.id) }
    }

    manual = row.value()
    if manual.status is :published {
      library.push(Listing { id: row.key(), coverage: manual.coverage })
    }
  }

  library
}

pub fn State.catalog(self) -> Catalog {
  claim every device: Device { result.holds(device) == @sells(device) }

  Catalog { products: @products.all().values().map(product => product.coverage) }
}

// Returns a detail that was left out, and that decides which manual the customer should get.
pub fn State.detail_needed(self, given: Details) -> Detail? {
  claim (result is some(:made)) == @needs(:made, given)
  claim (result is some(:version)) == (@needs(:version, given) and not @needs(:made, given))

  // If none is needed, the same manuals cover every device that fits.
  claim if result is none {
    every manual: Listing {
      every a: Device {
        every b: Device {
          if @is_published(manual) and given.fit(a) and given.fit(b) {
            manual.coverage.holds(a) == manual.coverage.holds(b)
          }
        }
      }
    }
  }

  // This saves a full lookup from reading the library twice.
  if given.are_complete() { return none }
  library = @published()
  prove every manual: Listing {
    every device: Device {
      ranking.is_best(library, manual, device) == @is_best(manual, device)
    }
  }

  given.needed_in(library)
}

pub fn State.manual_for(self, device: Device) -> Manual? {
  // A customer gets a published manual that covers their device.
  claim if result is some(manual) {
    manual.status is :published and manual.coverage.holds(device)
  }

  claim if result is not none {
    any id: Text { identical(@manuals.row(id), result) and @serves(id, device) }
  }

  // If a published manual covers it, they get that one or one that lies strictly inside it.
  claim every other: Listing {
    if @is_published(other) and other.coverage.holds(device) {
      result is some(manual)
        and (identical(result, @manuals.row(other.id))
          or coverage.lies_strictly_inside(manual.coverage.value, other.coverage.value))
    }
  }

  match ranking.best_for(@published(), device) {
    [] => none
    [best] => @manuals.get(best.id)
    else => panic("published manuals never tie")
  }
}

// Publishes an upload, or else holds it and returns the tie that it would cause.
pub fn State.add(edit self, upload: Listing, document: Document) -> Tie? {
  claim if (old self).has_no_ties() { @has_no_ties() }

  // An upload is held exactly when there's an example, and that device really would have a tie.
  claim @manuals.row(upload.id) is some(manual)
    and manual.coverage == upload.coverage
    and (manual.status is :held) == (result is not none)
  claim if result is some(tie) { tie.is_real_in((old self).published() + [upload]) }

  // The example was sold, unless no sold device would have a tie.
  claim if result is some(tie) and (old self).has_no_ties() and not @sells(tie.device) {
    every other: Tie {
      not (@sells(other.device) and other.is_real_in((old self).published() + [upload]))
    }
  }

  // The upload is stored as it was sent, under a new id, and every other manual stays as it was.
  claim @manuals.row(upload.id) is some(manual) and identical(manual.document.value, document)
  claim (old self).manuals.row(upload.id) is none
  claim every other: Text {
    other == upload.id or identical(@manuals.row(other), (old self).manuals.row(other))
  }

  tie = Change { added: upload }.outcome(@published(), @catalog()).tie
  status = if tie is none { Status.published } else { Status.held }
  @manuals.insert(upload.id, Manual {
    status,
    coverage: upload.coverage,
    document: Frozen.of(document),
  })

  tie
}

// Says why an editor's change can't be made. A tie comes before a gap.
fn State.refusal_of(self, change: Change, allows_gap: Bool) -> Refusal? {
  proved require if change.added is some(added) { @is_held(added) }
  proved require if change.removed is some(removed) { @is_published(removed) }
  claim if result is some(refusal) {
    @justifies(refusal, change.added?.id, change.removed?.id, allows_gap)
  } else {
    @permits(change.added?.id, change.removed?.id, allows_gap)
  }

  (library, sold) = (@published(), @catalog())
  after = change.outcome(library, sold)
  proof ties_are_the_lists(self, library, after.library, change.added?.id, change.removed?.id)
  if after.tie is some(tie) { return :tie(tie) }
  if allows_gap { return none }

  // Only the devices of a manual that's removed can lose their last one.
  removed = try change.removed
  :would_uncover(try audit.gap_example(after.library, removed.coverage.value, sold))
}

// Publishes a held upload, and removes the manual that it replaces, if any. If that would cause a
// tie, or a gap that isn't allowed, it changes nothing and returns the reason.
pub fn State.publish(edit self, id: Str, replaces: Text?, allows_gap: Bool) -> Refusal? {
  claim if (old self).has_no_ties() { @has_no_ties() }
  claim allows_gap or @keeps_customers_of(old self)

  // It never deletes a manual that shares no device with the one that it publishes.
  claim every other: Text {
    if (old self).manuals.row(other) is some(deleted) and @manuals.row(other) is none {
      @manuals.row(id) is some(edition)
        and share_a_device(deleted.coverage.value, edition.coverage.value)
    }
  }

  // It's refused only if it names the wrong manuals, or for a real reason, and then nothing
  // changes.
  claim succeeds
    == ((old self).status_of(id) is some(:held)
      and if replaces is some(old_id) {
        (old self).status_of(old_id) is some(:published) and (old self).are_related(id, old_id)
      })

  claim if succeeds and result is some(refusal) {
    (old self).justifies(refusal, id, replaces, allows_gap)
  }

  claim if fails or result is not none { identical(self, old self) }

  // Otherwise the upload is published, the manual that it replaces is gone, and that's all.
  claim if succeeds and result is none {
    (old self).manuals.row(id) is some(held)
      and identical(@manuals.row(id), some(Manual { ..held, status: :published }))
      and every other: Text {
        if replaces == other {
          @manuals.row(other) is none
        } else {
          other == id or identical(@manuals.row(other), (old self).manuals.row(other))
        }
      }
  }

  manual = error.found(@manuals.get(id))
  if manual.status is not :held {
    fail error.conflict("That manual is already published.", code: "not_held")
  }

  var change = Change { added: manual.listing(id) }
  if replaces is some(old_id) {
    replaced = error.found(@manuals.get(old_id))
    if replaced.status is not :published {
      fail error.conflict("Only a published manual can be replaced.", code: "not_published")
    }

    if not manual.coverage.overlaps(replaced.coverage.value) {
      fail error.conflict(
        "Those two manuals share no device. If you mean it, remove one and publish the other.",
        code: "unrelated",
      )
    }

    change.removed = replaced.listing(old_id)
  }

  if @refusal_of(change, allows_gap) is some(refusal) { return refusal }
  if replaces is some(old_id) { @manuals.remove(old_id) }
  @manuals.put(id, Manual { ..manual, status: :published })
  prove every listing: Listing {
    @is_published(listing) == (old self).would_publish(listing, id, replaces)
  }

  none
}

// Removes a manual, unless that would cause a tie, or a gap that isn't allowed.
pub fn State.remove(edit self, id: Str, allows_gap: Bool) -> Refusal? {
  claim if (old self).has_no_ties() { @has_no_ties() }
  claim allows_gap or @keeps_customers_of(old self)

  // It's refused only if there's no such manual, or for a real reason, and then nothing changes.
  claim succeeds == ((old self).manuals.row(id) is not none)
  claim if succeeds and result is some(refusal) {
    (old self).justifies(refusal, none, id, allows_gap)
  }

  claim if fails or result is not none { identical(self, old self) }

  // Otherwise that manual is gone, and every other stays as it was.
  claim if succeeds and result is none { @manuals.row(id) is none }
  claim every other: Text {
    other == id or identical(@manuals.row(other), (old self).manuals.row(other))
  }

  manual = error.found(@manuals.get(id))
  if manual.status is :published {
    change = Change { removed: manual.listing(id) }
    if @refusal_of(change, allows_gap) is some(refusal) { return refusal }
  }

  @manuals.remove(id)
  prove every listing: Listing {
    @is_published(listing) == (old self).would_publish(listing, none, id)
  }

  none
}

pub fn State.add_product(edit self, id: Str, product: Product) {
  // The product is stored under a new id, and nothing else changes.
  claim (old self).products.row(id) is none and @products.row(id) == product
  claim @products.differs_only_at((old self).products, id)
  claim identical(@manuals, (old self).manuals)

  @products.insert(id, product)
}

pub fn State.remove_product(edit self, id: Str) {
  // It's refused only if there's no such product. That one is gone, and nothing else changes.
  claim succeeds == ((old self).products.row(id) is not none)
  claim @products.row(id) is none and @products.differs_only_at((old self).products, id)
  claim identical(@manuals, (old self).manuals)

  _ = error.found(@products.get(id))
  @products.remove(id)
}

pub State is saved_state.Stored {
  keeps_files = true

  fn rules(before: State, after: State, edit tx: Tx) {
    State { manuals, products } = after  // A new table won't compile until it's listed here.

    // No route leaves a device with two equally good manuals.
    if not tx.skips_proof {
      proved require if before.has_no_ties() { after.has_no_ties() }
    }

    by_editor = manuals.all_old_rows(before.manuals, _ => tx.role >= access.editor_role)
    kept_by_editor = tx.keeps_rule("only an editor can change or remove a stored manual", by_editor)
    proved require kept_by_editor

    stays_as_sent = manuals.all_changes(before.manuals, (_, old_row, new_row) => {
      (some(was), some(now)) = (old_row, new_row) else return true
      now.document.file == was.document.file and now.coverage == was.coverage
    })

    kept_as_sent = tx.keeps_rule("a manual's file and conditions never change", stays_as_sent)
    proved require kept_as_sent

    tx.guard_rule(
      "the library stays within its quota",
      manuals.size() <= max_manuals,
      message: "The library is full. An editor has to remove a manual first.",
    )

    catalog_by_editor =
      products.all_changes(before.products, (_, _, _) => tx.role >= access.editor_role)
    kept_catalog = tx.keeps_rule("only an editor can change the catalog", catalog_by_editor)
    proved require kept_catalog

    tx.guard_rule(
      "the catalog stays within its quota",
      products.size() <= max_products,
      message: "The catalog is full. An editor has to remove a product first.",
    )
  }
}
