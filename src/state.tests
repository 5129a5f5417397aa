import ./samples { document, listing, only }
import ./sketch { Sketch, Step, best_at, is_sold, point_of, points }

fn product() -> Product {
  Product { coverage: Frozen.of(Sketch { models: 1 }.coverage()) }
}

// Moves the model on to `wanted`, unless that has a tie or takes the last manual of a device in
// `protected`, and checks that the program agreed.
fn follow(
  edit published: List<Int>,
  wanted: [Int],
  uploads: [Sketch],
  protected: [Sketch],
  refusal: Refusal?,
) {
  library = wanted.map(id => uploads[id])
  lost = points.filter(point => {
    is_sold(protected, point)
      and published.any(id => uploads[id].covers(point))
      and not library.any(manual => manual.covers(point))
  })

  if refusal is some(:tie(found)) {
    best = best_at(library, point_of(found.device))
    best_ids = best.map(at => "{wanted[at.to_int() else panic("the model's ids are positions")]}")
    expect found.first.id != found.second.id
    expect best_ids.has(found.first.id) and best_ids.has(found.second.id)
    return
  }

  expect points.all(point => best_at(library, point).size <= 1)
  if refusal is some(:would_uncover(device)) {
    expect lost.has(point_of(device))
  } else {
    expect lost.is_empty()
    published = wanted
  }
}

test "any history of changes goes as the model says" (
  steps: [(Step, Bool); 16],
  products: [Sketch; 2],
) {
  var state = State {}, uploads = List<Sketch>(), published = List<Int>()
  for id, drawn in products {
    state.add_product("{id}", Product { coverage: Frozen.of(drawn.coverage()) })
  }

  for (step, allows_gap) in steps {
    protected = products.filter(_ => not allows_gap)
    match step {
      :upload(drawn) => {
        id = uploads.size
        uploads.push(drawn)
        tie = state.add(listing("{id}", drawn.coverage()), document())
        follow(
          edit published,
          published + [id],
          uploads,
          protected,
          tie.map(found => Refusal.tie(found)),
        )
      }
      :publish(id, replaces) => {
        is_held = state.manuals.has("{id}") and not published.has(id)
        names_right_manuals = is_held
          and (replaces is none
            or (replaces is some(old_id)
              and published.has(old_id)
              and uploads[id].shares_a_point(uploads[old_id])))
        refusal = state.publish("{id}", replaces.map(old_id => "{old_id}"), allows_gap) catch _ {
          expect not names_right_manuals
          continue
        }

        expect names_right_manuals
        wanted = published.filter(other => replaces != other) + [Int(id)]
        follow(edit published, wanted, uploads, protected, refusal)
      }
      :remove(id) => if state.manuals.has("{id}") {
        wanted = published.filter(other => other != id)
        follow(edit published, wanted, uploads, protected, state.remove("{id}", allows_gap))
      }
    }

    expect sketch.ids(state.published()) == Set.of(published.map(id => "{id}"))
  }
}

// The routes never break the rules below, so nothing else would notice if one were weakened.
fn is_allowed(role: Int, make_edit: fn(edit State)) -> Bool {
  var before = State {}
  add_held(edit before, 0)
  before.add_product("0", product())
  var after = copy before, tx = saved_state.fake_tx("someone", Moment.epoch(), role)
  make_edit(edit after)
  saved_state.run_rules(before, after, edit tx)
  tx.broken_rule is none
}

fn add_held(edit state: State, id: Int) {
  state.manuals.insert("{id}", Manual {
    status: :held,
    coverage: Frozen.of(coverage.everything()),
    document: Frozen.of(document()),
  })
}

// Fills the library with copies of its first manual, each for a model of its own: m1, m2 and so on.
// That's much quicker than uploading them.
pub fn fill_library(edit state: State, size: Int) {
  first = copy (state.manuals.all().values().first() else panic("there's no manual to copy"))
  for at in state.manuals.size()..size {
    area = Coverage { ..first.coverage.value, models: only(["m{at}"]) }
    state.manuals.insert("m{at}", Manual { ..first, coverage: Frozen.of(area) })
  }
}

test "only an editor can change or remove a stored manual" {
  role = each(0, access.editor_role)
  is_editor = role == access.editor_role
  expect is_allowed(role, state => state.manuals.remove("0")) == is_editor
  expect is_allowed(role, state => {
    _ = state.manuals.update("0", manual => { manual.status = :published })
  }) == is_editor
}

test "not even an editor can change a manual's file or conditions" {
  expect not is_allowed(access.editor_role, state => {
    _ = state.manuals.update("0", manual => {
      manual.document = Frozen.of(Document { ..document(), file: attachments.fake_file("b") })
    })
  })

  expect not is_allowed(access.editor_role, state => {
    _ = state.manuals.update("0", manual => {
      manual.coverage = Frozen.of(Sketch { models: 1 }.coverage())
    })
  })
}

test "the library holds at most 10,000 manuals" {
  expect is_allowed(0, state => for id in 1..10_000 { add_held(edit state, id) })
  expect not is_allowed(0, state => for id in 1..10_001 { add_held(edit state, id) })
}

test "only an editor can change the catalog" {
  role = each(0, access.editor_role)
  is_editor = role == access.editor_role
  expect is_allowed(role, state => state.add_product("1", product())) == is_editor
  expect is_allowed(role, state => state.remove_product("0")) == is_editor
}

test "the catalog holds at most 2,000 products" {
  count = each(2_000, 2_001)
  expect is_allowed(access.editor_role, state => {
    for id in 1..count { state.add_product("{id}", product()) }
  }) == (count == 2_000)
}
