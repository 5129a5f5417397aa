// Coverages, libraries and documents for the tests that run without the server.
import random
import tasks
import server/attachments
import ./coverage { Coverage, Span }
import ./names { Names }
import ./ranking { Listing }
import ./state { Document, Product, State }

pub fn only(listed: [Text]) -> Names { :only(Frozen.of(names.list_of(listed))) }

pub fn for_models(models: [Text]) -> Coverage {
  Coverage { ..coverage.everything(), models: only(models) }
}

pub fn for_model(number: Int) -> Coverage { for_models(["m{number}"]) }

// Covers `size` models, whose names are the prefix and a number.
pub fn family(prefix: Str, size: Int) -> Coverage {
  for_models(List.filled_by(size, at => "{prefix}{at}"))
}

pub fn for_version(area: Coverage, number: Int) -> Coverage {
  Coverage { ..area, versions: Span { from: number, before: number + 1 } }
}

pub fn listing(id: Str, area: Coverage) -> Listing { Listing { id, coverage: Frozen.of(area) } }

// Each manual's id is its position.
pub fn library_of(size: Int, area_at: fn(Int) -> Coverage) -> List<Listing> {
  List.filled_by(size, at => listing("{at}", area_at(at)))
}

pub fn listings_of(areas: [Coverage]) -> List<Listing> { library_of(areas.size, at => areas[at]) }

pub fn document() -> Document {
  Document {
    title: "a",
    filename: "a.txt",
    media_type: "text/plain",
    file: attachments.fake_file("a"),
    uploaded_by: "wendy",
    uploaded_at: Moment.epoch(),
  }
}

// Adds a manual, which is numbered in the order that it came, and returns whether it was held.
pub fn upload(edit state: State, area: Coverage) -> Bool {
  state.add(listing(state.manuals.size().zero_pad(5), area), document()) is not none
}

pub fn drawn_names(edit rng: random.Rng, prefix: Str, count: Int, of: Int) -> Names {
  var drawn = Set<Text>()
  while drawn.size < count { drawn.add("{prefix}{rng.below(of)}") }
  only(drawn.keys())
}

// Fills the catalog with products that each have some of m0 to m999, some of r0 to r199, and up to
// five years that start in the first twenty.
pub fn sell_in_many_countries(edit state: State, model_count: Int = 10, region_count: Int = 100) {
  var rng = random.new(1)
  for at in 0..2_000 {
    from = rng.below(20 * 365)
    area = Coverage {
      models: drawn_names(edit rng, "m", model_count, of: 1_000),
      regions: drawn_names(edit rng, "r", region_count, of: 200),
      made: Span { from, before: from + 1 + rng.below(5 * 365) },
      versions: coverage.all_versions,
    }

    state.add_product("{at}", Product { coverage: Frozen.of(area) })
  }
}

// A test measures CPU time by counting steps. A report has 30 s, but its tests allow far less, so
// that their libraries can be small.
pub fn cpu(limit: Duration) -> tasks.Limits { tasks.Limits { cpu: :total(limit) } }

pub const ordinary_limits = tasks.Limits { cpu: :total(10s), memory: 256 << 20 }
