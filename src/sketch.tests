// A slow, plain model of the spec, in a world that's small enough to try every device. A Sketch is
// a coverage in that world, and a Point stands for all the devices that no Sketch can tell apart.
import ./catalog { Catalog }
import ./coverage { Coverage, Device, Span }
import ./details { Detail, Details }
import ./names { Names }
import ./ranking { Listing }

// Each property has three slots. For names they're "a", "b" and any other. For dates and versions
// they're everything before 10, exactly 10, and everything after.
pub type Slot = Int where 0 <= it < 3
pub type SlotMask = Int where 1 <= it < 8

pub table Run | first: Int | last: Int {
  whole       | 0          | 2
  early       | 0          | 1
  late        | 1          | 2
  start       | 0          | 0
  middle      | 1          | 1
  end         | 2          | 2
}

pub data Point { model: Slot, region: Slot, made: Slot, version: Slot }

pub data Sketch {
  models: SlotMask = 7,
  regions: SlotMask = 7,
  made: Run = :whole,
  versions: Run = :whole,
}

pub const points: List<Point> = List.filled_by(81, n => {
  Point { model: n % 3, region: n / 3 % 3, made: n / 9 % 3, version: n / 27 }
})

const slot_names: List<Text> = ["a", "b", "c"]

fn has_slot(mask: SlotMask, slot: Slot) -> Bool { (mask & (1 << slot)) != 0 }

pub fn Sketch.covers(self, point: Point) -> Bool {
  has_slot(@models, point.model)
    and has_slot(@regions, point.region)
    and @made.first <= point.made <= @made.last
    and @versions.first <= point.version <= @versions.last
}

pub fn Sketch.is_strictly_inside(self, other: Sketch) -> Bool {
  points.all(point => other.covers(point) or not @covers(point))
    and points.any(point => other.covers(point) and not @covers(point))
}

pub fn Sketch.shares_a_point(self, other: Sketch) -> Bool {
  points.any(point => @covers(point) and other.covers(point))
}

// The ids of the manuals that cover a point and that no other there overrides. A manual's id is its
// position.
pub fn best_at(library: [Sketch], point: Point) -> Set<Text> {
  var best = Set<Text>()
  for id, manual in library {
    if not manual.covers(point) { continue }
    if library.any(other => other.covers(point) and other.is_strictly_inside(manual)) { continue }
    best.add("{id}")
  }

  best
}

pub fn is_sold(products: [Sketch], point: Point) -> Bool {
  products.any(product => product.covers(point))
}

// What a customer says of their device.
pub data Question { model: Slot, region: Slot, made: Slot?, version: Slot? }

// Those that leave out the date, the version or both.
pub const partial_questions: List<Question> = List.filled_by(9 * 7, n => {
  slots: List<(Slot?, Slot?)> = [
    (none, none),
    (0, none),
    (1, none),
    (2, none),
    (none, 0),
    (none, 1),
    (none, 2),
  ]
  Question { model: n % 3, region: n / 3 % 3, made: slots[n / 9].0, version: slots[n / 9].1 }
})

pub fn Question.points(self) -> List<Point> {
  points.filter(point => {
    (point.model, point.region) == (@model, @region)
      and (@made is none or @made == point.made)
      and (@version is none or @version == point.version)
  })
}

// A detail is needed if two devices that fit the question, and differ only in that, get different
// answers.
pub fn Question.needed_in(self, library: [Sketch]) -> Detail? {
  answers = @points().map(point => (point, best_at(library, point)))
  if answers.any(a => answers.any(b => a.0.version == b.0.version and a.1 != b.1)) { return :made }
  if answers.any(a => answers.any(b => a.0.made == b.0.made and a.1 != b.1)) { return :version }
  none
}

// A product has to list its models.
pub fn Sketch.as_product(self) -> Sketch { Sketch { ..self, models: (@models - 1) % 3 + 1 } }

// A change to the library. Uploads are numbered in the order that they arrive.
pub type Pick = Int where 0 <= it < 6
pub type Step = upload(Sketch) | publish(Pick, replaces: Pick?) | remove(Pick)

// These convert between the model's values and the program's.

fn names_in(mask: SlotMask) -> Names {
  has_others = has_slot(mask, 2)
  listed = [0, 1].filter(slot => has_slot(mask, slot) != has_others).map(slot => slot_names[slot])
  if has_others { :except(Frozen.of(listed)) } else { :only(Frozen.of(listed)) }
}

fn Run.span(self, all: Span) -> Span {
  edges = [all.from, 10, 11, all.before]
  Span { from: edges[@first], before: edges[@last + 1] }
}

pub fn Sketch.coverage(self) -> Coverage {
  Coverage {
    models: names_in(@models),
    regions: names_in(@regions),
    made: @made.span(coverage.all_dates),
    versions: @versions.span(coverage.all_versions),
  }
}

pub fn Point.device(self) -> Device {
  Device {
    model: slot_names[@model],
    region: slot_names[@region],
    made: 9 + @made,
    version: 9 + @version,
  }
}

pub fn Question.details(self) -> Details {
  Details {
    model: slot_names[@model],
    region: slot_names[@region],
    made: @made.map(slot => 9 + slot),
    version: @version.map(slot => 9 + slot),
  }
}

pub fn point_of(device: Device) -> Point {
  Point {
    model: slot_names.find(device.model) else 2,
    region: slot_names.find(device.region) else 2,
    made: (device.made - 10).sign() + 1,
    version: (device.version - 10).sign() + 1,
  }
}

pub fn listings(library: [Sketch]) -> List<Listing> {
  List.filled_by(library.size, id => Listing {
    id: "{id}",
    coverage: Frozen.of(library[id].coverage()),
  })
}

pub fn catalog_of(products: [Sketch]) -> Catalog {
  Catalog { products: products.map(product => Frozen.of(product.coverage())) }
}

pub fn ids(manuals: [Listing]) -> Set<Text> { Set.of(manuals.map(manual => manual.id)) }

// These write the model's values as README.md says to, without the program's help.

const slot_days: List<Text> = ["1970-01-10", "1970-01-11", "1970-01-12"]
const slot_versions: List<Text> = ["0.0.9", "0.0.10", "0.0.11"]

fn names_param(name: Str, mask: SlotMask) -> List<Text> {
  match mask {
    7 => []
    1 => ["{name}=a"]
    2 => ["{name}=b"]
    3 => ["{name}=a,b"]
    4 => ["except_{name}=a,b"]
    5 => ["except_{name}=b"]
    else => ["except_{name}=a"]
  }
}

fn Run.params(self, name: Str, values: [Text]) -> List<Text> {
  var params = List<Text>()
  if @first > 0 { params.push("{name}_from={values[@first]}") }
  if @last < 2 { params.push("{name}_before={values[@last + 1]}") }
  params
}

pub fn Sketch.query(self) -> Text {
  names = names_param("models", @models) + names_param("regions", @regions)
  (names + @made.params("made", slot_days) + @versions.params("version", slot_versions)).join("&")
}

pub fn Point.query(self) -> Text {
  names = "model={slot_names[@model]}&region={slot_names[@region]}"
  "{names}&made={slot_days[@made]}&version={slot_versions[@version]}"
}

pub fn Question.query(self) -> Text {
  var query = "model={slot_names[@model]}&region={slot_names[@region]}"
  if @made is some(slot) { query.add("&made={slot_days[slot]}") }
  if @version is some(slot) { query.add("&version={slot_versions[slot]}") }
  query
}

const sketches: List<Sketch> = List.filled_by(7 * 7 * 6 * 6, n => Sketch {
  models: n % 7 + 1,
  regions: n / 7 % 7 + 1,
  made: Run.all[n / 49 % 6],
  versions: Run.all[n / 294],
})

const sketch_by_query: Map<Text, Sketch> = Map.of(sketches, each => (each.query(), each))

pub fn Sketch.read(query: Str) -> Sketch {
  sketch_by_query.get(query) else panic("those conditions aren't in the small world")
}

// The point that stands for a device, whose version is written with all three parts.
pub fn Point.read(model: Str, region: Str, made: Str, version: Str) -> Point {
  patch = version.strip_prefix("0.0.")?.to_int() else Int.max_value()
  Point {
    model: slot_names.find(model) else 2,
    region: slot_names.find(region) else 2,
    made: if made < slot_days[1] { 0 } else if made == slot_days[1] { 1 } else { 2 },
    version: (patch - 10).sign() + 1,
  }
}
