// How coverage and devices are written in requests and replies.
import error
import json { Json }
import time
import unicode
import server/http
import ./coverage { Coverage, Device, Span, all_dates, all_versions }
import ./details { Details }
import ./names { NameList, Names }
import ./version { Version }

// A model or a region, in its one spelling.
pub data Name { key: Text }

pub Name is Shown {
  fn text(self) -> Text { @key }
}

pub Name is FromText {
  misfit = "must be a name of 1 to 100 characters, with no commas or invisible characters"

  fn read(text: Str) -> Name? {
    key = unicode.name_key(text)
    if not (1 <= key.char_count() <= 100) { return none }
    for char in key.chars {
      if char == ',' or not unicode.is_printable(char) or unicode.is_default_ignorable(char) {
        return none
      }
    }

    Name { key }
  }
}

pub data CommaList { list: NameList }

pub CommaList is Shown {
  fn text(self) -> Text { @list.join(",") }
}

pub CommaList is FromText {
  misfit = "must be names of 1 to 100 visible characters, separated by commas"

  fn read(text: Str) -> CommaList? {
    // It has the name that each part spells, and no other. One bad part spoils it.
    claim (result is not none) == text.split(',').list().all(part => Name.read(part) is not none)
    claim if result is some(found) {
      every key: Text {
        found.list.has(key) == text.split(',').list().any(part => Name.read(part) == Name { key })
      }
    }

    var keys = List<Text>()
    parts = text.split(',').list()
    for part in parts { keys.push((try Name.read(part)).key) }

    CommaList { list: names.list_of(keys) }
  }
}

// A condition that's left out allows anything. So an empty one is refused, and a route that takes
// these calls `strict.refuse_unknown` and `strict.refuse_trailing_plus`, or a slip would send a
// manual to the wrong devices.
pub data Conditions {
  models: CommaList? = none,
  except_models: CommaList? = none,
  regions: CommaList? = none,
  except_regions: CommaList? = none,
  made_from: time.Date? = none,
  made_before: time.Date? = none,
  version_from: Version? = none,
  version_before: Version? = none,
}

pub Conditions is http.Query { null_is_none = false }

spec fn lists(list: CommaList, name: Name) -> Bool { list.list.has(name.key) }

// What conditions mean to whoever writes them. Those that are left out allow anything.
pub spec fn Conditions.allow(self, device: DeviceView) -> Bool {
  (if @models is some(list) { lists(list, device.model) })
    and (if @except_models is some(list) { not lists(list, device.model) })
    and (if @regions is some(list) { lists(list, device.region) })
    and (if @except_regions is some(list) { not lists(list, device.region) })
    and (if @made_from is some(day) { time.epoch_day(day) <= time.epoch_day(device.made) })
    and (if @made_before is some(day) { time.epoch_day(device.made) < time.epoch_day(day) })
    and (if @version_from is some(from) { from.number <= device.version.number })
    and (if @version_before is some(before) { device.version.number < before.number })
}

pub const list_params: List<Text> = ["models", "except_models", "regions", "except_regions"]

pub const param_names: List<Text> =
  list_params + ["made_from", "made_before", "version_from", "version_before"]

fn names_allowed(only: CommaList?, except: CommaList?) -> Names? {
  claim every key: Text {
    (result is some(allowed) and allowed.holds(key))
      == ((if only is some(list) { list.list.has(key) })
        and if except is some(list) { not list.list.has(key) })
  }

  var allowed = names.all()
  if only is some(listed) { allowed = :only(Frozen.of(listed.list)) }
  if except is some(listed) {
    allowed = allowed.intersection(:except(Frozen.of(listed.list)))
  }

  if allowed.is_empty() { none } else { allowed }
}

fn span_allowed(from: Int?, before: Int?, all: Span) -> Span? {
  (start, end) = (from else all.from, before else all.before)
  if start < end { Span { from: start, before: end } } else { none }
}

pub fn Conditions.coverage(self) -> Coverage {
  // The coverage has just the devices that the conditions allow. It fails only if there are none.
  claim every asked: DeviceView { @allow(asked) == (succeeds and result.holds(asked.device())) }

  models = names_allowed(@models, @except_models)
  regions = names_allowed(@regions, @except_regions)
  made = span_allowed(@made_from?.day_number(), @made_before?.day_number(), all_dates)
  versions = span_allowed(@version_from?.number, @version_before?.number, all_versions)
  Coverage {
    models: error.check_field("except_models", models, "leaves no model"),
    regions: error.check_field("except_regions", regions, "leaves no region"),
    made: error.check_field("made_before", made, "leaves no date"),
    versions: error.check_field("version_before", versions, "leaves no version"),
  }
}

// The conditions that an upload would give for a coverage, without those that allow anything.
// Its lists are Frozen, since thousands of a report's entries may have the same one.
pub data CoverageView is Json {
  models: Frozen<NameList>? = none,
  except_models: Frozen<NameList>? = none,
  regions: Frozen<NameList>? = none,
  except_regions: Frozen<NameList>? = none,
  made_from: time.Date? = none,
  made_before: time.Date? = none,
  version_from: Version? = none,
  version_before: Version? = none,
}

// The conditions of a request that gives each of the view's fields under the same name.
pub spec fn CoverageView.sent_back(self) -> Conditions {
  Conditions {
    models: @models.map(list => CommaList { list: list.value }),
    except_models: @except_models.map(list => CommaList { list: list.value }),
    regions: @regions.map(list => CommaList { list: list.value }),
    except_regions: @except_regions.map(list => CommaList { list: list.value }),
    made_from: @made_from,
    made_before: @made_before,
    version_from: @version_from,
    version_before: @version_before,
  }
}

pub fn CoverageView.of(area: Coverage) -> CoverageView {
  claim every asked: DeviceView {
    result.sent_back().allow(asked) == area.holds(asked.device())
  }

  // An empty list would be refused if it were sent back.
  claim every field in [
    result.models,
    result.except_models,
    result.regions,
    result.except_regions,
  ] {
    if field is some(list) { not list.is_empty() }
  }

  var view = CoverageView {}
  match area.models {
    :only(list) => view.models = list
    :except(list) => if not list.is_empty() { view.except_models = list }
  }

  match area.regions {
    :only(list) => view.regions = list
    :except(list) => if not list.is_empty() { view.except_regions = list }
  }

  (made, versions) = (area.made, area.versions)
  if made.from > all_dates.from { view.made_from = time.Date.from_day_number(made.from) }
  if made.before < all_dates.before { view.made_before = time.Date.from_day_number(made.before) }
  if versions.from > all_versions.from { view.version_from = Version { number: versions.from } }
  if versions.before < all_versions.before {
    view.version_before = Version { number: versions.before }
  }

  view
}

// A device as a customer describes it. An empty date or version counts as left out.
pub data DetailsView { model: Name, region: Name, made: time.Date?, version: Version? }
pub DetailsView is http.Query

pub fn DetailsView.details(self) -> Details {
  Details {
    model: @model.key,
    region: @region.key,
    made: @made?.day_number(),
    version: @version?.number,
  }
}

// A device as examples show it.
pub data DeviceView { model: Name, region: Name, made: time.Date, version: Version }
pub DeviceView is Json

pub fn DeviceView.of(device: Device) -> DeviceView {
  // A customer who describes an example as it's shown asks about that very device.
  claim result.device() == device

  DeviceView {
    model: Name { key: device.model },
    region: Name { key: device.region },
    made: time.Date.from_day_number(device.made),
    version: Version { number: device.version },
  }
}

pub fn DeviceView.device(self) -> Device {
  Device {
    model: @model.key,
    region: @region.key,
    made: @made.day_number(),
    version: @version.number,
  }
}

// The lookup that gives each of the view's fields under the same name.
spec fn DeviceView.sent_back(self) -> DetailsView {
  DetailsView { model: @model, region: @region, made: @made, version: @version }
}

// An example that's shown, and then sent back in a lookup, is about that device and no other.
pub proof fn a_shown_device_reads_back(shown: Device, device: Device) {
  claim DeviceView.of(shown).sent_back().details().fit(device) == (device == shown)
}

// A coverage that's shown, and then sent back as conditions, is accepted and has the same devices.
pub proof fn a_shown_coverage_reads_back(area: Coverage, device: Device) {
  claim CoverageView.of(area).sent_back().coverage().holds(device) == area.holds(device)

  sent = CoverageView.of(area).sent_back()
  prove sent.allow(DeviceView.of(area.member()))
}
