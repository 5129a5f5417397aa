// Devices, and the sets of them that manuals apply to.
import time
import ./names { Names }
import ./version

pub data Device { model: Text, region: Text, made: time.DayNumber, version: version.Number }

// Some days or versions in a row. It includes `from`, and stops short of `before`.
pub data Span { from: Int, before: Int } where from < before

pub const all_dates = Span { from: -719_528, before: 2_932_897 }  // The range of a time.DayNumber.
pub const all_versions = Span { from: 0, before: version.limit }

pub fn Span.has(self, point: Int) -> Bool { @from <= point < @before }
fn Span.overlaps(self, other: Span) -> Bool { @from < other.before and other.from < @before }
fn Span.is_inside(self, other: Span) -> Bool { other.from <= @from and @before <= other.before }

fn Span.intersection(self, other: Span) -> Span {
  require @overlaps(other)

  Span { from: max(@from, other.from), before: min(@before, other.before) }
}

// The devices that meet all four conditions. There's always at least one.
pub data Coverage { models: Names, regions: Names, made: Span, versions: Span }
  where not models.is_empty()
    and not regions.is_empty()
    and made.is_inside(all_dates)
    and versions.is_inside(all_versions)

pub fn everything() -> Coverage {
  claim every device: Device { result.holds(device) }

  Coverage { models: names.all(), regions: names.all(), made: all_dates, versions: all_versions }
}

// What it means to cover a device. All the claims about coverage come down to this.
pub spec fn Coverage.holds(self, device: Device) -> Bool {
  @models.holds(device.model)
    and @regions.holds(device.region)
    and @made.from <= device.made < @made.before
    and @versions.from <= device.version < @versions.before
}

pub spec fn lies_inside(inner: Coverage, outer: Coverage) -> Bool {
  every device: Device {
    if inner.holds(device) { outer.holds(device) }
  }
}

pub spec fn lies_strictly_inside(inner: Coverage, outer: Coverage) -> Bool {
  lies_inside(inner, outer) and not lies_inside(outer, inner)
}

pub spec fn share_a_device(a: Coverage, b: Coverage) -> Bool {
  any device: Device { a.holds(device) and b.holds(device) }
}

pub fn Coverage.has(self, device: Device) -> Bool {
  claim result == @holds(device)

  @made.has(device.made)
    and @versions.has(device.version)
    and @models.has(device.model)
    and @regions.has(device.region)
}

// A day that a real device could have been made on, for examples.
const usual_day = 18_262  // 2020-01-01

pub fn Coverage.example(self) -> Device {
  claim @holds(result)

  Device {
    model: @models.example(),
    region: @regions.example(),
    made: usual_day.clamp(@made.from, @made.before - 1),
    version: @versions.from,
  }
}

pub fn Coverage.overlaps(self, other: Coverage) -> Bool {
  claim result == share_a_device(self, other)

  proof conditions_meet_in_a_device(self, other)
  @made.overlaps(other.made)
    and @versions.overlaps(other.versions)
    and @models.overlaps(other.models)
    and @regions.overlaps(other.regions)
}

pub fn Coverage.intersection(self, other: Coverage) -> Coverage {
  proved require share_a_device(self, other)
  claim every device: Device {
    result.holds(device) == (@holds(device) and other.holds(device))
  }

  if @is_inside(other) { return self }
  Coverage {
    models: @models.intersection(other.models),
    regions: @regions.intersection(other.regions),
    made: @made.intersection(other.made),
    versions: @versions.intersection(other.versions),
  }
}

pub fn Coverage.is_inside(self, other: Coverage) -> Bool {
  claim result == lies_inside(self, other)

  proof each_condition_lies_inside(self, other)
  @made.is_inside(other.made)
    and @versions.is_inside(other.versions)
    and @models.is_inside(other.models)
    and @regions.is_inside(other.regions)
}

pub fn Coverage.overrides(self, other: Coverage) -> Bool {
  // One manual overrides another exactly when its coverage lies strictly inside the other's.
  claim result == lies_strictly_inside(self, other)

  @is_inside(other) and not other.is_inside(self)
}

pub spec fn are_near(others: [Frozen<Coverage>], area: Coverage) -> Bool {
  every other in others {
    share_a_device(other.value, area) and (others.size == 1 or not lies_inside(area, other.value))
  }
}

// Keeps those that have some of the area's devices, or just one if that has them all.
pub fn near(others: [Frozen<Coverage>], area: Coverage) -> List<Frozen<Coverage>> {
  claim every device: Device {
    if area.holds(device) {
      (any other in result { other.holds(device) }) == any other in others { other.holds(device) }
    }
  }

  claim are_near(result, area)

  var kept = List<Frozen<Coverage>>()
  for other in others {
    if not other.overlaps(area) { continue }
    if area.is_inside(other.value) { return [other] }
    kept.push(other)
  }

  kept
}

pub spec fn Coverage.member(self) -> Device {
  claim @holds(result)

  Device {
    model: @models.member(),
    region: @regions.member(),
    made: @made.from,
    version: @versions.from,
  }
}

// Takes a device that's inside, and varies one of its four properties at a time.
proof fn each_condition_lies_inside(inner: Coverage, outer: Coverage) {
  claim if lies_inside(inner, outer) {
    inner.made.is_inside(outer.made)
      and inner.versions.is_inside(outer.versions)
      and (every model: Text {
        if inner.models.holds(model) { outer.models.holds(model) }
      })
      and (every region: Text {
        if inner.regions.holds(region) { outer.regions.holds(region) }
      })
  }

  if lies_inside(inner, outer) {
    device = inner.member()
    prove outer.holds(Device { ..device, made: inner.made.before - 1 })
    prove outer.holds(Device { ..device, version: inner.versions.before - 1 })
    prove every model: Text {
      if inner.models.holds(model) { outer.models.holds(model) }
    } by {
      prove outer.holds(Device { ..device, model })
    }

    prove every region: Text {
      if inner.regions.holds(region) { outer.regions.holds(region) }
    } by {
      prove outer.holds(Device { ..device, region })
    }
  }
}

// If each of the four conditions has a value in common, those values make up a device.
proof fn conditions_meet_in_a_device(a: Coverage, b: Coverage) {
  claim every model: Text {
    every region: Text {
      if a.models.holds(model)
          and b.models.holds(model)
          and a.regions.holds(region)
          and b.regions.holds(region)
          and a.made.overlaps(b.made)
          and a.versions.overlaps(b.versions) {
        share_a_device(a, b)
      }
    }
  } by {
    made = max(a.made.from, b.made.from)
    device = Device { model, region, made, version: max(a.versions.from, b.versions.from) }
    prove a.holds(device) and b.holds(device)
  }
}
