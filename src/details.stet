// What a customer knows about their device, and whether that's enough to choose its manual.
import time
import ./coverage { Coverage, Device, Span, all_dates, all_versions }
import ./ranking { Listing, is_best }
import ./version

pub data Details { model: Text, region: Text, made: time.DayNumber?, version: version.Number? }

// The details that may be left out, by the names of their parameters.
pub type Detail = made | version

// The device may be the customer's.
pub spec fn Details.fit(self, device: Device) -> Bool {
  device.model == @model
    and device.region == @region
    and (if @made is some(day) { device.made == day })
    and (if @version is some(number) { device.version == number })
}

// Both devices may be the customer's, and they differ in nothing but this detail.
pub spec fn Details.fit_both(self, a: Device, b: Device, detail: Detail) -> Bool {
  @fit(a) and @fit(b) and match detail {
    :made => a.version == b.version
    :version => a.made == b.made
  }
}

// That detail alone can decide whether some manual is the best.
pub spec fn Details.lack(self, detail: Detail, library: [Listing]) -> Bool {
  any manual in library {
    any a: Device {
      any b: Device {
        @fit_both(a, b, detail) and is_best(library, manual, a) and not is_best(library, manual, b)
      }
    }
  }
}

pub fn Details.are_complete(self) -> Bool { @made is not none and @version is not none }

// A device that fits the details. If any that fits is in the area, then so is this one.
pub fn Details.example_for(self, area: Coverage) -> Device {
  claim @fit(result)
  claim every device: Device {
    if @fit(device) and area.holds(device) { area.holds(result) }
  }

  Device {
    model: @model,
    region: @region,
    made: @made else area.made.from,
    version: @version else area.versions.from,
  }
}

// Returns a detail that was left out, and that the choice of manual depends on.
//
// There's no need to rank the manuals. If one that may apply has only some dates, then so has any
// that overrides it. So a device in it gets a manual that it wouldn't get with another date.
pub fn Details.needed_in(self, library: [Listing]) -> Detail? {
  claim (result is some(:made)) == @lack(:made, library)
  claim (result is some(:version)) == (@lack(:version, library) and not @lack(:made, library))
  claim if result is none {
    every manual in library {
      every a: Device {
        every b: Device {
          if @fit(a) and @fit(b) { manual.coverage.holds(a) == manual.coverage.holds(b) }
        }
      }
    }
  }

  possible = library.filter(manual => manual.coverage.has(@example_for(manual.coverage.value)))

  if @made is none
      and possible.first_where(each => each.coverage.made != all_dates) is some(dated) {
    proof a_range_decides(self, library, dated, @example_for(dated.coverage.value), :made)
    return :made
  }

  if @version is none
      and possible.first_where(each => each.coverage.versions != all_versions) is some(versioned) {
    proof a_range_decides(
      self,
      library,
      versioned,
      @example_for(versioned.coverage.value),
      :version,
    )
    return :version
  }

  none
}

// The device's best manual lies inside this one, so it isn't the best outside this one's range.
proof fn a_range_decides(
  given: Details,
  library: [Listing],
  manual: Listing,
  device: Device,
  detail: Detail,
) {
  require library.has(manual), given.fit(device), manual.coverage.holds(device)
  require match detail {
    :made => given.made is none and manual.coverage.made != all_dates
    :version => given.version is none and manual.coverage.versions != all_versions
  }

  claim given.lack(detail, library)

  Coverage { made, versions, .. } = manual.coverage.value
  outside = match detail {
    :made => Device { ..device, made: end_outside(made, all_dates) }
    :version => Device { ..device, version: end_outside(versions, all_versions) }
  }

  best = ranking.best_inside(library, manual, device)
  prove is_best(library, best, device) and not is_best(library, best, outside)
}

spec fn end_outside(part: Span, all: Span) -> Int {
  if part.from > all.from { all.from } else { all.before - 1 }
}
