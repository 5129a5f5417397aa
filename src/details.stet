// What a customer knows about their device, and whether that's enough to choose its manual.
import time
import ./coverage { Coverage, Device, all_dates, all_versions }
import ./ranking { Listing }
import ./version

pub data Details { model: Text, region: Text, made: time.DayNumber?, version: version.Number? }

// The details that may be left out, by the names of their parameters.
pub type Detail = made | version

// The device may be the customer's.
pub spec fn Details.fit(self, device: Device) -> Bool {
  device.model == @model
    and device.region == @region
    and (if @made is some(day) { device.made == day })
    and (if @version is some(number) { device.version == number })
}

pub fn Details.are_complete(self) -> Bool { @made is not none and @version is not none }

// A device that fits the details. If any that fits is in the area, then so is this one.
pub fn Details.example_for(self, area: Coverage) -> Device {
  claim @fit(result)
  claim every device: Device {
    if @fit(device) and area.holds(device) { area.holds(result) }
  }

  Device {
    model: @model,
    region: @region,
    made: @made else area.made.from,
    version: @version else area.versions.from,
  }
}

// Returns a detail that was left out, and that the choice of manual depends on.
//
// There's no need to rank the manuals. If one that may apply has only some dates, then so has any
// that overrides it. So a device in it gets a manual that it wouldn't get with another date.
pub fn Details.needed_in(self, library: [Listing]) -> Detail? {
  possible = library.filter(manual => manual.coverage.has(@example_for(manual.coverage.value)))
  if @made is none and possible.any(manual => manual.coverage.made != all_dates) { return :made }
  if @version is none and possible.any(manual => manual.coverage.versions != all_versions) {
    return :version
  }

  none
}
