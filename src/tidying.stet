// Rewrites products that may overlap as products that don't. A report that's cut into those has
// each device just once.
import ./catalog { Catalog }
import ./coverage { Coverage, Device }
import ./cuts
import ./merging

// The devices that a report would describe if they were sold.
pub data Wanted { areas: List<Frozen<Coverage>> }

pub spec fn Wanted.holds(self, device: Device) -> Bool {
  any area in @areas { area.holds(device) }
}

// An area that's still to be tidied, with the products and the wanted devices that are near it.
data Portion { area: Coverage, sold: Catalog, wanted: Frozen<Wanted> }

spec fn Portion.holds(self, device: Device) -> Bool { @area.holds(device) and @sold.holds(device) }

spec fn Portion.needs(self, device: Device) -> Bool { @holds(device) and @wanted.holds(device) }

// It has only the area's sold devices, and has all of those that are wanted.
spec fn Portion.is_of(self, area: Coverage, sold: Catalog, wanted: Wanted) -> Bool {
  @sold.is_near(@area) and every device: Device {
    (if @holds(device) { area.holds(device) and sold.holds(device) })
      and if area.holds(device) and sold.holds(device) and wanted.holds(device) { @needs(device) }
  }
}

// Leaves out the products that have no wanted device.
fn Portion.of(area: Coverage, sold: Catalog, wanted: Wanted) -> Portion {
  claim result.is_of(area, sold, wanted)

  nearby = Wanted { areas: coverage.near(wanted.areas, area) }
  products = sold.near(area).products
    .filter(product => nearby.areas.any(each => each.overlaps(product.value)))
  Portion { area, sold: Catalog { products }, wanted: Frozen.of(nearby) }
}

const areas_to_try = 32

// Comparing every product with every wanted area after each cut would be slow, so that waits until
// a cut is seen to leave one of them out.
fn Portion.part(self, area: Coverage) -> Portion {
  claim result.is_of(area, @sold, @wanted.value)

  if @wanted.areas.first_items(areas_to_try).all(each => each.overlaps(area)) {
    Portion { area, sold: @sold.near(area), wanted: @wanted }
  } else {
    Portion.of(area, @sold, @wanted.value)
  }
}

// Describes the area's sold devices again, as products that don't overlap and can't be joined. That
// could take millions of them, so it may leave out any device that isn't `wanted`, and it gives up
// if it needs more than `max_cuts`.
pub fn tidy(sold: Catalog, area: Coverage, wanted: Wanted, max_cuts: Int?) -> Catalog? {
  claim result is not none or max_cuts is not none
  claim if result is some(tidied) {
    every device: Device {
      (if tidied.holds(device) { area.holds(device) and sold.holds(device) })
        and if area.holds(device) and sold.holds(device) and wanted.holds(device) {
          tidied.holds(device)
        }
    }
  }

  var pieces = List<Coverage>(), waiting: List<Portion> = [Portion.of(area, sold, wanted)]
  var cuts_left = max_cuts
  while waiting.pop() is some(portion) {
    invariant every device: Device {
      if merging.hold(pieces, device) or any next in waiting { next.holds(device) } {
        area.holds(device) and sold.holds(device)
      }
    }

    invariant every device: Device {
      if area.holds(device) and sold.holds(device) and wanted.holds(device) {
        merging.hold(pieces, device) or any next in waiting { next.needs(device) }
      }
    }

    invariant every next in waiting { next.sold.is_near(next.area) }
    invariant (cuts_left is none) == (max_cuts is none)

    if portion.sold.products.size <= 1 {
      pieces += portion.sold.parts_of(portion.area)
      continue
    }

    if cuts_left is some(count) {
      if count <= 0 { return none }
      cuts_left = count - 1
    }

    (a, b) = cuts.halve(portion.area, portion.sold.products, :names_first)
    waiting.push(portion.part(b))
    waiting.push(portion.part(a))
  }

  Catalog { products: merging.merge(pieces).map(piece => Frozen.of(piece)) }
}
