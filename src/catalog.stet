// The devices that were really sold.
import ./coverage { Coverage, Device, lies_inside, share_a_device }
import ./cuts
import ./merging

// The products may overlap or repeat.
pub data Catalog { products: List<Frozen<Coverage>> }

pub spec fn Catalog.holds(self, device: Device) -> Bool {
  any product in @products { product.holds(device) }
}

pub fn Catalog.has(self, device: Device) -> Bool {
  claim result == @holds(device)

  @products.any(product => product.has(device))
}

// Stands in for the catalog where every device counts, whether or not it was sold.
pub fn of_everything() -> Catalog {
  claim every device: Device { result.holds(device) }

  Catalog { products: [Frozen.of(coverage.everything())] }
}

pub fn Catalog.example_in(self, area: Coverage) -> Device? {
  claim if result is some(device) {
    area.holds(device) and @holds(device)
  } else {
    every device: Device { not (area.holds(device) and @holds(device)) }
  }

  product = try @products.first_where(product => product.overlaps(area))
  area.intersection(product.value).example()
}

spec fn Catalog.is_near(self, area: Coverage) -> Bool {
  every product in @products {
    share_a_device(product.value, area)
      and (@products.size == 1 or not lies_inside(area, product.value))
  }
}

// Keeps the products that have some of the area's devices, or just one if that has them all.
pub fn Catalog.near(self, area: Coverage) -> Catalog {
  claim every device: Device {
    if area.holds(device) { result.holds(device) == @holds(device) }
  }

  claim result.is_near(area)

  var products = List<Frozen<Coverage>>()
  for product in @products {
    if not product.overlaps(area) { continue }
    if area.is_inside(product.value) { return Catalog { products: [product] } }
    products.push(product)
  }

  Catalog { products }
}

// The area's share of each product.
pub fn Catalog.parts_of(self, area: Coverage) -> List<Coverage> {
  claim every device: Device {
    merging.hold(result, device) == (area.holds(device) and @holds(device))
  }

  @near(area).products.map(product => area.intersection(product.value))
}

// An area that's still to be tidied, with the products and the wanted devices that are near it.
data Portion { area: Coverage, sold: Catalog, wanted: Frozen<Catalog> }

spec fn Portion.holds(self, device: Device) -> Bool { @area.holds(device) and @sold.holds(device) }

spec fn Portion.needs(self, device: Device) -> Bool { @holds(device) and @wanted.holds(device) }

// It has only the area's sold devices, and has all of those that are wanted.
spec fn Portion.is_of(self, area: Coverage, sold: Catalog, wanted: Catalog) -> Bool {
  @sold.is_near(@area) and every device: Device {
    (if @holds(device) { area.holds(device) and sold.holds(device) })
      and if area.holds(device) and sold.holds(device) and wanted.holds(device) { @needs(device) }
  }
}

// Leaves out the products that have no wanted device.
fn Portion.of(area: Coverage, sold: Catalog, wanted: Catalog) -> Portion {
  claim result.is_of(area, sold, wanted)

  nearby = wanted.near(area)
  products = sold.near(area).products
    .filter(product => nearby.products.any(each => each.overlaps(product.value)))
  Portion { area, sold: Catalog { products }, wanted: Frozen.of(nearby) }
}

const areas_to_try = 32

// Comparing every product with every wanted area after each cut would be slow, so that waits until
// a cut is seen to leave one of them out.
fn Portion.part(self, area: Coverage) -> Portion {
  claim result.is_of(area, @sold, @wanted.value)

  if @wanted.products.first_items(areas_to_try).all(each => each.overlaps(area)) {
    Portion { area, sold: @sold.near(area), wanted: @wanted }
  } else {
    Portion.of(area, @sold, @wanted.value)
  }
}

// Describes the area's sold devices again, as products that don't overlap and can't be joined. That
// could take millions of them, so it may leave out any device that isn't `wanted`, and it gives up
// if it needs more than `max_cuts`.
pub fn Catalog.tidied_in(self, area: Coverage, wanted: Catalog, max_cuts: Int?) -> Catalog? {
  claim result is not none or max_cuts is not none
  claim if result is some(tidied) {
    every device: Device {
      (if tidied.holds(device) { area.holds(device) and @holds(device) })
        and if area.holds(device) and @holds(device) and wanted.holds(device) {
          tidied.holds(device)
        }
    }
  }

  var pieces = List<Coverage>(), waiting: List<Portion> = [Portion.of(area, self, wanted)]
  var cuts_left = max_cuts
  while waiting.pop() is some(portion) {
    invariant every device: Device {
      if merging.hold(pieces, device) or any next in waiting { next.holds(device) } {
        area.holds(device) and @holds(device)
      }
    }

    invariant every device: Device {
      if area.holds(device) and @holds(device) and wanted.holds(device) {
        merging.hold(pieces, device) or any next in waiting { next.needs(device) }
      }
    }

    invariant every next in waiting { next.sold.is_near(next.area) }
    invariant (cuts_left is none) == (max_cuts is none)

    if portion.sold.products.size <= 1 {
      pieces += portion.sold.parts_of(portion.area)
      continue
    }

    if cuts_left is some(count) {
      if count <= 0 { return none }
      cuts_left = count - 1
    }

    (a, b) = cuts.halve(portion.area, portion.sold.products, :names_first)
    waiting.push(portion.part(b))
    waiting.push(portion.part(a))
  }

  Catalog { products: merging.merge(pieces).map(piece => Frozen.of(piece)) }
}

// The models that a manual names and that no product has, which may have been mistyped.
pub fn Catalog.unknown_models(self, manual: Coverage) -> List<Text> {
  claim every model: Text {
    result.has(model)
      == (not @products.is_empty()
        and manual.models.listed().has(model)
        and not any product in @products { product.models.holds(model) })
  }

  if @products.is_empty() { return [] }
  manual.models.listed().filter(model => not @products.any(product => product.models.has(model)))
}
