// The devices that were really sold.
import ./coverage { Coverage, Device, lies_inside, share_a_device }

// The products may overlap or repeat.
pub data Catalog { products: List<Frozen<Coverage>> }

pub spec fn Catalog.holds(self, device: Device) -> Bool {
  any product in @products { product.holds(device) }
}

pub fn Catalog.has(self, device: Device) -> Bool {
  claim result == @holds(device)

  @products.any(product => product.has(device))
}

// Stands in for the catalog where every device counts, whether or not it was sold.
pub fn of_everything() -> Catalog {
  claim every device: Device { result.holds(device) }

  Catalog { products: [Frozen.of(coverage.everything())] }
}

pub fn Catalog.example_in(self, area: Coverage) -> Device? {
  claim if result is some(device) {
    area.holds(device) and @holds(device)
  } else {
    every device: Device { not (area.holds(device) and @holds(device)) }
  }

  product = try @products.first_where(product => product.overlaps(area))
  area.intersection(product.value).example()
}

// Keeps the products that have some of the area's devices, or just one if that has them all.
pub fn Catalog.near(self, area: Coverage) -> Catalog {
  claim every device: Device {
    if area.holds(device) { result.holds(device) == @holds(device) }
  }

  claim every product in result.products {
    share_a_device(product.value, area)
      and (result.products.size == 1 or not lies_inside(area, product.value))
  }

  var products = List<Frozen<Coverage>>()
  for product in @products {
    if not product.overlaps(area) { continue }
    if area.is_inside(product.value) { return Catalog { products: [product] } }
    products.push(product)
  }

  Catalog { products }
}

// The models that a manual names and that no product has, which may have been mistyped.
pub fn Catalog.unknown_models(self, manual: Coverage) -> List<Text> {
  claim every model: Text {
    result.has(model)
      == (not @products.is_empty()
        and manual.models.listed().has(model)
        and not any product in @products { product.models.holds(model) })
  }

  if @products.is_empty() { return [] }
  manual.models.listed().filter(model => not @products.any(product => product.models.has(model)))
}
