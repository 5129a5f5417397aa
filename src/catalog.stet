// The devices that were really sold.
import ./coverage { Coverage, Device }
import ./merging

// The products may overlap or repeat. A search may keep only those that matter to it.
pub data Catalog { products: List<Frozen<Coverage>> }

pub spec fn Catalog.holds(self, device: Device) -> Bool {
  any product in @products { product.holds(device) }
}

pub fn Catalog.has(self, device: Device) -> Bool {
  claim result == @holds(device)

  @products.any(product => product.has(device))
}

// Stands in for the catalog where every device counts, whether or not it was sold.
pub fn of_everything() -> Catalog {
  claim every device: Device { result.holds(device) }

  Catalog { products: [Frozen.of(coverage.everything())] }
}

pub fn Catalog.example_in(self, area: Coverage) -> Device? {
  claim if result is some(device) {
    area.holds(device) and @holds(device)
  } else {
    every device: Device { not (area.holds(device) and @holds(device)) }
  }

  product = try @products.first_where(product => product.overlaps(area))
  area.intersection(product.value).example()
}

pub spec fn Catalog.is_near(self, area: Coverage) -> Bool { coverage.are_near(@products, area) }

// Keeps the products that have some of the area's devices, or just one if that has them all.
pub fn Catalog.near(self, area: Coverage) -> Catalog {
  claim every device: Device {
    if area.holds(device) { result.holds(device) == @holds(device) }
  }

  claim result.is_near(area)

  Catalog { products: coverage.near(@products, area) }
}

// The area's share of each product.
pub fn Catalog.parts_of(self, area: Coverage) -> List<Coverage> {
  claim every device: Device {
    merging.hold(result, device) == (area.holds(device) and @holds(device))
  }

  @near(area).products.map(product => area.intersection(product.value))
}

// The models that a manual names and that no product has, which may have been mistyped.
pub fn Catalog.unknown_models(self, manual: Coverage) -> List<Text> {
  claim every model: Text {
    result.has(model)
      == (not @products.is_empty()
        and manual.models.listed().has(model)
        and not any product in @products { product.models.holds(model) })
  }

  if @products.is_empty() { return [] }
  manual.models.listed().filter(model => not @products.any(product => product.models.has(model)))
}
