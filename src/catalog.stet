// The devices that were really sold.
import ./coverage { Coverage, Device }

// The products may overlap or repeat.
pub data Catalog { products: List<Frozen<Coverage>> }

pub spec fn Catalog.holds(self, device: Device) -> Bool {
  any product in @products { product.holds(device) }
}

// The models that a manual names and that no product has, which may have been mistyped.
pub fn Catalog.unknown_models(self, manual: Coverage) -> List<Text> {
  claim every model: Text {
    result.has(model)
      == (not @products.is_empty()
        and manual.models.listed().has(model)
        and not any product in @products { product.models.holds(model) })
  }

  if @products.is_empty() { return [] }
  manual.models.listed().filter(model => not @products.any(product => product.models.has(model)))
}
