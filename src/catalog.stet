// What can be bought, from whom and on what terms. Purchasing keeps this in catalog.json.
import json { Json }
import ./units { Days, Money, Name, PositiveQuantity, Quantity }

pub data Supplier { free_shipping: Money }

// One supplier's terms for one part.
pub data Source {
  supplier: Name,
  pack: PositiveQuantity = 1,
  minimum: Quantity = 0,
  pack_price: Money,
  lead_days: Days,
}

// The sources are in order of preference.
pub data Part { safety_stock: Quantity = 0, sources: List<Source> = [] }

pub data Catalog { suppliers: Map<Name, Supplier>, parts: Map<Name, Part> }
pub Catalog is Json

pub data InvalidCatalog { why: Text }

pub fn parse(contents: [u8]) -> Catalog {
  // No need can be left without a basket to go in.
  claim if succeeds {
    every _, part in result.parts {
      every source in part.sources { result.suppliers.has(source.supplier) }
    }
  }

  catalog = json.decode_strict<Catalog>(contents) catch e { fail InvalidCatalog { why: "{e}" } }
  for name, part in catalog.parts {
    var listed = Set<Text>()
    for source in part.sources {
      if not catalog.suppliers.has(source.supplier) {
        fail InvalidCatalog { why: "{name} comes from {source.supplier}, which isn't a supplier" }
      }

      if not listed.add(source.supplier) {
        fail InvalidCatalog { why: "{name} lists {source.supplier} twice" }
      }
    }
  }

  catalog
}

// Returns how many pieces to order, to get at least `missing` of them.
pub fn Source.order_quantity(self, missing: Int) -> Int {
  require missing > 0
  claim result % @pack == 0
  claim result >= missing and result >= @minimum

  // One pack fewer wouldn't do.
  claim result - @pack < max(missing, @minimum)

  max(missing, @minimum).ceil_div(@pack) * @pack
}

pub fn Source.cost_in_cents(self, quantity: Int) -> i128 {
  // Each pack costs the pack price, with no rounding.
  claim every packs: Int {
    if quantity == packs * @pack { result == packs * @pack_price.units }
  }

  claim never panics

  i128(quantity / @pack) * i128(@pack_price.units)
}
