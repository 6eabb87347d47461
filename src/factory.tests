// A small factory that several modules' tests share. Its days count from 1970-01-01.
import ./books { Books }
import ./catalog { Catalog }
import ./events
import ./units { Day }

pub const catalog_json = `
  {
    "suppliers": {"acme": {"free_shipping": 100}, "brix": {"free_shipping": 500}},
    "parts": {
      "bolt": {"sources": [
        {"supplier": "acme", "pack": 10, "minimum": 20, "pack_price": 5, "lead_days": 5},
        {"supplier": "brix", "pack": 25, "pack_price": 15, "lead_days": 8}
      ]},
      "nut": {"sources": [{"supplier": "acme", "pack_price": 0.01, "lead_days": 10}]},
      "belt": {"safety_stock": 2, "sources": [
        {"supplier": "brix", "pack_price": 40, "lead_days": 3}
      ]}
    }
  }
  `

pub fn usual_catalog() -> Catalog { catalog.parse(catalog_json) }

// Applies an event, given its fields other than the id and the part.
pub fn hear(edit state: Books, name: Str, fields: Str) {
  _ = state.apply(events.parse("\{\"id\":\"e\",\"part\":\"{name}\",{fields}}"))
}

// Plans a job of its own for each day.
pub fn want(edit state: Books, name: Str, quantity: Int, day: Day) {
  date = units.format_day(day)
  hear(
    edit state,
    name,
    `"type":"demand",` + "\"job\":\"J{day}\",\"quantity\":{quantity},\"date\":\"{date}\"",
  )
}
