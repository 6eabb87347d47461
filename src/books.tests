// Applies an event for the part "bolt", given its other fields.
fn Books.hear(edit self, fields: Str) {
  @apply(events.parse(`{"id":"e","part":"bolt",` + fields + "}"))
}

fn Books.bolts(self) -> Stock { @stocks.get("bolt") else panic("no event has named bolts") }

test "each kind of movement reaches its part" {
  var books = Books {}
  books.hear(`"type":"recount","quantity":50`)
  books.hear(`"type":"demand","job":"J1","quantity":30,"date":"1970-01-11"`)
  books.hear(`"type":"withdrawal","job":"J1","quantity":10`)
  books.hear(`"type":"delivery","quantity":3`)
  expect books.bolts().on_hand == 43
  expect books.bolts().demands.values() == [stock.Demand { day: 10, quantity: 20 }]
}
