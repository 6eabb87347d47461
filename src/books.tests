// Applies an event for the part "bolt", given its other fields.
fn Books.hear(edit self, fields: Str) -> Notice? {
  @apply(events.parse(`{"id":"e","part":"bolt",` + fields + "}"))
}

fn Books.bolts(self) -> Stock { @stocks.get("bolt") else panic("no event has named bolts") }

test "each kind of movement reaches its part" {
  var books = Books {}
  _ = books.hear(`"type":"recount","quantity":50`)
  _ = books.hear(`"type":"demand","job":"J1","quantity":30,"date":"1970-01-11"`)
  _ = books.hear(`"type":"withdrawal","job":"J1","quantity":10`)
  _ = books.hear(`"type":"delivery","quantity":3`)
  expect books.bolts().on_hand == 43
  expect books.bolts().demands.values() == [stock.Demand { day: 10, quantity: 20 }]
}

fn with_open_line() -> Books {
  line = stock.Line { order: "RO-1", supplier: "acme", quantity: 100, due: 10 }
  Books { stocks: Map.of_pairs([("bolt", Stock { lines: [line] })]) }
}

fn Books.outstanding(self) -> List<Int> { @bolts().lines.map(line => line.outstanding()) }

fn declined(pieces: Int) -> Notice {
  :declined(part: "bolt", order: "RO-1", supplier: "acme", pieces: pieces)
}

test "a line is delivered in parts, and anything extra is shelved too" {
  var books = with_open_line()
  expect books.hear(`"type":"delivery","order":"RO-1","quantity":60`) is none
  expect books.outstanding() == [40]
  expect books.hear(`"type":"delivery","order":"RO-1","quantity":45`) is none
  expect books.outstanding() == [] and books.bolts().on_hand == 105
}

test "a delivery for no open line is shelved and reported" {
  var books = with_open_line()
  expect books.hear(`"type":"delivery","order":"RO-2","quantity":60`)
    == :unexpected_delivery(part: "bolt", order: "RO-2", quantity: 60)
  expect books.outstanding() == [100] and books.bolts().on_hand == 60
}

test "a confirmation may move the due date" {
  var books = with_open_line()
  expect books.hear(`"type":"confirm","order":"RO-1"`) is none
  expect books.bolts().lines[0].is_confirmed and books.bolts().lines[0].due == 10
  expect books.hear(`"type":"confirm","order":"RO-1","date":"1970-01-21"`) is none
  expect books.outstanding() == [100] and books.bolts().lines[0].due == 20
}

test "a reduction gives the line's new total, so repeating it takes off no more" {
  var books = with_open_line()
  _ = books.hear(`"type":"delivery","order":"RO-1","quantity":30`)
  expect books.hear(`"type":"reduce","order":"RO-1","quantity":80`) == declined(20)
  expect books.hear(`"type":"reduce","order":"RO-1","quantity":80`) is none
  expect books.outstanding() == [50]
}

test "a refusal, or a reduction to what has come, closes the line" {
  var books = with_open_line()
  _ = books.hear(`"type":"delivery","order":"RO-1","quantity":30`)
  reply = each(`"type":"refuse"`, `"type":"reduce","quantity":30`, `"type":"reduce","quantity":9`)
  expect books.hear(reply + `,"order":"RO-1"`) == declined(70)
  expect books.outstanding() == [] and books.bolts().on_hand == 30
}

test "a reply that doesn't fit a line changes nothing" {
  var books = with_open_line()
  expect books.hear(`"type":"refuse","order":"RO-2"`) fails :no_open_line
  expect books.hear(`"type":"reduce","order":"RO-1","quantity":101`) fails :more_than_line
  expect books == with_open_line()
}

test "an outside order can't take a number that is or will be in use" {
  var books = Books {}
  fields = `"type":"ordered","supplier":"zed","quantity":7,"date":"1970-01-11","order":`
  expect books.hear(fields + `"RO-000009"`) fails :own_number
  expect books.hear(fields + `"P7"`) is none
  expect books.hear(fields + `"P7"`) fails :already_open
  expect books.outstanding() == [7]
}
