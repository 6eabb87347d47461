test "an event's type says which fields it has" {
  event = parse(`{"id":"e1","type":"withdrawal","part":"bolt","quantity":5,"job":"J1"}`)
  expect event.id == "e1" and event.part == "bolt"
  expect event.action.value == :withdrawal(Withdrawal { quantity: 5, job: "J1" })
}

test "a malformed event is refused" {
  line = each(
    `not JSON`,
    `{"type":"recount","part":"bolt","quantity":5}`,
    `{"id":"a\nb","type":"recount","part":"bolt","quantity":5}`,
    `{"id":"e1","type":"theft","part":"bolt","quantity":5}`,
    `{"id":"e1","type":"recount","part":"bolt ","quantity":5}`,
    `{"id":"e1","type":"recount","part":"bolt","quantity":-1}`,
    `{"id":"e1","type":"recount","part":"bolt","quantity":1.5}`,
    `{"id":"e1","type":"recount","part":"bolt","quantity":1000000001}`,
    `{"id":"e1","type":"withdrawal","part":"bolt","quantity":0}`,
    `{"id":"e1","type":"withdrawal","part":"bolt","quantity":5,"jbo":"J1"}`,
    `{"id":"e1","type":"demand","part":"bolt","quantity":5,"job":"J1","date":"2027-02-30"}`,
  )
  expect parse(line) fails json.Error { .. }
}

test "an event reads back as it was written" (event: Event) {
  expect parse(json.encode(event)) == event
}
