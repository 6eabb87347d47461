type Desk { state: Books = Books {}, seen: Seen = Seen {}, batch: Batch = Batch {} }

fn Desk.read(edit self, line: [u8]) {
  @batch.take_line(edit @state, edit @seen, line, "a.jsonl", 7)
}

fn Desk.bolts(self) -> Int? { @state.stocks.get("bolt")?.on_hand }

fn Desk.messages(self) -> List<Text> { @batch.notices.map(notice => notice.message()) }

const delivery = `{"id":"dock 1","type":"delivery","part":"bolt","quantity":5}`

test "an event that's sent again counts once, however it's spelled" {
  var desk = Desk {}
  desk.read(delivery)
  desk.read(" ")
  desk.read(`{"quantity": 5, "part": "bolt", "type": "delivery", "id": "dock 1"}`)
  expect desk.bolts() == 5 and desk.messages() == []
  expect desk.batch.applied == 1 and desk.batch.repeated == 1
}

test "the records of a batch keep its events from counting after a restart" {
  var first = Desk {}
  first.read(delivery)
  seen = Seen.from_records(first.batch.records) else panic("the records are whole")
  var second = Desk { state: first.state, seen }
  second.read(delivery)
  expect second.bolts() == 5 and second.batch.repeated == 1
  expect Seen.from_records("12 a\nb\n") is none
}

test "a reused id is reported" {
  var desk = Desk {}
  desk.read(delivery)
  desk.read(delivery.replace("5", "6"))
  expect desk.bolts() == 5
  expect desk.messages() == [
    "rejected: a.jsonl line 7: a different event has had that id: " + delivery.replace("5", "6"),
  ]
}

test "a rejected event can be corrected under the same id" {
  var desk = Desk {}
  desk.read(
    each(delivery.replace("5", "-5"), `{"id":"dock 1","type":"refuse","part":"bolt","order":"X"}`)
  )
  expect desk.batch.rejected == 1 and desk.state == Books {}
  desk.read(delivery)
  expect desk.bolts() == 5
}

test "a damaged line is applied or reported, on one line" (position: u8, byte: u8) {
  var desk = Desk {}, line = copy delivery.bytes
  line[Int(position) % line.size] = byte
  desk.read(line)
  expect desk.batch.applied + desk.messages().size == 1
  expect desk.messages().all(message => message.bytes.all(each => each >= 32))
}
