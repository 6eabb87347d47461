import codec
import file_details
import sim
import system { FakeDisk }
import ./factory
import ./views

with Fs, Disk, FileInfo, FileControl = FakeDisk.new()

fn open_works() -> (Store, Seen) {
  io.make_folders("works")
  open(locked.lock("works"))
}

// Places the next order, unless there have been two.
fn order_up_to_two() {
  (opened, _) = open_works()
  var store = opened
  while store.books().orders_placed < 2 {
    name = store.books().next_order_number()
    store.commit("1 {name}\n", [Outgoing { tray: :outbox, name, contents: name }])
  }
}

test "after any crash, the outbox has just the orders that the books have" {
  simulate(() => sim.with_crashes(() => {
    order_up_to_two() catch _ {}
  }))

  Disk.restart(Sim.below(9))

  _ = open_works()
  placed = List.filled_by(read_books("works").orders_placed, at => "RO-00000{at + 1}")
  expect io.list_names("works/outbox") == placed

  order_up_to_two()
  expect io.read_text("works/state/seen") == "1 RO-000001\n1 RO-000002\n"
}

test "an order that has been collected isn't sent again" {
  order_up_to_two()
  io.remove("works/outbox/RO-000002")
  order_up_to_two()
  expect io.list_names("works/outbox") == ["RO-000001"]
}

test "the books can be read through a link that stays inside the worker's folder" {
  order_up_to_two()
  io.rename("works/state/books", "works/moved")
  file_details.make_symlink("../moved", "works/state/books")
  expect read_books("works").orders_placed == 2
}

test "lost or damaged state is refused, and not replaced" {
  order_up_to_two()
  name: Text = each("books", "seen")
  if each(true, false) {
    io.remove("works/state/{name}")
  } else {
    io.save("works/state/{name}", "?")
  }

  expect open_works() fails Damaged { file: "state/{name}" }
}

test "ids that are garbled are refused, since their events could count again" {
  order_up_to_two()
  io.save("works/state/seen", "1 RO-000001\n? RO-000002\n")
  expect open_works() fails Damaged { file: "state/seen" }
}

test "nothing is saved or sent once the ids have been cut short under a running worker" {
  order_up_to_two()
  (opened, _) = open_works()
  var store = opened
  io.save("works/state/seen", "1 RO-000001\n")
  name = store.books().next_order_number()
  expect store.commit("1 {name}\n", [
    Outgoing { tray: :outbox, name, contents: name },
  ]) fails Damaged { file: "state/seen" }
  expect read_books("works").orders_placed == 2
  expect io.list_names("works/outbox") == ["RO-000001", "RO-000002"]
}

fn read_earlier(base64: Str) -> Books {
  Fs.files["works/state/books"] = codec.from_base64(base64) else panic("it's base64")
  read_books("works")
}

// One of the earliest builds saved these. J needs 200 bolts, and acme cut H1 from 110 to 100.
const earliest_books =
  "g0sPSZ3Es2FiwPvSSjAwMDAwMS50eHQYRIW9TFpyxoOw6qH8GY5RYAABYkRib2x0hVkOwhI4YNjHo94AYURhY21l"
    + "YkFKgqrEssUYyBmsUaEHwhIeNrtjFYSqxAj1BPtgAEJIMURhY21lGGQBGZFR4A=="

test "all that's missing is moved for a refusal that was saved with no total" {
  expect views.status(read_earlier(earliest_books), factory.usual_catalog(), 0).lines()[..3] == [
    "Basket for brix: 60.00 of 500.00, leaves by 2027-03-23",
    "part  quantity   cost  needed on   order by",
    "bolt       100  60.00  2027-03-31  2027-03-23",
  ]
}

// An earlier build saved these. J needs 500 bolts. Brix declined 1, and then acme cut RO-000001
// from 500 to 400, and delivered 7.
const version_1_books =
  "g0sPSZ3Es2FiwPvSSjAwMDAwMi50eHQYcIW9TFpyxoOw6qH8GadRYVhDbm8gc291cmNlOiAxMDAgb2YgYm9sdCBu"
    + "ZWVkZWQgYnkgMjAyNy0wMy0zMSwgZGVjbGluZWQgYnkgYnJpeCwgYWNtZQECYkRib2x0hVkOwhI4YNjHo94HYkRi"
    + "cml4RGFjbWViQUqCqsSyxRn0ARmsUaEHwhIeNrtjFYSqxAj1BPthRGJyaXgHSVJPLTAwMDAwMURhY21lGZABARms"
    + "URhk"

test "a refusal that an earlier build saved counts for any number, waiting or on a line" {
  var state = read_earlier(version_1_books)
  later_events: List<List<Str>> = [
    [],
    // Brix's refusal comes back from the line.
    [
      `"type":"retry"`,
      `"type":"delivery","quantity":100`,
      `"type":"reduce","order":"RO-000001","quantity":300`,
    ],
    // It's pooled with a new one.
    [
      `"type":"ordered","order":"H2","supplier":"brix","quantity":1,"date":"2027-03-26"`,
      `"type":"refuse","order":"H2"`,
    ],
  ]
  for fields in later_events[each(0..3)] { factory.hear(edit state, "bolt", fields) }
  expect views.status(state, factory.usual_catalog(), 0)
    .ends_with("no source: 100 of bolt needed by 2027-03-31, declined by brix, acme\n")
}

// J needs 500 bolts. Brix declined 50. Then acme cut 200, which are on brix's RO-000002, and 30
// more, which are waiting.
const version_2_books =
  "g0sPSZ3Es2FiwPvSSjAwMDAwMy50eHQYdYW9TFpyxoOw6qH8GZBRYVhCbm8gc291cmNlOiAzMCBvZiBib2x0IG5l"
    + "ZWRlZCBieSAyMDI3LTAzLTMxLCBkZWNsaW5lZCBieSBicml4LCBhY21lAgNiRGJvbHSHAABZDsISOGC5ldjHo94C"
    + "AGREYnJpeIKqtLT/AGIBGDJEYWNtZYKqtLT/AGIDGB5iQUqCqsSyxRn0ARmsUQOiCAAAwhIeNrtjFYSqxAj1BPsC"
    + "YkRicml4gqq0tP8AYgEYMgBJUk8tMDAwMDAxRGFjbWUZDgEBGZNRAmJEYWNtZYKqtLT/AGICGMgASVJPLTAwMDAw"
    + "MkRicml4GMgAGZJRGB4="

test "refusals that were saved with their counts keep them, and the next cut is a new one" {
  var state = read_earlier(version_2_books)
  expect views.status(state, factory.usual_catalog(), 0)
    .ends_with("no source: 30 of bolt needed by 2027-03-31, declined by brix, acme\n")
  factory.hear(edit state, "bolt", `"type":"refuse","order":"RO-000002"`)
  expect views.status(state, factory.usual_catalog(), 0)
    .ends_with("no source: 230 of bolt needed by 2027-03-31, declined by brix, acme\n")
}
