// Helpers for the tests that run the real main on a simulated machine. Its folder is w.
import file_details
import io
import server/scenarios { CommandResult, run_command, write_file }
import ../factory
import ../main

pub fn with_tool(scene: fn()) {
  scenarios.run(
    main.main,
    autostart: false,
    files: [("w/catalog.json", factory.catalog_json)],
    scene,
  )
}

pub const once = "once w --today 2027-03-01"

pub fn printed(lines: [Str]) -> CommandResult {
  CommandResult { stdout: lines.map(line => "{line}\n").join("") }
}

// Returns a supplier's entry for `write_catalog`. `order_days` is JSON.
pub fn supplier_entry(name: Str, free_shipping: Int, order_days: Str? = none) -> Text {
  days = if order_days is some(listed) { ", \"order_days\": {listed}" } else { "" }
  "\"{name}\": \{\"free_shipping\": {free_shipping}{days}}"
}

pub const acme: Text = supplier_entry("acme", 100)
pub const brix: Text = supplier_entry("brix", 250)
pub const cobb: Text = supplier_entry("cobb", 250)

// No test's basket is large enough for these to ship it free.
pub const never_free: List<Text> = ["acme", "brix", "cobb"].map(name => supplier_entry(name, 1000))

pub const two_sources = `
  "bolt": {"sources": [
    {"supplier": "acme", "pack": 50, "minimum": 100, "pack_price": 12.5, "lead_days": 5},
    {"supplier": "brix", "pack": 20, "pack_price": 6, "lead_days": 3}
  ]}
  `

// `parts` has the members of that JSON object.
pub fn write_catalog(suppliers: [Text], parts: Str, cover_days: Int? = none) {
  cover = if cover_days is some(days) { "\"cover_days\": {days}, " } else { "" }
  listed = suppliers.join(", ")
  write_file("w/catalog.json", "\{{cover}\"suppliers\": \{{listed}}, \"parts\": \{{parts}}}")
}

// `fields` are the event's members other than its id and its part's name.
pub fn event_line(id: Str, name: Str, fields: Str) -> Text {
  "\{\"id\":\"{id}\",\"part\":\"{name}\",{fields}}\n"
}

pub const no_belts = `{"id":"count","type":"recount","part":"belt","quantity":0}` + "\n"

pub fn bolts_needed(date: Str) -> Text {
  event_line("plan", "bolt", `"type":"demand","job":"J1","quantity":30,"date":` + "\"{date}\"")
}

// Runs `once` on a file of events, given the id, the part and the other fields of each.
pub fn once_with_parts(date: Str, events: [(Text, Text, Text)]) -> CommandResult {
  lines = events.map(((id, name, fields)) => event_line(id, name, fields))
  write_file("w/inbox/{date}.jsonl", lines.join(""))
  run_command("once w --today {date}")
}

// Runs `once` on a file of events for bolts.
pub fn once_with(date: Str, events: [(Text, Text)]) -> CommandResult {
  name: Text = "bolt"
  once_with_parts(date, events.map(((id, fields)) => (id, name, fields)))
}

// `path` is inside w.
pub fn set_mode(path: Str, mode: u16) {
  scenarios.main_host().run_function(() => {
    file_details.set_metadata(io.Folder.open_to_edit("w"), path, mode: mode) catch e {
      panic("{e}")
    }
  })
}
