// Takes in lines of input, so that each event counts once however often it's sent.
import fnv
import json
import ./books { Books }
import ./events
import ./notices { Notice }
import ./units { Name }

// The events that have been applied. A hash of each tells a resent event from a reused id.
pub type Seen { hashes: Map<Text, u64> = Map() }

// Reads the `records` of earlier batches. Returns none if they're damaged.
pub fn Seen.from_records(records: [u8]) -> Seen? {
  var seen = Seen {}
  for record in (try records.utf8()).split('\n') {
    if record.is_empty() { continue }
    (hash, id) = record.cut(' ')
    seen.hashes[try id] = try hash.to_u64()
  }

  seen
}

// What has been taken in since the last save.
pub data Batch {
  applied: Size = 0,
  repeated: Size = 0,
  rejected: Size = 0,
  last_id: Name? = none,
  records: Text = "",  // a line for each event that was added to Seen
  notices: List<Notice> = [],
}

pub fn Batch.line_count(self) -> Int { @applied + @repeated + @rejected }

pub fn Batch.summary(self) -> Text {
  counts = "saved: {@applied} new, {@repeated} repeated, {@rejected} rejected"
  if @last_id is some(id) { "{counts}, up to {id}" } else { counts }
}

data Rejection { why: Text }

// `origin` and `number` say where the line is from, in case it's rejected.
pub fn Batch.take_line(
  edit self,
  edit state: Books,
  edit seen: Seen,
  line: [u8],
  origin: Str,
  number: Int,
) {
  if line.trim().is_empty() { return }
  @take_event(edit state, edit seen, line) catch e {
    @rejected += 1
    @notices.push(:rejected(origin: "{origin} line {number}", why: e.why, line: line.utf8_lossy()))
  }
}

// A rejected event's id isn't used up, so it can be corrected and sent again.
fn Batch.take_event(edit self, edit state: Books, edit seen: Seen, line: [u8]) {
  claim if fails {
    identical(state, old state) and identical(seen, old seen) and identical(self, old self)
  }

  // No id is forgotten, and an event whose id is known changes nothing.
  claim every id, hash in old seen.hashes { seen.hashes.get(id) == hash }
  claim if events.parse(line) returns sent {
    if (old seen.hashes).has(sent.id) {
      identical(state, old state) and @records == old @records
    } else {
      Books.apply.calls.size == 1 and succeeds == (Books.apply(event: sent) returned _)
    }
  }

  claim if succeeds { events.parse(line) returns sent and seen.hashes.has(sent.id) }

  // An id that's new is among the records to be saved, after those that were there.
  claim if succeeds and events.parse(line) returns sent and not (old seen.hashes).has(sent.id) {
    @records == old @records + "{seen.hashes[sent.id]} {sent.id}\n"
  }

  // What the books have to say about it is kept for the report.
  claim every Books.apply(_, _) returned said {
    if said is some(news) { @notices.has(news) }
  }

  event = events.parse(line) catch e { fail Rejection { why: "{e}" } }
  hash = fnv.hash_64(json.encode(event))
  if seen.hashes.get(event.id) is some(earlier) {
    if earlier != hash { fail Rejection { why: "a different event has had that id" } }
    @repeated += 1
  } else {
    notice = state.apply(event) catch misfit { fail Rejection { why: misfit.message } }
    if notice is some(news) { @notices.push(news) }
    seen.hashes[event.id] = hash
    @records.add("{hash} {event.id}\n")
    @applied += 1
  }

  @last_id = event.id
}
