// What purchasing is told.
import printf
import ./units { Day, Name, format_day }

pub type Notice =
  | rejected(origin: Text, why: Text, line: Text)
  | unreadable(file: Text)
  | bad_catalog(why: Text)
  | declined(part: Name, order: Name, supplier: Name, pieces: Int)
  | unexpected_delivery(part: Name, order: Name, quantity: Int)
  | unmatched_delivery(part: Name, quantity: Int, orders: List<Name>)
  | no_source(part: Name, quantity: Int, short_on: Day, asked: List<Name>)
  | asked_again(part: Name, declined: Int, missing: Int)
  | runs_out(part: Name, day: Day)
  | overdue(part: Name, order: Name, quantity: Int, due: Day)

pub fn Notice.message(self) -> Text { printf.replace_control_chars(@wording()) }

fn Notice.wording(self) -> Text {
  match self {
    :rejected(origin, why, line) => "rejected: {origin}: {why}: {line}"
    :unreadable(file) => "unreadable: {file} was skipped, since permission was denied"
    :bad_catalog(why) => "catalog: the earlier one is still in use: {why}"
    :declined(name, order, supplier, pieces) =>
      "declined: {supplier} won't deliver {pieces} of {name} on {order}"
    :unexpected_delivery(name, order, quantity) =>
      "unexpected: {quantity} of {name} were shelved, but {order} has no open line for them"
    :unmatched_delivery(name, quantity, orders) => {
      open = orders.join(", ")
      "unmatched: {quantity} of {name} were shelved with no order, and may belong to {open}"
    }
    :no_source(name, quantity, short_on, asked) => {
      why = if asked.is_empty() {
        "and the catalog has no supplier for it"
      } else {
        "declined by {asked.join(", ")}"
      }

      "no source: {quantity} of {name} needed by {format_day(short_on)}, {why}"
    }
    :asked_again(name, declined, missing) =>
      "no other source: {declined} of {name} will be asked for again, now that {missing} are needed"
    :runs_out(name, day) => "runs out: {name} on {format_day(day)}, before what's ordered can come"
    :overdue(name, order, quantity, due) =>
      "overdue: {quantity} of {name} on {order}, due {format_day(due)}"
  }
}
