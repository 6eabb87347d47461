// What purchasing is told.
import printf
import ./units { Day, Name, format_day }

pub type Notice =
  | rejected(origin: Text, why: Text, line: Text)
  | unreadable(file: Text)
  | bad_catalog(why: Text)
  | declined(part: Name, order: Name, supplier: Name, remainder: Int)
  | unexpected_delivery(part: Name, order: Name, quantity: Int)
  | unmatched_delivery(part: Name, quantity: Int, orders: List<Name>)
  | unsourced(part: Name, quantity: Int, short_on: Day, asked: List<Name>)
  | asked_again(part: Name, declined: Int, missing: Int)
  | runs_out(part: Name, day: Day)
  | overdue(part: Name, order: Name, quantity: Int, due: Day)

pub fn Notice.message(self) -> Text { printf.replace_control_chars(@wording()) }

fn Notice.wording(self) -> Text {
  match self {
    :rejected(origin, why, line) => "rejected: {origin}: {why}: {line}"
    :unreadable(file) => "unreadable: {file} was skipped, since permission was denied"
    :bad_catalog(why) => "catalog: the earlier one is still in use: {why}"
    :declined(part, order, supplier, remainder) =>
      "declined: {supplier} won't deliver {remainder} of {part} on {order}"
    :unexpected_delivery(part, order, quantity) =>
      "unexpected: {quantity} of {part} were shelved, but {order} has no open line for them"
    :unmatched_delivery(part, quantity, orders) => {
      open = orders.join(", ")
      "unmatched: {quantity} of {part} were shelved with no order, and may belong to {open}"
    }
    :unsourced(part, quantity, short_on, asked) => {
      why = if asked.is_empty() {
        "and the catalog has no supplier for it"
      } else {
        "declined by {asked.join(", ")}"
      }

      "no source: {quantity} of {part} needed by {format_day(short_on)}, {why}"
    }
    :asked_again(part, declined, missing) =>
      "no other source: {declined} of {part} will be asked for again, now that {missing} are needed"
    :runs_out(part, day) => "runs out: {part} on {format_day(day)}, before what's ordered can come"
    :overdue(part, order, quantity, due) =>
      "overdue: {quantity} of {part} on {order}, due {format_day(due)}"
  }
}
