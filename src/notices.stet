// What purchasing is told.
import ./units { Name }

pub type Notice =
  | declined(part: Name, order: Name, supplier: Name, remainder: Int)
  | unexpected_delivery(part: Name, order: Name, quantity: Int)

pub fn Notice.message(self) -> Text {
  match self {
    :declined(part, order, supplier, remainder) =>
      "declined: {supplier} won't deliver {remainder} of {part} on {order}"
    :unexpected_delivery(part, order, quantity) =>
      "unexpected: {quantity} of {part} were shelved, but {order} has no open line for them"
  }
}
