// The worker's input. Each event is one line of JSON.
import format
import json { Json }
import time
import ./units { Name, PositiveQuantity, Quantity }

// The sender chooses the id, and uses the same one if it sends the event again.
pub data Event { id: Name, part: Name, action: format.Flat<Action> }
pub Event is Json

pub type Action =
  | withdrawal(Withdrawal)
  | delivery(Delivery)
  | recount(Recount)
  | demand(PlannedDemand)
  | ordered(OutsideOrder)
  | confirm(Confirm)
  | reduce(Reduce)
  | refuse(Refuse)
  | retry  // Purchasing wants the suppliers that declined the part to be asked again.

pub Action is Json { tag = :member("type") }

pub data Withdrawal { quantity: PositiveQuantity, job: Name? = none }
pub data Delivery { quantity: PositiveQuantity, order: Name? = none }
pub data Recount { quantity: Quantity }

// What a job has yet to take. It replaces the job's earlier demand for the part.
pub data PlannedDemand { job: Name, quantity: Quantity, date: time.Date }

// A line that was ordered by hand, or before the worker was set up.
pub data OutsideOrder { order: Name, supplier: Name, quantity: PositiveQuantity, date: time.Date }

// A supplier's replies to a line. `date` is a new due date, and `quantity` is the line's new total.
pub data Confirm { order: Name, date: time.Date? = none }
pub data Reduce { order: Name, quantity: Quantity, date: time.Date? = none }
pub data Refuse { order: Name }

// Unknown fields are rejected, since a misspelled "job" would count the same pieces twice.
pub fn parse(line: [u8]) -> Event { json.decode_strict<Event>(line) }
