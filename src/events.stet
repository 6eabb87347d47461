// The worker's input. Each event is one line of JSON.
import format
import json { Json }
import time
import ./units { Name, PositiveQuantity, Quantity }

// The sender chooses the id, and uses the same one if it sends the event again.
pub data Event { id: Name, part: Name, action: format.Flat<Action> }
pub Event is Json

pub type Action =
  | withdrawal(Withdrawal)
  | delivery(Delivery)
  | recount(Recount)
  | demand(PlannedDemand)

pub Action is Json { tag = :member("type") }

pub data Withdrawal { quantity: PositiveQuantity, job: Name? = none }
pub data Delivery { quantity: PositiveQuantity }
pub data Recount { quantity: Quantity }

// What a job has yet to take. It replaces the job's earlier demand for the part.
pub data PlannedDemand { job: Name, quantity: Quantity, date: time.Date }

// Unknown fields are refused, since a misspelled "job" would count the same pieces twice.
pub fn parse(line: [u8]) -> Event { json.decode_strict<Event>(line) }
