// How what's missing of a part has to be shared between its sources. Nothing here runs.
// baskets.items_for is proved against it.
part proofs/shares

import ./catalog { Part, Source }
import ./needs
import ./order_rules
import ./projection { level_on, projected_level }
import ./sourcing
import ./stock { Stock }
import ./units { Day, Name }

// `pieces` isn't rounded yet. `ahead` is how many the part's other line can bring as soon as these.
pub spec data Share { source: Source, pieces: Int, ahead: Int = 0 }

// The fewest packs that cover the share and meet the minimum.
pub spec fn Share.packs(self) -> Int { max(@pieces, @source.minimum).ceil_div(@source.pack) }

pub spec fn Share.quantity(self) -> Int {
  claim result >= @pieces and result >= @source.minimum
  claim result - @source.pack < max(@pieces, @source.minimum)

  @packs() * @source.pack
}

pub spec fn Share.cents(self) -> Int {
  claim result >= 0

  @packs() * @source.pack_price.units
}

// An order sent tomorrow would miss a short day that one sent today reaches.
pub spec fn Share.is_last_day(self, stock: Stock, part: Part, today: Day) -> Bool {
  projected_level(stock, today + @source.lead_days, part, today) + @ahead < part.safety_stock
}

// The remainder goes to the next source. If that's the first source, as it is when nothing has been
// cut, the part has no other line, and this share is all that's missing.
pub spec fn remainder_share(stock: Stock, part: Part, today: Day) -> Share? {
  first = try part.sources.first()
  source = try sourcing.source_to_ask(stock, part, today)
  missing = needs.missing(stock, part, today)
  if missing <= 0 { return none }
  declined = stock.refusals.pieces
  is_split = source.supplier != first.supplier and 0 < declined < missing
  Share { source, pieces: if is_split { declined } else { missing } }
}

// The other line has what's missing beyond the remainder's, and stays with the first source.
pub spec fn other_share(stock: Stock, part: Part, today: Day) -> Share? {
  first = try part.sources.first()
  remainder = try remainder_share(stock, part, today)
  pieces = needs.missing(stock, part, today) - remainder.quantity()
  if pieces <= 0 { return none }
  ahead = if remainder.source.lead_days <= first.lead_days { remainder.quantity() } else { 0 }
  Share { source: first, pieces, ahead }
}

// What a round would buy from one supplier.
pub spec fn share_for(stock: Stock, part: Part, supplier: Name, today: Day) -> Share? {
  if remainder_share(stock, part, today) is some(remainder)
      and remainder.source.supplier == supplier {
    return remainder
  }

  other = try other_share(stock, part, today)
  if other.source.supplier == supplier { other } else { none }
}

// The size of a line for so many pieces, or 0 if none is needed.
pub spec fn quantity_for(source: Source, pieces: Int) -> Int {
  if pieces <= 0 { 0 } else { Share { source, pieces }.quantity() }
}

// The supplier whose basket has to leave with `supplier`'s, for this part. That's the remainder's,
// if the other line would make it smaller, and come too late for a day that's then short.
pub spec fn taken_along(stock: Stock, part: Part, supplier: Name, today: Day) -> Name? {
  remainder = try remainder_share(stock, part, today)
  other = try other_share(stock, part, today)
  left = quantity_for(remainder.source, needs.missing(stock, part, today) - other.quantity())
  is_let_down = left < remainder.quantity()
    and any day in today + remainder.source.lead_days..today + other.source.lead_days {
      projected_level(stock, day, part, today) + left < part.safety_stock
    }

  if other.source.supplier == supplier and is_let_down { remainder.source.supplier } else { none }
}

// A part that every source has declined is in no basket until its refusals have been reviewed.
pub spec fn waiting_share(stock: Stock, part: Part, supplier: Name, today: Day) -> Share? {
  if sourcing.next_source(stock, part) is none {
    none
  } else {
    share_for(stock, part, supplier, today)
  }
}

// How many of the pieces that are waiting would be in time for `day`, if they were sent today.
pub spec fn pieces_in_reach(day: Int, stock: Stock, part: Part, today: Day) -> Int {
  if sourcing.next_source(stock, part) is none { return 0 }
  pieces_within(day - today, remainder_share(stock, part, today))
    + pieces_within(day - today, other_share(stock, part, today))
}

pub spec fn pieces_within(days: Int, waiting: Share?) -> Int {
  if waiting is some(share) and share.source.lead_days <= days { share.quantity() } else { 0 }
}
