// What ordering one of a part's shares does to the other.
part of shares

spec fn quantity_if(is_sent: Bool, share: Share?) -> Int {
  if is_sent and share is some(sent) { sent.quantity() } else { 0 }
}

spec fn is_from(share: Share?, supplier: Name) -> Bool {
  share is some(each) and each.source.supplier == supplier
}

// The stock has gained the lines for the shares that have been sent today.
pub spec fn has_gained(
  before: Stock,
  after: Stock,
  part: Part,
  today: Day,
  is_remainder_sent: Bool,
  is_other_sent: Bool,
) -> Bool {
  remainder = remainder_share(before, part, today) else return identical(after, before)
  other = other_share(before, part, today)
  sent = quantity_if(is_remainder_sent, remainder) + quantity_if(is_other_sent, other)
  needs.missing(after, part, today) == needs.missing(before, part, today) - sent
    and (every day: Int {
      level_on(after, day)
        >= level_on(before, day)
          + pieces_within(day - today, if is_remainder_sent { remainder } else { none })
          + pieces_within(day - today, if is_other_sent { other } else { none })
    })
    and if is_remainder_sent {
      after.refusals.declined_by.is_empty()
    } else {
      identical(after.refusals.declined_by, before.refusals.declined_by)
        and after.refusals.pieces == before.refusals.pieces
    }
}

// Only a supplier that has declined is left with a share beside the remainder's.
pub proof fn shares_differ(stock: Stock, part: Part, today: Day) {
  claim if other_share(stock, part, today) is some(other) {
    stock.refusals.declined_by.has(other.source.supplier)
      and remainder_share(stock, part, today) is some(remainder)
      and remainder.source.supplier != other.source.supplier
      and (sourcing.fallback(stock, part, today) is not none
        or not stock.refusals.declined_by.has(remainder.source.supplier))
      and remainder.pieces == stock.refusals.pieces
  }
}

pub proof fn gains_one_more(
  before: Stock,
  so_far: Stock,
  after: Stock,
  part: Part,
  today: Day,
  is_remainder_sent: Bool,
  is_other_sent: Bool,
  supplier: Name,
) {
  require has_gained(before, so_far, part, today, is_remainder_sent, is_other_sent)
  require not (is_remainder_sent and is_from(remainder_share(before, part, today), supplier))
  require not (is_other_sent and is_from(other_share(before, part, today), supplier))
  require after.on_hand == so_far.on_hand and identical(after.demands, so_far.demands)
  require order_rules.are_refusals_with_remainder(so_far, after)
  require waiting_share(before, part, supplier, today) is some(share)
    and after.lines.last() is some(line)
    and identical(after.lines, so_far.lines + [line])
    and line.order.starts_with("RO-")
    and line.supplier == supplier
    and line.quantity == share.quantity()
    and line.received == 0
    and line.due == today + share.source.lead_days
  claim has_gained(
    before,
    after,
    part,
    today,
    is_remainder_sent or is_from(remainder_share(before, part, today), supplier),
    is_other_sent or is_from(other_share(before, part, today), supplier),
  )

  shares_differ(before, part, today)
  line = after.lines[after.lines.size - 1]
  needs.own_line_counts(so_far, after, line, part, today)
  prove every day: Int {
    level_on(after, day) == level_on(so_far, day) + if line.due <= day { line.quantity } else { 0 }
  }
}

proof fn fewer_cost_less(fewer: Share, more: Share) {
  require fewer.source == more.source and fewer.pieces <= more.pieces
  claim fewer.cents() <= more.cents()
}

// A share that has been sent is gone, and the other is no larger and no more urgent.
pub proof fn less_is_left(
  before: Stock,
  after: Stock,
  part: Part,
  today: Day,
  is_remainder_sent: Bool,
  is_other_sent: Bool,
  supplier: Name,
) {
  require sourcing.fallback(before, part, today) is none
  require has_gained(before, after, part, today, is_remainder_sent, is_other_sent)
  claim if share_for(after, part, supplier, today) is some(left) {
    not (is_remainder_sent and is_from(remainder_share(before, part, today), supplier))
      and not (is_other_sent and is_from(other_share(before, part, today), supplier))
      and share_for(before, part, supplier, today) is some(share)
      and left.source == share.source
      and left.pieces <= share.pieces
      and left.cents() <= share.cents()
      and if left.is_last_day(after, part, today) { share.is_last_day(before, part, today) }
  }

  shares_differ(before, part, today)
  if share_for(after, part, supplier, today) is some(left)
      and share_for(before, part, supplier, today) is some(share) {
    fewer_cost_less(left, share)
  }
}

// The other line may shrink the remainder, but no day is the worse for that.
pub proof fn day_stays_covered(
  before: Stock,
  after: Stock,
  part: Part,
  today: Day,
  is_remainder_sent: Bool,
  is_other_sent: Bool,
  day: Int,
) {
  require sourcing.fallback(before, part, today) is none
  require has_gained(before, after, part, today, is_remainder_sent, is_other_sent)
  require if is_other_sent
      and not is_remainder_sent
      and other_share(before, part, today) is some(other) {
    taken_along(before, part, other.source.supplier, today) is none
  }

  claim projected_level(after, day, part, today)
      + pieces_within(day - today, remainder_share(after, part, today))
    >= min(
      projected_level(before, day, part, today)
        + pieces_within(day - today, remainder_share(before, part, today)),
      part.safety_stock,
    )
}
