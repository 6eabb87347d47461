// Chooses the supplier that a part is bought from next.
import ./catalog { Part, Source }
import ./needs
import ./stock { Stock }
import ./units { Day, Name }

// Returns the most preferred source that hasn't declined what's missing.
pub fn next_source(stock: Stock, part: Part) -> Source? {
  claim (result is none)
    == every source in part.sources { stock.refusals.declined_by.has(source.supplier) }
  claim if result is some(chosen) {
    part.sources.has(chosen) and not stock.refusals.declined_by.has(chosen.supplier)
  }

  // A source is only passed over if it has declined.
  claim if result is some(chosen) {
    any rank, source in part.sources {
      source == chosen and every better in 0..rank {
        stock.refusals.declined_by.has(part.sources[better].supplier)
      }
    }
  }

  part.sources.first_where(source => not stock.refusals.declined_by.has(source.supplier))
}

// The declined pieces, or all that's missing if that's fewer.
spec fn remainder(stock: Stock, part: Part, today: Day) -> Int {
  min(stock.refusals.pieces, needs.missing(stock, part, today))
}

// How many of so many pieces the source has declined.
spec fn declined_of(pieces: Int, source: Source, stock: Stock) -> Int {
  declined = stock.refusals.declined_by.get(source.supplier) else return 0
  if declined.is_for_any_number {
    pieces
  } else {
    min(declined.pieces_by_cut.values().sum(), pieces)
  }
}

// The source has declined fewer than so many pieces, and no other has declined fewer than it.
spec fn has_declined_fewest(pieces: Int, source: Source, stock: Stock, part: Part) -> Bool {
  declined = declined_of(pieces, source, stock)
  declined < pieces
    and every other in part.sources { declined <= declined_of(pieces, other, stock) }
}

// If every source has declined, the remainder goes to the most preferred of those that declined the
// fewest pieces, so long as it's more than those.
pub spec fn fallback(stock: Stock, part: Part, today: Day) -> Source? {
  opaque

  claim if result is some(source) {
    part.sources.has(source)
      and next_source(stock, part) is none
      and needs.missing(stock, part, today) > 0
  }

  if next_source(stock, part) is not none or needs.missing(stock, part, today) <= 0 { return none }
  pieces = remainder(stock, part, today)
  part.sources.first_where(source => has_declined_fewest(pieces, source, stock, part))
}

// An answer is out of date when the remainder is no longer needed, or when nobody had it and more
// is needed than they declined.
spec fn are_refusals_stale(stock: Stock, part: Part, today: Day) -> Bool {
  missing = needs.missing(stock, part, today)
  missing <= 0
    or (next_source(stock, part) is none
      and fallback(stock, part, today) is none
      and missing > stock.refusals.pieces)
}

// The source that a round buys from, which is the next one after `review`.
pub spec fn source_to_ask(stock: Stock, part: Part, today: Day) -> Source? {
  if are_refusals_stale(stock, part, today) {
    part.sources.first()
  } else {
    next_source(stock, part) else fallback(stock, part, today)
  }
}

// If a part has no source left, each has declined at least as many pieces as are missing.
pub spec fn is_rightly_given_up(stock: Stock, part: Part, today: Day) -> Bool {
  missing = needs.missing(stock, part, today)
  next_source(stock, part) is not none
    or every source in part.sources { declined_of(missing, source, stock) == missing }
}

// What a review does to a part's refusals. To fall back on a source, just its refusals lapse.
type Verdict = all_lapse | fall_back(Source) | all_stand

fn judge(stock: Stock, part: Part, missing: Int) -> Verdict {
  if missing == 0 { return :all_lapse }
  if next_source(stock, part) is not none { return :all_stand }

  // Every source has declined some pieces.
  declined = stock.refusals.pieces
  if find_fallback(min(declined, missing), stock, part) is some(source) {
    return :fall_back(source)
  }

  if missing > declined { :all_lapse } else { :all_stand }
}

fn find_fallback(pieces: Int, stock: Stock, part: Part) -> Source? {
  proved require next_source(stock, part) is none
  claim result
    == part.sources.first_where(source => has_declined_fewest(pieces, source, stock, part))

  declined_by = stock.refusals.declined_by
  declined = part.sources.map(source => declined_by[source.supplier].pieces_of(pieces))
  prove every i, source in part.sources { declined[i] == declined_of(pieces, source, stock) }
  at = try declined.find_min_by(each => each)
  if declined[at] < pieces { part.sources[at] } else { none }
}

// Returns whether every source has declined the whole remainder, and more than that is missing.
pub fn has_outgrown_refusals(stock: Stock, part: Part, today: Day) -> Bool {
  if next_source(stock, part) is not none { return false }
  missing = needs.unordered(stock, part, today)
  missing > 0 and judge(stock, part, missing) is :all_lapse
}

// Gives the suppliers that declined a part another chance, once their answer is out of date.
pub fn review(edit stock: Stock, part: Part, today: Day) {
  claim identical(stock, Stock { ..old stock, refusals: stock.refusals })
    and stock.refusals.cuts == old stock.refusals.cuts

  claim if are_refusals_stale(old stock, part, today) {
    stock.refusals.declined_by.is_empty()
  } else if fallback(old stock, part, today) is some(source) {
    every supplier: Name {
      if supplier == source.supplier {
        not stock.refusals.declined_by.has(supplier)
      } else {
        identical(
          stock.refusals.declined_by.get(supplier),
          (old stock.refusals.declined_by).get(supplier),
        )
      }
    }
  } else {
    identical(stock.refusals.declined_by, old stock.refusals.declined_by)
  }

  claim next_source(stock, part) == source_to_ask(old stock, part, today)
  claim next_source(stock, part) == source_to_ask(stock, part, today)

  // A part that can be bought is only given up on if all that's missing has been declined.
  claim if not part.sources.is_empty() and next_source(stock, part) is none {
    needs.missing(stock, part, today) <= old stock.refusals.pieces
  }

  // And each of its sources has declined that many pieces itself.
  claim is_rightly_given_up(stock, part, today)

  // Only a supplier can add to what has been declined.
  claim stock.refusals.pieces <= max(old stock.refusals.pieces, 0)

  // The remainder is the declined pieces, or all that's missing if that's fewer.
  claim if not stock.refusals.declined_by.is_empty() {
    stock.refusals.pieces == min(old stock.refusals.pieces, needs.missing(stock, part, today))
  }

  if stock.refusals.is_empty() { return }
  missing = needs.unordered(stock, part, today)
  match judge(stock, part, missing) {
    :all_lapse => stock.refusals.clear()
    :fall_back(source) => {
      stock.refusals.lapse(source.supplier)
      stock.refusals.limit_to(missing)
    }
    :all_stand => stock.refusals.limit_to(missing)
  }
}
