// Chooses the supplier that a part is bought from next.
import ./catalog { Part, Source }
import ./needs
import ./stock { Stock }
import ./units { Day, Name }

// Returns the most preferred source that hasn't declined what's missing.
pub fn next_source(part: Stock, terms: Part) -> Source? {
  claim (result is none) == every source in terms.sources { part.declined_by.has(source.supplier) }
  claim if result is some(chosen) {
    terms.sources.has(chosen) and not part.declined_by.has(chosen.supplier)
  }

  // A source is only passed over if it has declined.
  claim if result is some(chosen) {
    any rank, source in terms.sources {
      source == chosen
        and every better in 0..rank { part.declined_by.has(terms.sources[better].supplier) }
    }
  }

  terms.sources.first_where(source => not part.declined_by.has(source.supplier))
}

// The declined pieces, or all that's missing if that's fewer.
spec fn remainder(part: Stock, terms: Part, today: Day) -> Int {
  min(part.unsourced else 0, needs.missing(part, terms, today))
}

// How many of so many pieces the source has declined.
spec fn declined_of(pieces: Int, source: Source, part: Stock) -> Int {
  refusals = part.declined_by.get(source.supplier) else return 0
  if refusals.is_for_any_number {
    pieces
  } else {
    min(refusals.pieces_by_cut.values().sum(), pieces)
  }
}

// The source has declined fewer than so many pieces, and no other has declined fewer than it.
spec fn has_declined_fewest(pieces: Int, source: Source, part: Stock, terms: Part) -> Bool {
  declined = declined_of(pieces, source, part)
  declined < pieces
    and every other in terms.sources { declined <= declined_of(pieces, other, part) }
}

// If every source has declined, the remainder goes to the most preferred of those that declined the
// fewest pieces, so long as it's more than those.
pub spec fn fallback(part: Stock, terms: Part, today: Day) -> Source? {
  opaque

  claim if result is some(source) {
    terms.sources.has(source)
      and next_source(part, terms) is none
      and needs.missing(part, terms, today) > 0
  }

  if next_source(part, terms) is not none or needs.missing(part, terms, today) <= 0 { return none }
  pieces = remainder(part, terms, today)
  terms.sources.first_where(source => has_declined_fewest(pieces, source, part, terms))
}

fn find_fallback(part: Stock, terms: Part, today: Day) -> Source? {
  claim result == fallback(part, terms, today)

  if next_source(part, terms) is not none { return none }
  missing = needs.unordered(part, terms, today)
  if missing == 0 { return none }
  pieces = min(part.unsourced else 0, missing)
  declined = terms.sources.map(source => part.declined_by[source.supplier].pieces_of(pieces))
  prove every i, source in terms.sources { declined[i] == declined_of(pieces, source, part) }
  at = try declined.find_min_by(each => each)
  if declined[at] < pieces { terms.sources[at] } else { none }
}

// Returns whether every source has declined the whole remainder, and more than that is missing.
pub fn has_outgrown_declines(part: Stock, terms: Part, today: Day) -> Bool {
  next_source(part, terms) is none
    and needs.unordered(part, terms, today) > (part.unsourced else 0)
    and find_fallback(part, terms, today) is none
}

// An answer is out of date when the remainder is no longer needed, or when nobody had it and more
// is needed than they declined.
spec fn are_declines_stale(part: Stock, terms: Part, today: Day) -> Bool {
  missing = needs.missing(part, terms, today)
  missing <= 0
    or (next_source(part, terms) is none
      and fallback(part, terms, today) is none
      and missing > (part.unsourced else 0))
}

// The source that a round buys from, which is the next one after `review`.
pub spec fn source_to_ask(part: Stock, terms: Part, today: Day) -> Source? {
  if are_declines_stale(part, terms, today) {
    terms.sources.first()
  } else {
    next_source(part, terms) else fallback(part, terms, today)
  }
}

// If a part has no source left, each has declined at least as many pieces as are missing.
pub spec fn is_rightly_given_up(part: Stock, terms: Part, today: Day) -> Bool {
  missing = needs.missing(part, terms, today)
  next_source(part, terms) is not none
    or every source in terms.sources { declined_of(missing, source, part) == missing }
}

// Gives the suppliers that declined a part another chance, once their answer is out of date.
pub fn review(edit part: Stock, terms: Part, today: Day) {
  claim identical(part, Stock {
    ..old part,
    declined_by: part.declined_by,
    unsourced: part.unsourced,
  })

  claim if are_declines_stale(old part, terms, today) {
    part.declined_by.is_empty()
  } else if fallback(old part, terms, today) is some(source) {
    every supplier: Name {
      if supplier == source.supplier {
        not part.declined_by.has(supplier)
      } else {
        identical(part.declined_by.get(supplier), (old part.declined_by).get(supplier))
      }
    }
  } else {
    identical(part.declined_by, old part.declined_by)
  }

  claim next_source(part, terms) == source_to_ask(old part, terms, today)
  claim next_source(part, terms) == source_to_ask(part, terms, today)

  // A part that can be bought is only given up on if all that's missing has been declined.
  claim if not terms.sources.is_empty() and next_source(part, terms) is none {
    needs.missing(part, terms, today) <= (old part.unsourced else 0)
  }

  // And each of its sources has declined that many pieces itself.
  claim is_rightly_given_up(part, terms, today)

  // Only a supplier can add to what has been declined.
  claim (part.unsourced else 0) <= max(old part.unsourced else 0, 0)

  // The remainder is the declined pieces, or all that's missing if that's fewer.
  claim if not part.declined_by.is_empty() {
    (part.unsourced else 0) == min(old part.unsourced else 0, needs.missing(part, terms, today))
  }

  if part.declined_by.is_empty() and part.unsourced is none { return }
  missing = needs.unordered(part, terms, today)
  if missing == 0 or has_outgrown_declines(part, terms, today) { return part.forget_declines() }
  if find_fallback(part, terms, today) is some(source) {
    part.declined_by.retain((supplier, _) => supplier != source.supplier)
  }

  part.unsourced = min(part.unsourced else 0, missing)
}
