// Chooses the supplier that a part is bought from next.
import ./catalog { Part, Source }
import ./needs
import ./stock { Stock }
import ./units { Day }

// Returns the most preferred source that hasn't declined what's missing.
pub fn next_source(part: Stock, terms: Part) -> Source? {
  claim (result is none) == every source in terms.sources { part.declined_by.has(source.supplier) }
  claim if result is some(chosen) {
    terms.sources.has(chosen) and not part.declined_by.has(chosen.supplier)
  }

  // A source is only passed over if it has declined.
  claim if result is some(chosen) {
    any rank, source in terms.sources {
      source == chosen
        and every better in 0..rank { part.declined_by.has(terms.sources[better].supplier) }
    }
  }

  terms.sources.first_where(source => not part.declined_by.has(source.supplier))
}

// An answer is out of date when the remainder is no longer needed, or when nobody had it and more
// is needed than they declined.
spec fn are_declines_stale(part: Stock, terms: Part, today: Day) -> Bool {
  missing = needs.missing(part, terms, today)
  missing <= 0 or (next_source(part, terms) is none and missing > (part.unsourced else 0))
}

// The source that a round buys from, which is the next one after `review`.
pub spec fn source_to_ask(part: Stock, terms: Part, today: Day) -> Source? {
  if are_declines_stale(part, terms, today) {
    terms.sources.first()
  } else {
    next_source(part, terms)
  }
}

// Gives the suppliers that declined a part another chance, once their answer is out of date.
pub fn review(edit part: Stock, terms: Part, today: Day) {
  claim identical(part, Stock {
    ..old part,
    declined_by: part.declined_by,
    unsourced: part.unsourced,
  })

  claim if are_declines_stale(old part, terms, today) {
    part.declined_by.is_empty()
  } else {
    identical(part.declined_by, old part.declined_by)
  }

  claim next_source(part, terms) == source_to_ask(old part, terms, today)

  // A part that can be bought is only given up on if all that's missing has been declined.
  claim if not terms.sources.is_empty() and next_source(part, terms) is none {
    needs.missing(part, terms, today) <= (old part.unsourced else 0)
  }

  // Only a supplier can add to what has been declined.
  claim (part.unsourced else 0) <= max(old part.unsourced else 0, 0)

  // The remainder is the declined pieces, or all that's missing if that's fewer.
  claim if not part.declined_by.is_empty() {
    (part.unsourced else 0) == min(old part.unsourced else 0, needs.missing(part, terms, today))
  }

  if part.declined_by.is_empty() { return }
  missing = needs.unordered(part, terms, today)
  declined = part.unsourced else 0
  if missing == 0 or (missing > declined and next_source(part, terms) is none) {
    part.forget_declines()
  } else {
    part.unsourced = min(declined, missing)
  }
}
