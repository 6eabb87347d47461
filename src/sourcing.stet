// Chooses the supplier that a part is bought from next.
import ./catalog { Part, Source }
import ./needs
import ./stock { Stock }

// Returns the most preferred source that hasn't declined what's missing.
pub fn next_source(part: Stock, terms: Part) -> Source? {
  claim (result is none) == every source in terms.sources { part.declined_by.has(source.supplier) }
  claim if result is some(chosen) {
    terms.sources.has(chosen) and not part.declined_by.has(chosen.supplier)
  }

  terms.sources.first_where(source => not part.declined_by.has(source.supplier))
}

// Gives the suppliers that declined a part another chance, once their answer is out of date. That's
// when the remainder is no longer needed, or when nobody had it and now even more is needed.
pub fn review(edit part: Stock, terms: Part) {
  if part.declined_by.is_empty() { return }
  missing = needs.unordered(part, terms.safety_stock)
  if missing == 0 { return part.forget_declines() }
  if next_source(part, terms) is not none { return }

  if part.unsourced is some(earlier) and missing > earlier {
    part.forget_declines()
  } else {
    part.unsourced = missing
  }
}
