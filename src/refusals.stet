// Which suppliers have declined a part, and how many pieces each of them declined.
import ./units { Name }

// One supplier's refusals. A line brings its refusals back each time that it's cut, so each is kept
// under the number of its own cut, and counts once.
pub data Refusals {
  pieces_by_cut: Map<Int, Int> = Map(),
  is_for_any_number: Bool = false,  // One was saved before each supplier's pieces were counted.
}

pub type DeclinedBy = Map<Name, Refusals>

// Returns how many pieces of a remainder the supplier counts as having declined.
pub fn Refusals.pieces_of(self, remainder: Int) -> Int {
  if @is_for_any_number { remainder } else { min(@pieces_by_cut.values().sum(), remainder) }
}

pub spec fn pieces_in_cut(declined_by: DeclinedBy, supplier: Name, cut: Int) -> Int? {
  (try declined_by.get(supplier)).pieces_by_cut.get(cut)
}

pub spec fn is_for_any_number(declined_by: DeclinedBy, supplier: Name) -> Bool {
  declined_by.get(supplier) is some(refusals) and refusals.is_for_any_number
}

pub fn pool(edit waiting: DeclinedBy, returned: DeclinedBy) {
  claim every supplier: Name {
    waiting.has(supplier) == ((old waiting).has(supplier) or returned.has(supplier))
  }

  claim every supplier: Name, cut: Int {
    pieces_in_cut(waiting, supplier, cut)
      == (pieces_in_cut(returned, supplier, cut) else pieces_in_cut(old waiting, supplier, cut))
  }

  claim every supplier: Name {
    is_for_any_number(waiting, supplier)
      == (is_for_any_number(old waiting, supplier) or is_for_any_number(returned, supplier))
  }

  for supplier, refusals in returned {
    invariant every each: Name, cut: Int {
      earlier = pieces_in_cut(old waiting, each, cut)
      pieces_in_cut(waiting, each, cut)
        == if _rest.has(each) { earlier } else { pieces_in_cut(returned, each, cut) else earlier }
    }

    invariant every each: Name {
      is_for_any_number(waiting, each)
        == (is_for_any_number(old waiting, each)
          or (is_for_any_number(returned, each) and not _rest.has(each)))
    }

    waiting.get_or_insert(supplier, Refusals {}).add_all(refusals)
  }
}

fn Refusals.add_all(edit self, others: Refusals) {
  claim every cut: Int {
    @pieces_by_cut.get(cut) == (others.pieces_by_cut.get(cut) else (old @pieces_by_cut).get(cut))
  }

  for cut, pieces in others.pieces_by_cut { @pieces_by_cut[cut] = pieces }
  if others.is_for_any_number { @is_for_any_number = true }
}

pub fn for_any_number(suppliers: Set<Name>) -> DeclinedBy {
  Map.of(suppliers.keys(), supplier => (supplier, Refusals { is_for_any_number: true }))
}
