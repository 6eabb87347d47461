// Which suppliers have declined a part, and how many pieces. Only this module changes those counts.
//
// Books from earlier builds can have two kinds of refusal that lack a count:
// - Version 1 of the books didn't count each supplier's pieces. Such a refusal `is_for_any_number`
//   of them, which `Declined.pieces_of` allows for.
// - The earliest builds didn't save the total either, so `Refusals.pieces` is 0. All that's missing
//   is then moved, which `Refusals.pieces_to_move` allows for.
import bytes { Bytes }
import ./units { Name }

// A part's refusals that are waiting, since their remainder hasn't been ordered elsewhere yet.
pub type Refusals {
  pub readonly declined_by: DeclinedBy = Map(),
  pub readonly pieces: Int = 0,  // the total. Each round lowers it to what's still missing
  pub readonly cuts: Size = 0,   // how many cuts the part has ever had, which numbers them
}

pub Refusals is Bytes

pub type DeclinedBy = Map<Name, Declined>

// What one supplier has declined. A line brings its refusals back each time that it's cut, so each
// is kept under the number of its own cut, and counts once.
pub data Declined { pieces_by_cut: Map<Int, Int> = Map(), is_for_any_number: Bool = false }

pub fn Refusals.new() -> Refusals { Refusals {} }

pub fn Refusals.is_empty(self) -> Bool { @declined_by.is_empty() and @pieces == 0 }

// Adds a supplier's refusal of some of a line's pieces, and those that the line `carried`.
pub fn Refusals.add_cut(edit self, supplier: Name, pieces: Int, carried: DeclinedBy) {
  @cuts += 1
  pool(edit @declined_by, carried)
  @declined_by.get_or_insert(supplier, Declined {}).pieces_by_cut[@cuts] = pieces
  @pieces += pieces
}

// Drops one supplier's refusals. The total stays, since those pieces still have to be ordered.
pub fn Refusals.lapse(edit self, supplier: Str) {
  @declined_by.retain((each, _) => each != supplier)
}

// `cuts` stays, since a line may still carry a refusal under one of those numbers.
pub fn Refusals.clear(edit self) {
  @declined_by.clear()
  @pieces = 0
}

pub fn Refusals.limit_to(edit self, missing: Int) { @pieces = min(@pieces, missing) }

// Returns how many of the missing pieces may go to a later source than the first.
pub fn Refusals.pieces_to_move(self, missing: Int) -> Int {
  if @pieces > 0 { min(@pieces, missing) } else { missing }
}

// Returns how many pieces of a remainder the supplier counts as having declined.
pub fn Declined.pieces_of(self, remainder: Int) -> Int {
  if @is_for_any_number { remainder } else { min(@pieces_by_cut.values().sum(), remainder) }
}

pub spec fn pieces_in_cut(declined_by: DeclinedBy, supplier: Name, cut: Int) -> Int? {
  (try declined_by.get(supplier)).pieces_by_cut.get(cut)
}

pub spec fn is_for_any_number(declined_by: DeclinedBy, supplier: Name) -> Bool {
  declined_by.get(supplier) is some(declined) and declined.is_for_any_number
}

fn pool(edit waiting: DeclinedBy, returned: DeclinedBy) {
  claim every supplier: Name {
    waiting.has(supplier) == ((old waiting).has(supplier) or returned.has(supplier))
  }

  claim every supplier: Name, cut: Int {
    pieces_in_cut(waiting, supplier, cut)
      == (pieces_in_cut(returned, supplier, cut) else pieces_in_cut(old waiting, supplier, cut))
  }

  claim every supplier: Name {
    is_for_any_number(waiting, supplier)
      == (is_for_any_number(old waiting, supplier) or is_for_any_number(returned, supplier))
  }

  for supplier, declined in returned {
    invariant every each: Name, cut: Int {
      earlier = pieces_in_cut(old waiting, each, cut)
      pieces_in_cut(waiting, each, cut)
        == if _rest.has(each) { earlier } else { pieces_in_cut(returned, each, cut) else earlier }
    }

    invariant every each: Name {
      is_for_any_number(waiting, each)
        == (is_for_any_number(old waiting, each)
          or (is_for_any_number(returned, each) and not _rest.has(each)))
    }

    waiting.get_or_insert(supplier, Declined {}).add_all(declined)
  }
}

fn Declined.add_all(edit self, others: Declined) {
  claim every cut: Int {
    @pieces_by_cut.get(cut) == (others.pieces_by_cut.get(cut) else (old @pieces_by_cut).get(cut))
  }

  for cut, pieces in others.pieces_by_cut { @pieces_by_cut[cut] = pieces }
  if others.is_for_any_number { @is_for_any_number = true }
}

// Version 1 of the books had only the names of the suppliers that declined.
pub fn for_any_number(suppliers: Set<Name>) -> DeclinedBy {
  Map.of(suppliers.keys(), supplier => (supplier, Declined { is_for_any_number: true }))
}

// Version 2 had these as three fields of a part's stock.
pub fn from_version_2(take declined_by: DeclinedBy, pieces: Int?, cuts: Size) -> Refusals {
  Refusals { declined_by, pieces: pieces else 0, cuts }
}
