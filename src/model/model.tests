// A slow model of the spec. It keeps its own books, works out every day's stock from nothing, and
// calls none of the code that it checks.
import time
import ../catalog { Catalog, Part, Source }
import ../notices { Notice }
import ../orders { Order, OrderLine }
import ../units { Name }

pub data Job { part: Text, number: Int, day: Int, left: Int }

pub data Open {
  order: Name,
  part: Text,
  supplier: Name,
  total: Int,
  got: Int = 0,
  due: Int,
  is_confirmed: Bool = false,
  carried: List<Cut>,  // the refusals that went on this line
}

pub data Cut { number: Int, supplier: Name, pieces: Int }

// The maps are by the part's name.
pub data Model {
  catalog: Catalog,
  today: Int = 0,
  shelf: Map<Text, Int> = Map(),
  jobs: List<Job> = [],
  open: List<Open> = [],
  orders_sent: Int = 0,
  cuts: Int = 0,
  // The cuts that make a source be passed over, until they lapse or go on the remainder's line.
  refusals: Map<Text, List<Cut>> = Map(),
  // The pieces that were cut and are still missing. Refusals that come back don't add to them.
  remainders: Map<Text, Int> = Map(),
  // The last two are bounds for the checks on harm. The model's choices don't use them, and they
  // never lapse. This one has the pieces that were cut since a remainder was last ordered.
  cut_since_ordered: Map<Text, Int> = Map(),
  // All the pieces that each supplier has ever cut, by part and supplier.
  ever_declined: Map<(Text, Name), Int> = Map(),
}

const end_of_time = 1_000_000

fn Model.lead_time(self, name: Str) -> Int {
  @catalog.parts[name].sources.first()?.lead_days else 0
}

pub fn Model.horizon(self, name: Str) -> Int? {
  cover_days = try (try @catalog.parts.get(name)).cover_days
  @today + @lead_time(name) + cover_days
}

fn Model.use_by(self, name: Str, day: Int) -> Int {
  horizon = @horizon(name) else return 0
  part = @catalog.parts[name]
  fastest = part.sources.map(source => source.lead_days).min() else 0
  least = if part.monthly_use > 0 and day >= @today + fastest { 1 } else { 0 }
  max((min(day, horizon) - @today) * part.monthly_use / 30, least)
}

pub fn Model.stock_on(self, name: Str, day: Int) -> Int {
  (@shelf.get(name) else 0)
    + @open.filter(line => line.part == name and line.due <= day).sum(line => line.total - line.got)
    - @jobs.filter(job => job.part == name and job.day <= day).sum(job => job.left)
    - @use_by(name, day)
}

pub fn Model.missing(self, name: Str) -> Int {
  floor = @catalog.parts.get(name)?.safety_stock else 0
  in_all = floor - @stock_on(name, end_of_time)
  horizon = @horizon(name) else return in_all
  own = @open.filter(line => line.part == name and line.order.starts_with("RO-"))
  var most = 0
  for day in @today + @lead_time(name)..=horizon {
    to_come = own.filter(line => line.due > day).sum(line => line.total - line.got)
    most = max(most, floor - @stock_on(name, day) - to_come)
  }

  min(in_all, most)
}

pub fn Model.find_open(self, order: Str, name: Str) -> Int? {
  @open.find_where(line => line.order == order and line.part == name)
}

pub fn Model.cut(edit self, at: Int, total: Int) {
  line = copy @open[at]
  @open[at].total = total
  @open[at].is_confirmed = true
  pieces = line.total - max(total, line.got)
  @cuts += 1
  for cut in line.carried + [Cut { number: @cuts, supplier: line.supplier, pieces }] {
    @refusals.get_or_insert(line.part, []).push_unique(cut)
  }

  @remainders.get_or_insert(line.part, 0) += pieces
  @cut_since_ordered.get_or_insert(line.part, 0) += pieces
  @ever_declined.get_or_insert((line.part, line.supplier), 0) += pieces
}

pub fn Model.declined(self, name: Str, source: Source) -> Int {
  (@refusals.get(name) else [])
    .filter(cut => cut.supplier == source.supplier)
    .sum(cut => cut.pieces)
}

fn Model.untried(self, name: Str, sources: [Source]) -> List<Source> {
  sources.filter(source => @declined(name, source) == 0)
}

pub fn Model.forget_refusals(edit self, name: Str) {
  @refusals.swap_remove(name)
  @remainders.swap_remove(name)
}

pub fn Model.review_refusals(edit self) {
  for name in @shelf.keys() {
    part = copy (@catalog.parts.get(name) else Part {})
    missing = @missing(name)
    has_grown = missing > (@remainders.get(name) else 0)
    if not has_grown { @remainders[name] = missing }

    // If any source hasn't declined, it comes first here, and has no refusal to lapse.
    by_fewest = part.sources.sorted_by(source => @declined(name, source))
    if by_fewest.first() is some(source)
        and @declined(name, source) < (@remainders.get(name) else 0) {
      @refusals[name].retain(cut => cut.supplier != source.supplier)
    }

    if missing <= 0 or (has_grown and @untried(name, part.sources).is_empty()) {
      @forget_refusals(name)
    }
  }
}

// A line that would be ordered, if its basket left today.
pub data Wish { part: Text, source: Source, packs: Int, comes_on: Int, is_remainder: Bool }

pub fn Wish.pieces(self) -> Int { @packs * @source.pack }

pub fn Wish.cents(self) -> Int { @packs * @source.pack_price.units }

pub fn fewest_packs(source: Source, pieces: Int) -> Int {
  var packs = 1
  while packs * source.pack < pieces or packs * source.pack < source.minimum { packs += 1 }
  packs
}

fn Model.stock_with(self, coming: [Wish], name: Str, day: Int) -> Int {
  @stock_on(name, day) + coming.filter(wish => wish.comes_on <= day).sum(wish => wish.pieces())
}

// Returns the days from `start` on that end under `floor`, of those on which the stock can fall.
fn Model.days_below(self, name: Str, floor: Int, start: Int, coming: [Wish] = []) -> List<Int> {
  var days = [start] + @jobs.map(job => max(job.day, start))
  for day in start..=(@horizon(name) else start) { days.push(day) }
  days.sorted().filter(day => @stock_with(coming, name, day) < floor)
}

fn Model.wishes_for(self, name: Str, part: Part) -> List<Wish> {
  floor = part.safety_stock
  missing = @missing(name)
  if not @shelf.has(name) or missing <= 0 { return [] }
  source = copy (@untried(name, part.sources).first() else return [])
  first = part.sources[0]
  remainder = Wish {
    part: name,
    source,
    packs: fewest_packs(source, if source == first { missing } else { @remainders[name] }),
    comes_on: @days_below(name, floor, @today + source.lead_days)[0],
    is_remainder: true,
  }

  if remainder.pieces() >= missing { return [remainder] }
  other = Wish {
    part: name,
    source: first,
    packs: fewest_packs(first, missing - remainder.pieces()),
    comes_on: @days_below(name, floor, @today + first.lead_days, [remainder])[0],
    is_remainder: false,
  }

  [remainder, other]
}

pub fn Model.wishes(self) -> List<Wish> {
  @catalog.parts.keys().flat_map(name => @wishes_for(name, @catalog.parts[name]))
}

// Goes back through the short days before the line would come. The other line counts its remainder.
pub fn Model.needed_on(self, wish: Wish, wishes: [Wish]) -> Int {
  remainder = wishes.filter(each => each.part == wish.part and each.is_remainder and each != wish)
  var day = wish.comes_on
  while day > @today
      and @stock_with(remainder, wish.part, day - 1) < @catalog.parts[wish.part].safety_stock {
    day -= 1
  }

  day
}

// Tries sending the part's other line by itself, and looks at what that does to the remainder.
fn Model.is_let_down(self, remainder: Wish, other: Wish) -> Bool {
  var trial = copy self
  _ = trial.send(other.source.supplier, [other], false)
  trial.review_refusals()
  part = @catalog.parts[other.part]
  left = trial.wishes_for(other.part, part).sum(wish => wish.pieces())
  if left >= remainder.pieces() { return false }
  for day in @today + remainder.source.lead_days..@today + other.source.lead_days {
    if @stock_on(other.part, day) + left < part.safety_stock { return true }
  }

  false
}

pub fn Model.ships_free(self, supplier: Str, wishes: [Wish]) -> Bool {
  wishes.filter(wish => wish.source.supplier == supplier).sum(wish => wish.cents())
    >= @catalog.suppliers[supplier].free_shipping.units
}

pub fn Model.is_ready_on(self, day: Int, supplier: Str, wishes: [Wish]) -> Bool {
  weekday = ["thu", "fri", "sat", "sun", "mon", "tue", "wed"][day % 7]
  is_order_day = @catalog.suppliers[supplier].order_days.any(each => each.name == weekday)
  (is_order_day and @ships_free(supplier, wishes)) or wishes.any(wish => {
    wish.source.supplier == supplier and wish.comes_on - wish.source.lead_days == day
  })
}

pub fn Model.suppliers_to_order_from(self, wishes: [Wish]) -> Set<Name> {
  var leaving = Set<Name>()
  for _ in 0..@catalog.suppliers.size {
    for wish in wishes {
      is_taken_along = wish.is_remainder and wishes.any(other => {
        other.part == wish.part
          and not other.is_remainder
          and leaving.has(other.source.supplier)
          and @is_let_down(wish, other)
      })

      if is_taken_along or @is_ready_on(@today, wish.source.supplier, wishes) {
        leaving.add(wish.source.supplier)
      }
    }
  }

  leaving
}

pub fn own_number(count: Int) -> Text { "RO-{count.zero_pad(6)}" }

pub fn amount(cents: Int) -> Text {
  digits = cents.zero_pad(3)
  "{digits[..digits.size - 2]}.{digits.last_bytes(2)}"
}

pub fn Model.send(edit self, supplier: Str, basket: [Wish], ships_free: Bool) -> Order {
  @orders_sent += 1
  order = own_number(@orders_sent)
  var lines = List<OrderLine>()
  for wish in basket {
    name = wish.part
    total = wish.pieces()
    due = @today + wish.source.lead_days
    var carried = List<Cut>()
    if wish.is_remainder {
      carried = @refusals.get(name) else []
      @forget_refusals(name)
      @cut_since_ordered.swap_remove(name)
    }

    @open.push(Open { order, part: name, supplier, total, due, carried })
    lines.push(OrderLine {
      part: name,
      quantity: total,
      packs: wish.packs,
      cost: amount(wish.cents()),
      due: time.Date.from_day_number(due),
    })
  }

  Order {
    order,
    supplier,
    date: time.Date.from_day_number(@today),
    reason: if ships_free { :free_shipping } else { :urgent },
    total: amount(basket.sum(wish => wish.cents())),
    lines,
  }
}

// `held` has the part's lines in the baskets that stayed.
pub fn Model.shortage(self, name: Str, held: [Wish]) -> Notice? {
  floor = @catalog.parts.get(name)?.safety_stock else 0
  missing = @missing(name)
  if held.is_empty() and missing > 0 {
    return :no_source(
      part: name,
      quantity: missing,
      short_on: @days_below(name, floor, @today)[0],
      asked: Set.of((@refusals.get(name) else []).map(cut => cut.supplier)).keys(),
    )
  }

  day = try @days_below(name, 0, @today, held).first()
  if day <= (@horizon(name) else end_of_time) { :runs_out(part: name, day: day) } else { none }
}
