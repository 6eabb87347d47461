// Runs generated histories, and checks every round's orders, books and problems against a slow
// model of the spec. The model keeps its own books, and works out every day's stock from nothing.
import time
import ./books { Books }
import ./catalog { Catalog, Part, Source, Supplier, Weekday }
import ./factory
import ./needs
import ./notices { Notice }
import ./orders { Order, OrderLine }
import ./problems
import ./units { Days, Hundredths, Name }
import ./views

table Item | pieces: Int {
  bolt     | 7
  nut      | 400
  belt     | 1
}

type Vendor = acme | brix | corvo

type Few = Int where 1 <= it <= 30
type Which = Int where 0 <= it <= 3

type Step =
  | withdraw(Item, Few, job: Which?)
  | recount(Item, Few)
  | plan(Item, Few, job: Which, in_days: Few)
  | cancel(Item, job: Which)
  | deliver_unordered(Item, Few)
  | order_by_hand(Item, Few, Vendor, number: Which, in_days: Few)
  | retry(Item)
  // These two name an order, whether or not it has the part.
  | deliver_for(Item, Few, order: Which)
  | refuse_for(Item, order: Which)
  | deliver(line: Which, percent: Percent)
  | confirm(line: Which)
  | delay(line: Which, days: Few)
  | reduce(line: Which, percent: Percent, in_days: Few?)
  | refuse(line: Which)
  | pass_days(Which)
  | change_catalog(CatalogChange)

type CatalogChange =
  | list(Item, Listing)
  | unlist(Item)
  | set_free_shipping(Vendor, Threshold)
  | set_order_days(Vendor, Routine?)

// The days of a routine may repeat, and then count once.
data Routine { one: Weekday, others: [Weekday?; 3] }

data Listing { safety_stock: Which, offers: Offers, cover: Cover? = none }
data Cover { days: Lead, monthly_use: Few? }
type Offers = List<Offer> where it.size <= 4
data Offer { vendor: Vendor, pack: Few, minimum: Which, cents: Cents, lead_days: Lead }

type Cents = Int where 0 <= it <= 150
type Threshold = Int where 0 <= it <= 50_000
type Lead = Int where 0 <= it <= 10

type Percent = Int where 1 <= it <= 120

data Job { part: Text, number: Int, day: Int, left: Int }

data Open {
  order: Name,
  part: Text,
  supplier: Name,
  total: Int,
  got: Int = 0,
  due: Int,
  is_confirmed: Bool = false,
  tried: List<Cut>,
}

data Cut { number: Int, supplier: Name, pieces: Int }

type World {
  catalog: Catalog = factory.usual_catalog(),
  real: Books = Books {},
  today: Int = 0,
  shelf: Map<Text, Int> = Map(),
  jobs: List<Job> = [],
  open: List<Open> = [],
  cuts: Int = 0,
  tried: Map<Text, List<Cut>> = Map(),
  refused: Map<Text, Int> = Map(),  // the pieces that were cut, and are still missing
  cut_since_ordered: Map<Text, Int> = Map(),
  ever_declined: Map<(Text, Name), Int> = Map(),  // by part and supplier
  orders_sent: Int = 0,
  upcoming: List<(Int, Job)> = [],  // jobs for `run_daily` to plan, each on its day
}

fn World.use_by(self, name: Str, day: Int) -> Int {
  horizon = @horizon(name) else return 0
  part = @catalog.parts[name]
  fastest = part.sources.map(source => source.lead_days).min() else 0
  least = if part.monthly_use > 0 and day >= @today + fastest { 1 } else { 0 }
  max((min(day, horizon) - @today) * part.monthly_use / 30, least)
}

fn World.stock_on(self, name: Str, day: Int) -> Int {
  (@shelf.get(name) else 0)
    + @open.filter(line => line.part == name and line.due <= day).sum(line => line.total - line.got)
    - @jobs.filter(job => job.part == name and job.day <= day).sum(job => job.left)
    - @use_by(name, day)
}

fn World.lead_time(self, name: Str) -> Int {
  @catalog.parts[name].sources.first()?.lead_days else 0
}

fn World.horizon(self, name: Str) -> Int? {
  cover_days = try (try @catalog.parts.get(name)).cover_days
  @today + @lead_time(name) + cover_days
}

fn World.missing(self, name: Str) -> Int {
  floor = @catalog.parts.get(name)?.safety_stock else 0
  in_all = floor - @stock_on(name, end_of_time)
  horizon = @horizon(name) else return in_all
  own = @open.filter(line => line.part == name and line.order.starts_with("RO-"))
  var most = 0
  for day in @today + @lead_time(name)..=horizon {
    to_come = own.filter(line => line.due > day).sum(line => line.total - line.got)
    most = max(most, floor - @stock_on(name, day) - to_come)
  }

  min(in_all, most)
}

fn World.really_missing(self, name: Str) -> Int {
  needs.unordered(@real.stocks[name], @catalog.parts.get(name) else Part {}, @today)
}

fn World.declined(self, name: Str, source: Source) -> Int {
  (@tried.get(name) else []).filter(cut => cut.supplier == source.supplier).sum(cut => cut.pieces)
}

fn World.untried(self, name: Str, sources: [Source]) -> List<Source> {
  sources.filter(source => @declined(name, source) == 0)
}

fn World.tell(edit self, name: Str, kind: Str, fields: [(Str, Text)]) {
  members = fields.map(((field, value)) => ",\"{field}\":{value}").join("")
  factory.hear(edit @real, name, "\"type\":\"{kind}\"{members}")
  _ = @shelf.get_or_insert(name, 0)
}

fn quoted(text: Str) -> Text { "\"{text}\"" }

fn quoted_day(day: Int) -> Text { quoted(units.format_day(day)) }

fn own_number(count: Int) -> Text { "RO-{count.zero_pad(6)}" }

fn World.find_open(self, order: Str, item: Item) -> Int? {
  @open.find_where(line => line.order == order and line.part == item.name)
}

fn World.plan(edit self, job: Job) {
  @tell(job.part, "demand", [
    ("job", quoted("{job.number}")),
    ("quantity", "{job.left}"),
    ("date", quoted_day(job.day)),
  ])
  @jobs.retain(each => each.part != job.part or each.number != job.number)
  @jobs.push(job)
}

fn World.order_by_hand(edit self, line: Open) {
  fields: List<(Str, Text)> = [
    ("order", quoted(line.order)),
    ("supplier", quoted(line.supplier)),
    ("quantity", "{line.total}"),
    ("date", quoted_day(line.due)),
  ]
  if @open.any(each => each.order == line.order and each.part == line.part) {
    expect @tell(line.part, "ordered", fields) fails :already_open
  } else {
    @tell(line.part, "ordered", fields)
    @open.push(line)
  }
}

fn World.cut(edit self, at: Int, total: Int) {
  line = copy @open[at]
  @open[at].total = total
  @open[at].is_confirmed = true
  pieces = line.total - max(total, line.got)
  @cuts += 1
  for cut in line.tried + [Cut { number: @cuts, supplier: line.supplier, pieces }] {
    @tried.get_or_insert(line.part, []).push_unique(cut)
  }

  @refused.get_or_insert(line.part, 0) += pieces
  @cut_since_ordered.get_or_insert(line.part, 0) += pieces
  @ever_declined.get_or_insert((line.part, line.supplier), 0) += pieces
}

fn World.change_catalog(edit self, change: CatalogChange) {
  match change {
    :list(item, listing) => {
      var sources = List<Source>()
      for offer in listing.offers {
        supplier = offer.vendor.name
        if sources.any(source => source.supplier == supplier) { continue }
        _ = @catalog.suppliers.get_or_insert(supplier, Supplier { free_shipping: 50 })
        sources.push(Source {
          supplier,
          pack: offer.pack * item.pieces.ceil_div(3),
          minimum: offer.minimum * 5 * item.pieces,
          pack_price: Hundredths.units(offer.cents),
          lead_days: offer.lead_days,
        })
      }

      @catalog.parts[item.name] = Part {
        safety_stock: listing.safety_stock * item.pieces,
        monthly_use: (listing.cover?.monthly_use else 0) * item.pieces,
        cover_days: listing.cover.map(cover => Days(cover.days)),
        sources,
      }
    }
    :unlist(item) => { @catalog.parts.swap_remove(item.name) }
    :set_free_shipping(vendor, cents) => {
      edit terms = @catalog.suppliers.get_or_insert(vendor.name, Supplier { free_shipping: 0 })
      terms.free_shipping = Hundredths.units(cents)
    }
    :set_order_days(vendor, routine) => {
      edit terms = @catalog.suppliers.get_or_insert(vendor.name, Supplier { free_shipping: 50 })
      terms = Supplier { free_shipping: terms.free_shipping }
      days = routine else return
      terms.order_days = Set.of([days.one] + days.others.filter_map(day => day)).keys()
    }
  }
}

fn World.set_order_days(edit self, routines: [Routine?; 3]) {
  for vendor in Vendor.all {
    @change_catalog(:set_order_days(vendor, routines[Int(vendor)]))
  }
}

fn World.apply(edit self, step: Step) {
  match step {
    :withdraw(item, few, job) => {
      quantity = few * item.pieces
      name = if job is some(number) { quoted("{number}") } else { "null" }
      @tell(item.name, "withdrawal", [("quantity", "{quantity}"), ("job", name)])
      @shelf.get_or_insert(item.name, 0) -= quantity
      for edit each in @jobs {
        if each.part == item.name and job == each.number {
          each.left = max(each.left - quantity, 0)
        }
      }
    }
    :recount(item, few) => {
      @tell(item.name, "recount", [("quantity", "{few * item.pieces}")])
      @shelf[item.name] = few * item.pieces
    }
    :plan(item, few, number, in_days) =>
      @plan(Job { part: item.name, number, day: @today + in_days - 2, left: few * item.pieces })
    :cancel(item, number) => @plan(Job { part: item.name, number, day: @today, left: 0 })
    :deliver_unordered(item, few) => {
      @tell(item.name, "delivery", [("quantity", "{few * item.pieces}")])
      @shelf[item.name] += few * item.pieces
    }
    :order_by_hand(item, few, vendor, number, in_days) => @order_by_hand(Open {
      order: "P{number}",
      part: item.name,
      supplier: vendor.name,
      total: few * item.pieces,
      due: @today + in_days - 2,
      tried: [],
    })
    :retry(item) => {
      // It doesn't go through `tell`, since a retry doesn't put a part in the books.
      factory.hear(edit @real, item.name, `"type":"retry"`)
      @forget_refusals(item.name)
    }
    :deliver_for(item, few, which) => {
      order = own_number(which + 1)
      @tell(item.name, "delivery", [("order", quoted(order)), ("quantity", "{few * item.pieces}")])
      @shelf[item.name] += few * item.pieces
      if @find_open(order, item) is some(at) { @open[at].got += few * item.pieces }
    }
    :refuse_for(item, which) => {
      order = own_number(which + 1)
      if @find_open(order, item) is some(at) {
        @apply_to_line(at, step)
      } else {
        expect @tell(item.name, "refuse", [("order", quoted(order))]) fails :no_open_line
      }
    }
    :change_catalog(change) => @change_catalog(change)
    :pass_days(days) => for _ in 0..days {
      @today += 1
      @check_round()
    }
    :deliver(which, _)
      | :confirm(which)
      | :delay(which, _)
      | :reduce(which, _, _)
      | :refuse(which) => if not @open.is_empty() { @apply_to_line(which % @open.size, step) }
  }

  @open.retain(line => line.got < line.total)
}

fn World.apply_to_line(edit self, at: Int, step: Step) {
  line = copy @open[at]
  order = ("order", quoted(line.order))
  match step {
    :deliver(_, percent) => {
      quantity = (line.total * percent).ceil_div(100)
      @tell(line.part, "delivery", [order, ("quantity", "{quantity}")])
      @shelf.get_or_insert(line.part, 0) += quantity
      @open[at].got += quantity
    }
    :confirm(_) => {
      @tell(line.part, "confirm", [order])
      @open[at].is_confirmed = true
    }
    :delay(_, days) => {
      missing = @really_missing(line.part)
      @tell(line.part, "confirm", [order, ("date", quoted_day(line.due + days))])
      if line.order.starts_with("RO-") { expect @really_missing(line.part) == missing }
      @open[at].due += days
      @open[at].is_confirmed = true
    }
    :reduce(_, percent, in_days) => {
      total = line.total * percent / 121
      date = if in_days is some(days) { quoted_day(@today + days) } else { "null" }
      @tell(line.part, "reduce", [order, ("quantity", "{total}"), ("date", date)])
      if in_days is some(days) { @open[at].due = @today + days }
      @cut(at, total)
    }
    else => {
      @tell(line.part, "refuse", [order])
      @cut(at, 0)
    }
  }
}

const end_of_time = 1_000_000

// A line that would be ordered, if its basket left today.
data Wish { part: Text, source: Source, packs: Int, comes_on: Int, is_remainder: Bool }

fn Wish.pieces(self) -> Int { @packs * @source.pack }

fn Wish.cents(self) -> Int { @packs * @source.pack_price.units }

fn fewest_packs(source: Source, pieces: Int) -> Int {
  var packs = 1
  while packs * source.pack < pieces or packs * source.pack < source.minimum { packs += 1 }
  packs
}

fn World.review_refusals(edit self) {
  for name in @shelf.keys() {
    part = copy (@catalog.parts.get(name) else Part {})
    missing = @missing(name)
    has_grown = missing > (@refused.get(name) else 0)
    if not has_grown { @refused[name] = missing }

    // If any source hasn't declined, it comes first here, and has no refusal to lapse.
    by_fewest = part.sources.sorted_by(source => @declined(name, source))
    if by_fewest.first() is some(source) and @declined(name, source) < (@refused.get(name) else 0) {
      @tried[name].retain(cut => cut.supplier != source.supplier)
    }

    if missing <= 0 or (has_grown and @untried(name, part.sources).is_empty()) {
      @forget_refusals(name)
    }
  }
}

fn World.wishes_for(self, name: Str, part: Part) -> List<Wish> {
  floor = part.safety_stock
  missing = @missing(name)
  if not @shelf.has(name) or missing <= 0 { return [] }
  source = copy (@untried(name, part.sources).first() else return [])
  first = part.sources[0]
  remainder = Wish {
    part: name,
    source,
    packs: fewest_packs(source, if source == first { missing } else { @refused[name] }),
    comes_on: @days_below(name, floor, @today + source.lead_days)[0],
    is_remainder: true,
  }

  if remainder.pieces() >= missing { return [remainder] }
  other = Wish {
    part: name,
    source: first,
    packs: fewest_packs(first, missing - remainder.pieces()),
    comes_on: @days_below(name, floor, @today + first.lead_days, [remainder])[0],
    is_remainder: false,
  }

  [remainder, other]
}

fn World.wishes(self) -> List<Wish> {
  @catalog.parts.keys().flat_map(name => @wishes_for(name, @catalog.parts[name]))
}

fn World.forget_refusals(edit self, name: Str) {
  @tried.swap_remove(name)
  @refused.swap_remove(name)
}

fn amount(cents: Int) -> Text {
  digits = cents.zero_pad(3)
  "{digits[..digits.size - 2]}.{digits.last_bytes(2)}"
}

fn World.send(edit self, supplier: Str, basket: [Wish], ships_free: Bool) -> Order {
  @orders_sent += 1
  order = own_number(@orders_sent)
  var lines = List<OrderLine>()
  for wish in basket {
    name = wish.part
    total = wish.pieces()
    due = @today + wish.source.lead_days
    var tried = List<Cut>()
    if wish.is_remainder {
      tried = @tried.get(name) else []
      @forget_refusals(name)
      @cut_since_ordered.swap_remove(name)
    }

    @open.push(Open { order, part: name, supplier, total, due, tried })
    lines.push(OrderLine {
      part: name,
      quantity: total,
      packs: wish.packs,
      cost: amount(wish.cents()),
      due: time.Date.from_day_number(due),
    })
  }

  Order {
    order,
    supplier,
    date: time.Date.from_day_number(@today),
    reason: if ships_free { :free_shipping } else { :urgent },
    total: amount(basket.sum(wish => wish.cents())),
    lines,
  }
}

// Returns the days from `start` on that end under `floor`, of those on which the stock can fall.
fn World.days_below(self, name: Str, floor: Int, start: Int, coming: [Wish] = []) -> List<Int> {
  var days = [start] + @jobs.map(job => max(job.day, start))
  for day in start..=(@horizon(name) else start) { days.push(day) }
  days.sorted().filter(day => @stock_with(coming, name, day) < floor)
}

fn World.stock_with(self, coming: [Wish], name: Str, day: Int) -> Int {
  @stock_on(name, day) + coming.filter(wish => wish.comes_on <= day).sum(wish => wish.pieces())
}

// `held` has the part's lines in the baskets that stayed.
fn World.shortage(self, name: Str, held: [Wish]) -> Notice? {
  floor = @catalog.parts.get(name)?.safety_stock else 0
  missing = @missing(name)
  if held.is_empty() and missing > 0 {
    return :no_source(
      part: name,
      quantity: missing,
      short_on: @days_below(name, floor, @today)[0],
      asked: Set.of((@tried.get(name) else []).map(cut => cut.supplier)).keys(),
    )
  }

  expect held.sum(wish => wish.pieces()) >= missing
  day = try @days_below(name, 0, @today, held).first()
  if day <= (@horizon(name) else end_of_time) { :runs_out(part: name, day: day) } else { none }
}

fn World.check_problems(self, held: [Wish]) {
  var expected =
    @shelf.keys().filter_map(name => @shortage(name, held.filter(wish => wish.part == name)))
  for line in @open.filter(each => each.due < @today) {
    left = line.total - line.got
    expected.push(:overdue(part: line.part, order: line.order, quantity: left, due: line.due))
  }

  expect problems.find(@real, @catalog, @today).map(each => each.message()).sorted()
    == expected.map(each => each.message()).sorted()
}

// This looks only at the harm: pieces are given up on, though a source never said no to so many.
fn World.check_nothing_is_stranded(self) {
  for problem in problems.find(@real, @catalog, @today) {
    :no_source(name, quantity, _, _) = problem else continue
    if @catalog.parts.get(name) is some(part) and not part.sources.is_empty() {
      expect quantity <= (@cut_since_ordered.get(name) else 0)
      for source in part.sources {
        expect quantity <= (@ever_declined.get((name, source.supplier)) else 0)
      }
    }
  }
}

// So does this: a part's first source loses pieces that weren't cut.
fn World.check_only_cuts_move(self, placed: [Order]) {
  for order in placed {
    for line in order.lines {
      for source in @catalog.parts[line.part].sources[1..] {
        if source.supplier != order.supplier { continue }
        expect @cut_since_ordered.get(line.part) is some(pieces)
          and line.packs <= fewest_packs(source, pieces)
      }
    }
  }
}

// And this: a pack is bought that no day up to the horizon needs. The model's books don't have the
// orders yet.
fn World.check_nothing_is_early(self, placed: [Order]) {
  for order in placed {
    for line in order.lines {
      horizon = @horizon(line.part) else continue
      part = @catalog.parts[line.part]
      var most = 0
      for day in @today..=horizon {
        most = max(most, part.safety_stock - @stock_on(line.part, day))
      }

      expect most > 0 and part.sources.any(source => {
        source.supplier == order.supplier and line.packs <= fewest_packs(source, most)
      })
    }
  }
}

fn World.check_books(self) {
  expect @real.stocks.keys() == @shelf.keys()
  for name, stock in @real.stocks {
    expect stock.on_hand == @shelf[name]
    for source in @catalog.parts.get(name)?.sources else [] {
      expect (stock.refusals.declined_by.get(source.supplier)?.pieces_of(Int.max_value()) else 0)
        == @declined(name, source)
    }

    expect stock.demands.map((job, demand) => "{job} {demand.day} {demand.quantity}").sorted()
      == @jobs
        .filter(job => job.part == name and job.left > 0)
        .map(job => "{job.number} {job.day} {job.left}")
        .sorted()
    expect stock.lines.map(
      line => (
        line.order,
        line.supplier,
        line.quantity,
        line.received,
        Int(line.due),
        line.is_confirmed,
      )
    )
      == @open
        .filter(line => line.part == name)
        .map(line => (line.order, line.supplier, line.total, line.got, line.due, line.is_confirmed))
  }
}

// The baskets that the status calls ready are the ones that then leave.
fn check_status(status: Str, leaving: [Order]) {
  ready = status.lines()
    .filter(line => line.ends_with("ready to leave"))
    .map(line => "{line.cut_text(" of ").0}")
  expect ready == leaving.map(order => "Basket for {order.supplier}: {order.total}")
}

// Each of the others has the first day on which it would leave, if nothing changed.
fn World.check_waiting(self, status: Str, wishes: [Wish], leaving: Set<Name>) {
  var expected = List<Text>()
  for name in @catalog.suppliers.keys() {
    if leaving.has(name) or not wishes.any(wish => wish.source.supplier == name) { continue }
    var day = @today
    while not @is_ready_on(day, name, wishes) { day += 1 }
    expected.push(units.format_day(day))
  }

  expect status.lines().filter_map(line => line.cut_text(", leaves by ").1.map(date => "{date}"))
    == expected
}

// Goes back through the short days before the line would come. The other line counts its remainder.
fn World.needed_on(self, wish: Wish, wishes: [Wish]) -> Int {
  remainder = wishes.filter(each => each.part == wish.part and each.is_remainder and each != wish)
  var day = wish.comes_on
  while day > @today
      and @stock_with(remainder, wish.part, day - 1) < @catalog.parts[wish.part].safety_stock {
    day -= 1
  }

  day
}

// Each line in a basket has its row, with the day that it's needed and the last day to order it.
fn World.check_rows(self, status: Str, wishes: [Wish]) {
  expected = wishes
    .sorted_by(
      wish => @catalog.suppliers.keys().find(wish.source.supplier) else panic("it's listed")
    )
    .map(wish => {
      needed_on = units.format_day(@needed_on(wish, wishes))
      order_by = units.format_day(wish.comes_on - wish.source.lead_days)
      "{wish.part} {wish.pieces()} {amount(wish.cents())} {needed_on} {order_by}"
    })

  tables = status.split_text("\n\n").filter(section => section.starts_with("Basket for"))
  expect tables.flat_map(section => section.lines()[2..].map(row => row.words().list().join(" ")))
    == expected
}

// Tries sending the part's other line by itself, and looks at what that does to the remainder.
fn World.is_let_down(self, remainder: Wish, other: Wish) -> Bool {
  var trial = copy self
  _ = trial.send(other.source.supplier, [other], false)
  trial.review_refusals()
  part = @catalog.parts[other.part]
  left = trial.wishes_for(other.part, part).sum(wish => wish.pieces())
  if left >= remainder.pieces() { return false }
  for day in @today + remainder.source.lead_days..@today + other.source.lead_days {
    if @stock_on(other.part, day) + left < part.safety_stock { return true }
  }

  false
}

fn World.ships_free(self, supplier: Str, wishes: [Wish]) -> Bool {
  wishes.filter(wish => wish.source.supplier == supplier).sum(wish => wish.cents())
    >= @catalog.suppliers[supplier].free_shipping.units
}

fn World.is_ready_on(self, day: Int, supplier: Str, wishes: [Wish]) -> Bool {
  weekday = ["thu", "fri", "sat", "sun", "mon", "tue", "wed"][day % 7]
  is_order_day = @catalog.suppliers[supplier].order_days.any(each => each.name == weekday)
  (is_order_day and @ships_free(supplier, wishes)) or wishes.any(wish => {
    wish.source.supplier == supplier and wish.comes_on - wish.source.lead_days == day
  })
}

fn World.suppliers_to_order_from(self, wishes: [Wish]) -> Set<Name> {
  var leaving = Set<Name>()
  for _ in 0..@catalog.suppliers.size {
    for wish in wishes {
      is_taken_along = wish.is_remainder and wishes.any(other => {
        other.part == wish.part
          and not other.is_remainder
          and leaving.has(other.source.supplier)
          and @is_let_down(wish, other)
      })

      if is_taken_along or @is_ready_on(@today, wish.source.supplier, wishes) {
        leaving.add(wish.source.supplier)
      }
    }
  }

  leaving
}

fn World.check_round(edit self) {
  status = views.status(@real, @catalog, @today)
  placed = orders.place_ready(edit @real, @catalog, @today)
  @check_only_cuts_move(placed)
  @check_nothing_is_early(placed)

  @review_refusals()
  wishes = @wishes()
  leaving = @suppliers_to_order_from(wishes)
  @check_waiting(status, wishes, leaving)
  @check_rows(status, wishes)
  var expected = List<Order>()
  for name in @catalog.suppliers.keys().filter(each => leaving.has(each)) {
    basket = wishes.filter(wish => wish.source.supplier == name)
    expected.push(@send(name, basket, @ships_free(name, wishes)))
  }

  @review_refusals()

  check_status(status, expected)
  expect placed == expected
  expect orders.place_ready(edit @real, @catalog, @today).is_empty()
  @check_books()
  @check_problems(@wishes())
  @check_nothing_is_stranded()
}

// The Bool says whether a round follows the step.
fn World.play(edit self, steps: [(Step, Bool)]) {
  for (step, ends_batch) in steps {
    @apply(step)
    if ends_batch { @check_round() }
  }

  for _ in 0..12 { @apply(:pass_days(3)) }
}

fn World.plan_on(edit self, day: Int, job: Job) { @upcoming.push((day, job)) }

// Each day plans the jobs that were left for it, has a round, and ends with `after_round`.
fn World.run_daily<E>(edit self, days: Int, after_round: fn(edit World) fails E) {
  for _ in 0..days {
    for (_, job) in @upcoming.filter(((day, _)) => day == @today) { @plan(job) }
    @check_round()
    after_round(edit self)
    @today += 1
  }
}

fn with_catalog(listings: [Listing; 3], thresholds: [Threshold; 3]) -> World {
  var world = World {}
  for item in Item.all { world.change_catalog(:list(item, listings[Int(item)])) }
  for vendor in Vendor.all {
    world.change_catalog(:set_free_shipping(vendor, thresholds[Int(vendor)]))
  }

  world
}

test "orders, books and problems match the model" (steps: List<(Step, Bool)>) {
  var world = World {}
  world.play(steps)
}

// It takes a long history for every source to decline a part, and then be asked again.
test "a long history with any catalog matches the model" (
  listings: [Listing; 3],
  thresholds: [Threshold; 3],
  routines: [Routine?; 3],
  steps: [(Step, Bool); 150],
) {
  var world = with_catalog(listings, thresholds)
  world.set_order_days(routines)
  world.play(steps)
}

// The histories above seldom cut a part that has another source, and another need waiting.
test "a history with many cuts, and three sources, matches the model" (
  safety_stock: Which,
  cover: Cover?,
  offers: [Offer; 3],
  thresholds: [Threshold; 3],
  routines: [Routine?; 3],
  turns: [(Few, Few, Which, Percent, Step, Which); 20],
) {
  sources = Vendor.all.map(vendor => Offer { ..offers[Int(vendor)], vendor })
  listing = Listing { safety_stock, offers: sources, cover }
  var world = with_catalog([listing, listing, listing], thresholds)
  world.set_order_days(routines)
  for number, (few, in_days, line, percent, step, days) in turns {
    world.plan(Job { part: "bolt", number, day: world.today + in_days, left: few * 7 })
    world.apply(:reduce(line: line, percent: percent, in_days: none))
    world.apply(step)
    world.apply(:pass_days(days))
  }

  world.play([])
}

type Setback =
  | new_job(Few, in_days: Lead)
  | by_hand(Few, Vendor, number: Which)
  | cut(line: Which, Percent)
  | refuse_newest

// And they seldom have every source decline, each a different number of pieces.
test "a history in which every source keeps declining matches the model" (
  offers: [Offer; 3],
  cover: Cover?,
  setbacks: [(Setback, Bool); 60],
) {
  listing = Listing { safety_stock: 0, offers: offers[..], cover }
  var world = with_catalog([listing, listing, listing], [0, 0, each(0, 50_000)])
  for number, (setback, ends_batch) in setbacks {
    match setback {
      :new_job(few, in_days) =>
        world.plan(Job { part: "bolt", number: number % 8, day: in_days, left: few * 21 })
      :by_hand(few, vendor, order) =>
        world.apply(:order_by_hand(:bolt, few, vendor, number: order, in_days: 2))
      :cut(line, percent) => world.apply(:reduce(line: line, percent: percent, in_days: none))
      :refuse_newest => if not world.open.is_empty() {
        world.apply_to_line(world.open.size - 1, :refuse(line: 0))
        _ = world.open.pop()
      }
    }

    if ends_batch { world.check_round() }
  }
}

// This looks only at the harm, and not at when orders leave. So whatever the order days, waiting
// for them loses no need and orders nothing twice.
test "with enough notice and reliable suppliers, no job goes short and no stock is wasted" (
  jobs: List<(Item, Few, Few, Few)>,
  routines: [Routine?; 3],
) {
  var world = World {}
  world.set_order_days(routines)
  world.apply(:recount(:belt, 2))
  for number, (item, few, planned_on, notice) in jobs {
    day = planned_on + 9 + notice
    world.plan_on(planned_on, Job { part: item.name, number, day, left: few * item.pieces })
  }

  world.run_daily(75, (edit now) => {
    for name, part in now.catalog.parts {
      expect now.stock_on(name, now.today) >= part.safety_stock
    }
  })

  expect world.stock_on("bolt", world.today) < 20
  expect world.stock_on("nut", world.today) == 0 and world.stock_on("belt", world.today) == 2
}

// Lines come on their due dates, and jobs take their pieces on theirs.
test "with any horizon, no job that's known a lead time ahead finds the shelf empty" (
  listing: Listing,
  first: Offer,
  cover: Cover,
  thresholds: [Threshold; 3],
  routines: [Routine?; 3],
  jobs: [(Few, Few, Lead); 8],
) {
  covered = Listing { ..listing, offers: [first] + listing.offers.first_items(2), cover }
  var world = with_catalog([covered, covered, covered], thresholds)
  world.set_order_days(routines)
  for number, (few, planned_on, notice) in jobs {
    day = planned_on + first.lead_days + notice * 2
    world.plan_on(planned_on, Job { part: "bolt", number, day, left: few * 7 })
  }

  world.run_daily(61, (edit now) => {
    while now.open.first()?.due == now.today { now.apply(:deliver(line: 0, percent: 100)) }
    for job in now.jobs.filter(each => each.day == now.today) {
      now.apply(:withdraw(:bolt, job.left / 7, job: none))
      now.plan(Job { ..job, left: 0 })
      expect now.real.stocks["bolt"].on_hand >= 0
    }
  })
}

type Bolts = Int where 1 <= it <= 300

// This looks only at the harm too, with the part in two baskets that can leave in either order.
test "with enough notice of a cut, no job goes short" (
  offers: [Offer; 2],
  thresholds: [Threshold; 3],
  routines: [Routine?; 3],
  cut_to: Percent,
  jobs: [(Bolts, Few, Few); 5],
) {
  listing = Listing {
    safety_stock: 0,
    offers: [Offer { ..offers[0], vendor: :acme }, Offer { ..offers[1], vendor: :brix }],
  }

  var world = with_catalog([listing, listing, listing], thresholds)
  world.set_order_days(routines)
  world.apply(:plan(:bolt, 30, job: 0, in_days: 30))
  world.apply(:order_by_hand(:bolt, 30, :acme, number: 0, in_days: 2))
  world.apply(:reduce(line: 0, percent: cut_to, in_days: none))
  for at, (left, planned_on, notice) in jobs {
    day = planned_on + 9 + notice
    world.plan_on(planned_on, Job { part: "bolt", number: at + 1, day, left })
  }

  world.run_daily(75, (edit now) => { expect now.stock_on("bolt", now.today) >= 0 })
}

// Each supplier is one part's slow first source and another's fast second, so a basket can take
// others along, and they can wait for each other in a ring.
test "with three parts cut, and their sources in a ring, no job goes short" (
  offers: [(Offer, Offer); 3],
  cuts: [(Percent, Which); 3],
  jobs: [(Few, Which, Lead); 6],
  routines: [Routine?; 3],
) {
  var world = World {}
  world.set_order_days(routines)
  for at, item in Item.all {
    (one, another) = offers[at]
    (first, second) = (Vendor.all[at], Vendor.all[(at + 1) % 3])
    slow = Offer { ..one, vendor: first, lead_days: 10 - one.lead_days / 3 }
    fast = Offer { ..another, vendor: second, lead_days: another.lead_days / 3 }
    world.change_catalog(:list(item, Listing { safety_stock: 0, offers: [slow, fast] }))
    world.change_catalog(:set_free_shipping(first, 5_000))

    (percent, later) = cuts[at]
    world.apply(:plan(item, 30, job: 0, in_days: 12 + later))
    world.apply(:order_by_hand(item, 30, first, number: 0, in_days: 2))
    world.apply(:reduce(line: world.open.size - 1, percent: percent, in_days: none))
  }

  for at, (few, planned_on, later) in jobs {
    item = Item.all[at % 3]
    day = planned_on + 10 + later
    world.plan_on(planned_on, Job { part: item.name, number: at + 1, day, left: few * item.pieces })
  }

  world.run_daily(25, (edit now) => {
    for item in Item.all { expect now.stock_on(item.name, now.today) >= 0 }
  })
}
