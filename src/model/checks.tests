// Checks a round's orders, books, problems and status. Most checks compare them with the model's.
// Those that name a harm don't go by what the model would order.
import ../books { Books }
import ../notices { Notice }
import ../orders { Order }
import ../problems
import ../units { Name }
import ../views
import ./model { Model, Wish, amount, fewest_packs }

// Has a round in the real books and in the model.
pub fn check_round(edit real: Books, edit model: Model) {
  status = views.status(real, model.catalog, model.today)
  placed = orders.place_ready(edit real, model.catalog, model.today)
  check_only_cuts_move(model, placed)
  check_nothing_is_early(model, placed)

  model.review_refusals()
  wishes = model.wishes()
  leaving = model.suppliers_to_order_from(wishes)
  check_waiting(model, status, wishes, leaving)
  check_rows(model, status, wishes)
  var expected = List<Order>()
  for name in model.catalog.suppliers.keys().filter(each => leaving.has(each)) {
    basket = wishes.filter(wish => wish.source.supplier == name)
    expected.push(model.send(name, basket, model.ships_free(name, wishes)))
  }

  model.review_refusals()

  check_status(status, expected)
  expect placed == expected
  expect orders.place_ready(edit real, model.catalog, model.today).is_empty()
  check_books(real, model)
  check_problems(real, model, model.wishes())
  check_nothing_is_stranded(real, model)
}

// The harm is that a part's first source loses pieces that weren't cut.
fn check_only_cuts_move(model: Model, placed: [Order]) {
  for order in placed {
    for line in order.lines {
      for source in model.catalog.parts[line.part].sources[1..] {
        if source.supplier != order.supplier { continue }
        expect model.cut_since_ordered.get(line.part) is some(pieces)
          and line.packs <= fewest_packs(source, pieces)
      }
    }
  }
}

// The harm is that a pack is bought that no day up to the horizon needs. The model's books mustn't
// have the orders yet.
fn check_nothing_is_early(model: Model, placed: [Order]) {
  for order in placed {
    for line in order.lines {
      horizon = model.horizon(line.part) else continue
      part = model.catalog.parts[line.part]
      var most = 0
      for day in model.today..=horizon {
        most = max(most, part.safety_stock - model.stock_on(line.part, day))
      }

      expect most > 0 and part.sources.any(source => {
        source.supplier == order.supplier and line.packs <= fewest_packs(source, most)
      })
    }
  }
}

// Each basket that stays has the first day on which it would leave, if nothing changed.
fn check_waiting(model: Model, status: Str, wishes: [Wish], leaving: Set<Name>) {
  var expected = List<Text>()
  for name in model.catalog.suppliers.keys() {
    if leaving.has(name) or not wishes.any(wish => wish.source.supplier == name) { continue }
    var day = model.today
    while not model.is_ready_on(day, name, wishes) { day += 1 }
    expected.push(units.format_day(day))
  }

  expect status.lines().filter_map(line => line.cut_text(", leaves by ").1.map(date => "{date}"))
    == expected
}

// Each line in a basket has its row, with the day that it's needed and the last day to order it.
fn check_rows(model: Model, status: Str, wishes: [Wish]) {
  expected = wishes
    .sorted_by(
      wish => model.catalog.suppliers.keys().find(wish.source.supplier) else panic("it's listed")
    )
    .map(wish => {
      needed_on = units.format_day(model.needed_on(wish, wishes))
      order_by = units.format_day(wish.comes_on - wish.source.lead_days)
      "{wish.part} {wish.pieces()} {amount(wish.cents())} {needed_on} {order_by}"
    })

  tables = status.split_text("\n\n").filter(section => section.starts_with("Basket for"))
  expect tables.flat_map(section => section.lines()[2..].map(row => row.words().list().join(" ")))
    == expected
}

// The baskets that the status calls ready are the ones that then leave.
fn check_status(status: Str, leaving: [Order]) {
  ready = status.lines()
    .filter(line => line.ends_with("ready to leave"))
    .map(line => "{line.cut_text(" of ").0}")
  expect ready == leaving.map(order => "Basket for {order.supplier}: {order.total}")
}

fn check_books(real: Books, model: Model) {
  expect real.stocks.keys() == model.shelf.keys()
  for name, stock in real.stocks {
    expect stock.on_hand == model.shelf[name]
    for source in model.catalog.parts.get(name)?.sources else [] {
      expect (stock.refusals.declined_by.get(source.supplier)?.pieces_of(Int.max_value()) else 0)
        == model.declined(name, source)
    }

    expect stock.demands.map((job, demand) => "{job} {demand.day} {demand.quantity}").sorted()
      == model.jobs
        .filter(job => job.part == name and job.left > 0)
        .map(job => "{job.number} {job.day} {job.left}")
        .sorted()
    expect stock.lines.map(
      line => (
        line.order,
        line.supplier,
        line.quantity,
        line.received,
        Int(line.due),
        line.is_confirmed,
      )
    )
      == model.open
        .filter(line => line.part == name)
        .map(line => (line.order, line.supplier, line.total, line.got, line.due, line.is_confirmed))
  }
}

fn check_problems(real: Books, model: Model, held: [Wish]) {
  var expected = List<Notice>()
  for name in model.shelf.keys() {
    own = held.filter(wish => wish.part == name)
    if not own.is_empty() { expect own.sum(wish => wish.pieces()) >= model.missing(name) }
    if model.shortage(name, own) is some(notice) { expected.push(notice) }
  }

  for line in model.open.filter(each => each.due < model.today) {
    left = line.total - line.got
    expected.push(:overdue(part: line.part, order: line.order, quantity: left, due: line.due))
  }

  expect problems.find(real, model.catalog, model.today).map(each => each.message()).sorted()
    == expected.map(each => each.message()).sorted()
}

// The harm is that pieces are given up on, though a source never said no to so many.
fn check_nothing_is_stranded(real: Books, model: Model) {
  for problem in problems.find(real, model.catalog, model.today) {
    :no_source(name, quantity, _, _) = problem else continue
    if model.catalog.parts.get(name) is some(part) and not part.sources.is_empty() {
      expect quantity <= (model.cut_since_ordered.get(name) else 0)
      for source in part.sources {
        expect quantity <= (model.ever_declined.get((name, source.supplier)) else 0)
      }
    }
  }
}
