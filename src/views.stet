// The tables that purchasing reads.
import printf
import unicode
import ./baskets { Basket }
import ./books { Books }
import ./catalog { Catalog, Part }
import ./departures
import ./forecast
import ./orders
import ./problems
import ./projection
import ./stock { Stock }
import ./units { Day, format_cents, format_day }

// Shows the books as the next round will see them, since the catalog may be newer than they are.
pub fn status(take state: Books, catalog: Catalog, today: Day) -> Text {
  orders.review_refusals(edit state, catalog, today)
  collected = baskets.collect(state, catalog, today)
  leaving = departures.leaving(collected, today)
  sections = collected.map(basket => basket_table(basket, leaving.has(basket.supplier), today))
    + [open_lines_table(state), problem_list(state, catalog, today)]
  shown = sections.filter(section => not section.is_empty())
  if shown.is_empty() { "Nothing is needed or on order.\n" } else { shown.join("\n") }
}

fn basket_table(basket: Basket, is_leaving: Bool, today: Day) -> Text {
  leaves = if is_leaving {
    "ready to leave"
  } else {
    "leaves by {format_day(departures.leaves_by(basket, today))}"
  }

  var rows: List<List<Text>> = [["part", "quantity", "cost", "needed on", "order by"]]
  for item in basket.items {
    need = item.need
    cost = format_cents(item.cost_in_cents())
    rows.push([
      item.part,
      "{need.quantity}",
      cost,
      format_day(need.needed_on),
      format_day(need.send_by),
    ])
  }

  total = format_cents(basket.total_in_cents())
  supplier = printf.replace_control_chars(basket.supplier)
  "Basket for {supplier}: {total} of {basket.terms.free_shipping}, {leaves}\n"
    + unicode.format_table(rows, [:left, :right, :right])
}

fn open_lines_table(state: Books) -> Text {
  var rows: List<List<Text>> = [["order", "supplier", "part", "to come", "due", "confirmed"]]
  for name, stock in state.stocks {
    for line in stock.lines {
      confirmed = if line.is_confirmed { "yes" } else { "no" }
      rows.push([
        line.order,
        line.supplier,
        name,
        "{line.outstanding()}",
        format_day(line.due),
        confirmed,
      ])
    }
  }

  if rows.size == 1 { return "" }
  rows[1..].sort_by(row => row[0][..])
  "On order\n" + unicode.format_table(rows, [:left, :left, :left, :right])
}

fn problem_list(state: Books, catalog: Catalog, today: Day) -> Text {
  lines = problems.find(state, catalog, today).map(problem => "{problem.message()}\n")
  if lines.is_empty() { "" } else { "Problems\n" + lines.join("") }
}

// Has a row for today, which takes in whatever is overdue, and for each later day with a change. A
// part with a horizon also gets a row for that, and one for its first short day.
pub fn stock_by_day(stock: Stock, part: Part, today: Day) -> Text {
  var heading = "{stock.on_hand} on the shelf, safety stock {part.safety_stock}"
  var marked: List<Day> = [today]
  if part.horizon(today) is some(horizon) {
    heading.add(", monthly use {part.monthly_use}, horizon {format_day(horizon)}")
    marked.push(horizon)
    short_on = projection.first_day_below(stock, part.safety_stock, today, part, today)
    if short_on is some(day) { marked.push(day) }
  }

  var changes = projection.expected_changes(stock)
  changes.append(marked.map(day => projection.Change { day, amount: 0 }))
  changes.sort_by_int(change => change.day)

  var rows: List<List<Text>> = [["date", "in", "out", "stock"]], level = stock.on_hand, used = 0
  for same_day in changes.chunks_by(change => max(change.day, today)) {
    day = max(same_day[0].day, today)
    use = forecast.use_by(day, part, today) - used
    used += use
    arriving = same_day.sum(change => max(change.amount, 0))
    leaving = same_day.sum(change => max(-change.amount, 0)) + use
    level += arriving - leaving
    var row: List<Text> = [format_day(day), "{arriving}", "{leaving}", "{level}"]
    if level < part.safety_stock { row.push("short") }
    rows.push(row)
  }

  "{heading}\n" + unicode.format_table(rows, [:left, :right, :right, :right])
}
