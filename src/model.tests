// Runs generated histories, and checks every round's orders against a slow model of the spec. The
// model keeps its own books, and works out every day's stock from nothing.
import ./books { Books }
import ./catalog { Catalog, Source }
import ./factory
import ./orders
import ./problems
import ./units

table Item | pieces: Int {
  bolt     | 7
  nut      | 400
  belt     | 1
}

type Few = Int where 1 <= it <= 30
type Which = Int where 0 <= it <= 3

type Step =
  | withdraw(Item, Few, job: Which?)
  | recount(Item, Few)
  | plan(Item, Few, job: Which, in_days: Few)
  | deliver(line: Which, percent: Percent)
  | delay(line: Which, days: Few)
  | reduce(line: Which, percent: Percent)
  | refuse(line: Which)
  | pass_days(Which)

type Percent = Int where 1 <= it <= 120

data Job { part: Text, number: Int, day: Int, left: Int }

data Open {
  order: Text,
  part: Text,
  supplier: Text,
  total: Int,
  got: Int = 0,
  due: Int,
  tried: List<Text>,
}

type World {
  terms: Catalog = factory.terms(),
  real: Books = Books {},
  today: Int = 0,
  shelf: Map<Text, Int> = Map(),
  jobs: List<Job> = [],
  open: List<Open> = [],
  tried: Map<Text, List<Text>> = Map(),
  stranded: Map<Text, Int> = Map(),
}

fn World.stock_on(self, part: Str, day: Int) -> Int {
  (@shelf.get(part) else 0)
    + @open.filter(line => line.part == part and line.due <= day).sum(line => line.total - line.got)
    - @jobs.filter(job => job.part == part and job.day <= day).sum(job => job.left)
}

fn World.untried(self, part: Str, sources: [Source]) -> List<Source> {
  sources.filter(source => not (@tried.get(part) is some(names) and names.has(source.supplier)))
}

fn World.tell(edit self, part: Str, kind: Str, fields: [(Str, Text)]) {
  members = fields.map(((name, value)) => ",\"{name}\":{value}").join("")
  factory.hear(edit @real, part, "\"type\":\"{kind}\"{members}")
  _ = @shelf.get_or_insert(part, 0)
}

fn quoted(text: Str) -> Text { "\"{text}\"" }

fn World.cut(edit self, at: Int, total: Int) {
  line = copy @open[at]
  @open[at].total = total
  @tried.get_or_insert(line.part, []).append(line.tried + [line.supplier])
  @stranded.swap_remove(line.part)
}

fn World.apply(edit self, step: Step) {
  match step {
    :withdraw(item, few, job) => {
      quantity = few * item.pieces
      name = if job is some(number) { quoted("{number}") } else { "null" }
      @tell(item.name, "withdrawal", [("quantity", "{quantity}"), ("job", name)])
      @shelf.get_or_insert(item.name, 0) -= quantity
      for edit each in @jobs {
        if each.part == item.name and job == each.number {
          each.left = max(each.left - quantity, 0)
        }
      }
    }
    :recount(item, few) => {
      @tell(item.name, "recount", [("quantity", "{few * item.pieces}")])
      @shelf[item.name] = few * item.pieces
    }
    :plan(item, few, number, in_days) => {
      job = Job { part: item.name, number, day: @today + in_days - 2, left: few * item.pieces }
      date = quoted(units.format_day(job.day))
      @tell(job.part, "demand", [
        ("job", quoted("{number}")),
        ("quantity", "{job.left}"),
        ("date", date),
      ])
      @jobs.retain(each => each.part != job.part or each.number != number)
      @jobs.push(job)
    }
    :pass_days(days) => for _ in 0..days {
      @today += 1
      @check_round()
    }
    :deliver(which, _)
      | :delay(which, _)
      | :reduce(which, _)
      | :refuse(which) => if not @open.is_empty() { @apply_to_line(which % @open.size, step) }
  }

  @open.retain(line => line.got < line.total)
}

fn World.apply_to_line(edit self, at: Int, step: Step) {
  line = copy @open[at]
  order = ("order", quoted(line.order))
  match step {
    :deliver(_, percent) => {
      quantity = (line.total * percent).ceil_div(100)
      @tell(line.part, "delivery", [order, ("quantity", "{quantity}")])
      @shelf.get_or_insert(line.part, 0) += quantity
      @open[at].got += quantity
    }
    :delay(_, days) => {
      @tell(line.part, "confirm", [order, ("date", quoted(units.format_day(line.due + days)))])
      @open[at].due += days
    }
    :reduce(_, percent) => {
      total = line.total * percent / 121
      @tell(line.part, "reduce", [order, ("quantity", "{total}")])
      @cut(at, total)
    }
    else => {
      @tell(line.part, "refuse", [order])
      @cut(at, 0)
    }
  }
}

const end_of_time = 1_000_000

fn World.check_round(edit self) {
  var wanted = List<(Open, Int, Bool)>(), unsourced = Set<Text>()
  for name, part in @terms.parts {
    if not @shelf.has(name) { continue }
    missing = part.safety_stock - @stock_on(name, end_of_time)
    if missing <= 0 or missing > (@stranded.get(name) else missing) {
      @tried.swap_remove(name)
      @stranded.swap_remove(name)
    }

    if missing <= 0 { continue }
    source = copy (@untried(name, part.sources).first() else {
      @stranded[name] = missing
      unsourced.add(name)
      continue
    })

    var packs = 1
    while packs * source.pack < missing or packs * source.pack < source.minimum { packs += 1 }

    // It can't wait if an order sent tomorrow would miss a short day that today's would reach.
    due = @today + source.lead_days
    line = Open {
      order: "",
      part: name,
      supplier: source.supplier,
      total: packs * source.pack,
      due,
      tried: @tried.get(name) else [],
    }

    wanted.push((line, packs * source.pack_price.units, @stock_on(name, due) < part.safety_stock))
  }

  placed = orders.place_ready(edit @real, @terms, @today)
  var expected = List<Text>()
  for name, supplier in @terms.suppliers {
    basket = wanted.filter(each => each.0.supplier == name)
    if basket.sum(each => each.1) < supplier.free_shipping.units
        and not basket.any(each => each.2) {
      continue
    }

    order = placed.first_where(each => each.supplier == name)?.order else "missing"
    for (line, _, _) in basket {
      expected.push("{name} {line.part} {line.total}")
      @open.push(Open { ..line, order })
      @tried.swap_remove(line.part)
    }
  }

  expect placed.flat_map(
    order => order.lines.map(line => "{order.supplier} {line.part} {line.quantity}")
  ) == expected
  expect orders.place_ready(edit @real, @terms, @today).is_empty()

  reported = problems.find(@real, @terms, @today)
  for item in Item.all {
    expect unsourced.has(item.name)
      == reported.any(each => each is :unsourced(part, _, _, _) and part == item.name)
  }
}

test "orders match the model" (steps: List<(Step, Bool)>) {
  var world = World {}
  for (step, ends_batch) in steps {
    world.apply(step)
    if ends_batch { world.check_round() }
  }

  for _ in 0..12 { world.apply(:pass_days(3)) }
}

// This looks only at the harm, and not at when orders leave.
test "with enough notice and reliable suppliers, no job goes short and no stock is wasted" (
  jobs: List<(Item, Few, Few, Few)>,
) {
  var world = World {}
  world.apply(:recount(:belt, 2))
  for _ in 0..75 {
    for number, (item, few, planned_on, notice) in jobs {
      if planned_on != world.today { continue }
      day = planned_on + 9 + notice
      job = Job { part: item.name, number, day, left: few * item.pieces }
      world.tell(job.part, "demand", [
        ("job", quoted("{number}")),
        ("quantity", "{job.left}"),
        ("date", quoted(units.format_day(day))),
      ])
      world.jobs.push(job)
    }

    world.check_round()
    for name, part in world.terms.parts {
      expect world.stock_on(name, world.today) >= part.safety_stock
    }

    world.today += 1
  }

  expect world.stock_on("bolt", world.today) < 20
  expect world.stock_on("nut", world.today) == 0 and world.stock_on("belt", world.today) == 2
}
