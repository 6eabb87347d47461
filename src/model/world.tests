// Takes each step of a history in both the real books and the model.
import ../books { Books }
import ../catalog { Part }
import ../factory
import ../needs
import ../units
import ./checks
import ./generators { Article, Listing, Routine, Step, Threshold, Vendor, change_catalog }
import ./model { Job, Model, Open, own_number }

pub data World {
  real: Books = Books {},
  model: Model,
  upcoming: List<(Int, Job)> = [],  // jobs for `run_daily` to plan, each on its day
}

pub fn World.new() -> World { World { model: Model { catalog: factory.usual_catalog() } } }

pub fn with_catalog(listings: [Listing; 3], thresholds: [Threshold; 3]) -> World {
  var world = World()
  for article in Article.all {
    change_catalog(edit world.model.catalog, :list(article, listings[Int(article)]))
  }

  for vendor in Vendor.all {
    change_catalog(edit world.model.catalog, :set_free_shipping(vendor, thresholds[Int(vendor)]))
  }

  world
}

pub fn World.set_order_days(edit self, routines: [Routine?; 3]) {
  for vendor in Vendor.all {
    change_catalog(edit @model.catalog, :set_order_days(vendor, routines[Int(vendor)]))
  }
}

// The Bool says whether a round follows the step.
pub fn World.play(edit self, steps: [(Step, Bool)]) {
  for (step, ends_batch) in steps {
    @apply(step)
    if ends_batch { @check_round() }
  }

  for _ in 0..12 { @apply(:pass_days(3)) }
}

pub fn World.plan_on(edit self, day: Int, job: Job) { @upcoming.push((day, job)) }

// Each day plans the jobs that were left for it, has a round, and ends with `after_round`.
pub fn World.run_daily<E>(edit self, days: Int, after_round: fn(edit World) fails E) {
  for _ in 0..days {
    for (_, job) in @upcoming.filter(((day, _)) => day == @model.today) { @plan(job) }
    @check_round()
    after_round(edit self)
    @model.today += 1
  }
}

pub fn World.check_round(edit self) { checks.check_round(edit @real, edit @model) }

pub fn World.apply(edit self, step: Step) {
  match step {
    :withdraw(article, few, job) => {
      quantity = few * article.pieces
      name = if job is some(number) { quoted("{number}") } else { "null" }
      @tell(article.name, "withdrawal", [("quantity", "{quantity}"), ("job", name)])
      @model.shelf.get_or_insert(article.name, 0) -= quantity
      for edit each in @model.jobs {
        if each.part == article.name and job == each.number {
          each.left = max(each.left - quantity, 0)
        }
      }
    }
    :recount(article, few) => {
      @tell(article.name, "recount", [("quantity", "{few * article.pieces}")])
      @model.shelf[article.name] = few * article.pieces
    }
    :plan(article, few, number, in_days) => @plan(Job {
      part: article.name,
      number,
      day: @model.today + in_days - 2,
      left: few * article.pieces,
    })
    :cancel(article, number) =>
      @plan(Job { part: article.name, number, day: @model.today, left: 0 })
    :deliver_unordered(article, few) => {
      @tell(article.name, "delivery", [("quantity", "{few * article.pieces}")])
      @model.shelf[article.name] += few * article.pieces
    }
    :order_by_hand(article, few, vendor, number, in_days) => @order_by_hand(Open {
      order: "P{number}",
      part: article.name,
      supplier: vendor.name,
      total: few * article.pieces,
      due: @model.today + in_days - 2,
      carried: [],
    })
    :retry(article) => {
      // It doesn't go through `tell`, since a retry doesn't put a part in the books.
      factory.hear(edit @real, article.name, `"type":"retry"`)
      @model.forget_refusals(article.name)
    }
    :deliver_for(article, few, which) => {
      order = own_number(which + 1)
      @tell(article.name, "delivery", [
        ("order", quoted(order)),
        ("quantity", "{few * article.pieces}"),
      ])
      @model.shelf[article.name] += few * article.pieces
      if @model.find_open(order, article.name) is some(at) {
        @model.open[at].got += few * article.pieces
      }
    }
    :refuse_for(article, which) => {
      order = own_number(which + 1)
      if @model.find_open(order, article.name) is some(at) {
        @apply_to_line(at, step)
      } else {
        expect @tell(article.name, "refuse", [("order", quoted(order))]) fails :no_open_line
      }
    }
    :change_catalog(change) => change_catalog(edit @model.catalog, change)
    :pass_days(days) => for _ in 0..days {
      @model.today += 1
      @check_round()
    }
    :deliver(which, _)
      | :confirm(which)
      | :delay(which, _)
      | :reduce(which, _, _)
      | :refuse(which) => if not @model.open.is_empty() {
        @apply_to_line(which % @model.open.size, step)
      }
  }

  @model.open.retain(line => line.got < line.total)
}

pub fn World.apply_to_line(edit self, at: Int, step: Step) {
  line = copy @model.open[at]
  order = ("order", quoted(line.order))
  match step {
    :deliver(_, percent) => {
      quantity = (line.total * percent).ceil_div(100)
      @tell(line.part, "delivery", [order, ("quantity", "{quantity}")])
      @model.shelf.get_or_insert(line.part, 0) += quantity
      @model.open[at].got += quantity
    }
    :confirm(_) => {
      @tell(line.part, "confirm", [order])
      @model.open[at].is_confirmed = true
    }
    :delay(_, days) => {
      missing = @really_missing(line.part)
      @tell(line.part, "confirm", [order, ("date", quoted_day(line.due + days))])
      if line.order.starts_with("RO-") { expect @really_missing(line.part) == missing }
      @model.open[at].due += days
      @model.open[at].is_confirmed = true
    }
    :reduce(_, percent, in_days) => {
      total = line.total * percent / 121
      date = if in_days is some(days) { quoted_day(@model.today + days) } else { "null" }
      @tell(line.part, "reduce", [order, ("quantity", "{total}"), ("date", date)])
      if in_days is some(days) { @model.open[at].due = @model.today + days }
      @model.cut(at, total)
    }
    else => {
      @tell(line.part, "refuse", [order])
      @model.cut(at, 0)
    }
  }
}

pub fn World.plan(edit self, job: Job) {
  @tell(job.part, "demand", [
    ("job", quoted("{job.number}")),
    ("quantity", "{job.left}"),
    ("date", quoted_day(job.day)),
  ])
  @model.jobs.retain(each => each.part != job.part or each.number != job.number)
  @model.jobs.push(job)
}

pub fn World.order_by_hand(edit self, line: Open) {
  fields: List<(Str, Text)> = [
    ("order", quoted(line.order)),
    ("supplier", quoted(line.supplier)),
    ("quantity", "{line.total}"),
    ("date", quoted_day(line.due)),
  ]
  if @model.open.any(each => each.order == line.order and each.part == line.part) {
    expect @tell(line.part, "ordered", fields) fails :already_open
  } else {
    @tell(line.part, "ordered", fields)
    @model.open.push(line)
  }
}

fn World.tell(edit self, name: Str, kind: Str, fields: [(Str, Text)]) {
  members = fields.map(((field, value)) => ",\"{field}\":{value}").join("")
  factory.hear(edit @real, name, "\"type\":\"{kind}\"{members}")
  _ = @model.shelf.get_or_insert(name, 0)
}

fn World.really_missing(self, name: Str) -> Int {
  needs.unordered(@real.stocks[name], @model.catalog.parts.get(name) else Part {}, @model.today)
}

fn quoted(text: Str) -> Text { "\"{text}\"" }

fn quoted_day(day: Int) -> Text { quoted(units.format_day(day)) }
