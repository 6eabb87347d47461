// Runs generated histories. Every round in them gets all of the checks in checks.tests.
import ./generators {
  Bolts, Cover, Few, Article, Lead, Listing, Offer, Percent, Routine, Setback, Step, Threshold,
  Vendor, Which, change_catalog,
}
import ./model { Job }
import ./world { World, with_catalog }

test "orders, books and problems match the model" (steps: List<(Step, Bool)>) {
  var world = World()
  world.play(steps)
}

// It takes a long history for every source to decline a part, and then be asked again.
test "a long history with any catalog matches the model" (
  listings: [Listing; 3],
  thresholds: [Threshold; 3],
  routines: [Routine?; 3],
  steps: [(Step, Bool); 150],
) {
  var world = with_catalog(listings, thresholds)
  world.set_order_days(routines)
  world.play(steps)
}

// Steps that are drawn freely seldom cut a part that has another source, and another need waiting.
test "a history with many cuts, and three sources, matches the model" (
  safety_stock: Which,
  cover: Cover?,
  offers: [Offer; 3],
  thresholds: [Threshold; 3],
  routines: [Routine?; 3],
  turns: [(Few, Few, Which, Percent, Step, Which); 20],
) {
  sources = Vendor.all.map(vendor => Offer { ..offers[Int(vendor)], vendor })
  listing = Listing { safety_stock, offers: sources, cover }
  var world = with_catalog([listing, listing, listing], thresholds)
  world.set_order_days(routines)
  for number, (few, in_days, line, percent, step, days) in turns {
    world.plan(Job { part: "bolt", number, day: world.model.today + in_days, left: few * 7 })
    world.apply(:reduce(line: line, percent: percent, in_days: none))
    world.apply(step)
    world.apply(:pass_days(days))
  }

  world.play([])
}

// Steps that are drawn freely seldom have every source decline, each a different number of pieces.
test "a history in which every source keeps declining matches the model" (
  offers: [Offer; 3],
  cover: Cover?,
  setbacks: [(Setback, Bool); 60],
) {
  listing = Listing { safety_stock: 0, offers: offers[..], cover }
  var world = with_catalog([listing, listing, listing], [0, 0, each(0, 50_000)])
  for number, (setback, ends_batch) in setbacks {
    match setback {
      :new_job(few, in_days) =>
        world.plan(Job { part: "bolt", number: number % 8, day: in_days, left: few * 21 })
      :by_hand(few, vendor, order) =>
        world.apply(:order_by_hand(:bolt, few, vendor, number: order, in_days: 2))
      :cut(line, percent) => world.apply(:reduce(line: line, percent: percent, in_days: none))
      :refuse_newest => if not world.model.open.is_empty() {
        world.apply_to_line(world.model.open.size - 1, :refuse(line: 0))
        _ = world.model.open.pop()
      }
    }

    if ends_batch { world.check_round() }
  }
}

// This looks only at the harm, and not at when orders leave. So whatever the order days, waiting
// for them loses no need and orders nothing twice.
test "with enough notice and reliable suppliers, no job goes short and no stock is wasted" (
  jobs: List<(Article, Few, Few, Few)>,
  routines: [Routine?; 3],
) {
  var world = World()
  world.set_order_days(routines)
  world.apply(:recount(:belt, 2))
  for number, (article, few, planned_on, notice) in jobs {
    day = planned_on + 9 + notice
    world.plan_on(planned_on, Job { part: article.name, number, day, left: few * article.pieces })
  }

  world.run_daily(75, (edit now) => {
    for name, part in now.model.catalog.parts {
      expect now.model.stock_on(name, now.model.today) >= part.safety_stock
    }
  })

  expect world.model.stock_on("bolt", world.model.today) < 20
  expect world.model.stock_on("nut", world.model.today) == 0
    and world.model.stock_on("belt", world.model.today) == 2
}

// Lines come on their due dates, and jobs take their pieces on theirs.
test "with any horizon, no job that's known a lead time ahead finds the shelf empty" (
  listing: Listing,
  first: Offer,
  cover: Cover,
  thresholds: [Threshold; 3],
  routines: [Routine?; 3],
  jobs: [(Few, Few, Lead); 8],
) {
  covered = Listing { ..listing, offers: [first] + listing.offers.first_items(2), cover }
  var world = with_catalog([covered, covered, covered], thresholds)
  world.set_order_days(routines)
  for number, (few, planned_on, notice) in jobs {
    day = planned_on + first.lead_days + notice * 2
    world.plan_on(planned_on, Job { part: "bolt", number, day, left: few * 7 })
  }

  world.run_daily(61, (edit now) => {
    while now.model.open.first()?.due == now.model.today {
      now.apply(:deliver(line: 0, percent: 100))
    }

    for job in now.model.jobs.filter(each => each.day == now.model.today) {
      now.apply(:withdraw(:bolt, job.left / 7, job: none))
      now.plan(Job { ..job, left: 0 })
      expect now.real.stocks["bolt"].on_hand >= 0
    }
  })
}

// This looks only at the harm, with the part in two baskets that can leave in either order.
test "with enough notice of a cut, no job goes short" (
  offers: [Offer; 2],
  thresholds: [Threshold; 3],
  routines: [Routine?; 3],
  cut_to: Percent,
  jobs: [(Bolts, Few, Few); 5],
) {
  listing = Listing {
    safety_stock: 0,
    offers: [Offer { ..offers[0], vendor: :acme }, Offer { ..offers[1], vendor: :brix }],
  }

  var world = with_catalog([listing, listing, listing], thresholds)
  world.set_order_days(routines)
  world.apply(:plan(:bolt, 30, job: 0, in_days: 30))
  world.apply(:order_by_hand(:bolt, 30, :acme, number: 0, in_days: 2))
  world.apply(:reduce(line: 0, percent: cut_to, in_days: none))
  for at, (left, planned_on, notice) in jobs {
    day = planned_on + 9 + notice
    world.plan_on(planned_on, Job { part: "bolt", number: at + 1, day, left })
  }

  world.run_daily(75, (edit now) => { expect now.model.stock_on("bolt", now.model.today) >= 0 })
}

// Each supplier is one part's slow first source and another's fast second, so a basket can take
// others along, and they can wait for each other in a ring.
test "with three parts cut, and their sources in a ring, no job goes short" (
  offers: [(Offer, Offer); 3],
  cuts: [(Percent, Which); 3],
  jobs: [(Few, Which, Lead); 6],
  routines: [Routine?; 3],
) {
  var world = World()
  world.set_order_days(routines)
  for at, article in Article.all {
    (one, another) = offers[at]
    (first, second) = (Vendor.all[at], Vendor.all[(at + 1) % 3])
    slow = Offer { ..one, vendor: first, lead_days: 10 - one.lead_days / 3 }
    fast = Offer { ..another, vendor: second, lead_days: another.lead_days / 3 }
    change_catalog(edit world.model.catalog, :list(article, Listing {
      safety_stock: 0,
      offers: [slow, fast],
    }))

    change_catalog(edit world.model.catalog, :set_free_shipping(first, 5_000))

    (percent, later) = cuts[at]
    world.apply(:plan(article, 30, job: 0, in_days: 12 + later))
    world.apply(:order_by_hand(article, 30, first, number: 0, in_days: 2))
    world.apply(:reduce(line: world.model.open.size - 1, percent: percent, in_days: none))
  }

  for at, (few, planned_on, later) in jobs {
    article = Article.all[at % 3]
    day = planned_on + 10 + later
    world.plan_on(planned_on, Job {
      part: article.name,
      number: at + 1,
      day,
      left: few * article.pieces,
    })
  }

  world.run_daily(25, (edit now) => {
    for article in Article.all {
      expect now.model.stock_on(article.name, now.model.today) >= 0
    }
  })
}
