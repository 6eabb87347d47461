fn with_sources(sources: Str) -> Text {
  `{"suppliers":{"acme":{"free_shipping":250}},"parts":{"bolt":{"sources":[` + sources + "]}}}"
}

fn complaint(contents: Str) -> Text {
  _ = parse(contents) catch e { return e.why }
  "accepted"
}

const acme = `{"supplier":"acme","pack_price":4.5,"lead_days":3}`

test "a source has no pack or minimum unless it says so" {
  expect parse(with_sources(acme)).parts.get("bolt") == Part {
    safety_stock: 0,
    sources: [Source { supplier: "acme", pack: 1, minimum: 0, pack_price: 4.50, lead_days: 3 }],
  }
}

test "a mistake in the catalog is named" {
  expect complaint(with_sources(acme.replace("acme", "acne")))
    == "bolt comes from acne, which isn't a supplier"
  expect complaint(with_sources("{acme},{acme}")) == "bolt lists acme twice"
  expect complaint(with_sources(acme.replace("3}", `3,"pack":0}`))).contains("pack")
  expect complaint(with_sources(acme.replace("3}", `3,"minimun":9}`))).contains("minimun")
  expect complaint(with_sources(acme.replace("4.5", "-1"))).contains("pack_price")
  expect complaint(with_sources(acme.replace("4.5", "0.001"))).contains("pack_price")
  expect complaint(with_sources(acme).replace("bolt", "")) != "accepted"
}

test "an order is rounded up to the minimum, and then to whole packs" {
  source = Source { supplier: "acme", pack: 50, minimum: 120, pack_price: 4.50, lead_days: 3 }
  expect source.order_quantity(each(1, 120, 150)) == 150
  expect source.order_quantity(151) == 200
  expect source.cost_in_cents(200) == 1800
}

// `top` and `own` are fields of the catalog and of its part, each with a comma after it.
fn with_fields(top: Str, own: Str) -> Text {
  with_sources(acme)
    .replace(`"suppliers"`, top + `"suppliers"`)
    .replace(`"sources"`, own + `"sources"`)
}

test "the catalog's cover serves a part that has none of its own" {
  expect parse(with_fields("", "")).parts["bolt"].horizon(100) is none
  expect parse(with_fields(`"cover_days":30,`, `"monthly_use":9,`)).parts["bolt"].horizon(100)
    == 133
  expect parse(with_fields(`"cover_days":30,`, `"cover_days":0,`)).parts["bolt"].horizon(100) == 103
}

test "a horizon has no lead time without a source, and ends with the calendar" {
  expect Part { cover_days: 30 }.horizon(100) == 130
  expect Part { cover_days: 30 }.horizon(units.end_of_calendar - 1) == units.end_of_calendar
}

test "steady use needs days of cover, and both are whole numbers in their ranges" {
  expect complaint(with_fields("", `"monthly_use":1,`))
    == "bolt has a monthly_use, so it needs cover_days"
  expect complaint(with_fields("", `"monthly_use":0,`)) == "accepted"
  expect complaint(with_fields("", `"monthly_use":1000000000,"cover_days":3650,`)) == "accepted"
  for use in ["-1", "1.5", "1000000001"] {
    expect complaint(with_fields(`"cover_days":0,`, "\"monthly_use\":{use},"))
      .contains("monthly_use")
  }

  for days in ["-1", "1.5", "3651"] {
    field = "\"cover_days\":{days},"
    expect complaint(with_fields(field, "")).contains("cover_days")
    expect complaint(with_fields("", field)).contains("cover_days")
  }
}

fn with_order_days(days: Str) -> Text {
  with_sources(acme).replace("250", `250,"order_days":` + days)
}

// Returns acme's order days in a week, counted from the Monday that begins it.
fn order_days_in_week(contents: Str, monday: Day) -> List<Int> {
  terms = parse(contents).suppliers["acme"]
  [0, 1, 2, 3, 4, 5, 6].filter(later => terms.is_order_day(monday + later))
}

test "a supplier's order days are those that it lists, or else every day" {
  monday: Day = each(-3, 4, 20_878)  // 1969-12-29, 1970-01-05 and 2027-03-01
  expect order_days_in_week(with_sources(acme), monday) == [0, 1, 2, 3, 4, 5, 6]
  expect order_days_in_week(with_order_days(`["thu","mon"]`), monday) == [0, 3]
  for at, name in ["mon", "tue", "wed", "thu", "fri", "sat", "sun"] {
    expect order_days_in_week(with_order_days("[\"{name}\"]"), monday) == [at]
  }
}

test "a mistake in the order days names the supplier" {
  days = each(`[]`, `["Mon"]`, `["monday"]`, `["mon","thu","mon"]`, `[1]`, `"mon"`, `null`)
  supplier = each("acme", "Müller & Söhne S.A.", "long".repeat(50))
  why = complaint(with_order_days(days).replace("acme", supplier))

  // The JSON reader cuts a longer name short.
  expect why.contains(supplier.first_bytes(100)) and why.contains("order_days")
}

test "any mistake in a part's or a supplier's terms names it, and the field" {
  contents = `
    {
      "suppliers": {"acme": {"free_shipping": 1, "order_days": ["mon"]}},
      "parts": {"bolt": {"safety_stock": 1, "monthly_use": 1, "cover_days": 1, "sources": [
        {"supplier": "acme", "pack": 1, "minimum": 1, "pack_price": 1, "lead_days": 1}
      ]}}
    }
    `
  field = each(
    "free_shipping",
    "order_days",
    "safety_stock",
    "monthly_use",
    "cover_days",
    "sources",
    "supplier",
    "pack",
    "minimum",
    "pack_price",
    "lead_days",
  )
  owner = if field is "free_shipping" | "order_days" { "suppliers.acme" } else { "parts.bolt" }

  // A bad value, a repeated field or an unknown one goes before the field.
  mistake = each(`": -1, "x`, `": {}, "x`, `": 0.001, "x`, `": 1, "`, `s": 1, "`)
  why = complaint(contents.replace("\"{field}\":", "\"{field}{mistake}{field}\":"))
  expect why.contains(owner) and why.contains(field)
}
