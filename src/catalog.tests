fn with_sources(sources: Str) -> Text {
  `{"suppliers":{"acme":{"free_shipping":250}},"parts":{"bolt":{"sources":[` + sources + "]}}}"
}

fn complaint(contents: Str) -> Text {
  _ = parse(contents) catch e { return e.why }
  "accepted"
}

const acme = `{"supplier":"acme","pack_price":4.5,"lead_days":3}`

test "a source has no pack or minimum unless it says so" {
  expect parse(with_sources(acme)).parts.get("bolt") == Part {
    safety_stock: 0,
    sources: [Source { supplier: "acme", pack: 1, minimum: 0, pack_price: 4.50, lead_days: 3 }],
  }
}

test "a mistake in the catalog is named" {
  expect complaint(with_sources(acme.replace("acme", "acne")))
    == "bolt comes from acne, which isn't a supplier"
  expect complaint(with_sources("{acme},{acme}")) == "bolt lists acme twice"
  expect complaint(with_sources(acme.replace("3}", `3,"pack":0}`))).contains("pack")
  expect complaint(with_sources(acme.replace("3}", `3,"minimun":9}`))).contains("minimun")
  expect complaint(with_sources(acme.replace("4.5", "-1"))).contains("pack_price")
  expect complaint(with_sources(acme.replace("4.5", "0.001"))).contains("pack_price")
  expect complaint(with_sources(acme).replace("bolt", "")) != "accepted"
}

test "an order is rounded up to the minimum, and then to whole packs" {
  source = Source { supplier: "acme", pack: 50, minimum: 120, pack_price: 4.50, lead_days: 3 }
  expect source.order_quantity(each(1, 120, 150)) == 150
  expect source.order_quantity(151) == 200
  expect source.cost_in_cents(200) == 1800
}
