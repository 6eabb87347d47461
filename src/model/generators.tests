// The values that histories are generated from, and the catalogs that they stand for.
import ../catalog { Catalog, Part, Source, Supplier, Weekday }
import ../units { Days, Hundredths }

pub table Article | pieces: Int {
  bolt            | 7
  nut             | 400
  belt            | 1
}

pub type Vendor = acme | brix | corvo

pub type Few = Int where 1 <= it <= 30
pub type Which = Int where 0 <= it <= 3

pub type Step =
  | withdraw(Article, Few, job: Which?)
  | recount(Article, Few)
  | plan(Article, Few, job: Which, in_days: Few)
  | cancel(Article, job: Which)
  | deliver_unordered(Article, Few)
  | order_by_hand(Article, Few, Vendor, number: Which, in_days: Few)
  | retry(Article)
  // These two name an order, whether or not it has the part.
  | deliver_for(Article, Few, order: Which)
  | refuse_for(Article, order: Which)
  | deliver(line: Which, percent: Percent)
  | confirm(line: Which)
  | delay(line: Which, days: Few)
  | reduce(line: Which, percent: Percent, in_days: Few?)
  | refuse(line: Which)
  | pass_days(Which)
  | change_catalog(CatalogChange)

pub type CatalogChange =
  | list(Article, Listing)
  | unlist(Article)
  | set_free_shipping(Vendor, Threshold)
  | set_order_days(Vendor, Routine?)

// The days of a routine may repeat, and then count once.
pub data Routine { one: Weekday, others: [Weekday?; 3] }

pub data Listing { safety_stock: Which, offers: Offers, cover: Cover? = none }
pub data Cover { days: Lead, monthly_use: Few? }
pub type Offers = List<Offer> where it.size <= 4
pub data Offer { vendor: Vendor, pack: Few, minimum: Which, cents: Cents, lead_days: Lead }

pub type Cents = Int where 0 <= it <= 150
pub type Threshold = Int where 0 <= it <= 50_000
pub type Lead = Int where 0 <= it <= 10

pub type Percent = Int where 1 <= it <= 120

pub type Setback =
  | new_job(Few, in_days: Lead)
  | by_hand(Few, Vendor, number: Which)
  | cut(line: Which, Percent)
  | refuse_newest

pub type Bolts = Int where 1 <= it <= 300

pub fn change_catalog(edit catalog: Catalog, change: CatalogChange) {
  match change {
    :list(article, listing) => {
      var sources = List<Source>()
      for offer in listing.offers {
        supplier = offer.vendor.name
        if sources.any(source => source.supplier == supplier) { continue }
        _ = catalog.suppliers.get_or_insert(supplier, Supplier { free_shipping: 50 })
        sources.push(Source {
          supplier,
          pack: offer.pack * article.pieces.ceil_div(3),
          minimum: offer.minimum * 5 * article.pieces,
          pack_price: Hundredths.units(offer.cents),
          lead_days: offer.lead_days,
        })
      }

      catalog.parts[article.name] = Part {
        safety_stock: listing.safety_stock * article.pieces,
        monthly_use: (listing.cover?.monthly_use else 0) * article.pieces,
        cover_days: listing.cover.map(cover => Days(cover.days)),
        sources,
      }
    }
    :unlist(article) => { catalog.parts.swap_remove(article.name) }
    :set_free_shipping(vendor, cents) => {
      edit terms = catalog.suppliers.get_or_insert(vendor.name, Supplier { free_shipping: 0 })
      terms.free_shipping = Hundredths.units(cents)
    }
    :set_order_days(vendor, routine) => {
      edit terms = catalog.suppliers.get_or_insert(vendor.name, Supplier { free_shipping: 50 })
      terms = Supplier { free_shipping: terms.free_shipping }
      days = routine else return
      terms.order_days = Set.of([days.one] + days.others.filter_map(day => day)).keys()
    }
  }
}
