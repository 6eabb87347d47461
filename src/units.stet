// The names and numbers that the catalog and the events are made of.
import time

// Names are saved one to a line, so they have none of ASCII's control characters. Unicode has more,
// which have to be replaced where a name is shown.
pub type Name = Text
  where is_name(it), "must not be empty, have spaces around it or have control characters"

fn is_name(text: Str) -> Bool {
  not text.is_empty() and text == text.trim() and text.bytes.all(byte => byte >= 32 and byte != 127)
}

// Quantities count pieces, never packs. The bound keeps a part's totals far from overflowing.
pub type Quantity = Int where 0 <= it <= 1_000_000_000
pub type PositiveQuantity = Int where 1 <= it <= 1_000_000_000

pub type Days = Int where 0 <= it <= 3650

pub type Hundredths = Decimal(2)
pub type Money = Hundredths where 0 <= it <= 1_000_000_000

pub spec fn shows_cents(text: Str, cents: Int) -> Bool {
  cents >= 0
    and text.bytes
      == signed_decimal(cents / 100)
        + "."
        + signed_decimal(cents % 100 / 10)
        + signed_decimal(cents % 10)
}

// Formats a total, which is kept in cents because it may be too large for Money.
pub fn format_cents(cents: i128) -> Text {
  require cents >= 0
  claim shows_cents(result, cents)

  "{cents / 100}.{Int(cents % 100).zero_pad(2)}"
}

expect format_cents(5) == "0.05"
expect format_cents(123_450) == "1234.50"

// A date as a count of days, so that lead times can be added to it.
pub type Day = time.DayNumber

pub const end_of_calendar = 2_932_896

expect format_day(end_of_calendar) == "9999-12-31"

pub fn format_day(day: Day) -> Text { "{time.Date.from_day_number(day)}" }
