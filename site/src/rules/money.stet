// Money is counted in whole cents and shown with every cent, so no amount is ever rounded.
import json { Json }
import unicode

// These limits keep the total of the largest quote inside an Int.
pub const max_price = 10_000_000_00
pub const max_total = 200_000_000_000_000_000

pub type Price = Int where 0 <= it <= max_price
pub type Total = Int where 0 <= it <= max_total

pub table Currency | symbol: Str | label: Str {
  dollar           | "$"         | "Dollars"
  euro             | "€"         | "Euros"
  pound            | "£"         | "Pounds"
}

pub Currency is Json

// Writes an amount as in "$1,250.00".
pub fn Currency.show(self, cents: Int) -> Text {
  sign = if cents < 0 { "−" } else { "" }
  "{sign}{@symbol}{grouped(cents.abs())}"
}

// Writes how far an amount has moved, as in "down $1,250.00".
pub fn Currency.show_rise(self, cents: Int) -> Text {
  if cents == 0 { return "same amount" }
  "{if cents > 0 { "up" } else { "down" }} {@show(cents.abs())}"
}

// Writes an amount as in "1,250.00".
pub fn grouped(cents: Total) -> Text { "{(cents / 100).with_commas()}.{(cents % 100).zero_pad(2)}" }

pub type Misreading = not_an_amount | other_currency

// Reads an amount as it comes in a message, such as "1250", "$1,250.50" or "48.5k".
pub fn Currency.read(self, text: Str) -> Total {
  for character in text.chars {
    if unicode.category(character) == :currency_symbol and "{character}" != @symbol {
      fail Misreading.other_currency
    }
  }

  parse(text) else fail Misreading.not_an_amount
}

pub fn Currency.explain_other(self, subject: Str) -> Text {
  "{subject} is in another currency. This quote is in {@label.lower_ascii()} ({@symbol})."
}

// Whether some currency would read it.
pub fn is_amount(text: Str) -> Bool { parse(text) is not none }

// Anything that would need a guess, such as "12,50" or a fraction of a cent, gives none. This takes
// any currency's symbol, so it's kept private.
fn parse(text: Str) -> Total? {
  amount = without_symbol(unicode.trim(text)).lower_ascii()
  cents = if amount.strip_suffix("k") is some(thousands) {
    parse_decimal(thousands, 5)
  } else {
    parse_decimal(amount, 2)
  }

  Total.of(try cents)
}

fn without_symbol(text: Str) -> Text {
  for currency in Currency.all {
    if text.strip_prefix(currency.symbol) is some(rest) { return unicode.trim(rest) }
  }

  text
}

// Reads a number with up to `places` decimals, as a count of the last of those places.
fn parse_decimal(text: Str, places: Size) -> Int? {
  (whole, after_point) = text.cut('.')
  fraction = after_point else ""
  if fraction.size > places or (whole.is_empty() and fraction.is_empty()) { return none }
  "{try without_commas(whole)}{fraction}{"0".repeat(places - fraction.size)}".parse_digits(10)
}

// Reads a whole number, such as "1200" or "1,200".
pub fn parse_count(text: Str) -> Int? { parse_decimal(unicode.trim(text), 0) }

// Gives none unless each comma separates thousands.
fn without_commas(digits: Str) -> Text? {
  (first, some(rest)) = digits.cut(',') else return digits
  if not (1 <= first.size <= 3) or first.starts_with("0") { return none }
  if not rest.split(',').all(group => group.size == 3) { return none }
  digits.replace(",", "")
}

// Returns a share in the nearest tenths of a percent, or none if it's a share of nothing.
pub fn share(part: Int, whole: Total) -> i128? {
  if whole == 0 { return none }
  tenths = (i128(part.abs()) * 2000 + whole) / (i128(whole) * 2)
  if part < 0 { -tenths } else { tenths }
}

// Writes a share as in "12.5%", or a dash for none.
pub fn percent(tenths: i128?) -> Text {
  count = tenths else return "–"
  sign = if count < 0 { "−" } else { "" }
  "{sign}{count.abs() / 10}.{count.abs() % 10}%"
}
