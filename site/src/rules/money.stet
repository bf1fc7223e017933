// Amounts of money, as Brazilians write them. Every amount is a whole number of centavos, so no sum
// is ever rounded by accident.
import json { Json }

pub type Cents = Int where 1 <= it <= 9_999_999_999

pub type FourPlaces = Decimal(4)

// How many reais one unit of a foreign currency costs.
pub type Rate = FourPlaces where 0.0001 <= it <= 100

// The page can't look up a rate, so these are only a place to start, and the person can change
// them.
pub table Currency | code: Str | symbol: Str | label: Str         | rough_rate: Rate {
  usd              | "USD"     | "US$"       | "US dollars"       | 5.50
  eur              | "EUR"     | "€"         | "Euros"            | 6.30
  gbp              | "GBP"     | "£"         | "British pounds"   | 7.30
  cad              | "CAD"     | "C$"        | "Canadian dollars" | 4.00
  cny              | "CNY"     | "CN¥"       | "Chinese yuan"     | 0.77
  ars              | "ARS"     | "AR$"       | "Argentine pesos"  | 0.004
}

pub Currency is Json

// Writes centavos as "1.234,56".
pub fn digits(cents: Int) -> Text {
  sign = if cents < 0 { "−" } else { "" }
  whole = (cents.abs() / 100).with_commas().replace(",", ".")
  "{sign}{whole},{(cents.abs() % 100).zero_pad(2)}"
}

pub fn reais(cents: Int) -> Text {
  if cents < 0 { "− R$ {digits(-cents)}" } else { "R$ {digits(cents)}" }
}

pub fn Currency.show(self, cents: Int) -> Text { "{@symbol} {digits(cents)}" }

// Reads "1.234,56", "1,234.56", "R$ 12,5" or "1.200". The last point or comma is the decimal one
// only if one or two digits follow it, since no price has three decimal places.
pub fn read_amount(typed: Str) -> Cents? {
  trimmed = typed.replace("\u{a0}", " ").trim().upper_ascii()
  number = (trimmed.strip_prefix("R$") else trimmed[..]).trim()
  (whole, fraction, separator) = cut_fraction(number)
  units = try read_whole(whole, separator)
  Cents.of(units * 100 + try fraction.pad_end(2, fill: '0').parse_digits(10))
}

// Returns the whole part, the decimal places and the separator that may group its thousands.
fn cut_fraction(number: Str) -> (Str, Str, u8) {
  if number.cut_last(',') is (whole, some(fraction)) and 1 <= fraction.size <= 2 {
    return (whole, fraction, '.')
  }

  if number.cut_last('.') is (whole, some(fraction)) and 1 <= fraction.size <= 2 {
    return (whole, fraction, ',')
  }

  (number, "", if number.has(',') { ',' } else { '.' })
}

fn read_whole(text: Str, separator: u8) -> Int? {
  groups = text.split(separator).list()
  if groups.size > 1 {
    if not (1 <= groups[0].size <= 3) or groups[0].starts_with("0") { return none }
    if groups[1..].any(group => group.size != 3) { return none }
  }

  joined = groups.join("")
  if joined.size > 12 { return none }
  joined.parse_digits(10)
}

pub fn read_rate(typed: Str) -> Rate? {
  Rate.of(try FourPlaces.read(typed.trim().replace(",", ".")))
}

// Writes a rate with two to four decimal places, as in "5,50" or "0,004".
pub fn show_rate(units: Int) -> Text {
  places = (units % 10_000).zero_pad(4)
  shown = places.strip_suffix("00") else (places.strip_suffix("0") else places[..])
  "{units / 10_000},{shown}"
}

// Takes a share given in thousandths, to the nearest centavo.
pub fn thousandths_of(cents: Int, thousandths: Int) -> Int { (cents * thousandths + 500) / 1000 }
