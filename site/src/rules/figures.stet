// The amounts and currencies among a statement line's words.
import ./money { Cents, Currency }

// The page has no rate for these, but a price in one of them mustn't pass for reais.
const other_currencies = ["AUD", "CHF", "CLP", "COP", "JPY", "MXN", "PEN", "PYG", "UYU", "¥"]

// The amount in reais that the words end with, and the words before it.
pub fn cut_amount(words: [Text]) -> (Cents, [Text])? {
  last = try last_in_reais(words)
  amount = try money.read_amount(last)
  before = words[..words.size - 1]
  if before.last() == "R$" { return (amount, before[..before.size - 1]) }

  // A bare whole number at the end of a line is more likely a shop's number than its price.
  if has_point_or_comma(last) { (amount, before) } else { none }
}

// The last word, unless it follows a foreign currency.
pub fn last_in_reais(words: [Text]) -> Str? {
  if words.size >= 2 and is_foreign_currency(words[words.size - 2]) { return none }
  (try words.last())[..]
}

fn has_point_or_comma(word: Str) -> Bool { word.has(',') or word.has('.') }

pub fn is_figure(word: Str) -> Bool {
  has_point_or_comma(word) and money.read_amount(word) is not none
}

// After its currency, even a whole number is an amount.
pub fn is_price(currency: Str, number: Str) -> Bool {
  is_currency(currency) and money.read_amount(number) is not none
}

pub fn is_currency(word: Str) -> Bool { word == "R$" or is_foreign_currency(word) }

pub fn is_foreign_currency(word: Str) -> Bool {
  if word.ends_with("$") { return word is not "R$" | "-R$" }
  code = word.upper_ascii()
  currency_named(code) is not none or other_currencies.has(code)
}

pub fn currency_named(word: Str) -> Currency? {
  Currency.all.first_where(currency => word == currency.code or word == currency.symbol)
}
