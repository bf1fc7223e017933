// Reads the lines that someone has copied from a card statement. Each has a date, a name and an
// amount, in that order. A line that doesn't is reported, and never guessed at.
import time { Date }
import ./charge { Charge, Count, ForeignPrice, Slot }
import ./dates
import ./money { Cents, Currency }

pub table Problem | text: Str {
  no_date         | "doesn't start with a date, such as 12/03 or 12 MAR"
  no_amount       | "doesn't end with an amount in reais, such as 189,99"
  no_name         | "has no name between its date and its amount"
  credit          | "is a payment or a refund, and not a charge"
}

// Banks differ, so some lines have a second reading that only she can rule out.
pub table Doubt | text: Str {
  lone_dash     | "If that dash is a minus, it's a refund, so take the line out."
  other_amount  | "It has more than one amount, so check that it ends with the charge in reais."
}

pub data Skipped { line: Text, problem: Problem }
pub data Doubted { line: Text, amount: Cents, doubt: Doubt }

// A doubted line is among the charges too.
pub data Reading {
  charges: List<Charge> = [],
  skipped: List<Skipped> = [],
  doubted: List<Doubted> = [],
}

const credit_names = [
  "ESTORNO",
  "PAGAMENTO RECEBIDO",
  "PAGAMENTO EFETUADO",
  "PAGAMENTO EM ",
  "PAGAMENTO DE FATURA",
]

// The page has no rate for these, but a price in one of them mustn't pass for reais.
const other_currencies = ["AUD", "CHF", "CLP", "COP", "JPY", "MXN", "PEN", "PYG", "UYU", "¥"]

pub fn read(text: Str, today: Date) -> Reading {
  var reading = Reading {}
  for line in text.lines() {
    words = words_of(without_csv_commas(line.trim()))
    if words.is_empty() { continue }
    (charge, doubt) = read_charge(words, today) catch problem {
      reading.skipped.push(Skipped { line: line.trim(), problem })
      continue
    }

    if doubt is some(found) {
      reading.doubted.push(Doubted { line: line.trim(), amount: charge.amount, doubt: found })
    }

    reading.charges.push(charge)
  }

  reading
}

fn read_charge(words: [Text], today: Date) -> (Charge, Doubt?) {
  (date, date_size) = dates.read_leading(words, today) else fail Problem.no_date
  rest = words[date_size..]
  if has_minus(rest) or has_minus(without_commas(rest)) { fail Problem.credit }
  (amount, middle) = cut_amount(rest)
  name_words = without_outer_dashes(middle)
  name = name_words.join(" ")
  if name.is_empty() { fail Problem.no_name }
  if has_credit_name(without_commas(name_words), today) { fail Problem.credit }

  charge = Charge {
    date,
    name,
    amount,
    slot: find_slot(name_words),
    foreign_price: find_foreign_price(name_words),
  }

  (charge, doubt_about(middle))
}

// The middle columns of a CSV row still have the commas between them.
fn without_commas(words: [Text]) -> List<Text> { words_of(words.join(" ").replace(",", " ")) }

// Whether a minus is joined to any amount, or to its currency. A hyphen in a name or a code, as in
// "BR-101" or "13.083-970", isn't one.
fn has_minus(words: [Text]) -> Bool {
  var text = words.join(" ").replace("(", " ").replace(")", " ")
  for symbol in ["€", "£", "¥"] { text = text.replace(symbol, "{symbol} ") }
  pieces = text.words().list()
  for at, piece in pieces {
    (front, some(back)) = piece.cut('-') else continue
    is_signed = if front.is_empty() {
      is_figure(back)
        or (at > 0 and is_price(pieces[at - 1], back))
        or is_price(back, pieces.get(at + 1) else "")
    } else if is_currency(front) {
      is_figure(back)
    } else {
      has_centavos = front.size >= 3 and front[front.size - 3] is ',' | '.'
      is_figure(front) and (back.is_empty() or has_centavos)
    }

    if is_signed { return true }
  }

  false
}

// Whether the name is a refund's or a payment's, once any more dates and times are passed over.
fn has_credit_name(words: [Text], today: Date) -> Bool {
  var at = 0
  while at < words.size {
    if dates.read_leading(words[at..], today) is some((_, size)) {
      at += size
    } else if words[at] == "-" or dates.is_part_of_time(words[at]) {
      at += 1
    } else {
      name = words[at..].join(" ").upper_ascii()
      return credit_names.any(start => name.starts_with(start))
    }
  }

  false
}

// What a line with this between its date and its amount would be found to have.
pub fn read_description(description: Str) -> (Slot?, ForeignPrice?) {
  words = words_of(description)
  name_words = without_outer_dashes(words)
  (find_slot(name_words), find_foreign_price(name_words))
}

fn without_outer_dashes(words: [Text]) -> [Text] {
  rest = if words.last() == "-" { words[..words.size - 1] } else { words }
  if rest.first() == "-" { rest[1..] } else { rest }
}

// `middle` has the words between the date and the amount.
fn doubt_about(middle: [Text]) -> Doubt? {
  if middle.last() == "-" and middle.first() != "-" { return :lone_dash }
  for at, word in middle {
    is_foreign = at > 0 and is_foreign_sign(middle[at - 1])
    if word == "R$" or (is_figure(word) and not is_foreign) { return :other_amount }
  }

  none
}

fn has_mark(figure: Str) -> Bool { figure.has(',') or figure.has('.') }

fn is_figure(word: Str) -> Bool { has_mark(word) and money.read_amount(word) is not none }

// After its currency, even a whole number is an amount.
fn is_price(currency: Str, number: Str) -> Bool {
  is_currency(currency) and money.read_amount(number) is not none
}

fn is_currency(word: Str) -> Bool { word == "R$" or is_foreign_sign(word) }

fn is_foreign_sign(word: Str) -> Bool {
  if word.ends_with("$") { return word is not "R$" | "-R$" }
  code = word.upper_ascii()
  currency_named(code) is not none or other_currencies.has(code)
}

fn words_of(text: Str) -> List<Text> {
  var spaced = text.replace("–", "-")
  for separator in ["\u{a0}", "\u{feff}", ";", "|", "\""] {
    spaced = spaced.replace(separator, " ")
  }

  // A true minus, or a dash that follows the R$, belongs to the figure however far away it is.
  single_spaced = spaced.replace("$", "$ ").words().list().join(" ")
  signed = single_spaced.replace("R$ - ", "R$ -").replace("− ", "-").replace("−", "-")
  signed.words().list().map(word => Text(word))
}

// In a row of a CSV file, the first comma follows the date, and the last one that's outside quotes
// comes before the amount.
fn without_csv_commas(line: Str) -> Text {
  (date, some(rest)) = line.cut(',') else return line
  if not date.bytes.all(byte => byte.is_digit() or byte is '/' | '-' | '"') { return line }
  (name, amount) = if rest.ends_with("\"") {
    rest[..rest.size - 1].cut_last('"')
  } else {
    rest.cut_last(',')
  }

  "{date} {name.strip_suffix(",") else name} {amount else ""}"
}

// Returns the amount that the words end with, and the words before it.
fn cut_amount(words: [Text]) -> (Cents, [Text]) {
  last = words.last() else fail Problem.no_amount
  var before = words[..words.size - 1]
  sign = before.last() else ""
  if is_foreign_sign(sign) { fail Problem.no_amount }

  amount = money.read_amount(last.replace("-", "")) else fail Problem.no_amount
  if last.has('-') or sign == "-R$" { fail Problem.credit }

  // A bare whole number at the end of a line is more likely a shop's number than its price.
  if sign == "R$" {
    before = before[..before.size - 1]
  } else if not has_mark(last) {
    fail Problem.no_amount
  }

  if before.last() == "+" { fail Problem.credit }
  (amount, before)
}

// Finds "03/10", "(3/10)", "LOJA03/10" or "Parcela 3 de 10".
fn find_slot(words: [Text]) -> Slot? {
  for at in reverse 0..words.size {
    word = words[at].replace("(", "").replace(")", "")
    if at >= 3
        and words[at - 1].lower_ascii() == "de"
        and words[at - 3].upper_ascii().contains("PARC") {
      return slot_of(words[at - 2], word)
    }

    (front, some(count)) = word.cut('/') else continue

    // Some banks print a second date before the name, and that isn't an installment.
    if at == 0 and front.parse_digits(10) is not none { continue }
    if slot_of(last_digits(front), count) is some(slot) { return slot }
  }

  none
}

fn last_digits(word: Str) -> Str {
  var start = word.size
  while start > 0 and word.size - start < 2 and word[start - 1].is_digit() { start -= 1 }
  word[start..]
}

fn slot_of(number_text: Str, count_text: Str) -> Slot? {
  number = try number_text.parse_digits(10)
  count = try Count.of(try count_text.parse_digits(10))
  if 1 <= number <= count { Slot { number, count } } else { none }
}

fn find_foreign_price(words: [Text]) -> ForeignPrice? {
  for at in 1..words.size {
    currency = currency_named(words[at - 1]) else continue
    if money.read_amount(words[at]) is some(amount) { return ForeignPrice { currency, amount } }
  }

  none
}

fn currency_named(word: Str) -> Currency? {
  Currency.all.first_where(currency => word == currency.code or word == currency.symbol)
}
