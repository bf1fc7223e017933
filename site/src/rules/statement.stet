// Reads the lines that someone has copied from a card statement. Each has a date, a name and an
// amount, in that order. A line that doesn't is reported, and never guessed at.
import time { Date }
import ./charge { Charge, Count, ForeignPrice, Slot }
import ./columns
import ./dates
import ./figures
import ./money { Cents }
import ./refunds

pub table Problem | text: Str {
  no_date         | "doesn't start with a date, such as 12/03 or 12 MAR"
  no_amount       | "doesn't end with an amount in reais, such as 189,99"
  no_name         | "has no name between its date and its amount"
  credit          | "is a payment or a refund, and not a charge"
}

// Banks differ, so some lines have a second reading that only she can rule out.
pub table Doubt | text: Str {
  lone_dash     | "If that dash is a minus, it's a refund, so take the line out."
  other_amount  | "It has more than one amount, so check that it ends with the charge in reais."
}

pub data Skipped { line: Text, problem: Problem }
pub data Doubted { line: Text, amount: Cents, doubt: Doubt }

// A doubted line is among the charges too.
pub data Reading {
  charges: List<Charge> = [],
  skipped: List<Skipped> = [],
  doubted: List<Doubted> = [],
}

pub fn read(text: Str, today: Date) -> Reading {
  var reading = Reading {}
  for line in text.lines() {
    words = refunds.with_plain_minus(columns.words_of_line(line.trim()))
    if words.is_empty() { continue }
    (charge, doubt) = read_charge(words, today) catch problem {
      reading.skipped.push(Skipped { line: line.trim(), problem })
      continue
    }

    if doubt is some(found) {
      reading.doubted.push(Doubted { line: line.trim(), amount: charge.amount, doubt: found })
    }

    reading.charges.push(charge)
  }

  reading
}

fn read_charge(words: [Text], today: Date) -> (Charge, Doubt?) {
  (date, date_size) = dates.read_leading(words, today) else fail Problem.no_date
  rest = words[date_size..]
  if refunds.is_refund(rest, today) { fail Problem.credit }
  (amount, middle) = figures.cut_amount(rest) else fail Problem.no_amount
  name_words = columns.without_outer_dashes(middle)
  name = name_words.join(" ")
  if name.is_empty() { fail Problem.no_name }

  charge = Charge {
    date,
    name,
    amount,
    slot: find_slot(name_words),
    foreign_price: find_foreign_price(name_words),
  }

  (charge, doubt_about(middle))
}

// What a line with this between its date and its amount would be found to have.
pub fn read_description(description: Str) -> (Slot?, ForeignPrice?) {
  words = refunds.with_plain_minus(columns.words_of(description))
  name_words = columns.without_outer_dashes(words)
  (find_slot(name_words), find_foreign_price(name_words))
}

// `middle` has the words between the date and the amount.
fn doubt_about(middle: [Text]) -> Doubt? {
  if middle.last() == "-" and middle.first() != "-" { return :lone_dash }
  for at, word in middle {
    is_foreign = at > 0 and figures.is_foreign_currency(middle[at - 1])
    if word == "R$" or (figures.is_figure(word) and not is_foreign) { return :other_amount }
  }

  none
}

// Finds "03/10", "(3/10)", "LOJA03/10" or "Parcela 3 de 10".
fn find_slot(words: [Text]) -> Slot? {
  for at in reverse 0..words.size {
    word = words[at].replace("(", "").replace(")", "")
    if at >= 3
        and words[at - 1].lower_ascii() == "de"
        and words[at - 3].upper_ascii().contains("PARC") {
      return slot_of(words[at - 2], word)
    }

    (front, some(count)) = word.cut('/') else continue

    // Some banks print a second date before the name, and that isn't an installment.
    if at == 0 and front.parse_digits(10) is not none { continue }
    if slot_of(last_digits(front), count) is some(slot) { return slot }
  }

  none
}

fn last_digits(word: Str) -> Str {
  var start = word.size
  while start > 0 and word.size - start < 2 and word[start - 1].is_digit() { start -= 1 }
  word[start..]
}

fn slot_of(number_text: Str, count_text: Str) -> Slot? {
  number = try number_text.parse_digits(10)
  count = try Count.of(try count_text.parse_digits(10))
  if 1 <= number <= count { Slot { number, count } } else { none }
}

fn find_foreign_price(words: [Text]) -> ForeignPrice? {
  for at in 1..words.size {
    currency = figures.currency_named(words[at - 1]) else continue
    if money.read_amount(words[at]) is some(amount) { return ForeignPrice { currency, amount } }
  }

  none
}
