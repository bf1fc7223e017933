import ./helpers { charge_of, line, nth, paid, theories_for }
import ./lead { Grade }
import ./payment { Payment }
import ./search { find_leads }

test "a name is matched without its accents, and not by a common or short word" {
  expect mentions("PAG*AcougueDoZe", "Carne no açougue!")
  expect not mentions("LOJA DO BETO", "Loja do centro")
  expect not mentions("LOJA DO BETO", "")
}

test "short words only count as the whole name, and not within a figure" {
  for (line, what, is_named) in [
    ("BAR DO ZE 10/12", "Bar do Zé", true),
    ("C&A MODAS", "C & A", true),
    ("99*POP", "99", true),
    ("KFC SHOPPING", "Lanche KFC", false),
    ("BAR DO BETO", "Bar do Zé", false),
    ("STEAM USD 19,99", "99", false),
    ("LOJA ONLINE", "Loja on-line", false),
    ("LOJA ONLINE", "Loja online", false),
    ("LOJA - CENTRO", "-", false),
  ] {
    expect mentions(line, what) == is_named
  }
}

test "no text makes the search for a name panic" (line: Text, what: Text) {
  _ = mentions(line, what)
}

type Letter = u8 where 97 <= it <= 122
type Length = Int where 1 <= it <= 8

table Punctuation | text: Str {
  dot             | "."
  hyphen          | "-"
  dash            | "–"
  apostrophe      | "'"
  curly           | "’"
  acute           | "´"
}

// The letters, with any punctuation that was drawn after each.
fn punctuated(letters: [u8], signs: [Punctuation?]) -> Text {
  List.filled_by(letters.size, at => "{Char(letters[at])}{signs[at]?.text else ""}").join("")
}

test "any name is found as a word of the line, whichever side has dots, hyphens or apostrophes" (
  letters: [Letter; 8],
  length: Length,
  hers: [Punctuation?; 8],
  printed: [Punctuation?; 8],
) {
  name = letters[..length].map(letter => u8(letter))
  what = punctuated(name, hers)
  shop = punctuated(name, printed).upper_ascii()
  is_telling = not common_words.has(name.utf8_lossy())
  for line in [shop, "{shop} 02/06", "PAG*{shop}", "123 {shop}.COM", "{shop}-123"] {
    expect mentions(line, what) or not is_telling
    if length >= 4 { expect mentions(line, "Um {what} novo") or not is_telling }
  }
}

test "punctuation doesn't hide the word that it's beside" (sign: Punctuation) {
  for what in ["Booking{sign.text}com", "Hotel no www{sign.text}booking"] {
    for line in ["BOOKING 02/06", "BOOKING COM", "PAG*BOOKINGBR"] { expect mentions(line, what) }
  }
}

test "no common word names a line, however it's punctuated" (
  hers: [Punctuation?; 8],
  printed: [Punctuation?; 8],
) {
  for word in common_words {
    expect not mentions(punctuated(word.bytes, printed), punctuated(word.bytes, hers))
  }
}

test "no short name is found inside a longer word" (letters: [Letter; 3], length: Length) {
  name = letters[..min(length, 3)].map(letter => u8(letter)).utf8_lossy()
  for line in ["{name}BEARIA", "ACAI{name}", "ACAI&{name}"] { expect not mentions(line, name) }
}

test "a name is offered if she spells it as the line does, but not a common word or part of one" {
  for (what, name, is_offered) in [
    ("Wal-Mart", "WAL-MART", true),
    ("Walmart", "WAL-MART", true),
    ("McDonald's", "MCDONALD'S", true),
    ("McDonald's", "MCDONALDS", true),
    ("C&A", "C&A", true),
    ("KFC", "KFC SHOPPING", true),
    ("Bar", "BARBEARIA", false),
    ("Loja", "LOJA", false),
  ] {
    leads = find_leads(line("12/12/2026 {name} 850,00"), [Payment { ..paid(1, 60_000), what }])
    expect leads.map(lead => lead.grade())
      == List.filled(if is_offered { 1 } else { 0 }, Grade.estimate)
  }
}

test "a purchase that the line names is offered, even if it also fits a sum by chance" {
  charge = charge_of(8000, name: "PAG*PADARIA")
  bread = Payment { ..paid(1, 5000), what: "Padaria" }
  expect theories_for(charge, [bread, paid(2, 3000)]) == [:as_paid, :other_price]
  expect theories_for(charge, [Payment { ..bread, amount: 16_000 }]) == [nth(1, 2), :other_price]
}

type Price = Int where 1 <= it <= 12

test "a purchase that the line names is offered once as a whole, whatever else she lists" (
  prices: [Price; 4],
  charged: Price,
) {
  named = Payment { ..paid(0, prices[0] * 100), what: "Padaria" }
  others = List.filled_by(3, at => paid(at + 1, prices[at + 1] * 100))
  leads = find_leads(charge_of(charged * 100, name: "PAG*PADARIA"), [named] + others)
  expect leads.count(lead => lead.payments == [named] and lead.theory is not :installment(_)) == 1
}
