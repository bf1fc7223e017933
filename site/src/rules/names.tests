import ./charge { Slot }
import ./helpers { charge_of, line, nth, paid, theories_for }
import ./payment { Payment }
import ./search { find_leads }

test "a middleman is known by how the name starts, however it's spaced" {
  expect clues(charge_of(100, name: "Mp *Beto"), [])[0].contains("Mercado Pago")
  expect clues(charge_of(100, name: "CAMP*BETO"), []).is_empty()
}

test "an installment's mark suggests the whole price and its age" {
  charge = Charge { ..charge_of(18_999), slot: Slot { number: 3, count: 10 } }
  expect clues(charge, [])[0].ends_with("about R$ 1.899,90, made about 2 months before this bill.")
}

test "a line of IOF is traced to the purchase that it taxes" {
  tax = charge_of(400, name: "IOF COMPRA EXTERIOR")
  statement = [charge_of(9000), charge_of(11_440, name: "STEAM"), tax]
  expect clues(tax, statement)[0].ends_with("3,5% of the R$ 114,40 for STEAM.")
  expect clues(tax, [tax])[0].ends_with("a line of its own.")
  expect clues(charge_of(400, name: "BIOFARMA"), statement).is_empty()
}

test "a name is matched without its accents, and not by a common or short word" {
  expect mentions("PAG*AcougueDoZe", "Carne no açougue!")
  expect not mentions("LOJA DO BETO", "Loja do centro")
  expect not mentions("LOJA DO BETO", "")
}

test "short words only count as the whole name, and not within a figure" {
  for (line, what, is_named) in [
    ("BAR DO ZE 10/12", "Bar do Zé", true),
    ("C&A MODAS", "C & A", true),
    ("99*POP", "99", true),
    ("KFC SHOPPING", "Lanche KFC", false),
    ("BAR DO BETO", "Bar do Zé", false),
    ("STEAM USD 19,99", "99", false),
    ("LOJA ONLINE", "Loja on-line", false),
    ("LOJA ONLINE", "Loja online", false),
    ("LOJA - CENTRO", "-", false),
  ] {
    expect mentions(line, what) == is_named
  }
}

test "no text makes the search for a name panic" (line: Text, what: Text) {
  _ = mentions(line, what)
}

type Letter = u8 where 97 <= it <= 122
type Length = Int where 1 <= it <= 8

table Mark   | text: Str {
  dot        | "."
  hyphen     | "-"
  dash       | "–"
  apostrophe | "'"
  curly      | "’"
  acute      | "´"
}

// The letters, with any mark that was drawn after each.
fn marked(letters: [u8], marks: [Mark?]) -> Text {
  List.filled_by(letters.size, at => "{Char(letters[at])}{marks[at]?.text else ""}").join("")
}

test "any name is found as a word of the line, whichever side has dots, hyphens or apostrophes" (
  letters: [Letter; 8],
  length: Length,
  hers: [Mark?; 8],
  printed: [Mark?; 8],
) {
  name = letters[..length].map(letter => u8(letter))
  what = marked(name, hers)
  shop = marked(name, printed).upper_ascii()
  is_telling = not common_words.has(name.utf8_lossy())
  for line in [shop, "{shop} 02/06", "PAG*{shop}", "123 {shop}.COM", "{shop}-123"] {
    expect mentions(line, what) or not is_telling
    if length >= 4 { expect mentions(line, "Um {what} novo") or not is_telling }
  }
}

test "a mark doesn't hide the word that it's beside" (mark: Mark) {
  for what in ["Booking{mark.text}com", "Hotel no www{mark.text}booking"] {
    for line in ["BOOKING 02/06", "BOOKING COM", "PAG*BOOKINGBR"] { expect mentions(line, what) }
  }
}

test "no common word names a line, however it's marked" (hers: [Mark?; 8], printed: [Mark?; 8]) {
  for word in common_words {
    expect not mentions(marked(word.bytes, printed), marked(word.bytes, hers))
  }
}

test "no short name is found inside a longer word" (letters: [Letter; 3], length: Length) {
  name = letters[..min(length, 3)].map(letter => u8(letter)).utf8_lossy()
  for line in ["{name}BEARIA", "ACAI{name}", "ACAI&{name}"] { expect not mentions(line, name) }
}

test "a name is offered if she spells it as the line does, but not a common word or part of one" {
  for (what, name, is_offered) in [
    ("Wal-Mart", "WAL-MART", true),
    ("Walmart", "WAL-MART", true),
    ("McDonald's", "MCDONALD'S", true),
    ("McDonald's", "MCDONALDS", true),
    ("C&A", "C&A", true),
    ("KFC", "KFC SHOPPING", true),
    ("Bar", "BARBEARIA", false),
    ("Loja", "LOJA", false),
  ] {
    leads = find_leads(line("12/12/2026 {name} 850,00"), [Payment { ..paid(1, 60_000), what }])
    expect leads.map(lead => lead.grade())
      == List.filled(if is_offered { 1 } else { 0 }, lead.Grade.estimate)
  }
}

test "a purchase that the line names is offered, even if it also fits a sum by chance" {
  charge = charge_of(8000, name: "PAG*PADARIA")
  bread = Payment { ..paid(1, 5000), what: "Padaria" }
  expect theories_for(charge, [bread, paid(2, 3000)]) == [:as_paid, :other_price]
  expect theories_for(charge, [Payment { ..bread, amount: 16_000 }]) == [nth(1, 2), :other_price]
}

type Price = Int where 1 <= it <= 12

test "a purchase that the line names is offered once as a whole, whatever else she lists" (
  prices: [Price; 4],
  charged: Price,
) {
  named = Payment { ..paid(0, prices[0] * 100), what: "Padaria" }
  others = List.filled_by(3, at => paid(at + 1, prices[at + 1] * 100))
  leads = find_leads(charge_of(charged * 100, name: "PAG*PADARIA"), [named] + others)
  expect leads.count(lead => lead.payments == [named] and lead.theory is not :installment(_)) == 1
}
