import test_tabs { BrowserTab, css }
import ../steps {
  add_purchase, contest, deny_everything, heading, letter_says, look_into, looking_into, tab_with,
}

with test_tabs

test "each kind of near miss has its note, in one order whichever she lists first" {
  set_time_limit(120s)
  tab = tab_with("10/12/2026 OUTRA 100,00\n12/12/2026 MAGALU 100,00")
  look_into(tab, "OUTRA")
  add_purchase(tab, "Livro", "100,00")
  for step in ["Take a look", "Yes, that's it"] { tab.click(step) }

  look_into(tab, "MAGALU")
  add_purchase(tab, "TV Magalu", "777,77", date: "2026-06-01")
  add_purchase(tab, "Cadeira", "100,00", installments: "5 installments")
  add_purchase(tab, "Fone", "100,00", date: "2026-06-01")
  expect not tab.is_visible("Take a look")
  expect tab.texts(css(".near-misses li")) == [
    "“Livro” would fit, but it already accounts for OUTRA on 10 Dec 2026, and one payment can't explain two charges.",
    "“Fone” would match to the centavo, but the dates don't fit. Check the date, or leave it blank if you aren't sure.",
    "“Cadeira” costs the same as this one installment. If that was the price of each of the 5, change it to the whole price, which is about R$ 500,00.",
    "This line names “TV Magalu”, which was bought on 1 Jun 2026. If it was paid in installments, change it to give how many.",
  ]
}

test "an amount that only misses by its date is pointed out, in the dispute too" {
  tab = looking_into("12/12/2026 LOJA 55,00")
  add_purchase(tab, "Hat", "55", date: "2026-02-12")
  expect tab.has_text(
    css(".near-misses"),
    "“Hat” would match to the centavo, but the dates don't fit.",
  )
  deny_everything(tab)
  expect tab.count(css(".disputed .near-misses li")) == 1
}

test "an old purchase that the line names gets no lead until she gives its installments" {
  told = "This line names “TV, Casas Bahia”, which was bought on 10 Sep 2026. If it was paid in installments, change it to give how many."
  tab = looking_into("12/12/2026 CASAS BAHIA 197,35")
  add_purchase(tab, "TV, Casas Bahia", "2.000,00", date: "2026-09-10")
  expect tab.texts(css(".near-misses li")) == [told] and not tab.is_visible("Take a look")
  deny_everything(tab)
  expect tab.texts(css(".disputed .near-misses li")) == [told]

  tab.click("Purchases")
  tab.click("Change TV, Casas Bahia")
  tab.type("Installments", "12 installments")
  tab.click("Save")
  expect tab.count(css(".near-misses li")) == 0
  tab.click("Take a look")
  expect tab.texts(css(".stamp")) == ["Estimate"]
  expect tab.texts(css(".sum .total dd")) == ["R$ 166,66"]
}

test "a purchase's next installment isn't explained by it again, and she's told why" {
  tab = tab_with("12/11/2026 LOJA 02/03 33,33\n12/12/2026 LOJA 03/03 33,33")
  look_into(tab, "LOJA 02/03")
  add_purchase(tab, "Kettle", "100")
  expect tab.count(css(".near-misses li")) == 0
  tab.click("Take a look")
  tab.click("Yes, that's it")

  look_into(tab, "LOJA 03/03")
  deny_everything(tab)
  expect tab.has_text(css(".near-misses"), "already accounts for LOJA 02/03 on 12 Nov 2026")
  expect tab.has_text(css(".near-misses"), "another month's payment")
  tab.click("I recognize it after all")
  expect heading(tab) == "You recognized this charge."
}

const third = "12/11/2026 MAGALU 03/10 100,00"
const fridge = "Geladeira Magalu"

fn open_row(tab: BrowserTab, row: Int) {
  if tab.is_visible("All charges") { tab.click("All charges") }
  tab.click(css("tbody tr[aria-rowindex='{row + 1}'] button"))
}

// She confirms the purchase for the first line, and denies the second.
fn at_the_second(lines: [Str], what: Str, price: Str) -> BrowserTab {
  tab = tab_with(lines.join("\n"))
  open_row(tab, 1)
  for step in ["Yes, I have it", "Keep looking"] { tab.click(step) }
  add_purchase(tab, what, price)
  for step in ["Take a look", "Yes, that's it"] { tab.click(step) }
  open_row(tab, 2)
  tab.click("Keep looking")
  deny_everything(tab)
  tab
}

fn is_told(tab: BrowserTab, words: Str) -> Bool { tab.has_text(css(".near-misses"), words) }

test "there's nothing to dispute in another month, with interest or with the odd centavos" {
  set_time_limit(120s)
  (first, second, price) = each(
    (third, "12/12/2026 MAGALU 04/10 100,00", "1.000,00"),
    ("12/11/2026 MAGALU 03/10 112,00", "12/12/2026 MAGALU 04/10 112,00", "1.000,00"),
    ("12/12/2026 MAGALU 02/03 33,33", "12/11/2026 MAGALU 01/03 33,34", "100,00"),
  )
  expect is_told(at_the_second([first, second], fridge, price), "nothing to dispute")
}

test "an installment that's billed again is pointed out, whichever letter it gets" {
  set_time_limit(120s)
  (date, headline) = each(
    ("12/12/2026", "Nothing you remember explains it."),
    ("13/11/2026", "It looks as if you were charged twice."),
    ("12/11/2026", "It looks as if you were charged twice."),
  )
  tab = at_the_second([third, "{date} MAGALU 03/10 100,00"], fridge, "1.000,00")
  expect is_told(tab, "Installment 3 has already been billed") and heading(tab) == headline
  expect not is_told(tab, "nothing to dispute")
}

test "an installment is pointed out as billed once she has recognized a line just like it" {
  set_time_limit(120s)
  fourth = "12/12/2026 MAGALU 04/10 100,00"
  tab = at_the_second([third, fourth, fourth], fridge, "1.000,00")
  open_row(tab, 3)
  tab.click("I know this charge, and it's right")
  open_row(tab, 2)
  expect is_told(tab, "Installment 4 has already been billed")
  expect not is_told(tab, "nothing to dispute")
}

test "a line with no mark is to be checked against her plan" {
  set_time_limit(120s)
  tab = at_the_second([third, "12/12/2026 MAGALU 100,00"], fridge, "1.000,00")
  expect is_told(
    tab,
    "Check this line against your plan, and recognize it only if it's a month that you haven't paid.",
  )
  expect not is_told(tab, "nothing to dispute")
}

test "a higher installment is pointed out, and can be contested as she's told" {
  set_time_limit(120s)
  tab = at_the_second([third, "12/12/2026 MAGALU 04/10 400,00"], fridge, "1.000,00")
  expect is_told(tab, "an estimated R$ 300,00 higher")
  expect is_told(tab, "To contest it, reopen that line and mark it as recognized")
  expect not is_told(tab, "nothing to dispute")

  open_row(tab, 1)
  for step in ["Reopen this charge", "The name", "I know this charge, and it's right"] {
    tab.click(step)
  }

  open_row(tab, 2)
  contest(tab)
  expect letter_says(tab, "o estorno de R$ 300,00")
}

test "an installment of a price that was billed whole is pointed out" {
  set_time_limit(120s)
  lines = ["12/11/2026 MAGALU 1.000,00", "12/12/2026 MAGALU 02/10 100,00"]
  tab = at_the_second(lines, "Geladeira", "1.000,00")
  expect is_told(tab, "The whole price has already been billed")
  expect not is_told(tab, "nothing to dispute")
}
