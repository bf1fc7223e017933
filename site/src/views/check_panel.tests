import test_tabs { BrowserTab, css }
import ../steps { add_purchase, deny_everything, heading, look_into, looking_into, tab_with }

with test_tabs

fn outcomes(tab: BrowserTab) -> List<Text> { tab.texts(css(".checks dd")) }

test "each check reports as purchases are added and leads are ruled out" {
  tab = looking_into("12/12/2026 LOJA 55,00")
  expect tab.texts(css(".checks dt"))
    == ["Same purchase", "Installment", "Combined orders", "Tip", "Foreign price"]
  expect outcomes(tab).all(outcome => outcome == "waiting") and not tab.is_visible("Take a look")

  add_purchase(tab, "Lunch", "50")
  add_purchase(tab, "Coffee", "5")
  expect outcomes(tab) == ["no match", "no match", "exact", "estimate", "no match"]
  expect tab.is_visible("2 leads found") and tab.is_visible("Tested on 2 payments")

  tab.click("Take a look")
  tab.click("No, that's not it")
  expect outcomes(tab) == ["no match", "no match", "you said no", "estimate", "no match"]
  tab.click("No, that's not it")
  expect heading(tab) == "What do you remember buying?"
}

test "an amount that only misses by its date is pointed out, in the dispute too" {
  tab = looking_into("12/12/2026 LOJA 55,00")
  add_purchase(tab, "Hat", "55", date: "2026-02-12")
  expect tab.has_text(
    css(".near-misses"),
    "“Hat” would match to the centavo, but the dates don't fit.",
  )
  deny_everything(tab)
  expect tab.count(css(".disputed .near-misses li")) == 1
}

test "a purchase's next installment isn't explained by it again, and she's told why" {
  tab = tab_with("12/11/2026 LOJA 02/03 33,33\n12/12/2026 LOJA 03/03 33,33")
  look_into(tab, "LOJA 02/03")
  add_purchase(tab, "Kettle", "100")
  expect tab.count(css(".near-misses li")) == 0
  tab.click("Take a look")
  tab.click("Yes, that's it")

  look_into(tab, "LOJA 03/03")
  deny_everything(tab)
  expect tab.has_text(css(".near-misses"), "already accounts for LOJA 02/03 on 12 Nov 2026")
  expect tab.has_text(css(".near-misses"), "another month's payment")
  tab.click("I recognize it after all")
  expect heading(tab) == "You recognized this charge."
}

test "the price of one installment is only an estimate, and she's told what to enter" {
  tab = looking_into("12/12/2026 LOJA 03/10 189,99")
  add_purchase(tab, "Fridge", "189,99")
  expect outcomes(tab) == ["estimate", "no match", "no match", "no match", "no match"]
  expect tab.has_text(css(".near-misses"), "the whole price, which is about R$ 1.899,90.")

  tab.click("Change Fridge")
  tab.type("Whole price", "1.899,90")
  tab.click("Save")
  expect tab.is_visible("Take a look") and tab.count(css(".near-misses li")) == 0
}

test "an old purchase that the line names gets no lead until she gives its installments" {
  told = "This line names “TV, Casas Bahia”, which was bought on 10 Sep 2026. If it was paid in installments, change it to give how many."
  tab = looking_into("12/12/2026 CASAS BAHIA 197,35")
  add_purchase(tab, "TV, Casas Bahia", "2.000,00", date: "2026-09-10")
  expect tab.texts(css(".near-misses li")) == [told] and not tab.is_visible("Take a look")
  deny_everything(tab)
  expect tab.texts(css(".disputed .near-misses li")) == [told]

  tab.click("Purchases")
  tab.click("Change TV, Casas Bahia")
  tab.type("Installments", "12 installments")
  tab.click("Save")
  expect tab.count(css(".near-misses li")) == 0
  tab.click("Take a look")
  expect tab.texts(css(".stamp")) == ["Estimate"]
  expect tab.texts(css(".sum .total dd")) == ["R$ 166,66"]
}

test "a long plan is an exact match in its second year, if its first month fits the purchase" {
  set_time_limit(120s)
  (bought, is_due) = each(
    ("2025-10-01", true),
    ("2025-09-27", true),
    ("2025-11-21", true),
    ("2025-09-26", false),
    ("2025-11-22", false),
  )
  tab = looking_into("01/11/2026 MAGALU 13/24 100,00")
  add_purchase(tab, "Geladeira Magalu", "2.400,00", date: bought, installments: "24 installments")
  expect outcomes(tab)[1] == if is_due { "exact" } else { "no match" }
  expect tab.has_text(css(".near-misses"), "the dates don't fit") == not is_due
}

test "each kind of near miss has its note, in one order whichever she lists first" {
  set_time_limit(120s)
  tab = tab_with("10/12/2026 OUTRA 100,00\n12/12/2026 MAGALU 100,00")
  look_into(tab, "OUTRA")
  add_purchase(tab, "Livro", "100,00")
  for step in ["Take a look", "Yes, that's it"] { tab.click(step) }

  look_into(tab, "MAGALU")
  add_purchase(tab, "TV Magalu", "777,77", date: "2026-06-01")
  add_purchase(tab, "Cadeira", "100,00", installments: "5 installments")
  add_purchase(tab, "Fone", "100,00", date: "2026-06-01")
  expect not tab.is_visible("Take a look")
  expect tab.texts(css(".near-misses li")) == [
    "“Livro” would fit, but it already accounts for OUTRA on 10 Dec 2026, and one payment can't explain two charges.",
    "“Fone” would match to the centavo, but the dates don't fit. Check the date, or leave it blank if you aren't sure.",
    "“Cadeira” costs the same as this one installment. If that was the price of each of the 5, change it to the whole price, which is about R$ 500,00.",
    "This line names “TV Magalu”, which was bought on 1 Jun 2026. If it was paid in installments, change it to give how many.",
  ]
}
