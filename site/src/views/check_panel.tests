import test_tabs { BrowserTab, css }
import ../steps { add_purchase, heading, looking_into }

with test_tabs

fn outcomes(tab: BrowserTab) -> List<Text> { tab.texts(css(".checks dd")) }

test "each check reports as purchases are added and leads are ruled out" {
  tab = looking_into("12/12/2026 LOJA 55,00")
  expect tab.texts(css(".checks dt"))
    == ["Same purchase", "Installment", "Combined orders", "Tip", "Foreign price"]
  expect outcomes(tab).all(outcome => outcome == "waiting") and not tab.is_visible("Take a look")

  add_purchase(tab, "Lunch", "50")
  add_purchase(tab, "Coffee", "5")
  expect outcomes(tab) == ["no match", "no match", "exact", "estimate", "no match"]
  expect tab.is_visible("2 leads found") and tab.is_visible("Tested on 2 payments")

  tab.click("Take a look")
  tab.click("No, that's not it")
  expect outcomes(tab) == ["no match", "no match", "you said no", "estimate", "no match"]
  tab.click("No, that's not it")
  expect heading(tab) == "What do you remember buying?"
}

test "the price of one installment is only an estimate, and she's told what to enter" {
  tab = looking_into("12/12/2026 LOJA 03/10 189,99")
  add_purchase(tab, "Fridge", "189,99")
  expect outcomes(tab) == ["estimate", "no match", "no match", "no match", "no match"]
  expect tab.has_text(css(".near-misses"), "the whole price, which is about R$ 1.899,90.")

  tab.click("Change Fridge")
  tab.type("Whole price", "1.899,90")
  tab.click("Save")
  expect tab.is_visible("Take a look") and tab.count(css(".near-misses li")) == 0
}

test "a long plan is an exact match in its second year, if its first month fits the purchase" {
  set_time_limit(120s)
  (bought, is_due) = each(
    ("2025-10-01", true),
    ("2025-09-27", true),
    ("2025-11-21", true),
    ("2025-09-26", false),
    ("2025-11-22", false),
  )
  tab = looking_into("01/11/2026 MAGALU 13/24 100,00")
  add_purchase(tab, "Geladeira Magalu", "2.400,00", date: bought, installments: "24 installments")
  expect outcomes(tab)[1] == if is_due { "exact" } else { "no match" }
  expect tab.has_text(css(".near-misses"), "the dates don't fit") == not is_due
}
