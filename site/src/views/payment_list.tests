import test_tabs { BrowserTab, css }
import ../steps { add_purchase, looking_into }

with test_tabs

const line = "12/12/2026 LOJA 10,00"

fn listed(tab: BrowserTab) -> List<Text> {
  tab.texts(css(".payments strong, .payments small, .payments .figure"))
}

test "a purchase is listed as it was entered, and can be changed" {
  tab = looking_into(line)
  add_purchase(tab, "Fridge", "1.899,97", date: "2026-10-10")
  expect listed(tab) == ["Fridge", "10 Oct 2026", "R$ 1.899,97"]

  tab.click("Change Fridge")
  tab.type("Whole price", "1.900")
  tab.click("I only know the price roughly")
  tab.type("Installments", "10 installments")
  tab.click("Save")
  expect listed(tab) == ["Fridge", "10 Oct 2026 · 10 installments", "about R$ 1.900,00"]
}

test "a purchase that's forgotten by mistake can be brought back" {
  tab = looking_into(line)
  add_purchase(tab, "Book", "59,90")
  tab.click("Forget Book")
  expect listed(tab).is_empty()
  tab.click("Undo")
  expect listed(tab) == ["Book", "No date", "R$ 59,90"]
}

test "a mistake keeps the form open, and Cancel saves nothing" {
  tab = looking_into(line)
  add_purchase(tab, "Book", "sixty")
  expect tab.is_visible("Write the price as a number, such as 59,90 or 1.200.")
  expect tab.value("What was it?") == "Book"
  tab.click("Cancel")
  expect listed(tab).is_empty()
  tab.click("Add a purchase")
  expect tab.value("What was it?") == ""
}

test "the same purchase is only listed twice if it really was paid twice" {
  tab = looking_into(line)
  add_purchase(tab, "Book", "59,90")
  add_purchase(tab, "book", "59.9")
  expect tab.count(css(".payments li")) == 1
  tab.click("It really was paid a second time")
  tab.click("Save")
  expect tab.count(css(".payments li")) == 2
}

test "each currency brings its own rate" {
  tab = looking_into(line)
  tab.click("Add a purchase")
  tab.type("Currency", "US dollars")
  expect tab.value("Reais for US$ 1") == "5,50"
  tab.type("Currency", "Euros")
  expect tab.value("Reais for € 1") == "6,30"
}

test "Undo goes once a forgotten purchase has been typed in again" {
  tab = looking_into(line)
  add_purchase(tab, "Book", "59,90")
  tab.click("Forget Book")
  expect tab.is_visible("Undo")
  add_purchase(tab, "Book", "59,90")
  expect not tab.is_visible("Undo")
}
