import test_tabs { css, open_tab }
import ./steps { heading, tab_with, totals }

with test_tabs

test "pasted lines are summed as they're typed, and those left out say why" {
  tab = open_tab("/")
  tab.type(
    "Lines from your statement",
    "Fatura\n12/12/2026 LOJA 1.000,05\n13/12/2026 LOJA -5,00\n14/12/2026 BAR 20,00",
  )
  expect tab.is_visible("Found 2 charges, R$ 1.020,05 in all.")
  expect tab.texts(css(".skipped li")) == [
    "Left out Fatura, which doesn't start with a date, such as 12/03 or 12 MAR.",
    "Left out 13/12/2026 LOJA -5,00, which is a payment or a refund, and not a charge.",
  ]

  tab.click("Read these lines")
  expect tab.texts(css("tbody td")) == [
    "LOJA", "12 Dec 2026", "R$ 1.000,05", "Not looked into",
    "BAR", "14 Dec 2026", "R$ 20,00", "Not looked into",
  ]
  expect totals(tab) == ["R$ 0,00", "R$ 0,00", "R$ 1.020,05"]
}

test "text with no charge in it stays where it was typed" {
  tab = tab_with("what is this")
  expect tab.is_visible("Paste at least one charge, with its date, name and amount.")
  expect tab.value("Lines from your statement") == "what is this"
}

test "lines that are pasted again aren't added twice" {
  tab = tab_with("12/12/2026 LOJA 10,00")
  tab.click("Add lines")
  tab.type("Lines from your statement", "12/12/2026 LOJA 10,00\n13/12/2026 BAR 5,00")
  tab.click("Read these lines")
  expect tab.is_visible("Added 1 line.")
  expect tab.texts(css(".charge-name")) == ["LOJA", "BAR"]
}

test "the statement lasts until it's erased" {
  tab = tab_with("12/12/2026 LOJA 10,00")
  tab.click("Erase everything")
  tab.click("Cancel")
  tab.reload()
  expect heading(tab) == "Which charge looks wrong?"

  tab.click("Erase everything")
  tab.click("Erase")
  expect tab.value("Lines from your statement") == ""
  expect not (tab.stored(:local, "interview") else "").contains("LOJA")
}

test "a missing card leads straight to the advice, and nothing that was typed is lost" {
  tab = open_tab("/")
  tab.type("Lines from your statement", "12/12/2026 LOJA 10,00")
  tab.click("My card is missing")
  expect heading(tab) == "Block the card now."
  tab.click("It isn't missing after all")
  expect tab.value("Lines from your statement") == "12/12/2026 LOJA 10,00"
  expect tab.count(css(".notice")) == 0
}

test "the advice outlasts a reload, and a warning stays until the card is blocked" {
  tab = open_tab("/")
  tab.click("My card is missing")
  tab.reload()
  tab.click("I can't block it yet")
  expect tab.count(css(".notice.urgent")) == 1
  tab.click("How to block it")
  tab.click("I've blocked it")
  expect tab.texts(css(".notice"))
    == ["You've blocked the missing card. Now check each charge since you last had it."]
}
