import test_tabs { css }
import ../steps { heading, look_into, statuses, tab_with, totals }

with test_tabs

const lines = "12/12/2026 PAG*JRSILVA 03/10 189,99\n14/12/2026 BAR 20,00"

test "the card is asked about once, and not finding it leads to the advice" {
  tab = tab_with(lines)
  tab.click("BAR")
  expect heading(tab) == "Do you have the card with you?"
  tab.click("No, I can't find it")
  expect heading(tab) == "Block the card now."
  tab.click("I've blocked it")
  expect heading(tab) == "Does the name ring a bell?"

  tab.click("All charges")
  tab.click("PAG*JRSILVA 03/10")
  expect heading(tab) == "Does the name ring a bell?"
  expect tab.texts(css(".slip h2, .slip p")) == ["12 Dec 2026", "PAG*JRSILVA 03/10", "R$ 189,99"]
  expect tab.count(css(".clues li")) == 2 and tab.has_text(css(".clues"), "about R$ 1.899,90")
}

test "every question can be left for the advice, and is there afterward" {
  tab = tab_with(lines)
  look_into(tab, "BAR")
  for answer in ["That's all I remember", "I haven't asked yet", "I'm not sure"] {
    question = heading(tab)
    tab.click("My card is missing")
    expect heading(tab) == "Block the card now."
    tab.click("It isn't missing after all")
    expect heading(tab) == question
    tab.click(answer)
  }
}

test "another cardholder's missing card leads to the advice too" {
  tab = tab_with(lines)
  look_into(tab, "BAR")
  tab.click("That's all I remember")
  tab.click("Their card is missing")
  expect heading(tab) == "Block the card now."
}

test "a charge can be recognized, and reopened" {
  tab = tab_with(lines)
  look_into(tab, "BAR")
  tab.click("The name")
  tab.click("I know this charge, and it's right")
  tab.click("Back to my statement")
  expect statuses(tab) == ["Not looked into", "You recognized it"]
  expect totals(tab) == ["R$ 20,00", "R$ 0,00", "R$ 189,99"]

  tab.click("BAR")
  tab.click("Reopen this charge")
  tab.click("All charges")
  expect statuses(tab) == ["Not looked into", "In progress"]
}

test "a double click doesn't answer the next question, and a reload keeps the place" {
  tab = tab_with(lines)
  look_into(tab, "BAR")
  tab.double_click("That's all I remember")
  tab.reload()
  expect heading(tab) == "Does anyone else use this card?"
}

test "a line can be removed" {
  tab = tab_with(lines)
  look_into(tab, "BAR")
  tab.click("Remove this line")
  tab.click("Remove")
  expect tab.texts(css(".charge-name")) == ["PAG*JRSILVA 03/10"]
}

test "another cardholder's purchase is a lead, and she can no longer say that there's nobody else" {
  tab = tab_with(lines)
  look_into(tab, "BAR")
  tab.click("That's all I remember")
  expect tab.is_visible("Nobody else uses it")
  tab.click("Add something they bought")
  tab.type("Who bought it?", "Pedro")
  tab.type("What was it?", "Snack")
  tab.type("Whole price", "20")
  tab.click("Save")
  expect not tab.is_visible("Nobody else uses it")
  tab.click("Take a look")
  expect tab.is_visible("Does Pedro agree that this is their purchase?")
}
