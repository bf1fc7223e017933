import json
import test_tabs { BrowserTab, css }
import ../rules/interview { Interview }
import ../steps {
  add_purchase, after_listing, contest, heading, letter_says, look_into, looking_into, statuses,
  tab_with,
}

with test_tabs

fn sum(tab: BrowserTab) -> List<Text> {
  amounts = tab.texts(css(".sum dd"))
  labels = tab.texts(css(".sum dt"))
  List.filled_by(labels.size, at => "{labels[at]} | {amounts[at]}")
}

fn stamp(tab: BrowserTab) -> Text { tab.texts(css(".stamp")).join("") }

test "an uneven first installment is exact, and its plan is drawn" {
  tab = after_listing("12/12/2026 LOJA 01/03 33,34", [("Kettle", "100")])
  expect heading(tab) == "Installment 1 of 3 for “Kettle”" and stamp(tab) == "Exact match"
  expect sum(tab) == [
    "Kettle | R$ 100,00", "The other 2 installments | − R$ 66,66", "Comes to | R$ 33,34",
    "On your statement | R$ 33,34", "Difference | R$ 0,00",
  ]
  expect tab.texts(css(".plan li span")) == ["33,34", "33,33", "33,33"]
  expect tab.texts(css(".plan .this b")) == ["1"]
  expect tab.texts(css("figcaption")) == ["R$ 33,34 + 2 × R$ 33,33 = R$ 100,00"]
  expect tab.has_text(css(".notes"), "the first installment is 1 centavo more than the rest")
  expect tab.texts(css(".checks .exact dt")) == ["Installment"]
  tab.click("Yes, that's it")
  expect not tab.screen().contains("wasn't recorded")
  expect tab.texts(css(".next-up")) == ["Expect 2 more installments of about R$ 33,33."]
}

test "one centavo short is an estimate, before and after it's confirmed" {
  tab = after_listing("12/12/2026 LOJA 01/03 33,33", [("Kettle", "100")])
  expect stamp(tab) == "Estimate"
  expect sum(tab)[2..]
    == ["Estimated total | R$ 33,34", "On your statement | R$ 33,33", "Charged less by | R$ 0,01"]
  tab.click("Yes, that's it")
  expect stamp(tab) == "Estimate"
  tab.click("Back to my statement")
  expect statuses(tab) == ["Explained, estimate"]
}

test "an installment with no mark and no date isn't given a number" {
  tab = after_listing("12/12/2026 LOJA 33,33", [("Kettle", "100")])
  expect heading(tab) == "One of 3 installments for “Kettle”"
  expect tab.texts(css(".plan .this b")) == ["2", "3"]
}

test "combined orders are summed, and drawn to scale" {
  tab = after_listing("12/12/2026 MP*CART 80,00", [
    ("Book", "60"), ("Sofa", "977,77"), ("Cable", "20"),
  ])
  expect heading(tab) == "2 orders, billed together" and stamp(tab) == "Exact match"
  expect sum(tab)[..3] == ["Book | R$ 60,00", "Cable | R$ 20,00", "Comes to | R$ 80,00"]
  expect tab.attribute(css(".bar i:nth-child(2)"), "style") == "width: 25%;"
  expect tab.attribute(css(".bar .charged"), "style") == "width: 100%;"
  tab.click("Yes, that's it")
  tab.click("Back to my statement")
  expect statuses(tab) == ["Explained exactly"]
}

test "a tip is labeled an estimate, though it lands on the centavo" {
  tab = after_listing("12/12/2026 ZP*MCOSTA 94,60", [("Dinner", "86")])
  expect stamp(tab) == "Estimate"
  expect sum(tab)[..3]
    == ["Dinner | R$ 86,00", "A tip of 10% | ≈ R$ 8,60", "Estimated total | R$ 94,60"]
}

test "a trial in dollars is converted at the rate that was given" {
  tab = after_listing("12/12/2026 PADDLE 110,00", [])
  tab.click("Nobody else uses it")
  tab.click("Add a trial or subscription")
  tab.type("Which service?", "Pixel")
  tab.type("Price after the trial", "20")
  tab.type("Currency", "US dollars")
  tab.type("Reais for US$ 1", "5")
  tab.click("Save")
  tab.click("I'm not sure")
  expect stamp(tab) == "Estimate"
  expect sum(tab) == [
    "Pixel: US$ 20,00 × 5,00 | ≈ R$ 100,00",
    "The bank's margin, typically 4% | ≈ R$ 4,00",
    "IOF tax, typically 3,5% | ≈ R$ 3,64",
    "Estimated total | R$ 107,64",
    "On your statement | R$ 110,00",
    "Charged more by | R$ 2,36",
  ]
  expect tab.is_visible("With any fees, this charge works out at R$ 5,50 for US$ 1.")
  expect tab.texts(css(".checks .estimate dt")) == ["Foreign price"]
  expect tab.attribute(css(".bar .charged"), "style") == "width: 100%;"
}

test "each lead is asked about in turn, and a double click only rules out one" {
  tab = after_listing("12/12/2026 LOJA 50,00", [("Hat", "50"), ("Belt", "50")])
  expect heading(tab) == "“Hat”, under this name"
  tab.double_click("No, that's not it")
  expect heading(tab) == "“Belt”, under this name"
  tab.click("No, that's not it")
  expect heading(tab) == "Does anyone else use this card?"
}

test "a payment is locked by the charge that it explains, until that's reopened" {
  tab = tab_with("12/12/2026 UM 50,00\n13/12/2026 DOIS 50,00")
  look_into(tab, "UM")
  add_purchase(tab, "Hat", "50")
  tab.click("That's all I remember")
  tab.click("Yes, that's it")

  look_into(tab, "DOIS")
  expect tab.is_visible("Already accounts for UM") and not tab.is_visible("Forget Hat")
  tab.click("That's all I remember")
  expect heading(tab) == "Does anyone else use this card?"

  tab.click("All charges")
  tab.click("UM")
  tab.click("Reopen this charge")
  tab.click("All charges")
  tab.click("DOIS")
  expect heading(tab) == "“Hat”, under this name"
}

test "a rough price, or a name without its amount, is shown as an estimate" {
  tab = after_listing("12/12/2026 PAG*PADARIA 40,00", [("Padaria", "50")])
  expect heading(tab) == "“Padaria”, at another price" and stamp(tab) == "Estimate"
  expect sum(tab).last() == "Charged less by | R$ 10,00"
  expect tab.attribute(css(".bar .charged"), "style") == "width: 80%;"

  tab.click("Purchases")
  tab.click("Change Padaria")
  tab.type("Whole price", "40")
  tab.click("I only know the price roughly")
  tab.click("Save")
  tab.click("Take a look")
  expect sum(tab)[0] == "Padaria | ≈ R$ 40,00" and stamp(tab) == "Estimate"
}

test "a later installment says how much more the first one was" {
  tab = after_listing("12/12/2026 LOJA 03/10 189,99", [("Fridge", "1.899,97")])
  expect tab.texts(css(".plan .this span")) == ["189,99"]
    and tab.texts(css(".plan .this b")) == ["3"]
  expect tab.has_text(css(".notes"), "the first installment is 7 centavos more than the rest")
  expect sum(tab)[1] == "The other 9 installments | − R$ 1.709,98"
}

test "a yes to a lead whose payment another tab has just used is refused, and she's told" {
  set_time_limit(120s)
  tab = tab_with("12/12/2026 UM 50,00\n13/12/2026 DOIS 50,00")
  look_into(tab, "UM")
  add_purchase(tab, "Hat", "50")
  tab.click("That's all I remember")

  var elsewhere = json.try_decode<Interview>(tab.stored(:local, "interview") else "")
    else panic("the interview has been saved")
  expect elsewhere.book.settle(2, :confirmed(elsewhere.open_leads(2)[0]))
  tab.store(:local, "interview", json.encode(elsewhere), is_heard: false)

  tab.click("Yes, that's it")
  expect tab.is_visible("That wasn't recorded, because something changed in another tab.")
  expect heading(tab) == "Does anyone else use this card?"
  tab.click("All charges")
  expect statuses(tab) == ["In progress", "Explained exactly"]
}

test "a date in the shop's name doesn't hide a purchase at the line's own price" {
  tab = looking_into("05/12/2026 UBER 05/12 23,90")
  add_purchase(tab, "Uber ride", "23,90")
  expect tab.is_visible("1 lead found")

  tab.click("That's all I remember")
  expect stamp(tab) == "Estimate" and sum(tab).last() == "Difference | R$ 0,00"
  expect tab.texts(css(".answers button")) == ["Yes, that's it", "No, that's not it"]
  for words in [
    "marked as installment 5 of 12",
    "may be a date",
    "one installment's price",
    "the whole price several times",
  ] {
    expect tab.has_text(css(".notes"), words)
  }

  tab.click("Yes, that's it")
  expect tab.texts(css(".next-up"))
    == ["To be sure, compare the charge with a receipt or a confirmation email."]
  tab.click("Back to my statement")
  expect statuses(tab) == ["Explained, estimate"]
}

test "a plan with interest is an estimate, which shows the difference and what may be behind it" {
  tab = after_listing("12/12/2026 CASAS BAHIA 03/12 197,35", [("TV, Casas Bahia", "2.000,00")])
  expect heading(tab) == "Installment 3 of 12 for “TV, Casas Bahia”" and stamp(tab) == "Estimate"
  expect tab.is_visible("A lead")
  expect sum(tab) == [
    "TV, Casas Bahia | R$ 2.000,00",
    "The other 11 installments | − R$ 1.833,34",
    "Estimated total | R$ 166,66",
    "On your statement | R$ 197,35",
    "Charged more by | R$ 30,69",
  ]
  expect tab.texts(css(".plan .this b")) == ["3"]
  expect tab.has_text(css(".notes"), "Interest, delivery")
  expect tab.texts(css(".checks .estimate dt")) == ["Installment"]

  tab.click("Yes, that's it")
  expect tab.texts(css(".next-up"))[0] == "Expect 9 more installments of about R$ 197,35."
}

fn can_contest(tab: BrowserTab) -> Bool { tab.count(css(".answers button")) == 3 }

test "a named plan with another count is an estimate that says so, though it adds up" {
  (answer, note) = each(
    ("10 installments", "The line has 12 installments, and you gave 10."),
    ("Paid at once", "The line has 12 installments, and you said that you paid at once."),
  )
  tab = after_listing(
    "12/12/2026 MAGALU 03/12 150,00",
    [("Geladeira Magalu", "1.800,00")],
    installments: answer,
  )
  expect stamp(tab) == "Estimate" and sum(tab).last() == "Difference | R$ 0,00"
  expect tab.texts(css(".notes li")) == [note, "A word that you used is in the statement's name."]
  expect not can_contest(tab)
}

test "a named foreign price is converted, and then divided by the line's count" {
  tab = looking_into("12/12/2026 ALIEXPRESS 02/06 98,00")
  add_purchase(tab, "Fone AliExpress", "100,00", currency: "US dollars")
  tab.click("That's all I remember")
  expect stamp(tab) == "Estimate" and not can_contest(tab)
  expect sum(tab) == [
    "Fone AliExpress: US$ 100,00 × 5,50 | ≈ R$ 550,00",
    "The bank's margin, typically 4% | ≈ R$ 22,00",
    "IOF tax, typically 3,5% | ≈ R$ 20,02",
    "The other 5 installments | − R$ 493,35",
    "Estimated total | R$ 98,67",
    "On your statement | R$ 98,00",
    "Charged less by | R$ 0,67",
  ]
  expect tab.texts(css("figcaption")) == ["6 × R$ 98,67 = R$ 592,02"]
  expect tab.has_text(css(".notes"), "The rate and the fees are guesses")
  expect not tab.has_text(css(".notes"), "works out at")
}

test "a purchase that the line doesn't name may be a quarter below it, with no other count" {
  (amount, answer, totals) =
    each(("125,00", "Not sure", 1), ("125,01", "Not sure", 0), ("125,00", "12 installments", 0))
  tab = after_listing(
    "12/12/2026 PAG*JRSILVA 03/10 {amount}",
    [("Sofá", "1.000,00")],
    installments: answer,
  )
  expect tab.texts(css(".sum.estimate .total dd")) == List.filled(totals, "R$ 100,00")
  expect (heading(tab) == "Does anyone else use this card?") == (totals == 0)
}

test "an unmarked line that names a plan is worked out by her count" {
  tab = after_listing(
    "12/12/2026 CASAS BAHIA 197,35",
    [("TV, Casas Bahia", "2.000,00")],
    installments: "12 installments",
  )
  expect heading(tab) == "One of 12 installments for “TV, Casas Bahia”"
  expect sum(tab)[2] == "Estimated total | R$ 166,66" and not can_contest(tab)
}

test "a named line near the whole price may have a date for its mark" {
  tab = after_listing("12/12/2026 UBER 05/12 26,00", [("Uber ride", "23,90")])
  expect tab.has_text(css(".notes"), "its mark may be a date") and not can_contest(tab)
  tab.click("Yes, that's it")
  expect not tab.has_text(css(".explained"), "Expect")
}

test "a line above the whole price may only have a date for its mark if she didn't give its count" {
  (answer, is_plan) = each(("10 installments", true), ("Not sure", false))
  tab = after_listing(
    "12/12/2026 MAGALU 03/10 1.200,00",
    [("Magalu", "1.000,00")],
    installments: answer,
  )
  expect can_contest(tab) == is_plan
  expect tab.has_text(css(".notes"), "its mark may be a date") == not is_plan
}

test "a cart's installment is an estimate if the shop put its odd centavo elsewhere" {
  (amount, grade, difference) = each(
    ("33,33", "Estimate", "Charged less by | R$ 0,01"),
    ("33,34", "Exact match", "Difference | R$ 0,00"),
  )
  tab = after_listing("12/12/2026 MP*LOJA 01/03 {amount}", [
    ("Livro", "60,00"), ("Caneca", "40,00"),
  ])
  expect heading(tab) == "Installment 1 of 3 for 2 orders" and stamp(tab) == grade
  expect tab.texts(css(".sum .total dd")) == ["R$ 33,34"] and sum(tab).last() == difference
  expect tab.is_visible("A lead") and not can_contest(tab)
}

test "an unmarked line is tried as a cart's installment, if she gave the orders one count" {
  (answer, next) = each(
    ("3 installments", "One of 3 installments for 2 orders"),
    ("Not sure", "Does anyone else use this card?"),
  )
  tab = after_listing(
    "12/12/2026 MP*LOJA 50,00",
    [("Livro", "90,00"), ("Caneca", "60,00")],
    installments: answer,
  )
  expect heading(tab) == next
  expect answer == "Not sure" or (stamp(tab) == "Exact match" and tab.is_visible("A lead"))
}

test "a name with a dot is offered for its own line, and its installment can be contested" {
  tab = after_listing(
    "12/12/2026 BOOKING.COM 02/06 135,00",
    [("Booking.com", "600,00")],
    installments: "6 installments",
  )
  expect heading(tab) == "Installment 2 of 6 for “Booking.com”" and stamp(tab) == "Estimate"
  contest(tab)
  expect letter_says(tab, "o estorno de R$ 35,00")
  expect letter_says(tab, "a correção das demais parcelas") and not letter_says(tab, "cancel")
}

test "a no to one group of orders leaves the other on offer" {
  set_time_limit(120s)
  tab = after_listing("12/12/2026 MP*LOJA 100,00", [
    ("Livro", "40,00"), ("Caneca", "60,00"), ("Fone", "30,00"), ("Capa", "70,00"),
  ])
  expect sum(tab)[..3] == ["Fone | R$ 30,00", "Capa | R$ 70,00", "Comes to | R$ 100,00"]
  expect stamp(tab) == "Exact match" and tab.is_visible("A lead, with 1 more to come")
  tab.click("No, that's not it")
  expect sum(tab)[..3] == ["Livro | R$ 40,00", "Caneca | R$ 60,00", "Comes to | R$ 100,00"]
  expect stamp(tab) == "Exact match" and tab.is_visible("A lead")
  tab.click("No, that's not it")
  expect heading(tab) == "Does anyone else use this card?"
}

test "an unmarked line above its plan is numbered by the purchase's date, and can't be contested" {
  (bought, title) = each(("2026-08-12", "Installment 5 of 10"), ("", "One of 10 installments"))
  tab = looking_into("12/12/2026 MAGALU 120,00")
  add_purchase(tab, "Geladeira Magalu", "1.000,00", date: bought, installments: "10 installments")
  tab.click("That's all I remember")
  expect heading(tab) == "{title} for “Geladeira Magalu”" and stamp(tab) == "Estimate"
  expect sum(tab).last() == "Charged more by | R$ 20,00" and not can_contest(tab)
}
