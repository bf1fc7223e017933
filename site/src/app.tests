import json
import test_tabs { BrowserTab, css, open_tab }
import ./rules/helpers { charge_of }
import ./steps {
  add_purchase, heading, look_into, looking_into, statuses, stored_text, tab_with, totals,
}

with test_tabs

test "pasted lines are summed as they're typed, and those left out say why" {
  tab = open_tab("/")
  tab.type(
    "Lines from your statement",
    "Fatura\n12/12/2026 LOJA 1.000,05\n13/12/2026 LOJA -5,00\n14/12/2026 BAR 20,00",
  )
  expect tab.is_visible("Found 2 charges, R$ 1.020,05 in all.")
  expect tab.texts(css(".skipped li")) == [
    "Left out Fatura, which doesn't start with a date, such as 12/03 or 12 MAR.",
    "Left out 13/12/2026 LOJA -5,00, which is a payment or a refund, and not a charge.",
  ]

  tab.click("Read these lines")
  expect tab.texts(css("tbody td")) == [
    "LOJA", "12 Dec 2026", "R$ 1.000,05", "Not looked into",
    "BAR", "14 Dec 2026", "R$ 20,00", "Not looked into",
  ]
  expect totals(tab) == ["R$ 0,00", "R$ 0,00", "R$ 1.020,05"]
}

test "a line that could be read in two ways says how it was read" {
  tab = open_tab("/")
  tab.type(
    "Lines from your statement",
    "12/12 LOJA - 50,00\n13/12 PADDLE 118,40 19,99\n14/12 BAR 5,00",
  )
  expect tab.texts(css(".doubted li")) == [
    "Read 12/12 LOJA - 50,00 as a charge of R$ 50,00. If that dash is a minus, it's a refund, so take the line out.",
    "Read 13/12 PADDLE 118,40 19,99 as a charge of R$ 19,99. It has more than one amount, so check that it ends with the charge in reais.",
  ]
}

test "text with no charge in it stays where it was typed" {
  tab = tab_with("what is this")
  expect tab.is_visible("Paste at least one charge, with its date, name and amount.")
  expect tab.value("Lines from your statement") == "what is this"
}

test "lines that are pasted again aren't added twice" {
  tab = tab_with("12/12/2026 LOJA 10,00")
  tab.click("Add lines")
  tab.type("Lines from your statement", "12/12/2026 LOJA 10,00\n13/12/2026 BAR 5,00")
  tab.click("Read these lines")
  expect tab.is_visible("Added 1 line.")
  expect tab.texts(css(".charge-name")) == ["LOJA", "BAR"]
}

test "the statement lasts until it's erased" {
  tab = tab_with("12/12/2026 LOJA 10,00")
  tab.click("Erase everything")
  tab.click("Cancel")
  tab.reload()
  expect heading(tab) == "Which charge looks wrong?"

  tab.click("Add lines")
  tab.type("Lines from your statement", "13/12/2026 BAR 5,00")
  tab.click("Cancel")
  tab.click("Erase everything")
  tab.click("Erase")
  expect tab.value("Lines from your statement") == ""
  expect not (tab.stored(:local, "interview") else "").contains("LOJA")
}

test "a missing card leads straight to the advice, and nothing that was typed is lost" {
  tab = open_tab("/")
  tab.type("Lines from your statement", "12/12/2026 LOJA 10,00")
  tab.click("My card is missing")
  expect heading(tab) == "Block the card now."
  tab.click("It isn't missing after all")
  expect tab.value("Lines from your statement") == "12/12/2026 LOJA 10,00"
  expect tab.count(css(".notice")) == 0
}

test "the advice outlasts a reload, and a warning stays until the card is blocked" {
  tab = open_tab("/")
  tab.click("My card is missing")
  tab.reload()
  tab.click("I can't block it yet")
  expect tab.count(css(".notice.urgent")) == 1
  tab.click("How to block it")
  tab.click("I've blocked it")
  expect tab.texts(css(".notice"))
    == ["You've blocked the missing card. Now check each charge since you last had it."]
}

test "the example shows every disguise, and ends with one dispute" {
  set_time_limit(120s)
  tab = open_tab("/")
  tab.click("Try an example")
  for (name, title) in [
    ("PAG*JRSILVAELETRO 03/10", "Installment 3 of 10 for “Fridge”"),
    ("MP*3PRODUTOS", "3 orders, billed together"),
    ("ZP*MCOSTA ALIM", "“Birthday dinner”, plus a tip"),
    ("PADDLE.NET*PXL", "“Pixel Studio”, converted to reais"),
    ("EBN*XSOLLA", "“Game credits”, under this name"),
  ] {
    look_into(tab, name)
    tab.click("Take a look")
    expect heading(tab) == title
    tab.click("Yes, that's it")
  }

  look_into(tab, "TRX DIGITAL SERV SP")
  for answer in ["That's all I remember", "I asked, and it isn't theirs", "I'm not sure"] {
    tab.click(answer)
  }

  tab.click("Back to my statement")
  expect heading(tab) == "Every charge has an answer."
  (exact, estimate) = ("Explained exactly", "Explained, estimate")
  expect statuses(tab) == [exact, exact, estimate, estimate, exact, "Dispute drafted"]
  expect tab.texts(css(".charge-story"))[1] == "3 orders, billed together"
  expect totals(tab) == ["R$ 651,51", "R$ 947,15", "R$ 0,00"]

  tab.click("Use my own statement")
  expect tab.is_visible("Try an example")
}

fn fits_window(tab: BrowserTab) -> Bool { not tab.overflows_horizontally(css("html")) }

test "a phone shows each screen whole, with its heading in view" {
  set_time_limit(120s)
  tab = open_tab("/")
  tab.resize(360, 700)
  expect fits_window(tab)
  for step in [
    "Try an example",
    "PAG*JRSILVAELETRO 03/10",
    "Yes, I have it",
    "Keep looking",
    "That's all I remember",
    "No, that's not it",
    "I haven't asked yet",
    "I'm not sure",
    "Back to my statement",
    "My card is missing",
  ] {
    tab.click(step)
    expect fits_window(tab) and tab.is_focused(css("h1"))
    expect 0.0 <= tab.bounding_box(css("h1")).y < 600.0
  }
}

test "a phone shows each total on one line, and cuts nothing off" {
  set_time_limit(120s)
  (width, amount) = each((390, "12.439,76"), (320, "99.999.999,99"))
  tab = tab_with("12/12/2026 LOJA {amount}")
  tab.resize(width, 800)
  expect totals(tab) == ["R$ 0,00", "R$ 0,00", "R$ {amount}"]
  expect tab.bounding_box(css(".totals > :last-child dd")).height
    == tab.bounding_box(css(".totals > :first-child dd")).height
  expect fits_window(tab) and not tab.overflows_horizontally(css(".totals, .totals *"))
}

test "leaving the example doesn't drop the warning about a missing card" {
  tab = open_tab("/")
  for step in [
    "Try an example",
    "My card is missing",
    "I can't block it yet",
    "Use my own statement",
  ] {
    tab.click(step)
  }

  expect tab.is_visible("Try an example") and tab.count(css(".notice.urgent")) == 1
}

test "the lines that she has typed are still there after a look at the example" {
  tab = open_tab("/")
  tab.type("Lines from your statement", "12/12/2026 LOJA 10,00")
  tab.click("Try an example")
  tab.click("Use my own statement")
  expect tab.value("Lines from your statement") == "12/12/2026 LOJA 10,00"
}

test "her purchases outlast her last line, and the example isn't offered in their place" {
  set_time_limit(120s)
  tab = looking_into("12/12/2026 LOJA 10,00")
  add_purchase(tab, "Livro", "40,00")
  for step in ["Remove this line", "Remove"] { tab.click(step) }
  expect tab.is_visible("Read these lines") and not tab.is_visible("Try an example")

  tab.type("Lines from your statement", "12/12/2026 LOJA 40,00")
  tab.click("Read these lines")
  look_into(tab, "LOJA")
  expect tab.texts(css(".payments strong")) == ["Livro"]
  tab.click("Take a look")
  expect heading(tab) == "“Livro”, under this name" and tab.texts(css(".stamp")) == ["Exact match"]
}

test "a tab that's behind can't wipe her statement by entering or leaving the example" {
  set_time_limit(120s)
  var hers = Interview()
  _ = hers.add_charges([charge_of(1000)])

  tab = open_tab("/")
  is_leaving = each(false, true)
  if is_leaving { tab.click("Try an example") }
  tab.store(:local, "interview", json.encode(hers), is_heard: false)
  tab.click(if is_leaving { "Use my own statement" } else { "Try an example" })
  expect tab.texts(css(".charge-name")) == ["LOJA"]
}

test "the warning stays through a whole interview, and the letter never says that she has the card" {
  set_time_limit(120s)
  tab = open_tab("/")
  tab.click("My card is missing")
  tab.click("I can't block it yet")
  for step in [
    "Try an example", "EBN*XSOLLA", "Keep looking", "Forget Cookbook", "Undo", "Take a look",
    "Yes, that's it", "Reopen this charge", "No, that's not it", "All charges",
    "TRX DIGITAL SERV SP", "Keep looking", "That's all I remember", "I haven't asked yet",
    "I'm not sure", "Back to my statement", "TRX DIGITAL SERV SP",
  ] {
    tab.click(step)
    expect tab.count(css(".notice.urgent")) == 1
  }

  expect tab.has_text(css(".letter pre"), "foi perdido ou furtado")
  expect not tab.has_text(css(".letter pre"), "O cartão está comigo")
}

test "a tab that's still asking about the card can't undo another tab's report" {
  tab = tab_with("12/12/2026 LOJA 10,00")
  tab.click("LOJA")
  saved = tab.stored(:local, "interview") else ""
  tab.store(:local, "interview", saved.replace("unasked", "missing"), is_heard: false)
  tab.click("Yes, I have it")
  expect heading(tab) == "Block the card now."
}

test "two tabs can't spend one payment twice" {
  set_time_limit(120s)
  first = tab_with("12/12/2026 UM 50,00\n13/12/2026 DOIS 50,00")
  look_into(first, "UM")
  add_purchase(first, "Hat", "50")
  second = open_tab("/")
  first.click("Take a look")
  second.click("Yes, that's it")
  look_into(first, "DOIS")
  expect not first.is_visible("Take a look") and not second.is_visible("Take a look")
  expect second.is_visible("Already accounts for UM")
}

test "the interview still works when the browser won't save it" {
  set_time_limit(120s)
  tab = open_tab("/")
  tab.set_storage_full(true)
  tab.click("My card is missing")
  expect heading(tab) == "Block the card now."
  for step in [
    "It isn't missing after all",
    "Try an example",
    "EBN*XSOLLA",
    "Keep looking",
    "Take a look",
    "Yes, that's it",
  ] {
    tab.click(step)
  }

  expect heading(tab) == "Mystery solved."
}

test "a damaged save starts afresh" {
  tab = open_tab("/")
  tab.store(:local, "interview", `{"book": 5}`)
  tab.reload()
  expect tab.is_visible("Try an example")
}

test "erasing everything also erases what was set aside from an odd save" {
  set_time_limit(120s)
  for odd_start in [`{"book": 5, "was":`, `{"from_a_later_version": "LOJA", "book":`] {
    tab = tab_with("12/12/2026 LOJA 10,00")
    saved = tab.stored(:local, "interview") else ""
    tab.store(:local, "interview", saved.replace(`{"book":`, odd_start))
    tab.reload()
    tab.click("My card is missing")
    expect tab.stored_keys(:local).size > 1

    tab.click("Erase everything")
    tab.click("Erase")
    expect not stored_text(tab).contains("LOJA")
    tab.close()
  }
}

test "clicking at random never breaks the page" {
  set_time_limit(120s)
  tab = open_tab("/")
  tab.click("Try an example")
  look_into(tab, "MP*3PRODUTOS")
  tab.run_random_steps(80)
}
