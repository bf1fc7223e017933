import test_tabs { BrowserTab, css, open_tab }
import ../steps {
  add_purchase, after_listing, contest, deny_everything, heading, letter_after, letter_says,
  look_into, looking_into, statuses, stored_text, tab_with, tick, totals,
}

with test_tabs

const amount = "Amount in reais"
const at_the_letter = "Nothing you remember explains it."
const tipped_line = "10/12/2026 BAR DO ZE 110,00"
const dinner = ("Jantar", "100,00")
const fridge = ("Geladeira Magalu", "1.000,00")

fn correct(tab: BrowserTab, field: Str, text: Str) {
  tab.click("Correct this line")
  tab.type(field, text)
  tab.click("Save")
}

fn fields(tab: BrowserTab) -> List<Text> {
  ["Date", "Description", amount].map(field => tab.value(field))
}

fn slip(tab: BrowserTab) -> List<Text> { tab.texts(css(".slip p")) }

test "a misread amount is corrected at the letter, which keeps her answers and outlasts a reload" {
  set_time_limit(120s)
  tab = looking_into("12/12/2026 STEAMGAMES 286,00 50,00")
  deny_everything(tab)
  tab.click("Correct this line")
  expect fields(tab) == ["2026-12-12", "STEAMGAMES 286,00", "50,00"]
  tab.type("Description", "STEAMGAMES USD 50,00")
  tab.type(amount, "286,00")
  tab.click("Save")
  for _ in 0..2 {
    expect heading(tab) == at_the_letter and slip(tab) == ["STEAMGAMES USD 50,00", "R$ 286,00"]
    expect letter_says(tab, "o estorno de R$ 286,00") and letter_says(tab, "Ninguém mais usa")
    tab.reload()
  }

  tab.click("The name")
  expect tab.has_text(css(".clues"), "probably US$ 50,00")
}

test "an exact match stays one when its line's date is corrected" {
  set_time_limit(120s)
  tab = tab_with("12/01/2026 MAGALU 14/24 100,00\n01/12/2025 OUTRA 7,77")
  look_into(tab, "MAGALU 14/24")
  add_purchase(tab, "Geladeira", "2.400,00")
  for step in ["Take a look", "Yes, that's it"] { tab.click(step) }
  correct(tab, "Date", "2025-11-12")
  expect heading(tab) == "Mystery solved."
  tab.click("Back to my statement")
  expect tab.texts(css("tbody td"))[1..4] == ["12 Nov 2025", "R$ 100,00", "Explained exactly"]
  expect tab.texts(css(".charge-story")) == ["Installment 14 of 24 for “Geladeira”"]
  look_into(tab, "OUTRA")
  expect tab.is_visible("Already accounts for MAGALU 14/24")
}

test "a mark that's added makes the letter ask to cancel the other installments" {
  set_time_limit(120s)
  request = "o cancelamento ou estorno das demais parcelas"
  tab = looking_into("11/12/2026 MP*CELULARES 350,00")
  deny_everything(tab)
  expect not letter_says(tab, request)
  correct(tab, "Description", "MP*CELULARES 01/10")
  expect letter_says(tab, "o estorno de R$ 350,00") and letter_says(tab, request)
}

test "a tip that she ruled out isn't offered again" {
  set_time_limit(120s)
  tab = after_listing(tipped_line, [dinner])
  for step in ["No, that's not it", "Nobody else uses it", "It isn't a trial of mine"] {
    tab.click(step)
  }

  for (field, text) in [("Description", "BAR DO ZECA"), (amount, "115,00")] {
    correct(tab, field, text)
    expect heading(tab) == at_the_letter and letter_says(tab, "Descrição: BAR DO ZECA")
    expect tab.texts(css(".checks dd"))[3] == "you said no"
  }

  tab.click("Look again")
  expect tab.has_text(css(".sum"), "A tip of 15%")
}

test "a contested tip keeps its agreed price, and asks back the new difference" {
  set_time_limit(120s)
  tab = after_listing(tipped_line, [dinner])
  contest(tab)
  expect letter_says(tab, "o estorno de R$ 10,00")
  correct(tab, amount, "115,00")
  expect letter_says(tab, "combinado foi de R$ 100,00")
    and letter_says(tab, "o estorno de R$ 15,00")
  tab.click("Back to my statement")
  expect totals(tab) == ["R$ 100,00", "R$ 15,00", "R$ 0,00"]
}

test "she's told when a correction leaves no overcharge, and is asked about the exact match" {
  set_time_limit(120s)
  tab = after_listing(tipped_line, [dinner])
  contest(tab)
  correct(tab, amount, "100,00")
  expect tab.is_visible("The corrected line shows no overcharge to ask back, so it's open again.")
  expect tab.texts(css(".stamp")) == ["Exact match"] and tab.is_visible("Yes, that's it")
}

test "a confirmed lead's sum and grade follow the corrected amount" {
  set_time_limit(120s)
  tab = after_listing(tipped_line, [dinner])
  tab.click("Yes, that's it")
  correct(tab, amount, "115,00")
  expect heading(tab) == "That's probably it."
  expect tab.texts(css(".sum dd"))
    == ["R$ 100,00", "≈ R$ 15,00", "R$ 115,00", "R$ 115,00", "R$ 0,00"]
  correct(tab, amount, "100,00")
  expect heading(tab) == "Mystery solved."
  correct(tab, amount, "90,00")
  expect tab.texts(css(".difference > *")) == ["Charged less by", "R$ 10,00"]
  tab.click("Back to my statement")
  expect statuses(tab) == ["Explained, estimate"] and totals(tab)[0] == "R$ 90,00"
}

test "the joint letter's order and its day follow a corrected date" {
  set_time_limit(120s)
  warning = "The joint letter has this line too. Send only one of the two letters."
  tab = tab_with("12/12/2026 POSTO AVENIDA 199,90\n10/12/2026 PAG*ADEGA24H 189,00")
  for step in ["My card is missing", "I've blocked it"] { tab.click(step) }
  tab.type("Day you last had the card (optional)", "2026-12-10")
  tab.click("Save this day")
  tick(tab, [1, 2])
  for step in ["Look into them together", "Keep looking"] { tab.click(step) }
  deny_everything(tab)

  for (number, date, lines) in [
    (2, "2026-12-09", "ao lançamento 2"),
    (1, "2026-12-10", "aos lançamentos 1 e 2"),
  ] {
    tab.click("Open line {number}")
    correct(tab, "Date", date)
    expect tab.is_visible(warning)
    for step in ["Back to my statement", "Read the joint letter"] { tab.click(step) }
    expect letter_after(tab, "Descrição: ") == ["POSTO AVENIDA", "PAG*ADEGA24H"]
    expect letter_says(tab, "Quanto {lines}: Estive com o meu cartão")
    expect letter_says(tab, "o estorno de R$ 388,90")
  }

  for step in ["Open line 2", "I recognize it after all", "Back to my statement", "POSTO AVENIDA"] {
    tab.click(step)
  }

  expect letter_says(tab, "Data: 10/12/2026") and not tab.is_visible(warning)
}

test "she keeps her place among several lines" {
  set_time_limit(120s)
  tab = tab_with("10/12/2026 BAR DO ZE 110,00\n12/12/2026 TRX 7,77")
  tick(tab, [1, 2])
  for step in ["Look into them together", "Yes, I have it", "Keep looking"] { tab.click(step) }
  add_purchase(tab, "Jantar", "100,00")
  tab.click("That's all I remember")
  correct(tab, amount, "115,00")
  expect tab.is_visible("1 of the 2 that you ticked") and tab.has_text(css(".sum"), "A tip of 15%")
  tab.click("No, that's not it")
  expect tab.texts(css(".slips .figure")) == ["R$ 115,00", "R$ 7,77"]
  for step in ["Nobody else uses it", "It isn't a trial of mine"] { tab.click(step) }
  expect letter_says(tab, "o estorno de R$ 122,77")
}

test "what's refused says why, and neither Cancel nor saving it unchanged changes anything" {
  set_time_limit(120s)
  tab = looking_into("12/12/2026 LOJA 1.050,00")
  deny_everything(tab)
  saved = stored_text(tab)
  bad_amount = "Write the amount in reais, above zero, such as 189,99."
  for (field, text, reason) in [
    (amount, "0,00", bad_amount),
    (amount, "-5,00", bad_amount),
    (amount, "abc", bad_amount),
    ("Description", "  ", "Give the line's description, as your statement has it."),
    ("Date", "", "Give the line's date."),
  ] {
    correct(tab, field, text)
    expect tab.texts(css("dialog .alert")) == [reason]
    tab.click("Cancel")
    expect slip(tab) == ["LOJA", "R$ 1.050,00"] and stored_text(tab) == saved
  }

  tab.click("Correct this line")
  expect fields(tab) == ["2026-12-12", "LOJA", "1.050,00"]
  tab.click("Save")
  expect not tab.is_visible("Save") and stored_text(tab) == saved
}

test "a form that's open in one tab can't undo another tab's correction" {
  set_time_limit(120s)
  first = looking_into("12/12/2026 LOJA 50,00")
  deny_everything(first)
  second = open_tab("/")
  first.click("Correct this line")
  correct(second, amount, "60,00")
  first.click("Save")
  expect first.is_visible("This wasn't saved, because the line has changed in another tab.")
  first.click("Cancel")
  expect slip(first) == ["LOJA", "R$ 60,00"] and slip(second) == slip(first)
}

test "it isn't offered in the example" {
  tab = open_tab("/")
  for step in ["Try an example", "EBN*XSOLLA"] { tab.click(step) }
  expect slip(tab) == ["EBN*XSOLLA", "R$ 34,90"] and not tab.is_visible("Correct this line")
}

test "an installment above the whole price asks back all its excess, corrected or pasted" {
  set_time_limit(120s)
  is_corrected = each(true, false)
  pasted = if is_corrected { "120,00" } else { "1.200,00" }
  tab = after_listing("12/12/2026 MAGALU 03/10 {pasted}", [fridge], installments: "10 installments")
  contest(tab)
  if is_corrected { correct(tab, amount, "1.200,00") }
  for words in [
    "o estorno de R$ 1.100,00",
    "R$ 100,00 nesta parcela",
    "a correção das demais parcelas",
  ] {
    expect letter_says(tab, words)
  }

  tab.click("Back to my statement")
  expect totals(tab) == ["R$ 100,00", "R$ 1.100,00", "R$ 0,00"]
}

test "an installment that's corrected to just the whole price is reopened" {
  set_time_limit(120s)
  tab = after_listing("12/12/2026 MAGALU 03/10 120,00", [fridge], installments: "10 installments")
  contest(tab)
  correct(tab, amount, "1.000,00")
  expect tab.is_visible("The corrected line shows no overcharge to ask back, so it's open again.")
}

test "a mark that may be a date doesn't divide a price that she gave no count for" {
  set_time_limit(120s)
  tab = after_listing("12/12/2026 LOJA 110,00", [("Fone", "100,00")])
  contest(tab)
  correct(tab, "Description", "LOJA 12/12")
  expect letter_says(tab, "o estorno de R$ 10,00") and not letter_says(tab, "demais parcelas")
}

test "with no count from her, a line is only an installment while it's below the whole price" {
  set_time_limit(120s)
  tab = after_listing("12/12/2026 MAGALU 03/10 120,00", [fridge])
  contest(tab)
  correct(tab, amount, "1.200,00")
  expect letter_says(tab, "o estorno de R$ 200,00") and not letter_says(tab, "parcela")
  correct(tab, amount, "120,00")
  expect letter_says(tab, "o estorno de R$ 20,00")
  expect letter_says(tab, "a correção das demais parcelas")
}

test "a confirmed cart's installment, and those still to come, follow a corrected date" {
  set_time_limit(120s)
  tab = looking_into("12/12/2026 MP*LOJA 50,00")
  for (what, price) in [("Livro", "90,00"), ("Caneca", "60,00")] {
    add_purchase(tab, what, price, date: "2026-11-12", installments: "3 installments")
  }

  tab.click("That's all I remember")
  expect heading(tab) == "Installment 2 of 3 for 2 orders"
  expect tab.texts(css(".stamp")) == ["Exact match"]
  tab.click("Yes, that's it")
  expect tab.texts(css(".next-up")) == ["Expect 1 more installment of about R$ 50,00."]

  correct(tab, "Date", "2027-01-12")
  expect tab.is_visible("Installment 3 of 3 for 2 orders")
  expect tab.texts(css(".stamp")) == ["Exact match"] and tab.count(css(".next-up")) == 0
}

test "a confirmed purchase that the line doesn't name is at another price once that's corrected" {
  set_time_limit(120s)
  tab = after_listing("12/12/2026 LOJA 100,00", [("Livro", "100,00")])
  tab.click("Yes, that's it")
  correct(tab, amount, "150,00")
  expect tab.is_visible("“Livro”, at another price") and tab.texts(css(".stamp")) == ["Estimate"]
  expect tab.texts(css(".difference > *")) == ["Charged more by", "R$ 50,00"]
  expect tab.texts(css(".notes li")) == ["The amounts don't agree."]
}
