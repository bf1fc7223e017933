import test_tabs { css }
import ../steps {
  add_purchase, after_listing, contest, deny_everything, heading, letter_says, look_into,
  looking_into, statuses, stored_text, tab_with, totals,
}

with test_tabs

test "an unexplained charge ends in a letter that can be signed, copied and read in English" {
  tab = looking_into("12/12/2026 TRX 347,15")
  deny_everything(tab)
  expect heading(tab) == "Nothing you remember explains it."
  expect tab.count(css(".loose-ends li")) == 0
  tab.type("Your name", "Ana Lima")
  tab.type("Your bank", "Banco Azul")
  tab.type("Card's last 4 digits", "5162 0000 1111 4321")
  tab.click("Copy the letter")
  copied = tab.copied() else ""
  expect copied.starts_with(
    "Para: Banco Azul\nAssunto: contestação de cobrança no cartão final 4321\n"
  )
  expect copied.contains("Descrição: TRX\nData: 12/12/2026\nValor cobrado: R$ 347,15\n")
  expect copied.contains(
    "O cartão está comigo. Ninguém mais usa o cartão. A cobrança não corresponde"
  )
  expect copied.ends_with("Ana Lima")
  for private in ["Ana Lima", "Banco Azul", "4321"] {
    expect not stored_text(tab).contains(private)
  }

  tab.click("Download")
  expect tab.downloads().map(file => file.name) == ["contestacao-2026-12-12.txt"]
  expect tab.downloads()[0].text() == copied
  tab.click("English")
  expect letter_says(tab, "a refund of R$ 347,15")
  tab.click("Back to my statement")
  expect statuses(tab) == ["Dispute drafted"]
  expect totals(tab) == ["R$ 0,00", "R$ 347,15", "R$ 0,00"]
}

test "the letter leaves out what she wasn't sure of, until she goes back and answers" {
  tab = looking_into("12/12/2026 TRX 347,15")
  for answer in ["That's all I remember", "I haven't asked yet", "I'm not sure"] {
    tab.click(answer)
  }

  expect tab.count(css(".loose-ends li")) == 2
  expect not letter_says(tab, "Consultei") and not letter_says(tab, "teste grátis")

  for answer in ["Answer that now", "I asked, and it isn't theirs", "It isn't a trial of mine"] {
    tab.click(answer)
  }

  expect letter_says(tab, "Consultei") and letter_says(tab, "teste grátis")
}

test "a card that goes missing changes the letter" {
  tab = looking_into("12/12/2026 TRX 347,15")
  deny_everything(tab)
  tab.click("My card is missing")
  tab.click("I can't block it yet")
  expect letter_says(tab, "o bloqueio imediato") and not letter_says(tab, "O cartão está comigo")
  tab.click("My card is missing")
  tab.click("I've blocked it")
  expect letter_says(tab, "Já fiz o bloqueio") and not letter_says(tab, "o bloqueio imediato")
}

test "a tip that wasn't agreed to is disputed without the meal" {
  tab = after_listing("12/12/2026 TRX 94,60", [("Dinner", "86")])
  contest(tab)
  expect letter_says(tab, "Valor contestado: R$ 8,60")
  expect tab.texts(css(".disputed .lede strong")) == ["R$ 8,60"]
  tab.click("Back to my statement")
  expect totals(tab) == ["R$ 86,00", "R$ 8,60", "R$ 0,00"]
}

test "a trial that was canceled in time can be disputed, and so can its next bill" {
  set_time_limit(120s)
  tab = tab_with("12/11/2026 UM 44,90\n12/12/2026 DOIS 44,90")
  for name in ["UM", "DOIS"] {
    look_into(tab, name)
    tab.click("That's all I remember")
    tab.click("Nobody else uses it")
    tab.click("Add a trial or subscription")
    tab.type("Which service?", "Filmes")
    tab.type("Price after the trial", "44,90")
    tab.click("Save")
    if name == "DOIS" {
      tab.click("It really was paid a second time")
      tab.click("Save")
    }

    tab.click("I'm not sure")
    tab.click("It's mine, but I canceled in time")
    expect letter_says(tab, "Descrição: {name}")
    expect letter_says(tab, "assinatura “Filmes”, que cancelei")
  }
}

test "one purchase that's billed twice explains one line, and the other is disputed" {
  tab = tab_with("12/12/2026 LOJA 50,00\n12/12/2026 LOJA 50,00")
  tab.click(css("tbody tr:has(.charge-name):not(tr:has(.charge-name) ~ tr) .charge-name"))
  tab.click("Yes, I have it")
  tab.click("Keep looking")
  add_purchase(tab, "Hat", "50")
  for step in ["That's all I remember", "Yes, that's it", "Back to my statement"] {
    tab.click(step)
  }

  tab.click(css("tbody tr:not(:has(.success)) .charge-name"))
  tab.click("Keep looking")
  deny_everything(tab)
  expect heading(tab) == "It looks as if you were charged twice."
  tab.click("Back to my statement")
  expect totals(tab) == ["R$ 50,00", "R$ 50,00", "R$ 0,00"]

  tab.click(css("tbody tr:not(:has(.success)) .charge-name"))
  tab.click("It was a separate one")
  expect heading(tab) == "You recognized this charge."
}

test "a lead that was ruled out can be looked at again" {
  tab = looking_into("12/12/2026 TRX 50,00")
  add_purchase(tab, "Hat", "50")
  for answer in [
    "That's all I remember",
    "No, that's not it",
    "Nobody else uses it",
    "I'm not sure",
  ] {
    tab.click(answer)
  }

  tab.click("Look again")
  expect heading(tab) == "“Hat”, under this name"
}

test "each of two letters has its own charge, and what she said about that one" {
  set_time_limit(120s)
  tab = tab_with("12/12/2026 UM 50,00\n13/12/2026 DOIS 70,00")
  look_into(tab, "UM")
  deny_everything(tab)
  look_into(tab, "DOIS")
  for answer in ["That's all I remember", "I asked, and it isn't theirs", "I'm not sure"] {
    tab.click(answer)
  }

  expect letter_says(tab, "Descrição: DOIS") and letter_says(tab, "o estorno de R$ 70,00")
  expect letter_says(tab, "Consultei") and not letter_says(tab, "Ninguém mais")
  expect not letter_says(tab, "teste grátis")

  tab.click("Back to my statement")
  tab.click("UM")
  expect letter_says(tab, "Descrição: UM") and letter_says(tab, "o estorno de R$ 50,00")
  expect letter_says(tab, "Ninguém mais") and not letter_says(tab, "Consultei")
  expect letter_says(tab, "teste grátis")
}

test "once she names another cardholder, an earlier letter stops saying that there's none" {
  set_time_limit(120s)
  tab = tab_with("12/12/2026 UM 50,00\n13/12/2026 DOIS 70,00")
  look_into(tab, "UM")
  deny_everything(tab)
  expect letter_says(tab, "Ninguém mais")

  look_into(tab, "DOIS")
  tab.click("That's all I remember")
  tab.click("Add something they bought")
  tab.type("Who bought it?", "Pedro")
  tab.type("What was it?", "Game")
  tab.type("Whole price", "70")
  tab.click("Save")
  tab.click("All charges")
  tab.click("UM")
  expect not letter_says(tab, "Ninguém mais") and not letter_says(tab, "Consultei")

  for answer in ["Answer that now", "I asked, and it isn't theirs", "I'm not sure"] {
    tab.click(answer)
  }

  expect letter_says(tab, "Consultei")
}

test "a second line's lead is ruled out, restored, contested and reopened, and the first is untouched" {
  set_time_limit(120s)
  tab = tab_with("12/12/2026 UM 7,77\n13/12/2026 PAG*PADARIA 80,00")
  look_into(tab, "PAG*PADARIA")
  add_purchase(tab, "Padaria", "50")
  lead = "“Padaria”, at another price"
  for (answer, next) in [
    ("Take a look", lead),
    ("No, that's not it", "What do you remember buying?"),
    ("That's all I remember", "Does anyone else use this card?"),
    ("I haven't asked yet", "Have you started any free trials?"),
    ("I'm not sure", "Nothing you remember explains it."),
    ("Go back to trials", "Have you started any free trials?"),
    ("It isn't a trial of mine", "Nothing you remember explains it."),
    ("Look again", lead),
    ("It's mine, but I was overcharged", "You were charged more than you agreed to."),
    ("Reopen this charge", lead),
    ("It's mine, but I was overcharged", "You were charged more than you agreed to."),
  ] {
    tab.click(answer)
    expect heading(tab) == next
  }

  expect letter_says(tab, "o estorno de R$ 30,00") and letter_says(tab, "foi de R$ 50,00")
  tab.click("Back to my statement")
  expect statuses(tab) == ["Not looked into", "Dispute drafted"]
  expect totals(tab) == ["R$ 50,00", "R$ 30,00", "R$ 7,77"]
}

test "an overcharged installment's letter asks back only this line's excess, in both languages" {
  tab = after_listing("12/12/2026 CASAS BAHIA 03/12 197,35", [("TV, Casas Bahia", "2.000,00")])
  contest(tab)
  expect heading(tab) == "You were charged more than you agreed to."
  for words in [
    "Reconheço a compra",
    "foi de R$ 2.000,00",
    "R$ 166,66 nesta parcela",
    "o estorno de R$ 30,69",
    "a correção das demais parcelas",
  ] {
    expect letter_says(tab, words)
  }

  expect not letter_says(tab, "cancel")
  tab.click("English")
  for words in [
    "I recognize the purchase",
    "was R$ 2.000,00",
    "R$ 166,66 for this installment",
    "a refund of R$ 30,69",
    "installments to be corrected",
  ] {
    expect letter_says(tab, words)
  }

  expect not letter_says(tab, "cancel")
  tab.click("Back to my statement")
  expect totals(tab) == ["R$ 166,66", "R$ 30,69", "R$ 0,00"]
}

test "an overcharged first installment keeps its odd centavos" {
  tab = after_listing("12/12/2026 MAGALU 01/10 189,99", [("Geladeira Magalu", "1.850,05")])
  contest(tab)
  expect letter_says(tab, "R$ 185,05 nesta parcela") and letter_says(tab, "o estorno de R$ 4,94")
}
