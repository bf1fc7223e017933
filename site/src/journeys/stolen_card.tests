// A stolen card's run of charges, from the advice to the joint letter.
import json
import test_tabs { BrowserTab, css }
import ../rules/helpers { charge_of, day, today }
import ../rules/interview { Interview }
import ../steps {
  add_purchase, contest, deny_everything, letter_after, letter_says, look_into, looking_into,
  stored_text, tab_holding, tab_with, totals,
}

with test_tabs

const statement = """
  08/12/2026 PADARIA CENTRAL 18,50
  12/12/2026 POSTO AVENIDA 199,90
  10/12/2026 PAG*ADEGA24H 189,00
  10/12/2026 PAG*ADEGA24H 189,00
  11/12/2026 MP*CELULARES 01/10 350,00
  11/12/2026 CASAS BAHIA 03/12 197,35
  """

const day_field = "Day you last had the card (optional)"
const gives_the_day = "pela última vez em 10/12/2026"

fn give_day(tab: BrowserTab, date: Str) {
  tab.type(day_field, date)
  tab.click("Save this day")
}

// She has blocked her card, and has come to the joint letter for the lines since she last had it.
fn after_theft() -> BrowserTab {
  tab = tab_with(statement)
  expect not tab.is_visible(day_field)
  tab.click("My card is missing")
  expect not tab.is_visible(day_field)
  tab.click("I've blocked it")
  give_day(tab, "2026-12-10")
  tab.click("Tick the lines since 10 Dec 2026")
  expect tab.texts(css("tr:has(input:checked) .charge-name"))
    == ["POSTO AVENIDA", "PAG*ADEGA24H", "PAG*ADEGA24H", "MP*CELULARES 01/10"]
  tab.click("Look into them together")
  tab.click("Keep looking")
  deny_everything(tab)
  tab
}

fn to_joint_letter(tab: BrowserTab) {
  tab.click("Back to my statement")
  tab.click("Read the joint letter")
}

// The letter gives the day, the cardholders and the trials, each for just these lines.
fn has_all_said_of(tab: BrowserTab, lines: Str) -> Bool {
  letter_after(tab, "Quanto a") == [
    "os lançamentos {lines}: Estive com o meu cartão {gives_the_day}, e as cobranças são desse dia ou posteriores.",
    "os lançamentos {lines}: Ninguém mais usa o cartão.",
    "os lançamentos {lines}: As cobranças não correspondem a nenhum teste grátis ou assinatura que eu tenha contratado.",
  ]
}

fn contest_the_tv(tab: BrowserTab) {
  tab.click("Back to my statement")
  look_into(tab, "CASAS BAHIA 03/12")
  add_purchase(tab, "TV, Casas Bahia", "2.000,00")
  tab.click("That's all I remember")
  contest(tab)
  to_joint_letter(tab)
}

test "the lines since she last had the card end in one letter" {
  set_time_limit(120s)
  tab = after_theft()
  expect letter_after(tab, "Lançamento ") == ["1", "2", "3", "4"]
  expect letter_after(tab, "Descrição: ")
    == ["PAG*ADEGA24H", "PAG*ADEGA24H", "MP*CELULARES 01/10", "POSTO AVENIDA"]
  expect letter_after(tab, "Conferi as compras").size == 4
  expect letter_after(tab, "Um cartão desta conta ")
    == ["foi perdido ou furtado. Já fiz o bloqueio desse cartão."]
  expect has_all_said_of(tab, "1, 2, 3 e 4")
  expect letter_after(tab, "- ") == [
    "o estorno de R$ 927,90 e dos encargos sobre esse valor;",
    "o cancelamento ou estorno das demais parcelas do lançamento 3;",
    "a suspensão da cobrança durante a análise;",
    "o número de protocolo e uma resposta por escrito.",
  ]
  expect tab.is_visible("2 lines are still open, and aren't in this letter.")
  tab.click("English")
  expect letter_says(tab, "As for lines 1, 2, 3 and 4: I last had my card on 10 Dec 2026,")
  tab.click("Back to my statement")
  expect totals(tab) == ["R$ 0,00", "R$ 927,90", "R$ 215,85"]
}

test "a line that she contests later takes its place in the letter, without the others' answers" {
  set_time_limit(120s)
  tab = after_theft()
  contest_the_tv(tab)
  expect letter_after(tab, "Valor contestado: R$ ")
    == ["189,00", "189,00", "350,00", "30,69", "199,90"]
  expect letter_after(tab, "- ")[..3] == [
    "o estorno de R$ 958,59 e dos encargos sobre esse valor;",
    "o cancelamento ou estorno das demais parcelas do lançamento 3;",
    "a correção das demais parcelas do lançamento 4, conforme o preço combinado;",
  ]
  expect has_all_said_of(tab, "1, 2, 3 e 5")
  tab.click("Back to my statement")
  expect totals(tab) == ["R$ 166,66", "R$ 958,59", "R$ 18,50"]
}

test "a line from before that day isn't given it, and leaves the letter once she recognizes it" {
  set_time_limit(120s)
  tab = after_theft()
  contest_the_tv(tab)
  earlier = letter_after(tab, "")
  tab.click("Back to my statement")
  look_into(tab, "PADARIA CENTRAL")
  for step in ["That's all I remember", "I haven't asked yet", "I'm not sure"] { tab.click(step) }
  expect letter_says(tab, "foi perdido") and not letter_says(tab, gives_the_day)

  to_joint_letter(tab)
  expect letter_after(tab, "Descrição: ")[0] == "PADARIA CENTRAL"
  expect letter_says(tab, "estes 6 lançamentos") and letter_says(tab, "o estorno de R$ 977,09")
  expect has_all_said_of(tab, "2, 3, 4 e 6")
  expect tab.count(css(".loose-ends li")) == 2
  expect tab.count(css(".lines > li:first-child .loose-ends li")) == 2

  tab.click("Open line 6")
  expect letter_says(tab, "Descrição: POSTO AVENIDA") and letter_says(tab, gives_the_day)
  to_joint_letter(tab)
  tab.click("Open line 1")
  tab.click("I recognize it after all")
  to_joint_letter(tab)
  expect letter_after(tab, "") == earlier
}

test "the day can be changed or cleared, here or in another tab, but can't be tomorrow" {
  set_time_limit(120s)
  var interview = Interview()
  _ = interview.add_charges([charge_of(1000)])
  interview.report_card_missing(:own)
  interview.answer_advice(:own, :cannot_block_yet)
  tab = tab_holding(interview)

  // A test's clock starts on 1 March.
  give_day(tab, "2027-03-01")
  expect tab.is_focused("Tick the lines since 1 Mar 2027")
  tab.click("Tick the lines since 1 Mar 2027")
  expect tab.is_visible("There's no open line to tick from that day on.")
  give_day(tab, "2027-03-02")
  expect tab.is_visible("That day is after today, so it wasn't saved.")
  tab.reload()
  expect tab.value(day_field) == "2027-03-01"
  tab.click("Clear the day")
  expect tab.value(day_field) == "" and not tab.is_visible("Clear the day")

  expect interview.set_last_had_card(day("2026-12-10"), today())
  tab.store(:local, "interview", json.encode(interview))
  expect tab.value(day_field) == "2026-12-10"
}

const boletim_field = "Boletim de ocorrência number (optional)"

test "the boletim number is never saved, and goes with the day once the card is found" {
  set_time_limit(120s)
  tab = after_theft()
  tab.type(boletim_field, "12345/2026")
  expect letter_says(tab, "boletim de ocorrência nº 12345/2026.")
  tab.click("English")
  expect letter_says(tab, "has been filed, number 12345/2026.")
  expect not stored_text(tab).contains("12345") and stored_text(tab).contains("POSTO")
  tab.reload()
  expect tab.value(boletim_field) == "" and not letter_says(tab, "boletim")
  expect letter_says(tab, gives_the_day)

  tab.type(boletim_field, "12345/2026")
  tab.click("Open line 4")
  expect letter_says(tab, "12345/2026") and letter_says(tab, gives_the_day)
  tab.click("My card is missing")
  tab.click("It isn't missing after all")
  for step in ["Back to my statement", "Read the joint letter"] {
    expect not tab.is_visible(boletim_field) and not tab.is_visible(day_field)
    expect not tab.has_text(css("main"), "12345") and not tab.has_text(css("main"), gives_the_day)
    tab.click(step)
  }

  expect letter_says(tab, "O cartão está comigo") and not tab.is_visible(boletim_field)
  expect not letter_says(tab, "12345") and not letter_says(tab, gives_the_day)
  tab.click("My card is missing")
  tab.click("I've blocked it")
  expect not letter_says(tab, "12345") and not letter_says(tab, gives_the_day)
}

test "another cardholder's lost card takes a boletim number, but no day" {
  set_time_limit(120s)
  tab = looking_into("12/12/2026 LOJA 10,00")
  for step in [
    "That's all I remember",
    "Their card is missing",
    "I've blocked it",
    "I haven't asked yet",
    "I'm not sure",
  ] {
    tab.click(step)
  }

  tab.type(boletim_field, "77/2026")
  expect letter_says(tab, "nº 77/2026.")
  tab.click("Back to my statement")
  expect not tab.is_visible(day_field)
}
