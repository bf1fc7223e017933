import ./helpers { day, line, problem_with, today }

test "one charge is read from each bank's way of printing it" {
  lines = [
    "12/12 LOJA DO BETO 1.189,99",
    "12 DEZ   LOJA DO BETO\tR$\u{a0}1.189,99",
    "12/dez LOJA DO BETO R$1.189,99",
    "12 de dezembro de 2026 LOJA DO BETO 1189,99",
    "12 Dec 2026 | LOJA DO BETO | 1,189.99",
    "12/12/26 - LOJA DO BETO - R$ 1.189,99",
    "12.12.2026;LOJA DO BETO;1189,99",
    "2026-12-12,LOJA DO BETO,1189.99",
    `"12/12/2026","LOJA DO BETO","1.189,99"`,
  ]
  for text in lines {
    expect line(text) == Charge { date: day("2026-12-12"), name: "LOJA DO BETO", amount: 118_999 }
  }
}

test "a date with no year is the last one that has come round" {
  expect line("05/01 A 1,00").date == day("2027-01-05")
  expect line("11/01 A 1,00").date == day("2027-01-11")
  expect line("20/01 A 1,00").date == day("2026-01-20")
  expect line("29/02 A 1,00").date == day("2024-02-29")
  expect read("02/01 A 1,00", day("2026-12-31")).charges[0].date == day("2027-01-02")
}

test "an installment's mark is found" {
  for name in ["LOJA 03/10", "LOJA03/10", "Loja (3/10)", "Loja - Parcela 3 de 10", "LOJA 3/10 SP"] {
    expect line("12/12 {name} 50,00").slot == Slot { number: 3, count: 10 }
  }

  for name in ["LOJA 24/7", "11/12 LOJA", "LOJA S/A", "LOJA 01/01", "LOJA 00/10", "RUA 3 DE 10"] {
    expect line("10/12 {name} 50,00").slot is none
  }
}

test "a foreign price is kept apart from the amount in reais" {
  for text in ["12/12 PADDLE USD 19,99 R$ 118,40", "12/12 PADDLE US$19.99 118,40"] {
    expect line(text).amount == 11_840
    expect line(text).foreign_price == ForeignPrice { currency: :usd, amount: 1999 }
  }
}

test "a line that can't be read says why" {
  expect problem_with("Data Descrição Valor") == :no_date
  expect problem_with("31/02 LOJA 5,00") == :no_date
  expect problem_with("12/12 R$ 5,00") == :no_name
  for text in [
    "12/12",
    "12/12 POSTO 24",
    "12/12 SHOP USD 19,99",
    "12/12 SHOP $19.99",
    "12/12,LOJA,189,99",
  ] {
    expect problem_with(text) == :no_amount
  }
}

test "a shop isn't taken for a month, or a foreign price for reais" {
  expect problem_with("10 OUTBACK STEAKHOUSE 150,00") == :no_date
  expect problem_with("12/12 HOTEL SANTIAGO CLP 15.000") == :no_amount
  expect problem_with("12/12 SHOP usd 19,99") == :no_amount
}

fn doubts_about(text: Str) -> List<Doubt> {
  read(text, today()).doubted.map(doubted => doubted.doubt)
}

test "a month is its name or the start of that, and not any word that begins alike" {
  portuguese =
    "janeiro fevereiro março abril maio junho julho agosto setembro outubro novembro dezembro"
  for at, name in portuguese.words().list() {
    for whole in [name, time.month_names[at]] {
      short = whole.first_bytes(3)
      for word in [Text(whole), short.upper_ascii(), "{short}."] {
        expect line("5 {word} LOJA 1,00").date.month == at + 1
      }

      for word in ["{short}x", "{whole}s"] { expect problem_with("5 {word} LOJA 1,00") == :no_date }
    }
  }
}

test "a line with two amounts is doubted, unless the first is marked as foreign" (
  first: Cents,
  last: Cents,
) {
  (one, other) = (money.digits(first), money.digits(last))
  for middle in [one, "R$ {one}", "{one} 13/12 BAR", "R$ 1"] {
    expect read("12/12 LOJA {middle} {other}", today()).doubted.map(it => (it.amount, it.doubt))
      == [(last, Doubt.other_amount)]
  }

  for middle in ["", "R$", "USD {one}", "US$ {one} R$", "03/10", "24"] {
    expect doubts_about("12/12 LOJA {middle} {other}").is_empty()
  }
}

test "a dash before the amount is doubted, unless one parts the date from the name too" (
  amount: Cents,
) {
  for figure in [money.digits(amount), money.reais(amount)] {
    for dash in ["-", "–"] {
      expect doubts_about("12/12 LOJA {dash} {figure}") == [:lone_dash]
      expect doubts_about("12/12 {dash} LOJA {dash} {figure}").is_empty()
      expect doubts_about("12/12 LOJA {dash} CENTRO {figure}").is_empty()
    }
  }
}

test "every line that isn't blank is either a charge or skipped" {
  reading = read("Fatura\r\n\r\n12/12 A 1,00\n   \n13/12 B 2,00\n", today())
  expect reading.charges.map(charge => charge.amount) == [100, 200]
  expect reading.skipped == [Skipped { line: "Fatura", problem: :no_date }]
}

test "any date and amount read back" (date: Date, amount: Cents) {
  text = "{dates.numeric(date)} PAG*Zé {money.reais(amount)}"
  expect line(text) == Charge { date, name: "PAG*Zé", amount }
}

test "no text makes the reader panic" (front: Text, middle: Text, back: Text) {
  _ = read("{front}\n12/12 {middle} 5,00\n12/12,{back}\n12 {front} {back}", today())
}

test "any installment's mark reads back" (slot: Slot) {
  (number, count) = (slot.number, slot.count)
  for mark in [
    "{number}/{count}",
    "{number.zero_pad(2)}/{count.zero_pad(2)}",
    "Parcela {number} de {count}",
  ] {
    expect line("12/12 LOJA {mark} 50,00").slot == slot
  }
}

test "a charge with one more column or a hyphen is still a charge, with any warning" {
  for (rest, doubt) in [
    ("14:32 LOJA", none),
    ("POSTO BR-101", none),
    ("STEAM 286,00", some(Doubt.other_amount)),
    ("LOJA -", some(Doubt.lone_dash)),
  ] {
    text = "12/12/2026 {rest} 50,00"
    expect line(text).amount == 5000 and doubts_about(text).first() == doubt
  }
}
