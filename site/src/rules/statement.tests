import ./helpers { day, today }

fn only_charge(line: Str) -> Charge {
  [charge] = read(line, today()).charges else panic("{line} wasn't read as a charge")
  charge
}

fn problem_with(line: Str) -> Problem? { read(line, today()).skipped.first()?.problem }

test "one charge is read from each bank's way of printing it" {
  lines = [
    "12/12 LOJA DO BETO 1.189,99",
    "12 DEZ   LOJA DO BETO\tR$\u{a0}1.189,99",
    "12/dez LOJA DO BETO R$1.189,99",
    "12 de dezembro de 2026 LOJA DO BETO 1189,99",
    "12 Dec 2026 | LOJA DO BETO | 1,189.99",
    "12/12/26 - LOJA DO BETO - R$ 1.189,99",
    "12.12.2026;LOJA DO BETO;1189,99",
    "2026-12-12,LOJA DO BETO,1189.99",
    `"12/12/2026","LOJA DO BETO","1.189,99"`,
  ]
  for line in lines {
    expect only_charge(line)
      == Charge { date: day("2026-12-12"), name: "LOJA DO BETO", amount: 118_999 }
  }
}

test "a date with no year is the last one that has come round" {
  expect only_charge("05/01 A 1,00").date == day("2027-01-05")
  expect only_charge("11/01 A 1,00").date == day("2027-01-11")
  expect only_charge("20/01 A 1,00").date == day("2026-01-20")
  expect only_charge("29/02 A 1,00").date == day("2024-02-29")
  expect read("02/01 A 1,00", day("2026-12-31")).charges[0].date == day("2027-01-02")
}

test "an installment's mark is found" {
  for name in ["LOJA 03/10", "LOJA03/10", "Loja (3/10)", "Loja - Parcela 3 de 10", "LOJA 3/10 SP"] {
    expect only_charge("12/12 {name} 50,00").slot == Slot { number: 3, count: 10 }
  }

  for name in ["LOJA 24/7", "11/12 LOJA", "LOJA S/A", "LOJA 01/01", "LOJA 00/10", "RUA 3 DE 10"] {
    expect only_charge("10/12 {name} 50,00").slot is none
  }
}

test "a foreign price is kept apart from the amount in reais" {
  for line in ["12/12 PADDLE USD 19,99 R$ 118,40", "12/12 PADDLE US$19.99 118,40"] {
    expect only_charge(line).amount == 11_840
    expect only_charge(line).foreign_price == ForeignPrice { currency: :usd, amount: 1999 }
  }
}

test "payments and refunds aren't charges" {
  for rest in [
    "LOJA -50,00",
    "LOJA 50,00-",
    "LOJA −R$ 50,00",
    "LOJA R$ -50,00",
    "LOJA + R$ 50,00",
    "Estorno LOJA 50,00",
    "Pagamento recebido 50,00",
  ] {
    expect problem_with("12/12 {rest}") == :credit
  }
}

test "a minus in brackets, a plus, or a minus on a line with no name makes a refund too" {
  for rest in ["STEAM (-286,00) 50,00", "LOJA + 50,00", "-50,00"] {
    expect problem_with("12/12/2026 {rest}") == :credit
  }
}

test "a refund isn't read as a second charge from the same shop" {
  reading = read("12/12 LOJA R$ 50,00\n13/12 LOJA − R$ 50,00\n13/12 LOJA R$ - 50,00", today())
  expect reading.charges.size == 1
  expect reading.skipped.map(skipped => skipped.problem) == [:credit, :credit]
}

test "no amount with a minus is a charge, however that's typed or spaced" (amount: Cents) {
  figure = money.digits(amount)
  for minus in ["-", "–", "−"] {
    for signed in ["{minus}{figure}", "{figure}{minus}", "{minus}R$ {figure}"] {
      expect problem_with("12/12 LOJA {signed}") == :credit
    }
  }

  // A dash that stands alone may only part the name from the amount, but these can't.
  for gap in ["", " ", "\u{a0}", " \t"] {
    for front in ["R$ -", "R$-", "R$ –", "R$ −", "−", "−{gap}R$"] {
      expect problem_with("12/12 LOJA {front}{gap}{figure}") == :credit
    }
  }
}

test "a dash in an empty column of dollars isn't a minus" {
  expect only_charge("12/12 LOJA US$ - R$ 50,00").amount == 5000
}

test "a line that can't be read says why" {
  expect problem_with("Data Descrição Valor") == :no_date
  expect problem_with("31/02 LOJA 5,00") == :no_date
  expect problem_with("12/12 R$ 5,00") == :no_name
  for line in [
    "12/12",
    "12/12 POSTO 24",
    "12/12 SHOP USD 19,99",
    "12/12 SHOP $19.99",
    "12/12,LOJA,189,99",
  ] {
    expect problem_with(line) == :no_amount
  }
}

test "a shop isn't taken for a month, or a foreign price for reais" {
  expect problem_with("10 OUTBACK STEAKHOUSE 150,00") == :no_date
  expect problem_with("12/12 HOTEL SANTIAGO CLP 15.000") == :no_amount
  expect problem_with("12/12 SHOP usd 19,99") == :no_amount
}

fn doubts_about(line: Str) -> List<Doubt> {
  read(line, today()).doubted.map(doubted => doubted.doubt)
}

test "a month is its name or the start of that, and not any word that begins alike" {
  portuguese =
    "janeiro fevereiro março abril maio junho julho agosto setembro outubro novembro dezembro"
  for at, name in portuguese.words().list() {
    for whole in [name, time.month_names[at]] {
      short = whole.first_bytes(3)
      for word in [Text(whole), short.upper_ascii(), "{short}."] {
        expect only_charge("5 {word} LOJA 1,00").date.month == at + 1
      }

      for word in ["{short}x", "{whole}s"] { expect problem_with("5 {word} LOJA 1,00") == :no_date }
    }
  }
}

test "a line with two amounts is doubted, unless the first is marked as foreign" (
  first: Cents,
  last: Cents,
) {
  (one, other) = (money.digits(first), money.digits(last))
  for middle in [one, "R$ {one}", "{one} 13/12 BAR", "R$ 1"] {
    expect read("12/12 LOJA {middle} {other}", today()).doubted.map(it => (it.amount, it.doubt))
      == [(last, Doubt.other_amount)]
  }

  for middle in ["", "R$", "USD {one}", "US$ {one} R$", "03/10", "24"] {
    expect doubts_about("12/12 LOJA {middle} {other}").is_empty()
  }
}

test "a dash before the amount is doubted, unless one parts the date from the name too" (
  amount: Cents,
) {
  for figure in [money.digits(amount), money.reais(amount)] {
    for dash in ["-", "–"] {
      expect doubts_about("12/12 LOJA {dash} {figure}") == [:lone_dash]
      expect doubts_about("12/12 {dash} LOJA {dash} {figure}").is_empty()
      expect doubts_about("12/12 LOJA {dash} CENTRO {figure}").is_empty()
    }
  }
}

test "every line that isn't blank is either a charge or skipped" {
  reading = read("Fatura\r\n\r\n12/12 A 1,00\n   \n13/12 B 2,00\n", today())
  expect reading.charges.map(charge => charge.amount) == [100, 200]
  expect reading.skipped == [Skipped { line: "Fatura", problem: :no_date }]
}

test "any date and amount read back" (date: Date, amount: Cents) {
  line = "{dates.numeric(date)} PAG*Zé {money.reais(amount)}"
  expect only_charge(line) == Charge { date, name: "PAG*Zé", amount }
}

test "no text makes the reader panic" (front: Text, middle: Text, back: Text) {
  _ = read("{front}\n12/12 {middle} 5,00\n12/12,{back}\n12 {front} {back}", today())
}

test "any installment's mark reads back" (slot: Slot) {
  (number, count) = (slot.number, slot.count)
  for mark in [
    "{number}/{count}",
    "{number.zero_pad(2)}/{count.zero_pad(2)}",
    "Parcela {number} de {count}",
  ] {
    expect only_charge("12/12 LOJA {mark} 50,00").slot == slot
  }
}

test "a refund with one more column is left out" {
  for line in [
    "13/12/2026 STEAM -286,00 50,00",
    "13/12/2026;LOJA;-50,00;1.950,00",
    "10/12 12/12 ESTORNO LOJA 50,00",
    "12/12/2026 14:32 Estorno LOJA 50,00",
  ] {
    expect problem_with(line) == :credit
  }
}

test "a charge with one more column or a hyphen is still a charge, with any warning" {
  for (rest, doubt) in [
    ("14:32 LOJA", none),
    ("POSTO BR-101", none),
    ("STEAM 286,00", some(Doubt.other_amount)),
    ("LOJA -", some(Doubt.lone_dash)),
  ] {
    line = "12/12/2026 {rest} 50,00"
    expect only_charge(line).amount == 5000 and doubts_about(line).first() == doubt
  }
}

test "a hyphen in a name or a code isn't a minus, but one on a whole price in a currency is" {
  for name in [
    "LOJA 13.083-970", "12.345.678-JOAO", "TUDO-1,99", "HOTEL COP-30", "LOJA -101", "LOJA -03/10",
  ] {
    expect only_charge("12/12 {name} 50,00").name == name
  }

  for rest in ["USD -50 286,00", "-R$ 286 50,00", "-286,00 USD 50,00", "US$ -R$ 5,00 1,00"] {
    expect problem_with("12/12 STEAM {rest}") == :credit
  }
}

type Layout = spaces | dashes | semicolons | bars | csv | quoted_csv

fn Layout.row(self, columns: [Text]) -> Text {
  match self {
    :spaces => columns.join(" ")
    :dashes => columns.join(" - ")
    :semicolons => columns.join(";")
    :bars => columns.join(" | ")
    :csv => columns.join(",")
    :quoted_csv => columns.map(column => "\"{column}\"").join(",")
  }
}

fn Layout.figure(self, amount: Cents) -> Text {
  if self == :csv { "{amount / 100}.{(amount % 100).zero_pad(2)}" } else { money.digits(amount) }
}

// What a bank may print between a line's date and its name.
table Stamp  | text: Str {
  short_date | "13/12"
  full_date  | "13/12/2026"
  iso_date   | "2026-12-13"
  named_date | "13 DEZ"
  minutes    | "14:32"
  seconds    | "09:05:59"
  one_digit  | "9:05"
  with_h     | "14h32"
  with_at    | "às 14:32"
  with_pm    | "2:32 PM"
}

fn leading_columns(stamps: [Stamp?]) -> List<Text> {
  var columns: List<Text> = ["12/12/2026"]
  for stamp in stamps {
    if stamp is some(printed) { columns.push(printed.text) }
  }

  columns
}

test "a minus on any amount makes a refund of what's otherwise a charge, in any layout" (
  layout: Layout,
  stamps: [Stamp?; 2],
  amounts: [Cents; 3],
) {
  figures = amounts.map(amount => layout.figure(amount))
  front = leading_columns(stamps) + [Text("POSTO BR-101")]
  expect only_charge(layout.row(front + figures)).amount == amounts[2]

  for at in 0..2 {
    figure = figures[at]
    for minus in ["-", "–", "−"] {
      var signed: List<Text> = ["{minus}{figure}", "({minus}{figure})", "{figure}{minus}"]
      for sign in ["R$", "US$ ", "USD ", "€"] {
        signed.extend(["{minus}{sign}{figure}", "{sign}{minus}{figure}"])
      }

      for column in signed {
        columns = List.filled_by(3, other => if other == at { column } else { figures[other] })
        expect problem_with(layout.row(front + columns)) == :credit
      }
    }
  }
}

test "a refund's name counts after any dates and times, in any layout, but not after a shop's" (
  layout: Layout,
  stamps: [Stamp?; 3],
  amount: Cents,
) {
  for (name, is_refund) in [
    ("Estorno LOJA", true),
    ("PAGAMENTO RECEBIDO", true),
    ("Pagamento efetuado", true),
    ("Pagamento em 10 DEZ", true),
    ("PAGAMENTO DE FATURA", true),
    ("LOJA", false),
    ("Crédito de LOJA", false),
    ("LOJA 03/10 PAGAMENTO EM 10X", false),
  ] {
    line = layout.row(leading_columns(stamps) + [Text(name), layout.figure(amount)])
    expect problem_with(line) == if is_refund { some(Problem.credit) } else { none }
  }
}
