import ./helpers { line, problem_with, today }
import ./money { Cents }
import ./statement { Problem, read }

test "payments and refunds aren't charges" {
  for rest in [
    "LOJA -50,00",
    "LOJA 50,00-",
    "LOJA −R$ 50,00",
    "LOJA R$ -50,00",
    "LOJA + R$ 50,00",
    "Estorno LOJA 50,00",
    "Pagamento recebido 50,00",
  ] {
    expect problem_with("12/12 {rest}") == :credit
  }
}

test "a minus in brackets, a plus, or a minus on a line with no name makes a refund too" {
  for rest in ["STEAM (-286,00) 50,00", "LOJA + 50,00", "-50,00"] {
    expect problem_with("12/12/2026 {rest}") == :credit
  }
}

test "a refund isn't read as a second charge from the same shop" {
  reading = read("12/12 LOJA R$ 50,00\n13/12 LOJA − R$ 50,00\n13/12 LOJA R$ - 50,00", today())
  expect reading.charges.size == 1
  expect reading.skipped.map(skipped => skipped.problem) == [:credit, :credit]
}

test "no amount with a minus is a charge, however that's typed or spaced" (amount: Cents) {
  figure = money.digits(amount)
  for minus in ["-", "–", "−"] {
    for signed in ["{minus}{figure}", "{figure}{minus}", "{minus}R$ {figure}"] {
      expect problem_with("12/12 LOJA {signed}") == :credit
    }
  }

  // A dash that stands alone may only part the name from the amount, but these can't.
  for gap in ["", " ", "\u{a0}", " \t"] {
    for front in ["R$ -", "R$-", "R$ –", "R$ −", "−", "−{gap}R$"] {
      expect problem_with("12/12 LOJA {front}{gap}{figure}") == :credit
    }
  }
}

test "a dash in an empty column of dollars isn't a minus" {
  expect line("12/12 LOJA US$ - R$ 50,00").amount == 5000
}

test "a refund with one more column is left out" {
  for text in [
    "13/12/2026 STEAM -286,00 50,00",
    "13/12/2026;LOJA;-50,00;1.950,00",
    "10/12 12/12 ESTORNO LOJA 50,00",
    "12/12/2026 14:32 Estorno LOJA 50,00",
  ] {
    expect problem_with(text) == :credit
  }
}

test "a hyphen in a name or a code isn't a minus, but one on a whole price in a currency is" {
  for name in [
    "LOJA 13.083-970", "12.345.678-JOAO", "TUDO-1,99", "HOTEL COP-30", "LOJA -101", "LOJA -03/10",
  ] {
    expect line("12/12 {name} 50,00").name == name
  }

  for rest in ["USD -50 286,00", "-R$ 286 50,00", "-286,00 USD 50,00", "US$ -R$ 5,00 1,00"] {
    expect problem_with("12/12 STEAM {rest}") == :credit
  }
}

type Layout = spaces | dashes | semicolons | bars | csv | quoted_csv

fn Layout.row(self, columns: [Text]) -> Text {
  match self {
    :spaces => columns.join(" ")
    :dashes => columns.join(" - ")
    :semicolons => columns.join(";")
    :bars => columns.join(" | ")
    :csv => columns.join(",")
    :quoted_csv => columns.map(column => "\"{column}\"").join(",")
  }
}

fn Layout.figure(self, amount: Cents) -> Text {
  if self == :csv { "{amount / 100}.{(amount % 100).zero_pad(2)}" } else { money.digits(amount) }
}

// What a bank may print between a line's date and its name.
table Stamp  | text: Str {
  short_date | "13/12"
  full_date  | "13/12/2026"
  iso_date   | "2026-12-13"
  named_date | "13 DEZ"
  minutes    | "14:32"
  seconds    | "09:05:59"
  one_digit  | "9:05"
  with_h     | "14h32"
  with_at    | "às 14:32"
  with_pm    | "2:32 PM"
}

fn leading_columns(stamps: [Stamp?]) -> List<Text> {
  var columns: List<Text> = ["12/12/2026"]
  for stamp in stamps {
    if stamp is some(printed) { columns.push(printed.text) }
  }

  columns
}

test "a minus on any amount makes a refund of what's otherwise a charge, in any layout" (
  layout: Layout,
  stamps: [Stamp?; 2],
  amounts: [Cents; 3],
) {
  figures = amounts.map(amount => layout.figure(amount))
  front = leading_columns(stamps) + [Text("POSTO BR-101")]
  expect line(layout.row(front + figures)).amount == amounts[2]

  for at in 0..2 {
    figure = figures[at]
    for minus in ["-", "–", "−"] {
      var signed: List<Text> = ["{minus}{figure}", "({minus}{figure})", "{figure}{minus}"]
      for sign in ["R$", "US$ ", "USD ", "€"] {
        signed.extend(["{minus}{sign}{figure}", "{sign}{minus}{figure}"])
      }

      for column in signed {
        columns = List.filled_by(3, other => if other == at { column } else { figures[other] })
        expect problem_with(layout.row(front + columns)) == :credit
      }
    }
  }
}

test "a refund's name counts after any dates and times, in any layout, but not after a shop's" (
  layout: Layout,
  stamps: [Stamp?; 3],
  amount: Cents,
) {
  for (name, is_refund) in [
    ("Estorno LOJA", true),
    ("PAGAMENTO RECEBIDO", true),
    ("Pagamento efetuado", true),
    ("Pagamento em 10 DEZ", true),
    ("PAGAMENTO DE FATURA", true),
    ("LOJA", false),
    ("Crédito de LOJA", false),
    ("LOJA 03/10 PAGAMENTO EM 10X", false),
  ] {
    text = layout.row(leading_columns(stamps) + [Text(name), layout.figure(amount)])
    expect problem_with(text) == if is_refund { some(Problem.credit) } else { none }
  }
}
