import ./helpers { charge_of, line }
import ./money { Cents }

fn described(description: Str) -> Charge {
  Correction { ..Correction.of(charge_of(500)), description }.read(charge_of(500))
}

test "a description is read for a mark and a foreign price as when it's pasted" {
  for description in [
    "MP*CELULARES 01/10", "LOJA03/10", "LOJA (3/10)", "LOJA Parcela 3 de 10", "03/10 LOJA",
    "- 03/10 LOJA", "LOJA 03/25", "LOJA;03/10", "STEAM USD 50,00", "STEAM US$50,00 02/03",
    "99, STEAM USD 50,25",
  ] {
    expect described(description)
      == Charge { ..line("12/12/2026 {description} 5,00"), name: description }
  }
}

test "a mark or a foreign price goes when it's taken out of the description" {
  was = line("12/12/2026 LOJA USD 1,00 03/10 5,00")
  expect Correction { ..Correction.of(was), description: "LOJA" }.read(was) == charge_of(500)
}

test "only a description's spacing is tidied" {
  expect described("  Bar \u{a0} do\tZé ").name == "Bar do Zé"
}

test "each thing that's missing has its own reason" {
  was = charge_of(500)
  start = Correction.of(was)
  expect Correction { ..start, date: none }.read(was) fails Problem.no_date
  for description in ["", "  ", "\u{a0}\u{2003}"] {
    expect described(description) fails Problem.no_description
  }

  for amount in ["", "0,00", "-5,00", "5,00-", "abc", "US$ 5,00"] {
    expect Correction { ..start, amount }.read(was) fails Problem.bad_amount
  }
}

test "a line that's left as it was reads back the same" (date: Date, amount: Cents) {
  // These have no slot or foreign price, whatever their names say.
  for name in ["LOJA", "- LOJA -", "LOJA 03/10", "STEAM  US$50,00"] {
    was = Charge { date, name, amount }
    expect Correction.of(was).read(was) == was
  }
}
