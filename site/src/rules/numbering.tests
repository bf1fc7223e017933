import ./helpers { bought_on, charge_of, nth, paid }

// R$ 1.000,03 in ten is R$ 100,03 and then nine of R$ 100,00.
fn fridge() -> Payment {
  Payment { ..paid(1, 100_003), what: "Magalu", split: :into(10) }
}

test "a plan that adds up goes by the amount, then the date, and then the earliest number" {
  dated = bought_on("2026-11-12", fridge())
  expect by_amount(charge_of(10_003), [dated], 10)?.theory == nth(1, 10)
  expect by_amount(charge_of(10_000), [bought_on("2026-08-12", fridge())], 10)?.theory == nth(5, 10)
  expect by_amount(charge_of(10_000), [fridge()], 10)?.theory == nth(2, 10)
  expect by_amount(charge_of(12_000), [fridge()], 10) is none
}

test "a plan that doesn't add up goes by the date, and then the latest number" {
  charge = charge_of(12_000, name: "MAGALU")
  expect by_date(charge, bought_on("2026-11-12", fridge()), 10)?.slot()?.number == 2
  expect by_date(charge, fridge(), 10)?.slot()?.number == 10
  expect by_date(charge, bought_on("2025-01-01", fridge()), 10) is none
}

test "a confirmed plan always has a number, and keeps its own if there's nothing to go by" {
  for (amount, payment, number) in [
    (10_000, fridge(), 7),
    (12_000, fridge(), 7),
    (10_003, fridge(), 1),
    (12_000, bought_on("2026-08-12", fridge()), 5),
    (10_000, bought_on("2025-01-01", fridge()), 10),
  ] {
    lead = Lead { charge: charge_of(amount), payments: [payment], theory: nth(7, 10) }
    expect after_correction(lead)?.number == number
  }
}
