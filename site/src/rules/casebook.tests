import ./helpers { charge_of, paid }

// Charges 1 and 2 are for R$ 50,00, and so is payment 3.
fn twins() -> Casebook {
  var book = Casebook()
  book.add_charge(charge_of(5000))
  book.add_charge(charge_of(5000))
  book.remember(paid(0, 5000))
  book
}

fn lead_from(payments: List<Payment>) -> Lead {
  Lead { charge: charge_of(5000), payments, theory: :as_paid }
}

test "a payment explains a second charge only after the first is reopened" {
  var book = twins()
  lead = lead_from(book.payments.values())
  expect book.settle(1, :confirmed(lead))
  expect not book.settle(2, :confirmed(lead)) and not book.settle(2, :contested(lead))
  expect book.free_payments().is_empty() and book.charge_using(3) == charge_of(5000)

  book.reopen(1)
  expect book.settle(2, :confirmed(lead))
}

test "a lead is only contested if there's something to ask back" {
  var book = twins()
  book.remember(paid(0, 4500))
  expect not book.settle(1, :contested(lead_from([book.payments[3]])))
  tipped = Lead { ..lead_from([book.payments[4]]), theory: :tip(11) }
  expect book.settle(1, :contested(tipped))
  expect not book.settle(2, :contested(tipped)) and not book.settle(2, :confirmed(tipped))
}

test "a finding needs a charge that's there, is still open, and is the lead's own" {
  var book = twins()
  lead = lead_from(book.payments.values())
  expect not book.settle(9, :recognized)
  expect not book.settle(1, :confirmed(Lead { ..lead, charge: charge_of(5000, name: "OUTRA") }))
  expect book.settle(1, :recognized) and not book.settle(1, :confirmed(lead))
}

test "removing a charge frees its payments" {
  var book = twins()
  book.settle(1, :confirmed(lead_from(book.payments.values())))
  book.remove_charge(1)
  expect book.is_free(3) and book.charges.keys() == [2]
}

test "a payment that's in use can't be changed or forgotten" {
  var book = twins()
  book.settle(1, :confirmed(lead_from(book.payments.values())))
  expect not book.correct(paid(3, 1))
  book.forget(3)
  expect book.payments.get(3)?.amount == 5000
}

test "a lead is refused once its payment has been corrected" {
  var book = twins()
  stale = lead_from(book.payments.values())
  expect book.correct(paid(3, 4000))
  expect not book.settle(1, :confirmed(stale))
}

test "a payment isn't added to itself" {
  var book = twins()
  expect not book.settle(1, :confirmed(lead_from(book.payments.values() + book.payments.values())))
}

test "there's room for thirty payments" {
  var book = Casebook()
  for _ in 0..30 { expect book.remember(paid(0, 100)) }
  expect not book.remember(paid(0, 100))
}

test "a saved casebook is loaded, unless it uses one payment twice" {
  var book = twins()
  finding = Finding.confirmed(lead_from(book.payments.values()))
  book.settle(1, finding)
  book.settle(2, :recognized)
  saved = json.encode(book)
  expect json.try_decode<Casebook>(saved) == book
  expect json.try_decode<Casebook>(saved.replace(`"recognized"`, json.encode(finding))) is none
}

test "a corrected charge keeps its place and its payment, and the casebook can still be loaded" {
  var book = twins()
  book.settle(1, :confirmed(lead_from(book.payments.values())))
  book.correct_charge(1, charge_of(7000))
  expect book.charges.values() == [charge_of(7000), charge_of(5000)]
  expect book.findings.get(1) is some(:confirmed(lead)) and lead.gap() == 2000
  expect book.charge_using(3) == charge_of(7000)
  expect json.try_decode<Casebook>(json.encode(book)) == book
}

test "an overcharge that's corrected away frees its payment" {
  var book = twins()
  book.remember(paid(0, 4500))
  book.settle(1, :contested(Lead { ..lead_from([book.payments[4]]), theory: :tip(11) }))
  book.correct_charge(1, charge_of(4501))
  expect book.findings.get(1) is some(:contested(_))
  book.correct_charge(1, charge_of(4500))
  expect book.findings.is_empty() and book.is_free(4)
}
