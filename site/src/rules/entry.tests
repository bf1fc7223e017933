import ./helpers { day, in_dollars, paid, today }

fn lunch() -> Entry { Entry { kind: :own, what: " Almoço ", amount: "45,9" } }

test "a payment reads back from its own entry" {
  fridge = Payment {
    ..paid(1, 189_997),
    split: :into(10),
    date: today(),
    source: :cardholder("Pedro"),
  }

  trial = Payment { ..in_dollars(2, 1299), is_rough: true, source: :trial }
  for payment in [fridge, trial, Payment { ..paid(3, 5), split: :at_once }] {
    expect Entry.of(payment).read([payment], today()) == payment
  }
}

test "an entry that's incomplete says what's wrong" {
  expect Entry { ..lunch(), what: " " }.read([], today()) fails :no_name
  expect Entry { ..lunch(), kind: :cardholder }.read([], today()) fails :no_cardholder
  expect Entry { ..lunch(), amount: "45,9999" }.read([], today()) fails :bad_amount
  expect Entry { ..lunch(), currency: :usd, rate: "0" }.read([], today()) fails :bad_rate
  expect Entry { ..lunch(), date: day("2027-01-09") }.read([], today()) fails :future_date
}

test "a repeat has to be confirmed, unless it's on another day" {
  known = [Payment { ..paid(1, 4590), what: "almoco", date: day("2027-01-02") }]
  expect lunch().read(known, today()) fails :repeated
  expect Entry { ..lunch(), is_second_payment: true }.read(known, today()).amount == 4590
  expect Entry { ..lunch(), date: today() }.read(known, today()).what == "Almoço"
}
