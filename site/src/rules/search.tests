// Which leads one payment gives. Groups are in carts.tests, dates in fit.tests, and names in
// names.tests.
import ./charge { Count, ForeignPrice, Slot }
import ./helpers {
  aged, bought_on, charge_of, ids, in_dollars, installment_of, marked, nth, paid, theories_for,
}
import ./money { Cents }

test "nothing remembered gives no leads" { expect find_leads(charge_of(5000), []).is_empty() }

test "an installment that's a few centavos off is only an estimate" {
  expect find_leads(marked(18_999, 1, 10), [paid(1, 189_997)]).map(lead => lead.grade())
    == [:estimate]
  expect theories_for(marked(18_989, 3, 10), [paid(1, 189_997)]).is_empty()
}

test "a lead agrees with the line's mark, and with how the purchase was paid" {
  expect theories_for(marked(5000, 2, 4), [paid(1, 5000), paid(2, 15_000)])
    == [nth(2, 4), :same_price]
  expect theories_for(marked(5000, 2, 4), [paid(1, 5001), in_dollars(2, 5000)]).is_empty()
  for split in [payment.Split.at_once, :into(4)] {
    expect theories_for(charge_of(5000), [Payment { ..paid(1, 15_000), split }]).is_empty()
  }

  expect theories_for(charge_of(5000), [Payment { ..paid(1, 5000), split: :into(4) }]).is_empty()
}

test "a rough price is only divided by a known number of installments" {
  rough = Payment { ..paid(1, 200_000), is_rough: true }
  expect theories_for(charge_of(18_999), [rough]).is_empty()
  expect theories_for(marked(18_999, 3, 10), [rough]) == [nth(3, 10)]
}

test "a tip is from 1% to 25%, and a subscription has none" {
  expect theories_for(charge_of(9460), [paid(1, 8600)]) == [:tip(10)]
  expect theories_for(charge_of(12_500), [paid(1, 10_000)]) == [:tip(25)]
  for charged in [9999, 10_001, 12_600] {
    expect theories_for(charge_of(charged), [paid(1, 10_000)]).is_empty()
  }

  expect theories_for(charge_of(9460), [Payment { ..paid(1, 8600), source: :trial }]).is_empty()
}

test "a foreign price is converted, and never taken as reais" {
  expect theories_for(charge_of(11_500), [in_dollars(1, 2000)]) == [:converted]
  expect theories_for(charge_of(2000), [in_dollars(1, 2000)]).is_empty()
  expect theories_for(charge_of(14_000), [in_dollars(1, 2000)]).is_empty()
}

test "a foreign price that's printed on the line overrules the rate" {
  charge = Charge {
    ..charge_of(15_000),
    foreign_price: ForeignPrice { currency: :usd, amount: 2000 },
  }

  expect find_leads(charge, [in_dollars(1, 2500), in_dollars(2, 2000)]).map(ids) == [[2]]
}

test "a trial can bill long after it began, and at a new price" {
  trial = Payment { ..bought_on("2026-03-01", paid(1, 4490)), what: "Netflix", source: :trial }
  expect theories_for(charge_of(4490), [trial]) == [:as_paid]
  expect theories_for(charge_of(5990, name: "NETFLIX.COM"), [trial]) == [:other_price]
}

test "exact leads come before estimates" {
  leads =
    find_leads(charge_of(11_000), [paid(1, 9500), paid(2, 10_000), paid(3, 4000), paid(4, 7000)])
  expect leads.map(ids) == [[3, 4], [2], [1]]
}

test "any tip from 1% to 25% is offered" (extra: u16, percent: TipPercent) {
  bill = Int(extra) + 1000
  expect theories_for(charge_of((bill * (100 + percent) + 50) / 100), [paid(1, bill)])
    == [:tip(percent)]
}

test "no payment makes the search panic" (charge: Charge, first: Payment, second: Payment) {
  for lead in find_leads(charge, [first, second]) { _ = lead.rows() }
}

test "a converted price may be 15% from its estimate of R$ 118,40" {
  for (charged, count) in [(10_063, 0), (10_064, 1), (13_616, 1), (13_617, 0)] {
    expect theories_for(charge_of(charged), [in_dollars(1, 2000)]).size == count
  }
}

type Age = Int where -30 <= it <= 800

// How many days before 12 December 2026 the plan began, if that day has this installment.
fn days_since_first(number: Int) -> Int {
  // From November back, and neither year has a leap day.
  lengths = [30, 31, 30, 31, 31, 30, 31, 30, 31, 28, 31, 31]
  List.filled_by(number - 1, at => lengths[at % 12]).sum()
}

// The line is dated either when the purchase was made, or when this installment is due.
fn fits_mark(age: Age?, slot: Slot) -> Bool {
  days = age else return true
  -5 <= days <= 35 or (slot.number > 1 and -20 <= days - days_since_first(slot.number) <= 35)
}

test "on a marked line, a purchase at the line's own price is one estimate, if its dates fit" (
  extra: u16,
  slot: Slot,
  split: payment.Split,
  age: Age?,
  is_rough: Bool,
  is_named: Bool,
) {
  price = Int(extra) + 100
  ride = aged(age, Payment { ..paid(1, price), what: "Uber ride", split, is_rough })
  leads = find_leads(
    Charge { ..charge_of(price, name: if is_named { "UBER" } else { "TRX" }), slot },
    [ride],
  )
  expect leads.size == if fits_mark(age, slot) { 1 } else { 0 }
  expect leads.all(
    lead => lead.grade() == :estimate and lead.gap() == 0 and not lead.can_be_contested()
  )
}

type Markup = Int where 60 <= it <= 140

test "on a marked line, a purchase is offered once if it's named or at most a quarter below" (
  extra: u16,
  markup: Markup,
  slot: Slot,
  other_count: Count,
  age: Age?,
  is_named: Bool,
  is_foreign: Bool,
) {
  price = Int(extra) + 10_000
  due = installment_of(price, slot.count, slot.number == 1)
  charge = Charge {
    ..charge_of(due * markup / 100, name: if is_named { "MAGALU" } else { "TRX" }),
    slot,
  }

  fridge = aged(age, if is_foreign { in_dollars(1, price) } else { paid(1, price) })
  for split in [payment.Split.unknown, :at_once, :into(slot.count), :into(other_count)] {
    is_near = due - slot.count < charge.amount and charge.amount * 100 <= due * 125
    is_her_count = split is :unknown or split == :into(slot.count)
    is_offered =
      fits_mark(age, slot) and (is_named or (is_near and is_her_count and not is_foreign))
    leads = find_leads(charge, [Payment { ..fridge, what: "Geladeira Magalu", split }])
    expect leads.map(lead => lead.slot()) == List.filled(if is_offered { 1 } else { 0 }, some(slot))
  }
}

test "an unmarked line that names a purchase is offered once by her count, while its plan runs" (
  price: Cents,
  charged: Cents,
  count: Count,
  age: Age?,
) {
  fridge = aged(age, Payment { ..paid(1, price), what: "Geladeira Magalu", split: :into(count) })
  is_running = -5 <= (age else 0) <= days_since_first(count) + 35
  leads = find_leads(charge_of(charged, name: "MAGALU"), [fridge])
  expect leads.map(lead => lead.slot()?.count else 0)
    == List.filled(if is_running { 1 } else { 0 }, Int(count))
  expect not leads.any(lead => lead.can_be_contested())
}
