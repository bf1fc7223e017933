import ./helpers { charge_of, in_dollars, paid }
import ./money { Cents }

fn lead_for(charged: Cents, payments: List<Payment>, theory: Theory) -> Lead {
  Lead { charge: charge_of(charged), payments, theory }
}

test "orders are exact only if they add up to the centavo" {
  orders = [paid(1, 4990), paid(2, 2345)]
  expect lead_for(7335, orders, :as_paid).grade() == :exact
  expect lead_for(7336, orders, :as_paid).grade() == :estimate
  expect lead_for(7334, orders, :as_paid).gap() == -1
}

test "the first installment has the odd centavo, and the others don't" {
  first = Theory.installment(Slot { number: 1, count: 3 })
  second = Theory.installment(Slot { number: 2, count: 3 })
  expect lead_for(3334, [paid(1, 10_000)], first).grade() == :exact
  expect lead_for(3333, [paid(1, 10_000)], first).grade() == :estimate
  expect lead_for(3333, [paid(1, 10_000)], second).grade() == :exact
  expect lead_for(3334, [paid(1, 10_000)], second).grade() == :estimate
}

test "a sum isn't exact if the line is marked as another installment" {
  marked = Charge { ..charge_of(5000), slot: Slot { number: 2, count: 4 } }
  for (price, theory, grade) in [
    (20_000, Theory.installment(Slot { number: 2, count: 4 }), Grade.exact),
    (20_000, :installment(Slot { number: 3, count: 4 }), :estimate),
    (15_000, :installment(Slot { number: 2, count: 3 }), :estimate),
    (5000, :as_paid, :estimate),
  ] {
    lead = Lead { charge: marked, payments: [paid(1, price)], theory }
    expect lead.gap() == 0 and lead.grade() == grade
  }
}

test "a sum isn't exact if she gave another number of installments" (split: payment.Split) {
  third = Theory.installment(Slot { number: 2, count: 3 })
  expect (lead_for(5000, [Payment { ..paid(1, 15_000), split }], third).grade() == :exact)
    == (split is :unknown | :into(3))
}

test "a guess is an estimate even when it lands on the centavo" {
  rough = Payment { ..paid(1, 5000), is_rough: true }
  for lead in [
    lead_for(5000, [rough], :as_paid),
    lead_for(9460, [paid(1, 8600)], :tip(10)),
    lead_for(11_840, [in_dollars(1, 2000)], :converted),
  ] {
    expect lead.gap() == 0 and lead.grade() == :estimate
  }
}

test "a foreign price gains the bank's margin, and then tax on both" {
  rows = lead_for(11_800, [in_dollars(1, 2000)], :converted).rows()
  expect rows.map(row => row.cents) == [11_000, 440, 400]
}
