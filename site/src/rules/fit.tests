// Which dates fit a purchase, as the search offers it.
import ./charge { Charge, Count }
import ./helpers { bought_on, charge_of, day, line, marked, nth, paid, theories_for }
import ./money { Cents }
import ./search { find_leads }

test "a purchase may be from 35 days before the charge to 5 days after it" {
  for (date, count) in [
    ("2026-11-06", 0), ("2026-11-07", 1), ("2026-12-17", 1), ("2026-12-18", 0),
  ] {
    expect theories_for(charge_of(5000), [bought_on(date, paid(1, 5000))]).size == count
  }
}

test "an unmarked installment is numbered by its date" {
  expect theories_for(charge_of(18_999), [bought_on("2026-10-10", paid(1, 189_997))])
    == [nth(3, 10)]
  expect theories_for(charge_of(19_006), [bought_on("2026-12-11", paid(1, 189_997))])
    == [nth(1, 10)]
}

test "an installment isn't offered before it's due, or after its plan has ended" {
  expect theories_for(charge_of(18_999), [bought_on("2026-12-11", paid(1, 189_997))]).is_empty()
  expect theories_for(charge_of(19_006), [bought_on("2026-10-10", paid(1, 189_997))]).is_empty()
  expect theories_for(charge_of(18_999), [bought_on("2025-10-10", paid(1, 189_997))]).is_empty()
}

test "a marked installment may carry its own date or the purchase's" {
  for date in ["2026-10-10", "2026-12-12"] {
    expect theories_for(marked(18_999, 3, 10), [bought_on(date, paid(1, 189_997))]) == [nth(3, 10)]
  }
}

test "a plan that's billed on the first of each month is still offered in its second year" {
  fridge = Payment {
    ..bought_on("2025-10-01", paid(1, 240_000)),
    what: "Geladeira Magalu",
    split: :into(24),
  }

  for (text, grade) in [
    ("01/10/2026 MAGALU 12/24 100,00", lead.Grade.exact),
    ("01/11/2026 MAGALU 13/24 100,00", :exact),
    ("01/11/2026 MAGALU 13/24 112,00", :estimate),
    ("01/12/2026 MAGALU 14/24 100,00", :exact),
  ] {
    expect find_leads(line(text), [fridge]).map(lead => lead.grade()) == [grade]
  }
}

test "counting back to a month that's too short takes its last day" {
  // The first installment falls on 28 February.
  second = line("31/03/2026 LOJA 02/03 100,00")
  for (bought, count) in [("2026-01-23", 0), ("2026-01-24", 1)] {
    expect theories_for(second, [bought_on(bought, paid(1, 30_000))]).size == count
  }
}

type Delay = Int where -5 <= it <= 35
type Start = Int where 0 <= it <= 1460

test "each month of any plan is exact and has its own number, for one order or a cart" (
  start: Start,
  delay: Delay,
  count: Count,
  is_cart: Bool,
  is_marked: Bool,
) {
  first = day("2023-01-01").plus_days(start) else panic("near")
  date = first.plus_days(-delay)
  prices: List<Cents> = if is_cart { [7000 * count, 3000 * count] } else { [10_000 * count] }
  orders =
    List.filled_by(prices.size, at => Payment { ..paid(at, prices[at]), date, split: :into(count) })
  for number in 1..=count {
    slot = Slot { number, count }
    charge = Charge {
      ..charge_of(10_000),
      date: first.plus_months(number - 1) else panic("near"),
      slot: if is_marked { slot } else { none },
    }

    [found] = find_leads(charge, orders) else panic("{number}/{count} has no lead")
    expect found.payments == orders and found.grade() == :exact

    // With no mark, the number is a guess, which is right if the plan began soon enough.
    if is_marked or delay <= 10 { expect found.slot() == slot }
  }
}
