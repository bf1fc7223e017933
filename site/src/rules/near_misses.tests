import ./charge { Charge, Slot }
import ./helpers { charge_of, day, in_dollars, marked, paid }
import ./money { Cents }

// What she's told about the second charge, once the payment has accounted for the first.
fn told_about(second: Charge, first: Charge, payment: Payment, is_contested: Bool = false) -> Text {
  var book = Casebook()
  book.add_charge(first)
  book.add_charge(second)
  book.remember(payment)
  lead = search.find_leads(first, book.free_payments())[0]
  expect book.settle(1, if is_contested { :contested(lead) } else { :confirmed(lead) })
  notes(book, 2).join(" ")
}

fn next_month(charge: Charge) -> Charge { Charge { ..charge, date: day("2027-01-05") } }

test "a plan's next month is pointed out when its price is only known roughly" {
  third = marked(18_999, 3, 10)
  fourth = marked(18_999, 4, 10)
  fridge = Payment { ..paid(0, 190_000), is_rough: true }
  expect told_about(fourth, third, fridge).contains("another month's payment")
}

test "she isn't told that there's nothing to dispute in a second bill after she canceled" {
  bill = charge_of(4490)
  trial = Payment { ..paid(0, 4490), source: :trial }
  told = told_about(next_month(bill), bill, trial, is_contested: true)
  expect told.contains("already accounts for") and not told.contains("nothing to dispute")
}

test "the next month of a plan with interest is pointed out, with her letter if she contested it" (
  is_contested: Bool,
) {
  third = marked(12_000, 3, 10)
  fourth = marked(12_000, 4, 10)
  told = told_about(fourth, third, paid(0, 100_000), is_contested: is_contested)
  expect told.contains("already asks for it to be corrected") == is_contested
  expect told.contains("nothing to dispute") == not is_contested
}

test "the next month at the same price is pointed out, though it may be the whole price again" {
  third = marked(12_000, 3, 10)
  told = told_about(marked(12_000, 4, 10), third, paid(0, 12_000))
  expect told.contains("If you entered one installment's price")
    and not told.contains("nothing to dispute")
}

test "a purchase that's explained elsewhere isn't pointed out for a loose fit alone" {
  line = marked(12_000, 3, 10)
  for price in [100_000, 12_000] {
    expect told_about(line, charge_of(price, name: "OUTRA"), paid(0, price)) == ""
  }
}

test "any other installment of a plan that's explained is pointed out" (
  extra: u16,
  slot: Slot,
  is_rough: Bool,
  is_last_uneven: Bool,
) {
  price = Int(extra) + 1000
  uneven = if is_last_uneven { slot.count } else { 1 }
  lines = [slot.number, slot.number % slot.count + 1].map(
    number => marked(
      price / slot.count + if number == uneven { price % slot.count } else { 0 },
      number,
      slot.count,
    )
  )
  told = told_about(lines[1], lines[0], Payment { ..paid(0, price), is_rough })
  expect told.contains("another month's payment")
}

test "any later bill of a subscription is pointed out, as one that she may accept or dispute" (
  is_foreign: Bool,
  is_rough: Bool,
  is_contested: Bool,
  is_renamed: Bool,
) {
  price = if is_foreign { in_dollars(0, 2000) } else { paid(0, 11_840) }
  trial = Payment { ..price, is_rough, source: :trial }
  later = next_month(charge_of(11_840, name: if is_renamed { "LOJA 8812" } else { "LOJA" }))
  told = told_about(later, charge_of(11_840), trial, is_contested: is_contested)
  expect told.contains("dispute it if you had canceled") and not told.contains("nothing to dispute")
}

// Whether she's either offered this cart, or told that some groups have been left out.
fn is_offered_or_warned(cart: [Int], prices: [Cents]) -> Bool {
  var book = Casebook()
  for price in prices { book.remember(paid(0, price)) }
  payments = book.free_payments()
  charge = charge_of(cart.sum(at => prices[at]))
  book.add_charge(charge)

  search.find_leads(charge, payments).any(lead => lead.payments == cart.map(at => payments[at]))
    or notes(book, prices.size + 1).join(" ").contains("there may be more")
}

test "a cart isn't left out in silence because ten other groups add up too" {
  prices: List<Cents> = [
    1990, 2990, 3990, 4990, 5990, 1490, 2490, 3490, 990, 6990, 7990, 4490, 5490, 8990,
  ]
  expect is_offered_or_warned([0, 1, 2, 13], prices)
}

type Tier = Int where 1 <= it <= 3

test "any cart of up to six orders is offered, or she's told that some are left out" (
  orders: [(Tier, Bool); 8],
) {
  prices: List<Cents> = orders.map(((tier, _)) => tier * 1000)
  cart = [0, 1] + List.filled_by(4, at => at + 4).filter(at => orders[at].1)
  expect is_offered_or_warned(cart, prices)
}

test "she's only told of more groups once ten have been found" {
  for (count, is_warned) in [(9, false), (10, true)] {
    var book = Casebook()
    book.add_charge(charge_of(10_001))
    book.remember(paid(0, 10_000))
    for _ in 0..count { book.remember(paid(0, 1)) }
    expect notes(book, 1).size == if is_warned { 1 } else { 0 }
  }
}

test "she's only told of more estimated groups once three have been found" (is_rough: Bool) {
  for (count, is_warned) in [(2, false), (3, true), (4, true)] {
    var book = Casebook()
    book.add_charge(marked(11_001, 2, 3))
    book.remember(Payment { ..paid(0, 26_000), is_rough })
    for _ in 0..count { book.remember(paid(0, 7000)) }
    expect notes(book, 1).any(told => told.contains("there may be more")) == is_warned
  }
}

fn told_of(charge: Charge, payments: [Payment]) -> List<Text> {
  var book = Casebook()
  book.add_charge(charge)
  for payment in payments { book.remember(payment) }
  notes(book, 1)
}

// It was bought 36 days before `bahia`.
fn old_tv() -> Payment {
  Payment { ..paid(0, 200_000), what: "TV, Casas Bahia", date: day("2026-11-06") }
}

fn bahia() -> Charge { charge_of(19_735, name: "CASAS BAHIA") }

test "each old purchase that an unmarked line names is pointed out" {
  radio = Payment { ..in_dollars(0, 9000), what: "Radio Bahia", date: day("2026-01-02") }
  expect told_of(bahia(), [old_tv(), radio]) == [
    "This line names “TV, Casas Bahia”, which was bought on 6 Nov 2026. If it was paid in installments, change it to give how many.",
    "This line names “Radio Bahia”, which was bought on 2 Jan 2026. If it was paid in installments, change it to give its price in reais, and how many.",
  ]
}

test "she's only asked for the installments of a named, old and free purchase that has no count" {
  for payment in [
    Payment { ..old_tv(), what: "TV" },
    Payment { ..old_tv(), date: day("2026-11-07") },
    Payment { ..old_tv(), date: day("2027-01-07") },
    Payment { ..old_tv(), date: none },
    Payment { ..old_tv(), split: :into(12) },
    Payment { ..old_tv(), split: :at_once },
    Payment { ..old_tv(), source: :trial },
  ] {
    expect told_of(bahia(), [payment]).is_empty()
  }

  expect told_of(Charge { ..bahia(), slot: Slot { number: 9, count: 12 } }, [old_tv()]).is_empty()
  first = Charge { ..charge_of(200_000), date: day("2026-11-06") }
  expect told_about(bahia(), first, old_tv()) == ""
}

type Month = Int where 1 <= it <= 3
type PlanCount = Int where 3 <= it <= 4
data Billed { month: Month?, count: PlanCount, amount: Amount }

// A quarter of the price, and then more. The first steps are on each side of a plan's rounding.
table Amount | cents: Cents {
  quarter    | 30_000
  two_more   | 30_002
  three_more | 30_003
  four_more  | 30_004
  interest   | 33_600
  triple     | 90_000
}

fn Billed.charge(self) -> Charge {
  number = @month else return charge_of(@amount.cents, name: "MAGALU")
  marked(@amount.cents, number, @count, name: "MAGALU")
}

// The words that the note has to have, by the README. `recognized` is a third line.
fn words_due(line: Charge, first: Charge, count: Int, recognized: Charge?) -> Text {
  if line.slot is some(mark) and (first.slot == mark or recognized?.name == line.name) {
    return "Installment {mark.number} has already been billed"
  }

  excess = line.amount - first.amount
  if excess >= count { return "an estimated {money.reais(excess)} higher" }
  if line.slot is some(mark) and first.slot?.count == mark.count { return "another month's" }
  "only if it's a month that you haven't paid"
}

test "any second line of a purchase is only called fine if it's another month, and no higher" (
  first: Billed?,
  second: Billed,
  recognized: Billed?,
  is_contested: Bool,
  is_same_day: Bool,
) {
  // With no first installment, the whole price was billed.
  earlier = first.map(billed => billed.charge()) else charge_of(120_000, name: "MAGALU")
  line = if is_same_day { second.charge() } else { next_month(second.charge()) }
  count = first?.count else 4
  var book = Casebook()
  for charge in [earlier, line] { book.add_charge(charge) }
  split: payment.Split = if first is none { :at_once } else { :into(count) }
  book.remember(Payment { ..paid(0, 120_000), what: "Geladeira Magalu", split })
  lead = search.find_leads(earlier, book.free_payments())[0]
  has_letter = is_contested and lead.can_be_contested()
  expect book.settle(1, if has_letter { :contested(lead) } else { :confirmed(lead) })
  if recognized is some(billed) {
    book.add_charge(billed.charge())
    expect book.settle(4, :recognized)
  }

  due = if first is not none {
    words_due(line, earlier, count, recognized.map(billed => billed.charge()))
  } else if line.slot is not none {
    "The whole price has already been billed"
  } else {
    "one payment can't explain two charges"
  }

  told = notes(book, 2).join(" ")
  is_fine = due == "another month's"
  expect told.contains(due)
  expect told.contains("nothing to dispute") == (is_fine and not has_letter)
  expect told.contains("already asks for it to be corrected") == (is_fine and has_letter)
}

test "a repeated installment isn't called fine because it fits another purchase's plan too" (
  is_listed_first: Bool,
  is_recognized: Bool,
) {
  third = marked(10_000, 3, 10)
  other = marked(10_000, 2, 10, name: "OUTRA")
  var book = Casebook()
  for charge in [third, other, next_month(third)] { book.add_charge(charge) }
  for _ in 0..2 { book.remember(paid(0, 100_000)) }
  for (id, charge) in if is_listed_first {
    [(1, third), (2, other)]
  } else {
    [(2, other), (1, third)]
  } {
    lead = search.find_leads(charge, book.free_payments())[0]
    expect book.settle(id, if id == 1 and is_recognized { :recognized } else { :confirmed(lead) })
  }

  told = notes(book, 3).join(" ")
  expect told.contains("Installment 3 has already been billed")
  expect not told.contains("nothing to dispute")
}

test "a second plan from the same shop doesn't make this month look billed" {
  var book = Casebook()
  for (amount, number) in [(10_000, 3), (25_000, 4), (10_000, 4)] {
    book.add_charge(marked(amount, number, 10))
  }

  for (id, price) in [(1, 100_000), (2, 250_000)] {
    book.remember(paid(0, price))
    expect book.settle(id, :confirmed(search.find_leads(book.charges[id], book.free_payments())[0]))
  }

  expect notes(book, 3).join(" ").contains("nothing to dispute")
}

test "she's sent to her bank if a higher line couldn't be contested here" (is_rough: Bool) {
  third = marked(10_000, 3, 10)
  fourth = marked(12_000, 4, 10)
  told = told_about(fourth, third, Payment { ..paid(0, 100_000), is_rough })
  expect told.contains(
    "an estimated R$ 20,00 higher than that one. To contest it, reopen that line"
  )
  expect told.contains("ask your bank") == is_rough
}
