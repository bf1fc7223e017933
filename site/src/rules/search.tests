import ./charge { ForeignPrice }
import ./helpers { charge_of, day, in_dollars, line, paid }
import ./money { Cents }

type Price = Int where 1 <= it <= 12

fn theories(charge: Charge, payments: [Payment]) -> List<Theory> {
  find_leads(charge, payments).map(lead => lead.theory)
}

fn ids(lead: Lead) -> List<Int> { lead.payments.map(payment => payment.id) }

fn marked(amount: Cents, number: Int, count: Count) -> Charge {
  Charge { ..charge_of(amount), slot: Slot { number, count } }
}

fn nth(number: Int, count: Count) -> Theory { :installment(Slot { number, count }) }

fn on(date: Str, payment: Payment) -> Payment { Payment { ..payment, date: day(date) } }

test "nothing remembered gives no leads" { expect find_leads(charge_of(5000), []).is_empty() }

test "an unmarked installment is numbered by its date" {
  expect theories(charge_of(18_999), [on("2026-10-10", paid(1, 189_997))]) == [nth(3, 10)]
  expect theories(charge_of(19_006), [on("2026-12-11", paid(1, 189_997))]) == [nth(1, 10)]
}

test "an installment isn't offered before it's due, or after its plan has ended" {
  expect theories(charge_of(18_999), [on("2026-12-11", paid(1, 189_997))]).is_empty()
  expect theories(charge_of(19_006), [on("2026-10-10", paid(1, 189_997))]).is_empty()
  expect theories(charge_of(18_999), [on("2025-10-10", paid(1, 189_997))]).is_empty()
}

test "a marked installment may carry its own date or the purchase's" {
  for date in ["2026-10-10", "2026-12-12"] {
    expect theories(marked(18_999, 3, 10), [on(date, paid(1, 189_997))]) == [nth(3, 10)]
  }
}

test "an installment that's a few centavos off is only an estimate" {
  expect find_leads(marked(18_999, 1, 10), [paid(1, 189_997)]).map(lead => lead.grade())
    == [:estimate]
  expect theories(marked(18_989, 3, 10), [paid(1, 189_997)]).is_empty()
}

test "a lead agrees with the line's mark, and with how the purchase was paid" {
  expect theories(marked(5000, 2, 4), [paid(1, 5000), paid(2, 15_000)]) == [nth(2, 4), :same_price]
  expect theories(marked(5000, 2, 4), [paid(1, 5001), in_dollars(2, 5000)]).is_empty()
  for split in [payment.Split.at_once, :into(4)] {
    expect theories(charge_of(5000), [Payment { ..paid(1, 15_000), split }]).is_empty()
  }

  expect theories(charge_of(5000), [Payment { ..paid(1, 5000), split: :into(4) }]).is_empty()
}

test "a rough price is only divided by a known number of installments" {
  rough = Payment { ..paid(1, 200_000), is_rough: true }
  expect theories(charge_of(18_999), [rough]).is_empty()
  expect theories(marked(18_999, 3, 10), [rough]) == [nth(3, 10)]
}

test "orders are combined only if they were made near the charge" {
  orders = [on("2026-12-10", paid(1, 4990)), paid(2, 9999), on("2026-12-11", paid(3, 2345))]
  expect find_leads(charge_of(7335), orders).map(ids) == [[1, 3]]
  for date in ["2026-11-06", "2026-12-18"] {
    expect theories(charge_of(7335), [orders[0], on(date, orders[2])]).is_empty()
  }
}

test "a rough order makes its group an estimate, and may be a tenth off" {
  orders = [paid(1, 4990), Payment { ..paid(2, 2000), is_rough: true }]
  expect find_leads(charge_of(7190), orders).map(lead => lead.grade()) == [:estimate]
  expect theories(charge_of(7191), orders).is_empty()
}

test "a tip is from 1% to 25%, and a subscription has none" {
  expect theories(charge_of(9460), [paid(1, 8600)]) == [:tip(10)]
  expect theories(charge_of(12_500), [paid(1, 10_000)]) == [:tip(25)]
  for charged in [9999, 10_001, 12_600] {
    expect theories(charge_of(charged), [paid(1, 10_000)]).is_empty()
  }

  expect theories(charge_of(9460), [Payment { ..paid(1, 8600), source: :trial }]).is_empty()
}

test "a foreign price is converted, and never taken as reais" {
  expect theories(charge_of(11_500), [in_dollars(1, 2000)]) == [:converted]
  expect theories(charge_of(2000), [in_dollars(1, 2000)]).is_empty()
  expect theories(charge_of(14_000), [in_dollars(1, 2000)]).is_empty()
}

test "a foreign price that's printed on the line overrules the rate" {
  charge = Charge {
    ..charge_of(15_000),
    foreign_price: ForeignPrice { currency: :usd, amount: 2000 },
  }

  expect find_leads(charge, [in_dollars(1, 2500), in_dollars(2, 2000)]).map(ids) == [[2]]
}

test "a trial can bill long after it began, and at a new price" {
  trial = Payment { ..on("2026-03-01", paid(1, 4490)), what: "Netflix", source: :trial }
  expect theories(charge_of(4490), [trial]) == [:as_paid]
  expect theories(charge_of(5990, name: "NETFLIX.COM"), [trial]) == [:same_name]
}

test "a purchase that the line names is offered, even if it also fits a sum by chance" {
  charge = charge_of(8000, name: "PAG*PADARIA")
  bread = Payment { ..paid(1, 5000), what: "Padaria" }
  expect theories(charge, [bread, paid(2, 3000)]) == [:as_paid, :same_name]
  expect theories(charge, [Payment { ..bread, amount: 16_000 }]) == [nth(1, 2), :same_name]
}

test "a purchase that the line names is offered once as a whole, whatever else she lists" (
  prices: [Price; 4],
  charged: Price,
) {
  named = Payment { ..paid(0, prices[0] * 100), what: "Padaria" }
  others = List.filled_by(3, at => paid(at + 1, prices[at + 1] * 100))
  leads = find_leads(charge_of(charged * 100, name: "PAG*PADARIA"), [named] + others)
  expect leads.count(lead => lead.payments == [named] and lead.theory is not :installment(_)) == 1
}

test "exact leads come before estimates" {
  leads =
    find_leads(charge_of(11_000), [paid(1, 9500), paid(2, 10_000), paid(3, 4000), paid(4, 7000)])
  expect leads.map(ids) == [[3, 4], [2], [1]]
}

test "the exact groups are those that trying every subset finds" (
  prices: [Price; 7],
  charged: Price,
) {
  orders = List.filled_by(7, at => paid(at, prices[at]))
  var model = List<List<Int>>()
  for mask in 0..128 {
    group = orders.filter(order => (mask >> order.id) & 1 == 1)
    if 2 <= group.size <= 6 and group.sum(order => order.amount) == charged * 3 {
      model.push(group.map(order => order.id))
    }
  }

  found = find_leads(charge_of(charged * 3), orders).filter(lead => lead.payments.size > 1).map(ids)
  expect found.size == min(model.size, 10) and Set.of(found).size == found.size
  expect found.all(group => model.has(group))
}

type Kind = plain | rough | foreign | too_old | paid_at_once | in_three
type SmallCount = Int where 2 <= it <= 4
data Order { price: Price, kind: Kind?, is_in_cart: Bool }

// The prices are close together, so that many groups come near the charge.
fn payment_for(id: Int, order: Order) -> Payment {
  usual = paid(id, order.price + 20)
  match order.kind else :plain {
    :plain => usual
    :rough => Payment { ..usual, is_rough: true }
    :foreign => in_dollars(id, usual.amount)
    :too_old => on("2025-01-01", usual)
    :paid_at_once => Payment { ..usual, split: :at_once }
    :in_three => Payment { ..usual, split: :into(3) }
  }
}

// The positions in every group of two to six of the seven orders.
fn every_group() -> List<List<Int>> {
  List
    .filled_by(128, mask => List.filled_by(7, at => at).filter(at => (mask >> at) & 1 == 1))
    .filter(group => 2 <= group.size <= 6)
}

fn price_of(group: [Int], orders: [Order]) -> Int { group.sum(at => orders[at].price + 20) }

fn cart_price(orders: [Order]) -> Int {
  max(price_of(List.filled_by(7, at => at).filter(at => orders[at].is_in_cart), orders), 42)
}

// The groups that read the line as it's marked: as that installment, or else as a whole price.
fn groups_found(charge: Charge, orders: [Order], grade: lead.Grade) -> List<List<Int>> {
  find_leads(charge, List.filled_by(7, at => payment_for(at, orders[at])))
    .filter(
      found => found.payments.size > 1 and found.grade() == grade and found.slot() == charge.slot
    )
    .map(ids)
}

// Whether `found` has as many of the model's groups as it may, once each, and skips no smaller one.
fn is_best_of(found: [List<Int>], model: [List<Int>], limit: Int) -> Bool {
  smallest = model.map(group => group.size).sorted()[..min(model.size, limit)]
  found.map(group => group.size).sorted() == smallest
    and Set.of(found).size == found.size
    and found.all(group => model.has(group))
}

test "among orders of every kind, the groups are those that trying every subset finds" (
  orders: [Order; 7],
) {
  charged = cart_price(orders)
  usable = every_group()
    .filter(group => group.all(at => orders[at].kind is not some(:foreign | :too_old | :in_three)))
  slack = List.filled_by(7, at => if orders[at].kind == :rough {
    (orders[at].price + 20) / 10
  } else {
    0
  })

  exact =
    usable.filter(group => group.all(at => slack[at] == 0) and price_of(group, orders) == charged)
  rough = usable.filter(
    group => group.any(at => slack[at] > 0)
      and (price_of(group, orders) - charged).abs() <= group.sum(at => slack[at])
  )
  expect is_best_of(groups_found(charge_of(charged), orders, :exact), exact, 10)
  expect is_best_of(groups_found(charge_of(charged), orders, :estimate), rough, 3)
}

fn installment_of(price: Int, count: Int, is_first: Bool) -> Int {
  if is_first { price - price / count * (count - 1) } else { price / count }
}

test "on a marked line, the exact carts are those that trying every subset finds" (
  orders: [Order; 7],
  count: SmallCount,
  is_first: Bool,
) {
  charged = installment_of(cart_price(orders), count, is_first)
  exact = every_group().filter(
    group => installment_of(price_of(group, orders), count, is_first) == charged
      and group.all(at => match orders[at].kind else :plain {
        :plain => true
        :in_three => count == 3
        else => false
      })
  )
  charge = marked(charged, if is_first { 1 } else { count }, count)
  expect is_best_of(groups_found(charge, orders, :exact), exact, 10)
}

test "six orders are found in a full casebook, but not seven" {
  // Each has a bit of its own, so only one group can reach any total.
  orders = List.filled_by(30, at => paid(at, 1 << at))
  six: List<Int> = [0, 7, 13, 21, 28, 29]
  total = six.sum(at => 1 << at)
  expect find_leads(charge_of(total), orders).map(ids).filter(group => group.size > 1) == [six]
  expect find_leads(charge_of(total + 4), orders).all(lead => lead.payments.size == 1)
}

test "groups that need another rounding don't crowd out a rough one that doesn't" {
  rough = Payment { ..paid(0, 1000), is_rough: true }
  others = [paid(1, 2105), paid(2, 2105), paid(3, 2105), paid(4, 990), paid(5, 1010)]
  groups = find_leads(marked(1000, 2, 3), [rough] + others).map(ids).filter(group => group.size > 1)
  expect groups.size == 3 and groups.has([0, 4, 5])
}

test "thirty equal orders are searched at once, however near their sums come" {
  orders = List.filled_by(30, at => Payment { ..paid(at, 10_000), split: :into(24) })
  for (charge, count) in [
    (marked(2500, 2, 24), 10),
    (marked(2501, 1, 24), 3),
    (charge_of(2500), 10),
    (charge_of(2524), 0),
  ] {
    expect find_leads(charge, orders).size == count
  }
}

test "any tip from 1% to 25% is offered" (extra: u16, percent: TipPercent) {
  bill = Int(extra) + 1000
  expect theories(charge_of((bill * (100 + percent) + 50) / 100), [paid(1, bill)])
    == [:tip(percent)]
}

test "every installment of any cart is found, and is exact" (first: u16, second: u16, slot: Slot) {
  total = Int(first) + second + 200
  regular = total / slot.count
  amount = if slot.number == 1 { total - regular * (slot.count - 1) } else { regular }
  carts: List<List<Payment>> = [
    [paid(1, total)],
    [paid(1, Int(first) + 100), paid(2, Int(second) + 100)],
  ]
  for cart in carts {
    leads = find_leads(marked(amount, slot.number, slot.count), cart)
    expect leads.any(lead => lead.payments == cart and lead.grade() == :exact)
  }

  expect find_leads(charge_of(amount), [paid(1, total)]).any(lead => lead.grade() == :exact)
}

test "no payment makes the search panic" (charge: Charge, first: Payment, second: Payment) {
  for lead in find_leads(charge, [first, second]) { _ = lead.rows() }
}

test "a purchase may be from 35 days before the charge to 5 days after it" {
  for (date, count) in [
    ("2026-11-06", 0), ("2026-11-07", 1), ("2026-12-17", 1), ("2026-12-18", 0),
  ] {
    expect theories(charge_of(5000), [on(date, paid(1, 5000))]).size == count
  }
}

test "a converted price may be 15% from its estimate of R$ 118,40" {
  for (charged, count) in [(10_063, 0), (10_064, 1), (13_616, 1), (13_617, 0)] {
    expect theories(charge_of(charged), [in_dollars(1, 2000)]).size == count
  }
}

type Age = Int where -30 <= it <= 800

fn aged(age: Age?, payment: Payment) -> Payment {
  Payment {
    ..payment,
    date: age.map(days => day("2026-12-12").plus_days(-days) else panic("near")),
  }
}

// How many days before 12 December 2026 the plan began, if that day has this installment.
fn days_since_first(number: Int) -> Int {
  // From November back, and neither year has a leap day.
  lengths = [30, 31, 30, 31, 31, 30, 31, 30, 31, 28, 31, 31]
  List.filled_by(number - 1, at => lengths[at % 12]).sum()
}

// The line is dated either when the purchase was made, or when this installment is due.
fn fits_mark(age: Age?, slot: Slot) -> Bool {
  days = age else return true
  -5 <= days <= 35 or (slot.number > 1 and -20 <= days - days_since_first(slot.number) <= 35)
}

test "on a marked line, a purchase at the line's own price is one estimate, if its dates fit" (
  extra: u16,
  slot: Slot,
  split: payment.Split,
  age: Age?,
  is_rough: Bool,
  is_named: Bool,
) {
  price = Int(extra) + 100
  ride = aged(age, Payment { ..paid(1, price), what: "Uber ride", split, is_rough })
  leads = find_leads(
    Charge { ..charge_of(price, name: if is_named { "UBER" } else { "TRX" }), slot },
    [ride],
  )
  expect leads.size == if fits_mark(age, slot) { 1 } else { 0 }
  expect leads.all(
    lead => lead.grade() == :estimate and lead.gap() == 0 and not lead.can_be_contested()
  )
}

type Markup = Int where 60 <= it <= 140

test "on a marked line, a purchase is offered once if it's named or at most a quarter below" (
  extra: u16,
  markup: Markup,
  slot: Slot,
  other_count: Count,
  age: Age?,
  is_named: Bool,
  is_foreign: Bool,
) {
  price = Int(extra) + 10_000
  due = installment_of(price, slot.count, slot.number == 1)
  charge = Charge {
    ..charge_of(due * markup / 100, name: if is_named { "MAGALU" } else { "TRX" }),
    slot,
  }

  fridge = aged(age, if is_foreign { in_dollars(1, price) } else { paid(1, price) })
  for split in [payment.Split.unknown, :at_once, :into(slot.count), :into(other_count)] {
    is_near = due - slot.count < charge.amount and charge.amount * 100 <= due * 125
    is_her_count = split is :unknown or split == :into(slot.count)
    is_offered =
      fits_mark(age, slot) and (is_named or (is_near and is_her_count and not is_foreign))
    leads = find_leads(charge, [Payment { ..fridge, what: "Geladeira Magalu", split }])
    expect leads.map(lead => lead.slot()) == List.filled(if is_offered { 1 } else { 0 }, some(slot))
  }
}

test "an unmarked line that names a purchase is offered once by her count, while its plan runs" (
  price: Cents,
  charged: Cents,
  count: Count,
  age: Age?,
) {
  fridge = aged(age, Payment { ..paid(1, price), what: "Geladeira Magalu", split: :into(count) })
  is_running = -5 <= (age else 0) <= days_since_first(count) + 35
  leads = find_leads(charge_of(charged, name: "MAGALU"), [fridge])
  expect leads.map(lead => lead.slot()?.count else 0)
    == List.filled(if is_running { 1 } else { 0 }, Int(count))
  expect not leads.any(lead => lead.can_be_contested())
}

type Drift = Int where -4 <= it <= 4
type MonthsAgo = Int where 0 <= it <= 3
type Answer = this_count | another_count | not_sure
data PlanOrder { order: Order, answer: Answer?, months_ago: MonthsAgo? }

fn plan_payment(id: Int, drawn: PlanOrder, count: Count) -> Payment {
  split: payment.Split = match drawn.answer else :this_count {
    :this_count => :into(count)
    :another_count => :into(24)
    :not_sure => :unknown
  }

  usual = Payment {
    ..paid(id, drawn.order.price + 20),
    split,
    is_rough: drawn.order.kind == :rough,
  }

  aged(drawn.months_ago.map(months => months * 30), usual)
}

// Whether the line could be this installment of a cart that has this order in it.
fn could_be_in_cart(drawn: PlanOrder, number: Int, mark: Slot?) -> Bool {
  is_due = drawn.months_ago is none or drawn.months_ago == number - 1 or drawn.months_ago == number
  slot = mark else return is_due and drawn.answer is none | some(:this_count)
  is_recent = drawn.months_ago is some(0 | 1)
  number == slot.number and (is_due or is_recent) and drawn.answer != :another_count
}

test "marked or not, the carts in installments are those that trying every subset finds" (
  drawn: [PlanOrder; 7],
  count: SmallCount,
  is_first: Bool,
  is_marked: Bool,
  drift: Drift,
) {
  orders = drawn.map(one => one.order)
  payments = List.filled_by(7, at => plan_payment(at, drawn[at], count))
  mark: Slot? = if is_marked {
    Slot { number: if is_first { 1 } else { count }, count }
  } else {
    none
  }

  charged = installment_of(cart_price(orders), count, is_first) + drift

  var exact = List<List<Int>>(), near = List<List<Int>>()
  for group in every_group() {
    gap = List
        .filled_by(count, at => at + 1)
        .filter(number => group.all(at => could_be_in_cart(drawn[at], number, mark)))
        .map(
          number => (installment_of(price_of(group, orders), count, number == 1) - charged).abs()
        )
        .min()
      else continue
    slack = group.sum(at => if payments[at].is_rough { payments[at].amount / 10 } else { 0 })
    if gap == 0 and slack == 0 {
      exact.push(group)
    } else if gap < count + slack / count {
      near.push(group)
    }
  }

  // Other theories share the limits, so their groups are counted too.
  groups = find_leads(Charge { ..charge_of(charged), slot: mark }, payments)
    .filter(lead => lead.payments.size > 1)
  for (grade, model, limit) in [(lead.Grade.exact, exact, 10), (lead.Grade.estimate, near, 3)] {
    graded = groups.filter(group => group.grade() == grade)
    found = graded.filter(group => group.slot()?.count == count).map(ids)
    expect Set.of(found).size == found.size and found.all(group => model.has(group))

    // Past ten exact groups, she's told that there may be more, and that covers estimates too.
    may_miss = grade == :estimate and not is_marked and exact.size > 10
    expect graded.size <= limit
    expect may_miss or graded.size == min(graded.size - found.size + model.size, limit)
  }
}

test "any cart is offered, whichever installment its shop rounds up or down" (
  first: u16,
  second: u16,
  slot: Slot,
  is_marked: Bool,
) {
  cart = [
    Payment { ..paid(1, Int(first) + 1000), split: :into(slot.count) },
    Payment { ..paid(2, Int(second) + 1000), split: :into(slot.count) },
  ]
  total = cart.sum(order => order.amount)
  (down, up) = (total / slot.count, total.ceil_div(slot.count))
  for amount in [down, up, total - down * (slot.count - 1)] {
    charge = if is_marked { marked(amount, slot.number, slot.count) } else { charge_of(amount) }
    expect find_leads(charge, cart).count(lead => lead.payments == cart) == 1
  }
}

test "a name is offered if she spells it as the line does, but not a common word or part of one" {
  for (what, name, is_offered) in [
    ("Wal-Mart", "WAL-MART", true),
    ("Walmart", "WAL-MART", true),
    ("McDonald's", "MCDONALD'S", true),
    ("McDonald's", "MCDONALDS", true),
    ("C&A", "C&A", true),
    ("KFC", "KFC SHOPPING", true),
    ("Bar", "BARBEARIA", false),
    ("Loja", "LOJA", false),
  ] {
    leads = find_leads(line("12/12/2026 {name} 850,00"), [Payment { ..paid(1, 60_000), what }])
    expect leads.map(lead => lead.grade())
      == List.filled(if is_offered { 1 } else { 0 }, lead.Grade.estimate)
  }
}

test "a plan that's billed on the first of each month is still offered in its second year" {
  fridge = Payment {
    ..on("2025-10-01", paid(1, 240_000)),
    what: "Geladeira Magalu",
    split: :into(24),
  }

  for (text, grade) in [
    ("01/10/2026 MAGALU 12/24 100,00", lead.Grade.exact),
    ("01/11/2026 MAGALU 13/24 100,00", :exact),
    ("01/11/2026 MAGALU 13/24 112,00", :estimate),
    ("01/12/2026 MAGALU 14/24 100,00", :exact),
  ] {
    expect find_leads(line(text), [fridge]).map(lead => lead.grade()) == [grade]
  }
}

test "counting back to a month that's too short takes its last day" {
  // The first installment falls on 28 February.
  second = line("31/03/2026 LOJA 02/03 100,00")
  for (bought, count) in [("2026-01-23", 0), ("2026-01-24", 1)] {
    expect theories(second, [on(bought, paid(1, 30_000))]).size == count
  }
}

type Delay = Int where -5 <= it <= 35
type Start = Int where 0 <= it <= 1460

test "each month of any plan is exact and has its own number, for one order or a cart" (
  start: Start,
  delay: Delay,
  count: Count,
  is_cart: Bool,
  is_marked: Bool,
) {
  first = day("2023-01-01").plus_days(start) else panic("near")
  date = first.plus_days(-delay)
  prices: List<Cents> = if is_cart { [7000 * count, 3000 * count] } else { [10_000 * count] }
  orders =
    List.filled_by(prices.size, at => Payment { ..paid(at, prices[at]), date, split: :into(count) })
  for number in 1..=count {
    slot = Slot { number, count }
    charge = Charge {
      ..charge_of(10_000),
      date: first.plus_months(number - 1) else panic("near"),
      slot: if is_marked { slot } else { none },
    }

    [found] = find_leads(charge, orders) else panic("{number}/{count} has no lead")
    expect found.payments == orders and found.grade() == :exact

    // With no mark, the number is a guess, which is right if the plan began soon enough.
    if is_marked or delay <= 10 { expect found.slot() == slot }
  }
}
