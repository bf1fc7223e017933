// Which groups of orders the search offers.
import ./charge { Count }
import ./helpers {
  aged, bought_on, charge_of, ids, in_dollars, installment_of, marked, paid, theories_for,
}
import ./search { find_leads }

type Price = Int where 1 <= it <= 12

test "orders are combined only if they were made near the charge" {
  orders = [
    bought_on("2026-12-10", paid(1, 4990)), paid(2, 9999), bought_on("2026-12-11", paid(3, 2345)),
  ]
  expect find_leads(charge_of(7335), orders).map(ids) == [[1, 3]]
  for date in ["2026-11-06", "2026-12-18"] {
    expect theories_for(charge_of(7335), [orders[0], bought_on(date, orders[2])]).is_empty()
  }
}

test "a rough order makes its group an estimate, and may be a tenth off" {
  orders = [paid(1, 4990), Payment { ..paid(2, 2000), is_rough: true }]
  expect find_leads(charge_of(7190), orders).map(lead => lead.grade()) == [:estimate]
  expect theories_for(charge_of(7191), orders).is_empty()
}

test "the exact groups are those that trying every subset finds" (
  prices: [Price; 7],
  charged: Price,
) {
  orders = List.filled_by(7, at => paid(at, prices[at]))
  var model = List<List<Int>>()
  for mask in 0..128 {
    group = orders.filter(order => (mask >> order.id) & 1 == 1)
    if 2 <= group.size <= 6 and group.sum(order => order.amount) == charged * 3 {
      model.push(group.map(order => order.id))
    }
  }

  found = find_leads(charge_of(charged * 3), orders).filter(lead => lead.payments.size > 1).map(ids)
  expect found.size == min(model.size, 10) and Set.of(found).size == found.size
  expect found.all(group => model.has(group))
}

type OrderKind = plain | rough | foreign | too_old | paid_at_once | in_three
type SmallCount = Int where 2 <= it <= 4
data Order { price: Price, kind: OrderKind?, is_in_cart: Bool }

// The prices are close together, so that many groups come near the charge.
fn payment_for(id: Int, order: Order) -> Payment {
  usual = paid(id, order.price + 20)
  match order.kind else :plain {
    :plain => usual
    :rough => Payment { ..usual, is_rough: true }
    :foreign => in_dollars(id, usual.amount)
    :too_old => bought_on("2025-01-01", usual)
    :paid_at_once => Payment { ..usual, split: :at_once }
    :in_three => Payment { ..usual, split: :into(3) }
  }
}

// The positions in every group of two to six of the seven orders.
fn every_group() -> List<List<Int>> {
  List
    .filled_by(128, mask => List.filled_by(7, at => at).filter(at => (mask >> at) & 1 == 1))
    .filter(group => 2 <= group.size <= 6)
}

fn price_of(group: [Int], orders: [Order]) -> Int { group.sum(at => orders[at].price + 20) }

fn cart_price(orders: [Order]) -> Int {
  max(price_of(List.filled_by(7, at => at).filter(at => orders[at].is_in_cart), orders), 42)
}

// The groups that read the line as it's marked: as that installment, or else as a whole price.
fn groups_found(charge: Charge, orders: [Order], grade: lead.Grade) -> List<List<Int>> {
  find_leads(charge, List.filled_by(7, at => payment_for(at, orders[at])))
    .filter(
      found => found.payments.size > 1 and found.grade() == grade and found.slot() == charge.slot
    )
    .map(ids)
}

// Whether `found` has as many of the model's groups as it may, once each, and skips no smaller one.
fn is_best_of(found: [List<Int>], model: [List<Int>], limit: Int) -> Bool {
  smallest = model.map(group => group.size).sorted()[..min(model.size, limit)]
  found.map(group => group.size).sorted() == smallest
    and Set.of(found).size == found.size
    and found.all(group => model.has(group))
}

test "among orders of every kind, the groups are those that trying every subset finds" (
  orders: [Order; 7],
) {
  charged = cart_price(orders)
  usable = every_group()
    .filter(group => group.all(at => orders[at].kind is not some(:foreign | :too_old | :in_three)))
  slack = List.filled_by(7, at => if orders[at].kind == :rough {
    (orders[at].price + 20) / 10
  } else {
    0
  })

  exact =
    usable.filter(group => group.all(at => slack[at] == 0) and price_of(group, orders) == charged)
  rough = usable.filter(
    group => group.any(at => slack[at] > 0)
      and (price_of(group, orders) - charged).abs() <= group.sum(at => slack[at])
  )
  expect is_best_of(groups_found(charge_of(charged), orders, :exact), exact, 10)
  expect is_best_of(groups_found(charge_of(charged), orders, :estimate), rough, 3)
}

test "on a marked line, the exact carts are those that trying every subset finds" (
  orders: [Order; 7],
  count: SmallCount,
  is_first: Bool,
) {
  charged = installment_of(cart_price(orders), count, is_first)
  exact = every_group().filter(
    group => installment_of(price_of(group, orders), count, is_first) == charged
      and group.all(at => match orders[at].kind else :plain {
        :plain => true
        :in_three => count == 3
        else => false
      })
  )
  charge = marked(charged, if is_first { 1 } else { count }, count)
  expect is_best_of(groups_found(charge, orders, :exact), exact, 10)
}

test "six orders are found in a full casebook, but not seven" {
  // Each has a bit of its own, so only one group can reach any total.
  orders = List.filled_by(30, at => paid(at, 1 << at))
  six: List<Int> = [0, 7, 13, 21, 28, 29]
  total = six.sum(at => 1 << at)
  expect find_leads(charge_of(total), orders).map(ids).filter(group => group.size > 1) == [six]
  expect find_leads(charge_of(total + 4), orders).all(lead => lead.payments.size == 1)
}

test "groups that need another rounding don't crowd out a rough one that doesn't" {
  rough = Payment { ..paid(0, 1000), is_rough: true }
  others = [paid(1, 2105), paid(2, 2105), paid(3, 2105), paid(4, 990), paid(5, 1010)]
  groups = find_leads(marked(1000, 2, 3), [rough] + others).map(ids).filter(group => group.size > 1)
  expect groups.size == 3 and groups.has([0, 4, 5])
}

test "thirty equal orders are searched at once, however near their sums come" {
  orders = List.filled_by(30, at => Payment { ..paid(at, 10_000), split: :into(24) })
  for (charge, count) in [
    (marked(2500, 2, 24), 10),
    (marked(2501, 1, 24), 3),
    (charge_of(2500), 10),
    (charge_of(2524), 0),
  ] {
    expect find_leads(charge, orders).size == count
  }
}

test "every installment of any cart is found, and is exact" (first: u16, second: u16, slot: Slot) {
  total = Int(first) + second + 200
  regular = total / slot.count
  amount = if slot.number == 1 { total - regular * (slot.count - 1) } else { regular }
  carts: List<List<Payment>> = [
    [paid(1, total)],
    [paid(1, Int(first) + 100), paid(2, Int(second) + 100)],
  ]
  for cart in carts {
    leads = find_leads(marked(amount, slot.number, slot.count), cart)
    expect leads.any(lead => lead.payments == cart and lead.grade() == :exact)
  }

  expect find_leads(charge_of(amount), [paid(1, total)]).any(lead => lead.grade() == :exact)
}

type Drift = Int where -4 <= it <= 4
type MonthsAgo = Int where 0 <= it <= 3
type Answer = this_count | another_count | not_sure
data PlanOrder { order: Order, answer: Answer?, months_ago: MonthsAgo? }

fn plan_payment(id: Int, drawn: PlanOrder, count: Count) -> Payment {
  split: payment.Split = match drawn.answer else :this_count {
    :this_count => :into(count)
    :another_count => :into(24)
    :not_sure => :unknown
  }

  usual = Payment {
    ..paid(id, drawn.order.price + 20),
    split,
    is_rough: drawn.order.kind == :rough,
  }

  aged(drawn.months_ago.map(months => months * 30), usual)
}

// Whether the line could be this installment of a cart that has this order in it.
fn could_be_in_cart(drawn: PlanOrder, number: Int, mark: Slot?) -> Bool {
  is_due = drawn.months_ago is none or drawn.months_ago == number - 1 or drawn.months_ago == number
  slot = mark else return is_due and drawn.answer is none | some(:this_count)
  is_recent = drawn.months_ago is some(0 | 1)
  number == slot.number and (is_due or is_recent) and drawn.answer != :another_count
}

test "marked or not, the carts in installments are those that trying every subset finds" (
  drawn: [PlanOrder; 7],
  count: SmallCount,
  is_first: Bool,
  is_marked: Bool,
  drift: Drift,
) {
  orders = drawn.map(one => one.order)
  payments = List.filled_by(7, at => plan_payment(at, drawn[at], count))
  mark: Slot? = if is_marked {
    Slot { number: if is_first { 1 } else { count }, count }
  } else {
    none
  }

  charged = installment_of(cart_price(orders), count, is_first) + drift

  var exact = List<List<Int>>(), near = List<List<Int>>()
  for group in every_group() {
    gap = List
        .filled_by(count, at => at + 1)
        .filter(number => group.all(at => could_be_in_cart(drawn[at], number, mark)))
        .map(
          number => (installment_of(price_of(group, orders), count, number == 1) - charged).abs()
        )
        .min()
      else continue
    slack = group.sum(at => if payments[at].is_rough { payments[at].amount / 10 } else { 0 })
    if gap == 0 and slack == 0 {
      exact.push(group)
    } else if gap < count + slack / count {
      near.push(group)
    }
  }

  // Other theories share the limits, so their groups are counted too.
  groups = find_leads(Charge { ..charge_of(charged), slot: mark }, payments)
    .filter(lead => lead.payments.size > 1)
  for (grade, model, limit) in [(lead.Grade.exact, exact, 10), (lead.Grade.estimate, near, 3)] {
    graded = groups.filter(group => group.grade() == grade)
    found = graded.filter(group => group.slot()?.count == count).map(ids)
    expect Set.of(found).size == found.size and found.all(group => model.has(group))

    // Past ten exact groups, she's told that there may be more, and that covers estimates too.
    may_miss = grade == :estimate and not is_marked and exact.size > 10
    expect graded.size <= limit
    expect may_miss or graded.size == min(graded.size - found.size + model.size, limit)
  }
}

test "any cart is offered, whichever installment its shop rounds up or down" (
  first: u16,
  second: u16,
  slot: Slot,
  is_marked: Bool,
) {
  cart = [
    Payment { ..paid(1, Int(first) + 1000), split: :into(slot.count) },
    Payment { ..paid(2, Int(second) + 1000), split: :into(slot.count) },
  ]
  total = cart.sum(order => order.amount)
  (down, up) = (total / slot.count, total.ceil_div(slot.count))
  for amount in [down, up, total - down * (slot.count - 1)] {
    charge = if is_marked { marked(amount, slot.number, slot.count) } else { charge_of(amount) }
    expect find_leads(charge, cart).count(lead => lead.payments == cart) == 1
  }
}
