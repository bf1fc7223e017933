// A lead is one way that remembered payments could have become a charge. This file does its
// arithmetic, and is the only place that decides whether it's exact.
import json { Json }
import ./charge { Charge, Slot }
import ./installments
import ./money
import ./payment { Payment }

// What a bank typically adds to a foreign price, in thousandths: its margin on the rate, and then
// the IOF tax.
pub const spread_thousandths = 40
pub const iof_thousandths = 35

pub type TipPercent = Int where 1 <= it <= 25

// A lead is at an `other_price` if its amounts disagree, and yet the line names its purchase, or
// she said yes to it before a correction.
pub type Theory =
  | as_paid  // One payment was billed as it was, or several were billed together.
  | installment(Slot)
  | tip(TipPercent)
  | converted
  | other_price
  | same_price  // The line is marked as an installment, and yet it's for the whole price.
  | near_installment(Slot)  // The plan is off by more than its rounding, or isn't the one she gave.

// Saved interviews have that case under its earlier name.
pub Theory is Json { other_price as "same_name" }

pub table Grade | label: Str {
  exact         | "Exact match"
  estimate      | "Estimate"
}

pub data Lead { charge: Charge, payments: List<Payment>, theory: Theory }
pub Lead is Json

// One line of the sum that's shown for a lead.
pub data Row { term: Term, cents: Int }
pub type Term = price(Payment) | other_installments(count: Int) | tip(TipPercent) | spread | iof

pub fn in_reais(payment: Payment) -> Size {
  exchange = payment.exchange else return payment.amount
  (payment.amount * exchange.rate.units + 5000) / 10_000
}

// The installment that the sum works out, if it does.
pub fn Lead.slot(self) -> Slot? {
  if @theory is :installment(slot) | :near_installment(slot) { slot } else { none }
}

pub fn Lead.subtotal(self) -> Size { @payments.sum(in_reais) }

pub fn Lead.is_converted(self) -> Bool {
  is_foreign = @payments.any(payment => payment.exchange is not none)
  @theory is :converted or (@theory is :near_installment(_) and is_foreign)
}

// The price in reais, with the bank's fees if it's converted.
pub fn Lead.whole_price(self) -> Size {
  subtotal = @subtotal()
  if not @is_converted() { return subtotal }
  subtotal + spread_on(subtotal) + iof_on(subtotal + spread_on(subtotal))
}

// What the charge would be if the lead were right.
pub fn Lead.expected(self) -> Int {
  price = @whole_price()
  match @theory {
    :as_paid | :other_price | :same_price | :converted => price
    :installment(slot) | :near_installment(slot) => installments.amount_of(slot, price)
    :tip(percent) => price + money.thousandths_of(price, percent * 10)
  }
}

fn spread_on(cents: Int) -> Int { money.thousandths_of(cents, spread_thousandths) }

pub fn iof_on(cents: Int) -> Int { money.thousandths_of(cents, iof_thousandths) }

// How much of the charge the lead leaves unexplained. It's negative if the lead comes to more.
pub fn Lead.gap(self) -> Int { @charge.amount - @expected() }

pub fn Lead.rows(self) -> List<Row> {
  // Anyone who adds up the rows gets the total that's printed under them.
  claim result.sum(row => row.cents) == @expected()

  var rows = @payments.map(payment => Row { term: :price(payment), cents: in_reais(payment) })
  if @is_converted() {
    spread = spread_on(@subtotal())
    rows.push(Row { term: :spread, cents: spread })
    rows.push(Row { term: :iof, cents: @whole_price() - @subtotal() - spread })
  }

  added = @expected() - @whole_price()
  match @theory {
    :as_paid | :other_price | :same_price | :converted => {}
    :installment(slot) | :near_installment(slot) =>
      rows.push(Row { term: :other_installments(slot.count - 1), cents: added })
    :tip(percent) => rows.push(Row { term: :tip(percent), cents: added })
  }

  rows
}

// The brief's rule, written from the remembered amounts alone. For an installment, the others are
// all equal, and the first is whatever brings them up to the price.
spec fn adds_up_to_the_centavo(lead: Lead) -> Bool {
  price = lead.payments.sum(payment => payment.amount)
  match lead.theory {
    :as_paid => lead.charge.amount == price
    :installment(slot) if slot.number == 1 =>
      lead.charge.amount + (slot.count - 1) * (price / slot.count) == price
    :installment(slot) => lead.charge.amount == price / slot.count
    else => false
  }
}

// A mark on the line says which installment it is, and she may have said how many there were.
pub spec fn keeps_to_the_plan(lead: Lead) -> Bool {
  slot: Slot? = if lead.theory is :installment(own) | :near_installment(own) { own } else { none }
  (lead.charge.slot is none or lead.charge.slot == slot) and every payment in lead.payments {
    match payment.split {
      :unknown => true
      :at_once => slot is none
      :into(count) => slot?.count == count
    }
  }
}

// Only an estimate for one purchase on a marked line may depart from her count, and only one at the
// line's own price may depart from the mark.
pub spec fn respects_the_plan(lead: Lead) -> Bool {
  may_depart = lead.charge.slot is some(mark)
    and (lead.theory is :same_price or lead.theory == :near_installment(mark))
  keeps_to_the_plan(lead) or (may_depart and lead.payments.size == 1)
}

// Whether the theory agrees with the line's mark, and with how this payment was split.
pub fn Lead.agrees_with(self, payment: Payment) -> Bool {
  if @slot() is some(slot) {
    agrees_with_line = @charge.slot is none or @charge.slot == slot
    return agrees_with_line and (payment.split is :unknown or payment.split == :into(slot.count))
  }

  // If a whole price matched a line marked "03/10", the shop would be billing it ten times.
  @charge.slot is none and payment.split is not :into(_)
}

pub spec fn is_exact(lead: Lead) -> Bool {
  has_no_guess = lead.payments.all(payment => not payment.is_rough and payment.exchange is none)
  has_no_guess and keeps_to_the_plan(lead) and adds_up_to_the_centavo(lead)
}

pub fn Lead.grade(self) -> Grade {
  claim (result == :exact) == is_exact(self)

  // Nobody is told that a match is exact while the sum beside it shows a difference.
  claim if result == :exact { @rows().sum(row => row.cents) == @charge.amount }

  // A tip or an exchange rate is a guess, even when it happens to land on the centavo.
  is_plain_sum = @theory is :as_paid | :installment(_)
  is_known = @payments.all(payment => payment.is_known_in_reais() and @agrees_with(payment))
  if is_plain_sum and is_known and @gap() == 0 { :exact } else { :estimate }
}

// What a line is measured against, to tell how much she was overcharged.
pub type Basis = whole_price | installment(mark: Slot)

// Contesting a lead, drafting its letter and correcting its line all go by this.
pub fn Lead.overcharge_basis(self) -> Basis {
  ([payment], some(mark)) = (@payments, @charge.slot) else return :whole_price
  price = @whole_price()

  // Below the price, a marked line is an installment. Above it, the mark may be a date, unless she
  // gave that count herself.
  is_her_count = payment.split == :into(mark.count)
  is_installment = @charge.amount < price or (@charge.amount > price and is_her_count)
  if is_installment { :installment(mark) } else { :whole_price }
}

// Whether it could be the right purchase, and still have been billed wrongly: a trial that she may
// have canceled, or a known price or installment that the shop added to.
pub fn Lead.can_be_contested(self) -> Bool {
  [payment] = @payments else return false
  is_more = match @theory {
    :tip(_) | :other_price => payment.amount < @charge.amount
    :near_installment(slot) =>
      @overcharge_basis() is :installment(mark) and mark == slot and @expected() < @charge.amount
    else => false
  }

  payment.source is :trial or (payment.is_known_in_reais() and is_more)
}

// Whether a no to this lead is a no to `other` too, which may be for the line as it was corrected
// since. A no to an estimate says nothing of an exact match.
pub fn Lead.rules_out(self, other: Lead) -> Bool {
  claim if self == other { result }

  @payments == other.payments
    and are_alike(@theory, other.theory)
    and (@grade() == :exact or other.grade() != :exact)
}

// The size of a tip and the number of an installment follow the line, so they're left aside.
fn are_alike(one: Theory, another: Theory) -> Bool {
  match one {
    :as_paid | :other_price | :same_price => another is :as_paid | :other_price | :same_price
    :installment(slot) | :near_installment(slot) =>
      another is :installment(other) | :near_installment(other) and other.count == slot.count
    :tip(_) => another is :tip(_)
    :converted => another is :converted
  }
}
