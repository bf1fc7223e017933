// When one payment has to be offered for a charge, as the README words it. The search's claims are
// judged by this, so it takes no limit or helper from the search.
import time
import ./charge { Charge, Slot, max_installments }
import ./lead { Lead, is_exact }
import ./names
import ./payment { Payment }

pub spec fn is_in_time(charge: Charge, payment: Payment, number: Int) -> Bool {
  bought = payment.date else return true
  days = time.days_between(bought, charge.date)
  if payment.source is :trial { return days >= -5 }
  if number == 1 { return -5 <= days <= 35 }
  is_due = charge.date.plus_months(1 - number) is some(first)
    and -20 <= time.days_between(bought, first) <= 35
  is_due or (charge.slot is not none and -5 <= days <= 35)
}

pub spec fn matches_whole(charge: Charge, payment: Payment) -> Bool {
  not payment.is_rough
    and payment.exchange is none
    and charge.slot is none
    and payment.split is :unknown | :at_once
    and charge.amount == payment.amount
    and is_in_time(charge, payment, 1)
}

pub spec fn due_at(slot: Slot, price: Int) -> Int {
  regular = price / slot.count
  if slot.number == 1 { price - regular * (slot.count - 1) } else { regular }
}

pub spec fn matches_installment(charge: Charge, payment: Payment, slot: Slot) -> Bool {
  not payment.is_rough
    and payment.exchange is none
    and (charge.slot is none or charge.slot == slot)
    and (payment.split is :unknown or payment.split == :into(slot.count))
    and charge.amount == due_at(slot, payment.amount)
    and is_in_time(charge, payment, slot.number)
}

// The mark may be a date or an installment, and the dates may fit either.
spec fn has_the_marked_price(charge: Charge, payment: Payment) -> Bool {
  slot = charge.slot else return false
  payment.exchange is none
    and payment.amount == charge.amount
    and (is_in_time(charge, payment, 1) or is_in_time(charge, payment, slot.number))
}

// The dates fit the marked installment, or else one of those that she gave, or else a whole price.
spec fn do_dates_fit(charge: Charge, payment: Payment) -> Bool {
  if charge.slot is some(slot) { return is_in_time(charge, payment, slot.number) }
  :into(count) = payment.split else return is_in_time(charge, payment, 1)
  any number in 1..=count { is_in_time(charge, payment, number) }
}

spec fn is_a_little_above(charge: Charge, payment: Payment) -> Bool {
  slot = charge.slot else return false
  due = due_at(slot, payment.amount)
  payment.exchange is none
    and (payment.split is :unknown or payment.split == :into(slot.count))
    and due <= charge.amount
    and charge.amount * 4 <= due * 5
}

// It may not add up, but a letter mustn't deny it before she has been asked.
pub spec fn is_likely(charge: Charge, payment: Payment) -> Bool {
  is_suggested = names.mentions(charge.name, payment.what) or is_a_little_above(charge, payment)
  has_the_marked_price(charge, payment) or (is_suggested and do_dates_fit(charge, payment))
}

// Equal installments can't be told apart, so any exact one of the same plan will do.
pub spec fn is_exact_plan(lead: Lead, payment: Payment, count: Int) -> Bool {
  lead.payments == [payment]
    and lead.theory is :installment(slot)
    and slot.count == count
    and is_exact(lead)
}

// Each way in which the payment matches is among the leads, and a likely payment has a lead to
// itself.
pub spec fn is_covered(charge: Charge, payment: Payment, leads: [Lead]) -> Bool {
  opaque

  covers_whole(charge, payment, leads)
    and covers_plans_below(max_installments + 1, charge, payment, leads)
    and if is_likely(charge, payment) {
      any lead in leads { lead.payments == [payment] }
    }
}

pub spec fn covers_whole(charge: Charge, payment: Payment, leads: [Lead]) -> Bool {
  if matches_whole(charge, payment) {
    any lead in leads {
      lead.payments == [payment] and lead.theory is :as_paid and is_exact(lead)
    }
  } else {
    true
  }
}

pub spec fn covers_plans_below(end: Int, charge: Charge, payment: Payment, leads: [Lead]) -> Bool {
  every slot: Slot {
    if slot.count < end and matches_installment(charge, payment, slot) {
      any lead in leads { is_exact_plan(lead, payment, slot.count) }
    }
  }
}

// Adding leads, or putting them in another order, loses no match.
pub proof fn stays_covered(charge: Charge, payment: Payment, some_leads: [Lead], more: [Lead]) {
  about is_covered(charge, payment, some_leads), is_covered(charge, payment, more)

  require is_covered(charge, payment, some_leads)
  require every lead in some_leads { more.has(lead) }

  claim is_covered(charge, payment, more)
}

// The leads that rule these out have each of their matches, even if they're from before a
// correction.
pub proof fn covered_by_refusals(
  charge: Charge,
  payment: Payment,
  leads: [Lead],
  rejected: [Lead],
) {
  about is_covered(charge, payment, leads), is_covered(charge, payment, rejected)

  require is_covered(charge, payment, leads)
  require every lead in leads {
    any earlier in rejected { earlier.rules_out(lead) }
  }

  claim is_covered(charge, payment, rejected)
}
