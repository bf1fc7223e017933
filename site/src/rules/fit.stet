// Decides whether a lead is worth asking about: its payments have to be of the right kind, made at
// the right time, and near enough in amount.
import time
import ./charge { Slot }
import ./lead { Lead }
import ./names
import ./payment { Payment }

// A remembered date may be a few days late, and a shop may not bill until it ships.
const days_early = 5
pub const days_late = 35

// A bank may post an installment on its own billing day, before a whole month has passed.
const days_before_month = 20

const rough_percent = 10
const exchange_percent = 15

// What interest or delivery may add to an installment.
const markup_percent = 25

pub fn is_plausible(lead: Lead) -> Bool {
  lead.payments.all(payment => suits(lead, payment) and is_timely(lead, payment)) and is_close(lead)
}

pub fn fits_but_for_dates(lead: Lead) -> Bool {
  lead.payments.all(payment => suits(lead, payment)) and is_close(lead)
}

// Whether the theory agrees with the statement line, and with how the payment was made. A name on
// the line makes up for a foreign price or another count, but only in an estimate.
pub fn suits(lead: Lead, payment: Payment) -> Bool {
  if lead.theory is :near_installment(slot) {
    if lead.charge.slot is none { return payment.split == :into(slot.count) and is_named(lead) }
    return lead.charge.slot == slot
      and ((payment.exchange is none and lead.agrees_with(payment)) or is_named(lead))
  }

  if (payment.exchange is not none) != (lead.theory is :converted) { return false }
  if lead.theory is :same_price { return lead.charge.slot is not none }
  lead.agrees_with(payment) and not (lead.theory is :tip(_) and payment.source is :trial)
}

pub fn is_timely(lead: Lead, payment: Payment) -> Bool {
  days = days_since(lead, payment) else return true

  // A subscription goes on billing, however long ago its trial began.
  if payment.source is :trial { return days >= -days_early }

  is_recent = -days_early <= days <= days_late
  slot = lead.slot() else (lead.charge.slot else return is_recent)
  if slot.number == 1 { return is_recent }

  // Some banks print the day of the purchase on every installment.
  is_due =
    days_to_first(lead, slot, payment) is some(wait) and -days_before_month <= wait <= days_late
  is_due or (is_recent and lead.charge.slot is not none)
}

// If a plan's first installment fits its purchase's date, so does each later one that's billed on
// the same day of the month.
pub proof fn stays_timely(first: Lead, later: Lead, payment: Payment) {
  spec (start, date) = (first.charge.date, later.charge.date)

  require first.slot()?.number == 1 and is_timely(first, payment)
  require later.slot() is some(slot)
    and date.day == start.day
    and (date.year - start.year) * 12 + date.month - start.month == slot.number - 1

  claim is_timely(later, payment)
}

fn days_since(lead: Lead, payment: Payment) -> Int? {
  time.days_between(try payment.date, lead.charge.date)
}

// The days from the purchase to its first installment, counting back from this one by calendar
// months. A month that's too short gives its last day.
fn days_to_first(lead: Lead, slot: Slot, payment: Payment) -> Int? {
  time.days_between(try payment.date, try lead.charge.date.plus_months(1 - slot.number))
}

// How many days the charge is from when this installment would be due.
pub fn days_off(lead: Lead) -> Int {
  slot = lead.slot() else return 0
  lead.payments.sum(payment => (days_to_first(lead, slot, payment) else 0).abs())
}

// How far from its remembered amount a payment may really have been.
pub fn leeway(payment: Payment) -> Int {
  if payment.is_rough { payment.amount * rough_percent / 100 } else { 0 }
}

fn is_close(lead: Lead) -> Bool {
  gap = lead.gap().abs()
  match lead.theory {
    :as_paid => gap <= lead.payments.sum(leeway)
    :installment(slot) => {
      // With any number of installments to choose from, something would always come close.
      is_count_known =
        lead.charge.slot is not none or lead.payments.any(payment => payment.split is :into(_))
      if not is_count_known { return lead.grade() == :exact }

      // A shop that puts the odd centavos elsewhere is off by fewer than one for each installment.
      gap < slot.count + lead.payments.sum(leeway) / slot.count
    }
    :tip(_) => gap <= lead.subtotal() / 200 + 1
    :converted => lead.payments.all(payment => is_close_abroad(lead, payment))
    :other_price => is_named(lead)
    :same_price => gap == 0
    :near_installment(_) =>
      0 <= lead.gap() * 100 <= lead.expected() * markup_percent or is_named(lead)
  }
}

// A foreign price that's printed on the line is better evidence than any guess at the rate.
fn is_close_abroad(lead: Lead, payment: Payment) -> Bool {
  if is_named(lead) { return true }
  printed = lead.charge.foreign_price
    else return lead.gap().abs() <= lead.expected() * exchange_percent / 100
  payment.exchange?.currency == printed.currency
    and (payment.amount - printed.amount).abs() <= leeway(payment)
}

pub fn is_named(lead: Lead) -> Bool {
  lead.payments.any(payment => names.mentions(lead.charge.name, payment.what))
}
