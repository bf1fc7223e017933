// A second line that would fit a purchase which already explains another, and what to advise about
// it. She may accept the line on this advice alone. near_misses.stet words it, and has its tests.
import ./casebook { Casebook }
import ./charge { Charge }
import ./fit
import ./lead { Lead }
import ./payment { Payment }
import ./search

// `lead` is what this line would have if the purchase were free. `what` is her name for that
// purchase, and `other` is the line that it explains.
pub data Repeat { lead: Lead, what: Text, other: Charge, is_other_contested: Bool, kind: Kind }

pub type Kind =
  | same_purchase  // Nothing suggests that it's for another month.
  | subscription
  | plan(Advice)

pub type Advice =
  | another_month  // It's just what the other line leads her to expect.
  | whole_price_billed
  | installment_billed(number: Int)
  | higher(by: Int)
  | check_the_plan

// Takes the best lead that has a payment in use, and that doesn't seem to fit by chance.
pub fn find(book: Casebook, charge: Charge) -> Repeat? {
  for lead in search.find_leads(charge, book.payments.values()) {
    payment = lead.payments.first_where(payment => not book.is_free(payment.id)) else continue
    finding = book.finding_using(payment.id) else continue
    taken = finding.lead() else continue
    kind = kind_of(book, lead, payment, taken) else continue
    is_other_contested = finding is :contested(_)
    return Repeat { lead, what: payment.what, other: taken.charge, is_other_contested, kind }
  }

  none
}

// `taken` is the lead that she confirmed or contested for the other line.
fn kind_of(book: Casebook, lead: Lead, payment: Payment, taken: Lead) -> Kind? {
  (charge, other) = (lead.charge, taken.charge)
  if payment.source is :trial {
    is_same_bill = other.date == charge.date and other.slot == charge.slot
    return if is_same_bill { :same_purchase } else { :subscription }
  }

  if may_continue(lead, other) { return :plan(advice(book, charge, taken)) }

  // An estimate often fits by chance, so it takes the same description to think that it's billed
  // again.
  if lead.grade() == :exact or other.name == charge.name { :same_purchase } else { none }
}

// Whether the lead may be another month of the plan on the other line. A loose fit is too common to
// say so without the name or the same count.
fn may_continue(lead: Lead, other: Charge) -> Bool {
  match lead.theory {
    :installment(_) => true
    :near_installment(_) | :same_price =>
      fit.is_named(lead) or other.slot?.count == lead.charge.slot?.count
    else => false
  }
}

pub fn advice(book: Casebook, charge: Charge, taken: Lead) -> Advice {
  spec other = taken.charge

  // It's called another month just if the marks say so, it's no higher, and it wasn't billed.
  claim (result is :another_month)
    == (taken.slot() is some(plan)
      and charge.slot is some(mark)
      and other.slot is some(other_mark)
      and mark.count == other_mark.count
      and mark.number != other_mark.number
      and charge.amount < other.amount + plan.count
      and not has_accounted_for(book, charge))

  // She's never led to pay for a line again, or to pay more than a few odd centavos extra.
  claim if result is :another_month {
    charge.slot != other.slot
      and charge.amount - other.amount < 24
      and every id, line in book.charges {
        if line.name == charge.name and book.findings.get(id) is some(finding) {
          finding is not :recognized and line.amount != charge.amount
        }
      }
  }

  // Otherwise, she's told the first of these that's true.
  claim (result is :whole_price_billed) == (taken.slot() is none)
  claim if taken.slot() is some(plan) {
    if charge.slot is some(mark) and (other.slot == mark or has_accounted_for(book, charge)) {
      result == :installment_billed(mark.number)
    } else if charge.amount >= other.amount + plan.count {
      result is :higher(by) and other.amount + by == charge.amount
    } else {
      result is :another_month | :check_the_plan
    }
  }

  plan = taken.slot() else return :whole_price_billed
  if charge.slot is some(mark) and (taken.charge.slot == mark or has_accounted_for(book, charge)) {
    return :installment_billed(mark.number)
  }

  // Wherever a shop puts the odd centavos, there are fewer than one for each installment.
  excess = charge.amount - taken.charge.amount
  if excess >= plan.count { return :higher(excess) }

  is_one_plan = charge.slot is some(mark) and taken.charge.slot?.count == mark.count
  if is_one_plan { :another_month } else { :check_the_plan }
}

// Whether she has recognized a line with this description, or explained one that has its amount
// too. At another amount, a line that a purchase explains is a second plan from the same shop.
fn has_accounted_for(book: Casebook, charge: Charge) -> Bool {
  book.charges.any(
    (id, line) => line.name == charge.name
      and book.findings.get(id) is some(finding)
      and (finding is :recognized or line.amount == charge.amount)
  )
}
