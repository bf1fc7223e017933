// Works a lead that she has said yes to out again, once its line has been corrected. She has
// vouched for its payments, so they stay, however badly they now fit.
import ./charge { Charge }
import ./fit
import ./lead { Lead, Theory, is_exact }
import ./must_offer { due_at }
import ./numbering
import ./payment { Payment }
import ./search

pub fn confirmed(lead: Lead, charge: Charge) -> Lead {
  claim result.charge == charge and result.payments == lead.payments

  // It's exact if the payments now make the whole line, or its marked installment.
  spec plain = if charge.slot is some(mark) { Theory.installment(mark) } else { Theory.as_paid }
  claim if is_exact(Lead { ..lead, charge, theory: plain }) { is_exact(result) }

  moved = Lead { ..lead, charge }
  whole = Lead { ..moved, theory: whole_theory(moved) }
  if whole.grade() == :exact { return whole }

  slot = charge.slot else (numbering.after_correction(moved) else return whole)
  planned = Lead { ..moved, theory: :installment(slot) }
  if fit.fits_but_for_dates(planned) { return planned }

  near = Lead { ..moved, theory: :near_installment(slot) }
  is_same_plan = lead.slot() is not none and charge.slot == lead.charge.slot

  // A mark may be a date, so otherwise it's whichever sum comes nearer.
  if is_same_plan or near.gap().abs() < whole.gap().abs() { near } else { whole }
}

// How the payments could have been billed whole. It only has a tip if she agreed to one.
fn whole_theory(lead: Lead) -> Theory {
  if lead.payments.any(payment => payment.exchange is not none) { return :converted }
  if lead.subtotal() == lead.charge.amount {
    return if lead.charge.slot is none { :as_paid } else { :same_price }
  }

  if lead.theory is :tip(_)
      and lead.payments is [payment]
      and search.tip_percent(lead.charge, payment) is some(percent) {
    return :tip(percent)
  }

  if fit.fits_but_for_dates(Lead { ..lead, theory: :as_paid }) { :as_paid } else { :other_price }
}

// She canceled it, or the line is above a price that she knows, or between that price and its
// marked installment.
pub spec fn leaves_a_refund(charge: Charge, payment: Payment) -> Bool {
  is_above = charge.amount > payment.amount
    or (charge.slot is some(mark) and due_at(mark, payment.amount) < charge.amount < payment.amount)
  payment.source is :trial or (not payment.is_rough and payment.exchange is none and is_above)
}

// None if there's no longer anything to ask back.
pub fn contested(lead: Lead, charge: Charge) -> Lead? {
  claim (result is not none) == (lead.payments is [payment] and leaves_a_refund(charge, payment))
  claim if result is some(kept) {
    kept.charge == charge and kept.payments == lead.payments and kept.can_be_contested()
  }

  var moved = Lead { ..lead, charge, theory: :other_price }
  if moved.overcharge_basis() is :installment(mark) { moved.theory = :near_installment(mark) }
  if moved.can_be_contested() { moved } else { none }
}
