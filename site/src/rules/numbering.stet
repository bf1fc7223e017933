// Which installment of its plan a line is. Each way of telling tries every number, and they differ
// in how much the amount can say, and in whether there has to be an answer.
import ./charge { Charge, Count, Slot }
import ./fit
import ./lead { Lead, Theory, keeps_to_the_plan }
import ./must_offer { is_exact_plan, is_in_time, matches_installment }
import ./names
import ./payment { Payment }

// For a plan that adds up, or is only off by its rounding. The amount comes first, since it can
// tell an uneven first installment from the rest, and then the dates. A tie goes to the earliest.
pub fn by_amount(charge: Charge, payments: [Payment], count: Count) -> Lead? {
  claim if result is some(lead) {
    lead.charge == charge
      and lead.payments == payments
      and (payments.is_empty() or keeps_to_the_plan(lead))
  }

  claim every slot: Slot {
    if payments is [payment]
        and slot.count == count
        and matches_installment(charge, payment, slot) {
      result is some(lead) and is_exact_plan(lead, payment, count)
    }
  }

  each_number(charge, payments, count, slot => :installment(slot))
    .min_by(lead => (lead.gap().abs(), fit.days_off(lead)))
}

// For a plan that doesn't add up, on an unmarked line. Its amount says nothing, so only the dates
// count. A tie goes to the latest, since with no date the first installment is the least likely.
pub fn by_date(charge: Charge, payment: Payment, count: Count) -> Lead? {
  proved require charge.slot is none and payment.split == :into(count)
  claim if result is some(lead) {
    lead.charge == charge and lead.payments == [payment] and keeps_to_the_plan(lead)
  }

  claim every number in 1..=count {
    if names.mentions(charge.name, payment.what) and is_in_time(charge, payment, number) {
      result is not none
    }
  }

  each_number(charge, [payment], count, slot => :near_installment(slot))
    .reversed()
    .min_by(fit.days_off)
}

// The lowest is the best, and an earlier field outweighs a later one.
data Misfit {
  is_amount_off: Bool,  // A number whose amount fits beats any other, even if it isn't due.
  is_untimely: Bool,
  gap: Int,  // This is 0 where the amount is off, since it then says nothing, as in `by_date`.
  days_off: Int,
  is_renumbered: Bool,  // With nothing to go by, it stays as it was.
}

Misfit is Ordered

// For a plan that she has confirmed, whose corrected line has no mark. It ranks as `by_amount`
// does, but she has vouched for the plan, so a number that doesn't fit is only put last.
pub fn after_correction(lead: Lead) -> Slot? {
  own = try lead.slot()
  plans =
    each_number(lead.charge, lead.payments, own.count, slot => :installment(slot), keeps_all: true)
  best = try plans.min_by(plan => {
    is_amount_off = not fit.fits_but_for_dates(plan)
    Misfit {
      is_amount_off,
      is_untimely: not plan.payments.all(payment => fit.is_timely(plan, payment)),
      gap: if is_amount_off { 0 } else { plan.gap().abs() },
      days_off: fit.days_off(plan),
      is_renumbered: plan.slot() != own,
    }
  })

  best.slot()
}

// The lead at each number that's plausible, from the first, or else at every number. Most are
// refused, so one lead is reused for them all, which is quicker than building each.
fn each_number(
  charge: Charge,
  payments: [Payment],
  count: Count,
  theory: pure fn(Slot) -> Theory,
  keeps_all: Bool = false,
) -> List<Lead> {
  claim every found in result {
    (keeps_all or fit.is_plausible(found)) and any number in 1..=count {
      found == Lead { charge, payments, theory: theory(Slot { number, count }) }
    }
  }

  claim every number in 1..=count {
    is_kept_if_owed(Lead { charge, payments, theory: theory(Slot { number, count }) }, result)
  }

  var lead = Lead { charge, payments, theory: :as_paid }, kept = List<Lead>()
  for number in 1..=count {
    invariant every earlier in 1..number {
      is_kept_if_owed(
        Lead { charge, payments, theory: theory(Slot { number: earlier, count }) },
        kept,
      )
    }

    lead.theory = theory(Slot { number, count })
    if keeps_all or fit.is_plausible(lead) { kept.push(lead) }
  }

  kept
}

// The two kinds of lead that the search has to offer, in the words of must_offer.stet.
spec fn is_kept_if_owed(lead: Lead, kept: [Lead]) -> Bool {
  [payment] = lead.payments else return true
  is_owed = match lead.theory {
    :installment(slot) => matches_installment(lead.charge, payment, slot)
    :near_installment(slot) => lead.charge.slot is none
      and payment.split == :into(slot.count)
      and names.mentions(lead.charge.name, payment.what)
      and is_in_time(lead.charge, payment, slot.number)
    else => false
  }

  not is_owed or kept.has(lead)
}
