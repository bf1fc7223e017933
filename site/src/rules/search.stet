// Tries every way that the remembered payments could have become a charge. It only proposes:
// fit.stet decides what's worth asking about, and lead.stet decides what's exact.
import ./carts
import ./charge { Charge, max_installments }
import ./must_offer { covers_plans_below, covers_whole, is_covered, is_likely, matches_installment }
import ./fit
import ./lead { Lead, Theory, TipPercent, is_exact, respects_the_plan }
import ./names
import ./numbering
import ./payment { Payment, is_drawn_from }

const usual_tip = 10

pub spec fn is_sound(lead: Lead, charge: Charge, payments: [Payment]) -> Bool {
  lead.charge == charge and is_drawn_from(lead.payments, payments) and respects_the_plan(lead)
}

// The best leads come first.
pub fn find_leads(charge: Charge, payments: [Payment]) -> List<Lead> {
  claim every lead in result { is_sound(lead, charge, payments) }

  // No payment is left out that's likely, or that matches to the centavo, whole or as an
  // installment.
  claim every payment in payments { is_covered(charge, payment, result) }

  // She's never asked about an estimate while an exact match is waiting.
  claim every later in 0..result.size {
    every earlier in 0..later { is_exact(result[earlier]) or not is_exact(result[later]) }
  }

  var leads = payments.flat_map(payment => leads_from(charge, payment))

  // These already have every match, and the rest only adds to them.
  prove every payment in payments { is_covered(charge, payment, leads) }

  leads.append(carts.find(charge, payments))
  leads.sorted_by(rank)
}

fn rank(lead: Lead) -> (Bool, Bool, Bool, Int, Int) {
  claim result.0 == not is_exact(lead)

  is_long_shot = match lead.theory {
    :tip(percent) => percent != usual_tip
    :other_price | :near_installment(_) => true
    else => false
  }

  (
    lead.grade() != :exact,
    not fit.is_named(lead),
    is_long_shot,
    lead.payments.size,
    lead.gap().abs(),
  )
}

fn tried(charge: Charge, payment: Payment, theory: Theory) -> Lead? {
  claim if result is some(lead) {
    (lead.charge, lead.theory) == (charge, theory)
      and lead.payments == [payment]
      and respects_the_plan(lead)
  }

  claim if theory is :installment(slot) and matches_installment(charge, payment, slot) {
    result is some(lead) and is_exact(lead)
  }

  lead = Lead { charge, payments: [payment], theory }
  if fit.is_plausible(lead) { lead } else { none }
}

fn leads_from(charge: Charge, payment: Payment) -> List<Lead> {
  claim every lead in result {
    lead.charge == charge and lead.payments == [payment] and respects_the_plan(lead)
  }

  claim is_covered(charge, payment, result)

  var leads = List<Lead>()
  if tried(charge, payment, :as_paid) is some(lead) {
    leads.push(lead)
  } else if with_tip(charge, payment) is some(lead) {
    leads.push(lead)
  } else if tried(charge, payment, :other_price) is some(lead) {
    leads.push(lead)
  }

  if tried(charge, payment, :converted) is some(lead) { leads.push(lead) }
  for count in 2..=max_installments {
    invariant covers_whole(charge, payment, leads)
    invariant covers_plans_below(count, charge, payment, leads)

    if numbering.by_amount(charge, [payment], count) is some(lead) { leads.push(lead) }
  }

  if leads.is_empty() and last_resort(charge, payment) is some(lead) { leads.push(lead) }
  leads
}

// One estimate for a payment that nothing else fits, if the line or she speaks of a plan.
fn last_resort(charge: Charge, payment: Payment) -> Lead? {
  claim if result is some(lead) {
    lead.charge == charge and lead.payments == [payment] and respects_the_plan(lead)
  }

  claim if is_likely(charge, payment) and (charge.slot is not none or payment.split is :into(_)) {
    result is not none
  }

  if charge.slot is some(slot) {
    if tried(charge, payment, :same_price) is some(lead) { return lead }
    return tried(charge, payment, :near_installment(slot))
  }

  :into(count) = payment.split else return none

  // Each installment would be refused without the name, which is slow to look for.
  if not names.mentions(charge.name, payment.what) { return none }
  numbering.by_date(charge, payment, count)
}

fn with_tip(charge: Charge, payment: Payment) -> Lead? {
  tried(charge, payment, :tip(try tip_percent(charge, payment)))
}

pub fn tip_percent(charge: Charge, payment: Payment) -> TipPercent? {
  extra = charge.amount - payment.amount
  TipPercent.of((extra * 100 + payment.amount / 2) / payment.amount)
}
