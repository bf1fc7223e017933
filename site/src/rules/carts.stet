// Tries the ways that several orders could have become one charge, whole or as an installment.
import ./charge { Charge, Slot, max_installments }
import ./fit
import ./lead { Lead, Theory, keeps_to_the_plan }
import ./numbering
import ./payment { Payment, is_drawn_from }
import ./subsets { Span }

// With many orders, a great many groups can reach one amount, and nobody could check them all.
pub const max_exact = 10
pub const max_estimated = 3

// The kinds of group, in the order that they take up the limits.
type Kind =
  | exact
  | rough    // She only knows one of its prices roughly.
  | rounded  // The shop put the odd centavos elsewhere, whether or not a price is rough.

spec fn is_cart(lead: Lead, charge: Charge, payments: [Payment]) -> Bool {
  lead.charge == charge and is_drawn_from(lead.payments, payments) and keeps_to_the_plan(lead)
}

pub fn find(charge: Charge, payments: [Payment]) -> List<Lead> {
  claim every lead in result { is_cart(lead, charge, payments) }

  var leads = List<Lead>()
  add(edit leads, charge, payments, :exact, max_exact)
  limit = leads.size + max_estimated
  if payments.any(payment => payment.is_rough) { add(edit leads, charge, payments, :rough, limit) }
  add(edit leads, charge, payments, :rounded, limit)
  leads
}

// Adds groups of one kind that aren't there yet, until there are `limit` leads in all.
fn add(edit leads: List<Lead>, charge: Charge, payments: [Payment], kind: Kind, limit: Int) {
  proved require every lead in leads { is_cart(lead, charge, payments) }
  claim every lead in leads { is_cart(lead, charge, payments) }

  var previous = List<Payment>()
  for theory in theories(charge, payments) {
    if leads.size >= limit { return }
    blank = Lead { charge, payments: [], theory }
    usable = payments.filter(payment => can_join(blank, payment, kind))

    // The installments after the first are equal, so the same orders would give the same groups.
    if theory is :installment(slot) and slot.number > 2 and usable == previous { continue }
    previous = usable

    groups = subsets.find(usable, total_behind(blank, kind), limit, group => is_of(kind, Lead {
      ..blank,
      payments: group,
    }))

    for group in groups {
      lead = likeliest(Lead { ..blank, payments: group })
      is_new = not leads.any(other => other.payments == group)
      if leads.size < limit and is_new and is_of(kind, lead) { leads.push(lead) }
    }
  }
}

// A cart is tried as an installment if the line says so, or if she gave its orders one count.
fn theories(charge: Charge, payments: [Payment]) -> List<Theory> {
  if charge.slot is some(slot) { return [:installment(slot)] }

  var list: List<Theory> = [:as_paid]
  for count in 2..=max_installments {
    if payments.count(payment => payment.split == :into(count)) < 2 { continue }
    for number in 1..=count { list.push(:installment(Slot { number, count })) }
  }

  list
}

fn can_join(blank: Lead, payment: Payment, kind: Kind) -> Bool {
  if payment.is_rough and kind == :exact { return false }
  if blank.slot() is none and kind == :rounded { return false }
  if blank.slot() != blank.charge.slot and payment.split is :unknown { return false }
  fit.suits(blank, payment) and fit.is_timely(blank, payment)
}

fn is_of(kind: Kind, lead: Lead) -> Bool {
  match kind {
    :exact => lead.grade() == :exact
    :rough => lead.payments.any(payment => payment.is_rough) and fit.is_plausible(lead)
    :rounded => lead.grade() == :estimate and fit.is_plausible(lead)
  }
}

// Without a mark, a cart may fit several of its installments.
fn likeliest(lead: Lead) -> Lead {
  claim (result.charge, result.payments) == (lead.charge, lead.payments)

  (none, some(slot)) = (lead.charge.slot, lead.slot()) else return lead
  numbering.by_amount(lead.charge, lead.payments, slot.count) else lead
}

// The whole prices that could have led to this amount.
fn total_behind(blank: Lead, kind: Kind) -> Span {
  amount = blank.charge.amount
  slot = blank.slot() else return Span { low: amount, high: amount }
  rounding = if kind == :rounded { slot.count } else { 0 }
  Span {
    low: (amount - slot.count - rounding) * slot.count,
    high: (amount + 1 + rounding) * slot.count,
  }
}
