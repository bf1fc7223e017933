// What the search has tried for a charge, and what it came close to finding.
import time
import ./carts
import ./casebook { Casebook }
import ./charge { Charge }
import ./dates
import ./fit
import ./interview { Answers, Interview }
import ./lead { Lead }
import ./money
import ./names
import ./payment { Payment }
import ./same_plan
import ./search

pub table Check | label: Str {
  same_purchase | "Same purchase"
  installment   | "Installment"
  combined      | "Combined orders"
  tip           | "Tip"
  conversion    | "Foreign price"
}

// From the least promising to the most.
pub table Outcome | label: Str {
  waiting         | "waiting"
  no_match        | "no match"
  ruled_out       | "you said no"
  estimate        | "estimate"
  exact           | "exact"
}

fn check_behind(lead: Lead) -> Check {
  match lead.theory {
    :as_paid if lead.payments.size > 1 => :combined
    :as_paid | :other_price | :same_price => :same_purchase
    :installment(_) | :near_installment(_) => :installment
    :tip(_) => :tip
    :converted => :conversion
  }
}

// For several lines, each check gives its best outcome.
pub fn outcomes(interview: Interview, ids: [Int]) -> List<(Check, Outcome)> {
  if interview.book.free_payments().is_empty() {
    return Check.all.map(check => (check, Outcome.waiting))
  }

  var best = Check.all.map(check => (check, Outcome.no_match))
  for id in ids {
    answers = interview.answers_for(id)
    for lead in interview.leads(id) {
      outcome = outcome_of(lead, answers)
      edit row = best[Int(check_behind(lead))]
      if Int(outcome) > Int(row.1) { row.1 = outcome }
    }
  }

  best
}

fn outcome_of(lead: Lead, answers: Answers) -> Outcome {
  if answers.has_ruled_out(lead) { return :ruled_out }
  if lead.grade() == :exact { :exact } else { :estimate }
}

// Sentences about payments that would explain the charge but for one thing.
pub fn near_misses(book: Casebook, id: Int) -> List<Text> {
  [
    already_used(book, id),
    wrongly_dated(book, id),
    priced_as_one_installment(book, id),
    too_many_groups(book, id),
  ].filter_map(sentence => sentence) + named_but_old(book, id)
}

fn already_used(book: Casebook, id: Int) -> Text? {
  charge = try book.charges.get(id)
  for lead in search.find_leads(charge, book.payments.values()) {
    payment = lead.payments.first_where(payment => not book.is_free(payment.id)) else continue
    (taken, is_contested) = lead_using(book, payment) else continue
    other = taken.charge

    // An estimate often fits by chance, so it takes some other reason to think that it's billed
    // again.
    is_repeating = may_continue(lead, other) or payment.source is :trial
    if lead.grade() != :exact and other.name != charge.name and not is_repeating { continue }

    rule = "“{payment.what}” would fit, but it already accounts for {other.name} on {dates.short(other.date)}, and one payment can't explain two charges."
    if not is_repeating { return rule }
    if payment.source is not :trial {
      return "{rule} {plan_note(same_plan.advice(book, charge, taken), lead, is_contested)}"
    }

    if other.date == charge.date and other.slot == charge.slot { return rule }
    return "{rule} If this line is another month's bill for it, list the subscription again as a second payment. You can then accept this bill, or dispute it if you had canceled."
  }

  none
}

// The lead that has this payment, and whether she contested it.
fn lead_using(book: Casebook, payment: Payment) -> (Lead, Bool)? {
  for _, finding in book.findings {
    if finding is :confirmed(lead) | :contested(lead) and finding.uses(payment.id) {
      return (lead, finding is :contested(_))
    }
  }

  none
}

// `lead` is what this line would have if the purchase were free.
fn plan_note(advice: same_plan.Advice, lead: Lead, is_other_contested: Bool) -> Text {
  check =
    "this line against your plan, and recognize it only if it's a month that you haven't paid."
  match advice {
    :another_month if is_other_contested => "If this line is another month's payment for it, your letter about that one already asks for it to be corrected, and you can mark this one as recognized."
    :another_month => "If this line is another month's payment for it, there's nothing to dispute, and you can mark it as recognized."
    :whole_price_billed if lead.theory is :same_price => "The whole price has already been billed. If you entered one installment's price, check {check}"
    :whole_price_billed => "The whole price has already been billed."
    :installment_billed(number) => "Installment {number} has already been billed."
    :higher(by) => {
      note = "This line is an estimated {money.reais(by)} higher than that one. To contest it, reopen that line and mark it as recognized, under “The name”."
      if lead.can_be_contested() { return note }
      "{note} The page can't work out an overcharge from the line and the price as they stand, though, so you may have to ask your bank about the difference."
    }
    :check_the_plan => "Check {check}"
  }
}

// Whether the lead may be another month of the plan on the other line. A loose fit is too common to
// say so without the name or the same count.
fn may_continue(lead: Lead, other: Charge) -> Bool {
  match lead.theory {
    :installment(_) => true
    :near_installment(_) | :same_price =>
      fit.is_named(lead) or other.slot?.count == lead.charge.slot?.count
    else => false
  }
}

fn wrongly_dated(book: Casebook, id: Int) -> Text? {
  charge = try book.charges.get(id)
  payments = book.free_payments()
  found = search.find_leads(charge, payments).filter(lead => lead.grade() == :exact)
  undated = search.find_leads(charge, payments.map(payment => Payment { ..payment, date: none }))
  missed = try undated.first_where(
    lead => lead.grade() == :exact
      and not found.any(other => payment_ids(other) == payment_ids(lead))
  )
  listed = missed.payments.map(payment => "“{payment.what}”").join(" + ")
  "{listed} would match to the centavo, but the dates don't fit. Check the date, or leave it blank if you aren't sure."
}

// People often remember "10 × R$ 189,99", and not the price that it came from.
fn priced_as_one_installment(book: Casebook, id: Int) -> Text? {
  charge = try book.charges.get(id)
  for payment in book.free_payments() {
    if payment.amount != charge.amount or payment.exchange is not none { continue }
    count = if payment.split is :into(number) { number } else { charge.slot?.count else continue }
    whole = money.reais(payment.amount * count)
    return "“{payment.what}” costs the same as this one installment. If that was the price of each of the {count}, change it to the whole price, which is about {whole}."
  }

  none
}

fn too_many_groups(book: Casebook, id: Int) -> Text? {
  groups = carts.find(try book.charges.get(id), book.free_payments())
  exact = groups.count(lead => lead.grade() == :exact)
  found = if exact >= carts.max_exact {
    "{exact} groups of orders add up to this amount"
  } else if groups.size - exact >= carts.max_estimated {
    "{groups.size - exact} groups of orders come close to this amount"
  } else {
    return none
  }

  "{found}, and there may be more that aren't shown. If yours isn't among them, give the purchases their dates, or forget those that can't be part of it."
}

// With no mark and no count, there's no plan by which an old purchase could be due.
fn named_but_old(book: Casebook, id: Int) -> List<Text> {
  charge = book.charges.get(id) else return []
  if charge.slot is not none { return [] }

  var sentences = List<Text>()
  for payment in book.free_payments() {
    bought = payment.date else continue
    is_old = time.days_between(bought, charge.date) > fit.days_late and payment.source is not :trial
    if not is_old or payment.split is not :unknown { continue }
    if not names.mentions(charge.name, payment.what) { continue }

    // The form only asks for the installments of a price in reais.
    wanted = if payment.exchange is none { "how many" } else { "its price in reais, and how many" }
    sentences.push(
      "This line names “{payment.what}”, which was bought on {dates.short(bought)}. If it was paid in installments, change it to give {wanted}."
    )
  }

  sentences
}

fn payment_ids(lead: Lead) -> List<Int> { lead.payments.map(payment => payment.id) }
