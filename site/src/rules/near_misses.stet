// Notes about payments that would explain a charge but for one thing.
import time
import ./carts
import ./casebook { Casebook }
import ./dates
import ./fit
import ./lead { Lead }
import ./money
import ./names
import ./payment { Payment }
import ./search
import ./second_line { Advice, Repeat }

pub fn notes(book: Casebook, id: Int) -> List<Text> {
  [
    already_used(book, id),
    wrongly_dated(book, id),
    priced_as_one_installment(book, id),
    too_many_groups(book, id),
  ].filter_map(sentence => sentence) + named_but_old(book, id)
}

fn already_used(book: Casebook, id: Int) -> Text? {
  repeat = try second_line.find(book, try book.charges.get(id))
  rule = "“{repeat.what}” would fit, but it already accounts for {repeat.other.name} on {dates.short(repeat.other.date)}, and one payment can't explain two charges."
  match repeat.kind {
    :same_purchase => rule
    :subscription => "{rule} If this line is another month's bill for it, list the subscription again as a second payment. You can then accept this bill, or dispute it if you had canceled."
    :plan(advice) => "{rule} {plan_note(advice, repeat)}"
  }
}

fn plan_note(advice: Advice, repeat: Repeat) -> Text {
  match advice {
    :another_month if repeat.is_other_contested => "If this line is another month's payment for it, your letter about that one already asks for it to be corrected, and you can mark this one as recognized."
    :another_month => "If this line is another month's payment for it, there's nothing to dispute, and you can mark it as recognized."
    :whole_price_billed if repeat.lead.theory is :same_price => "The whole price has already been billed. If you entered one installment's price, check this line against your plan, and recognize it only if it's a month that you haven't paid."
    :whole_price_billed => "The whole price has already been billed."
    :installment_billed(number) => "Installment {number} has already been billed."
    :higher(by) => {
      note = "This line is an estimated {money.reais(by)} higher than that one. To contest it, reopen that line and mark it as recognized, under “The name”."
      if repeat.lead.can_be_contested() { return note }
      "{note} The page can't work out an overcharge from the line and the price as they stand, though, so you may have to ask your bank about the difference."
    }
    :check_the_plan => "Check this line against your plan, and recognize it only if it's a month that you haven't paid."
  }
}

fn wrongly_dated(book: Casebook, id: Int) -> Text? {
  charge = try book.charges.get(id)
  payments = book.free_payments()
  found = search.find_leads(charge, payments).filter(lead => lead.grade() == :exact)
  undated = search.find_leads(charge, payments.map(payment => Payment { ..payment, date: none }))
  missed = try undated.first_where(
    lead => lead.grade() == :exact
      and not found.any(other => payment_ids(other) == payment_ids(lead))
  )
  listed = missed.payments.map(payment => "“{payment.what}”").join(" + ")
  "{listed} would match to the centavo, but the dates don't fit. Check the date, or leave it blank if you aren't sure."
}

// People often remember "10 × R$ 189,99", and not the price that it came from.
fn priced_as_one_installment(book: Casebook, id: Int) -> Text? {
  charge = try book.charges.get(id)
  for payment in book.free_payments() {
    if payment.amount != charge.amount or payment.exchange is not none { continue }
    count = if payment.split is :into(number) { number } else { charge.slot?.count else continue }
    whole = money.reais(payment.amount * count)
    return "“{payment.what}” costs the same as this one installment. If that was the price of each of the {count}, change it to the whole price, which is about {whole}."
  }

  none
}

fn too_many_groups(book: Casebook, id: Int) -> Text? {
  groups = carts.find(try book.charges.get(id), book.free_payments())
  exact = groups.count(lead => lead.grade() == :exact)
  found = if exact >= carts.max_exact {
    "{exact} groups of orders add up to this amount"
  } else if groups.size - exact >= carts.max_estimated {
    "{groups.size - exact} groups of orders come close to this amount"
  } else {
    return none
  }

  "{found}, and there may be more that aren't shown. If yours isn't among them, give the purchases their dates, or forget those that can't be part of it."
}

// With no mark and no count, there's no plan by which an old purchase could be due.
fn named_but_old(book: Casebook, id: Int) -> List<Text> {
  charge = book.charges.get(id) else return []
  if charge.slot is not none { return [] }

  var sentences = List<Text>()
  for payment in book.free_payments() {
    bought = payment.date else continue
    is_old = time.days_between(bought, charge.date) > fit.days_late and payment.source is not :trial
    if not is_old or payment.split is not :unknown { continue }
    if not names.mentions(charge.name, payment.what) { continue }

    // The form only asks for the installments of a price in reais.
    wanted = if payment.exchange is none { "how many" } else { "its price in reais, and how many" }
    sentences.push(
      "This line names “{payment.what}”, which was bought on {dates.short(bought)}. If it was paid in installments, change it to give {wanted}."
    )
  }

  sentences
}

fn payment_ids(lead: Lead) -> List<Int> { lead.payments.map(payment => payment.id) }
