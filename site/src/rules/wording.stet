// A lead in plain words.
import ./charge { Count, Slot }
import ./fit
import ./installments
import ./lead { Lead, Term, keeps_to_the_plan }
import ./money { reais }
import ./payment { Payment, Split }

pub fn title(lead: Lead) -> Text {
  what = if lead.payments is [payment] { "“{payment.what}”" } else { "{lead.payments.size} orders" }
  match lead.theory {
    :as_paid if lead.payments.size > 1 => "{what}, billed together"
    :as_paid => "{what}, under this name"
    :installment(slot) | :near_installment(slot) if is_number_known(lead) =>
      "Installment {slot.number} of {slot.count} for {what}"
    :installment(slot) | :near_installment(slot) => "One of {slot.count} installments for {what}"
    :tip(_) => "{what}, plus a tip"
    :converted => "{what}, converted to reais"
    :other_price => "{what}, at another price"
    :same_price => "{what}, at the price that you gave"
  }
}

// Without a mark on the line or a date, equal installments can't be told apart.
pub fn is_number_known(lead: Lead) -> Bool {
  lead.charge.slot is not none or lead.payments.any(payment => payment.date is not none)
}

// What to check before saying yes, since an amount can match by chance.
pub fn question(lead: Lead) -> Text {
  if lead.payments is [payment] {
    if payment.source is :trial { return "Did this trial turn into a paid subscription?" }
    if payment.source is :cardholder(name) {
      return "Does {name} agree that this is their purchase?"
    }
  }

  match lead.theory {
    :as_paid if lead.payments.size > 1 =>
      "Were these from one shop or app, and paid with this card?"
    :as_paid | :same_price => "Did you pay for it with this card?"
    :installment(slot) => "Did you pay in {slot.count} installments, with this card?"
    :tip(_) => "Did you agree to a tip or a service charge there?"
    :converted => "Did you pay that foreign price with this card?"
    :other_price => "Could this have been the real price?"
    :near_installment(_) => "Could this have been the real installment?"
  }
}

pub fn term_label(term: Term) -> Text {
  match term {
    :price(payment) => payment_label(payment)
    :other_installments(1) => "The other installment"
    :other_installments(count) => "The other {count} installments"
    :tip(percent) => "A tip of {percent}%"
    :spread => "The bank's margin, typically 4%"
    :iof => "IOF tax, typically 3,5%"
  }
}

fn payment_label(payment: Payment) -> Text {
  owner = if payment.source is :cardholder(name) { " ({name})" } else { "" }
  exchange = payment.exchange else return "{payment.what}{owner}"
  "{payment.what}{owner}: {payment.price()} × {money.show_rate(exchange.rate.units)}"
}

pub fn plan_sum(total: Size, count: Count) -> Text {
  amounts = installments.schedule(total, count)
  if amounts[0] == amounts[1] { return "{count} × {reais(amounts[0])} = {reais(total)}" }
  "{reais(amounts[0])} + {count - 1} × {reais(amounts[1])} = {reais(total)}"
}

// Why the lead is exact, or what about it is guessed, and then whatever else bears on it.
pub fn notes(lead: Lead) -> List<Text> {
  claim every sentence in departures(lead) { result.has(sentence) }

  var list = departures(lead)
  if lead.grade() == :exact { list.push("This adds up to the centavo.") }
  if lead.payments.any(payment => payment.is_rough) {
    list.push("This rests on a price that you only know roughly.")
  }

  match lead.theory {
    :as_paid => {}
    :installment(slot) | :near_installment(slot) => list.append(installment_notes(lead, slot))
    :tip(_) => list.push(
      "The tip is a guess, worked back from the charge. In Brazil, a service charge is optional."
    )
    :converted => list.append(conversion_notes(lead))
    :other_price => list.push("The amounts don't agree.")
    :same_price => list.push(
      "The mark may be a date, or you may have entered one installment's price. Otherwise, you're being billed the whole price several times."
    )
  }

  if fit.is_named(lead) {
    list.push("A word that you used is in the statement's name.")
  }

  list
}

// Where the sum doesn't keep to the line's mark, or to the number of installments that she gave.
fn departures(lead: Lead) -> List<Text> {
  claim result.is_empty() == keeps_to_the_plan(lead)

  var list = lead.payments.filter_map(payment => other_count(payment.split, lead.slot()))
  if lead.charge.slot is some(mark) and lead.slot() != mark {
    list.push(
      "The line is marked as installment {mark.number} of {mark.count}, and this sum doesn't keep to that."
    )
  }

  list
}

fn other_count(split: Split, slot: Slot?) -> Text? {
  match (split, slot) {
    (:into(count), none) => "You gave {count} installments, and this sum doesn't divide the price."
    (:into(count), some(used)) if count != used.count =>
      "The line has {used.count} installments, and you gave {count}."
    (:at_once, some(used)) =>
      "The line has {used.count} installments, and you said that you paid at once."
    else => none
  }
}

fn installment_notes(lead: Lead, slot: Slot) -> List<Text> {
  var list = List<Text>()
  odd = lead.whole_price() % slot.count
  if odd > 0 {
    list.push(
      "The price doesn't divide evenly, so the first installment is {odd.with_noun("centavo", "centavos")} more than the rest."
    )
  }

  if lead.theory is :near_installment(_) {
    if lead.is_converted() { list.append(conversion_notes(lead)) }
    if lead.gap() != 0 { list.push(likely_cause(lead)) }
  } else if lead.gap() != 0 and not lead.payments.any(payment => payment.is_rough) {
    list.push("This is a little off. The shop may have rounded its installments in another way.")
  }

  if lead.charge.slot is none and is_number_known(lead) {
    list.push(
      "The line doesn't say which installment it is, so the number is a guess from the dates."
    )
  }

  list
}

fn likely_cause(lead: Lead) -> Text {
  if lead.gap() < 0 {
    return "A discount, a down payment or a returned item may have lowered it."
  }

  cause = "Interest, delivery or an extended warranty may have been added to the price."
  if not may_be_a_date(lead) { return cause }
  "{cause} The line is nearer to the whole price, though, so its mark may be a date."
}

fn may_be_a_date(lead: Lead) -> Bool {
  // Above the price, it's only taken as an installment if she gave that count herself.
  is_above_price = lead.charge.amount > lead.whole_price()
  if is_above_price and lead.overcharge_basis() is :installment(_) { return false }

  is_nearer_the_whole = lead.whole_price() - lead.charge.amount < lead.gap()
  lead.theory is :near_installment(_) and lead.charge.slot is not none and is_nearer_the_whole
}

fn conversion_notes(lead: Lead) -> List<Text> {
  var list: List<Text> = [
    "The rate and the fees are guesses, and some banks bill the IOF on a line of its own.",
  ]
  [payment] = lead.payments else return list
  exchange = payment.exchange else return list
  if lead.slot() is none {
    rate = (lead.charge.amount * 10_000 + payment.amount / 2) / payment.amount
    list.push(
      "With any fees, this charge works out at R$ {money.show_rate(rate)} for {exchange.currency.symbol} 1."
    )
  }

  if lead.charge.foreign_price is some(printed) {
    list.push("The statement itself shows {printed.currency.show(printed.amount)}.")
  }

  list
}

// What's worth knowing once a lead has been confirmed.
pub fn advice(lead: Lead) -> List<Text> {
  var list = List<Text>()
  if lead.slot() is some(slot)
      and is_number_known(lead)
      and slot.number < slot.count
      and not may_be_a_date(lead) {
    // If her price doesn't give this installment, then the line is the better guide to the next.
    next = if lead.theory is :near_installment(_) {
      lead.charge.amount
    } else {
      installments.amount_of(Slot { ..slot, number: slot.count }, lead.subtotal())
    }

    list.push(
      "Expect {(slot.count - slot.number).with_noun("more installment", "more installments")} of about {reais(next)}."
    )
  }

  if lead.payments.any(payment => payment.source is :trial) {
    list.push(
      "A subscription bills again until it's canceled. If you don't want it, cancel with the service, and ask it for a refund."
    )
  }

  if lead.grade() == :estimate {
    list.push("To be sure, compare the charge with a receipt or a confirmation email.")
  }

  list
}
