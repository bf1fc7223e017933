// A payment while it's being typed.
import text_search
import time { Date }
import ./charge { Count }
import ./money { Currency }
import ./payment { Exchange, Payment, Source }

pub type Kind = own | cardholder | trial

// `id` is none for a new payment, `currency` for reais, and `installments` if she doesn't remember.
pub data Entry {
  kind: Kind,
  id: Int? = none,
  what: Text = "",
  who: Text = "",
  amount: Text = "",
  is_rough: Bool = false,
  currency: Currency? = none,
  rate: Text = "",
  date: Date? = none,
  installments: Int? = none,
  is_second_payment: Bool = false,
}

pub table Problem | text: Str {
  no_name         | "Say what it was, so that you'll know it later."
  no_cardholder   | "Say whose purchase it was."
  bad_amount      | "Write the price as a number, such as 59,90 or 1.200."
  bad_rate        | "Write the rate as a number up to 100, such as 5,50."
  future_date     | "That date hasn't come yet."
  repeated        | "You've already listed this payment, and it can only explain one charge."
}

pub fn kind_of(source: Source) -> Kind {
  match source {
    :own => :own
    :cardholder(_) => :cardholder
    :trial => :trial
  }
}

pub fn Entry.of(payment: Payment) -> Entry {
  Entry {
    kind: kind_of(payment.source),
    id: payment.id,
    what: payment.what,
    who: if payment.source is :cardholder(name) { name } else { "" },
    amount: money.digits(payment.amount),
    is_rough: payment.is_rough,
    currency: payment.exchange?.currency,
    rate: payment.exchange.map(exchange => money.show_rate(exchange.rate.units)) else "",
    date: payment.date,
    installments: match payment.split {
      :unknown => none
      :at_once => 1
      :into(count) => count
    },
  }
}

// Entering one payment twice would let it explain two charges, so a repeat of one that's `known`
// has to be confirmed as a second payment.
pub fn Entry.read(self, known: [Payment], today: Date) -> Payment {
  // The search is given the price and the plan that she typed, and a guess stays a guess.
  claim if succeeds {
    money.read_amount(@amount) == result.amount
      and (result.is_rough, result.exchange?.currency, result.date) == (@is_rough, @currency, @date)
  }

  claim if succeeds and @currency is none {
    match result.split {
      :unknown => @installments is none
      :at_once => @installments is some(number) and not (2 <= number <= 24)
      :into(count) => @installments == count
    }
  }

  if @what.is_blank() { fail Problem.no_name }
  if @kind == :cardholder and @who.is_blank() { fail Problem.no_cardholder }
  if @date is some(date) and date > today { fail Problem.future_date }

  payment = Payment {
    id: @id else 0,
    what: @what.trim(),
    amount: money.read_amount(@amount) else fail Problem.bad_amount,
    is_rough: @is_rough,
    exchange: @exchange(),
    date: @date,
    split: @split(),
    source: @source(),
  }

  if not @is_second_payment and known.any(other => is_repeat(payment, other)) {
    fail Problem.repeated
  }

  payment
}

fn Entry.exchange(self) -> Exchange? {
  currency = try @currency
  Exchange { currency, rate: money.read_rate(@rate) else fail Problem.bad_rate }
}

// The form doesn't ask about installments for a foreign price, so an earlier answer doesn't count.
fn Entry.split(self) -> payment.Split {
  if @currency is not none { return :unknown }
  number = @installments else return :unknown
  if Count.of(number) is some(count) { :into(count) } else { :at_once }
}

fn Entry.source(self) -> Source {
  match @kind {
    :own => :own
    :cardholder => :cardholder(@who.trim())
    :trial => :trial
  }
}

fn is_repeat(payment: Payment, other: Payment) -> Bool {
  may_be_same_day = payment.date is none or other.date is none or payment.date == other.date
  is_same_price =
    payment.amount == other.amount and payment.exchange?.currency == other.exchange?.currency
  is_same_name = text_search.fold(payment.what) == text_search.fold(other.what)
  payment.id != other.id and is_same_name and is_same_price and may_be_same_day
}
