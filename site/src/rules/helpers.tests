// Lines and payments for the rules' tests to share.
import time { Date }
import ./charge { Charge, Count, Slot }
import ./lead { Lead, Theory }
import ./money { Cents }
import ./payment { Exchange, Payment }
import ./search
import ./statement

pub fn day(text: Str) -> Date { Date.parse(text) else panic("a test's date is wrong") }

pub fn today() -> Date { day("2027-01-08") }

pub fn charge_of(amount: Cents, name: Str = "LOJA") -> Charge {
  Charge { date: day("2026-12-12"), name, amount }
}

pub fn marked(amount: Cents, number: Int, count: Count, name: Str = "LOJA") -> Charge {
  Charge { ..charge_of(amount, name: "{name} {number}/{count}"), slot: Slot { number, count } }
}

pub fn line(text: Str) -> Charge {
  [charge] = statement.read(text, today()).charges else panic("{text} wasn't read as a charge")
  charge
}

pub fn problem_with(text: Str) -> statement.Problem? {
  statement.read(text, today()).skipped.first()?.problem
}

pub fn paid(id: Int, amount: Cents) -> Payment { Payment { id, what: "Order {id}", amount } }

pub fn in_dollars(id: Int, amount: Cents) -> Payment {
  Payment { ..paid(id, amount), exchange: Exchange { currency: :usd, rate: 5.50 } }
}

pub fn bought_on(date: Str, payment: Payment) -> Payment { Payment { ..payment, date: day(date) } }

// It was bought this many days before the date that `charge_of` gives, or has no date.
pub fn aged(age: Int?, payment: Payment) -> Payment {
  Payment {
    ..payment,
    date: age.map(days => day("2026-12-12").plus_days(-days) else panic("near")),
  }
}

pub fn theories_for(charge: Charge, payments: [Payment]) -> List<Theory> {
  search.find_leads(charge, payments).map(lead => lead.theory)
}

pub fn nth(number: Int, count: Count) -> Theory { :installment(Slot { number, count }) }

pub fn ids(lead: Lead) -> List<Int> { lead.payments.map(payment => payment.id) }

// The models' own sum, which mustn't be taken from installments.stet.
pub fn installment_of(price: Int, count: Int, is_first: Bool) -> Int {
  if is_first { price - price / count * (count - 1) } else { price / count }
}
