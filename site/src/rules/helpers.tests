import time { Date }
import ./charge { Charge }
import ./money { Cents }
import ./payment { Exchange, Payment }
import ./statement

pub fn day(text: Str) -> Date { Date.parse(text) else panic("a test's date is wrong") }

pub fn today() -> Date { day("2027-01-08") }

pub fn charge_of(amount: Cents, name: Str = "LOJA") -> Charge {
  Charge { date: day("2026-12-12"), name, amount }
}

pub fn line(text: Str) -> Charge { statement.read(text, today()).charges[0] }

pub fn paid(id: Int, amount: Cents) -> Payment { Payment { id, what: "Order {id}", amount } }

pub fn in_dollars(id: Int, amount: Cents) -> Payment {
  Payment { ..paid(id, amount), exchange: Exchange { currency: :usd, rate: 5.50 } }
}
