import json { Json }
import time { Date }
import ./charge { Count }
import ./money { Cents, Currency, Rate }

// Which of the interview's questions brought the payment to mind.
pub type Source = own | cardholder(name: Text) | trial

pub type Split = unknown | at_once | into(Count)

pub data Exchange { currency: Currency, rate: Rate }

// Something that the person remembers paying for. `amount` is its whole price, in reais unless it
// has an exchange.
pub data Payment {
  key id: Int,
  what: Text,
  amount: Cents,
  is_rough: Bool = false,
  exchange: Exchange? = none,
  date: Date? = none,
  split: Split = :unknown,
  source: Source = :own,
}

pub Payment is Json

pub fn Payment.is_known_in_reais(self) -> Bool { not @is_rough and @exchange is none }

pub spec fn are_distinct(payments: [Payment]) -> Bool {
  every later in 0..payments.size {
    every earlier in 0..later { payments[earlier].id != payments[later].id }
  }
}

// A group has only payments from the list, and has none of them a second time.
pub spec fn is_drawn_from(group: [Payment], payments: [Payment]) -> Bool {
  (every member in group { payments.has(member) })
    and if are_distinct(payments) { are_distinct(group) }
}

// The price as it was remembered, such as "about US$ 20,00".
pub fn Payment.price(self) -> Text {
  figure = if @exchange is some(exchange) {
    exchange.currency.show(@amount)
  } else {
    money.reais(@amount)
  }

  if @is_rough { "about {figure}" } else { figure }
}
