// A made-up statement and the payments behind it, with one charge for each disguise and one that
// nothing explains. Its dates follow today's, so that it never looks old.
import time { Date }
import ./casebook { Casebook }
import ./charge { Charge, Slot }
import ./payment { Exchange, Payment }

fn ago(days: Int, today: Date) -> Date {
  today.plus_days(-days) else panic("the clock is far in the past")
}

fn charges(today: Date) -> List<Charge> {
  [
    Charge {
      date: ago(26, today),
      name: "PAG*JRSILVAELETRO 03/10",
      amount: 18_999,
      slot: Slot { number: 3, count: 10 },
    },
    Charge { date: ago(21, today), name: "MP*3PRODUTOS", amount: 18_770 },
    Charge { date: ago(17, today), name: "ZP*MCOSTA ALIM", amount: 16_280 },
    Charge { date: ago(12, today), name: "PADDLE.NET*PXL", amount: 7612 },
    Charge { date: ago(9, today), name: "EBN*XSOLLA", amount: 3490 },
    Charge { date: ago(4, today), name: "TRX DIGITAL SERV SP", amount: 94_715 },
  ]
}

fn payments(today: Date) -> List<Payment> {
  dollars = Exchange { currency: :usd, rate: 5.50 }
  [
    Payment { id: 0, what: "Fridge", amount: 189_997, date: ago(85, today) },
    Payment { id: 0, what: "Cookbook", amount: 5990, date: ago(23, today) },
    Payment { id: 0, what: "Phone case", amount: 4290, date: ago(22, today) },
    Payment { id: 0, what: "Desk lamp", amount: 8490, date: ago(22, today) },
    Payment { id: 0, what: "Birthday dinner", amount: 14_800, date: ago(17, today) },
    Payment {
      id: 0,
      what: "Game credits",
      amount: 3490,
      date: ago(9, today),
      source: :cardholder("Pedro"),
    },
    Payment {
      id: 0,
      what: "Pixel Studio",
      amount: 1299,
      exchange: dollars,
      date: ago(19, today),
      source: :trial,
    },
  ]
}

pub fn casebook(today: Date) -> Casebook {
  var book = Casebook()
  for charge in charges(today) { book.add_charge(charge) }
  for payment in payments(today) { book.remember(payment) }
  book
}
