import json { Json }
import time { Date }
import ./money { Cents, Currency }

pub const max_installments = 24

pub type Count = Int where 2 <= it <= max_installments

// Which installment of how many, as in "03/10".
pub data Slot { number: Int, count: Count } where 1 <= number <= count

pub data ForeignPrice { currency: Currency, amount: Cents }

// One line of a statement. `name` is all that it says between the date and the amount, and `slot`
// and `foreign_price` are what was found in that.
pub data Charge {
  date: Date,
  name: Text,
  amount: Cents,
  slot: Slot? = none,
  foreign_price: ForeignPrice? = none,
}

pub Charge is Json
