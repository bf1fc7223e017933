// A statement line while it's being corrected.
import time { Date }
import unicode
import ./charge { Charge }
import ./money
import ./statement

pub data Correction { date: Date?, description: Text, amount: Text }

pub table Problem | text: Str {
  no_date         | "Give the line's date."
  no_description  | "Give the line's description, as your statement has it."
  bad_amount      | "Write the amount in reais, above zero, such as 189,99."
}

pub fn Correction.of(charge: Charge) -> Correction {
  Correction { date: charge.date, description: charge.name, amount: money.digits(charge.amount) }
}

pub fn Correction.read(self, was: Charge) -> Charge {
  claim succeeds
    == (@date is not none
      and not tidied(@description).is_empty()
      and money.read_amount(@amount) is not none)
  claim if succeeds {
    @date == result.date and money.read_amount(@amount) == result.amount
  }

  claim if succeeds {
    if @description == was.name {
      result == Charge { ..was, date: result.date, amount: result.amount }
    } else {
      result.name == tidied(@description)
    }
  }

  date = @date else fail Problem.no_date
  name = tidied(@description)
  if name.is_empty() { fail Problem.no_description }
  amount = money.read_amount(@amount) else fail Problem.bad_amount

  // An older version may have read this description in another way.
  if @description == was.name { return Charge { ..was, date, amount } }

  (slot, foreign_price) = statement.read_description(name)
  Charge { date, name, amount, slot, foreign_price }
}

// As on a pasted line, there's one space between words, so that a duplicate is still found.
fn tidied(description: Str) -> Text {
  unicode.trim(description).replace("\u{a0}", " ").words().list().join(" ")
}
