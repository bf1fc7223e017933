// What to advise about a line that looks like an installment of a purchase which already explains
// another line. She may accept the line on this advice alone.
import ./casebook { Casebook }
import ./charge { Charge }
import ./lead { Lead }

pub type Advice =
  | another_month  // It's just what the other line leads her to expect.
  | whole_price_billed
  | installment_billed(number: Int)
  | higher(by: Int)
  | check_the_plan

// `taken` is the lead that she confirmed or contested for the other line.
pub fn advice(book: Casebook, charge: Charge, taken: Lead) -> Advice {
  spec other = taken.charge

  // It's called another month just if the marks say so, it's no higher, and it wasn't billed.
  claim (result is :another_month)
    == (taken.slot() is some(plan)
      and charge.slot is some(mark)
      and other.slot is some(other_mark)
      and mark.count == other_mark.count
      and mark.number != other_mark.number
      and charge.amount < other.amount + plan.count
      and not has_accounted_for(book, charge))

  // She's never led to pay for a line again, or to pay more than a few odd centavos extra.
  claim if result is :another_month {
    charge.slot != other.slot
      and charge.amount - other.amount < 24
      and every id, line in book.charges {
        if line.name == charge.name and book.findings.get(id) is some(finding) {
          finding is not :recognized and line.amount != charge.amount
        }
      }
  }

  // Otherwise, she's told the first of these that's true.
  claim (result is :whole_price_billed) == (taken.slot() is none)
  claim if taken.slot() is some(plan) {
    if charge.slot is some(mark) and (other.slot == mark or has_accounted_for(book, charge)) {
      result == :installment_billed(mark.number)
    } else if charge.amount >= other.amount + plan.count {
      result is :higher(by) and other.amount + by == charge.amount
    } else {
      result is :another_month | :check_the_plan
    }
  }

  plan = taken.slot() else return :whole_price_billed
  if charge.slot is some(mark) and (taken.charge.slot == mark or has_accounted_for(book, charge)) {
    return :installment_billed(mark.number)
  }

  // Wherever a shop puts the odd centavos, there are fewer than one for each installment.
  excess = charge.amount - taken.charge.amount
  if excess >= plan.count { return :higher(excess) }

  is_one_plan = charge.slot is some(mark) and taken.charge.slot?.count == mark.count
  if is_one_plan { :another_month } else { :check_the_plan }
}

// Whether she has recognized a line with this description, or explained one that has its amount
// too. At another amount, a line that a purchase explains is a second plan from the same shop.
fn has_accounted_for(book: Casebook, charge: Charge) -> Bool {
  book.charges.any(
    (id, line) => line.name == charge.name
      and book.findings.get(id) is some(finding)
      and (finding is :recognized or line.amount == charge.amount)
  )
}
