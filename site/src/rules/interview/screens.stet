// Which screen is shown, and the ways to go to another.
part of interview

pub type Screen =
  | block_card(Holder)
  | paste
  | statement
  | inquiry(id: Int, charge: Charge)
  | together
  | joint_letter

pub fn Interview.screen(self) -> Screen {
  // Nothing comes between a missing card and the advice to block it.
  claim (result is :block_card(_)) == (@card == :missing or @other_card == :missing)
  claim if result is :block_card(holder) { @card_of(holder) == :missing }

  if @card == :missing { return :block_card(:own) }
  if @other_card == :missing { return :block_card(:other) }
  if not @together.is_empty() { return :together }
  if @open_charge is some(id) and @book.charges.get(id) is some(charge) {
    return :inquiry(id, charge)
  }

  if @book.charges.is_empty() { return :paste }
  if @is_joint_letter_open { :joint_letter } else { :statement }
}

// Goes to one charge, or with none to the statement.
pub fn Interview.open(edit self, id: Int?) {
  @open_charge = id
  @together = []
  @is_joint_letter_open = false
}

pub fn Interview.open_joint_letter(edit self) {
  @open(none)
  @is_joint_letter_open = true
}

// Takes these lines back to the first question, to be asked about together.
pub fn Interview.open_together(edit self, ids: [Int]) {
  claim @together == ids
  claim every id: Int {
    @answers_for(id).rejected == old @answers_for(id).rejected
      and if ids.has(id) {
        @answers_for(id).topic == :shop_name and not @answers_for(id).is_checking_leads
      } else {
        @answers.get(id) == old @answers.get(id)
      }
  }

  @open(none)
  @together = ids.list()
  for id in ids {
    // A line that has no answers yet stays "Not looked into".
    if @answers.has(id) { @revisit(id, :shop_name) }
  }
}
