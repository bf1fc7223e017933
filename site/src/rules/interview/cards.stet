// What she has said of her card and of the other cardholders'.
part of interview

pub type Card =
  | unasked
  | at_hand
  | missing  // She has just said so, and hasn't answered the advice to block it.
  | blocked
  | not_yet_blocked

pub fn Card.is_lost(self) -> Bool { self is :missing | :blocked | :not_yet_blocked }

// Whether it's missing and unblocked, so that whoever has it can still spend.
pub fn Card.is_at_risk(self) -> Bool { self is :missing | :not_yet_blocked }

// Whose card it is. Additional cards are on the same statement, and are kept track of as one.
pub type Holder = own | other

// What she may answer to the advice to block a card.
pub type Reply = has_blocked | cannot_block_yet | has_found

pub fn Interview.cards(self) -> (Card, Card) { (@card, @other_card) }

pub fn Interview.card_of(self, holder: Holder) -> Card {
  if holder == :own { @card } else { @other_card }
}

// What a letter says of the account: whichever card is most at risk, or else her own.
pub fn Interview.worst_card(self) -> Card {
  for state in [Card.not_yet_blocked, :missing, :blocked] {
    if @card == state or @other_card == state { return state }
  }

  @card
}

spec fn keeps_the_other_card(holder: Holder, was: Interview, now: Interview) -> Bool {
  if holder == :own { now.other_card == was.other_card } else { now.card == was.card }
}

pub fn Interview.report_card_missing(edit self, holder: Holder) {
  claim @screen() is :block_card(_) and @card_of(holder) == :missing
  claim keeps_the_other_card(holder, old self, self)

  if holder == :own { @card = :missing } else { @other_card = :missing }
}

// Answers the first question. A tab that's still showing it can't undo a report from another tab.
pub fn Interview.confirm_card_at_hand(edit self) {
  claim @card == if old @card == :unasked { :at_hand } else { old @card }
  claim @other_card == old @other_card

  if @card == :unasked { @card = :at_hand }
}

pub fn Interview.answer_advice(edit self, holder: Holder, reply: Reply) {
  claim (@card_of(holder) == :blocked) == (reply == :has_blocked)
  claim (@card_of(holder) == :not_yet_blocked) == (reply == :cannot_block_yet)
  claim (@card_of(holder) == :at_hand) == (reply == :has_found)

  // Blocking or finding one card never ends the warning about the other.
  claim keeps_the_other_card(holder, old self, self)

  state: Card = match reply {
    :has_blocked => :blocked
    :cannot_block_yet => :not_yet_blocked
    :has_found => :at_hand
  }

  if holder == :own { @card = state } else { @other_card = state }
  if not @card.is_lost() { @last_had_card = none }
}

// Gives, changes or clears the day. Returns false if it's after today, or her card isn't lost.
pub fn Interview.set_last_had_card(edit self, day: Date?, today: Date) -> Bool {
  claim result == if day is some(given) { given <= today and @card.is_lost() } else { true }
  claim @last_had_card == if result { day } else { old @last_had_card }

  if day is some(given) and (given > today or not @card.is_lost()) { return false }
  @last_had_card = day
  true
}
