// Entering and leaving the example, which never replaces her own work.
part of interview

// Whether it has a line or a payment that she entered for her own statement.
pub fn Interview.holds_her_work(self) -> Bool {
  not @is_example and not (@book.charges.is_empty() and @book.payments.is_empty())
}

// Opens a made-up casebook, unless that would replace her own. What she has said of the cards
// carries on into it.
pub fn Interview.start_example(edit self, book: Casebook) {
  claim if old @holds_her_work() {
    identical(self, old self)
  } else {
    @is_example and @book == book
  }

  if @holds_her_work() { return }
  self = Interview {
    book,
    card: @card,
    other_card: @other_card,
    last_had_card: @last_had_card,
    is_example: true,
  }
}

// What she said of a card may have been play, so it's dropped, unless that card is at risk.
pub fn Interview.leave_example(edit self) {
  claim if old @is_example { not @is_example } else { identical(self, old self) }
  claim not old @is_example or every holder: Holder {
    @card_of(holder)
      == if old @card_of(holder) is :missing | :not_yet_blocked {
        old @card_of(holder)
      } else {
        :unasked
      }
  }

  if not @is_example { return }
  card = kept_if_at_risk(@card)
  last_had_card = if card.is_lost() { @last_had_card } else { none }
  self = Interview { card, other_card: kept_if_at_risk(@other_card), last_had_card }
}

fn kept_if_at_risk(card: Card) -> Card {
  if card.is_at_risk() { card } else { :unasked }
}
