// What a dispute is about, and which facts it may state. It goes to a bank in the person's name, so
// what it says about the card, its other users and trials is only what she has said.
import time { Date }
import ./casebook { Casebook }
import ./charge { Charge, Slot }
import ./must_offer { due_at, is_covered }
import ./installments
import ./interview { Card, Cardholders, Interview, Trials }
import ./lead { Lead }
import ./money { Cents }

// A shop that bills twice by mistake does so within a few days. A month apart, it's a subscription.
const duplicate_days = 3

pub type Ground =
  | unrecognized
  | duplicate(of: Charge)
  | overcharged(agreed: Cents)
  | overcharged_installment(price: Cents, slot: Slot)
  | canceled(subscription: Text)

// The part of the line that she accepts.
pub fn Ground.agreed(self) -> Int {
  match self {
    :overcharged(agreed) => agreed
    :overcharged_installment(price, slot) => installments.amount_of(slot, price)
    :unrecognized | :duplicate(_) | :canceled(_) => 0
  }
}

pub type Fact =
  | card_at_hand
  | card_missing
  | card_blocked
  | sole_cardholder
  | cardholders_deny
  | no_trial

// Such a fact is the same for every unrecognized line. The others are her answers about one.
pub fn Fact.is_about_cards(self) -> Bool { self is :card_at_hand | :card_missing | :card_blocked }

pub data Dispute {
  charge: Charge,
  ground: Ground,
  facts: List<Fact>,
  asks_for_block: Bool,
  last_had_card: Date? = none,
} where ground.agreed() < charge.amount

// What the letter asks back.
pub fn Dispute.amount(self) -> Int {
  // The bank is never asked for nothing, or for more than it charged.
  claim 0 < result <= @charge.amount

  // She still pays what she agreed to, and nothing else.
  claim @charge.amount - result == match @ground {
    :overcharged(agreed) => agreed
    :overcharged_installment(price, slot) => due_at(slot, price)
    else => 0
  }

  @charge.amount - @ground.agreed()
}

// What a letter may ask about the bills that are still to come.
pub type Remedy = cancel_installments | correct_installments | stop_subscription

pub fn Dispute.calls_for(self, remedy: Remedy) -> Bool {
  match remedy {
    // A duplicate's other installments may be the real purchase's, so those are left alone.
    :cancel_installments => @charge.slot is not none and @ground is :unrecognized | :canceled(_)
    :correct_installments => @ground is :overcharged_installment(_, _)
    :stop_subscription => @ground is :canceled(_)
  }
}

// An agreed price is one that she knows to the centavo, and what she canceled is her own trial.
spec fn rests_on(ground: Ground, lead: Lead) -> Bool {
  [payment] = lead.payments else return false
  match ground {
    :overcharged(agreed) =>
      agreed == payment.amount and not payment.is_rough and payment.exchange is none
    :overcharged_installment(price, slot) => price == payment.amount
      and not payment.is_rough
      and payment.exchange is none
      and lead.charge.slot == slot
      and (due_at(slot, price) < lead.charge.amount < price
        or (lead.charge.amount > price and payment.split == :into(slot.count)))
    :canceled(subscription) => subscription == payment.what and payment.source is :trial
    :unrecognized | :duplicate(_) => false
  }
}

// The ground on which a lead could be the right purchase, and still be disputed.
pub fn ground_against(lead: Lead) -> Ground? {
  // What's asked back for an overcharge is more than nothing, and less than the charge.
  claim if result is some(:overcharged(agreed)) { 0 < agreed < lead.charge.amount }
  claim if result is some(ground) { rests_on(ground, lead) } else { not lead.can_be_contested() }

  // A purchase's near installment can be contested whenever there's such a ground for it.
  claim if lead.theory is :near_installment(slot)
      and lead.payments is [only]
      and only.source is not :trial {
    (result is not none) == rests_on(:overcharged_installment(only.amount, slot), lead)
  }

  if not lead.can_be_contested() { return none }
  payment = lead.payments[0]
  if payment.source is :trial { return :canceled(payment.what) }

  // The theory can't decide this, since an older version saved a plan that's above its price as a
  // whole purchase.
  match lead.overcharge_basis() {
    :whole_price => :overcharged(payment.amount)
    :installment(mark) => :overcharged_installment(payment.amount, mark)
  }
}

spec fn is_twin(book: Casebook, id: Int, other_id: Int) -> Bool {
  (some(charge), some(other)) = (book.charges.get(id), book.charges.get(other_id)) else return false
  other_id != id
    and book.findings.has(other_id)
    and (other.name, other.amount) == (charge.name, charge.amount)
    and -3 <= time.days_between(other.date, charge.date) <= 3
}

// Another line just like this one, which the person has accounted for.
pub fn accounted_twin(book: Casebook, id: Int) -> Charge? {
  claim if result is some(twin) {
    any other_id, other in book.charges { other == twin and is_twin(book, id, other_id) }
  } else {
    every other_id, _ in book.charges { not is_twin(book, id, other_id) }
  }

  charge = try book.charges.get(id)
  for other_id, other in book.charges {
    is_alike = other.name == charge.name and other.amount == charge.amount
    is_near = time.days_between(other.date, charge.date).abs() <= duplicate_days
    if other_id != id and is_alike and is_near and book.findings.has(other_id) { return other }
  }

  none
}

// Whether she has said this of the cards, or in her answers about this very charge, and hasn't
// contradicted it since.
spec fn has_said(interview: Interview, id: Int, fact: Fact) -> Bool {
  answers = interview.answers.get(id)
  (hers, theirs) = (interview.card, interview.other_card)
  is_theirs_lost = theirs is :missing | :blocked | :not_yet_blocked
  is_any_unblocked = hers is :missing | :not_yet_blocked or theirs is :missing | :not_yet_blocked
  match fact {
    :card_at_hand => hers == :at_hand and not is_theirs_lost
    :card_missing => hers is :missing | :blocked | :not_yet_blocked or is_theirs_lost
    :card_blocked => (hers == :blocked or theirs == :blocked) and not is_any_unblocked
    :sole_cardholder => answers?.cardholders == :nobody_else
      and not is_theirs_lost
      and every _, payment in interview.book.payments { payment.source is not :cardholder(_) }
    :cardholders_deny => answers?.cardholders == :not_theirs
    :no_trial => answers?.trials == :ruled_out
  }
}

fn facts_from(card: Card, cardholders: Cardholders, trials: Trials) -> List<Fact> {
  claim result.has(:card_at_hand) == (card == :at_hand)
  claim result.has(:card_missing) == (card is :missing | :blocked | :not_yet_blocked)
  claim result.has(:card_blocked) == (card == :blocked)
  claim result.has(:sole_cardholder) == (cardholders == :nobody_else)
  claim result.has(:cardholders_deny) == (cardholders == :not_theirs)
  claim result.has(:no_trial) == (trials == :ruled_out)

  var facts: List<Fact> = match card {
    :unasked => []
    :at_hand => [:card_at_hand]
    :missing | :not_yet_blocked => [:card_missing]
    :blocked => [:card_missing, :card_blocked]
  }

  match cardholders {
    :not_asked => {}
    :nobody_else => facts.push(:sole_cardholder)
    :not_theirs => facts.push(:cardholders_deny)
  }

  if trials == :ruled_out { facts.push(:no_trial) }
  facts
}

// The dispute for a charge, if its interview has ended in one.
pub fn dispute_for(interview: Interview, id: Int) -> Dispute? {
  // Nobody is handed a dispute for a charge that she has accepted, or while a lead is still open.
  claim if interview.book.findings.get(id) is some(:confirmed(_) | :recognized) { result is none }
  claim if result is not none and not interview.book.findings.has(id) {
    interview.answers_for(id).topic is none and interview.open_leads(id).is_empty()
  }

  // Nor while a free payment matches it or is likely, unless she has said that it isn't that one.
  claim if result is some(drafted) and not interview.book.findings.has(id) {
    every _, payment in interview.book.payments {
      if interview.book.is_free(payment.id) {
        is_covered(drafted.charge, payment, interview.answers_for(id).rejected)
      }
    }
  }

  // A charge that she has contested, or that nothing is left to explain, always gets its letter.
  claim if interview.book.findings.get(id) is some(:contested(_)) { result is not none }
  claim if interview.book.charges.has(id) and interview.step(id) is :unexplained {
    result is not none
  }

  // An overcharged installment asks back just what it's above the marked one, and for the others to
  // be corrected. Only above the price, with no such count from her, may the mark be a date.
  claim if interview.book.findings.get(id) is some(:contested(lead))
      and lead.payments is [payment]
      and payment.source is not :trial
      and lead.charge.slot is some(mark)
      and result is some(drafted) {
    is_installment = payment.split == :into(mark.count) or lead.charge.amount <= payment.amount
    agreed = if is_installment { due_at(mark, payment.amount) } else { payment.amount }
    drafted.amount() == lead.charge.amount - agreed
      and drafted.calls_for(:correct_installments) == is_installment
  }

  // The bank is told about this line, and only what she has said about it.
  claim if result is some(drafted) { interview.book.charges.get(id) == drafted.charge }
  claim if result is some(drafted) {
    every fact: Fact {
      drafted.facts.has(fact) == (drafted.ground is :unrecognized and has_said(interview, id, fact))
    }
  }

  claim if result is some(drafted) {
    drafted.asks_for_block
      == (interview.card == :not_yet_blocked or interview.other_card == :not_yet_blocked)
  }

  // The day that she last had her card is given just for an unknown line from that day on.
  claim if result is some(drafted) {
    drafted.last_had_card
      == if interview.last_had_card is some(day)
          and drafted.ground is :unrecognized
          and drafted.charge.date >= day {
            some(day)
          } else {
            none
          }
  }

  // No letter says both that she has the card and when she last had it.
  claim if result is some(drafted) and drafted.last_had_card is not none {
    drafted.facts.has(:card_missing) and not drafted.facts.has(:card_at_hand)
  }

  // Its ground is the lead that she contested, or else that the line has a twin or is unknown.
  claim if result is some(drafted) {
    if interview.book.findings.get(id) is some(:contested(lead)) {
      rests_on(drafted.ground, lead)
    } else if accounted_twin(interview.book, id) is some(twin) {
      drafted.ground == :duplicate(twin)
    } else {
      drafted.ground is :unrecognized
    }
  }

  charge = try interview.book.charges.get(id)
  ground: Ground = match interview.step(id) {
    :settled(:contested(lead)) => try ground_against(lead)
    :unexplained => if accounted_twin(interview.book, id) is some(twin) {
      :duplicate(twin)
    } else {
      :unrecognized
    }
    else => return none
  }

  card = interview.worst_card()

  // Who had the card only matters if she doesn't know the purchase.
  facts = if ground is :unrecognized {
    facts_from(card, interview.cardholders_for(id), interview.answers_for(id).trials)
  } else {
    []
  }

  last_had_card = if ground is :unrecognized { last_had_card_for(charge, interview) } else { none }

  Dispute { charge, ground, facts, asks_for_block: card == :not_yet_blocked, last_had_card }
}

// The day that she last had the card has no bearing on an earlier line.
fn last_had_card_for(charge: Charge, interview: Interview) -> Date? {
  day = try interview.last_had_card
  if day <= charge.date { day } else { none }
}
