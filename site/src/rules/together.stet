// Looking into several lines in one interview. Each line keeps its own answers and its own place,
// and what to ask of them all is worked out from those.
import time { Date }
import ./casebook { Finding }
import ./dispute
import ./interview { Cardholders, Interview, Topic, Trials }
import ./joint
import ./lead { Lead, is_exact }
import ./overview

// A lead for the line with this id.
pub data Offer { id: Int, lead: Lead }

// What comes next, and which lines it's about.
pub type Turn = ask_card(ids: List<Int>) | ask(topic: Topic, ids: List<Int>) | confirm(Offer)

pub fn Turn.ids(self) -> List<Int> {
  match self {
    :ask_card(ids) | :ask(_, ids) => ids
    :confirm(offer) => [offer.id]
  }
}

spec fn is_open(interview: Interview, id: Int) -> Bool {
  interview.book.charges.has(id)
    and not interview.book.findings.has(id)
    and dispute.dispute_for(interview, id) is none
}

// Those of the lines that have no explanation or dispute yet, oldest first.
fn open_among(interview: Interview, ids: [Int]) -> List<Int> {
  claim every id: Int { result.has(id) == (ids.has(id) and is_open(interview, id)) }

  interview.book.charges.keys()
    .filter(id => ids.has(id) and overview.status_of(interview, id).is_open())
    .sorted_by(id => interview.book.charges[id].date)
}

pub fn start(edit interview: Interview, ticked: [Int]) {
  claim interview.together == open_among(old interview, ticked)
  claim every id in interview.together { interview.answers_for(id).topic == :shop_name }

  interview.open_together(open_among(interview, ticked))
}

// The open lines that someone else may have made since she last had the card. A later installment
// is of a purchase from before its own date.
pub fn since(interview: Interview, day: Date) -> List<Int> {
  claim every id: Int {
    result.has(id)
      == (interview.book.charges.get(id) is some(charge)
        and charge.date >= day
        and (charge.slot is none or charge.slot?.number == 1)
        and is_open(interview, id))
  }

  var ids = List<Int>()
  for id, charge in interview.book.charges {
    is_later_installment = charge.slot is some(slot) and slot.number > 1
    if charge.date < day or is_later_installment { continue }
    if overview.status_of(interview, id).is_open() { ids.push(id) }
  }

  ids
}

// The lines that haven't dropped out.
pub fn remaining(interview: Interview) -> List<Int> {
  claim every id: Int {
    result.has(id)
      == (interview.together.has(id)
        and interview.book.charges.has(id)
        and not interview.book.findings.has(id))
  }

  interview.together.filter(
    id => interview.book.charges.has(id) and not interview.book.findings.has(id)
  )
}

// Every lead for these lines that she hasn't ruled out.
pub fn offers(interview: Interview, ids: [Int]) -> List<Offer> {
  claim every offer in result {
    ids.has(offer.id) and interview.open_leads(offer.id).has(offer.lead)
  }

  claim every id in ids {
    every lead in interview.open_leads(id) { result.has(Offer { id, lead }) }
  }

  ids.flat_map(id => interview.open_leads(id).map(lead => Offer { id, lead }))
}

// Of the leads that rank alike, which are one line's, the search's best is taken.
fn rank(offer: Offer) -> (Bool, Date, Int) {
  (offer.lead.grade() != :exact, offer.lead.charge.date, offer.id)
}

spec fn may_come_before(first: Offer, second: Offer) -> Bool {
  if is_exact(first.lead) != is_exact(second.lead) { return is_exact(first.lead) }
  (first.lead.charge.date, first.id) <= (second.lead.charge.date, second.id)
}

// None once there's nothing left to ask.
pub fn turn(interview: Interview) -> Turn? {
  spec ids = remaining(interview)

  // It goes on for as long as any line, looked into alone, would have a question or a lead.
  claim (result is none) == every id in ids { interview.step(id) is :unexplained }
  claim if not ids.is_empty() {
    (result is some(:ask_card(_))) == (interview.card == :unasked)
  }

  // A question is asked of all the lines that are waiting at it, and none is waiting at an earlier
  // one.
  claim if result is some(:ask(topic, asked)) {
    (every id in asked { ids.has(id) }) and every id in ids {
      interview.has_reached(id, topic) and asked.has(id) == (interview.step(id) == :ask(topic))
    }
  }

  claim if result is some(:confirm(offer)) { interview.may_offer(offer.id, offer.lead) }

  // Every line's exact matches come before any line's estimates, and then the oldest line first.
  claim if result is some(:confirm(offer)) {
    ids.has(offer.id) and interview.open_leads(offer.id).has(offer.lead) and every id in ids {
      every lead in interview.open_leads(id) { may_come_before(offer, Offer { id, lead }) }
    }
  }

  lines = remaining(interview)
  if lines.is_empty() { return none }
  if interview.card == :unasked { return :ask_card(lines) }

  if lines.any(id => interview.answers_for(id).is_ready_for_leads()) {
    if offers(interview, lines).min_by(rank) is some(offer) { return :confirm(offer) }
  }

  for topic in Topic.all {
    waiting = lines.filter(id => interview.answers_for(id).topic == topic)
    if not waiting.is_empty() { return :ask(topic, waiting) }
  }

  none
}

// As for one line, saying yes to a lead is always accepted, and so is contesting it where that's
// offered. Nothing calls this: it's here for its claim.
pub fn accepts_what_it_offers(interview: Interview, is_contested: Bool) -> Bool {
  claim result

  some(:confirm(offer)) = turn(interview) else return true
  finding: Finding = if is_contested and offer.lead.can_be_contested() {
    :contested(offer.lead)
  } else {
    :confirmed(offer.lead)
  }

  var book = copy interview.book
  book.settle(offer.id, finding)
}

// Once nothing is left to ask, goes to the letter that there is, or else to the statement.
pub fn end_if_done(edit interview: Interview) {
  claim if old remaining(interview).all(id => interview.step(id) is :unexplained) {
    interview.together.is_empty()
  } else {
    identical(interview, old interview)
  }

  if interview.together.is_empty() { return }
  if not remaining(interview).all(id => interview.step(id) is :unexplained) { return }

  match joint.items(interview) {
    [] => interview.open(none)
    [only] => interview.open(only.id)
    else => interview.open_joint_letter()
  }
}

// An answer is for the lines that were in view, and for no other. Even from a tab that's behind, it
// takes none of them past a question that it hasn't been asked.
spec fn answers_just(ids: [Int], topic: Topic, was: Interview, now: Interview) -> Bool {
  every id: Int {
    if ids.has(id) and was.has_reached(id, topic) {
      now.answers_for(id).topic == topic.next
    } else {
      now.answers.get(id) == was.answers.get(id)
    }
  }
}

fn due(interview: Interview, ids: [Int], topic: Topic) -> List<Int> {
  ids.filter(id => interview.has_reached(id, topic))
}

pub fn finish_topic(edit interview: Interview, ids: [Int], topic: Topic) {
  claim answers_just(ids, topic, old interview, interview)

  asked = due(interview, ids, topic)
  for at, id in asked {
    invariant answers_just(asked[..at], topic, old interview, interview)

    interview.finish_topic(id, topic)
  }
}

pub fn answer_cardholders(edit interview: Interview, ids: [Int], answer: Cardholders) {
  claim answers_just(ids, :cardholders, old interview, interview)
  claim every id in ids {
    if old interview.has_reached(id, :cardholders) {
      interview.answers_for(id).cardholders == answer
    }
  }

  asked = due(interview, ids, :cardholders)
  for at, id in asked {
    invariant answers_just(asked[..at], :cardholders, old interview, interview)
    invariant every done in asked[..at] { interview.answers_for(done).cardholders == answer }

    interview.answer_cardholders(id, answer)
  }
}

pub fn answer_trials(edit interview: Interview, ids: [Int], answer: Trials) {
  claim answers_just(ids, :trials, old interview, interview)
  claim every id in ids {
    if old interview.has_reached(id, :trials) { interview.answers_for(id).trials == answer }
  }

  asked = due(interview, ids, :trials)
  for at, id in asked {
    invariant answers_just(asked[..at], :trials, old interview, interview)
    invariant every done in asked[..at] { interview.answers_for(done).trials == answer }

    interview.answer_trials(id, answer)
  }
}

pub fn revisit(edit interview: Interview, ids: [Int], topic: Topic) {
  // Going back never takes a line forward.
  claim every id: Int, other: Topic {
    if interview.has_reached(id, other) { old interview.has_reached(id, other) }
  }

  for id in due(interview, ids, topic) { interview.revisit(id, topic) }
}

pub fn check_leads(edit interview: Interview, ids: [Int]) {
  for id in ids { interview.check_leads(id) }
}
