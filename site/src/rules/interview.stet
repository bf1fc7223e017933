// What the person has said so far, and what to ask her next. The next step is always worked out
// from her answers, so it can't fall out of step with them.
import json { Json }
import time { Date }
import ./casebook { Casebook, Finding, carries_over }
import ./charge { Charge }
import ./must_offer { is_covered }
import ./lead { Lead, is_exact, respects_the_plan }
import ./payment { Payment, are_distinct }
import ./search

pub type Card =
  | unasked
  | at_hand
  | missing  // She has just said so, and hasn't answered the advice to block it.
  | blocked
  | not_yet_blocked

pub fn Card.is_lost(self) -> Bool { self is :missing | :blocked | :not_yet_blocked }

// Whose card it is. Additional cards are on the same statement, and are kept track of as one.
pub type Holder = own | other

// What she may answer to the advice to block a card.
pub type Reply = has_blocked | cannot_block_yet | has_found

pub table Topic | label: Str    | next: Topic? {
  shop_name     | "The name"    | :purchases
  purchases     | "Purchases"   | :cardholders
  cardholders   | "Cardholders" | :trials
  trials        | "Trials"      | none
}

pub type Cardholders = not_asked | nobody_else | not_theirs
pub type Trials = unsure | ruled_out

// The answers about one charge. `topic` is none once every question has been answered. A lead in
// `rejected` is as she saw it, even if its line has been corrected since.
pub data Answers {
  topic: Topic? = :shop_name,
  is_checking_leads: Bool = false,
  rejected: List<Lead> = [],
  cardholders: Cardholders = :not_asked,
  trials: Trials = :unsure,
}

pub fn Answers.is_ready_for_leads(self) -> Bool { @is_checking_leads or @topic is none }

pub fn Answers.has_ruled_out(self, lead: Lead) -> Bool {
  @rejected.any(earlier => earlier.rules_out(lead))
}

pub type Interview {
  pub book: Casebook = Casebook(),
  pub readonly card: Card = :unasked,
  pub readonly other_card: Card = :unasked,
  pub readonly last_had_card: Date? = none,
  pub open_charge: Int? = none,
  pub readonly together: List<Int> = [],  // The lines that are being looked into at once.
  is_joint_letter_open: Bool = false,
  pub readonly answers: Map<Int, Answers> = Map(),
  pub is_example: Bool = false,
  as_pasted: Map<Int, Charge> = Map(),  // How each corrected line was first read.
}
  // Each card's state is what she last said of it. Each exception says how it changes that.
  claim every method except [
    confirm_card_at_hand,
    report_card_missing,
    answer_advice,
    leave_example,
  ] { @card == old @card and @other_card == old @other_card }
  // The day that she last had her card is the one that she gave, and goes once it isn't lost.
  claim @last_had_card is none or @card.is_lost()
  claim every method except [set_last_had_card] {
    @last_had_card == if @card.is_lost() { old @last_had_card } else { none }
  }
  // Nothing answers a question for her, or rules out a lead.
  claim every method except [answer_cardholders] {
    every id, now in @answers {
      now.cardholders == (old @answers.get(id)?.cardholders else :not_asked)
    }
  }
  claim every method except [answer_trials] {
    every id, now in @answers { now.trials == (old @answers.get(id)?.trials else :unsure) }
  }
  claim every method except [reject] {
    every id, now in @answers {
      every lead in now.rejected { old @answers.get(id) is some(was) and was.rejected.has(lead) }
    }
  }
  claim every method except [finish_topic, answer_trials] {
    every id, now in @answers {
      if now.topic is none { old @answers.get(id) is some(was) and was.topic is none }
    }
  }

pub Interview is Json

pub fn Interview.new() -> Interview {
  claim result.cards() == (:unasked, :unasked) and result.answers.is_empty()

  Interview {}
}

// Where the interview about one charge stands.
pub type Step = ask_card | ask(Topic) | confirm(Lead) | settled(Finding) | unexplained

pub type Screen =
  | block_card(Holder)
  | paste
  | statement
  | inquiry(id: Int, charge: Charge)
  | together
  | joint_letter

pub fn Interview.screen(self) -> Screen {
  // Nothing comes between a missing card and the advice to block it.
  claim (result is :block_card(_)) == (@card == :missing or @other_card == :missing)
  claim if result is :block_card(holder) { @card_of(holder) == :missing }

  if @card == :missing { return :block_card(:own) }
  if @other_card == :missing { return :block_card(:other) }
  if not @together.is_empty() { return :together }
  if @open_charge is some(id) and @book.charges.get(id) is some(charge) {
    return :inquiry(id, charge)
  }

  if @book.charges.is_empty() { return :paste }
  if @is_joint_letter_open { :joint_letter } else { :statement }
}

// Goes to one charge, or with none to the statement.
pub fn Interview.open(edit self, id: Int?) {
  @open_charge = id
  @together = []
  @is_joint_letter_open = false
}

pub fn Interview.open_joint_letter(edit self) {
  @open(none)
  @is_joint_letter_open = true
}

// Takes these lines back to the first question, to be asked about together.
pub fn Interview.open_together(edit self, ids: [Int]) {
  claim @together == ids
  claim every id: Int {
    @answers_for(id).rejected == old @answers_for(id).rejected
      and if ids.has(id) {
        @answers_for(id).topic == :shop_name and not @answers_for(id).is_checking_leads
      } else {
        @answers.get(id) == old @answers.get(id)
      }
  }

  @open(none)
  @together = ids.list()
  for id in ids {
    // A line that has no answers yet stays "Not looked into".
    if @answers.has(id) { @revisit(id, :shop_name) }
  }
}

pub fn Interview.cards(self) -> (Card, Card) { (@card, @other_card) }

pub fn Interview.card_of(self, holder: Holder) -> Card {
  if holder == :own { @card } else { @other_card }
}

// What a letter says of the account: whichever card is most at risk, or else her own.
pub fn Interview.worst_card(self) -> Card {
  for state in [Card.not_yet_blocked, :missing, :blocked] {
    if @card == state or @other_card == state { return state }
  }

  @card
}

spec fn keeps_the_other_card(holder: Holder, was: Interview, now: Interview) -> Bool {
  if holder == :own { now.other_card == was.other_card } else { now.card == was.card }
}

pub fn Interview.report_card_missing(edit self, holder: Holder) {
  claim @screen() is :block_card(_) and @card_of(holder) == :missing
  claim keeps_the_other_card(holder, old self, self)

  if holder == :own { @card = :missing } else { @other_card = :missing }
}

// Answers the first question. A tab that's still showing it can't undo a report from another tab.
pub fn Interview.confirm_card_at_hand(edit self) {
  claim @card == if old @card == :unasked { :at_hand } else { old @card }
  claim @other_card == old @other_card

  if @card == :unasked { @card = :at_hand }
}

pub fn Interview.answer_advice(edit self, holder: Holder, reply: Reply) {
  claim (@card_of(holder) == :blocked) == (reply == :has_blocked)
  claim (@card_of(holder) == :not_yet_blocked) == (reply == :cannot_block_yet)
  claim (@card_of(holder) == :at_hand) == (reply == :has_found)

  // Blocking or finding one card never ends the warning about the other.
  claim keeps_the_other_card(holder, old self, self)

  state: Card = match reply {
    :has_blocked => :blocked
    :cannot_block_yet => :not_yet_blocked
    :has_found => :at_hand
  }

  if holder == :own { @card = state } else { @other_card = state }
  if not @card.is_lost() { @last_had_card = none }
}

// Gives, changes or clears the day. Returns false if it's after today, or her card isn't lost.
pub fn Interview.set_last_had_card(edit self, day: Date?, today: Date) -> Bool {
  claim result == if day is some(given) { given <= today and @card.is_lost() } else { true }
  claim @last_had_card == if result { day } else { old @last_had_card }

  if day is some(given) and (given > today or not @card.is_lost()) { return false }
  @last_had_card = day
  true
}

// Whether it has a line or a payment that she entered for her own statement.
pub fn Interview.holds_her_work(self) -> Bool {
  not @is_example and not (@book.charges.is_empty() and @book.payments.is_empty())
}

// Opens a made-up casebook, unless that would replace her own. What she has said of the cards
// carries on into it.
pub fn Interview.start_example(edit self, book: Casebook) {
  claim if old @holds_her_work() {
    identical(self, old self)
  } else {
    @is_example and @book == book
  }

  if @holds_her_work() { return }
  self = Interview {
    book,
    card: @card,
    other_card: @other_card,
    last_had_card: @last_had_card,
    is_example: true,
  }
}

// What she said of a card may have been play, so it's dropped, unless that card is at risk.
pub fn Interview.leave_example(edit self) {
  claim if old @is_example { not @is_example } else { identical(self, old self) }
  claim not old @is_example or every holder: Holder {
    @card_of(holder)
      == if old @card_of(holder) is :missing | :not_yet_blocked {
        old @card_of(holder)
      } else {
        :unasked
      }
  }

  if not @is_example { return }
  card = kept_if_at_risk(@card)
  last_had_card = if card.is_lost() { @last_had_card } else { none }
  self = Interview { card, other_card: kept_if_at_risk(@other_card), last_had_card }
}

fn kept_if_at_risk(card: Card) -> Card {
  if card is :missing | :not_yet_blocked { card } else { :unasked }
}

pub fn Interview.answers_for(self, id: Int) -> Answers { @answers.get(id) else Answers {} }

// Whether every question before this one has been answered.
pub fn Interview.has_reached(self, id: Int, topic: Topic) -> Bool {
  waiting = @answers_for(id).topic else return true
  Int(waiting) >= Int(topic)
}

pub fn Interview.has_other_cardholder(self) -> Bool {
  @book.names_a_cardholder() or @other_card.is_lost()
}

// "Nobody else" doesn't stand while she lists someone else's purchase, even for another charge, or
// says that their card is lost.
pub fn Interview.cardholders_for(self, id: Int) -> Cardholders {
  answer = @answers_for(id).cardholders
  if answer == :nobody_else and @has_other_cardholder() { :not_asked } else { answer }
}

// A lead is about this line, respects its mark, and uses only payments that she remembers and that
// explain nothing else.
pub spec fn Interview.may_offer(self, id: Int, lead: Lead) -> Bool {
  @book.charges.get(id) == lead.charge
    and respects_the_plan(lead)
    and are_distinct(lead.payments)
    and every payment in lead.payments {
      @book.payments.get(payment.id) == payment and @book.is_free(payment.id)
    }
}

// The leads from the payments that aren't accounted for, including any that she has ruled out.
pub fn Interview.leads(self, id: Int) -> List<Lead> {
  claim if @book.charges.get(id) is some(charge) {
    every _, payment in @book.payments {
      if @book.is_free(payment.id) { is_covered(charge, payment, result) }
    }
  }

  charge = @book.charges.get(id) else return []
  search.find_leads(charge, @book.free_payments())
}

// The same payments, explained in the same way: any tip, or any installment of one plan.
spec fn is_same_lead(one: Lead, another: Lead) -> Bool {
  are_tips = one.theory is :tip(_) and another.theory is :tip(_)
  are_one_plan = one.slot() is some(slot) and another.slot()?.count == slot.count
  one.payments == another.payments and (one.theory == another.theory or are_tips or are_one_plan)
}

pub fn Interview.open_leads(self, id: Int) -> List<Lead> {
  claim every lead in result { @may_offer(id, lead) }

  // However the line has been corrected, a lead that she ruled out only comes back by turning
  // exact.
  claim every lead in result {
    every earlier in @answers_for(id).rejected {
      if is_same_lead(earlier, lead) { is_exact(lead) and not is_exact(earlier) }
    }
  }

  // With none left, she has said no to each likely payment, and to each way that one matches
  // exactly.
  claim if result.is_empty() and @book.charges.get(id) is some(charge) {
    every _, payment in @book.payments {
      if @book.is_free(payment.id) { is_covered(charge, payment, @answers_for(id).rejected) }
    }
  }

  answers = @answers_for(id)
  @leads(id).filter(lead => not answers.has_ruled_out(lead))
}

pub fn Interview.step(self, id: Int) -> Step {
  // A charge is only settled by a finding, and the search never records one.
  claim (result is :settled(_)) == @book.findings.has(id)

  // A charge is given up on just when every question has been answered and every lead ruled out.
  spec is_all_asked = @card != :unasked and @answers_for(id).topic is none
  claim (result is :unexplained)
    == (is_all_asked and not @book.findings.has(id) and @open_leads(id).is_empty())

  claim if result is :confirm(lead) { @may_offer(id, lead) }

  if @book.findings.get(id) is some(finding) { return :settled(finding) }
  if @card == :unasked { return :ask_card }

  answers = @answers_for(id)
  if answers.is_ready_for_leads() {
    if @open_leads(id).first() is some(lead) { return :confirm(lead) }
  }

  if answers.topic is some(topic) { :ask(topic) } else { :unexplained }
}

// "Yes, that's it" is always accepted, and so is contesting a lead where that's offered. Nothing
// calls this: it's here for its claim, which is about two calls.
pub fn accepts_what_it_offers(interview: Interview, id: Int, is_contested: Bool) -> Bool {
  claim result

  :confirm(lead) = interview.step(id) else return true
  finding: Finding = if is_contested and lead.can_be_contested() {
    :contested(lead)
  } else {
    :confirmed(lead)
  }

  var book = copy interview.book
  book.settle(id, finding)
}

fn update(edit answers: Map<Int, Answers>, id: Int, change: fn(edit Answers)) {
  change(edit answers.get_or_insert(id, Answers {}))
}

spec fn differ_only_at(id: Int, was: Map<Int, Answers>, now: Map<Int, Answers>) -> Bool {
  every other: Int { other == id or now.get(other) == was.get(other) }
}

// Moves on from a topic, by way of any leads. The name comes before there's anything to test.
pub fn Interview.finish_topic(edit self, id: Int, topic: Topic) {
  // No topic is skipped, and the questions end only with the last.
  claim if @answers_for(id).topic is some(next) {
    Int(next) == Int(topic) + 1
  } else {
    topic == :trials
  }

  claim differ_only_at(id, old @answers, @answers)

  update(edit @answers, id, answers => {
    answers.topic = topic.next
    answers.is_checking_leads = topic != :shop_name
  })
}

pub fn Interview.answer_cardholders(edit self, id: Int, answer: Cardholders) {
  claim @answers_for(id).cardholders == answer and differ_only_at(id, old @answers, @answers)

  update(edit @answers, id, answers => answers.cardholders = answer)
  @finish_topic(id, :cardholders)
}

pub fn Interview.answer_trials(edit self, id: Int, answer: Trials) {
  claim @answers_for(id).trials == answer and differ_only_at(id, old @answers, @answers)

  update(edit @answers, id, answers => answers.trials = answer)
  @finish_topic(id, :trials)
}

pub fn Interview.revisit(edit self, id: Int, topic: Topic) {
  update(edit @answers, id, answers => {
    answers.topic = topic
    answers.is_checking_leads = false
  })
}

pub fn Interview.check_leads(edit self, id: Int) {
  update(edit @answers, id, answers => answers.is_checking_leads = true)
}

pub fn Interview.reject(edit self, id: Int, lead: Lead) {
  claim @answers_for(id).rejected == old @answers_for(id).rejected + [lead]
  claim differ_only_at(id, old @answers, @answers)

  update(edit @answers, id, answers => answers.rejected.push(lead))
}

pub fn Interview.restore_leads(edit self, id: Int) {
  update(edit @answers, id, answers => answers.rejected.clear())
  @check_leads(id)
}

spec fn says_the_same(was: Answers, now: Answers) -> Bool {
  (now.topic, now.cardholders, now.trials) == (was.topic, was.cardholders, was.trials)
    and every lead in now.rejected { was.rejected.has(lead) }
}

// Adds or corrects a payment. Its leads wait until she has finished listing what she remembers.
pub fn Interview.save_payment(edit self, ids: [Int], payment: Payment, is_new: Bool) -> Bool {
  claim if result {
    any saved_id, saved in @book.payments { saved == Payment { ..payment, id: saved_id } }
  }

  for id in ids {
    invariant every other: Int { says_the_same(old @answers_for(other), @answers_for(other)) }

    update(edit @answers, id, answers => answers.is_checking_leads = false)
  }

  if is_new { @book.remember(payment) } else { @book.correct(payment) }
}

// Adds the lines that aren't there yet, and says how many that was. Two equal lines in one paste
// are both kept, but pasting a line again mustn't make it look as if it was charged twice, even if
// she has corrected it since.
pub fn Interview.add_charges(edit self, charges: [Charge]) -> Int {
  var known = @book.charges.keys(), added = 0
  for charge in charges {
    if known.find_where(id => @book.charges.get(id) == charge) is some(at) {
      _ = known.swap_remove(at)
    } else if known.find_where(id => @as_pasted.get(id) == charge) is some(at) {
      _ = known.swap_remove(at)
    } else {
      @book.add_charge(charge)
      added += 1
    }
  }

  added
}

pub type Corrected =
  | saved
  | reopened     // It's saved, and leaves nothing of the overcharge that she had contested.
  | out_of_date  // Another tab has changed or removed the line.

// `was` is the line as it stood when she began to correct it.
pub fn Interview.correct_charge(edit self, id: Int, was: Charge, now: Charge) -> Corrected {
  claim (result == :out_of_date) == (old @book.charges.get(id) != was)
  claim if result == :out_of_date or now == was { identical(self, old self) }
  claim if result != :out_of_date { @book.charges.get(id) == now }

  // It keeps its place in the pasted order, and no other line or payment changes.
  claim @book.charges.keys() == old @book.charges.keys()
  claim identical(@book.payments, old @book.payments)
  claim differ_only_at(id, old @answers, @answers)
  claim every other: Int {
    other == id or @book.charges.get(other) == old @book.charges.get(other)
  }

  claim every other: Int {
    other == id or @book.findings.get(other) == old @book.findings.get(other)
  }

  // She loses no work, and keeps her place.
  claim identical(self, Interview {
    ..old self,
    book: @book,
    answers: @answers,
    as_pasted: @as_pasted,
  })

  claim if result != :out_of_date and now != was {
    carries_over(old @book.findings.get(id), @book.findings.get(id), now)
  }

  claim (result == :reopened) == (old @book.findings.has(id) and not @book.findings.has(id))
  claim if result != :reopened { identical(@answers, old @answers) }
  claim @answers_for(id).rejected == old @answers_for(id).rejected

  // A correction never hands her a letter that denies a purchase which she has called hers.
  claim if old @book.findings.has(id) { @step(id) is not :unexplained }

  if @book.charges.get(id) != was { return :out_of_date }
  if now == was { return :saved }

  if not @as_pasted.has(id) { @as_pasted[id] = was }
  was_settled = @book.findings.has(id)
  @book.correct_charge(id, now)
  if not was_settled or @book.findings.has(id) { return :saved }

  if @has_reached(id, :purchases) and @open_leads(id).is_empty() { @revisit(id, :purchases) }
  :reopened
}

pub fn Interview.remove_charge(edit self, id: Int) {
  claim not @answers.has(id) and differ_only_at(id, old @answers, @answers)

  @book.remove_charge(id)
  _ = @answers.swap_remove(id)
  _ = @as_pasted.swap_remove(id)
}
