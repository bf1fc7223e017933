// Her answers about each line, and the leads that she has ruled out.
part of interview

pub table Topic | label: Str    | next: Topic? {
  shop_name     | "The name"    | :purchases
  purchases     | "Purchases"   | :cardholders
  cardholders   | "Cardholders" | :trials
  trials        | "Trials"      | none
}

pub type Cardholders = not_asked | nobody_else | not_theirs
pub type Trials = unsure | ruled_out

// The answers about one charge. `topic` is none once every question has been answered. A lead in
// `rejected` is as she saw it, even if its line has been corrected since.
pub data Answers {
  topic: Topic? = :shop_name,
  is_checking_leads: Bool = false,
  rejected: List<Lead> = [],
  cardholders: Cardholders = :not_asked,
  trials: Trials = :unsure,
}

pub fn Answers.is_ready_for_leads(self) -> Bool { @is_checking_leads or @topic is none }

pub fn Answers.has_ruled_out(self, lead: Lead) -> Bool {
  @rejected.any(earlier => earlier.rules_out(lead))
}

pub fn Interview.answers_for(self, id: Int) -> Answers { @answers.get(id) else Answers {} }

// Whether every question before this one has been answered.
pub fn Interview.has_reached(self, id: Int, topic: Topic) -> Bool {
  waiting = @answers_for(id).topic else return true
  Int(waiting) >= Int(topic)
}

pub fn Interview.has_other_cardholder(self) -> Bool {
  @book.names_a_cardholder() or @other_card.is_lost()
}

// "Nobody else" doesn't stand while she lists someone else's purchase, even for another charge, or
// says that their card is lost.
pub fn Interview.cardholders_for(self, id: Int) -> Cardholders {
  answer = @answers_for(id).cardholders
  if answer == :nobody_else and @has_other_cardholder() { :not_asked } else { answer }
}

fn update(edit answers: Map<Int, Answers>, id: Int, change: fn(edit Answers)) {
  change(edit answers.get_or_insert(id, Answers {}))
}

spec fn differ_only_at(id: Int, was: Map<Int, Answers>, now: Map<Int, Answers>) -> Bool {
  every other: Int { other == id or now.get(other) == was.get(other) }
}

// Moves on from a topic, by way of any leads. The name comes before there's anything to test.
pub fn Interview.finish_topic(edit self, id: Int, topic: Topic) {
  // No topic is skipped, and the questions end only with the last.
  claim if @answers_for(id).topic is some(next) {
    Int(next) == Int(topic) + 1
  } else {
    topic == :trials
  }

  claim differ_only_at(id, old @answers, @answers)

  update(edit @answers, id, answers => {
    answers.topic = topic.next
    answers.is_checking_leads = topic != :shop_name
  })
}

pub fn Interview.answer_cardholders(edit self, id: Int, answer: Cardholders) {
  claim @answers_for(id).cardholders == answer and differ_only_at(id, old @answers, @answers)

  update(edit @answers, id, answers => answers.cardholders = answer)
  @finish_topic(id, :cardholders)
}

pub fn Interview.answer_trials(edit self, id: Int, answer: Trials) {
  claim @answers_for(id).trials == answer and differ_only_at(id, old @answers, @answers)

  update(edit @answers, id, answers => answers.trials = answer)
  @finish_topic(id, :trials)
}

pub fn Interview.revisit(edit self, id: Int, topic: Topic) {
  update(edit @answers, id, answers => {
    answers.topic = topic
    answers.is_checking_leads = false
  })
}

pub fn Interview.check_leads(edit self, id: Int) {
  update(edit @answers, id, answers => answers.is_checking_leads = true)
}

pub fn Interview.reject(edit self, id: Int, lead: Lead) {
  claim @answers_for(id).rejected == old @answers_for(id).rejected + [lead]
  claim differ_only_at(id, old @answers, @answers)

  update(edit @answers, id, answers => answers.rejected.push(lead))
}

pub fn Interview.restore_leads(edit self, id: Int) {
  update(edit @answers, id, answers => answers.rejected.clear())
  @check_leads(id)
}

spec fn says_the_same(was: Answers, now: Answers) -> Bool {
  (now.topic, now.cardholders, now.trials) == (was.topic, was.cardholders, was.trials)
    and every lead in now.rejected { was.rejected.has(lead) }
}

// Adds or corrects a payment. Its leads wait until she has finished listing what she remembers.
pub fn Interview.save_payment(edit self, ids: [Int], payment: Payment, is_new: Bool) -> Bool {
  claim if result {
    any saved_id, saved in @book.payments { saved == Payment { ..payment, id: saved_id } }
  }

  for id in ids {
    invariant every other: Int { says_the_same(old @answers_for(other), @answers_for(other)) }

    update(edit @answers, id, answers => answers.is_checking_leads = false)
  }

  if is_new { @book.remember(payment) } else { @book.correct(payment) }
}
