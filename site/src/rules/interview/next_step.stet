// What comes next for one line: a question, a lead or its outcome.
part of interview

// Where the interview about one charge stands.
pub type Step = ask_card | ask(Topic) | confirm(Lead) | settled(Finding) | unexplained

// A lead is about this line, respects its mark, and uses only payments that she remembers and that
// explain nothing else.
pub spec fn Interview.may_offer(self, id: Int, lead: Lead) -> Bool {
  @book.charges.get(id) == lead.charge
    and respects_the_plan(lead)
    and are_distinct(lead.payments)
    and every payment in lead.payments {
      @book.payments.get(payment.id) == payment and @book.is_free(payment.id)
    }
}

// The leads from the payments that aren't accounted for, including any that she has ruled out.
pub fn Interview.leads(self, id: Int) -> List<Lead> {
  claim if @book.charges.get(id) is some(charge) {
    every _, payment in @book.payments {
      if @book.is_free(payment.id) { is_covered(charge, payment, result) }
    }
  }

  charge = @book.charges.get(id) else return []
  search.find_leads(charge, @book.free_payments())
}

// The same payments, explained in the same way: any tip, or any installment of one plan.
spec fn is_same_lead(one: Lead, another: Lead) -> Bool {
  are_tips = one.theory is :tip(_) and another.theory is :tip(_)
  are_one_plan = one.slot() is some(slot) and another.slot()?.count == slot.count
  one.payments == another.payments and (one.theory == another.theory or are_tips or are_one_plan)
}

pub fn Interview.open_leads(self, id: Int) -> List<Lead> {
  claim every lead in result { @may_offer(id, lead) }

  // However the line has been corrected, a lead that she ruled out only comes back by turning
  // exact.
  claim every lead in result {
    every earlier in @answers_for(id).rejected {
      if is_same_lead(earlier, lead) { is_exact(lead) and not is_exact(earlier) }
    }
  }

  // With none left, she has said no to each likely payment, and to each way that one matches
  // exactly.
  claim if result.is_empty() and @book.charges.get(id) is some(charge) {
    every _, payment in @book.payments {
      if @book.is_free(payment.id) { is_covered(charge, payment, @answers_for(id).rejected) }
    }
  }

  answers = @answers_for(id)
  @leads(id).filter(lead => not answers.has_ruled_out(lead))
}

pub fn Interview.step(self, id: Int) -> Step {
  // A charge is only settled by a finding, and the search never records one.
  claim (result is :settled(_)) == @book.findings.has(id)

  // A charge is given up on just when every question has been answered and every lead ruled out.
  spec is_all_asked = @card != :unasked and @answers_for(id).topic is none
  claim (result is :unexplained)
    == (is_all_asked and not @book.findings.has(id) and @open_leads(id).is_empty())

  claim if result is :confirm(lead) { @may_offer(id, lead) }

  if @book.findings.get(id) is some(finding) { return :settled(finding) }
  if @card == :unasked { return :ask_card }

  answers = @answers_for(id)
  if answers.is_ready_for_leads() {
    if @open_leads(id).first() is some(lead) { return :confirm(lead) }
  }

  if answers.topic is some(topic) { :ask(topic) } else { :unexplained }
}

// "Yes, that's it" is always accepted, and so is contesting a lead where that's offered. Nothing
// calls this: it's here for its claim, which is about two calls.
pub fn accepts_what_it_offers(interview: Interview, id: Int, is_contested: Bool) -> Bool {
  claim result

  :confirm(lead) = interview.step(id) else return true
  finding: Finding = if is_contested and lead.can_be_contested() {
    :contested(lead)
  } else {
    :confirmed(lead)
  }

  var book = copy interview.book
  book.settle(id, finding)
}
