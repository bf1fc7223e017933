// What the person has said so far, and what to ask her next. The next step is always worked out
// from her answers, so it can't fall out of step with them.
//
// This file has what's saved, and the claims that every method keeps. The methods are in its parts.
import json { Json }
import time { Date }
import ./casebook { Casebook, Finding, carries_over }
import ./charge { Charge }
import ./must_offer { is_covered }
import ./lead { Lead, is_exact, respects_the_plan }
import ./payment { Payment, are_distinct }
import ./search

part interview/cards, interview/answers, interview/next_step
part interview/screens, interview/lines, interview/example

pub type Interview {
  pub book: Casebook = Casebook(),
  pub readonly card: Card = :unasked,
  pub readonly other_card: Card = :unasked,
  pub readonly last_had_card: Date? = none,
  pub open_charge: Int? = none,
  pub readonly together: List<Int> = [],  // The lines that are being looked into at once.
  is_joint_letter_open: Bool = false,
  pub readonly answers: Map<Int, Answers> = Map(),
  pub is_example: Bool = false,
  as_pasted: Map<Int, Charge> = Map(),  // How each corrected line was first read.
}
  // Each card's state is what she last said of it. Each exception says how it changes that.
  claim every method except [
    confirm_card_at_hand,
    report_card_missing,
    answer_advice,
    leave_example,
  ] { @card == old @card and @other_card == old @other_card }
  // The day that she last had her card is the one that she gave, and goes once it isn't lost.
  claim @last_had_card is none or @card.is_lost()
  claim every method except [set_last_had_card] {
    @last_had_card == if @card.is_lost() { old @last_had_card } else { none }
  }
  // Nothing answers a question for her, or rules out a lead.
  claim every method except [answer_cardholders] {
    every id, now in @answers {
      now.cardholders == (old @answers.get(id)?.cardholders else :not_asked)
    }
  }
  claim every method except [answer_trials] {
    every id, now in @answers { now.trials == (old @answers.get(id)?.trials else :unsure) }
  }
  claim every method except [reject] {
    every id, now in @answers {
      every lead in now.rejected { old @answers.get(id) is some(was) and was.rejected.has(lead) }
    }
  }
  claim every method except [finish_topic, answer_trials] {
    every id, now in @answers {
      if now.topic is none { old @answers.get(id) is some(was) and was.topic is none }
    }
  }

pub Interview is Json

pub fn Interview.new() -> Interview {
  claim result.cards() == (:unasked, :unasked) and result.answers.is_empty()

  Interview {}
}
