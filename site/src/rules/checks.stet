// The panel of checks: what the search has tried for a charge, and how each try came out.
import ./interview { Answers, Interview }
import ./lead { Lead }

pub table Check | label: Str {
  same_purchase | "Same purchase"
  installment   | "Installment"
  combined      | "Combined orders"
  tip           | "Tip"
  conversion    | "Foreign price"
}

// From the least promising to the most.
pub table Outcome | label: Str {
  waiting         | "waiting"
  no_match        | "no match"
  ruled_out       | "you said no"
  estimate        | "estimate"
  exact           | "exact"
}

fn check_behind(lead: Lead) -> Check {
  match lead.theory {
    :as_paid if lead.payments.size > 1 => :combined
    :as_paid | :other_price | :same_price => :same_purchase
    :installment(_) | :near_installment(_) => :installment
    :tip(_) => :tip
    :converted => :conversion
  }
}

// For several lines, each check gives its best outcome.
pub fn outcomes(interview: Interview, ids: [Int]) -> List<(Check, Outcome)> {
  if interview.book.free_payments().is_empty() {
    return Check.all.map(check => (check, Outcome.waiting))
  }

  var best = Check.all.map(check => (check, Outcome.no_match))
  for id in ids {
    answers = interview.answers_for(id)
    for lead in interview.leads(id) {
      outcome = outcome_of(lead, answers)
      edit row = best[Int(check_behind(lead))]
      if Int(outcome) > Int(row.1) { row.1 = outcome }
    }
  }

  best
}

fn outcome_of(lead: Lead, answers: Answers) -> Outcome {
  if answers.has_ruled_out(lead) { return :ruled_out }
  if lead.grade() == :exact { :exact } else { :estimate }
}
