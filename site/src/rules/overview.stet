// The whole statement at a glance.
import fields
import time { Date }
import ./dispute
import ./interview { Interview }
import ./wording

pub table Status | label: Str            | tone: Literal {
  not_started    | "Not looked into"     | "untouched"
  in_progress    | "In progress"         | "primary"
  exact          | "Explained exactly"   | "success"
  estimated      | "Explained, estimate" | "warning"
  recognized     | "You recognized it"   | "success"
  disputed       | "Dispute drafted"     | "danger"
}

// Whether a line has no explanation or dispute yet.
pub fn Status.is_open(self) -> Bool { self is :not_started | :in_progress }

// `story` is the explanation that she confirmed, if there is one.
pub data Line { id: Int, date: Date, name: Text, amount: Int, status: Status, story: Text? }
pub Line is fields.Fields

// The three parts of the statement's total. Only the disputed part of an overcharge counts as
// disputed.
pub data Totals { explained: Int = 0, disputed: Int = 0, open: Int = 0 }

pub fn status_of(interview: Interview, id: Int) -> Status {
  spec finding = interview.book.findings.get(id)
  claim (result == :exact) == (finding is some(:confirmed(lead)) and lead.grade() == :exact)
  claim (result == :estimated) == (finding is some(:confirmed(lead)) and lead.grade() == :estimate)
  claim (result == :recognized) == (finding is some(:recognized))

  // The list only says that a dispute is drafted when there's a letter to read.
  claim if interview.book.charges.has(id) {
    (result == :disputed) == (dispute.dispute_for(interview, id) is not none)
  }

  match interview.step(id) {
    :settled(:confirmed(lead)) => if lead.grade() == :exact { :exact } else { :estimated }
    :settled(:recognized) => :recognized
    :settled(:contested(_)) | :unexplained => :disputed
    else => if interview.answers.has(id) { :in_progress } else { :not_started }
  }
}

pub fn lines(interview: Interview) -> List<Line> {
  interview.book.charges.map((id, charge) => Line {
    id,
    date: charge.date,
    name: charge.name,
    amount: charge.amount,
    status: status_of(interview, id),
    story: if interview.book.findings.get(id) is some(:confirmed(lead)) {
      wording.title(lead)
    } else {
      none
    },
  })
}

pub spec fn asked_back(interview: Interview, id: Int) -> Int {
  if dispute.dispute_for(interview, id) is some(drafted) { drafted.amount() } else { 0 }
}

pub fn totals(interview: Interview) -> Totals {
  // Every centavo of the statement is in just one part.
  claim result.explained + result.disputed + result.open
    == interview.book.charges.values().sum(charge => charge.amount)
  claim result.explained >= 0 and result.disputed >= 0 and result.open >= 0

  // "To dispute" is what the letters ask back.
  claim result.disputed == interview.book.charges.keys().sum(id => asked_back(interview, id))

  // "Every charge has an answer" is only said when each has a finding or a letter.
  claim (result.open == 0) == every id, _ in interview.book.charges {
    interview.book.findings.has(id) or dispute.dispute_for(interview, id) is not none
  }

  var sums = Totals {}
  for id, charge in interview.book.charges {
    if dispute.dispute_for(interview, id) is some(drafted) {
      sums.disputed += drafted.amount()
      sums.explained += charge.amount - drafted.amount()
    } else if interview.book.findings.has(id) {
      sums.explained += charge.amount
    } else {
      sums.open += charge.amount
    }
  }

  sums
}
