// Which disputes go into the joint letter, and under which numbers.
import ./dispute { Dispute, dispute_for }
import ./interview { Interview }
import ./overview

// The dispute for the line with this id.
pub data Item { key id: Int, dispute: Dispute }

// Every dispute on the statement, in the letter's order.
pub fn items(interview: Interview) -> List<Item> {
  // Each drafted dispute is there just once, and nothing else is.
  claim every item in result { dispute_for(interview, item.id) == item.dispute }
  claim every id, _ in interview.book.charges {
    dispute_for(interview, id) is none or any item in result { item.id == id }
  }

  claim every later in 0..result.size {
    every earlier in 0..later { result[earlier].id != result[later].id }
  }

  // The oldest line comes first, and the lines of one day keep their pasted order.
  claim every at in 1..result.size {
    (result[at - 1].dispute.charge.date, result[at - 1].id)
      <= (result[at].dispute.charge.date, result[at].id)
  }

  // They ask back just what the statement has "To dispute".
  claim if overview.totals(interview) returns sums {
    result.sum(item => item.dispute.amount()) == sums.disputed
  }

  var found = List<Item>()
  ids = interview.book.charges.keys()
  for at, id in ids {
    invariant found.sum(item => item.dispute.amount())
      == ids[..at].sum(done => overview.asked_back(interview, done))
    invariant every item in found { ids[..at].has(item.id) }
    invariant every done in ids[..at] {
      dispute_for(interview, done) is none or any item in found { item.id == done }
    }

    if dispute_for(interview, id) is some(dispute) { found.push(Item { id, dispute }) }
  }

  found.sorted_by(item => (item.dispute.charge.date, item.id))
}

// Whether there's a joint letter with this line in it, which takes one other dispute.
pub fn has_line(interview: Interview, id: Int) -> Bool {
  claim if items(interview) returns listed {
    result == (listed.size >= 2 and any item in listed { item.id == id })
  }

  dispute_for(interview, id) is not none
    and interview.book.charges.any(
      (other, _) => other != id and dispute_for(interview, other) is not none
    )
}

// The letter's numbers for the disputes that something holds for.
pub fn numbers(disputes: [Dispute], holds: pure fn(Dispute) -> Bool) -> List<Int> {
  claim every number: Int {
    result.has(number) == (1 <= number <= disputes.size and holds(disputes[number - 1]))
  }

  var found = List<Int>()
  for at, dispute in disputes {
    if holds(dispute) { found.push(at + 1) }
  }

  found
}
