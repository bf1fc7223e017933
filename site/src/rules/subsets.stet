// Finds groups of orders that could have been billed together.
import ./fit
import ./payment { Payment }

pub const max_orders = 6

// The least and the most that a group may add up to.
pub data Target { low: Int, high: Int }

data Search { target: Target, size: Int, wanted: Int, found: List<List<Payment>> = [] }

// Returns up to `wanted` groups of two or more payments that can reach the target and that `accept`
// allows. The smaller groups come first, since a large one is likelier to be a coincidence.
pub fn find(
  payments: [Payment],
  target: Target,
  wanted: Int,
  accept: fn([Payment]) -> Bool,
) -> List<List<Payment>> {
  sorted = payments.sorted_by(least)
  var search = Search { target, size: 2, wanted }
  var group = List<Payment>()
  for size in 2..=max_orders {
    search.size = size
    search.extend(edit group, sorted, 0, 0, accept)
  }

  search.found
}

fn least(payment: Payment) -> Int { payment.amount - fit.leeway(payment) }
fn most(payment: Payment) -> Int { payment.amount + fit.leeway(payment) }

// `low` and `high` are the least and the most that `group` comes to so far.
fn Search.extend(
  edit self,
  edit group: List<Payment>,
  rest: [Payment],
  low: Int,
  high: Int,
  accept: fn([Payment]) -> Bool,
) {
  if group.size == @size {
    if high >= @target.low and accept(group) { @found.push(group.sorted_by(payment => payment.id)) }
    return
  }

  for at, payment in rest {
    // The rest are in order, so if this one is too large then they all are.
    if @found.size >= @wanted or low + least(payment) * (@size - group.size) > @target.high {
      return
    }

    group.push(payment)
    @extend(edit group, rest[at + 1..], low + least(payment), high + most(payment), accept)
    group.pop()
  }
}
