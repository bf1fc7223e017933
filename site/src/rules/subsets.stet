// Finds groups of orders that could have been billed together.
import ./fit
import ./payment { Payment, is_drawn_from }

pub const max_orders = 6

// The least and the most that something may add up to.
pub data Span { low: Int, high: Int }

// `spans` has what each payment may have cost, from the smallest up, and a group holds positions in
// it. `highest` is the most that any one of them may have cost, and `is_repeat` says which have the
// same price as the one before.
data Search {
  spans: List<Span>,
  is_repeat: List<Bool>,
  highest: Int,
  wanted: Int,
  group: List<Int> = [],
  found: List<List<Int>> = [],
}

// Returns up to `wanted` groups of two or more payments that can reach the target and that `accept`
// allows. The smaller groups come first, since a large one is likelier to be a coincidence.
// `accept` has to go by the prices alone.
pub fn find(
  payments: [Payment],
  target: Span,
  wanted: Int,
  accept: fn([Payment]) -> Bool,
) -> List<List<Payment>> {
  claim every group in result { is_drawn_from(group, payments) }

  sorted = payments.sorted_by(payment => span_of(payment).low)
  spans = sorted.map(span_of)
  highest = spans.map(span => span.high).max() else return []

  prices = sorted.map(payment => (payment.amount, payment.is_rough))
  is_repeat = List.filled_by(prices.size, at => at > 0 and prices[at] == prices[at - 1])

  var search = Search { spans, is_repeat, highest, wanted }
  for size in 2..=max_orders {
    invariant search.spans.size == sorted.size and search.group.is_empty()
    invariant every group in search.found { ascends_below(group, sorted.size) }

    search.extend(0, size, target.low, target.high, group => accept(members(group, sorted)))
  }

  search.found.map(group => members(group, sorted))
}

fn span_of(payment: Payment) -> Span {
  Span { low: payment.amount - fit.leeway(payment), high: payment.amount + fit.leeway(payment) }
}

spec fn ascends_below(group: [Int], end: Int) -> Bool {
  every later in 0..group.size {
    0 <= group[later] < end and every earlier in 0..later { group[earlier] < group[later] }
  }
}

fn members(group: [Int], payments: [Payment]) -> List<Payment> {
  claim if ascends_below(group, payments.size) { is_drawn_from(result, payments) }

  group.map(at => payments[at]).sorted_by(payment => payment.id)
}

// Tries each way to add `missing` more payments, from position `start` on, that come to between
// `low` and `high`.
fn Search.extend(
  edit self,
  start: Int,
  missing: Int,
  low: Int,
  high: Int,
  accept: fn([Int]) -> Bool,
) {
  proved require start >= 0 and ascends_below(@group, start)
  proved require every group in @found { ascends_below(group, @spans.size) }
  claim @spans == old @spans and @group == old @group
  claim every group in @found { ascends_below(group, @spans.size) }

  var led_nowhere = false
  for at in start..@spans.size {
    (least, most) = (@spans[at].low, @spans[at].high)

    // The rest are in order, so if this one is too large then they all are.
    if @found.size >= @wanted or least * missing > high { return }
    if most + @highest * (missing - 1) < low { continue }

    // Among many equal prices, the same sums would otherwise be refused over and over.
    if led_nowhere and @is_repeat[at] { continue }

    found_before = @found.size
    @group.push(at)
    if missing > 1 {
      @extend(at + 1, missing - 1, low - most, high - least, accept)
    } else if accept(@group) {
      @found.push(@group)
    }

    @group.pop()
    led_nowhere = @found.size == found_before
  }
}
