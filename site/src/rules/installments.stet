// A price seldom divides evenly, so the first installment takes the centavos that are left over.
import ./charge { Count, Slot }

pub fn amount_of(slot: Slot, total: Size) -> Size {
  regular = total / slot.count
  if slot.number == 1 { regular + total % slot.count } else { regular }
}

pub fn schedule(total: Size, count: Count) -> List<Int> {
  claim result.size == count
  claim every at in 0..count {
    result[at] == amount_of(Slot { number: at + 1, count }, total)
  }

  // No centavo is lost or charged twice, and only the first installment is uneven.
  claim result.sum() == total
  claim every at in 1..count { result[at] == result[1] }
  claim 0 <= result[0] - result[1] < count

  var amounts = List<Int>()
  for number in 1..=count {
    invariant amounts.sum()
      == (number - 1) * (total / count) + if number > 1 { total % count } else { 0 }

    amounts.push(amount_of(Slot { number, count }, total))
  }

  amounts
}

expect schedule(10_000, 3) == [3334, 3333, 3333]
expect schedule(10_000, 6) == [1670, 1666, 1666, 1666, 1666, 1666]
expect schedule(9000, 2) == [4500, 4500]
