// The charges, the remembered payments, and what has been found for each charge. Only this file can
// change them, so its claims hold whatever the page does.
import json { Json }
import ./charge { Charge }
import ./lead { Lead }
import ./payment { Payment, are_distinct }
import ./rework { leaves_a_refund }

// The search for combined orders grows quickly with the number of payments.
pub const max_payments = 30

pub type Finding =
  | confirmed(Lead)
  | contested(Lead)  // It's the right purchase, but it shouldn't have been billed like this.
  | recognized       // The person knows what it is, and no arithmetic was needed.

pub Finding is Json

pub fn Finding.payments(self) -> [Payment] {
  claim if self is :confirmed(lead) | :contested(lead) { result == lead.payments }

  match self {
    :confirmed(lead) | :contested(lead) => lead.payments
    :recognized => []
  }
}

pub fn Finding.lead(self) -> read Lead? {
  if self is :confirmed(lead) | :contested(lead) { lead } else { none }
}

pub fn Finding.uses(self, payment_id: Int) -> Bool {
  @payments().any(payment => payment.id == payment_id)
}

fn Finding.is_about(self, charge: Charge) -> Bool {
  match self {
    :confirmed(lead) | :contested(lead) => lead.charge == charge
    :recognized => true
  }
}

// With nothing to ask the bank for, a contested charge would end with no letter.
fn Finding.has_grounds(self) -> Bool {
  if self is :contested(lead) { lead.can_be_contested() } else { true }
}

fn Finding.moved_to(self, charge: Charge) -> Finding? {
  match self {
    :confirmed(lead) => :confirmed(rework.confirmed(lead, charge))
    :contested(lead) => :contested(try rework.contested(lead, charge))
    :recognized => :recognized
  }
}

// What she said of a line holds for the corrected one, with the same payments. Only an overcharge
// can lapse, when there's nothing left to ask back.
pub spec fn carries_over(was: Finding?, now: Finding?, charge: Charge) -> Bool {
  match was {
    some(:confirmed(lead)) => now is some(:confirmed(kept)) and kept.payments == lead.payments
    some(:contested(lead)) => if lead.payments is [payment] and leaves_a_refund(charge, payment) {
      now is some(:contested(kept)) and kept.payments == lead.payments
    } else {
      now is none
    }
    else => now == was
  }
}

fn has_no_repeats(payments: [Payment]) -> Bool {
  claim result == every later in 0..payments.size {
    every earlier in 0..later { payments[earlier].id != payments[later].id }
  }

  for at, payment in payments {
    if payments[..at].any(earlier => earlier.id == payment.id) { return false }
  }

  true
}

pub type Casebook {
  pub readonly charges: Map<Int, Charge> = Map(),
  pub readonly payments: Map<Int, Payment> = Map(),
  pub readonly findings: Map<Int, Finding> = Map(),
  next_id: Int = 1,
}
  // One remembered payment never explains two charges, and isn't counted twice toward one.
  // allow(slow-guard): each finding takes an interview, so there are only ever a few.
  claim every id, finding in @findings {
    every other_id, other in @findings {
      id == other_id or every one in finding.payments() {
        every another in other.payments() { one.id != another.id }
      }
    }
  }
  claim every _, finding in @findings { has_no_repeats(finding.payments()) }
  // A finding's sum is about its own charge, and about the payments as they're remembered now.
  claim every id, finding in @findings {
    @charges.get(id) is some(charge) and finding.is_about(charge)
  }
  claim every _, finding in @findings {
    finding.payments().all(payment => @payments.get(payment.id) == payment)
  }
  claim every _, finding in @findings { finding.has_grounds() }
  claim every id, _ in @charges { id < @next_id }
  claim every id, payment in @payments { id == payment.id and id < @next_id }
  // Nothing but her own answer settles a charge, and a finding stays until she takes it back. What
  // a correction does to one is claimed there.
  claim every method except [settle, reopen, remove_charge, correct_charge] {
    identical(@findings, old @findings)
  }

pub Casebook is Json

pub fn Casebook.new() -> Casebook { Casebook {} }

pub fn Casebook.add_charge(edit self, charge: Charge) {
  @charges[@next_id] = charge
  @next_id += 1
}

pub fn Casebook.remove_charge(edit self, id: Int) {
  claim not @charges.has(id)
  claim every other: Int {
    other == id
      or (@charges.get(other), @findings.get(other))
        == old (@charges.get(other), @findings.get(other))
  }

  @reopen(id)
  @charges.retain((other, _) => other != id)
}

pub fn Casebook.correct_charge(edit self, id: Int, charge: Charge) {
  require @charges.has(id)

  claim @charges.get(id) == charge and @charges.keys() == old @charges.keys()
  claim carries_over(old @findings.get(id), @findings.get(id), charge)
  claim identical(@payments, old @payments)
  claim every other: Int {
    other == id or @charges.get(other) == old @charges.get(other)
  }

  claim every other: Int {
    other == id or @findings.get(other) == old @findings.get(other)
  }

  if @findings.get(id) is some(finding) and finding.moved_to(charge) is some(moved) {
    @findings[id] = moved
  } else {
    @reopen(id)
  }

  @charges[id] = charge
}

pub fn Casebook.is_full(self) -> Bool { @payments.size >= max_payments }

pub fn Casebook.names_a_cardholder(self) -> Bool {
  @payments.any((_, payment) => payment.source is :cardholder(_))
}

// Adds the payment under a new id, unless there's no room.
pub fn Casebook.remember(edit self, payment: Payment) -> ignorable Bool {
  claim result == (old @payments.size < 30)
  claim if result {
    @payments.get(old @next_id) == Payment { ..payment, id: old @next_id }
  }

  claim every id, other in old @payments { @payments.get(id) == other }

  if @is_full() { return false }
  @payments[@next_id] = Payment { ..payment, id: @next_id }
  @next_id += 1
  true
}

pub fn Casebook.is_free(self, payment_id: Int) -> Bool {
  claim result == every _, finding in @findings {
    if finding is :confirmed(lead) | :contested(lead) {
      every payment in lead.payments { payment.id != payment_id }
    }
  }

  not @findings.any((_, finding) => finding.uses(payment_id))
}

pub fn Casebook.finding_using(self, payment_id: Int) -> read Finding? {
  for _, finding in @findings {
    if finding.uses(payment_id) { return finding }
  }

  none
}

// The charge that this payment accounts for, if there is one.
pub fn Casebook.charge_using(self, payment_id: Int) -> Charge? {
  @finding_using(payment_id)?.lead()?.charge
}

pub fn Casebook.free_payments(self) -> List<Payment> {
  claim are_distinct(result)
  claim every payment in result {
    @payments.get(payment.id) == payment and @is_free(payment.id)
  }

  claim every _, payment in @payments {
    if @is_free(payment.id) { result.has(payment) }
  }

  @payments.values().filter(payment => @is_free(payment.id))
}

// A payment that accounts for a charge can't be changed or forgotten until that charge is reopened.
pub fn Casebook.correct(edit self, payment: Payment) -> ignorable Bool {
  claim result == old (@payments.has(payment.id) and @is_free(payment.id))
  claim if result { @payments.get(payment.id) == payment }

  if not @payments.has(payment.id) or not @is_free(payment.id) { return false }
  @payments[payment.id] = payment
  true
}

pub fn Casebook.forget(edit self, payment_id: Int) -> ignorable Bool {
  claim result == old (@payments.has(payment_id) and @is_free(payment_id))
  claim every id: Int {
    @payments.get(id) == if result and id == payment_id { none } else { old @payments.get(id) }
  }

  if not @payments.has(payment_id) or not @is_free(payment_id) { return false }
  @payments.retain((id, _) => id != payment_id)
  true
}

// Records a finding, unless it's out of date, has no grounds or would use a payment a second time.
pub fn Casebook.settle(edit self, id: Int, finding: Finding) -> ignorable Bool {
  spec is_open =
    old @charges.get(id) is some(charge) and finding.is_about(charge) and not old @findings.has(id)
  spec is_fair = has_no_repeats(finding.payments()) and every payment in finding.payments() {
    old @payments.get(payment.id) == payment and old @is_free(payment.id)
  }

  claim result == (is_open and is_fair and finding.has_grounds())
  claim if result { @findings.get(id) == finding } else { identical(self, old self) }
  claim every other_id, other in old @findings { @findings.get(other_id) == other }
  claim every other_id, _ in @findings { other_id == id or old @findings.has(other_id) }

  charge = @charges.get(id) else return false
  if @findings.has(id) or not finding.is_about(charge) or not finding.has_grounds() { return false }

  used = finding.payments()
  if not has_no_repeats(used) { return false }
  if not used.all(payment => @payments.get(payment.id) == payment and @is_free(payment.id)) {
    return false
  }

  @findings[id] = finding
  true
}

// Takes back a charge's finding, which frees its payments.
pub fn Casebook.reopen(edit self, id: Int) {
  claim not @findings.has(id)
  claim every other_id, other in old @findings {
    other_id == id or @findings.get(other_id) == other
  }

  _ = @findings.swap_remove(id)
}
