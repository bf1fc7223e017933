// The page's state. The interview is saved in the browser, because people leave it halfway to block
// a card or to ask someone about a purchase.
import locale
import storage
import time { Date }
import widgets/dialog
import widgets/toasts
import ./rules/casebook { Finding }
import ./rules/charge { Charge }
import ./rules/example
import ./rules/interview { Card, Cardholders, Holder, Interview, Reply, Topic, Trials }
import ./rules/lead { Lead }
import ./rules/letter { Signer }
import ./rules/payment { Payment }
import ./rules/together

live saved = storage.slot("interview", Interview())

pub live interview = @saved.value

// Who the disputes are from. This is never saved.
pub var signer = Signer {}

// The lines that are being pasted. They're kept here so that they outlast a visit to another
// screen.
pub var pasted = ""

pub fn set_pasted(text: Str) { @pasted = text }

// The lines that are ticked on the statement, which outlast such a visit too.
pub var ticked = Set<Int>()

pub fn tick(id: Int, is_ticked: Bool) {
  if is_ticked { @ticked.add(id) } else { _ = @ticked.swap_remove(id) }
}

pub fn set_signer(new_signer: Signer) { @signer = new_signer }

// Every change that isn't about a card goes through here, so each has to be proved to leave the
// cards alone. The claims in app.stet rule out other ways to save.
fn change<R: Owned>(make_change: pure fn(edit Interview) -> R) -> R {
  @saved.change(it => {
    cards = it.cards()
    outcome = make_change(edit it)
    together.end_if_done(edit it)
    cards_are_unchanged(cards, it.cards())
    outcome
  })
}

fn cards_are_unchanged(was: (Card, Card), now: (Card, Card)) {
  proved require now == was
}

// Returns how many of the lines were new.
pub fn add_charges(charges: [Charge]) -> Int {
  @pasted = ""
  change(it => it.add_charges(charges))
}

pub fn open_charge(id: Int?) { change(it => it.open(id)) }
pub fn open_joint_letter() { change(it => it.open_joint_letter()) }
pub fn remove_charge(id: Int) { change(it => it.remove_charge(id)) }

// Returns false if another tab has changed or removed the line since it was `was`.
pub fn correct_charge(id: Int, was: Charge, now: Charge) -> Bool {
  outcome = change(it => it.correct_charge(id, was, now))
  if outcome == :reopened {
    toasts.show(
      "The corrected line shows no overcharge to ask back, so it's open again.",
      kind: :warning,
      duration: 15s,
    )
  }

  outcome != :out_of_date
}

pub fn look_into(ids: [Int]) {
  @ticked = Set()
  change(it => together.start(edit it, ids))
}

pub fn report_card_missing(holder: Holder) { @saved.change(it => it.report_card_missing(holder)) }
pub fn confirm_card_at_hand() { @saved.change(it => it.confirm_card_at_hand()) }

// Returns false if the day is refused.
pub fn set_last_had_card(day: Date?) -> Bool {
  now = today()
  change(it => it.set_last_had_card(day, now))
}

pub fn answer_advice(holder: Holder, reply: Reply) {
  @saved.change(it => it.answer_advice(holder, reply))

  // The number mustn't come back with some later loss.
  if not @interview.worst_card().is_lost() { @signer.boletim = "" }
}

// Each of these takes the lines that the question had in view.
pub fn finish_topic(ids: [Int], topic: Topic) {
  change(it => together.finish_topic(edit it, ids, topic))
}

pub fn revisit(ids: [Int], topic: Topic) { change(it => together.revisit(edit it, ids, topic)) }

pub fn answer_trials(ids: [Int], answer: Trials) {
  change(it => together.answer_trials(edit it, ids, answer))
}

pub fn answer_cardholders(ids: [Int], answer: Cardholders) {
  change(it => together.answer_cardholders(edit it, ids, answer))
}

// Returns false if another tab has used up the room, or has removed or used the payment.
pub fn save_payment(ids: [Int], payment: Payment, is_new: Bool) -> Bool {
  // If she has typed a forgotten payment in again, Undo would list it twice.
  forget.stop()
  change(it => it.save_payment(ids, payment, is_new))
}

pub action forget(payment: Payment) {
  overlap if running

  if not change(it => it.book.forget(payment.id)) { return }
  if await toasts.show_with_button("Forgot “{payment.what}”.", "Undo") {
    _ = change(it => it.book.remember(payment))
  }
}

pub fn check_leads(ids: [Int]) { change(it => together.check_leads(edit it, ids)) }
pub fn reject(id: Int, lead: Lead) { change(it => it.reject(id, lead)) }
pub fn restore_leads(id: Int) { change(it => it.restore_leads(id)) }
pub fn reopen(id: Int) { change(it => it.book.reopen(id)) }

// What this tab offers is only refused if another tab has changed the casebook since it was drawn.
pub fn settle(id: Int, finding: Finding) {
  if not change(it => it.book.settle(id, finding)) {
    toasts.show("That wasn't recorded, because something changed in another tab.", kind: :error)
  }
}

pub fn today() -> Date { locale.local_date(Clock.now()) else time.date(Clock.now()) }

pub fn start_example() {
  @ticked = Set()
  sample = example.casebook(today())
  change(it => it.start_example(sample))
}

pub fn leave_example() {
  drop_unsaved()
  @saved.change(it => it.leave_example())
}

fn erase() {
  drop_unsaved()
  @pasted = ""
  @saved.set(Interview())

  // The slot keeps a copy of any save that it couldn't read in full.
  for key in ["interview.unread", "interview.replaced"] { _ = Storage.set(:local, key, none) }
}

fn drop_unsaved() {
  // An Undo that's still showing mustn't bring anything back.
  forget.stop()
  @signer = Signer {}
  @ticked = Set()
}

pub action ask_to_erase() {
  skip if running

  var detail = "Your statement lines, the payments you remembered and your drafts will be removed from this browser."
  if @interview.worst_card().is_at_risk() {
    detail.add(" The warning about the missing card will go too, so block the card first.")
  }

  if await dialog.confirm(
    "Erase everything?",
    detail: detail,
    accept: "Erase",
    is_destructive: true,
  ) {
    erase()
  }
}
