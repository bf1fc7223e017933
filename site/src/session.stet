// The page's state. The interview is saved in the browser, because people leave it halfway to block
// a card or to ask someone about a purchase.
import locale
import storage
import time { Date }
import widgets/dialog
import widgets/toasts
import ./rules/casebook { Finding }
import ./rules/charge { Charge }
import ./rules/example
import ./rules/interview { Card, Cardholders, Interview, Topic, Trials }
import ./rules/lead { Lead }
import ./rules/letter { Signer }
import ./rules/payment { Payment }

live saved = storage.slot("interview", Interview {})

pub live interview = @saved.value

// Who the disputes are from. This is never saved.
pub var signer = Signer {}

// The lines that are being pasted. They're kept here so that they outlast a visit to another
// screen.
pub var pasted = ""

pub fn set_pasted(text: Str) { @pasted = text }

pub fn set_signer(new_signer: Signer) { @signer = new_signer }

// Returns how many of the lines were new.
pub fn add_charges(charges: [Charge]) -> Int {
  @pasted = ""
  @saved.change(it => it.add_charges(charges))
}

pub fn open_charge(id: Int?) { @saved.change(it => it.open_charge = id) }
pub fn remove_charge(id: Int) { @saved.change(it => it.remove_charge(id)) }

pub fn report_card_missing() { @saved.change(it => it.report_card_missing()) }
pub fn set_card(card: Card) { @saved.change(it => it.card = card) }

pub fn finish_topic(id: Int, topic: Topic) { @saved.change(it => it.finish_topic(id, topic)) }
pub fn revisit(id: Int, topic: Topic) { @saved.change(it => it.revisit(id, topic)) }
pub fn answer_trials(id: Int, answer: Trials) { @saved.change(it => it.answer_trials(id, answer)) }

pub fn answer_cardholders(id: Int, answer: Cardholders) {
  @saved.change(it => it.answer_cardholders(id, answer))
}

// Returns false if another tab has used up the room, or has removed or used the payment.
pub fn save_payment(id: Int, payment: Payment, is_new: Bool) -> Bool {
  // If she has typed a forgotten payment in again, Undo would list it twice.
  forget.stop()
  @saved.change(it => it.save_payment(id, payment, is_new))
}

pub action forget(payment: Payment) {
  overlap if running

  if not @saved.change(it => it.book.forget(payment.id)) { return }
  if await toasts.show_with_button("Forgot “{payment.what}”.", "Undo") {
    _ = @saved.change(it => it.book.remember(payment))
  }
}

pub fn check_leads(id: Int) { @saved.change(it => it.check_leads(id)) }
pub fn reject(id: Int, lead: Lead) { @saved.change(it => it.reject(id, lead)) }
pub fn restore_leads(id: Int) { @saved.change(it => it.restore_leads(id)) }
pub fn settle(id: Int, finding: Finding) { _ = @saved.change(it => it.book.settle(id, finding)) }
pub fn reopen(id: Int) { @saved.change(it => it.book.reopen(id)) }

pub fn today() -> Date { locale.local_date(Clock.now()) else time.date(Clock.now()) }

// A warning about a missing card carries on into the example, and out of it.
pub fn start_example() {
  sample = example.interview(today())
  @saved.change(it => it = Interview { ..sample, card: it.card })
}

pub fn leave_example() {
  is_still_at_risk = @interview.card == :not_yet_blocked
  erase()
  if is_still_at_risk { set_card(:not_yet_blocked) }
}

fn erase() {
  // An Undo that's still showing mustn't bring anything back.
  forget.stop()
  @saved.set(Interview {})
  @signer = Signer {}
  @pasted = ""
}

pub action ask_to_erase() {
  skip if running

  detail = "Your statement lines, the payments you remembered and your drafts will be removed from this browser."
  if await dialog.confirm(
    "Erase everything?",
    detail: detail,
    accept: "Erase",
    is_destructive: true,
  ) {
    erase()
  }
}
