// The page's state. The interview is saved in the browser, because people leave it halfway to block
// a card or to ask someone about a purchase.
import locale
import storage
import time { Date }
import widgets/dialog
import ./rules/interview { Interview }
import ./rules/letter { Signer }

live saved = storage.slot("interview", Interview {})

pub live interview = @saved.value

// Who the disputes are from. This is never saved.
pub var signer = Signer {}

// The lines that are being pasted. They're kept here so that they outlast a visit to another
// screen.
pub var pasted = ""

pub fn set_pasted(text: Str) { @pasted = text }

pub fn set_signer(new_signer: Signer) { @signer = new_signer }

pub fn change<R: Owned>(make_change: pure fn(edit Interview) -> R) -> R {
  @saved.change(make_change)
}

pub fn open_charge(id: Int?) { change(it => it.open_charge = id) }

pub fn today() -> Date { locale.local_date(Clock.now()) else time.date(Clock.now()) }

pub fn erase() {
  @saved.set(Interview {})
  @signer = Signer {}
  @pasted = ""
}

pub action ask_to_erase() {
  skip if running

  detail = "Your statement lines, the payments you remembered and your drafts will be removed from this browser."
  if await dialog.confirm(
    "Erase everything?",
    detail: detail,
    accept: "Erase",
    is_destructive: true,
  ) {
    erase()
  }
}
