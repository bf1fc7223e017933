import widgets/dialog
import ../rules/charge { Charge }
import ../rules/correction { Correction }
import ../session

// A click outside doesn't close this dialog, since that would lose what's been typed.
pub view CorrectionForm(id: Int, was: Charge, on.close) {
  var typed = Correction.of(was)
  var problem: Text? = none

  fn submit() {
    now = @typed.read(was) catch found {
      @problem = found.text
      return
    }

    if session.correct_charge(id, was, now) {
      on.close()
    } else {
      @problem = "This wasn't saved, because the line has changed in another tab."
    }
  }

  <dialog.AlertDialog class="payment-dialog" aria-label="Correct the line" on.close={on.close()}>
    <form class="payment-form" novalidate on.submit={submit()}>
      <h2>"Correct the line"</h2>
      <label class="whole">"Date" <input type="date" value={edit @typed.date}/></label>
      <label class="whole">
        "Description" <input spellcheck="false" value={edit @typed.description}/>
      </label>
      <label class="whole">
        "Amount in reais" <input inputmode="decimal" value={edit @typed.amount}/>
      </label>
      if @problem is some(reason) { <p class="whole alert danger" role="alert">{reason}</p> }
      <div class="whole row">
        <button class="primary">"Save"</button>
        <button type="button" on.click={on.close()}>"Cancel"</button>
      </div>
    </form>
  </dialog.AlertDialog>
}
