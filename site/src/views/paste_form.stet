import ../rules/money
import ../rules/statement
import ../session

const placeholder = """
  12/12  PAG*JRSILVAELETRO 03/10  189,99
  18 DEZ  MP *LOJADOBETO  R$ 87,40
  """

// Takes statement lines, and says what it makes of them as they're typed. `on.add` hears how many
// were new.
pub view PasteForm(on.add: Int, children: view()) {
  var today = session.today()
  var has_tried = false
  live reading = statement.read(session.pasted, @today)

  fn submit() {
    @has_tried = true
    charges = copy @reading.charges
    if charges.is_empty() { return }
    on.add(session.add_charges(charges))
  }

  <form class="paste" on.submit={submit()}>
    <label>
      "Lines from your statement"
      <textarea
        rows="4"
        spellcheck="false"
        placeholder={placeholder}
        value={session.pasted}
        on.input={session.set_pasted(value)}
      ></textarea>
    </label>
    <div class="reading" role="status">
      if not @reading.charges.is_empty() {
        total = @reading.charges.sum(charge => charge.amount)
        <p class="success">
          "Found {@reading.charges.size.with_noun("charge", "charges")}, "
          <span class="unbroken">{money.reais(total)}</span> " in all."
        </p>
      } else if @has_tried {
        <p class="danger">"Paste at least one charge, with its date, name and amount."</p>
      } else {
        <p class="muted">
          "One charge to a line: its date, name and amount. No card number needed."
        </p>
      }
      <ul class="doubted">
        for at, doubted in @reading.doubted key at {
          <li>
            "Read " <code>{doubted.line}</code>
            " as a charge of {money.reais(doubted.amount)}. {doubted.doubt.text}"
          </li>
        }
      </ul>
      <ul class="skipped">
        for at, skipped in @reading.skipped key at {
          <li>"Left out " <code>{skipped.line}</code> ", which {skipped.problem.text}."</li>
        }
      </ul>
    </div>
    <div class="row">
      <button class="primary">"Read these lines"</button>
      children()
    </div>
  </form>
}
