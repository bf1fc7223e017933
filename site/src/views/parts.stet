// Small pieces that several screens share.
import ../rules/charge { Charge }
import ../rules/dates
import ../rules/money

// A screen's heading takes the focus, so that a screen reader reads each new question, and a key
// that's pressed twice can't answer it.
pub view Heading(children: view()) {
  <h1 tabindex="-1" autofocus>children()</h1>
}

// One of several lines in a list.
pub view PrintedLine(charge: Charge) {
  <p class="printed-line">
    <strong>{charge.name}</strong>
    <small>{dates.short(charge.date)}</small>
    <span class="figure">{money.reais(charge.amount)}</span>
  </p>
}
