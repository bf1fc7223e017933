// The payments that one question has brought to mind, and the way to add another.
import icons { Icon }
import ../rules/casebook { max_payments }
import ../rules/dates
import ../rules/entry { Entry, Kind }
import ../rules/payment { Payment }
import ../session
import ./payment_form { PaymentForm }

pub view PaymentList(charge_ids: List<Int>, kind: Kind, add_label: Str) {
  var editing: Entry? = none
  live payments = session.interview.book.payments.values()
    .filter(payment => entry.kind_of(payment.source) == kind)

  if not @payments.is_empty() {
    <ul class="payments" tabindex="-1">
      for payment in @payments {
        <PaymentRow payment={payment} on.correct={@editing = Entry.of(payment)}/>
      }
    </ul>
  }
  if session.interview.book.is_full() {
    <p class="muted">"There's room for {max_payments} payments. Forget one to add another."</p>
  } else {
    <button class="add-payment" on.click={@editing = Entry { kind }}>
      <Icon name={icons.plus}/>{add_label}
    </button>
  }
  if @editing is some(start) {
    <PaymentForm charge_ids={charge_ids} start={start} on.close={@editing = none}/>
  }
}

view PaymentRow(payment: Payment, on.correct) {
  live explained = session.interview.book.charge_using(payment.id)

  <li class.spent={@explained is not none}>
    <div class="payment-name">
      <strong>{payment.what}</strong>
      <small>{details(payment)}</small>
      if @explained is some(charge) {
        <small class="used-by">"Already accounts for {charge.name}"</small>
      }
    </div>
    <span class="figure">{payment.price()}</span>
    <div class="payment-tools">
      if @explained is none {
        <button class="ghost icon" aria-label="Change {payment.what}" on.click={on.correct()}>
          <Icon name={icons.pencil}/>
        </button>
        <button
          class="ghost icon"
          aria-label="Forget {payment.what}"
          on.click={session.forget(payment)}
        >
          <Icon name={icons.x}/>
        </button>
      } else {
        <Icon name={icons.lock}/>
      }
    </div>
  </li>
}

fn details(payment: Payment) -> Text {
  var parts = List<Text>()
  if payment.source is :cardholder(name) { parts.push(name) }
  parts.push(payment.date.map(dates.short) else "No date")
  match payment.split {
    :unknown => {}
    :at_once => parts.push("paid at once")
    :into(count) => parts.push("{count} installments")
  }

  parts.join(" · ")
}
