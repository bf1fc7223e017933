import widgets/dialog
import ../rules/charge { max_installments }
import ../rules/entry { Entry, Kind, Problem }
import ../rules/money { Currency }
import ../session

data Labels {
  title: Text,
  what: Text = "What was it?",
  example: Text,
  price: Text = "Whole price",
  date: Text,
}

fn labels_for(kind: Kind) -> Labels {
  match kind {
    :own => Labels {
      title: "A purchase you remember",
      example: "Fridge, Silva Eletro",
      date: "Day you bought it",
    }
    :cardholder => Labels {
      title: "Someone else's purchase",
      example: "Game credits",
      date: "Day they bought it",
    }
    :trial => Labels {
      title: "A trial or subscription",
      what: "Which service?",
      example: "Pixel Studio",
      price: "Price after the trial",
      date: "Day you signed up",
    }
  }
}

// A click outside doesn't close this dialog, since that would lose what's been typed.
pub view PaymentForm(charge_ids: List<Int>, start: Entry, on.close) {
  var entry = start
  var problem: Problem? = none
  var was_refused = false
  live labels = labels_for(start.kind)

  fn submit() {
    @problem = none
    payment = @entry.read(
      session.interview.book.payments.values(),
      session.today(),
    ) catch problem_found {
      @problem = problem_found
      return
    }

    @was_refused = not session.save_payment(charge_ids, payment, @entry.id is none)
    if not @was_refused { on.close() }
  }

  <dialog.AlertDialog class="payment-dialog" aria-label={@labels.title} on.close={on.close()}>
    <form class="payment-form" on.submit={submit()}>
      <h2>{@labels.title}</h2>
      if start.kind == :cardholder {
        <label class="whole">
          "Who bought it?" <input maxlength="40" value={edit @entry.who}/>
        </label>
      }
      <label class="whole">
        {@labels.what}
        <input maxlength="60" placeholder="Such as: {@labels.example}" value={edit @entry.what}/>
      </label>
      <PriceFields label={@labels.price} entry={edit @entry}/>
      <label>"{@labels.date} (optional)" <input type="date" value={edit @entry.date}/></label>
      if @entry.currency is some(currency) {
        <label>
          "Reais for {currency.symbol} 1" <input inputmode="decimal" value={edit @entry.rate}/>
        </label>
        <p class="whole muted">
          "This rate is only a rough guide. Put in the day's rate if you know it."
        </p>
      } else {
        <InstallmentsField installments={edit @entry.installments}/>
      }
      if @problem is some(found) {
        <p class="whole alert danger" role="alert">{found.text}</p>
      }
      if @problem == :repeated or @entry.is_second_payment {
        <label class="whole">
          <input type="checkbox" checked={edit @entry.is_second_payment}/>
          "It really was paid a second time"
        </label>
      }
      if @was_refused {
        <p class="whole alert danger" role="alert">
          "This wasn't saved, because the list has changed in another tab."
        </p>
      }
      <div class="whole row">
        <button class="primary">"Save"</button>
        <button type="button" on.click={on.close()}>"Cancel"</button>
      </div>
    </form>
  </dialog.AlertDialog>
}

view PriceFields(label: Str, edit entry: Entry) {
  fn suggest_rate() {
    if @entry.currency is some(currency) {
      @entry.rate = money.show_rate(currency.rough_rate.units)
    }
  }

  <label>{label} <input inputmode="decimal" placeholder="0,00" value={edit @entry.amount}/></label>
  <label>
    "Currency"
    <select value={edit @entry.currency} on.change={suggest_rate()}>
      <option value="">"Reais"</option>
      for currency in Currency.all { <option value={currency.name}>{currency.label}</option> }
    </select>
  </label>
  <label class="whole">
    <input type="checkbox" checked={edit @entry.is_rough}/>
    "I only know the price roughly"
  </label>
}

view InstallmentsField(edit installments: Int?) {
  <label>
    "Installments"
    <select value={edit @installments}>
      <option value="">"Not sure"</option>
      <option value="1">"Paid at once"</option>
      for count in 2..=max_installments { <option value="{count}">"{count} installments"</option> }
    </select>
  </label>
}
