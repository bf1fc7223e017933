// A lead's arithmetic, drawn and then written out so that anyone can check it.
import icons { Icon }
import ../rules/charge { Slot }
import ../rules/dates
import ../rules/installments
import ../rules/lead { Lead, Row }
import ../rules/money
import ../rules/wording

pub view Stamp(lead: Lead) {
  <p class="stamp {lead.grade().name}">
    <Icon name={if lead.grade() == :exact { icons.equal } else { icons.equal_approximately }}/>
    {lead.grade().label}
  </p>
}

pub view Working(lead: Lead) {
  if lead.slot() is some(slot) {
    <Plan lead={lead} slot={slot}/>
  } else {
    <Bars lead={lead}/>
  }
  <Sum lead={lead}/>
  <ul class="notes">
    for note in wording.notes(lead) { <li>{note}</li> }
  </ul>
}

fn is_guess(row: Row) -> Bool {
  match row.term {
    :price(payment) => not payment.is_known_in_reais()
    :other_installments(_) => false
    :tip(_) | :spread | :iof => true
  }
}

view Sum(lead: Lead) {
  live is_exact = lead.grade() == :exact

  <dl class="sum {lead.grade().name}">
    for at, row in lead.rows() key at {
      <div>
        <dt>
          {wording.term_label(row.term)}
          if row.term is :price(payment) and payment.date is some(date) {
            " " <small>{dates.short(date)}</small>
          }
        </dt>
        <dd>"{if is_guess(row) { "≈ " } else { "" }}{money.reais(row.cents)}"</dd>
      </div>
    }
    <div class="total">
      <dt>
        if @is_exact { "Comes to" } else { "Estimated total" }
      </dt>
      <dd>{money.reais(lead.expected())}</dd>
    </div>
    <div><dt>"On your statement"</dt><dd>{money.reais(lead.charge.amount)}</dd></div>
    <div class="difference">
      <dt>
        if lead.gap() == 0 {
          "Difference"
        } else if lead.gap() > 0 {
          "Charged more by"
        } else {
          "Charged less by"
        }
      </dt>
      <dd>{money.reais(lead.gap().abs())}</dd>
    </div>
  </dl>
}

// Every installment, with this charge's picked out. If it could be any of several, they all are.
view Plan(lead: Lead, slot: Slot) {
  <figure class="plan">
    <ol aria-hidden="true">
      for at, amount in installments.schedule(lead.whole_price(), slot.count) key at {
        is_this = if wording.is_number_known(lead) {
          at + 1 == slot.number
        } else {
          amount == lead.expected()
        }
        <li class.this={is_this}><b>"{at + 1}"</b><span>{money.digits(amount)}</span></li>
      }
    </ol>
    <figcaption>{wording.plan_sum(lead.whole_price(), slot.count)}</figcaption>
  </figure>
}

// The parts of the sum, laid end to end against the charge.
view Bars(lead: Lead) {
  live longest = F64(max(lead.expected(), lead.charge.amount))

  <figure class="bars" aria-hidden="true">
    <span>"Worked out"</span>
    <div class="bar">
      for at, row in lead.rows() key at {
        <i class.guess={is_guess(row)} style.width="{F64(row.cents) * 100.0 / @longest}%"></i>
      }
    </div>
    <span>"Charged"</span>
    <div class="bar">
      <i class="charged" style.width="{F64(lead.charge.amount) * 100.0 / @longest}%"></i>
    </div>
  </figure>
}
