// The advice for a missing card, which comes before everything else.
import icons { Icon }
import time { Date }
import widgets/toasts
import ../rules/dates
import ../rules/interview { Holder }
import ../rules/together
import ../session
import ./parts { Heading }

pub view BlockCard(holder: Holder) {
  <section class="sheet block-card">
    <p class="eyebrow">
      <Icon name={icons.shield_alert}/>
      if holder == :own { "The charge can wait" } else { "Another cardholder's card" }
    </p>
    <Heading>"Block the card now."</Heading>
    <p class="lede">
      "Until it's blocked, whoever has it can go on spending, and small contactless payments need no PIN."
    </p>
    <ol class="advice">
      <li>
        <strong>"Block it in your bank's app."</strong>
        "Look under Cartões for “Bloquear” or “Perda ou roubo”. If you think it's only mislaid, a temporary block can usually be undone."
      </li>
      <li>
        <strong>"No app? Call the bank."</strong>
        "Use the number on your statement or on the bank's own site, and write down the protocolo. If your phone is gone too, say so."
      </li>
      <li>
        <strong>"If it was stolen, file a boletim de ocorrência."</strong>
        "Most states take these online, and the bank may ask for it."
      </li>
      <li>
        <strong>"Don't trust anyone who calls you about it."</strong>
        "A bank never asks for your password, or sends a courier to collect a card."
      </li>
    </ol>
    <div class="row">
      <button class="primary" on.click={session.answer_advice(holder, :has_blocked)}>
        "I've blocked it"
      </button>
      <button on.click={session.answer_advice(holder, :cannot_block_yet)}>
        "I can't block it yet"
      </button>
      <button class="ghost" on.click={session.answer_advice(holder, :has_found)}>
        "It isn't missing after all"
      </button>
    </div>
  </section>
}

// Stays above the interview for as long as a card is missing.
pub view CardNotice() {
  for holder in Holder.all {
    if session.interview.card_of(holder) == :not_yet_blocked { <Unblocked holder={holder}/> }
  }
  if session.interview.worst_card() == :blocked {
    <p class="notice">
      "You've blocked the missing card. Now check each charge since you last had it."
    </p>
  }
}

view Unblocked(holder: Holder) {
  live whose = if holder == :own { "Your" } else { "The other cardholder's" }

  <p class="notice urgent" role="alert">
    <span>
      <strong>"{@whose} missing card still isn't blocked."</strong> " Do that as soon as you can."
    </span>
    <button class="link" on.click={session.report_card_missing(holder)}>
      if holder == :own { "How to block it" } else { "How to block theirs" }
    </button>
  </p>
}

// Asks on the statement for the day that she last had her own card.
pub view LastHadCard() {
  live saved_day = session.interview.last_had_card

  // It's only saved when she says so, since a day that's half typed is often another valid day.
  var typed = session.interview.last_had_card
  var is_refused = false
  live day_to_tick = if @typed == @saved_day { @saved_day } else { none }

  task follow_other_tabs {
    restart on @saved_day

    @typed = @saved_day
    @is_refused = false
  }

  fn save(day: Date?) {
    @typed = day
    @is_refused = not session.set_last_had_card(day)
  }

  fn tick_since(day: Date) {
    ids = together.since(session.interview, day)
    for id in ids { session.tick(id, true) }
    if ids.is_empty() {
      toasts.show("There's no open line to tick from that day on.")
    }
  }

  <form
    class="last-had"
    on.submit={if @day_to_tick is some(day) { tick_since(day) } else { save(@typed) }}
  >
    <label>
      "Day you last had the card (optional)"
      <input type="date" value={edit @typed} on.input={@is_refused = false}/>
    </label>
    // One button does both in turn, so that it keeps the focus.
    <button>
      if @day_to_tick is some(day) {
        "Tick the lines since {dates.short(day)}"
      } else {
        "Save this day"
      }
    </button>
    if @saved_day is not none {
      <button type="button" class="ghost" on.click={save(none)}>"Clear the day"</button>
    }
    if @is_refused {
      <p class="danger" role="alert">"That day is after today, so it wasn't saved."</p>
    }
  </form>
}
