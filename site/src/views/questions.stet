// The interview's questions, in the order that they're asked. Each is about the lines in `ids`.
import icons { Icon }
import ../rules/charge { Charge }
import ../rules/clues
import ../session
import ./check_panel { LeadsFound }
import ./near_miss_list { NearMisses }
import ./parts { Heading, PrintedLine }
import ./payment_list { PaymentList }

pub view CardQuestion() {
  <section class="sheet">
    <p class="eyebrow">"Safety first"</p>
    <Heading>"Do you have the card with you?"</Heading>
    <p class="lede">"Take a moment to look, even if you usually pay with your phone."</p>
    <div class="row">
      <button class="primary" on.click={session.confirm_card_at_hand()}>"Yes, I have it"</button>
      <button on.click={session.report_card_missing(:own)}>"No, I can't find it"</button>
    </div>
  </section>
}

pub view NameQuestion(ids: List<Int>) {
  <section class="sheet">
    <Heading>
      if ids.size == 1 { "Does the name ring a bell?" } else { "Does any name ring a bell?" }
    </Heading>
    <p class="lede">
      "A statement often shows a company's legal name, or whoever handled the payment. Try searching your email and messages for it."
    </p>
    if ids is [id] {
      if session.interview.book.charges.get(id) is some(charge) { <Clues charge={charge}/> }
    } else {
      <ul class="lines">
        for id in ids {
          charge = session.interview.book.charges.get(id) else continue
          <li>
            <PrintedLine charge={charge}/>
            <Clues charge={charge}/>
            <button
              class="link"
              aria-label="I know this charge, and it's right: {charge.name}"
              on.click={session.settle(id, :recognized)}
            >
              "I know this charge, and it's right"
            </button>
          </li>
        }
      </ul>
    }
    <div class="row">
      <button class="primary" on.click={session.finish_topic(ids, :shop_name)}>
        "Keep looking"
      </button>
      if ids is [id] {
        <button on.click={session.settle(id, :recognized)}>
          "I know this charge, and it's right"
        </button>
      }
    </div>
  </section>
}

view Clues(charge: Charge) {
  live sentences = clues.about(charge, session.interview.book.charges.values())

  if not @sentences.is_empty() {
    <ul class="clues">
      for clue in @sentences {
        <li><Icon name={icons.lightbulb}/><span>{clue}</span></li>
      }
    </ul>
  }
}

pub view PurchasesQuestion(ids: List<Int>) {
  <section class="sheet">
    <Heading>"What do you remember buying?"</Heading>
    <p class="lede">
      "Don't worry if the amounts look wrong. Think of small online orders, meals out, prices in dollars, and anything big from months ago."
    </p>
    <LeadsFound ids={ids}/>
    <PaymentList charge_ids={ids} kind={:own} add_label="Add a purchase"/>
    <NearMisses ids={ids}/>
    <div class="row answers">
      <button on.click={session.finish_topic(ids, :purchases)}>"That's all I remember"</button>
    </div>
  </section>
}

pub view CardholdersQuestion(ids: List<Int>) {
  // Once she has named someone, her letter mustn't say that nobody else uses the card.
  live has_named_someone = session.interview.has_other_cardholder()

  <section class="sheet">
    <Heading>"Does anyone else use this card?"</Heading>
    <p class="lede">
      "Count additional cards, and any phone, console or app where yours is saved. Ask what they've bought lately."
    </p>
    <LeadsFound ids={ids}/>
    <PaymentList charge_ids={ids} kind={:cardholder} add_label="Add something they bought"/>
    <NearMisses ids={ids}/>
    <CountsForAll ids={ids}/>
    <div class="row answers">
      if not @has_named_someone {
        <button on.click={session.answer_cardholders(ids, :nobody_else)}>
          "Nobody else uses it"
        </button>
      }
      <button on.click={session.answer_cardholders(ids, :not_theirs)}>
        "I asked, and it isn't theirs"
      </button>
      <button on.click={session.answer_cardholders(ids, :not_asked)}>"I haven't asked yet"</button>
    </div>
    <p class="muted">
      "Has one of them lost a card? "
      <button class="link" on.click={session.report_card_missing(:other)}>
        "Their card is missing"
      </button>
    </p>
  </section>
}

pub view TrialsQuestion(ids: List<Int>) {
  <section class="sheet">
    <Heading>"Have you started any free trials?"</Heading>
    <p class="lede">
      "A trial that asked for your card starts billing by itself, sometimes for a whole year. Search your email for “teste grátis” or “assinatura”, and check your phone's subscriptions."
    </p>
    <LeadsFound ids={ids}/>
    <PaymentList charge_ids={ids} kind={:trial} add_label="Add a trial or subscription"/>
    <NearMisses ids={ids}/>
    <CountsForAll ids={ids}/>
    <div class="row answers">
      <button on.click={session.answer_trials(ids, :ruled_out)}>"It isn't a trial of mine"</button>
      <button on.click={session.answer_trials(ids, :unsure)}>"I'm not sure"</button>
    </div>
  </section>
}

view CountsForAll(ids: List<Int>) {
  if ids.size > 1 {
    <p class="muted">"Your answer counts for each of these {ids.size} lines."</p>
  }
}
