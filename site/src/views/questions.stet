// The interview's questions, in the order that they're asked.
import icons { Icon }
import ../rules/charge { Charge }
import ../rules/names
import ../session
import ./check_panel { LeadsFound, NearMisses }
import ./parts { Heading }
import ./payment_list { PaymentList }

pub view CardQuestion() {
  <section class="sheet">
    <p class="eyebrow">"Safety first"</p>
    <Heading>"Do you have the card with you?"</Heading>
    <p class="lede">"Take a moment to look, even if you usually pay with your phone."</p>
    <div class="row">
      <button class="primary" on.click={session.confirm_card_at_hand()}>"Yes, I have it"</button>
      <button on.click={session.report_card_missing(:own)}>"No, I can't find it"</button>
    </div>
  </section>
}

pub view NameQuestion(id: Int, charge: Charge) {
  live clues = names.clues(charge, session.interview.book.charges.values())

  <section class="sheet">
    <Heading>"Does the name ring a bell?"</Heading>
    <p class="lede">
      "A statement often shows a company's legal name, or whoever handled the payment. Try searching your email and messages for it."
    </p>
    if not @clues.is_empty() {
      <ul class="clues">
        for clue in @clues {
          <li><Icon name={icons.lightbulb}/><span>{clue}</span></li>
        }
      </ul>
    }
    <div class="row">
      <button class="primary" on.click={session.finish_topic(id, :shop_name)}>
        "Keep looking"
      </button>
      <button on.click={session.settle(id, :recognized)}>
        "I know this charge, and it's right"
      </button>
    </div>
  </section>
}

pub view PurchasesQuestion(id: Int) {
  <section class="sheet">
    <Heading>"What do you remember buying?"</Heading>
    <p class="lede">
      "Don't worry if the amounts look wrong. Think of small online orders, meals out, prices in dollars, and anything big from months ago."
    </p>
    <LeadsFound id={id}/>
    <PaymentList charge_id={id} kind={:own} add_label="Add a purchase"/>
    <NearMisses id={id}/>
    <div class="row answers">
      <button on.click={session.finish_topic(id, :purchases)}>"That's all I remember"</button>
    </div>
  </section>
}

pub view CardholdersQuestion(id: Int) {
  // Once she has named someone, her letter mustn't say that nobody else uses the card.
  live has_named_someone = session.interview.has_other_cardholder()

  <section class="sheet">
    <Heading>"Does anyone else use this card?"</Heading>
    <p class="lede">
      "Count additional cards, and any phone, console or app where yours is saved. Ask what they've bought lately."
    </p>
    <LeadsFound id={id}/>
    <PaymentList charge_id={id} kind={:cardholder} add_label="Add something they bought"/>
    <NearMisses id={id}/>
    <div class="row answers">
      if not @has_named_someone {
        <button on.click={session.answer_cardholders(id, :nobody_else)}>
          "Nobody else uses it"
        </button>
      }
      <button on.click={session.answer_cardholders(id, :not_theirs)}>
        "I asked, and it isn't theirs"
      </button>
      <button on.click={session.answer_cardholders(id, :not_asked)}>"I haven't asked yet"</button>
    </div>
    <p class="muted">
      "Has one of them lost a card? "
      <button class="link" on.click={session.report_card_missing(:other)}>
        "Their card is missing"
      </button>
    </p>
  </section>
}

pub view TrialsQuestion(id: Int) {
  <section class="sheet">
    <Heading>"Have you started any free trials?"</Heading>
    <p class="lede">
      "A trial that asked for your card starts billing by itself, sometimes for a whole year. Search your email for “teste grátis” or “assinatura”, and check your phone's subscriptions."
    </p>
    <LeadsFound id={id}/>
    <PaymentList charge_id={id} kind={:trial} add_label="Add a trial or subscription"/>
    <NearMisses id={id}/>
    <div class="row answers">
      <button on.click={session.answer_trials(id, :ruled_out)}>"It isn't a trial of mine"</button>
      <button on.click={session.answer_trials(id, :unsure)}>"I'm not sure"</button>
    </div>
  </section>
}
