// The interview about one charge, or several together: its current question, beside the lines that
// it's about.
import icons { Icon }
import json
import widgets/dialog
import ../rules/charge { Charge }
import ../rules/dates
import ../rules/dispute
import ../rules/interview { Topic }
import ../rules/money
import ../rules/together { Turn }
import ../session
import ./check_panel { CheckPanel }
import ./correction_form { CorrectionForm }
import ./dispute_card { DisputeCard }
import ./lead_card { LeadCard }
import ./outcome { Explained, Recognized }
import ./parts { PrintedLine }
import ./questions {
  CardQuestion, CardholdersQuestion, NameQuestion, PurchasesQuestion, TrialsQuestion,
}

pub view Inquiry(id: Int, charge: Charge) {
  live step = session.interview.step(id)

  <div class="inquiry">
    <Trail>
      if @step is not :ask_card | :settled(_) {
        <Progress ids={[id]} current={session.interview.answers_for(id).topic}/>
      }
    </Trail>
    <Slip id={id} charge={charge}/>
    <div class="question">
      match @step {
        :ask_card => <CardQuestion/>
        :ask(topic) => <Question topic={topic} ids={[id]}/>
        // The key makes each lead a new card, whose buttons a double click can't reach.
        :confirm(lead) => <LeadCard key={json.encode(lead)} id={id} lead={lead} ids={[id]}/>
        :settled(:confirmed(lead)) => <Explained id={id} lead={lead}/>
        :settled(:recognized) => <Recognized id={id}/>
        :settled(:contested(_)) | :unexplained => if dispute.dispute_for(session.interview, id)
            is some(drafted) {
          <DisputeCard id={id} drafted={drafted}/>
        }
      }
    </div>
    if @step is not :settled(_) { <CheckPanel ids={[id]}/> }
  </div>
}

pub view Together(turn: Turn) {
  live remaining = together.remaining(session.interview)

  <div class="inquiry">
    <Trail>
      match turn {
        :ask_card(_) => {}
        :ask(topic, _) => <Progress ids={@remaining} current={topic}/>
        :confirm(offer) => <Progress
          ids={@remaining}
          current={session.interview.answers_for(offer.id).topic}
        />
      }
    </Trail>
    <Slips ids={turn.ids()}/>
    <div class="question">
      match turn {
        :ask_card(_) => <CardQuestion/>
        :ask(topic, ids) => <Question topic={topic} ids={ids}/>
        // Two lines may be alike, and so have the same lead.
        :confirm(offer) => <LeadCard
          key="{offer.id} {json.encode(offer.lead)}"
          id={offer.id}
          lead={offer.lead}
          ids={@remaining}
        />
      }
    </div>
    <CheckPanel ids={turn.ids()}/>
  </div>
}

view Question(topic: Topic, ids: List<Int>) {
  match topic {
    :shop_name => <NameQuestion ids={ids}/>
    :purchases => <PurchasesQuestion ids={ids}/>
    :cardholders => <CardholdersQuestion ids={ids}/>
    :trials => <TrialsQuestion ids={ids}/>
  }
}

view Trail(children: view()) {
  <nav class="trail" aria-label="Interview">
    <button class="link" on.click={session.open_charge(none)}>
      <Icon name={icons.arrow_left}/>"All charges"
    </button>
    children()
  </nav>
}

// A topic that has been answered can be opened again, but none can be skipped.
view Progress(ids: List<Int>, current: Topic?) {
  <ol class="topics">
    for topic in Topic.all {
      <li aria-current={if current == topic { "step" } else { "false" }}>
        if current is some(reached) and Int(topic) >= Int(reached) {
          {topic.label}
        } else {
          <button class="plain" on.click={session.revisit(ids, topic)}>
            <Icon name={icons.check}/>
            {topic.label}
          </button>
        }
      </li>
    }
  </ol>
}

view Slips(ids: List<Int>) {
  if ids is [id] {
    if session.interview.book.charges.get(id) is some(charge) {
      <Slip key={id} id={id} charge={charge}/>
    }
  } else {
    <section class="receipt slips" aria-label="The charges">
      <h2>"{ids.size} lines together"</h2>
      <ul class="lines">
        for id in ids {
          charge = session.interview.book.charges.get(id) else continue
          <li><PrintedLine charge={charge}/></li>
        }
      </ul>
    </section>
  }
}

view Slip(id: Int, charge: Charge) {
  // The line as it stood when she began to correct it.
  var correcting: Charge? = none

  action remove() {
    skip if running

    detail = "Your answers about {charge.name} will go with it."
    if await dialog.confirm(
      "Remove this line?",
      detail: detail,
      accept: "Remove",
      is_destructive: true,
    ) {
      session.remove_charge(id)
    }
  }

  <section class="receipt slip" aria-label="The charge">
    <h2>{dates.short(charge.date)}</h2>
    <button
      hidden={session.interview.is_example}
      class="ghost icon small"
      aria-label="Correct this line"
      title="Correct this line"
      on.click={@correcting = charge}
    >
      <Icon name={icons.pencil}/>
    </button>
    <button
      hidden={session.interview.is_example}
      class="ghost icon small"
      aria-label="Remove this line"
      title="Remove this line"
      on.click={remove()}
    >
      <Icon name={icons.trash}/>
    </button>
    <p class="slip-name">{charge.name}</p>
    <p class="slip-amount"><mark>{money.reais(charge.amount)}</mark></p>
    if session.interview.together.size > 1 and session.interview.together.find(id) is some(at) {
      <small class="muted">
        "{at + 1} of the {session.interview.together.size} that you ticked"
      </small>
    }
  </section>
  if @correcting is some(was) {
    <CorrectionForm id={id} was={was} on.close={@correcting = none}/>
  }
}
