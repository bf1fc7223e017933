// The interview about one charge: its current question, beside the charge itself.
import icons { Icon }
import json
import widgets/dialog
import ../rules/charge { Charge }
import ../rules/dates
import ../rules/dispute
import ../rules/interview { Topic }
import ../rules/money
import ../session
import ./check_panel { CheckPanel }
import ./dispute_card { DisputeCard }
import ./lead_card { LeadCard }
import ./outcome { Explained, Recognized }
import ./questions {
  CardQuestion, CardholdersQuestion, NameQuestion, PurchasesQuestion, TrialsQuestion,
}

pub view Inquiry(id: Int, charge: Charge) {
  live step = session.interview.step(id)

  <div class="inquiry">
    <nav class="trail" aria-label="Interview">
      <button class="link" on.click={session.open_charge(none)}>
        <Icon name={icons.arrow_left}/>"All charges"
      </button>
      if @step is not :ask_card | :settled(_) { <Progress id={id}/> }
    </nav>
    <Slip id={id} charge={charge}/>
    <div class="question">
      match @step {
        :ask_card => <CardQuestion/>
        :ask(:shop_name) => <NameQuestion id={id} charge={charge}/>
        :ask(:purchases) => <PurchasesQuestion id={id}/>
        :ask(:cardholders) => <CardholdersQuestion id={id}/>
        :ask(:trials) => <TrialsQuestion id={id}/>
        // The key makes each lead a new card, whose buttons a double click can't reach.
        :confirm(lead) => <LeadCard key={json.encode(lead)} id={id} lead={lead}/>
        :settled(:confirmed(lead)) => <Explained id={id} lead={lead}/>
        :settled(:recognized) => <Recognized id={id}/>
        :settled(:contested(_)) | :unexplained => if dispute.dispute_for(session.interview, id)
            is some(drafted) {
          <DisputeCard id={id} drafted={drafted}/>
        }
      }
    </div>
    if @step is not :settled(_) { <CheckPanel id={id}/> }
  </div>
}

// A topic that has been answered can be opened again, but none can be skipped.
view Progress(id: Int) {
  live current = session.interview.answers_for(id).topic

  <ol class="topics">
    for topic in Topic.all {
      <li aria-current={if @current == topic { "step" } else { "false" }}>
        if @current is some(reached) and Int(topic) >= Int(reached) {
          {topic.label}
        } else {
          <button class="plain" on.click={session.revisit(id, topic)}>
            <Icon name={icons.check}/>
            {topic.label}
          </button>
        }
      </li>
    }
  </ol>
}

view Slip(id: Int, charge: Charge) {
  action remove() {
    skip if running

    detail = "Your answers about {charge.name} will go with it."
    if await dialog.confirm(
      "Remove this line?",
      detail: detail,
      accept: "Remove",
      is_destructive: true,
    ) {
      session.remove_charge(id)
    }
  }

  <section class="receipt slip" aria-label="The charge">
    <h2>{dates.short(charge.date)}</h2>
    <button
      hidden={session.interview.is_example}
      class="ghost icon small"
      aria-label="Remove this line"
      title="Remove this line"
      on.click={remove()}
    >
      <Icon name={icons.trash}/>
    </button>
    <p class="slip-name">{charge.name}</p>
    <p class="slip-amount"><mark>{money.reais(charge.amount)}</mark></p>
  </section>
}
