import ../rules/dispute
import ../rules/lead { Lead }
import ../rules/together
import ../rules/wording
import ../session
import ./parts { Heading }
import ./working { Stamp, Working }

// Asks the person whether a lead is what really happened. `ids` has all the lines that she's
// looking into.
pub view LeadCard(id: Int, lead: Lead, ids: List<Int>) {
  live others = together.offers(session.interview, ids).size - 1

  <section class="sheet">
    <div class="sheet-top">
      <p class="eyebrow">
        if @others > 0 { "A lead, with {@others} more to come" } else { "A lead" }
      </p>
      <Stamp lead={lead}/>
    </div>
    <Heading>{wording.title(lead)}</Heading>
    <Working lead={lead}/>
    <div class="answers stack">
      <h2>{wording.question(lead)}</h2>
      <div class="row">
        <button class="primary" on.click={session.settle(id, :confirmed(lead))}>
          "Yes, that's it"
        </button>
        <button on.click={session.reject(id, lead)}>"No, that's not it"</button>
        if dispute.ground_against(lead) is some(ground) {
          <button on.click={session.settle(id, :contested(lead))}>
            if ground is :canceled(_) {
              "It's mine, but I canceled in time"
            } else {
              "It's mine, but I was overcharged"
            }
          </button>
        }
      </div>
    </div>
  </section>
}
