// How an interview ends when the charge is explained.
import icons { Icon }
import ../rules/lead { Lead }
import ../rules/wording
import ../session
import ./parts { Heading }
import ./working { Stamp, Working }

pub view Explained(id: Int, lead: Lead) {
  <section class="sheet explained">
    <div class="sheet-top">
      <p class="eyebrow success"><Icon name={icons.circle_check}/>"Explained"</p>
      <Stamp lead={lead}/>
    </div>
    <Heading>
      if lead.grade() == :exact { "Mystery solved." } else { "That's probably it." }
    </Heading>
    <h2>{wording.title(lead)}</h2>
    <Working lead={lead}/>
    for advice in wording.advice(lead) { <p class="next-up">{advice}</p> }
    <Onward id={id}/>
  </section>
}

pub view Recognized(id: Int) {
  <section class="sheet explained">
    <p class="eyebrow success"><Icon name={icons.circle_check}/>"Explained"</p>
    <Heading>"You recognized this charge."</Heading>
    <p class="lede">
      "That's on your word alone: no amounts were compared. There's nothing to dispute."
    </p>
    <Onward id={id}/>
  </section>
}

view Onward(id: Int) {
  <div class="row">
    <button class="primary" on.click={session.open_charge(none)}>"Back to my statement"</button>
    <button class="ghost" on.click={session.reopen(id)}>"Reopen this charge"</button>
  </div>
}
