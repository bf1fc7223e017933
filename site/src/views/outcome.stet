// How an interview ends when the charge is explained.
import icons { Icon }
import ../session
import ./parts { Heading }

pub view Recognized(id: Int) {
  <section class="sheet">
    <p class="eyebrow success"><Icon name={icons.circle_check}/>"Explained"</p>
    <Heading>"You recognized this charge."</Heading>
    <p class="lede">
      "That's on your word alone: no amounts were compared. There's nothing to dispute."
    </p>
    <Onward id={id}/>
  </section>
}

view Onward(id: Int) {
  <div class="row">
    <button class="primary" on.click={session.open_charge(none)}>"Back to my statement"</button>
    <button class="ghost" on.click={session.reopen(id)}>"Reopen this charge"</button>
  </div>
}
