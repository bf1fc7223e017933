// The first screen.
import ../session
import ./paste_form { PasteForm }

pub view Start() {
  <div class="start">
    <section class="pitch">
      <h1>"A strange name, and an amount you " <mark>"never spent"</mark> "?"</h1>
      <p class="lede">
        "It's often something you did buy, in disguise. Answer a few questions, and leave with either an explanation or a dispute that's ready to send."
      </p>
      <PasteForm on.add={}>
        // The example replaces everything, so it's only offered when there's nothing to lose.
        if not session.interview.holds_her_work() {
          <button type="button" on.click={session.start_example()}>"Try an example"</button>
        }
      </PasteForm>
    </section>
    <Disguises/>
  </div>
}

view Disguises() {
  <aside class="receipt disguises" aria-label="Four disguises that a charge can wear">
    <h2>"Fatura do cartão"</h2>
    <Disguise name="PAG*JRSILVAELETRO" amount="190,06" title="An installment">
      "R$ 1.899,97 in ten. The first takes the 7 odd centavos."
    </Disguise>
    <Disguise name="MP*3PRODUTOS" amount="187,70" title="Orders combined">
      "59,90 + 42,90 + 84,90, billed as one cart."
    </Disguise>
    <Disguise name="ZP*MCOSTA ALIM" amount="162,80" title="A tip">
      "A dinner of R$ 148,00, plus 10% for service."
    </Disguise>
    <Disguise name="PADDLE.NET*PXL" amount="76,12" title="A foreign price">
      "A US$ 12,99 trial that ended, roughly converted."
    </Disguise>
  </aside>
}

view Disguise(name: Str, amount: Str, title: Str, children: view()) {
  <div class="disguise">
    <p class="printed"><span>{name}</span><span>{amount}</span></p>
    <p class="margin-note"><strong>{title}</strong>children()</p>
  </div>
}
