// How an interview ends when the charge has to be disputed.
import browser
import icons { Icon }
import widgets/tabs
import widgets/toasts
import ../rules/dispute { Dispute }
import ../rules/joint
import ../rules/letter { Language, Signer }
import ../rules/money { reais }
import ../session
import ./near_miss_list { NearMisses }
import ./parts { Heading }

pub view DisputeCard(id: Int, drafted: Dispute) {
  live is_contested = session.interview.book.findings.has(id)

  <section class="sheet disputed">
    <p class="eyebrow"><Icon name={icons.file_pen_line}/>"Dispute drafted"</p>
    <Heading>{headline(drafted)}</Heading>
    <p class="lede">
      "Here's a request to your bank for "
      <strong class="unbroken">{reais(drafted.amount())}</strong>
      ". Read it through, and send it only if all of it is true."
    </p>
    if joint.has_line(session.interview, id) {
      <p class="next-up">"The joint letter has this line too. Send only one of the two letters."</p>
    }
    if not @is_contested {
      <NearMisses ids={[id]}/>
      <LooseEnds id={id} drafted={drafted}/>
    }
    <Letter disputes={[drafted]}/>
    <div class="row answers">
      <button on.click={session.open_charge(none)}>"Back to my statement"</button>
      if @is_contested {
        <button class="ghost" on.click={session.reopen(id)}>"Reopen this charge"</button>
      } else {
        <button class="ghost" on.click={session.settle(id, :recognized)}>
          "I recognize it after all"
        </button>
      }
    </div>
  </section>
}

fn headline(drafted: Dispute) -> Text {
  match drafted.ground {
    :unrecognized => "Nothing you remember explains it."
    :duplicate(_) => "It looks as if you were charged twice."
    :overcharged(_) | :overcharged_installment(_, _) => "You were charged more than you agreed to."
    :canceled(_) => "You were billed after you canceled."
  }
}

pub view LooseEnds(id: Int, drafted: Dispute) {
  live answers = session.interview.answers_for(id)

  <ul class="clues loose-ends">
    if drafted.ground is :duplicate(_) {
      <LooseEnd
        id={id}
        action_label="It was a separate one"
        on.follow={session.settle(id, :recognized)}
      >
        "You've accounted for another line just like this one, so the letter says that this wasn't a separate purchase."
      </LooseEnd>
    }
    if session.interview.cardholders_for(id) == :not_asked {
      <LooseEnd
        id={id}
        action_label="Answer that now"
        on.follow={session.revisit([id], :cardholders)}
      >
        "You haven't asked the other cardholders. A bank may turn down a dispute over one of their purchases."
      </LooseEnd>
    }
    if @answers.trials == :unsure {
      <LooseEnd id={id} action_label="Go back to trials" on.follow={session.revisit([id], :trials)}>
        "You weren't sure about free trials, so the letter doesn't rule them out."
      </LooseEnd>
    }
    if not session.interview.leads(id).is_empty() {
      <LooseEnd id={id} action_label="Look again" on.follow={session.restore_leads(id)}>
        "You said no to every lead."
      </LooseEnd>
    }
  </ul>
}

view LooseEnd(id: Int, action_label: Str, on.follow, children: view()) {
  // From the joint letter, she has to be taken to the line.
  fn follow() {
    on.follow()
    session.open_charge(id)
  }

  <li>
    <Icon name={icons.circle_alert}/>
    <span>children() " " <button class="link" on.click={follow()}>{action_label}</button></span>
  </li>
}

view SignerFields(takes_boletim: Bool) {
  live signer = session.signer

  <div class="signer">
    <label>
      "Your name"
      <input
        autocomplete="name"
        value={@signer.name}
        on.input={session.set_signer(Signer { ..@signer, name: value })}
      />
    </label>
    <label>
      "Your bank"
      <input value={@signer.bank} on.input={session.set_signer(Signer { ..@signer, bank: value })}/>
    </label>
    <label>
      "Card's last 4 digits"
      <input
        inputmode="numeric"
        autocomplete="off"
        value={@signer.card_digits}
        on.input={session.set_signer(Signer { ..@signer, card_digits: value })}
      />
    </label>
  </div>
  if takes_boletim {
    <label class="boletim">
      "Boletim de ocorrência number (optional)"
      <input
        autocomplete="off"
        value={@signer.boletim}
        on.input={session.set_signer(Signer { ..@signer, boletim: value })}
      />
    </label>
  }
}

// A line's own letter, or the joint one for several, with all that it takes to send it.
pub view Letter(disputes: List<Dispute>) {
  var language = Language.portuguese
  live text = if disputes is [only] {
    letter.write(only, session.signer, @language)
  } else {
    letter.write_joint(disputes, session.signer, @language)
  }

  live file_name = if disputes is [only] {
    "contestacao-{only.charge.date}.txt"
  } else {
    "contestacao-conjunta.txt"
  }

  action copy_letter() {
    skip if running

    if await Clipboard.write(@text) {
      toasts.show("Copied. Paste it into your bank's chat or form.", kind: :success)
    } else {
      toasts.show("This browser wouldn't copy it. Try Download.", kind: :error)
    }
  }

  <SignerFields takes_boletim={letter.takes_boletim(disputes)}/>
  <div class="letter">
    <tabs.Tabs
      id="letter"
      aria-label="The letter's language"
      items={Language.all}
      selected={@language}
      on.select={@language = value}
    >
      view label(choice) { {choice.label} }
    </tabs.Tabs>
    <tabs.Panel id="letter">
      <pre lang={if @language == :portuguese { "pt-BR" } else { "en" }}>
        {@text}
      </pre>
    </tabs.Panel>
    <div class="row">
      <button class="primary" on.click={copy_letter()}>
        <Icon name={icons.clipboard}/>"Copy the letter"
      </button>
      <button on.click={Files.download(File([@text], @file_name))}>
        <Icon name={icons.download}/>
        "Download"
      </button>
    </div>
  </div>
  <NextSteps has_card={disputes.any(dispute => dispute.facts.has(:card_at_hand))}/>
}

view NextSteps(has_card: Bool) {
  <h2>"What to do with it"</h2>
  <ol class="advice">
    if has_card {
      <li>
        <strong>"Ask for a new card number."</strong>
        "A card's details can be stolen while the card stays in your wallet."
      </li>
    }
    <li>
      <strong>"Send the Portuguese letter soon."</strong>
      "Use the app's “Contestar compra”, the chat or the SAC, before the bill is due if you can. Keep the protocolo and any receipts."
    </li>
    <li>
      <strong>"Pay the rest of the bill as usual."</strong>
      "Ask the bank whether to pay the disputed amount while it looks into this."
    </li>
    <li>
      <strong>"If the answer is no, go higher."</strong>
      "Try the bank's Ouvidoria, and then consumidor.gov.br or your local Procon."
    </li>
  </ol>
}
