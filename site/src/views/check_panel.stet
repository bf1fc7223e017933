// Shows the search at work while the person lists what she remembers.
import icons { Icon }
import ../rules/checks
import ../rules/together
import ../session

pub view CheckPanel(ids: List<Int>) {
  live count = session.interview.book.free_payments().size

  <section class="checks" aria-label="What's been tested">
    <h2>
      if @count == 0 {
        "Ready to test"
      } else {
        "Tested on {@count.with_noun("payment", "payments")}"
      }
    </h2>
    <dl>
      for (check, outcome) in checks.outcomes(session.interview, ids) key check.name {
        <div class={outcome.name}><dt>{check.label}</dt><dd>{outcome.label}</dd></div>
      }
    </dl>
  </section>
}

pub view LeadsFound(ids: List<Int>) {
  live count = together.offers(session.interview, ids).size

  <div class="leads-found" role="status">
    if @count > 0 {
      <strong><Icon name={icons.search_check}/>"{@count.with_noun("lead", "leads")} found"</strong>
      <button class="primary" on.click={session.check_leads(ids)}>"Take a look"</button>
    }
  </div>
}
