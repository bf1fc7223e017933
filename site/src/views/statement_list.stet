// The pasted charges, and how far each has got.
import icons { Icon }
import extra/data_table
import widgets/dialog
import widgets/toasts
import ../rules/dates
import ../rules/money
import ../rules/overview { Line }
import ../session
import ./missing_card { LastHadCard }
import ./parts { Heading }
import ./paste_form { PasteForm }

pub view StatementList() {
  var is_adding = false
  live lines = overview.lines(session.interview)
  live totals = overview.totals(session.interview)
  live ticked = @lines.filter(line => line.status.is_open() and session.ticked.has(line.id))
  live dispute_count = @lines.count(line => line.status == :disputed)
  live columns = [
    data_table.column("name", "Charge", cell_class: "wrap"),
    data_table.column("date", "Date", width: 120),
    data_table.column("amount", "Amount", width: 130, cell_class: "card-top"),
    data_table.column("status", "Status", width: 225),
  ]
  live table = data_table.table(@lines, line => "{line.id}", @columns, is_paged: false)

  fn finish_adding(count: Int) {
    @is_adding = false
    toasts.show(
      if count == 0 {
        "Those lines were already here."
      } else {
        "Added {count.with_noun("line", "lines")}."
      }
    )
  }

  <section class="statement">
    <header>
      <Heading>
        if @totals.open == 0 { "Every charge has an answer." } else { "Which charge looks wrong?" }
      </Heading>
      if not session.interview.is_example {
        <button on.click={@is_adding = true}><Icon name={icons.plus}/>"Add lines"</button>
      }
    </header>
    if @dispute_count >= 2 {
      <p class="offer">
        <span>"{@dispute_count} lines have a dispute, and one letter can cover them all."</span>
        <button class="primary" on.click={session.open_joint_letter()}>
          <Icon name={icons.file_pen_line}/>"Read the joint letter"
        </button>
      </p>
    }
    if session.interview.card.is_lost() { <LastHadCard/> }
    <div class="receipt">
      <data_table.Table table={@table} label="Your statement">
        view cell(line, field) { <Cell line={line} field={field}/> }
      </data_table.Table>
    </div>
    if not @ticked.is_empty() {
      <p class="offer ticked">
        <span>"{@ticked.size} ticked"</span>
        <button class="primary" on.click={session.look_into(@ticked.map(line => line.id))}>
          if @ticked.size == 1 { "Look into it" } else { "Look into them together" }
        </button>
      </p>
    } else if @lines.count(line => line.status.is_open()) >= 2 {
      <p class="muted">"Open one line, or tick several to look into them together."</p>
    }
    <dl class="stats totals">
      <div><dt>"Explained"</dt><dd>{money.reais(@totals.explained)}</dd></div>
      <div><dt>"To dispute"</dt><dd>{money.reais(@totals.disputed)}</dd></div>
      <div><dt>"Still open"</dt><dd>{money.reais(@totals.open)}</dd></div>
    </dl>
    if @is_adding {
      <dialog.Dialog aria-label="Add lines" on.close={@is_adding = false}>
        <PasteForm on.add={finish_adding(value)}>
          <button type="button" on.click={@is_adding = false}>"Cancel"</button>
        </PasteForm>
      </dialog.Dialog>
    }
  </section>
}

view Cell(line: Line, field: Str) {
  match field {
    "name" => <div class="name-cell">
      if line.status.is_open() {
        <label class="tick">
          <input
            type="checkbox"
            data-allow-double-press=""
            aria-label="Tick {line.name}, {dates.short(line.date)}"
            checked={session.ticked.has(line.id)}
            on.change={session.tick(line.id, checked)}
          />
        </label>
      }
      <button class="plain row-link charge-name" on.click={session.open_charge(line.id)}>
        {line.name}
      </button>
      if line.story is some(story) { <small class="charge-story">{story}</small> }
    </div>
    "date" => "{dates.short(line.date)}"
    "amount" => "{money.reais(line.amount)}"
    else => <span class="status-cell">
      <span class="badge {line.status.tone}">{line.status.label}</span>
      <Icon name={icons.chevron_right}/>
    </span>
  }
}
