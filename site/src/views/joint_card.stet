// The one letter for all of the statement's disputes.
import icons { Icon }
import ../rules/joint { Item }
import ../rules/money { reais }
import ../session
import ./dispute_card { Letter, LooseEnds }
import ./near_miss_list { NearMisses }
import ./parts { Heading, PrintedLine }

pub view JointCard(items: List<Item>) {
  live disputes = items.map(item => item.dispute)
  live open_count = session.interview.book.charges.count(
    (id, _) => not session.interview.book.findings.has(id) and not items.any(item => item.id == id)
  )

  <section class="sheet disputed joint">
    <p class="eyebrow"><Icon name={icons.file_pen_line}/>"Joint letter"</p>
    <Heading>"One letter for {items.size} charges."</Heading>
    <p class="lede">
      "Here's a request to your bank for "
      <strong class="unbroken">{reais(@disputes.sum(dispute => dispute.amount()))}</strong>
      ". Read it through, and send it only if all of it is true."
    </p>
    <p class="next-up">
      match @open_count {
        0 => "No line is still open."
        1 => "1 line is still open, and isn't in this letter."
        else => "{@open_count} lines are still open, and aren't in this letter."
      }
    </p>
    <ol class="lines">
      for at, item in items { <ListedLine number={at + 1} item={item}/> }
    </ol>
    <Letter disputes={@disputes}/>
    <div class="row answers">
      <button on.click={session.open_charge(none)}>"Back to my statement"</button>
    </div>
  </section>
}

view ListedLine(number: Int, item: Item) {
  <li>
    <div class="line-top">
      <b>"{number}"</b>
      <PrintedLine charge={item.dispute.charge}/>
      <button class="link" aria-label="Open line {number}" on.click={session.open_charge(item.id)}>
        "Open"
      </button>
    </div>
    if not session.interview.book.findings.has(item.id) {
      <NearMisses ids={[item.id]}/>
      <LooseEnds id={item.id} drafted={item.dispute}/>
    }
  </li>
}
