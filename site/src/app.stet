// What Is This Charge: an interview that tries to explain a card charge before disputing it.
import icons { Icon }
import site
import widgets/dialog
import widgets/toasts
import ./rules/interview { Interview }
import ./rules/joint
import ./rules/together
import ./session
import ./views/correction_form { CorrectionForm }
import ./views/inquiry { Inquiry, Together }
import ./views/joint_card { JointCard }
import ./views/lead_card { LeadCard }
import ./views/missing_card { BlockCard, CardNotice, LastHadCard }
import ./views/questions { CardQuestion, CardholdersQuestion, TrialsQuestion }
import ./views/start { Start }
import ./views/statement_list { StatementList }

// Whichever handler runs, a card's state changes only by her own word about it, or when she
// leaves the example or agrees to erase everything. `session.change` is proved to leave it alone.
claim never uses Storage.set except [
  session.change, session.report_card_missing, session.confirm_card_at_hand, session.answer_advice,
  session.leave_example, session.erase,
]

claim never uses Interview.confirm_card_at_hand except [CardQuestion]
claim never uses Interview.answer_advice except [BlockCard]
claim never uses Interview.leave_example except [ExampleNotice]
claim never uses Interview.new except [session.saved, session.erase]
claim before session.erase() { dialog.confirm returned true }

// An answer is only given from the screen that asks for it.
claim never uses Interview.answer_cardholders except [CardholdersQuestion]
claim never uses Interview.answer_trials except [TrialsQuestion]
claim never uses Interview.set_last_had_card except [LastHadCard]
claim never uses Interview.reject except [LeadCard]
claim never uses Interview.correct_charge except [CorrectionForm]

const config = site.Config { base: "./" }

view Page() {
  live screen = session.interview.screen()

  <div class="page">
    <header class="masthead">
      <span class="wordmark"><Icon name={icons.receipt_text}/>"What is this charge?"</span>
      if @screen != :block_card(:own) {
        <button class="missing" on.click={session.report_card_missing(:own)}>
          <Icon name={icons.shield_alert}/>"My card is missing"
        </button>
      }
    </header>
    <main>
      <CardNotice/>
      if session.interview.is_example and @screen is not :block_card(_) { <ExampleNotice/> }
      match @screen {
        :block_card(holder) => <BlockCard key={holder.name} holder={holder}/>
        :paste => <Start/>
        :statement => <StatementList/>
        :inquiry(id, charge) => <Inquiry key={id} id={id} charge={charge}/>
        :together => if together.turn(session.interview) is some(turn) {
          <Together turn={turn}/>
        } else {
          <StatementList/>
        }
        :joint_letter => <JointLetter/>
      }
    </main>
    <footer class="colophon">
      <p>"Nothing you enter is sent anywhere. It's kept in this browser until you erase it."</p>
      <button class="link" on.click={session.ask_to_erase()}>"Erase everything"</button>
    </footer>
    <dialog.ConfirmDialog/>
    <toasts.ToastList/>
  </div>
}

// An Undo, or another tab, may have left too few disputes for it.
view JointLetter() {
  live items = joint.items(session.interview)

  if @items.size >= 2 { <JointCard items={@items}/> } else { <StatementList/> }
}

view ExampleNotice() {
  <p class="notice example">
    <span>"This is a made-up example, with its purchases already filled in."</span>
    <button class="link" on.click={session.leave_example()}>"Use my own statement"</button>
  </p>
}
