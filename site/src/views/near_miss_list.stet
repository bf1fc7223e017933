// The notes about payments that nearly explain the lines in `ids`.
import icons { Icon }
import ../rules/dates
import ../rules/near_misses
import ../session

pub view NearMisses(ids: List<Int>) {
  <ul class="clues near-misses">
    for id in ids {
      charge = session.interview.book.charges.get(id) else continue
      for at, sentence in near_misses.notes(session.interview.book, id) key at {
        <li>
          <Icon name={icons.circle_alert}/>
          <span>
            if ids.size > 1 {
              <strong>"{charge.name}, {dates.short(charge.date)}: "</strong>
            }
            {sentence}
          </span>
        </li>
      }
    }
  </ul>
}
