import json
import ./charge { Charge, Slot }
import ./dispute { dispute_for }
import ./helpers { charge_of, day, paid }

fn on(date: Str, charge: Charge) -> Charge { Charge { ..charge, date: day(date) } }

// Oldest first, the lines are 2, 3, 4 and 1.
fn statement() -> Interview {
  var interview = Interview()
  interview.confirm_card_at_hand()
  _ = interview.add_charges([
    on("2026-12-14", charge_of(10_000)),
    on("2026-12-10", charge_of(11_000)),
    on("2026-12-12", charge_of(10_000, name: "B")),
    on("2026-12-12", charge_of(10_000, name: "A")),
  ])
  interview
}

fn deny_everything(edit interview: Interview, ids: [Int]) {
  finish_topic(edit interview, ids, :shop_name)
  finish_topic(edit interview, ids, :purchases)
  answer_cardholders(edit interview, ids, :nobody_else)
  answer_trials(edit interview, ids, :ruled_out)
}

test "the card comes first, and then each question once" {
  var interview = Interview()
  _ = interview.add_charges([charge_of(100), charge_of(200)])
  start(edit interview, [2, 1])
  expect turn(interview) == :ask_card([1, 2])
  interview.confirm_card_at_hand()
  for topic in Topic.all {
    expect turn(interview) == :ask(topic, [1, 2])
    finish_topic(edit interview, [1, 2], topic)
  }

  expect turn(interview) is none
}

test "only open lines are taken, and one that had begun starts again with its leads ruled out" {
  var interview = statement()
  interview.book.settle(4, :recognized)
  deny_everything(edit interview, [2, 3])
  interview.book.remember(paid(0, 10_000))
  for id in [1, 2] { interview.reject(id, interview.open_leads(id)[0]) }

  start(edit interview, [1, 2, 3, 4, 99])
  expect turn(interview) == :ask(:shop_name, [3, 1])
  expect offers(interview, [3, 1]).map(offer => offer.id) == [3]
}

test "an answer replaces an earlier one for those lines alone" {
  var interview = statement()
  deny_everything(edit interview, [1, 2])
  interview.revisit(1, :trials)
  start(edit interview, [1, 3])
  for topic in [Topic.shop_name, :purchases] { finish_topic(edit interview, [3, 1], topic) }
  answer_cardholders(edit interview, [3, 1], :not_theirs)
  answer_trials(edit interview, [3, 1], :unsure)
  for id in [1, 3] {
    expect dispute_for(interview, id)?.facts == [:card_at_hand, :cardholders_deny]
  }

  expect dispute_for(interview, 2)?.facts == [:card_at_hand, :sole_cardholder, :no_trial]
  expect not interview.answers.has(4)
}

test "exact matches come first, by date and then as pasted, and the oldest line's estimate last" {
  var interview = statement()
  interview.book.remember(paid(0, 10_000))
  start(edit interview, [1, 2, 3, 4])
  for topic in [Topic.shop_name, :purchases] { finish_topic(edit interview, [1, 2, 3, 4], topic) }
  for id in [3, 4, 1, 2] {
    some(:confirm(offer)) = turn(interview) else panic("there's a lead to confirm")
    expect offer.id == id
    interview.reject(id, offer.lead)
  }

  expect turn(interview) == :ask(:cardholders, [2, 3, 4, 1])
}

test "a tab that's behind can't take a line past a question" {
  var interview = statement()
  start(edit interview, [1, 2])
  answer_trials(edit interview, [1, 2], :ruled_out)
  expect turn(interview) == :ask(:shop_name, [2, 1]) and interview.answers.is_empty()
}

test "where it ends goes by the whole statement's disputes" {
  cases: List<(List<Int>, interview.Screen)> = [
    ([], :statement),
    ([2], :inquiry(2, on("2026-12-10", charge_of(11_000)))),
    ([2, 3], :joint_letter),
  ]
  for (disputed, screen) in cases {
    var state = statement()
    deny_everything(edit state, disputed)
    start(edit state, [1])
    end_if_done(edit state)
    expect state.together == [1]
    state.book.settle(1, :recognized)
    end_if_done(edit state)
    expect state.together.is_empty() and state.screen() == screen
  }
}

test "its place is saved" {
  var interview = statement()
  start(edit interview, [1, 2])
  finish_topic(edit interview, [1, 2], :shop_name)
  loaded = json.try_decode<Interview>(json.encode(interview)) else panic("the save wasn't read")
  expect turn(loaded) == :ask(:purchases, [2, 1])
}

type Tier = Int where 8 <= it <= 12

// What she's asked about each line, if she says no to everything.
fn asked_together(take interview: Interview, ids: [Int]) -> Map<Int, List<interview.Step>> {
  var asked = Map<Int, List<interview.Step>>()
  start(edit interview, ids)
  while turn(interview) is some(next) {
    match next {
      :ask_card(_) => panic("she has the card")
      :ask(topic, lines) => {
        for id in lines { asked.get_or_insert(id, []).push(:ask(topic)) }
        finish_topic(edit interview, lines, topic)
      }
      :confirm(offer) => {
        asked.get_or_insert(offer.id, []).push(:confirm(offer.lead))
        interview.reject(offer.id, offer.lead)
      }
    }
  }

  asked
}

test "together, each line gets the same questions and leads as alone, in the same order" (
  lines: [(Tier, Tier); 3],
  prices: [Tier; 3],
) {
  var state = Interview()
  state.confirm_card_at_hand()
  _ = state.add_charges(
    lines.map(((date, tier)) => on("2026-12-{date.zero_pad(2)}", charge_of(tier * 1000)))
  )
  for at, tier in prices { state.book.remember(paid(0, tier * [1000, 500, 3000][at])) }

  asked = asked_together(state, [1, 2, 3])
  for id in 1..=3 {
    var alone = List<interview.Step>()
    loop {
      step = state.step(id)
      match step {
        :ask(topic) => state.finish_topic(id, topic)
        :confirm(lead) => state.reject(id, lead)
        else => break
      }

      alone.push(step)
    }

    expect asked.get(id) == alone
  }
}

test "the lines since a day are the open ones from that day on, less later installments" {
  var interview = statement()
  _ = interview.add_charges([1, 2].map(number => Charge {
    ..charge_of(500),
    slot: Slot { number, count: 3 },
  }))

  expect since(interview, day("2026-12-12")) == [1, 3, 4, 5]
  interview.book.settle(3, :recognized)
  deny_everything(edit interview, [1])
  interview.finish_topic(4, :shop_name)
  expect since(interview, day("2026-12-10")) == [2, 4, 5]
}
