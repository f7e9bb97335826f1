import ./helpers { practiced_form }
import ./questions { Way, Wish, opposite }

// Answers a topic's questions about needs until there are none left, and returns what was asked.
fn answer_all(
  edit answers: Answers,
  topic: Topic,
  choose: fn(Question) -> Side?,
) -> List<(Need, Way)> {
  var asked = List<(Need, Way)>()
  while answers.prompts(topic).first() is some(:about(need, question)) {
    expect answers.add_reply(need, Reply { question, tapped: choose(question), at: Clock.now() })
    asked.push((need, question.way))
  }

  asked
}

// This person means "alone", but says yes to every question that offers it.
fn always_yes(question: Question) -> Side? {
  if question.way == :yes_or_no { question.help_side } else { opposite(question.help_side) }
}

test "other questions come between an answer and its recheck" {
  var answers = practiced_form().own
  expect answer_all(edit answers, :calls, question => question.help_side) == [
    (:doctor, :yes_or_no), (:family, :yes_or_no), (:ringing, :yes_or_no),
    (:family, :pictures), (:doctor, :pictures), (:ringing, :pictures),
  ]
  expect answers.standing(:family) == :firm(:help)
  expect answers.standing(:bags) == :not_asked
}

test "someone who says yes while meaning no gets what they meant, and is spared more yes and no" {
  var answers = practiced_form().own
  expect answer_all(edit answers, :shopping, always_yes).size == 12
  expect answers.yes_no_slips() == 3
  asked = answer_all(edit answers, :outings, always_yes)
  expect asked.map(it => it.1) == [:sentence, :sentence, :sentence, :sorting, :sorting, :sorting]
  for need in [Need.food, :bags, :paying, :bus, :walk, :friends] {
    expect answers.standing(need) == :firm(:alone)
  }
}

test "the style of new needs changes at the second slip, and not the first" {
  slips = each(1, 2)
  var answers = practiced_form().own
  for need in [Need.food, :bags][..slips] {
    for _ in 0..2 {
      question =
        answers.inquiry(need).next_question(answers.opening(need)) else panic("none is due")
      expect answers.add_reply(need, Reply { question, tapped: :first, at: Clock.now() })
    }
  }

  expect answers.opening(:bus).style == if slips == 1 { Style.plain } else { Style.guided }
}

test "how often is asked only where help is firmly wanted, and lapses if that changes" {
  var answers = practiced_form().own
  _ = answer_all(edit answers, :calls, question => opposite(question.help_side))
  expect answers.prompts(:calls).is_empty()

  _ = answer_all(edit answers, :shopping, question => question.help_side)
  expect answers.prompts(:shopping) == [:how_often(:shopping)]
  answers.set_pace(:shopping, :daily)
  expect answers.prompts(:shopping).is_empty()
  expect answers.pace(:shopping) == :daily

  for need in Topic.shopping.needs() { answers.reopen(need) }
  expect answers.pace(:shopping) is none
}

type Tap = first | second | not_sure

// Answers that the other topics hold, which can change the style that a new topic is asked in.
fn answers_elsewhere(topic: Topic, taps: [(Need, Tap)]) -> Answers {
  var answers = practiced_form().own
  for (need, tap) in taps {
    if need.topic == topic { continue }
    if answers.next_question(need) is none { answers.reopen(need) }
    question = answers.next_question(need) else panic("a reopened need has a question")
    expect answers.add_reply(need, Reply {
      question,
      tapped: Side.from_name(tap.name),
      at: Clock.now(),
    })
  }

  answers
}

test "tapping by turns never makes a need firm" (
  topic: Topic,
  start: Side,
  elsewhere: List<(Need, Tap)>,
) {
  var answers = answers_elsewhere(topic, elsewhere), side = start
  while answers.prompts(topic).first() is some(:about(need, question)) {
    expect answers.add_reply(need, Reply { question, tapped: side, at: Clock.now() })
    expect answers.standing(need) is :open(_)
    side = opposite(side)
  }

  expect topic.needs().all(need => answers.standing(need) == :open(:mixed))
}

test "any mix of wishes is firm after six questions, with no two in a row about one need" (
  topic: Topic,
  elsewhere: List<(Need, Tap)>,
) {
  wishes = Map.of(topic.needs(), need => (need, Wish.all[each(0..2)]))
  var answers = answers_elsewhere(topic, elsewhere), asked = List<Need>()
  while answers.prompts(topic).first() is some(:about(need, question)) {
    expect asked.last() != need
    tapped = Side.all.first_where(side => question.wish_at(side) == wishes[need])
    expect answers.add_reply(need, Reply { question, tapped, at: Clock.now() })
    asked.push(need)
  }

  expect asked.size == 6
  for need, wish in wishes { expect answers.standing(need) == :firm(wish) }
}

test "two needs that are asked again take turns too, whatever the third one holds" (
  topic: Topic,
  taps: List<Tap>,
) {
  third = topic.needs()[each(0..3)]
  var answers = practiced_form().own
  _ = answer_all(edit answers, topic, question => question.help_side)
  for need in topic.needs() { answers.reopen(need) }
  for tap in taps + [Tap.not_sure, :not_sure] {
    question = answers.next_question(third) else break
    expect answers.add_reply(third, Reply {
      question,
      tapped: Side.from_name(tap.name),
      at: Clock.now(),
    })
  }

  asked = answer_all(edit answers, topic, _ => Side.first).map(it => it.0)
  expect asked.size == 8
  for i in 1..asked.size { expect asked[i] != asked[i - 1] }
}

test "after a miss, each on my own takes two more questions, and help takes none" (topic: Topic) {
  wishes = Map.of(topic.needs(), need => (need, Wish.all[each(0..2)]))
  var answers = Answers(), asked = List<Need>()
  missed = Drill.all[each(0..4)]
  for drill in Drill.all {
    answers.add_practice_reply(
      drill,
      if drill == missed { none } else { drill.expected },
      Clock.now(),
    )
  }

  while answers.prompts(topic).first() is some(:about(need, question)) {
    tapped = Side.all.first_where(side => question.wish_at(side) == wishes[need])
    expect answers.add_reply(need, Reply { question, tapped, at: Clock.now() })
    asked.push(need)
  }

  for need, wish in wishes {
    expect answers.standing(need) == :firm(wish)
    expect asked.count(it => it == need) == if wish == :help { 2 } else { 4 }
  }
}
