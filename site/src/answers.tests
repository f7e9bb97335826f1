import ./form { Form }
import ./questions { Wish, opposite }
import ./testing/forms { answer_topic, expected_sides, practiced_form, side_for, tap }

// This person means "alone", but says yes to every question that offers it.
fn always_yes(_need: Need, question: Question) -> Side? {
  side_for(question, if question.way == :yes_or_no { :help } else { :alone })
}

test "other questions come between an answer and its recheck" {
  var form = practiced_form()
  expect answer_topic(edit form, :calls, (_, question) => side_for(question, :help)) == [
    (:doctor, :yes_or_no), (:family, :yes_or_no), (:ringing, :yes_or_no),
    (:family, :pictures), (:doctor, :pictures), (:ringing, :pictures),
  ]
  expect form.own.standing(:family) == :firm(:help)
  expect form.own.standing(:bags) == :not_asked
}

test "someone who says yes while meaning no gets what they meant, and is spared more yes and no" {
  var form = practiced_form()
  expect answer_topic(edit form, :shopping, always_yes).size == 12
  expect form.own.yes_no_slips() == 3
  asked = answer_topic(edit form, :outings, always_yes)
  expect asked.map(it => it.1) == [:sentence, :sentence, :sentence, :sorting, :sorting, :sorting]
  for need in [Need.food, :bags, :paying, :bus, :walk, :friends] {
    expect form.own.standing(need) == :firm(:alone)
  }
}

test "the style of new needs changes at the second slip, and not the first" {
  slips = each(1, 2)
  var form = practiced_form()
  for need in [Need.food, :bags][..slips] {
    for _ in 0..2 { tap(edit form, need, :first) }
  }

  expect form.own.opening(:bus).style == if slips == 1 { Style.plain } else { Style.guided }
}

test "how often is asked only where help is firmly wanted, and lapses if that changes" {
  var form = practiced_form()
  _ = answer_topic(edit form, :calls, (_, question) => side_for(question, :alone))
  expect form.own.prompts(:calls).is_empty()

  _ = answer_topic(edit form, :shopping, (_, question) => side_for(question, :help))
  expect form.own.prompts(:shopping) == [:how_often(:shopping)]
  form.apply(:me, :set_pace(:shopping, :daily))
  expect form.own.prompts(:shopping).is_empty()
  expect form.own.pace(:shopping) == :daily

  for need in Topic.shopping.needs() { form.apply(:me, form.reopening(need)) }
  expect form.own.pace(:shopping) is none
}

type Tap = first | second | not_sure

// Answers that the other topics hold, which can change the style that a new topic is asked in.
fn answered_elsewhere(topic: Topic, taps: [(Need, Tap)]) -> Form {
  var form = practiced_form()
  for (need, tapped) in taps {
    if need.topic == topic { continue }
    if form.own.next_question(need) is none { form.apply(:me, form.reopening(need)) }
    tap(edit form, need, Side.from_name(tapped.name))
  }

  form
}

test "tapping by turns never makes a need firm" (
  topic: Topic,
  start: Side,
  elsewhere: List<(Need, Tap)>,
) {
  var form = answered_elsewhere(topic, elsewhere), side = start
  while form.own.prompts(topic).first() is some(:about(need, _)) {
    tap(edit form, need, side)
    expect form.own.standing(need) is :open(_)
    side = opposite(side)
  }

  expect topic.needs().all(need => form.own.standing(need) == :open(:mixed))
}

test "any mix of wishes is firm after six questions, with no two in a row about one need" (
  topic: Topic,
  elsewhere: List<(Need, Tap)>,
) {
  wishes = Map.of(topic.needs(), need => (need, Wish.all[each(0..2)]))
  var form = answered_elsewhere(topic, elsewhere)
  asked = answer_topic(edit form, topic, (need, question) => side_for(question, wishes[need]))
  expect asked.size == 6
  for i in 1..asked.size { expect asked[i].0 != asked[i - 1].0 }
  for need, wish in wishes { expect form.own.standing(need) == :firm(wish) }
}

test "two needs that are asked again take turns too, whatever the third one holds" (
  topic: Topic,
  taps: List<Tap>,
) {
  third = topic.needs()[each(0..3)]
  var form = practiced_form()
  _ = answer_topic(edit form, topic, (_, question) => side_for(question, :help))
  for need in topic.needs() { form.apply(:me, form.reopening(need)) }
  for tapped in taps + [Tap.not_sure, :not_sure] {
    if form.own.next_question(third) is none { break }
    tap(edit form, third, Side.from_name(tapped.name))
  }

  asked = answer_topic(edit form, topic, (_, _) => Side.first)
  expect asked.size == 8
  for i in 1..asked.size { expect asked[i].0 != asked[i - 1].0 }
}

test "after a miss, each on my own takes two more questions, and help takes none" (topic: Topic) {
  wishes = Map.of(topic.needs(), need => (need, Wish.all[each(0..2)]))
  var taps = expected_sides
  taps[each(0..4)] = none
  var form = practiced_form(taps: taps)
  asked = answer_topic(edit form, topic, (need, question) => side_for(question, wishes[need]))
  for need, wish in wishes {
    expect form.own.standing(need) == :firm(wish)
    expect asked.count(it => it.0 == need) == if wish == :help { 2 } else { 4 }
  }
}
