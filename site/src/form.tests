import json
import ./testing/forms { practiced_form, say, saying }

const sam = Answerer.helper("Sam")

test "a helper who agrees with one answer doesn't make it firm" {
  var form = practiced_form()
  say(edit form, :bags, [:help])
  form.apply(sam, :advise(:bags, :help))
  form.apply(sam, saying(form, :bags, :help))
  expect form.statements() == [
    :own(:bags, :open(:asked_once)),
    :advice(Advice { helper: "Sam", need: :bags, wish: :help }),
  ]
}

test "a helper changes or takes back only their own advice" {
  var form = practiced_form()
  form.apply(sam, :advise(:bus, :help))
  form.apply(:helper("Jo"), :advise(:bus, :help))
  form.apply(sam, :advise(:bus, :alone))
  expect (form.advice_from("Sam", :bus), form.advice_from("Jo", :bus)) == (:alone, :help)
  form.apply(sam, :advise(:bus, none))
  form.apply(:me, :advise(:bus, :alone))
  expect form.statements() == [:advice(Advice { helper: "Jo", need: :bus, wish: :help })]
}

test "statements go topic by topic, whatever order they were answered in" {
  var form = practiced_form()
  say(edit form, :walk, [:help, :alone])
  say(edit form, :paying, [:help, :help])
  form.apply(:me, :set_pace(:shopping, :weekly))
  expect form.statements() == [
    :own(:paying, :firm(:help)),
    :pace(:shopping, :weekly),
    :own(:walk, :open(:mixed)),
  ]
  expect json.try_decode<Form>(json.encode(form))?.statements() == form.statements()
}

test "keeping an open answer doesn't make it firm" {
  var form = practiced_form()
  say(edit form, :bags, [:help])
  form.apply(:me, :review(:own(:bags, :open(:asked_once)), :keep))
  expect form.unreviewed().is_empty()
  expect form.own.standing(:bags) == :open(:asked_once)
}

test "changing a firm wish for help reopens it, and doesn't turn it into a refusal" {
  var form = practiced_form()
  say(edit form, :bags, [:help, :help])
  form.apply(:me, :review(:own(:bags, :firm(:help)), :change))
  expect form.statements() == [:own(:bags, :open(:reopened))]
  expect form.unreviewed().is_empty()
}

test "a statement has to be reviewed again after it's been reopened, even if it ends the same" {
  var form = practiced_form()
  say(edit form, :bags, [:help, :help])
  form.apply(:me, :review(:own(:bags, :firm(:help)), :keep))
  form.apply(:me, form.reopening(:bags))
  say(edit form, :bags, [:help, :help])
  expect form.unreviewed() == [:own(:bags, :firm(:help))]
}

test "a review of a statement that has since changed does nothing" {
  var form = practiced_form()
  say(edit form, :bags, [:help, :help])
  form.apply(:me, :review(:own(:bags, :open(:asked_once)), each(Verdict.keep, Verdict.change)))
  expect form.unreviewed() == [:own(:bags, :firm(:help))]
}

test "a helper can't review, and their advice doesn't undo a review" {
  var form = practiced_form()
  say(edit form, :bags, [:help, :help])
  statement = Statement.own(:bags, :firm(:help))
  form.apply(sam, :review(statement, :keep))
  expect form.verdict(statement) is none
  form.apply(:me, :review(statement, :keep))
  form.apply(sam, :advise(:bags, :alone))
  expect form.unreviewed() == [:advice(Advice { helper: "Sam", need: :bags, wish: :alone })]
}

test "advice that the person disagrees with stays, beside their verdict" {
  var form = practiced_form()
  form.apply(sam, :advise(:bus, :help))
  statement = form.statements()[0]
  form.apply(:me, :review(statement, :change))
  expect form.statements() == [statement]
  expect form.verdict(statement) == :change
}

test "of two verdicts on one statement, the later stands" {
  var form = practiced_form()
  form.apply(sam, :advise(:bus, :help))
  statement = form.statements()[0]
  (earlier, later) = each((Verdict.keep, Verdict.change), (Verdict.change, Verdict.keep))
  form.apply(:me, :review(statement, earlier))
  form.apply(:me, :review(statement, later))
  expect form.verdict(statement) == later
}

test "how often isn't kept for later, if another tab has just withdrawn the wish" {
  var form = practiced_form()
  say(edit form, :bags, [:help, :help])
  form.apply(:me, form.reopening(:bags))
  form.apply(:me, :set_pace(:shopping, :daily))
  say(edit form, :bags, [:help, :help])
  expect form.statements() == [:own(:bags, :firm(:help))]
}

test "a reply about a need is taken only after the person has finished a current practice" {
  var form = Form()
  for drill in Drill.all {
    form.apply(sam, :practice(drill, drill.expected, Clock.now()))
  }

  for drill in Drill.all {
    form.apply(:me, saying(form, :bags, :help))
    expect form.statements().is_empty()
    form.apply(:me, :practice(drill, drill.expected, Clock.now()))
  }

  say(edit form, :bags, [:help])
  question = form.own.next_question(:bags) else panic("a recheck is due")
  form.apply(:me, :reply(:bags, Reply { question, tapped: none, at: Clock.now() + 12h }))
  expect form.statements() == [:own(:bags, :open(:asked_once))]
}
