import ./questions { Wish }
import ./testing/forms { practiced_form, say }

fn settle(edit form: Form, needs: [Need], wish: Wish) {
  for need in needs { say(edit form, need, [wish, wish]) }
}

fn calls_line(form: Form) -> Text { as_text(form, "").lines()[2] }

test "needs are listed in the request's order, whichever was answered first" {
  var form = practiced_form()
  settle(edit form, [:friends, :bus, :ringing, :paying, :bags, :food], :help)
  form.apply(:me, :set_pace(:shopping, :some_days))
  form.apply(:me, :set_pace(:calls, :unsure))
  expect as_text(form, " Ada ") == """
    Support request from Ada (draft)
    Shopping: help buying food, carrying bags and paying (some days).
    Calls: help answering the phone. Not settled: calling the doctor and calling family.
    Outings: help taking the bus and visiting friends. Not settled: going for a walk.
    Ask me for my full request.
    """
}

test "a need that isn't settled is never a no, whatever the topic's other needs are" {
  cases: List<List<Wish?>> = [
    [:help], [:alone], [none], [none, none], [:alone, none], [:help, :alone], [:alone, :help],
    [:help, :alone, :alone], [:help, :alone, :alone, :help],
  ]

  var form = practiced_form()
  if each(true, false) { settle(edit form, [:doctor, :ringing], :alone) }
  say(edit form, :family, cases[each(0..9)])
  expect calls_line(form) == "Calls: not settled yet."
}

test "a need that was skipped or reopened isn't a no" {
  var form = practiced_form()
  settle(edit form, [:doctor, :family], :alone)
  expect calls_line(form) == "Calls: not settled yet."
  settle(edit form, [:ringing], :alone)
  expect calls_line(form) == "Calls: no help wanted."
  for need in Topic.calls.needs() {
    form.apply(:me, form.reopening(need))
    expect calls_line(form) == "Calls: not settled yet."
  }
}

test "after a miss, no help wanted takes four answers about each need" {
  var form = practiced_form(taps: [none, none, none, none])
  settle(edit form, Topic.calls.needs(), :alone)
  for need in Topic.calls.needs() {
    expect calls_line(form) == "Calls: not settled yet."
    settle(edit form, [need], :alone)
  }

  expect calls_line(form) == "Calls: no help wanted."
}

test "only firm help is asked for, and How often goes with the last of it" {
  var form = practiced_form()
  settle(edit form, [:family], :help)
  say(edit form, :doctor, [:help])
  say(edit form, :ringing, [:alone, :help])
  form.apply(:me, :set_pace(:calls, :daily))
  expect calls_line(form)
    == "Calls: help calling family (every day). Not settled: calling the doctor and answering the phone."
  form.apply(:me, form.reopening(:family))
  expect calls_line(form) == "Calls: not settled yet."
}
