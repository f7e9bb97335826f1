import json
import ./questions { opposite }

const sam = Answerer.helper("Sam")

// The step that answers the question that's due about a need.
fn saying(form: Form, need: Need, wish: Wish) -> Step {
  for prompt in form.own.prompts(need.topic) {
    if prompt is :about(about, question) and about == need {
      side = if wish == :help { question.help_side } else { opposite(question.help_side) }
      return :reply(need, Reply { question, tapped: side, at: Clock.now() })
    }
  }

  panic("nothing is being asked")
}

fn say(edit form: Form, need: Need, wishes: [Wish]) {
  for wish in wishes { form.apply(:me, saying(form, need, wish)) }
}

test "a helper who agrees with one answer doesn't make it firm" {
  var form = Form()
  say(edit form, :bags, [:help])
  form.apply(sam, :advise(:bags, :help))
  form.apply(sam, saying(form, :bags, :help))
  expect form.statements() == [
    :own(:bags, :open(:asked_once)),
    :advice(Advice { helper: "Sam", need: :bags, wish: :help }),
  ]
}

test "a helper changes or takes back only their own advice" {
  var form = Form()
  form.apply(sam, :advise(:bus, :help))
  form.apply(:helper("Jo"), :advise(:bus, :help))
  form.apply(sam, :advise(:bus, :alone))
  expect (form.advice_from("Sam", :bus), form.advice_from("Jo", :bus)) == (:alone, :help)
  form.apply(sam, :advise(:bus, none))
  form.apply(:me, :advise(:bus, :alone))
  expect form.statements() == [:advice(Advice { helper: "Jo", need: :bus, wish: :help })]
}

test "statements go topic by topic, whatever order they were answered in" {
  var form = Form()
  say(edit form, :walk, [:help, :alone])
  say(edit form, :paying, [:help, :help])
  form.apply(:me, :set_pace(:shopping, :weekly))
  expect form.statements() == [
    :own(:paying, :firm(:help)),
    :pace(:shopping, :weekly),
    :own(:walk, :open(:mixed)),
  ]
  expect json.try_decode<Form>(json.encode(form))?.statements() == form.statements()
}
