// What the tests of the rules share: ways to fill in a form, with no page.
import ../form { Form, Step }
import ../needs { Need, Topic }
import ../practice { Drill }
import ../questions { Question, Reply, Side, Way, Wish, opposite }

// The sides that get through the practice with no miss.
pub const expected_sides: List<Side?> = [Side.first, Side.second, Side.second, Side.first]

// A new form, whose practice has just been finished with these taps. None is Not sure.
pub fn practiced_form(taps: [Side?] = expected_sides) -> Form {
  var form = Form()
  for i, drill in Drill.all { form.apply(:me, :practice(drill, taps[i], Clock.now())) }
  form
}

// The side to tap for a wish. None is Not sure.
pub fn side_for(question: Question, wish: Wish?) -> Side? {
  if (try wish) == :help { question.help_side } else { opposite(question.help_side) }
}

fn due_question(form: Form, need: Need) -> Question {
  form.own.next_question(need) else panic("no question is due")
}

fn tapping(form: Form, need: Need, tapped: Side?) -> Step {
  :reply(need, Reply { question: due_question(form, need), tapped, at: Clock.now() })
}

// The step that gives this wish to the question that's due about a need.
pub fn saying(form: Form, need: Need, wish: Wish?) -> Step {
  tapping(form, need, side_for(due_question(form, need), wish))
}

// The person answers the question that's due about a need, and the form has to record that.
pub fn tap(edit form: Form, need: Need, tapped: Side?) {
  earlier = form.own.inquiry(need).replies().size
  form.apply(:me, tapping(form, need, tapped))
  expect form.own.inquiry(need).replies().size == earlier + 1
}

// The person gives each wish in turn.
pub fn say(edit form: Form, need: Need, wishes: [Wish?]) {
  for wish in wishes {
    tap(edit form, need, side_for(due_question(form, need), wish))
  }
}

// Answers a topic's questions about needs until there are none left, and returns what was asked.
pub fn answer_topic(
  edit form: Form,
  topic: Topic,
  choose: fn(Need, Question) -> Side?,
) -> List<(Need, Way)> {
  var asked = List<(Need, Way)>()
  while form.own.prompts(topic).first() is some(:about(need, question)) {
    expect question == due_question(form, need)
    tap(edit form, need, choose(need, question))
    asked.push((need, question.way))
  }

  asked
}
