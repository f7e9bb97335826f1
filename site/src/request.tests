import messages
import ./form { Answerer }
import ./needs { Topic }
import ./questions { Side }
import ./testing/forms { answer_topic, practiced_form, side_for, tap }

// Unlike a browser, this names the time zone after a date.
with Intl = messages.English {}

test "the text has each statement in its part, with its footing" {
  var form = practiced_form()
  _ = answer_topic(edit form, :calls, (need, question) => {
    if need == :ringing { return none }
    says_help = need == :doctor or question.way == :yes_or_no
    side_for(question, if says_help { :help } else { :alone })
  })

  form.apply(:me, :set_pace(:calls, :weekly))
  form.apply(Answerer.helper("Sam"), :advise(:family, :help))
  form.apply(Answerer.helper(""), :advise(:doctor, :help))
  for statement in form.statements()[..4] { form.apply(:me, :review(statement, :keep)) }
  form.apply(:me, :review(form.statements()[4], :change))

  expect as_text(form, " Ada ") == """
    Support request from Ada
    Made with a form for people with aphasia, who may say yes when they mean no.
    Draft. I have checked 5 of 6 statements.

    Help I want. These answers are firm.
    - I want help calling the doctor. (Firm. I said this twice, in two ways.)

    What I want to do on my own. These answers are firm.
    - I want to call family on my own. (Firm. I said this twice, in two ways. Some earlier answers were different.)

    Not settled. None of these is a no. Please talk with me about them.
    - Please ask me about answering the phone. (Not settled. I was not sure.)

    How often. Use these as a starting point.
    - Help with calls: once a week. (Asked once. Not double-checked.)

    What helpers think. These are not my own answers.
    - My helper Sam thinks I need help calling family. (A helper's answer. Not mine. My own firm answer is different. I tapped “I disagree”, but was asked only once.)
    - A helper thinks I need help calling the doctor. (A helper's answer. Not mine. I have not checked this yet.)

    Notes from the form
    - Not answered yet, which is not a no: buying food, carrying bags, paying, taking the bus, going for a walk, visiting friends.
    - A yes or a no did not match the picture chosen next, for 1 need. Please check a yes or a no in a second way.
    - Practice on Mar 1, 2027 UTC: yes or no 2 of 2, pictures 2 of 2.
    """
}

test "tapping one spot throughout leaves all nine needs open, and the reader is told" {
  (across, down) = (each(Side.first, Side.second), each(Side.first, Side.second))
  var form = practiced_form()
  for topic in Topic.all {
    _ = answer_topic(edit form, topic, (_, question) => if question.layout == :across {
      across
    } else {
      down
    })
  }

  expect statements_in(form, :open).size == 9
  expect notes(form).any(note => note.starts_with("Every tap was in the same position"))
}

test "being unsure throughout isn't called a habit of tapping" {
  var form = practiced_form()
  for topic in Topic.all { _ = answer_topic(edit form, topic, (_, _) => none) }
  expect notes(form) == ["Practice on Mar 1, 2027 UTC: yes or no 2 of 2, pictures 2 of 2."]
}

test "the practice's taps count toward no other note" {
  var form = practiced_form(taps: [:first, :first, :first, :first])
  tap(edit form, :food, :first)
  expect notes(form)[1..] == ["Practice on Mar 1, 2027 UTC: yes or no 1 of 2, pictures 1 of 2."]
}
