// The finished request: which part each statement goes in, and what a reader is told about it.
import locale
import ./form { Form }
import ./needs { Need }
import ./practice { Practice }
import ./questions { Reply }
import ./statements { Advice, Statement }
import ./wording { footing, stating }

pub table Part | title: Str                    | blurb: Str {
  help         | "Help I want"                 | "These answers are firm."
  alone        | "What I want to do on my own" | "These answers are firm."
  open         | "Not settled"                 | "None of these is a no. Please talk with me about them."
  pace         | "How often"                   | "Use these as a starting point."
  helpers      | "What helpers think"          | "These are not my own answers."
}

table part_for(statement: Statement) -> Part {
  :own(_, :firm(:help))  => :help
  :own(_, :firm(:alone)) => :alone
  :own(_, _)             => :open
  :pace(_, _)            => :pace
  :advice(_)             => :helpers
}

pub fn statements_in(form: Form, part: Part) -> List<Statement> {
  // Nobody is listed as turning help down, or as wanting it, unless their own answer is firm.
  claim if part is :help | :alone {
    every statement in result {
      statement is :own(need, _)
        and form.own.standing(need) == :firm(if part == :help { :help } else { :alone })
    }
  }

  // A helper's answer is in the helpers' part, and nowhere else.
  claim every statement in result { (statement is :advice(_)) == (part == :helpers) }
  claim if part == :helpers {
    every advice in form.advice { result.has(:advice(advice)) }
  }

  // No answer of the person's is left out, and that includes the uncertain ones.
  claim every need: Need {
    standing = form.own.standing(need)
    is_listed = result.has(:own(need, standing))
    match standing {
      :firm(:help) => is_listed == (part == :help)
      :firm(:alone) => is_listed == (part == :alone)
      :open(_) => is_listed == (part == :open)
      :not_asked => true
    }
  }

  // Someone whose latest two replies conflict is never listed as wanting no help.
  claim every need: Need {
    if part == :alone
        and form.own.inquiry(need).rounds.last() is some(round)
        and round.has_conflict() {
      every statement in result { statement is :own(listed, _) and listed != need }
    }
  }

  form.statements().filter(statement => part_for(statement) == part)
}

// What else a reader should know about one statement.
pub fn remarks(form: Form, statement: Statement) -> List<Text> {
  // A firm answer never hides that the person also said the opposite.
  claim if statement is :own(need, :firm(_)) {
    result.has("Some earlier answers were different.") == form.own.inquiry(need).has_wavered()
  }

  // Nor that it rests on a shaky reply, which is the first thing that's said of it.
  spec is_shaky = statement is :own(need, :firm(_))
    and form.own.inquiry(need).rounds.last() is some(round)
    and round.is_shaky
  claim result.has("Some practice questions were missed.") == is_shaky
  claim if is_shaky { result[0] == "Some practice questions were missed." }

  claim result.has("I have not checked this yet.") == (form.verdict(statement) is none)

  var found = List<Text>()
  if statement is :own(need, :firm(_))
      and form.own.inquiry(need).rounds.last() is some(round)
      and round.is_shaky {
    found.push("Some practice questions were missed.")
  }

  if statement is :own(need, :firm(_)) and form.own.inquiry(need).has_wavered() {
    found.push("Some earlier answers were different.")
  }

  if statement is :advice(advice) and contradicts(form, advice) {
    found.push("My own firm answer is different.")
  }

  match (statement, form.verdict(statement)) {
    (_, none) => found.push("I have not checked this yet.")
    (:advice(_), some(:keep)) => found.push("I tapped “I agree”, but was asked only once.")
    (:advice(_), some(:change)) => found.push("I tapped “I disagree”, but was asked only once.")
    else => {}
  }

  found
}

fn contradicts(form: Form, advice: Advice) -> Bool {
  form.own.standing(advice.need) is :firm(wish) and wish != advice.wish
}

pub fn review_status(form: Form) -> Text {
  claim if form.unreviewed().is_empty() {
    result == "I have checked each statement."
  } else {
    result.starts_with("Draft.")
  }

  if not form.is_draft() { return "I have checked each statement." }
  (total, left) = (form.statements().size, form.unreviewed().size)
  "Draft. I have checked {total - left} of {total.with_noun("statement", "statements")}."
}

// What the form itself noticed, for whoever talks with the person next.
pub fn notes(form: Form) -> List<Text> {
  var found = List<Text>()
  unasked = Need.all.filter(need => form.own.standing(need) == :not_asked)
  if not unasked.is_empty() {
    found.push("Not answered yet, which is not a no: {unasked.map(need => need.doing).join(", ")}.")
  }

  slips = form.own.yes_no_slips()
  if slips > 0 {
    found.push(
      "A yes or a no did not match the picture chosen next, for {slips.with_noun("need", "needs")}. Please check a yes or a no in a second way."
    )
  }

  if keeps_to_one_spot(Need.all.flat_map(need => form.own.inquiry(need).replies())) {
    found.push(
      "Every tap was in the same position, which confirms nothing. Please try another way of asking."
    )
  }

  newest_first = form.own.practices.finished().reversed()
  found + newest_first[..min(newest_first.size, practices_noted)].map(practice_note)
}

const practices_noted = 3

fn practice_note(practice: Practice) -> Text {
  scores = "yes or no {practice.hits(:yes_or_no)} of 2, pictures {practice.hits(:pictures)} of 2"
  "Practice on {locale.moment_date(practice.began)}: {scores}."
}

// Fewer taps than this can fall on one side by chance.
const fewest_taps_for_a_habit = 4

fn keeps_to_one_spot(replies: [Reply]) -> Bool {
  taps = replies.filter(reply => reply.tapped is not none)
  taps.size >= fewest_taps_for_a_habit and taps.all(a => {
    taps.all(b => a.question.layout != b.question.layout or a.tapped == b.tapped)
  })
}

pub fn title(name: Str) -> Text {
  if name.is_blank() { "My support request" } else { "Support request from {name.trim()}" }
}

pub const preface = "Made with a form for people with aphasia, who may say yes when they mean no."
pub const notes_title = "Notes from the form"

// The request as plain text, to paste into a message.
pub fn as_text(form: Form, name: Str) -> Text {
  var lines: List<Text> = [title(name), preface, review_status(form)]
  for part in Part.all {
    statements = statements_in(form, part)
    if statements.is_empty() { continue }
    lines.extend(["", "{part.title}. {part.blurb}"])
    for statement in statements {
      details = [Text(footing(form.own, statement))] + remarks(form, statement)
      lines.push("- {stating(statement).text()} ({details.join(" ")})")
    }
  }

  noticed = notes(form)
  if not noticed.is_empty() { lines += ["", notes_title] + noticed.map(note => "- {note}") }
  lines.join("\n")
}
