// The words of the questions and statements. Each is one short phrase with its key words in bold.
import ./answers { Answers }
import ./inquiry { Standing }
import ./needs { Need, Pace, Topic }
import ./practice { Drill }
import ./questions { Side, Way, Wish }
import ./statements { Advice, Statement }

pub data Phrase { before: Text = "", bold: Text, after: Text = "" }

pub fn Phrase.text(self) -> Text { "{@before}{@bold}{@after}" }

// `chosen` fills in the gap of a sentence, so that the person can read the whole of it.
pub fn asking(need: Need, way: Way, chosen: Wish? = none) -> Phrase {
  match way {
    :yes_or_no => Phrase { before: "Do you want help ", bold: need.doing, after: "?" }
    :pictures => Phrase { bold: need.label, after: ". Which do you want?" }
    :sentence => {
      ending = if chosen is some(wish) { " {choice_label(way, wish)}." } else { " …" }
      Phrase { before: "I want to ", bold: need.verb, after: ending }
    }
    :sorting => Phrase { before: "Pick a box for ", bold: need.doing, after: "." }
    :who => Phrase { before: "Who should ", bold: need.verb, after: "?" }
  }
}

pub table choice_label(way: Way, wish: Wish) -> Str {
  :yes_or_no | :help  => "Yes"
  :yes_or_no | :alone => "No"
  :pictures  | :help  => "With a helper"
  :pictures  | :alone => "On my own"
  :sentence  | :help  => "with help"
  :sentence  | :alone => "by myself"
  :sorting   | :help  => "Help, please"
  :sorting   | :alone => "Fine alone"
  :who       | :help  => "Me and a helper"
  :who       | :alone => "Just me"
}

// Says why a need has come up again, so that a recheck doesn't feel like a wrong answer.
pub table cue(standing: Standing) -> Str {
  :open(:asked_once) or :open(:needs_four) => "Once more, to be sure."
  :open(_)                                 => "Let's try another way."
  _                                        => "Take your time."
}

pub fn asking_drill(drill: Drill) -> Phrase {
  match drill {
    :is_bus => Phrase { before: "Is this a ", bold: "bus", after: "?" }
    :is_food => Phrase { before: "Is this ", bold: "food", after: "?" }
    :eat => Phrase { before: "Which can you ", bold: "eat", after: "?" }
    :ride => Phrase { before: "Which can you ", bold: "ride", after: "?" }
  }
}

pub table drill_label(drill: Drill, side: Side) -> Str {
  :is_bus or :is_food | :first  => "Yes"
  :is_bus or :is_food | :second => "No"
  :eat                | :first  => "Money"
  :eat                | :second => "Food"
  :ride               | :first  => "Bus"
  :ride               | :second => "Phone"
}

pub fn asking_how_often(topic: Topic) -> Phrase {
  Phrase { bold: "How often", after: " do you want help with {topic.name}?" }
}

pub fn asking_what_now(need: Need) -> Phrase {
  Phrase { bold: "Help {need.doing}", after: ". What now?" }
}

pub fn stating(statement: Statement) -> Phrase {
  // A need that isn't firm is only ever worded as something to ask about.
  claim if statement is :own(need, standing) and standing is not :firm(_) {
    result.text() == "Please ask me about {need.doing}."
  }

  // A helper's answer begins by saying so, whatever their name is.
  claim if statement is :advice(_) {
    result.text().starts_with("A helper thinks ") or result.text().starts_with("My helper ")
  }

  match statement {
    :own(need, :firm(:help)) => Phrase { before: "I want ", bold: "help {need.doing}", after: "." }
    :own(need, :firm(:alone)) => Phrase {
      before: "I want to ",
      bold: "{need.verb} on my own",
      after: ".",
    }
    :own(need, _) => Phrase { before: "Please ask me about ", bold: need.doing, after: "." }
    :pace(topic, pace) => stating_pace(topic, pace)
    :advice(advice) => stating_advice(advice)
  }
}

fn stating_pace(topic: Topic, pace: Pace) -> Phrase {
  if pace == :unsure {
    return Phrase {
      before: "I am ",
      bold: "not sure how often",
      after: " I want help with {topic.name}.",
    }
  }

  Phrase { before: "Help with {topic.name}: ", bold: pace.label.lower_ascii(), after: "." }
}

fn stating_advice(advice: Advice) -> Phrase {
  helper = if advice.helper.is_empty() { "A helper" } else { "My helper {advice.helper}" }
  match advice.wish {
    :help => Phrase {
      before: "{helper} thinks I need ",
      bold: "help {advice.need.doing}",
      after: ".",
    }
    :alone => Phrase {
      before: "{helper} thinks I can ",
      bold: "{advice.need.verb} on my own",
      after: ".",
    }
  }
}

// How much weight a reader should give to a statement.
pub fn footing(own: Answers, statement: Statement) -> Str {
  claim result.starts_with("Firm.") == (statement is :own(_, :firm(_)))
  claim if result == "Firm. I said this four times, in four ways." {
    statement is :own(need, _) and own.inquiry(need).has_four_refusals()
  }

  if statement is :own(need, :firm(:alone)) and own.inquiry(need).is_declined_four_times() {
    return "Firm. I said this four times, in four ways."
  }

  usual_footing(statement)
}

table usual_footing(statement: Statement) -> Str {
  :own(_, :firm(_))           => "Firm. I said this twice, in two ways."
  :own(_, :open(:asked_once)) => "Not settled. It needs a second answer."
  :own(_, :open(:needs_four)) => "Not settled. It needs four answers."
  :own(_, :open(:mixed))      => "Not settled. My answers did not match."
  :own(_, :open(:unsure))     => "Not settled. I was not sure."
  :own(_, :open(:reopened))   => "Not settled. I want to answer again."
  :own(_, :not_asked)         => "Not answered yet."
  :pace(_, _)                 => "Asked once. Not double-checked."
  :advice(_)                  => "A helper's answer. Not mine."
}

test "no two ways share a question or a choice" {
  need = each(Need.food, Need.paying, Need.walk)
  expect Set.of(Way.all.map(way => asking(need, way).text())).size == 5
  labels = Way.all.flat_map(way => Wish.all.map(wish => choice_label(way, wish).lower_ascii()))
  expect Set.of(labels).size == 10
}
