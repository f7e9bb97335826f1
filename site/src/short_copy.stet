// The request in five lines, for a text message.
import ./form { Form }
import ./needs { Need, Pace, Topic }
import ./request { review_status, statements_in, title }

pub fn as_text(form: Form, name: Str) -> Text uses nothing {
  // It says "(draft)" just when the request does, and has no other words than these.
  spec mark = if review_status(form).starts_with("Draft.") { " (draft)" } else { "" }
  claim result
    == "{title(name)}{mark}\n"
      + "Shopping: {summary(form, :shopping)}.\n"
      + "Calls: {summary(form, :calls)}.\n"
      + "Outings: {summary(form, :outings)}.\n"
      + "Ask me for my full request."

  draft = if form.is_draft() { " (draft)" } else { "" }
  topics = Topic.all.map(topic => "{topic.label}: {summary(form, topic)}.\n")
  prove draft == mark
  prove topics[0] == "Shopping: {summary(form, :shopping)}.\n"
  prove topics[1] == "Calls: {summary(form, :calls)}.\n"
  prove topics[2] == "Outings: {summary(form, :outings)}.\n"
  prove topics.join("") == topics[0] + topics[1] + topics[2]
  "{title(name)}{draft}\n{topics.join("")}Ask me for my full request."
}

fn summary(form: Form, topic: Topic) -> Text {
  // It asks for help with just the topic's needs that are under "Help I want".
  spec listed = topic.needs().filter(need => form.own.standing(need) == :firm(:help))
  claim if statements_in(form, :help) returns help {
    every need: Need {
      listed.has(need) == (need.topic == topic and help.has(:own(need, :firm(:help))))
    }
  }

  claim result.starts_with("help ") == not listed.is_empty()

  // After the help, it names just those that aren't firm.
  spec not_firm = topic.needs().filter(need => form.own.standing(need) is :not_asked | :open(_))
  claim if not listed.is_empty() {
    result
      == "help {listing(listed)}{how_often(form.own.pace(topic))}"
        + if not_firm.is_empty() { "" } else { ". Not settled: {listing(not_firm)}" }
  }

  // A need that's left out beside some help reads as turned down, so it has to have been.
  claim if result.starts_with("help ") {
    every need in topic.needs() {
      result.contains(need.doing) or form.own.standing(need) == :firm(:alone)
    }
  }

  // It turns a topic down just if every need in it has been firmly turned down.
  claim (result == "no help wanted")
    == every need in topic.needs() { form.own.standing(need) == :firm(:alone) }

  // Someone whose latest two replies conflict is never said to want no help.
  claim every need in topic.needs() {
    if form.own.inquiry(need).rounds.last() is some(round) and round.has_conflict() {
      result.starts_with("help ") or result == "not settled yet"
    }
  }

  // Only the person's own replies count as an answer.
  claim (result == "not answered yet")
    == every need in topic.needs() { form.own.inquiry(need).rounds.is_empty() }

  needs = topic.needs()
  wanted = needs.filter(need => form.own.standing(need) == :firm(:help))
  if not wanted.is_empty() {
    asked_for = "help {listing(wanted)}{how_often(form.own.pace(topic))}"
    unsettled = needs.filter(need => form.own.standing(need) is not :firm(_))
    if unsettled.is_empty() { return asked_for }
    return "{asked_for}. Not settled: {listing(unsettled)}"
  }

  if needs.all(need => form.own.standing(need) == :not_asked) { return "not answered yet" }

  // This turns down all three needs, so each has to be firm. An open or a skipped one isn't a no.
  if needs.all(need => form.own.standing(need) == :firm(:alone)) { return "no help wanted" }
  "not settled yet"
}

fn listing(needs: [Need]) -> Text {
  proved require 1 <= needs.size <= 3

  // Each need is named once, in order.
  spec names = needs.map(need => need.doing)
  claim result
    == if names.size == 1 {
      names[0]
    } else {
      "{names[..names.size - 1].join(", ")} and {names[names.size - 1]}"
    }

  claim every need in needs { result.contains(need.doing) }

  match needs {
    [a] => a.doing
    [a, b] => "{a.doing} and {b.doing}"
    [a, b, c] => "{a.doing}, {b.doing} and {c.doing}"
    else => panic("a topic lists one to three needs")
  }
}

fn how_often(pace: Pace?) -> Text {
  if pace is some(given) and given != :unsure { " ({given.label.lower_ascii()})" } else { "" }
}
