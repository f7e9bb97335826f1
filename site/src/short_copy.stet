// The request in five lines, for a text message.
import ./form { Form }
import ./needs { Need, Pace, Topic }
import ./request { title }

pub fn as_text(form: Form, name: Str) -> Text {
  draft = if form.unreviewed().is_empty() { "" } else { " (draft)" }
  topics = Topic.all.map(topic => "{topic.label}: {summary(form, topic)}.")
  (["{title(name)}{draft}"] + topics + ["Ask me for my full request."]).join("\n")
}

fn summary(form: Form, topic: Topic) -> Text {
  needs = topic.needs()
  wanted = needs.filter(need => form.own.standing(need) == :firm(:help))
  if not wanted.is_empty() {
    return "help {listing(wanted)}{how_often(form.own.pace(topic))}"
  }

  if needs.all(need => form.own.standing(need) == :not_asked) { return "not answered yet" }

  // This turns down all three needs, so each has to be firm. An open or a skipped one isn't a no.
  if needs.all(need => form.own.standing(need) == :firm(:alone)) { return "no help wanted" }
  "not settled yet"
}

fn listing(needs: [Need]) -> Text {
  match needs {
    [a] => a.doing
    [a, b] => "{a.doing} and {b.doing}"
    [a, b, c] => "{a.doing}, {b.doing} and {c.doing}"
    else => panic("a topic lists one to three needs")
  }
}

fn how_often(pace: Pace?) -> Text {
  if pace is some(given) and given != :unsure { " ({given.label.lower_ascii()})" } else { "" }
}
