// The proofs start from the steps that the form is handed, and end at its statements. This compares
// the whole page, from taps to the request, with a plain model that's written from README.md.
import test_tabs { BrowserTab, css, in_row, wait }
import ./testing/pages { answer, be_helper, choices, hand_over, heading, no_miss, open_topic }
import ./needs { Pace }

with test_tabs

type Meaning = help | alone | not_sure
type Helper = sam | unnamed

// With only two needs, random actions often come back to the same one.
type Which = first | last

type Action =
  | say(Which, Meaning)
  | say_twice(Which, Meaning, Meaning)
  | change_it(Which)
  | say_how_often(Pace)
  | advise(Helper, Which, Wish?)
  | practice_again(has_miss: Bool)

type Actions = List<Action> where it.size <= 8

// `said` has every reply, and `shaky` says which of them were. `rounds` has those since the need
// was last reopened.
data ModelNeed {
  said: List<Meaning> = [],
  shaky: List<Bool> = [],
  rounds: List<List<Meaning>> = [],
}

fn ModelNeed.ends_shaky(self) -> Bool { @shaky.reversed()[..2].has(true) }

fn ModelNeed.is_waiting(self) -> Bool { @rounds.last() is some([:help | :alone]) }

fn ModelNeed.part(self) -> Str {
  // Two out of three aren't enough.
  if @rounds is [[earlier, :not_sure], [later, _]] and earlier != later { return "open" }

  // A second round follows on my own twice only if that was shaky, and then all four have to agree.
  if @rounds is [[:alone, :alone], later] {
    return if later is [:alone, :alone] { "alone" } else { "open" }
  }

  match @rounds.last() {
    some([:help, :help]) => "help"
    some([:alone, :alone]) if not @ends_shaky() => "alone"
    else => "open"
  }
}

fn ModelNeed.say(edit self, meaning: Meaning, is_shaky: Bool) {
  if @is_waiting() {
    @rounds[@rounds.size - 1].push(meaning)
  } else {
    // The questions are over, so this reply comes after Ask again.
    if @part() != "open" or @rounds.size == 2 { @rounds.clear() }
    @rounds.push([meaning])
  }

  @said.push(meaning)
  @shaky.push(is_shaky)
}

fn ModelNeed.footing(self) -> Str {
  said = @rounds.flat_map(round => round)
  if said is [:alone, :alone, :alone, :alone] {
    return "Firm. I said this four times, in four ways."
  }

  if @part() != "open" { return "Firm. I said this twice, in two ways." }
  if said is [] { return "Not settled. I want to answer again." }
  if said.has(:help) and said.has(:alone) { return "Not settled. My answers did not match." }
  if said is [:alone, :alone] | [:alone, :alone, :alone] {
    return "Not settled. It needs four answers."
  }

  if @is_waiting() {
    "Not settled. It needs a second answer."
  } else {
    "Not settled. I was not sure."
  }
}

fn ModelNeed.words(self, need: Need) -> Text {
  match @part() {
    "help" => "I want help {need.doing}."
    "alone" => "I want to {need.verb} on my own."
    else => "Please ask me about {need.doing}."
  }
}

fn meaning_of(label: Str) -> Meaning {
  match label {
    "Yes" | "With a helper" | "with help" | "Help, please" | "Me and a helper" => :help
    "No" | "On my own" | "by myself" | "Fine alone" | "Just me" => :alone
    "Not sure" => :not_sure
    else => panic("no choice says {label}")
  }
}

fn is_about(tab: BrowserTab, need: Need) -> Bool {
  words = heading(tab).lower_ascii()
  not words.contains("helper") and (words.contains(need.doing) or words.contains(need.verb))
}

// Skips ahead to a need, and returns false if the screens run out first.
fn skip_to(tab: BrowserTab, need: Need) -> Bool {
  while tab.is_visible("Skip") {
    if is_about(tab, need) { return true }
    tab.click("Skip")
  }

  false
}

fn tap(tab: BrowserTab, need: Need, meaning: Meaning, is_firm_help: Bool) {
  if not skip_to(tab, need) { tab.click("Ask again about {need.doing}") }
  if is_firm_help { answer(tab, ["Answer again"]) }
  expect is_about(tab, need)
  answer(tab, [choices(tab).first_where(label => meaning_of(label) == meaning) else "Not sure"])
}

data Model {
  needs: Map<Need, ModelNeed> = Map(),
  advice: Map<(Helper, Need), Wish> = Map(),
  how_often: Pace? = none,
  has_miss: Bool,
}

fn Model.wants_help(self) -> Bool { @needs.any((_, it) => it.part() == "help") }

// Takes an action on the page and in the model. Each one is a new sitting.
fn act(tab: BrowserTab, edit model: Model, topic: Topic, action: Action) {
  hand_over(tab)
  match action {
    :say(which, meaning) => say_each(tab, edit model, need_in(topic, which), [meaning])
    :say_twice(which, one, other) => say_each(tab, edit model, need_in(topic, which), [one, other])
    :change_it(which) => {
      need = need_in(topic, which)
      answer(tab, ["I had the stroke"])
      if not model.needs.has(need) { return }
      tab.click("Check my request")
      if skip_to(tab, need) {
        answer(tab, ["Change it"])
        if model.needs[need].part() == "help" { answer(tab, ["Answer again"]) }
      }

      model.needs[need].rounds.clear()
      if not model.wants_help() { model.how_often = none }
    }
    :say_how_often(pace) => say_how_often(tab, edit model, topic, pace)
    :advise(helper, which, wish) => {
      need = need_in(topic, which)
      be_helper(tab, if helper == :sam { "Sam" } else { "" })
      tab.click(topic.label)
      tab.click("{need.label}: {opinion(wish)}")
      _ = model.advice.swap_remove((helper, need))
      if wish is some(chosen) { model.advice[(helper, need)] = chosen }
    }
    :practice_again(has_miss) => {
      wait(13h)
      answer(tab, ["I had the stroke"])

      // Another topic always has a question that's due.
      tab.click(if topic == :calls { "Outings" } else { "Calls" })
      answer(tab, practice_replies(has_miss))
      model.has_miss = has_miss
    }
  }
}

fn practice_replies(has_miss: Bool) -> List<Text> {
  if has_miss { ["Yes", "Yes", "Food", "Bus"] } else { no_miss }
}

fn need_in(topic: Topic, which: Which) -> Need {
  topic.needs()[if which == :first { 0 } else { 2 }]
}

table opinion(wish: Wish?) -> Str {
  some(:help)  => "Needs help"
  some(:alone) => "Manages alone"
  none         => "No answer"
}

fn say_each(tab: BrowserTab, edit model: Model, need: Need, meanings: [Meaning]) {
  answer(tab, ["I had the stroke"])
  tab.click(need.topic.label)
  for meaning in meanings {
    tap(tab, need, meaning, model.needs.get(need)?.part() == "help")
    model.needs.get_or_insert(need, ModelNeed {}).say(meaning, model.has_miss)
    if not model.wants_help() { model.how_often = none }
  }

  // Skipping whatever is left must change nothing.
  while tab.is_visible("Skip") { tab.click("Skip") }
}

fn say_how_often(tab: BrowserTab, edit model: Model, topic: Topic, pace: Pace) {
  answer(tab, ["I had the stroke"])
  tab.click(topic.label)
  while tab.is_visible("Skip") and not heading(tab).starts_with("How often") { tab.click("Skip") }
  expect heading(tab).starts_with("How often") == (model.wants_help() and model.how_often is none)
  if not model.wants_help() { return }
  if model.how_often is not none { tab.click("Ask again about how often") }
  answer(tab, [pace.label])
  model.how_often = pace
}

fn how_often_words(topic: Topic, pace: Pace) -> Text {
  if pace == :unsure {
    "I am not sure how often I want help with {topic.name}."
  } else {
    "Help with {topic.name}: {pace.label.lower_ascii()}."
  }
}

// Each line of the request, after the name of its part, in any order.
fn Model.lines(self, topic: Topic) -> List<(Text, Text)> {
  own = @needs.map((need, it) => (Text(it.part()), it.words(need)))
  advice = @advice.map((key, wish) => {
    (helper, need) = key
    who = if helper == :sam { "My helper Sam" } else { "A helper" }
    what = if wish == :help { "need help {need.doing}" } else { "can {need.verb} on my own" }
    (Text("helpers"), "{who} thinks I {what}.")
  })

  var lines = own + advice
  if @how_often is some(pace) { lines.push(("pace", how_often_words(topic, pace))) }
  lines.sorted()
}

// What the short copy says of the topic that's being answered.
fn Model.short_words(self, topic: Topic) -> Text {
  if @needs.is_empty() { return "not answered yet" }
  wanted = topic.needs().filter(need => @needs.get(need)?.part() == "help")
  if wanted.is_empty() {
    is_declined = @needs.count((_, it) => it.part() == "alone") == 3
    return if is_declined { "no help wanted" } else { "not settled yet" }
  }

  var words = "help{in_a_row(wanted)}"
  if @how_often is some(pace) and pace != :unsure { words.add(" ({pace.label.lower_ascii()})") }
  unsettled = topic.needs().filter(need => @needs.get(need)?.part() is none | some("open"))
  if not unsettled.is_empty() { words.add(". Not settled:{in_a_row(unsettled)}") }
  words
}

fn in_a_row(needs: [Need]) -> Text {
  var words = ""
  for i, need in needs {
    joint = if i == 0 { "" } else if i == needs.size - 1 { " and" } else { "," }
    words.add("{joint} {need.doing}")
  }

  words
}

fn expect_request(tab: BrowserTab, model: Model, topic: Topic) {
  tab.click("Home")
  if model.lines(topic).is_empty() {
    expect not tab.is_visible("See my request")
    return
  }

  tab.click("See my request")
  shown = ["help", "alone", "open", "pace", "helpers"].flat_map(part => {
    tab.texts(css(".part-{part} .says")).map(words => (Text(part), words))
  })

  expect shown.sorted() == model.lines(topic)

  tab.click("Copy short")
  draft = if tab.texts(css(".checked p"))[0].starts_with("Draft.") { " (draft)" } else { "" }
  topics = Topic.all.map(it => {
    "{it.label}: {if it == topic { model.short_words(topic) } else { "not answered yet" }}.\n"
  })

  expect tab.copied() == "My support request{draft}\n{topics.join("")}Ask me for my full request."

  tab.click("Copy")
  copied = (tab.copied() else "").lines().filter(line => line.ends_with(")"))
  expect copied.map(line => Text(line.cut_text(" (").0)) == shown.map(line => "- {line.1}")

  for need, it in model.needs {
    details = "- {it.words(need)} ({it.footing()}"
    line = copied.first_where(line => line.starts_with(details)) else panic("no line has {details}")
    expect line.starts_with("{details} Some practice questions were missed.")
      == (it.part() != "open" and it.ends_shaky())
  }

  tab.click("Show each reply")
  for need, it in model.needs {
    taps = tab.texts(in_row(it.words(need), css(".replies b")))
    expect taps.map(words => meaning_of(words.cut_text(" (").0)) == it.said
  }
}

fn compare(topic: Topic, actions: [Action], has_miss: Bool = false) {
  tab = open_topic(topic.label, practice: practice_replies(has_miss))
  var model = Model { has_miss }
  for action in actions {
    act(tab, edit model, topic, action)
    expect_request(tab, model, topic)
  }
}

test "the page's request agrees with a plain model" (
  topic: Topic,
  has_miss: Bool,
  actions: Actions,
) {
  set_time_limit(120s)
  compare(topic, actions, has_miss: has_miss)
}

// Random actions seldom get as far as the later styles.
test "in every kind of question, each tap is recorded as what it says, and Skip as nothing" {
  set_time_limit(120s)
  (one, other) = (Meaning.all[each(0..3)], Meaning.all[each(0..3)])
  var actions = List<Action>()
  for _ in 0..3 {
    actions.extend([:say(:first, one), :say(:first, other), :change_it(:first), :say(:last, one)])
  }

  compare(:outings, actions)
}

// Nor do they often get as far as a second wish for help.
test "how often lasts just as long as some wish for help does" {
  set_time_limit(120s)
  withdraw = each(Action.change_it(:first), Action.say(:first, :help))
  wish_again = Action.say_twice(each(Which.first, Which.last), :help, :help)
  var actions: List<Action> = [:say_twice(:first, :help, :help), :say_how_often(:daily)]
  actions.extend(if each(true, false) { [withdraw, wish_again] } else { [wish_again, withdraw] })
  compare(:shopping, actions + [Action.say_how_often(:weekly)])
}

// Nor as far as the round that follows a shaky one.
test "a shaky on my own takes four answers, whatever the next practice shows" {
  set_time_limit(120s)
  var actions: List<Action> = [
    :say_twice(:first, :alone, :alone), :practice_again(each(false, true)),
  ]
  for _ in 0..2 { actions.push(:say(:first, Meaning.all[each(0..3)])) }
  compare(:calls, actions, has_miss: true)
}

// Random actions never answer a topic's middle need, which its line in the short copy depends on.
test "the short copy follows all three needs of a topic" {
  set_time_limit(120s)
  tab = open_topic("Outings")
  var model = Model { has_miss: false }
  for need in Topic.outings.needs() {
    meanings: List<Meaning> = each([:help, :help], [:alone, :alone], [:alone, :help])
    hand_over(tab)
    say_each(tab, edit model, need, meanings)
  }

  expect_request(tab, model, :outings)
}
