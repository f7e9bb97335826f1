// Help that took two answers doesn't go on one.
import test_tabs { BrowserTab, css, wait }
import ../testing/pages {
  answer, copy_short, cue_line, drawn_choices, go_to, heading, open_topic, press_again, status,
  stored_form, want, while_frozen,
}
import ../needs { Topic }

with test_tabs

// Leaves the review open at the first of three wishes for help, which are followed by How often.
fn review_three_wishes() -> BrowserTab {
  tab = open_topic("Shopping")
  want(tab, [:food, :bags, :paying])
  answer(tab, ["Every day"])
  go_to(tab, "Check my request")
  tab
}

// Taps one choice and Next until the review ends, and returns what was tapped.
fn tap_throughout(tab: BrowserTab, position: Str) -> List<Text> {
  var tapped = List<Text>()
  while tab.is_visible("Skip") {
    tapped += tab.texts(css(position))
    answer(tab, [css(position)])
  }

  tapped
}

test "tapping the left choice throughout the review keeps all the help" {
  tab = review_three_wishes()
  tapped = tap_throughout(tab, ".choice:first-child")
  expect copy_short(tab)[..2]
    == ["My support request (draft)", "Shopping: help buying food, carrying bags and paying."]
  expect status(tab) == "Draft. I have checked 2 of 3 statements."
  expect tapped == ["Keep it", "Change it", "Keep the help", "Keep it", "Change it"]
}

test "tapping the right choice throughout the review keeps all the help" {
  tab = review_three_wishes()
  tapped = tap_throughout(tab, ".choice:last-child")
  expect copy_short(tab)[1] == "Shopping: help buying food, carrying bags and paying (every day)."
  expect status(tab) == "Draft. I have checked 2 of 4 statements."
  expect tapped
    == ["Change it", "Keep the help", "Keep it", "Change it", "Keep the help", "Keep it"]
}

test "Change it on firm help asks a second question, with Keep the help where Change it was" {
  tab = review_three_wishes()
  answer(tab, ["Change it"])
  expect heading(tab) == "Help buying food. What now?"
  expect drawn_choices(tab) == ["Answer again: turn back", "Keep the help: with a helper"]
  answer(tab, ["Skip", "Change it"])
  expect heading(tab) == "Help carrying bags. What now?"
  expect drawn_choices(tab) == ["Keep the help: with a helper", "Answer again: turn back"]
  expect tab.is_visible(css(".choices.across"))
  expect tab.texts(css(".moves button")) == ["Skip", "Next"]
  expect tab.count(css("main [aria-pressed=true]")) == 0 and tab.is_disabled("Next")
}

test "in the review, Answer again reopens the need, and counts as checking it" {
  tab = review_three_wishes()
  answer(tab, ["Keep it", "Change it", "Answer again", "Keep it", "Keep it"])
  expect copy_short(tab)[1]
    == "Shopping: help buying food and paying (every day). Not settled: carrying bags."
  expect tab.texts(css(".part-open .footing")) == ["Not settled. I want to answer again."]
  expect status(tab) == "I have checked each statement."
}

// The ways to leave the second question that keep the help. Having picked Answer again isn't
// enough.
type WayOut = keep | skip | home | reload

fn back_out(tab: BrowserTab, way: WayOut) {
  tab.click("Answer again")
  match way {
    :keep => answer(tab, ["Keep the help"])
    :skip => tab.click("Skip")
    :home => tab.click("Home")
    :reload => {
      tab.reload()
      answer(tab, ["I had the stroke"])
    }
  }
}

test "in the review, backing out changes nothing, whether or not the statement was checked" {
  tab = review_three_wishes()
  is_checked = each(false, true)
  if is_checked {
    answer(tab, List.filled(4, Text("Keep it")))
    tab.click("Check again")
  }

  earlier = stored_form(tab)
  answer(tab, ["Change it"])
  way = WayOut.all[each(0..4)]
  back_out(tab, way)
  expect stored_form(tab) == earlier
  if way is :keep | :skip { expect heading(tab) == "I want help carrying bags." }
  go_to(tab, "Check my request")
  expect heading(tab)
    == if is_checked { "You checked it all. Thank you." } else { "I want help buying food." }
}

test "a second question isn't carried over to the next statement, when another tab answers it" {
  tab = review_three_wishes()
  answer(tab, ["Change it"])
  tab.click("Answer again")
  other = open_topic("Check my request", practice: [])
  answer(other, ["Keep it"])
  expect heading(tab) == "I want help carrying bags." and tab.is_disabled("Next")
}

// Leaves Shopping's summary open, with help only for bags, every day, and all of it checked.
fn checked_summary() -> BrowserTab {
  tab = open_topic("Shopping")
  answer(tab, ["No", "Yes", "No", "With a helper", "On my own", "On my own", "Every day"])
  go_to(tab, "Check my request")
  answer(tab, List.filled(4, Text("Keep it")))
  go_to(tab, "Shopping")
  tab
}

fn full_copy(tab: BrowserTab) -> Text {
  go_to(tab, "See my request")
  tab.set_clipboard("")
  tab.click("Copy")
  tab.copied() else panic("nothing was copied")
}

test "Ask again beside firm help asks the second question, and backing out changes nothing" {
  tab = checked_summary()
  earlier = (full_copy(tab), stored_form(tab))
  expect earlier.0.contains("I want help carrying bags.")
  go_to(tab, "Shopping")
  tab.click("Ask again about carrying bags")
  expect heading(tab) == "Help carrying bags. What now?"
  expect drawn_choices(tab) == ["Answer again: turn back", "Keep the help: with a helper"]
  expect tab.count(css("main [aria-pressed=true]")) == 0 and tab.is_disabled("Next")
  way = WayOut.all[each(0..4)]
  back_out(tab, way)
  if way == :home { tab.click("Shopping") }
  expect heading(tab) == "Shopping. Thank you."
  expect (full_copy(tab), stored_form(tab)) == earlier
}

test "after Ask again, Answer again reopens the need, and How often goes with it" {
  tab = checked_summary()
  tab.click("Ask again about carrying bags")
  answer(tab, ["Answer again"])
  expect heading(tab) == "I want to carry bags …"
  go_to(tab, "See my request")
  expect tab.texts(css("h2"))
    == ["What I want to do on my own", "Not settled", "Notes from the form"]
  expect status(tab) == "Draft. I have checked 2 of 3 statements."
}

test "Ask again acts at once beside on my own, and beside How often" {
  (about, question) = each(
    ("buying food", "I want to buy food …"),
    ("how often", "How often do you want help with shopping?"),
  )

  tab = checked_summary()
  tab.click("Ask again about {about}")
  expect heading(tab) == question
}

test "Change it acts at once on an answer that turns help down" {
  tab = checked_summary()
  go_to(tab, "Check my request")
  tab.click("Check again")
  answer(tab, ["Skip", "Skip"])
  expect heading(tab) == "I want to pay on my own."
  answer(tab, ["Change it"])
  expect heading(tab) == "Help with shopping: every day."
  go_to(tab, "See my request")
  expect tab.texts(css(".part-open .says")) == ["Please ask me about paying."]
}

test "the second question needs no practice, though answering again does" {
  tab = checked_summary()
  wait(13h)
  answer(tab, ["I had the stroke"])
  if each(true, false) {
    tab.click("Ask again about carrying bags")
  } else {
    go_to(tab, "Check my request")
    tab.click("Check again")
    answer(tab, ["Skip", "Change it"])
  }

  answer(tab, ["Answer again"])
  go_to(tab, "Shopping")
  expect cue_line(tab) == "Practice. 1 of 4."
}

test "the second question isn't left for whoever begins the next sitting" {
  tab = checked_summary()
  tab.click("Ask again about carrying bags")
  tab.click("Answer again")
  wait(31m)
  answer(tab, ["I had the stroke"])
  expect heading(tab) == "Shopping. Thank you."
}

test "the second question goes when another tab withdraws the help, and doesn't come back" {
  tab = checked_summary()
  other = open_topic("Shopping", practice: [])
  for it in [tab, other] { it.click("Ask again about carrying bags") }
  answer(other, ["Answer again"])
  expect heading(tab) == "I want to carry bags …"
  answer(other, ["with help", "Help, please", "Every day"])
  expect heading(tab) == "Shopping. Thank you."
}

test "the second question stays when another tab makes some other question due" {
  tab = checked_summary()
  tab.click("Ask again about carrying bags")
  open_topic("Shopping", practice: []).click("Ask again about paying")
  expect heading(tab) == "Help carrying bags. What now?"
  answer(tab, ["Keep the help"])
  expect heading(tab) == "I want to pay …"
}

test "one tap beside an old answer doesn't withdraw help that another tab has since made firm" {
  tab = checked_summary()
  is_reviewing = each(false, true)
  if is_reviewing {
    go_to(tab, "Check my request")
    tab.click("Check again")
  }

  while_frozen(tab, other => {
    other.click("Shopping")
    answer(other, ["I had the stroke"])
    other.click("Ask again about buying food")
    answer(other, ["with help", "Help, please"])
  })

  expect tab.is_visible("I want to buy food on my own.")
  if is_reviewing { answer(tab, ["Change it"]) } else { tab.click("Ask again about buying food") }
  expect copy_short(tab)[1] == "Shopping: help buying food and carrying bags (every day)."
}

test "a slow second tap on Next, which lands on Ask again, leaves the help and How often" {
  set_time_limit(120s)
  tab = open_topic("Shopping")
  tab.resize(844, 390)
  want(tab, [:bags])
  tab.click("Every day")
  tab.point_at("Next", tab.bounding_box("Next").width / 2.0, 4.0)
  press_again(tab)
  expect heading(tab) == "Shopping. Thank you."
  press_again(tab)
  asked = heading(tab)
  expect copy_short(tab)[1] == "Shopping: help carrying bags (every day)."
  expect asked == "Help carrying bags. What now?"
}

type Move = tap | skip | leave
type Turns = List<Move> where it.size <= 12

test "one position in the review withdraws no help, whatever comes in between" (
  topic: Topic,
  wants_help: [Bool; 3],
  is_left: Bool,
  moves: Turns,
) {
  set_time_limit(120s)
  wanted = topic.needs().filter(need => wants_help[Int(need) % 3])
  tab = open_topic(topic.label)
  want(tab, wanted)
  go_to(tab, "Check my request")
  position = if is_left { ".choice:first-child" } else { ".choice:last-child" }
  for move in moves {
    for again in ["Check the rest", "Check again"] {
      if tab.is_visible(again) { tab.click(again) }
    }

    match move {
      :tap => answer(tab, [css(position)])
      :skip => tab.click("Skip")
      :leave => go_to(tab, "Check my request")
    }
  }

  _ = tap_throughout(tab, position)
  go_to(tab, "See my request")
  expect tab.texts(css(".part-help .says")) == wanted.map(need => "I want help {need.doing}.")
}
