// Help that took two answers doesn't go on one.
import test_tabs { BrowserTab, css }
import ../helpers { answer, copy_short, go_to, heading, open_topic, press_again, want }
import ../needs { Topic }

with test_tabs

// Leaves the review open at the first of three wishes for help, which are followed by How often.
fn review_three_wishes() -> BrowserTab {
  tab = open_topic("Shopping")
  want(tab, [:food, :bags, :paying])
  answer(tab, ["Every day"])
  go_to(tab, "Check my request")
  tab
}

fn status(tab: BrowserTab) -> Text { tab.texts(css(".checked p")).join("|") }

// Taps one choice and Next until the review ends, and returns what was tapped.
fn tap_throughout(tab: BrowserTab, position: Str) -> List<Text> {
  var tapped = List<Text>()
  while tab.is_visible("Skip") {
    tapped += tab.texts(css(position))
    answer(tab, [css(position)])
  }

  tapped
}

test "tapping the left choice throughout the review keeps all the help" {
  tab = review_three_wishes()
  tapped = tap_throughout(tab, ".choice:first-child")
  expect copy_short(tab)[..2]
    == ["My support request (draft)", "Shopping: help buying food, carrying bags and paying."]
  expect status(tab) == "Draft. I have checked 2 of 3 statements."
  expect tapped == ["Keep it", "Change it", "Keep the help", "Keep it", "Change it"]
}

test "tapping the right choice throughout the review keeps all the help" {
  tab = review_three_wishes()
  tapped = tap_throughout(tab, ".choice:last-child")
  expect copy_short(tab)[1] == "Shopping: help buying food, carrying bags and paying (every day)."
  expect status(tab) == "Draft. I have checked 2 of 4 statements."
  expect tapped
    == ["Change it", "Keep the help", "Keep it", "Change it", "Keep the help", "Keep it"]
}

test "a slow second tap on Next, which lands on Ask again, leaves the help and How often" {
  set_time_limit(120s)
  tab = open_topic("Shopping")
  tab.resize(844, 390)
  want(tab, [:bags])
  tab.click("Every day")
  tab.point_at("Next", tab.bounding_box("Next").width / 2.0, 4.0)
  press_again(tab)
  expect heading(tab) == "Shopping. Thank you."
  press_again(tab)
  asked = heading(tab)
  expect copy_short(tab)[1] == "Shopping: help carrying bags (every day)."
  expect asked == "Help carrying bags. What now?"
}

type Move = tap | skip | leave
type Moves = List<Move> where it.size <= 12

test "one position in the review withdraws no help, whatever comes in between" (
  topic: Topic,
  wants_help: [Bool; 3],
  is_left: Bool,
  moves: Moves,
) {
  set_time_limit(120s)
  wanted = topic.needs().filter(need => wants_help[Int(need) % 3])
  tab = open_topic(topic.label)
  want(tab, wanted)
  go_to(tab, "Check my request")
  position = if is_left { ".choice:first-child" } else { ".choice:last-child" }
  for move in moves {
    for again in ["Check the rest", "Check again"] {
      if tab.is_visible(again) { tab.click(again) }
    }

    match move {
      :tap => answer(tab, [css(position)])
      :skip => tab.click("Skip")
      :leave => go_to(tab, "Check my request")
    }
  }

  _ = tap_throughout(tab, position)
  go_to(tab, "See my request")
  expect tab.texts(css(".part-help .says")) == wanted.map(need => "I want help {need.doing}.")
}
