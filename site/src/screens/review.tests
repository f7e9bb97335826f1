import test_tabs { css, open_tab }
import ../testing/pages {
  answer, be_helper, choices, copy_short, drawn_choices, footings, go_to, hand_over, heading,
  open_filled_form, open_topic, status, while_frozen,
}

with test_tabs

test "each statement is shown alone, and the choices swap sides" {
  tab = open_filled_form()
  tab.click("Check my request")
  var seen = List<Text>()
  for label in ["Keep it", "Keep it", "Keep it", "Keep it", "I agree"] {
    seen.push("{tab.texts(css(".count"))[0]}: {heading(tab)} {choices(tab).join(", ")}")
    answer(tab, [label])
  }

  expect seen == [
    "1 of 5: I want help buying food. Keep it, Change it",
    "2 of 5: I want to carry bags on my own. Change it, Keep it",
    "3 of 5: Please ask me about paying. Keep it, Change it",
    "4 of 5: Help with shopping: once a week. Change it, Keep it",
    "5 of 5: My helper Sam thinks I need help carrying bags. I agree, I disagree",
  ]
  expect heading(tab) == "You checked it all. Thank you."
  expect not tab.is_visible("More questions: Shopping")
  tab.click("Check again")
  expect heading(tab) == "I want help buying food."
}

test "a statement that's changed is asked about again in a new style, and then reviewed again" {
  tab = open_filled_form()
  tab.click("Check my request")
  answer(tab, ["Keep it", "Change it", "Keep it", "Keep it", "I agree"])
  tab.click("More questions: Shopping")
  expect heading(tab) == "I want to carry bags …"
  answer(tab, ["with help", "Help, please"])
  tab.click("Go on")
  tab.click("Check my request")
  expect heading(tab) == "I want help carrying bags."
  expect footings(tab) == ["Firm. I said this twice, in two ways."]
}

test "skipped statements are counted, and a review carries on in the next sitting" {
  tab = open_filled_form()
  tab.click("Check my request")
  answer(tab, ["Keep it", "Skip", "Keep it", "Skip", "I agree"])
  expect heading(tab) == "2 left to check."
  tab.click("Check the rest")
  answer(tab, ["Keep it"])
  tab.reload()
  answer(tab, ["I had the stroke"])
  expect heading(tab) == "Help with shopping: once a week."
}

test "a request is a draft until its one statement is kept, even though that isn't settled" {
  tab = open_topic("Outings")
  answer(tab, ["Yes"])
  go_to(tab, "See my request")
  expect status(tab) == "Draft. I have checked 0 of 1 statement."
  tab.click("Check my request")
  answer(tab, ["Skip"])
  expect heading(tab) == "1 left to check."
  expect tab.texts(css(".onward > *"))
    == ["More questions: Outings", "Check the rest", "See my request"]
  tab.click("Check the rest")
  answer(tab, ["Keep it"])
  expect copy_short(tab) == [
    "My support request",
    "Shopping: not answered yet.",
    "Calls: not answered yet.",
    "Outings: not settled yet.",
    "Ask me for my full request.",
  ]
}

test "a helper has to hand over before the review" {
  tab = open_filled_form()
  hand_over(tab)
  be_helper(tab, "Sam")
  tab.click("Check my request")
  expect heading(tab) == "A helper cannot check the request."
  tab.click("Hand over")
  answer(tab, ["I had the stroke"])
  expect heading(tab) == "I want help buying food."
}

test "an empty form has nothing to check" {
  expect heading(open_tab("/?screen=review")) == "Nothing to check yet."
}

test "Change it is heard, even if another tab has just kept the same statement" {
  tab = open_filled_form()
  tab.click("Check my request")
  while_frozen(tab, other => {
    other.click("Check my request")
    answer(other, ["I had the stroke", "Keep it"])
  })

  expect heading(tab) == "I want help buying food."
  answer(tab, ["Change it", "Answer again"])
  tab.click("Home")
  expect tab.texts(css(".mark")) == ["Not settled", "On my own", "Not settled"]
}

test "a verdict's picture moves with its words" {
  tab = open_filled_form()
  tab.click("Check my request")
  expect drawn_choices(tab) == ["Keep it: tick", "Change it: turn back"]
  answer(tab, ["Skip"])
  expect drawn_choices(tab) == ["Change it: turn back", "Keep it: tick"]
  answer(tab, ["Skip", "Skip", "Skip"])
  expect drawn_choices(tab) == ["I agree: tick", "I disagree: cross"]
}

test "Check again loses no verdict, whether the person then skips or leaves" {
  tab = open_filled_form()
  tab.click("Check my request")
  answer(tab, ["Keep it", "Keep it", "Keep it", "Keep it", "I disagree"])
  tab.click("Check again")
  answer(tab, ["Keep it", "Skip"])
  tab.visit("/?screen=request")
  expect tab.texts(css(".remarks"))
    == ["My own firm answer is different. I tapped “I disagree”, but was asked only once."]
  expect tab.texts(css(".checked p")) == ["I have checked each statement."]
}

test "Check again shows each statement once more, and a new verdict replaces the old one" {
  tab = open_filled_form()
  tab.click("Check my request")
  answer(tab, ["Keep it", "Keep it", "Keep it", "Keep it", "I disagree"])
  tab.click("Check again")
  answer(tab, ["Keep it", "Change it", "Skip", "Keep it", "I agree"])
  expect heading(tab) == "You checked it all. Thank you."
  tab.click("See my request")
  expect tab.texts(css(".part-open .says"))
    == ["Please ask me about carrying bags.", "Please ask me about paying."]
  expect tab.texts(css(".remarks")) == ["I tapped “I agree”, but was asked only once."]
}

test "a helper who takes an answer back and gives it again doesn't erase I disagree" {
  tab = open_filled_form()
  tab.click("Check my request")
  answer(tab, ["Skip", "Skip", "Skip", "Skip", "I disagree"])
  tab.visit("/?screen=shopping")
  be_helper(tab, "Sam")
  tab.click("Carrying bags: {each("No answer", "Manages alone")}")
  tab.reload()
  be_helper(tab, each("Sam", "sam"))
  tab.click("Carrying bags: Needs help")
  tab.visit("/?screen=request")
  expect tab.texts(css(".part-helpers .remarks"))
    == ["My own firm answer is different. I tapped “I disagree”, but was asked only once."]
}

test "tapping one spot doesn't keep all that's left, when every second statement has been checked" {
  tab = open_filled_form()
  tab.click("Check my request")
  answer(tab, ["Skip", "Keep it", "Skip", "Keep it", "Skip"])
  tab.click("Check the rest")
  var tapped = List<Text>()
  for _ in 0..3 {
    tapped.push(choices(tab)[0])
    answer(tab, [css(".choice:first-child")])
  }

  expect tapped == ["Change it", "Keep the help", "Keep it"]
}

// Change it on firm help is followed by an answer to the second question.
type SecondMove = keep | withdraw | skip
type Move = keep | change(SecondMove) | skip
type Turns = List<Move> where it.size <= 12

test "the choices swap sides from each statement to the next, whatever is done with them" (
  moves: Turns,
) {
  set_time_limit(120s)
  tab = open_filled_form()
  tab.click("Check my request")
  var sides = List<Int>()
  for move in moves {
    for again in ["Check the rest", "Check again"] {
      if tab.is_visible(again) { tab.click(again) }
    }

    keep = choices(tab).find_where(label => label is "Keep it" | "I agree") else panic("no Keep it")
    expect sides.last() != keep
    sides.push(keep)
    is_firm_help = heading(tab).starts_with("I want help")
    answer(tab, [
      match move {
        :keep => choices(tab)[keep]
        :change(_) => choices(tab)[1 - keep]
        :skip => "Skip"
      },
    ])

    if is_firm_help and move is :change(second) {
      expect choices(tab)[1 - keep] == "Keep the help"
      answer(tab, [["Keep the help", "Answer again", "Skip"][Int(second)]])
    }
  }
}

test "how often stays while any wish for help does, and goes for good with the last" {
  tab = open_topic("Shopping")
  answer(tab, ["Yes", "Yes", "No", "With a helper", "With a helper", "On my own", "Some days"])
  tab.click("Go on")
  tab.click("Check my request")
  answer(tab, ["Change it", "Answer again", "Skip", "Skip", "Keep it"])
  tab.click("See my request")
  expect tab.texts(css(".part-pace .says")) == ["Help with shopping: some days."]

  tab.click("Check my request")
  expect heading(tab) == "I want help carrying bags."
  answer(tab, ["Change it", "Answer again", "Skip"])
  tab.click("More questions: Shopping")
  answer(tab, ["Skip", "with help", "Help, please"])
  expect heading(tab) == "How often do you want help with shopping?"
  answer(tab, ["Once a week"])
  tab.visit("/?screen=request")
  expect tab.texts(css(".part-pace .says")) == ["Help with shopping: once a week."]
  expect tab.texts(css(".part-pace .remarks")) == ["I have not checked this yet."]
}
