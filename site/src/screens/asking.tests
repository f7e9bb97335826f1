// The practice, as the person meets it.
import test_tabs { css, open_tab, wait }
import ../testing/pages {
  answer, be_helper, choices, cue_line, drawn_choices, erase_everything, footings, hand_over,
  heading, no_miss, open_topic,
}

with test_tabs

test "the practice asks the same four questions, whatever is answered" {
  replies: List<Text> =
    each(no_miss, ["No", "Yes", "Money", "Phone"], ["Skip", "Not sure", "Skip", "Not sure"])
  tab = open_topic("Calls", practice: [])
  expect drawn_choices(tab) == ["Yes: tick", "No: cross"]
  var seen = List<Text>()
  for label in replies {
    expect tab.is_disabled("Next")
    layout = if tab.is_visible(css(".choices.down")) { "stacked" } else { "side by side" }
    seen.push("{cue_line(tab)} {heading(tab)} {choices(tab).join(", ")}, {layout}")
    answer(tab, [label])
  }

  expect seen == [
    "Practice. 1 of 4. Is this a bus? Yes, No, side by side",
    "Practice. 2 of 4. Is this food? Yes, No, side by side",
    "Practice. 3 of 4. Which can you eat? Money, Food, stacked",
    "Practice. 4 of 4. Which can you ride? Bus, Phone, stacked",
  ]
  expect cue_line(tab) == "Take your time." and heading(tab).contains("the doctor")
}

test "two tabs share one practice, and a pick doesn't carry over between its questions" {
  (one, other) = (open_topic("Calls", practice: []), open_topic("Outings", practice: []))
  other.click("No")
  answer(one, ["Yes"])
  expect cue_line(other) == "Practice. 2 of 4." and other.is_disabled("Next")
  answer(other, ["No", "Food"])
  answer(one, ["Bus"])
  expect heading(one) == "Do you want help calling the doctor?"
  expect heading(other) == "Do you want help taking the bus?"
}

test "a practice that runs out in a sitting is taken again, and then the question comes back" {
  tab = open_topic("Calls")
  wait(11h + 50m)
  answer(tab, ["I had the stroke", "Yes"])
  wait(10m + 2s)
  expect cue_line(tab) == "Practice. 1 of 4."
  answer(tab, no_miss)
  expect heading(tab) == "Do you want help calling family?"
}

test "how often, the summary and the review need no practice" {
  tab = open_topic("Calls")
  answer(tab, ["Yes", "No", "No", "On my own", "With a helper", "On my own"])
  wait(13h)
  answer(tab, ["I had the stroke", "Every day"])
  expect heading(tab) == "Calls. Thank you."
  tab.click("Ask again about how often")
  answer(tab, ["Some days"])
  tab.click("Go on")
  tab.click("Check my request")
  answer(tab, ["Keep it", "Keep it", "Keep it", "Keep it"])
  expect heading(tab) == "You checked it all. Thank you."
}

test "a practice isn't a statement, and erasing the form erases it" {
  tab = open_topic("Calls")
  expect heading(open_tab("/?screen=review")) == "Nothing to check yet."
  tab.click("Home")
  erase_everything(tab)
  expect cue_line(open_topic("Calls", practice: [])) == "Practice. 1 of 4."
}

test "new needs begin in the guided style only while the latest practice missed a yes or a no" {
  practices: List<(List<Text>, Text)> = [
    (["No", "No", "Food", "Bus"], "I want to call the doctor …"),
    (["Yes", "Skip", "Food", "Bus"], "I want to call the doctor …"),
    (["Yes", "No", "Money", "Not sure"], "Do you want help calling the doctor?"),
  ]

  (replies, question) = practices[each(0..3)]
  tab = open_topic("Calls", practice: replies)
  expect heading(tab) == question
  wait(13h)
  expect heading(open_topic("Calls")) == "Do you want help calling the doctor?"
}

test "a shaky reply stays shaky after a practice with no miss" {
  tab = open_topic("Calls", practice: ["Yes", "No", "Money", "Bus"])
  answer(tab, ["No"])
  wait(13h)
  later = open_topic("Calls")
  answer(later, ["Skip", "Skip", "On my own"])
  expect (cue_line(later), heading(later))
    == ("Once more, to be sure.", "I want to call the doctor …")
  answer(later, ["by myself", "Fine alone"])
  expect footings(later)[0] == "Firm. I said this four times, in four ways."
}

test "helpers are told about the practice and the four answers, and asked not to prompt" {
  tab = open_tab("/")
  tab.click("For family and helpers")
  for words in [
    "A practice comes first.",
    "takes four answers.",
    "Please don't prompt.",
    "It doesn't test anyone's right to decide.",
  ] {
    expect tab.has_text(css("details"), words)
  }
}
