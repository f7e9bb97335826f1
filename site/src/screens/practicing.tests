// The practice, from its questions to what it does to the request. A page test begins at 9:00 on
// Mar 1, 2027.
import test_tabs { BrowserTab, css, open_tab, wait }
import ../testing/pages {
  answer, be_helper, choices, cue_line, drawn_choices, erase_everything, footings, hand_over,
  heading, no_miss, notes, open_topic, remarks, statements,
}

with test_tabs

const twice = "Firm. I said this twice, in two ways."
const needs_four = "Not settled. It needs four answers."
const mixed = "Not settled. My answers did not match."
const unchecked = "I have not checked this yet."
const missed = "Some practice questions were missed."

// The request, in a tab of its own.
fn request() -> BrowserTab { open_tab("/?screen=request") }

fn note(day: Int, yes_or_no: Int, pictures: Int) -> Text {
  "Practice on Mar {day}, 2027: yes or no {yes_or_no} of 2, pictures {pictures} of 2."
}

test "the practice asks the same four questions, whatever is answered" {
  replies: List<Text> =
    each(no_miss, ["No", "Yes", "Money", "Phone"], ["Skip", "Not sure", "Skip", "Not sure"])
  tab = open_topic("Calls", practice: [])
  expect drawn_choices(tab) == ["Yes: tick", "No: cross"]
  var seen = List<Text>()
  for label in replies {
    expect tab.is_disabled("Next")
    layout = if tab.is_visible(css(".choices.down")) { "stacked" } else { "side by side" }
    seen.push("{cue_line(tab)} {heading(tab)} {choices(tab).join(", ")}, {layout}")
    answer(tab, [label])
  }

  expect seen == [
    "Practice. 1 of 4. Is this a bus? Yes, No, side by side",
    "Practice. 2 of 4. Is this food? Yes, No, side by side",
    "Practice. 3 of 4. Which can you eat? Money, Food, stacked",
    "Practice. 4 of 4. Which can you ride? Bus, Phone, stacked",
  ]
  expect cue_line(tab) == "Take your time." and heading(tab).contains("the doctor")
}

test "two tabs share one practice, and a pick doesn't carry over between its questions" {
  (one, other) = (open_topic("Calls", practice: []), open_topic("Outings", practice: []))
  other.click("No")
  answer(one, ["Yes"])
  expect cue_line(other) == "Practice. 2 of 4." and other.is_disabled("Next")
  answer(other, ["No", "Food"])
  answer(one, ["Bus"])
  expect heading(one) == "Do you want help calling the doctor?"
  expect heading(other) == "Do you want help taking the bus?"
}

test "a practice that runs out in a sitting is taken again, and then the question comes back" {
  tab = open_topic("Calls")
  wait(11h + 50m)
  answer(tab, ["I had the stroke", "Yes"])
  wait(10m + 2s)
  expect cue_line(tab) == "Practice. 1 of 4."
  answer(tab, no_miss)
  expect heading(tab) == "Do you want help calling family?"
}

test "how often, the summary and the review need no practice" {
  tab = open_topic("Calls")
  answer(tab, ["Yes", "No", "No", "On my own", "With a helper", "On my own"])
  wait(13h)
  answer(tab, ["I had the stroke", "Every day"])
  expect heading(tab) == "Calls. Thank you."
  tab.click("Ask again about how often")
  answer(tab, ["Some days"])
  tab.click("Go on")
  tab.click("Check my request")
  answer(tab, ["Keep it", "Keep it", "Keep it", "Keep it"])
  expect heading(tab) == "You checked it all. Thank you."
}

test "a practice isn't a statement, and erasing the form erases it" {
  tab = open_topic("Calls")
  expect heading(open_tab("/?screen=review")) == "Nothing to check yet."
  tab.click("Home")
  erase_everything(tab)
  expect cue_line(open_topic("Calls", practice: [])) == "Practice. 1 of 4."
}

test "new needs begin in the guided style only while the latest practice missed a yes or a no" {
  practices: List<(List<Text>, Text)> = [
    (["No", "No", "Food", "Bus"], "I want to call the doctor …"),
    (["Yes", "Skip", "Food", "Bus"], "I want to call the doctor …"),
    (["Yes", "No", "Money", "Not sure"], "Do you want help calling the doctor?"),
  ]

  (replies, question) = practices[each(0..3)]
  tab = open_topic("Calls", practice: replies)
  expect heading(tab) == question
  wait(13h)
  expect heading(open_topic("Calls")) == "Do you want help calling the doctor?"
}

test "a shaky reply stays shaky after a practice with no miss" {
  tab = open_topic("Calls", practice: ["Yes", "No", "Money", "Bus"])
  answer(tab, ["No"])
  wait(13h)
  later = open_topic("Calls")
  answer(later, ["Skip", "Skip", "On my own"])
  expect (cue_line(later), heading(later))
    == ("Once more, to be sure.", "I want to call the doctor …")
  answer(later, ["by myself", "Fine alone"])
  expect footings(later)[0] == "Firm. I said this four times, in four ways."
}

test "after a practice with no miss, six questions settle a topic" {
  tab = open_topic("Calls")
  expect heading(tab) == "Do you want help calling the doctor?"
  answer(tab, ["No", "No", "No", "On my own", "On my own", "On my own"])
  expect footings(tab) == [twice, twice, twice]
  sheet = request()
  expect remarks(sheet) == [unchecked, unchecked, unchecked]
  expect sheet.texts(css(".checked p")) == ["Draft. I have checked 0 of 3 statements."]
  expect notes(sheet).last() == "Practice on Mar 1, 2027: yes or no 2 of 2, pictures 2 of 2."

  tab.reload()
  tab.click("Home")
  tab.click("Shopping")
  answer(tab, ["I had the stroke"])
  expect heading(tab) == "Do you want help buying food?"
}

test "after a miss, help takes two answers, and turning it down takes four" {
  tab = open_topic("Calls", practice: ["Yes", "Yes", "Food", "Bus"])
  expect heading(tab) == "I want to call the doctor …"
  answer(tab, ["by myself", "with help", "with help", "Help, please", "Fine alone", "Help, please"])
  sheet = request()
  expect statements(sheet)[2] == "Please ask me about calling the doctor."
  expect footings(sheet) == [twice, twice, needs_four]
  expect remarks(sheet)[2] == unchecked

  expect heading(tab) == "Who should call the doctor?"
  answer(tab, ["Just me", "On my own"])
  expect heading(tab) == "How often do you want help with calls?"
  expect statements(sheet)[2] == "I want to call the doctor on my own."
  expect footings(sheet) == [twice, twice, "Firm. I said this four times, in four ways."]
  expect remarks(sheet) == List.filled(3, "{missed} {unchecked}")
  expect notes(sheet).last() == note(1, 1, 2)

  sheet.click("Copy")
  copied = sheet.copied() else ""
  expect copied.contains(
    "on my own. (Firm. I said this four times, in four ways. {missed} {unchecked})"
  )
  expect copied.ends_with("\n- {note(1, 1, 2)}")
  sheet.set_printing(true)
  expect sheet.is_visible(note(1, 1, 2)) and remarks(sheet)[2] == "{missed} {unchecked}"
}

// Leaves the summary of Shopping showing, after eleven answers that settle nothing.
fn shop_unsteadily() -> BrowserTab {
  tab = open_topic("Shopping", practice: ["Yes", "No", "Money", "Bus"])
  expect heading(tab) == "Do you want help buying food?"
  var left = Map<Text, List<Text>>()
  left["food"] = ["No", "On my own", "with help", "Help, please"]
  left["bags"] = ["Yes", "On my own", "by myself", "Fine alone"]
  left["pay"] = ["Not sure", "by myself", "Fine alone"]
  for _ in 0..11 {
    word =
      left.keys().first_where(it => heading(tab).lower_ascii().contains(it)) else panic("no need")
    answer(tab, [left[word].remove(0)])
  }

  tab
}

test "a shaky on my own that isn't said four times is left unsettled" {
  tab = shop_unsteadily()
  expect heading(tab) == "Shopping. Thank you."
  expect footings(tab) == [mixed, mixed, "Not settled. I was not sure."]
  expect request().texts(css("h2")) == ["Not settled", "Notes from the form"]
}

test "a later practice with no miss makes two new answers enough, and changes no earlier one" {
  earlier = footings(shop_unsteadily())
  wait(13h)
  tab = open_topic("Shopping", practice: [])
  expect footings(tab) == earlier
  tab.click("Ask again about paying")
  answer(tab, no_miss + ["Just me", "On my own"])
  expect footings(tab) == [mixed, mixed, twice]
  sheet = request()
  expect sheet.texts(css(".part-alone .remarks")) == [unchecked]
  expect notes(sheet).reversed()[..2] == [note(1, 2, 1), note(1, 2, 2)]
}

test "a practice carries on across sittings, isn't a helper's to answer, and lasts 12 hours" {
  tab = open_topic("Calls", practice: ["Yes", "Yes"])
  tab.reload()
  be_helper(tab, "Sam")
  expect heading(tab) == "Calls. What do you think?"
  hand_over(tab)
  answer(tab, ["I had the stroke"])
  wait(10m)
  tab.click("Calls")
  expect cue_line(tab) == "Practice. 3 of 4."
  answer(tab, ["Skip", "Not sure", "with help"])
  expect notes(request()).last() == note(1, 1, 0)

  wait(11h + 49m)
  expect heading(open_topic("Outings", practice: [])) == "I want to take the bus …"
  wait(2m)
  expect cue_line(open_topic("Outings", practice: [])) == "Practice. 1 of 4."
}

test "one position, or tapping by turns, misses in the practice and confirms nothing" {
  set_time_limit(120s)
  (start, stride, yes_or_no, pictures) =
    each((0, 0, 1, 1), (1, 0, 1, 1), (0, 1, 2, 0), (1, 1, 0, 2))
  sides = [css(".choice:first-child"), css(".choice:last-child")]
  tab = open_topic("Calls", practice: [])
  sheet = request()
  for turn in 0..16 {
    answer(tab, [sides[(start + turn * stride) % 2]])
    expect sheet.count(css(".tone-firm")) == 0
  }

  expect footings(tab) == [mixed, mixed, mixed] and footings(sheet) == footings(tab)
  expect notes(sheet).last() == note(1, yes_or_no, pictures)
}

// The version before the practice saved this. Calling the doctor is firmly on my own, and has been
// kept in the review. Buying food has had one No.
const before_practice: [u8] = embed "../samples/before_practice.json"

test "replies that an earlier version saved aren't shaky" {
  sheet = request()
  sheet.store(:unsent, "support-request", before_practice.utf8())
  sheet.reload()
  sheet.click("Copy")
  expect sheet.copied() == """
    My support request
    Made with a form for people with aphasia, who may say yes when they mean no.
    Draft. I have checked 1 of 2 statements.

    What I want to do on my own. These answers are firm.
    - I want to call the doctor on my own. (Firm. I said this twice, in two ways.)

    Not settled. None of these is a no. Please talk with me about them.
    - Please ask me about buying food. (Not settled. It needs a second answer. I have not checked this yet.)

    Notes from the form
    - Not answered yet, which is not a no: carrying bags, paying, calling family, answering the phone, taking the bus, going for a walk, visiting friends.
    """

  tab = open_topic("Shopping", practice: ["Skip", "Skip", "Skip", "Skip"])
  answer(tab, ["Skip", "Skip"])
  expect heading(tab) == "Buying food. Which do you want?"
  answer(tab, ["On my own"])
  expect footings(sheet) == [twice, needs_four]
  expect sheet.count(css(".part-alone .remarks")) == 0
}

test "the notes end with the last three finished practices, dated by their first replies" {
  answer(open_topic("Calls"), ["Yes"])
  wait(14h + 50m)
  tab = open_topic("Calls", practice: ["No"])

  // This one begins before midnight, and ends after it.
  wait(20m)
  answer(tab, ["No", "Food", "Bus"])
  later: List<List<Text>> = [["Yes"], ["Skip", "Skip", "Food", "Bus"], no_miss, ["Yes", "No"]]
  for replies in later {
    wait(24h)
    _ = open_topic("Calls", practice: replies)
  }

  expect notes(request())[1..] == [note(5, 2, 2), note(4, 0, 2), note(1, 1, 2)]
}

test "the remark goes by a firm answer's last two replies, and comes first" {
  tab = open_topic("Calls", practice: ["Yes", "No", "Money", "Bus"])

  // The doctor is on my own twice. Family conflicts, and then has one reply that asks for help.
  answer(tab, ["No", "Yes", "Skip", "On my own", "On my own", "Skip", "with help"])
  wait(13h)
  answer(open_topic("Calls"), ["Help, please", "Skip", "by myself", "Fine alone"])
  sheet = request()
  expect statements(sheet)
    == ["I want help calling family.", "I want to call the doctor on my own."]
  expect remarks(sheet) == ["{missed} Some earlier answers were different. {unchecked}", unchecked]
}

test "two practices on one day are both noted, even if they read the same" {
  answer(open_topic("Calls"), ["Yes"])
  sheet = request()
  wait(13h)
  _ = open_topic("Calls")
  expect notes(sheet)[1..] == [note(1, 2, 2), note(1, 2, 2)]
}
