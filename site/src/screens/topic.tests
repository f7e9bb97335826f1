import test_tabs { css, open_tab }
import ../testing/pages {
  answer, choices, cue_line, drawing, drawn_choices, footings, heading, open_topic, statements,
}

with test_tabs

test "an answer is rechecked later, in other words and with the sides swapped" {
  tab = open_topic("Shopping")
  expect heading(tab) == "Do you want help buying food?"
  expect choices(tab) == ["Yes", "No"]
  answer(tab, ["Yes"])
  expect heading(tab) == "Do you want help carrying bags?"
  expect choices(tab) == ["Yes", "No"]
  answer(tab, ["Yes"])
  expect heading(tab) == "Do you want help paying?"
  expect choices(tab) == ["No", "Yes"]
  answer(tab, ["No"])
  expect heading(tab) == "Carrying bags. Which do you want?"
  expect choices(tab) == ["On my own", "With a helper"]
  expect tab.is_visible("Once more, to be sure.")
}

test "a conflict brings a sentence to finish and a box to pick, with the choices stacked" {
  tab = open_topic("Shopping")
  answer(tab, ["Yes", "Skip", "Skip"])
  expect tab.count(css(".choices.across")) == 1
  answer(tab, ["On my own"])
  expect heading(tab) == "I want to buy food …"
  expect tab.count(css(".choices.down")) == 1
  expect tab.is_visible("Let's try another way.")
  tab.click("by myself")
  expect heading(tab) == "I want to buy food by myself."
  tab.click("Next")
  expect heading(tab) == "Pick a box for buying food."
}

test "a choice can be changed until Next, and a double tap on Next answers once" {
  tab = open_topic("Calls")
  expect tab.is_disabled("Next")
  tab.click("Yes")
  tab.click("Not sure")
  expect tab.texts(css("main [aria-pressed=true]")) == ["Not sure"]
  tab.double_click("Next")
  expect heading(tab) == "Do you want help calling family?"
  expect tab.count(css("main [aria-pressed=true]")) == 0
}

test "a skipped question comes back at the next visit" {
  tab = open_topic("Outings")
  answer(tab, ["Skip", "Yes", "Yes"])
  tab.click("Home")
  tab.click("Outings")
  expect heading(tab) == "Do you want help taking the bus?"
}

test "skipping every question, even after Ask again, leaves nothing to check" {
  tab = open_topic("Outings")
  answer(tab, ["Skip", "Skip", "Skip"])
  expect footings(tab) == List.filled(3, Text("Not answered yet."))
  tab.click("Ask again about visiting friends")
  expect (cue_line(tab), heading(tab)) == ("Take your time.", "Do you want help visiting friends?")
  answer(tab, ["Skip"])
  tab.click("Go on")
  expect tab.count(css(".mark")) == 0 and not tab.is_visible("See my request")
  tab.visit("/?screen=request")
  expect heading(tab) == "Nothing to check yet."
  tab.click("Pick a picture")
  expect heading(tab) == "What help do you want?"
}

test "a pick doesn't carry over when another tab answers the same question" {
  tab = open_topic("Shopping")
  tab.click("No")
  answer(open_topic("Shopping", practice: []), ["Yes"])
  expect heading(tab) == "Do you want help carrying bags?"
  expect tab.is_disabled("Next")
}

test "the summary tells firm answers from mixed ones, and the first screen marks them" {
  tab = open_topic("Shopping")
  answer(tab, ["Yes", "No", "Yes", "On my own", "With a helper", "On my own", "Skip"])
  expect heading(tab) == "How often do you want help with shopping?"
  expect choices(tab) == ["Once a week", "Some days", "Every day"]
  expect tab.count(css(".choice circle.paint-helper")) == 1 + 3 + 7
  answer(tab, ["Some days"])
  expect statements(tab) == [
    "I want help buying food.",
    "I want to carry bags on my own.",
    "Please ask me about paying.",
    "Help with shopping: some days.",
  ]
  expect footings(tab) == [
    "Firm. I said this twice, in two ways.",
    "Firm. I said this twice, in two ways.",
    "Not settled. My answers did not match.",
    "Asked once. Not double-checked.",
  ]
  tab.click("Go on")
  expect tab.texts(css(".mark")) == ["Help", "On my own", "Not settled"]
}

test "progress rises with each reply, and a conflict doesn't set it back" {
  tab = open_topic("Calls")
  var seen = List<Text>()
  for label in ["Yes", "Yes", "Yes", "With a helper", "On my own", "With a helper"] {
    answer(tab, [label])
    seen.push(tab.value(css("progress")))
  }

  expect seen == ["16", "33", "50", "66", "66", "83"]
}

test "Ask again reopens a firm on my own at once, but carries on with a need that was only skipped" {
  tab = open_topic("Outings")
  answer(tab, ["No", "No", "Skip", "On my own", "Skip"])
  tab.click("Ask again about going for a walk")
  expect heading(tab) == "Going for a walk. Which do you want?"
  answer(tab, ["On my own"])
  tab.click("Ask again about taking the bus")
  answer(tab, ["with help", "Skip"])
  expect footings(tab) == [
    "Not settled. It needs a second answer.",
    "Firm. I said this twice, in two ways.",
    "Not answered yet.",
  ]
}

test "how often can be asked again" {
  tab = open_topic("Calls")
  answer(tab, ["Yes", "Skip", "Skip", "With a helper", "Not sure"])
  expect statements(tab)[3] == "I am not sure how often I want help with calls."
  tab.click("Ask again about how often")
  answer(tab, ["Every day"])
  expect statements(tab)[3] == "Help with calls: every day."
}

test "in every style, the choice that's drawn with a helper or a tick is the one that means help" {
  with_help = css(".choice:has(.paint-helper, .paint-green)")
  tab = open_topic("Outings")
  var labels = List<Text>()
  for round in 0..3 {
    for question in 0..2 {
      labels += tab.texts(with_help)
      answer(tab, [with_help])
      if round == 0 and question == 0 { answer(tab, ["Skip", "Skip"]) }
    }

    answer(tab, ["Every day"])
    expect statements(tab)[0] == "I want help taking the bus."
    tab.click("Ask again about taking the bus")
    answer(tab, ["Answer again"])
  }

  expect labels
    == ["Yes", "With a helper", "with help", "Help, please", "Me and a helper", "With a helper"]
}

test "in every style, both choices are drawn as what they mean" {
  tab = open_topic("Calls")
  expect drawing(tab, ".not-sure") == "question mark"
  var seen = List<Text>()
  for label in ["Yes", "On my own", "with help", "Fine alone", "Just me"] {
    if label == "Just me" { tab.click("Ask again about calling the doctor") }
    seen.push(drawn_choices(tab).join(", "))
    answer(tab, [label])
    if label == "Yes" { answer(tab, ["Skip", "Skip"]) }
  }

  expect seen == [
    "No: cross, Yes: tick",
    "With a helper: with a helper, On my own: on my own",
    "with help: with a helper, by myself: on my own",
    "Fine alone: my face, Help, please: both faces",
    "Just me: my face, Me and a helper: both faces",
  ]
}

test "tapping left and right by turns settles nothing, in one topic or in all three" {
  set_time_limit(120s)
  sides = [css(".choice:first-child"), css(".choice:last-child")]
  var turn = each(0, 1)
  visits: List<List<Topic>> = [[:calls], [:shopping], [:outings], [:shopping, :calls, :outings]]
  topics = visits[each(0..4)]
  tab = open_topic(topics[0].label)
  for topic in topics {
    tab.click("Home")
    tab.click(topic.label)
    while tab.is_visible("Skip") {
      expect not heading(tab).starts_with("How often")
      answer(tab, [sides[turn % 2]])
      turn += 1
    }

    expect statements(tab) == topic.needs().map(need => "Please ask me about {need.doing}.")
    expect footings(tab) == List.filled(3, Text("Not settled. My answers did not match."))
  }
}

test "someone who means the same each time has three firm answers after six questions" {
  tab = open_topic("Calls")
  var asked = List<Text>()
  for label in ["No", "No", "Yes", "On my own", "On my own", "With a helper"] {
    asked.push(heading(tab))
    answer(tab, [label])
  }

  expect asked == [
    "Do you want help calling the doctor?",
    "Do you want help calling family?",
    "Do you want help answering the phone?",
    "Calling family. Which do you want?",
    "Calling the doctor. Which do you want?",
    "Answering the phone. Which do you want?",
  ]
  expect heading(tab) == "How often do you want help with calls?"
  answer(tab, ["Skip"])
  tab.visit("/?screen=request")
  expect statements(tab) == [
    "I want help answering the phone.",
    "I want to call the doctor on my own.",
    "I want to call family on my own.",
  ]
  expect tab.texts(css(".remarks")) == List.filled(3, Text("I have not checked this yet."))
}

test "how often is asked afresh, after the only wish for help is withdrawn and another is made" {
  tab = open_topic("Shopping")
  answer(tab, ["Yes", "No", "No", "On my own", "With a helper", "On my own", "Every day"])
  expect statements(tab).last() == "Help with shopping: every day."
  tab.click("Ask again about buying food")
  answer(tab, ["Answer again", "by myself", "Fine alone"])
  tab.click("Ask again about carrying bags")
  answer(tab, ["with help", "Help, please"])
  expect heading(tab) == "How often do you want help with shopping?"
  expect tab.count(css("main [aria-pressed=true]")) == 0 and tab.is_disabled("Next")

  answer(tab, ["Skip"])
  tab.click("Go on")
  tab.click("See my request")
  for _ in 0..2 {
    expect statements(tab)
      == ["I want help carrying bags.", "I want to buy food on my own.", "I want to pay on my own."]
    tab.reload()
  }
}

test "skipping how often for one wish doesn't skip it for the next" {
  tab = open_topic("Calls")
  answer(tab, ["Yes", "Skip", "Skip", "With a helper", "Skip"])
  tab.click("Ask again about calling the doctor")
  answer(tab, ["Answer again", "with help", "Help, please"])
  expect heading(tab) == "How often do you want help with calls?"
}
