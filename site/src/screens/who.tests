import test_tabs { css, open_tab }
import ../testing/pages {
  answer, be_helper, drawing, drawn_choices, hand_over, heading, open_topic, statements,
}

with test_tabs

test "a new sitting asks who is answering, and then carries on where the last one stopped" {
  tab = open_topic("Calls")
  answer(tab, ["Yes"])
  tab.reload()
  expect heading(tab) == "Who is answering?"
  expect tab.is_disabled("Next")
  answer(tab, ["I had the stroke"])
  expect heading(tab) == "Do you want help calling family?"
}

test "a helper's answers leave the person's questions unanswered" {
  tab = open_tab("/?screen=shopping")
  be_helper(tab, "Sam")
  expect tab.texts(css(".who")) == ["Helper: Sam"]
  tab.click("Buying food: Needs help")
  hand_over(tab)
  answer(tab, ["I had the stroke"])
  expect tab.texts(css(".who")) == ["Me"]
  tab.visit("/")
  expect tab.count(css(".mark")) == 0
  expect heading(open_topic("Shopping")) == "Do you want help buying food?"
}

test "a helper who comes back finds their own answers, and another helper doesn't" {
  tab = open_tab("/?screen=outings")
  be_helper(tab, "Sam")
  tab.click("Taking the bus: Needs help")
  tab.click("Going for a walk: Needs help")
  tab.click("Going for a walk: No answer")
  tab.click("Visiting friends: Manages alone")
  tab.reload()
  be_helper(tab, " sam ")
  expect tab.texts(css("main [aria-pressed=true]")) == ["Needs help", "No answer", "Manages alone"]
  tab.reload()
  be_helper(tab, "")
  expect tab.texts(css(".who")) == ["Helper"]
  expect tab.texts(css("main [aria-pressed=true]")) == ["No answer", "No answer", "No answer"]
}

test "a helper's answers are labeled as a helper's, whatever name they give or leave out" {
  (typed, badge, subject) = each(
    ("Sam", "Helper: Sam", "My helper Sam"),
    ("Me", "Helper: Me", "My helper Me"),
    ("", "Helper", "A helper"),
    ("  ", "Helper", "A helper"),
  )

  tab = open_tab("/?screen=calls")
  be_helper(tab, typed)
  tab.click("Calling the doctor: Needs help")
  tab.click("Calling family: Manages alone")
  expect tab.texts(css(".who.helper")) == [badge]
  tab.click("Go on")
  expect tab.count(css(".mark")) == 0
  tab.click("See my request")
  expect tab.texts(css("h2")) == ["What helpers think", "Notes from the form"]
  expect statements(tab) == [
    "{subject} thinks I need help calling the doctor.",
    "{subject} thinks I can call family on my own.",
  ]
}

test "the person and two helpers can answer in three tabs at once, and each keeps their own" {
  person = open_topic("Calls")
  (sam, unnamed) = (open_tab("/?screen=calls"), open_tab("/?screen=calls"))
  be_helper(sam, "Sam")
  be_helper(unnamed, "")
  person.click("Yes")
  sam.click("Calling the doctor: Manages alone")
  person.click("Next")
  unnamed.click("Calling the doctor: Needs help")
  answer(person, ["Skip", "Skip", "With a helper"])
  sam.click("Calling family: Needs help")
  expect statements(open_tab("/?screen=request")) == [
    "I want help calling the doctor.",
    "My helper Sam thinks I can call the doctor on my own.",
    "A helper thinks I need help calling the doctor.",
    "My helper Sam thinks I need help calling family.",
  ]
}

test "the person and a helper each have their own face, as a choice and on the badge" {
  tab = open_tab("/?screen=who")
  expect drawn_choices(tab) == ["I had the stroke: my face", "I am a helper: a helper's face"]
  be_helper(tab, each("Sam", ""))
  expect drawing(tab, ".who") == "a helper's face"
  hand_over(tab)
  answer(tab, ["I had the stroke"])
  expect drawing(tab, ".who") == "my face"
}

test "Enter in the name's field begins a helper's sitting, in place of the person's" {
  (typed, badge) = each(("Sam", "Helper: Sam"), ("", "Helper"))
  tab = open_topic("Calls")
  hand_over(tab)
  tab.click("I had the stroke")
  tab.click("I am a helper")
  tab.type("Helper's name", typed)
  tab.press_in("Helper's name", "enter")
  expect tab.texts(css(".who")) == [badge]
}

test "a helper who gives their name, and then taps Home, isn't taken for the person" {
  tab = open_topic("Calls")
  hand_over(tab)
  tab.click("I am a helper")
  tab.type("Helper's name", "Sam")
  tab.click("Home")
  tab.click("Calls")
  expect heading(tab) == "Who is answering?"
}

test "once the page has asked who is answering, nobody is until they've said so" {
  tab = open_tab("/?screen=calls")
  if each(true, false) { answer(tab, ["I had the stroke"]) } else { be_helper(tab, "Sam") }
  hand_over(tab)
  for label in ["I had the stroke", "I am a helper"][..each(0..=2)] { tab.click(label) }
  if each(true, false) { tab.click("Home") } else { tab.back() }
  expect not tab.is_visible(css(".who"))
}
