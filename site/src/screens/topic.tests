import test_tabs { css, open_tab }
import ../helpers { answer, choices, heading, open_topic }

with test_tabs

test "an answer is rechecked later, in other words and with the sides swapped" {
  tab = open_topic("Shopping")
  expect heading(tab) == "Do you want help buying food?"
  expect choices(tab) == ["Yes", "No"]
  answer(tab, ["Yes", "Yes"])
  expect heading(tab) == "Do you want help paying?"
  expect choices(tab) == ["No", "Yes"]
  answer(tab, ["No"])
  expect heading(tab) == "Buying food. Which do you want?"
  expect choices(tab) == ["On my own", "With a helper"]
}

test "a conflict brings a sentence to finish and a box to pick, with the choices stacked" {
  tab = open_topic("Shopping")
  answer(tab, ["Yes", "Skip", "Skip"])
  expect tab.count(css(".choices.across")) == 1
  answer(tab, ["On my own"])
  expect heading(tab) == "I want to buy food …"
  expect tab.count(css(".choices.down")) == 1
  tab.click("by myself")
  expect heading(tab) == "I want to buy food by myself."
  tab.click("Next")
  expect heading(tab) == "Pick a box for buying food."
}

test "a choice can be changed until Next, and a double tap on Next answers once" {
  tab = open_topic("Calls")
  expect tab.is_disabled("Next")
  tab.click("Yes")
  tab.click("Not sure")
  expect tab.texts(css("main [aria-pressed=true]")) == ["Not sure"]
  tab.double_click("Next")
  expect heading(tab) == "Do you want help calling family?"
  expect tab.count(css("main [aria-pressed=true]")) == 0
}

test "a skipped question comes back at the next visit" {
  tab = open_topic("Outings")
  answer(tab, ["Skip", "Yes"])
  tab.click("Home")
  tab.click("Outings")
  expect heading(tab) == "Do you want help taking the bus?"
}

test "a pick doesn't carry over when another tab answers the same question" {
  tab = open_topic("Shopping")
  tab.click("No")
  answer(open_topic("Shopping"), ["Yes"])
  expect heading(tab) == "Do you want help carrying bags?"
  expect tab.is_disabled("Next")
}
