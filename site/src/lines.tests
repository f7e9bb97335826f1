// Someone with aphasia may go by the pictures alone, so each has to mean what its words do.
import test_tabs { BrowserTab, css, open_tab }
import ./testing/pages {
  answer, be_helper, drawing, footings, hand_over, heading, no_miss, open_topic, statements,
}

with test_tabs

const ask_me = "Please ask me about calling the doctor."

// The picture that follows the need's own, in the first statement of a list or in the review.
const listed_sign = ".line:first-child .pair > :not(:first-child)"
const reviewed_sign = ".statement .pair > :not(:first-child)"

// Gives these replies about calling the doctor, and skips all else, which ends at the summary.
fn reply_about_doctor(labels: [Str], practice: [Str] = no_miss) -> BrowserTab {
  tab = open_topic("Calls", practice: practice)
  for label in labels {
    while not heading(tab).contains("doctor") { tab.click("Skip") }
    answer(tab, [label])
  }

  skip_the_rest(tab)
  tab
}

fn skip_the_rest(tab: BrowserTab) {
  while tab.is_visible("Skip") { tab.click("Skip") }
}

data Shown { words: Text, footing: Text, sign: Text, tone: Text, mark: Text, part: Text }

fn not_settled(why: Str) -> Shown {
  Shown {
    words: ask_me,
    footing: "Not settled. {why}",
    sign: "question mark",
    tone: "tone-open",
    mark: "Not settled",
    part: "Not settled",
  }
}

// Goes from the summary through every other screen that shows the answer.
fn expect_everywhere(tab: BrowserTab, shown: Shown) {
  expect (statements(tab)[0], footings(tab)[0]) == (shown.words, shown.footing)
  expect drawing(tab, listed_sign) == shown.sign
  expect tab.count(css(".line:first-child.{shown.tone}")) == 1

  tab.click("Go on")
  expect tab.texts(css(".mark")) == [shown.mark]
  expect drawing(tab, ".mark") == shown.sign

  tab.click("Check my request")
  expect (heading(tab), footings(tab)) == (shown.words, [shown.footing])
  expect drawing(tab, reviewed_sign) == shown.sign
  expect tab.count(css(".statement.{shown.tone}")) == 1

  answer(tab, ["Keep it"])
  tab.click("See my request")
  expect tab.texts(css("section:has(.line) h2")) == [shown.part]
  expect (statements(tab), footings(tab)) == ([shown.words], [shown.footing])
  expect drawing(tab, listed_sign) == shown.sign
  expect tab.count(css(".line.{shown.tone}")) == 1
}

test "replies that conflict are a question mark on every screen, and never a refusal" {
  replies: List<Text> = each(
    ["Yes", "On my own"],
    ["No", "With a helper"],
    ["Yes", "On my own", "by myself"],
    ["Yes", "On my own", "Not sure"],
    ["No", "With a helper", "by myself", "Help, please"],
    ["Not sure", "with help", "Fine alone"],
  )

  expect_everywhere(reply_about_doctor(replies), not_settled("My answers did not match."))
}

test "a Not sure between two replies that conflict doesn't turn them into a refusal" {
  tab = reply_about_doctor(["Yes", "Not sure", "by myself", "Fine alone"])
  expect_everywhere(tab, not_settled("My answers did not match."))
}

test "one answer is a question mark on every screen, whichever way it leans" {
  tab = reply_about_doctor([each("Yes", "No")])
  expect_everywhere(tab, not_settled("It needs a second answer."))
}

test "being unsure is a question mark on every screen" {
  replies: List<Text> = each(["Not sure"], ["No", "Not sure"], ["No", "Not sure", "Not sure"])
  expect_everywhere(reply_about_doctor(replies), not_settled("I was not sure."))
}

test "a firm answer that's been reopened is a question mark on every screen" {
  replies: List<Text> = each(["No", "On my own"], ["Yes", "With a helper"])
  tab = reply_about_doctor(replies)
  tab.click("Ask again about calling the doctor")
  if replies[0] == "Yes" { answer(tab, ["Answer again"]) }
  skip_the_rest(tab)
  expect_everywhere(tab, not_settled("I want to answer again."))
}

test "a need that hasn't been answered is a question mark in the summary" {
  tab = reply_about_doctor([])
  expect (statements(tab)[0], footings(tab)[0]) == (ask_me, "Not answered yet.")
  expect drawing(tab, listed_sign) == "question mark"
}

test "a firm wish for help is two figures on every screen" {
  expect_everywhere(reply_about_doctor(["Yes", "With a helper"]), Shown {
    words: "I want help calling the doctor.",
    footing: "Firm. I said this twice, in two ways.",
    sign: "with a helper",
    tone: "tone-firm",
    mark: "Help",
    part: "Help I want",
  })
}

test "a firm wish to manage alone is one figure on every screen" {
  expect_everywhere(reply_about_doctor(["No", "On my own"]), Shown {
    words: "I want to call the doctor on my own.",
    footing: "Firm. I said this twice, in two ways.",
    sign: "on my own",
    tone: "tone-firm",
    mark: "On my own",
    part: "What I want to do on my own",
  })
}

test "a shaky on my own is a question mark on every screen, until it's been said four times" {
  replies = ["No", "On my own", "by myself"][..each(2, 3)]
  tab = reply_about_doctor(replies, practice: ["Yes", "No", "Food", "Phone"])
  expect_everywhere(tab, not_settled("It needs four answers."))
}

test "four answers that agree are called four on every screen" {
  replies = ["No", "On my own", "by myself", "Fine alone"]
  expect_everywhere(reply_about_doctor(replies, practice: ["Yes", "No", "Food", "Phone"]), Shown {
    words: "I want to call the doctor on my own.",
    footing: "Firm. I said this four times, in four ways.",
    sign: "on my own",
    tone: "tone-firm",
    mark: "On my own",
    part: "What I want to do on my own",
  })
}

test "a helper's answer is marked as a helper's in the review and in the request" {
  (opinion, sign) = each(("Needs help", "with a helper"), ("Manages alone", "on my own"))
  tab = open_tab("/?screen=calls")
  be_helper(tab, each("Sam", ""))
  tab.click("Calling the doctor: {opinion}")
  hand_over(tab)
  answer(tab, ["I had the stroke"])
  tab.click("Check my request")
  expect tab.texts(css(".statement.tone-helper .footing")) == ["A helper's answer. Not mine."]
  expect drawing(tab, reviewed_sign) == sign

  // Agreeing doesn't make it the person's own.
  answer(tab, ["I agree"])
  tab.click("See my request")
  expect tab.texts(css("section:has(.line) h2")) == ["What helpers think"]
  expect tab.texts(css(".line.tone-helper .footing")) == ["A helper's answer. Not mine."]
  expect drawing(tab, listed_sign) == sign
}
