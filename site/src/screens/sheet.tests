import test_tabs { BrowserTab, css, open_tab }
import ../testing/pages {
  answer, be_helper, footings, go_to, heading, notes, open_filled_form, open_topic, remarks,
  statements,
}

with test_tabs

fn part(tab: BrowserTab, name: Str) -> List<Text> { tab.texts(css(".part-{name} .says")) }

test "the request keeps firm, open and helpers' answers apart" {
  tab = open_filled_form()
  tab.click("See my request")
  expect part(tab, "help") == ["I want help buying food."]
  expect part(tab, "alone") == ["I want to carry bags on my own."]
  expect part(tab, "open") == ["Please ask me about paying."]
  expect part(tab, "pace") == ["Help with shopping: once a week."]
  expect part(tab, "helpers") == ["My helper Sam thinks I need help carrying bags."]
  expect tab.texts(css(".part-helpers .remarks"))
    == ["My own firm answer is different. I have not checked this yet."]
  expect tab.texts(css(".notes li")).size == 3
}

test "each statement's picture matches its words" {
  tab = open_filled_form()
  tab.click("See my request")
  helpers_drawn =
    ["help", "alone", "open"].map(name => tab.count(css(".part-{name} rect.paint-helper")))
  expect helpers_drawn == [1, 0, 0]
  expect tab.count(css(".part-pace circle.paint-helper")) == 1
}

test "the request is a draft until every statement has been checked" {
  tab = open_filled_form()
  tab.click("Check my request")
  answer(tab, ["Change it", "Answer again", "Keep it", "Keep it", "Skip"])
  tab.click("See my request")

  // With no firm wish for help left, how often no longer applies.
  expect tab.texts(css(".checked p")) == ["Draft. I have checked 3 of 4 statements."]
  expect part(tab, "open") == ["Please ask me about buying food.", "Please ask me about paying."]
  expect part(tab, "alone") == ["I want to carry bags on my own."]

  tab.click("Check my request")
  answer(tab, ["I agree"])
  tab.click("See my request")
  expect tab.texts(css(".checked p")) == ["I have checked each statement."]
  expect tab.texts(css(".remarks"))
    == ["My own firm answer is different. I tapped “I agree”, but was asked only once."]
}

test "each reply can be shown, with its words and its position" {
  tab = open_filled_form()
  tab.click("See my request")
  expect tab.count(css(".replies")) == 0
  tab.click("Show each reply")
  expect tab.texts(css(".part-open .replies b"))
    == ["Yes (right)", "On my own (right)", "with help (top)", "Fine alone (top)"]
  expect tab.texts(css(".part-help .replies li"))[0]
    .starts_with("Do you want help buying food? Yes (left) ")
}

test "the name is kept, and goes into the copied text" {
  tab = open_filled_form()
  tab.click("See my request")
  expect heading(tab) == "My support request"
  tab.type("My name", "Ada")
  tab.reload()
  expect heading(tab) == "Support request from Ada"
  tab.click("Copy")
  expect tab.is_visible("Copied.")
  copied = tab.copied() else ""
  expect copied.starts_with("Support request from Ada\n")
  expect copied.contains("- Please ask me about paying. (Not settled. My answers did not match.")
}

test "a printout has the draft's warning, but no buttons" {
  tab = open_filled_form()
  tab.click("See my request")
  expect tab.is_visible("Print") and tab.is_visible("Home")
  tab.set_printing(true)
  expect tab.is_visible("Draft. I have checked 0 of 5 statements.")
  expect not tab.is_visible("Print") and not tab.is_visible("Home")
}

test "an empty form has no request" {
  expect heading(open_tab("/?screen=request")) == "Nothing to check yet."
}

test "a helper's words and picture follow what they chose" {
  tab = open_tab("/?screen=outings")
  be_helper(tab, "Jo")
  tab.click("Taking the bus: Needs help")
  tab.click("Going for a walk: Manages alone")
  tab.visit("/?screen=request")
  expect part(tab, "helpers") == [
    "My helper Jo thinks I need help taking the bus.",
    "My helper Jo thinks I can go for a walk on my own.",
  ]
  expect tab.texts(css(".line:has(.paint-helper) .says"))
    == ["My helper Jo thinks I need help taking the bus."]
  expect tab.texts(css("h2")) == ["What helpers think", "Notes from the form"]
}

test "a printout has every word of the request, and every picture" {
  tab = open_filled_form()
  tab.click("See my request")
  words = css("article :is(h1, h2, p, .notes li)")
  pictures = css("article .symbol")
  on_screen = tab.texts(words)
  expect on_screen.has("None of these is a no. Please talk with me about them.")
  expect on_screen.has("These are not my own answers.")
  tab.set_printing(true)
  expect tab.texts(words) == on_screen
  expect tab.bounding_boxes(pictures).size == 10
}

test "the note about one position comes with the fourth tap, after the note about yes and no" {
  one_position =
    "Every tap was in the same position, which confirms nothing. Please try another way of asking."
  left = css(".choice:first-child")
  tab = open_topic("Calls")
  sheet = open_tab("/?screen=request")
  answer(tab, [left, left, left])
  expect notes(sheet).size == 2 and not notes(sheet).has(one_position)
  for count in ["1 need", "2 needs"] {
    answer(tab, [left])
    expect notes(sheet)[1..3] == [
      "A yes or a no did not match the picture chosen next, for {count}. Please check a yes or a no in a second way.",
      one_position,
    ]
  }
}

test "help that's withdrawn and given again has no remark about differing, and shows every reply" {
  tab = open_topic("Shopping")
  answer(tab, ["Yes", "Skip", "Skip", "With a helper", "Every day"])
  tab.click("Ask again about buying food")
  answer(tab, ["Answer again", "Not sure", "Me and a helper", "With a helper", "Skip"])
  go_to(tab, "See my request")
  expect statements(tab) == ["I want help buying food."]
  expect footings(tab) == ["Firm. I said this twice, in two ways."]
  expect remarks(tab) == ["I have not checked this yet."]
  tab.click("Show each reply")
  expect tab.texts(css(".replies b")) == [
    "Yes (left)",
    "With a helper (right)",
    "Not sure",
    "Me and a helper (top)",
    "With a helper (bottom)",
  ]
}
