// What the page tests share: ways to tap through the page, and to read back what it shows.
import test_tabs { BrowserTab, css, open_tab, wait }
import ../needs { Need }

// The labels that get through the practice with no miss.
pub const no_miss: List<Text> = ["Yes", "No", "Food", "Bus"]

// Opens a topic as the person, and gives these replies to the practice.
pub fn open_topic(label: Str, practice: [Str] = no_miss) -> BrowserTab {
  tab = open_tab("/")
  tab.click(label)
  answer(tab, ["I had the stroke"])
  answer(tab, practice)
  tab
}

// Begins a helper's sitting, from the screen that asks who is answering.
pub fn be_helper(tab: BrowserTab, name: Str) {
  tab.click("I am a helper")
  tab.type("Helper's name", name)
  tab.click("Next")
}

pub fn hand_over(tab: BrowserTab) { tab.click(css(".who")) }

pub fn heading(tab: BrowserTab) -> Text { tab.texts(css("h1")).join("|") }

pub fn cue_line(tab: BrowserTab) -> Text { tab.texts(css(".progress p")).join("|") }

pub fn choices(tab: BrowserTab) -> List<Text> { tab.texts(css(".choice")) }

pub fn statements(tab: BrowserTab) -> List<Text> { tab.texts(css(".says")) }

pub fn footings(tab: BrowserTab) -> List<Text> { tab.texts(css(".footing")) }

pub fn remarks(tab: BrowserTab) -> List<Text> { tab.texts(css(".remarks")) }

pub fn notes(tab: BrowserTab) -> List<Text> { tab.texts(css(".notes li")) }

// Whether the request is a draft, in its own words.
pub fn status(tab: BrowserTab) -> Text { tab.texts(css(".checked p")).join("|") }

// Answers one question with each label in turn.
pub fn answer(tab: BrowserTab, labels: [Str]) {
  for label in labels {
    tab.click(label)
    if label != "Skip" { tab.click("Next") }
  }
}

// Answers this many questions, wanting help with just these needs.
pub fn want(tab: BrowserTab, wanted: [Need], questions: Int = 6) {
  for _ in 0..questions {
    words = heading(tab).lower_ascii()
    wants_help = wanted.any(need => words.contains(need.doing) or words.contains(need.verb))
    label = choices(tab).first_where(it => {
      wants_help
        == (it is "Yes" | "With a helper" | "with help" | "Help, please" | "Me and a helper")
    })

    answer(tab, [label else panic("no choice fits")])
  }
}

pub fn go_to(tab: BrowserTab, screen: Str) {
  tab.click("Home")
  tab.click(screen)
}

pub fn copy_short(tab: BrowserTab) -> List<Text> {
  if not tab.is_visible("Copy short") { go_to(tab, "See my request") }
  tab.set_clipboard("")
  tab.click("Copy short")
  expect tab.is_visible("Copied.")
  (tab.copied() else "").split('\n').list().map(line => Text(line))
}

// Opens the dialog that erases, from the first screen.
pub fn begin_erasing(tab: BrowserTab) {
  if not tab.is_visible("Erase everything") { tab.click("For family and helpers") }
  tab.click("Erase everything")
}

pub fn erase_everything(tab: BrowserTab) {
  begin_erasing(tab)
  tab.click("Erase them")
  tab.click("Empty the form")
}

pub fn stored_form(tab: BrowserTab) -> Text {
  tab.stored(:unsent, "support-request") else panic("nothing is saved")
}

// Has another tab change the form, from its first screen. The save reaches `tab` without a word, as
// it does a tab that's frozen, so its screen is then out of date.
pub fn while_frozen(tab: BrowserTab, change: fn(BrowserTab)) {
  other = open_tab("/", browser: "other")
  other.store(:unsent, "support-request", stored_form(tab))
  change(other)
  tab.store(:unsent, "support-request", stored_form(other), is_heard: false)
}

// Leaves the first screen open on a form with one statement of each kind, and with the person
// answering.
pub fn open_filled_form() -> BrowserTab {
  tab = open_tab("/?screen=shopping")
  be_helper(tab, "Sam")
  tab.click("Carrying bags: Needs help")
  hand_over(tab)
  answer(tab, ["I had the stroke"])
  tab.click("Shopping")
  answer(tab, no_miss)
  answer(tab, ["Yes", "No", "Yes", "On my own", "With a helper", "On my own"])
  answer(tab, ["with help", "Fine alone", "Once a week"])
  tab.click("Go on")
  tab
}

// Presses wherever the pointer is, after long enough that it isn't a double tap.
pub fn press_again(tab: BrowserTab) {
  wait(1s)
  tab.pointer_down()
  tab.pointer_up()
}

// Names what's drawn at a place, by its painted shapes, as someone who can't read would see it.
pub fn drawing(tab: BrowserTab, place: Str) -> Text {
  shapes = [
    "rect.paint-me", "rect.paint-helper", "path.paint-me", "path.paint-helper",
    "circle.paint-yellow", "circle.paint-green", "circle.paint-red", "circle.paint-sky",
  ]

  match shapes.map(shape => tab.count(css("{place} {shape}"))) {
    [0, 0, 0, 0, 0, 0, 0, 0] => "nothing"
    [1, 0, 0, 0, 0, 0, 0, 0] => "on my own"
    [1, 1, 0, 0, 0, 0, 0, 0] => "with a helper"
    [0, 0, 1, 0, 0, 0, 0, 0] => "my face"
    [0, 0, 0, 1, 0, 0, 0, 0] => "a helper's face"
    [0, 0, 1, 1, 0, 0, 0, 0] => "both faces"
    [0, 0, 0, 0, 1, 0, 0, 0] => "question mark"
    [0, 0, 0, 0, 0, 1, 0, 0] => "tick"
    [0, 0, 0, 0, 0, 0, 1, 0] => "cross"
    [0, 0, 0, 0, 0, 0, 0, 1] => "turn back"
    else => "something else"
  }
}

// Each choice's words, and what's drawn with them.
pub fn drawn_choices(tab: BrowserTab) -> List<Text> {
  var found = List<Text>()
  for i, label in choices(tab) {
    found.push("{label}: {drawing(tab, ".choice:nth-child({i + 1})")}")
  }

  found
}
