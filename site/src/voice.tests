import test_tabs { BrowserTab, css, open_tab, wait }
import ./testing/pages { answer, be_helper, footings, open_filled_form, open_topic }

const on_device = Voice { name: "Ann", language: "en-GB", is_on_device: true }
const on_server = Voice { name: "Cloud", language: "en-US", is_on_device: false }
const french = Voice { name: "Amélie", language: "fr-FR", is_on_device: true }

const no_voice = "This device has no voice to read with."

shared type SilentSpeaker { listed: List<Voice> = [on_device] }

SilentSpeaker is Speaker {
  fn voices(self) -> List<Voice> { @listed }
  fn next_change(self) -> Speaker.next_change { :timed_out }
  fn say(self, _text: Str, _voice: Voice) {}
  fn hush(self) {}
}

with test_tabs, Speaker = SilentSpeaker {}

fn heard() -> List<Text> { Speaker.say.calls.map(call => call.args.text) }

test "nothing is said until it's asked for, and then each question and each pick is" {
  tab = open_topic("Shopping")
  answer(tab, ["Yes"])
  expect heard().is_empty()
  tab.click("Read aloud")
  answer(tab, ["No"])
  tab.click("Say it again")
  expect heard() == [
    "Do you want help carrying bags?",
    "No",
    "Do you want help paying?",
    "Do you want help paying?",
  ]

  tab.click("Read aloud")
  answer(tab, ["No"])
  expect heard().size == 4 and Speaker.hush.calls.size == 1
}

test "a finished sentence is read whole" {
  tab = open_topic("Shopping")
  answer(tab, ["Not sure", "Skip", "Skip"])
  tab.click("Read aloud")
  tab.click("with help")
  expect heard().last() == "I want to buy food with help."
}

test "the setting is kept, and the review is read aloud too" {
  tab = open_filled_form()
  tab.click("Read aloud")
  tab.visit("/?screen=review")
  answer(tab, ["I had the stroke"])
  expect heard().last() == "I want help buying food."
}

test "read aloud, an open need is still open, and a helper's answer is still the helper's" {
  tab = open_filled_form()
  tab.click("Check my request")
  tab.click("Read aloud")
  answer(tab, ["Skip", "Skip", "Skip", "Skip"])
  expect heard() == [
    "I want help buying food.",
    "I want to carry bags on my own.",
    "Please ask me about paying.",
    "Help with shopping: once a week.",
    "My helper Sam thinks I need help carrying bags.",
  ]
}

test "the second question about firm help is read aloud, and so is each pick" {
  tab = open_filled_form()
  tab.click("Check my request")
  tab.click("Change it")
  tab.click("Read aloud")
  tab.click("Next")
  tab.click("Answer again")
  tab.click("Keep the help")
  tab.click("Say it again")
  expect heard()[1..] == [
    "Help buying food. What now?",
    "Answer again",
    "Keep the help",
    "Help buying food. What now?",
  ]
}

test "with no English voice on the device, nothing is said, and each screen says why" {
  Speaker.listed = [on_server, french]
  tab = open_topic("Calls")
  expect not tab.is_visible(no_voice)
  tab.click("Read aloud")
  answer(tab, ["Yes"])
  tab.click("Say it again")
  expect heard().is_empty()
  wait(10m)
  expect tab.is_visible(no_voice)
  for link in ["Home", "Check my request"] {
    tab.click(link)
    expect tab.is_visible(no_voice)
  }

  expect heard().is_empty()
  tab.click("Read aloud")
  expect not tab.is_visible(no_voice)
}

test "a voice that the browser lists later is used from then on" {
  Speaker.listed = []
  tab = open_topic("Calls")
  tab.click("Read aloud")
  expect tab.is_visible(no_voice)
  Speaker.listed = [on_server, on_device]
  wait(5s)
  expect not tab.is_visible(no_voice)
  answer(tab, ["Yes"])
  expect heard()
    == ["Do you want help calling the doctor?", "Yes", "Do you want help calling family?"]
  expect Speaker.say.calls.all(call => call.args.voice == on_device)
}

table Language  | tag: Str  | is_english: Bool {
  bare          | "en"      | true
  british       | "en-GB"   | true
  android       | "en_US"   | true
  capitals      | "EN-us"   | true
  three_letters | "eng-USA" | true
  french        | "fr-FR"   | false
  enga          | "enq"     | false
  blank         | ""        | false
}

// Each voice's language, and whether it's on the device.
type Listing = List<(Language, Bool)> where it.size <= 4
type Listings = List<Listing> where it.size <= 4

test "however the list changes, only an English voice on the device speaks, or else the page says why" (
  listings: Listings,
) {
  set_time_limit(120s)
  tab = open_topic("Calls")
  tab.click("Read aloud")
  for listing in listings {
    // The names are alike, so that a name alone can't stand for a voice.
    voices = listing.map(it => Voice { name: "Ann", language: it.0.tag, is_on_device: it.1 })
    suitable = listing.filter(it => it.0.is_english and it.1)
    Speaker.listed = voices
    wait(5s)
    earlier = heard().size
    tab.click("Not sure")
    expect tab.is_visible(no_voice) == suitable.is_empty()
    expect heard().size - earlier == if suitable.is_empty() { 0 } else { 1 }
    for call in Speaker.say.calls[earlier..] {
      expect suitable.any(
        it => call.args.voice == Voice { name: "Ann", language: it.0.tag, is_on_device: true }
      )
    }
  }
}

test "the line about having no voice is in sight, covers nothing, and moves no choice" {
  set_time_limit(120s)
  (width, height) = each((1280, 720), (360, 640), (320, 454), (800, 380))
  Speaker.listed = []
  tab = open_topic("Calls")
  tab.resize(width, height)
  places = tab.bounding_boxes(css(".choice"))
  tab.click("Read aloud")
  expect tab.bounding_boxes(css(".choice")) == places

  // A question, its recheck, the first screen, the review, and who is answering.
  steps: List<List<Text>> = [
    [],
    ["Yes", "Next", "Skip", "Skip"],
    ["Home"],
    ["Check my request"],
    [css(".who")],
  ]
  for labels in steps {
    for label in labels { tab.click(label) }
    line = tab.bounding_box(css(".no-voice"))
    expect line.y >= 0.0 and line.y + line.height <= F64(height)
    expect not tab.overflows_horizontally(css(".no-voice"))
    expect not tab.bounding_boxes(css("button, a, main")).any(box => box.overlaps(line))
  }
}

test "a voice that arrives between a question and its recheck moves no choice" {
  Speaker.listed = []
  tab = open_topic("Calls")
  tab.resize(360, 640)
  tab.click("Read aloud")
  places = tab.bounding_boxes(css(".choice"))
  answer(tab, ["Yes", "Skip", "Skip"])
  expect tab.is_visible(no_voice)
  Speaker.listed = [on_device]
  wait(5s)
  expect not tab.is_visible(no_voice) and tab.bounding_boxes(css(".choice")) == places
}

test "each practice question is spoken, and so is each choice that's tapped" {
  tab = open_topic("Calls", practice: [])
  tab.click("Read aloud")
  answer(tab, ["Yes", "Not sure", "Money", "Bus"])
  expect heard() == [
    "Is this a bus?", "Yes", "Is this food?", "Not sure", "Which can you eat?", "Money",
    "Which can you ride?", "Bus", "I want to call the doctor …",
  ]
}

fn expect_words_in_sight(tab: BrowserTab) {
  button = tab.bounding_box("Say it again")
  words = tab.bounding_boxes(css("h1, p, .choice, .onward > *, .bar > *"))
  expect not words.any(box => box.overlaps(button))
}

// With no voice, there's one more line that it could cover.
fn open_reading_aloud() -> BrowserTab {
  (width, height) = each((320, 568), (360, 640), (1280, 720))
  Speaker.listed = []
  tab = open_tab("/?screen=calls")
  tab.resize(width, height)
  tab.click("Read aloud")
  tab
}

test "Say it again covers no words on any kind of question" {
  set_time_limit(120s)
  tab = open_reading_aloud()
  for label in ["I had the stroke", "Yes", "No", "Food", "Bus", "Skip"] {
    expect_words_in_sight(tab)
    answer(tab, [label])
  }

  // Answering the phone has the longest words.
  for label in [
    "Yes", "On my own", "with help", "Help, please", "Every day", "Answer again", "Me and a helper",
  ] {
    if label == "Answer again" { tab.click("Ask again about answering the phone") }
    expect_words_in_sight(tab)
    tab.click(label)
    expect_words_in_sight(tab)
    tab.click("Next")
    if label == "Yes" { tab.click("Skip") }
  }
}

test "Say it again covers no words on any kind of statement in the review" {
  set_time_limit(120s)
  tab = open_reading_aloud()
  be_helper(tab, "W".repeat(30))
  tab.click("Answering the phone: Manages alone")
  tab.visit("/?screen=calls")
  answer(tab, ["I had the stroke", "Yes", "No", "Money", "Bus"])
  answer(tab, ["Yes", "No", "No", "On my own", "With a helper", "by myself"])
  answer(tab, ["On my own", "Fine alone", "Skip", "Not sure"])
  tab.visit("/?screen=shopping")
  answer(tab, ["I had the stroke", "Yes", "Not sure", "Yes", "Skip", "Skip", "On my own"])
  tab.click("Home")
  tab.click("Check my request")
  var seen = List<Text>()
  while tab.is_visible("Skip") {
    expect_words_in_sight(tab)
    seen += footings(tab)
    tab.click("Skip")
  }

  expect_words_in_sight(tab)
  expect seen == [
    "Not settled. It needs a second answer.",
    "Not settled. I was not sure.",
    "Not settled. My answers did not match.",
    "Firm. I said this twice, in two ways.",
    "Firm. I said this four times, in four ways.",
    "Not settled. It needs four answers.",
    "Asked once. Not double-checked.",
    "A helper's answer. Not mine.",
  ]
}
