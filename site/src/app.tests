import test_tabs { BoundingBox, becomes_true, css, open_tab }
import ./testing/pages { answer, footings, go_to, heading, open_filled_form, open_topic }

with test_tabs

test "the first screen offers three topics, with three needs in each" {
  tab = open_tab("/")
  expect tab.texts(css("h2")) == ["Shopping", "Calls", "Outings"]
  expect tab.texts(css(".tint-calls .need"))
    == ["Calling the doctor", "Calling family", "Answering the phone"]
}

test "a wrong address shows the first screen" {
  expect heading(open_tab("/?screen=nowhere")) == "What help do you want?"
}

test "the window's title follows the screen, and the name on the request" {
  tab = open_topic("Calls")
  answer(tab, ["Yes"])
  expect tab.title() == "Calls"
  go_to(tab, "Check my request")
  expect tab.title() == "Check my request"
  tab.click("Rest")
  expect tab.title() == "Take a rest"
  go_to(tab, "See my request")
  expect tab.title() == "My support request"
  tab.type("My name", " Ann ")
  expect tab.title() == "Support request from Ann"
  tab.type("My name", "   ")
  expect tab.title() == "My support request"
}

test "a screen opens at its top, and Back returns to the one before" {
  tab = open_filled_form()
  tab.resize(360, 640)
  tab.click("See my request")
  expect tab.bounding_box("Home").y >= 0.0
  expect tab.is_focused(css("h1"))
  tab.back()
  expect heading(tab) == "What help do you want?"
}

test "the choices stay put from one question to the next, and nothing has to be scrolled to" {
  set_time_limit(120s)
  (width, height) = each((1280, 720), (360, 640), (800, 380))
  tab = open_topic("Calls")
  tab.resize(width, height)

  // Tapping the first choice each time gives six questions side by side, and six stacked.
  var by_layout = Map<Bool, List<List<BoundingBox>>>()
  for _ in 0..12 {
    is_stacked = tab.is_visible(css(".choices.down"))
    by_layout.get_or_insert(is_stacked, []).push(tab.bounding_boxes(css(".choice")))
    next = tab.bounding_box("Next")
    expect next.y + next.height <= F64(height)
    answer(tab, [css(".choice:first-child")])
  }

  for _, places in by_layout { expect places == List.filled(6, places[0]) }
  expect heading(tab) == "Calls. Thank you."
}

test "in a window that's too short, scrolling to Next doesn't move the recheck's choices" {
  set_time_limit(120s)
  (width, height) = each((320, 454), (568, 320))
  tab = open_topic("Calls")
  tab.resize(width, height)
  answer(tab, ["Not sure", "Skip", "Skip"])
  places = tab.bounding_boxes(css(".choice"))
  tab.click("with help")
  tab.scroll_by("with help", 0.0, 60.0)
  expect becomes_true(2s, () => tab.bounding_boxes(css(".choice")) != places)
  tab.click("Next")
  expect heading(tab) == "Pick a box for calling the doctor."
  expect tab.bounding_boxes(css(".choice")) == places
}

test "on a phone, the warning that saving has failed doesn't hide Next" {
  tab = open_topic("Calls")
  tab.resize(360, 640)
  tab.set_storage_full(true)
  answer(tab, ["Yes"])
  expect not tab.bounding_box(css(".trouble")).overlaps(tab.bounding_box("Next"))
  expect tab.texts(css(".progress p")) == ["Not saving answers."]
}

test "the warning that saving has failed covers no button of a question, and moves no choice" {
  set_time_limit(120s)
  (width, height) = each((1280, 720), (360, 640), (800, 380))
  tab = open_topic("Calls")
  tab.resize(width, height)
  places = tab.bounding_boxes(css(".choice"))
  tab.set_storage_full(true)
  answer(tab, ["Yes"])
  expect tab.bounding_boxes(css(".choice")) == places

  // A recheck, how often, the review, and who is answering.
  steps: List<List<Text>> = [
    ["Skip", "Skip"],
    ["With a helper", "Next"],
    ["Home", "Check my request"],
    [css(".who")],
  ]

  for labels in steps {
    for label in labels { tab.click(label) }
    warning = tab.bounding_box(css(".trouble"))
    expect not tab.bounding_boxes(css("main button")).any(button => button.overlaps(warning))
  }
}

test "the request says where on the screen each tap really was" {
  set_time_limit(120s)
  (width, height) = each((1280, 720), (360, 640))
  tab = open_topic("Calls")
  tab.resize(width, height)
  var places = List<Text>()
  for i, label in ["Yes", "On my own", "by myself", "Help, please"] {
    tapped = tab.bounding_box(label)
    other = tab.bounding_boxes(css(".choice")).first_where(box => box != tapped) else panic("one")
    expect not tapped.overlaps(other)
    place = if tapped.y == other.y {
      if tapped.x < other.x { "left" } else { "right" }
    } else {
      if tapped.y < other.y { "top" } else { "bottom" }
    }

    places.push("{label} ({place})")
    answer(tab, [label])
    if i == 0 { answer(tab, ["Skip", "Skip"]) }
  }

  tab.visit("/?screen=request")
  tab.click("Show each reply")
  expect tab.texts(css(".replies b")) == places
}

test "tapping one position all the way through, and in the review, confirms nothing" {
  set_time_limit(120s)
  position = css(each(".choice:first-child", ".choice:last-child"))
  tab = open_topic("Shopping")
  for next_screen in ["Calls", "Outings", "Check my request"] {
    for _ in 0..12 { answer(tab, [position]) }
    tab.click("Go on")
    tab.click(next_screen)
  }

  for _ in 0..9 { answer(tab, [position]) }
  tab.click("See my request")
  expect tab.texts(css("h2")) == ["Not settled", "Notes from the form"]
  expect footings(tab).count(footing => footing.starts_with("Not settled.")) == 9
}

test "no screen is wider than a small phone, even with a long name" {
  set_time_limit(120s)
  tab = open_filled_form()
  tab.resize(320, 640)
  for address in ["/?screen=calls", "/?screen=shopping"] {
    tab.visit(address)
    tab.click("I am a helper")
    tab.type("Helper's name", "W".repeat(30))
    tab.click("Next")
    expect not tab.overflows_horizontally(css("html"))
  }

  tab.click("Paying: Needs help")
  for link in ["Go on", "See my request", "Rest"] {
    tab.click(link)
    expect not tab.overflows_horizontally(css("html"))
  }
}

test "the browser's own voice can be turned on and off" {
  tab = open_topic("Calls")
  tab.click("Read aloud")

  // Measuring moves this test to Chromium, which has the real speech API.
  expect tab.bounding_box("Say it again").width >= 44.0
  answer(tab, ["Yes"])
  tab.click("Read aloud")
  expect heading(tab) == "Do you want help calling family?"
}

test "random use never breaks the page" {
  set_time_limit(120s)
  tab = open_filled_form()
  tab.click(each("Calls", "Check my request"))
  tab.run_random_steps(120)
}
