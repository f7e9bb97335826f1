// Aphasia makes it hard to guess the rest of a word, so none may be cut off.
import test_tabs { BoundingBox, BrowserTab, css, open_tab }
import ./testing/pages { answer, be_helper, go_to, open_topic, want }

with test_tabs

fn holds(outer: BoundingBox, inner: BoundingBox) -> Bool {
  outer.x <= inner.x
    and outer.y <= inner.y
    and inner.x + inner.width <= outer.x + outer.width
    and inner.y + inner.height <= outer.y + outer.height
}

fn expect_whole_cards(tab: BrowserTab) {
  expect not tab.overflows_horizontally(css(".topic, .topic h2, .need, .mark"))
  cards = tab.bounding_boxes(css(".topic"))
  words = tab.bounding_boxes(css(".topic h2, .need, .mark"))
  for box in words {
    expect cards.any(card => holds(card, box))
    expect words.count(other => other.overlaps(box)) == 1
  }
}

// A test can't set the browser's font size. The page is measured in rems, so larger type is laid
// out as a smaller window is.
test "in large type on a phone, Rest is in sight and nothing scrolls sideways" {
  set_time_limit(120s)
  (font_size, width, height) = each((24, 375, 667), (20, 320, 568))
  (across, down) = (width * 16 / font_size, height * 16 / font_size)
  window = BoundingBox { x: 0.0, y: 0.0, width: F64(across), height: F64(down) }
  tab = open_topic("Calls")
  tab.resize(across, down)

  // Next has to be scrolled to, and each answer brings the top of the page back.
  for _ in 0..6 {
    want(tab, [], questions: 1)
    expect holds(window, tab.bounding_box("Rest"))
  }

  for screen in ["Home", "Shopping", "Calls", "Check my request", "See my request"] {
    go_to(tab, screen)
    expect holds(window, tab.bounding_box("Rest"))
    expect not tab.overflows_horizontally(css("html"))
    if screen == "Home" { expect_whole_cards(tab) }
  }
}

test "in large type on a phone, a helper's name is whole, and Rest is in sight" {
  tab = open_tab("/?screen=calls")
  tab.resize(250, 444)
  be_helper(tab, "Samantha")
  expect tab.texts(css(".who span")) == ["Helper: Samantha"]
  expect not tab.overflows_horizontally(css("html, .who span"))
  tab.click("Calling family: Needs help")
  go_to(tab, "See my request")
  expect holds(
    BoundingBox { x: 0.0, y: 0.0, width: 250.0, height: 444.0 },
    tab.bounding_box("Rest"),
  )
}

test "on a tablet, or a phone on its side, each mark is inside its card and covers no words" {
  set_time_limit(120s)
  (width, height) = each((834, 1194), (844, 390), (915, 412))
  tab = open_topic("Calls")
  want(tab, [])
  go_to(tab, "Shopping")
  answer(tab, ["Yes", "Yes", "Yes"])
  tab.resize(width, height)
  tab.click("Home")
  expect tab.texts(css(".mark"))
    == List.filled(3, Text("Not settled")) + List.filled(3, Text("On my own"))
  expect_whole_cards(tab)
}
