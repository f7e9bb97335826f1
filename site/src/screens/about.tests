import test_tabs { BrowserTab, css, open_tab }

with test_tabs

fn open_about() -> BrowserTab {
  tab = open_tab("/")
  tab.click("For family and helpers")
  tab
}

test "For family and helpers explains the practice and the four answers, and asks them not to prompt" {
  tab = open_about()
  for words in [
    "A practice comes first.",
    "takes four answers.",
    "Please don't prompt.",
    "It doesn't test anyone's right to decide.",
  ] {
    expect tab.has_text(css("details"), words)
  }
}

test "For family and helpers explains Copy short, and the needs that it names as not settled" {
  tab = open_about()
  expect tab.has_text(css("details"), "Copy short is for a text message.")
  expect tab.has_text(css("details"), "also names the topic's needs that aren't settled")
}

test "For family and helpers ends by saying that nothing is sent" {
  tab = open_about()
  expect tab.texts(css("details li")).last()
    == "Nothing is sent. The answers stay in this browser. Print or copy the request, and give it to whoever arranges support."
}
