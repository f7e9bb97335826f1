import test_tabs { css, open_tab }

with test_tabs

test "the first screen offers three topics, with three needs in each" {
  tab = open_tab("/")
  expect tab.texts(css("h2")) == ["Shopping", "Calls", "Outings"]
  expect tab.texts(css(".tint-calls .need"))
    == ["Calling the doctor", "Calling family", "Answering the phone"]
}

test "a wrong address has a way home" {
  tab = open_tab("/nowhere")
  expect tab.is_visible("This page is not here.")
  tab.click("Home")
  expect tab.is_visible("Shopping")
}
