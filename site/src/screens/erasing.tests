// The two questions before erasing. saved.tests checks that erasing leaves nothing behind.
import test_tabs { css, open_tab }
import ../testing/pages {
  answer, begin_erasing, erase_everything, heading, open_filled_form, open_topic, press_again,
}

with test_tabs

test "erasing takes two answers" {
  tab = open_filled_form()
  begin_erasing(tab)
  tab.click("Erase them")
  tab.click("Leave it as it is")
  expect tab.count(css(".mark")) == 3
  erase_everything(tab)
  expect heading(open_tab("/?screen=request")) == "Nothing to check yet."
}

test "tapping one spot twice erases nothing" {
  tab = open_filled_form()
  begin_erasing(tab)
  tab.hover("Erase them")
  press_again(tab)
  expect tab.is_visible("Start from nothing?")
  press_again(tab)
  expect not tab.is_visible("Start from nothing?")
  expect tab.count(css(".mark")) == 3
}

test "backing out of erasing starts it over, and erasing leaves Read aloud on" {
  tab = open_topic("Calls")
  answer(tab, ["Yes"])
  tab.click("Read aloud")
  tab.click("Home")
  begin_erasing(tab)
  tab.click("Keep them")
  expect not tab.is_visible(css("dialog"))
  begin_erasing(tab)
  tab.click("Erase them")
  tab.press("escape")
  expect not tab.is_visible(css("dialog"))
  expect tab.texts(css(".mark")) == ["Not settled"]

  begin_erasing(tab)
  expect tab.texts(css("dialog h2")) == ["Erase all answers?"]
  tab.click("Erase them")
  tab.click("Empty the form")
  tab.reload()
  expect tab.count(css(".mark")) == 0
  expect tab.attribute("Read aloud", "aria-pressed") == "true"
}
