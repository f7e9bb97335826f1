// The two questions before erasing. saved.tests checks that erasing leaves nothing behind.
import test_tabs { css, open_tab }
import ../testing/pages { begin_erasing, erase_everything, heading, open_filled_form, press_again }

with test_tabs

test "erasing takes two answers" {
  tab = open_filled_form()
  begin_erasing(tab)
  tab.click("Erase them")
  tab.click("Leave it as it is")
  expect tab.count(css(".mark")) == 3
  erase_everything(tab)
  expect heading(open_tab("/?screen=request")) == "Nothing to check yet."
}

test "tapping one spot twice erases nothing" {
  tab = open_filled_form()
  begin_erasing(tab)
  tab.hover("Erase them")
  press_again(tab)
  expect tab.is_visible("Start from nothing?")
  press_again(tab)
  expect not tab.is_visible("Start from nothing?")
  expect tab.count(css(".mark")) == 3
}
