// Steps that the page tests share.
import test_tabs { BrowserTab, css, open_tab }

pub fn open_topic(label: Str) -> BrowserTab {
  tab = open_tab("/")
  tab.click(label)
  tab
}

pub fn heading(tab: BrowserTab) -> Text { tab.texts(css("h1")).join("|") }

pub fn choices(tab: BrowserTab) -> List<Text> { tab.texts(css(".choice")) }

pub fn statements(tab: BrowserTab) -> List<Text> { tab.texts(css(".says")) }

pub fn footings(tab: BrowserTab) -> List<Text> { tab.texts(css(".footing")) }

// Answers one question with each label in turn.
pub fn answer(tab: BrowserTab, labels: [Str]) {
  for label in labels {
    tab.click(label)
    if label != "Skip" { tab.click("Next") }
  }
}
