import test_tabs { BrowserTab, TabStorageArea, css, open_tab, role }
import ./testing/pages { answer, erase_everything, heading, no_miss, open_filled_form, open_topic }

with test_tabs

fn stored_texts(tab: BrowserTab) -> List<Text> {
  TabStorageArea.all.flat_map(area => tab.stored_keys(area).filter_map(it => tab.stored(area, it)))
}

// Leaves the form where earlier versions of the page kept it.
fn move_to_earlier_place(tab: BrowserTab) {
  tab.store(:local, key, tab.stored(:unsent, key))
  tab.store(:unsent, key, none)
  tab.reload()
}

test "a rest ends the sitting, and a recheck can wait for the next one" {
  tab = open_topic("Calls")
  answer(tab, ["Yes", "Skip", "Skip"])
  tab.click("With a helper")
  tab.click("Rest")
  expect tab.is_visible("Your answers stay on this device. Come back any day.")
  tab.click("Carry on")
  expect tab.texts(css(".mark")) == ["Not settled"]
  tab.click("Calls")
  answer(tab, ["I had the stroke", "Skip", "Skip", "With a helper"])
  tab.click("Home")
  expect tab.texts(css(".mark")) == ["Help"]
}

// A killed browser can undo the last minute of saves, in every area but `:unsent`.
test "each answer is saved where it outlasts a browser that's killed" {
  tab = open_topic("Calls")
  answer(tab, ["Yes", "Skip", "Skip", "With a helper"])
  for lost in tab.stored_keys(:local) { tab.store(:local, lost, none) }
  tab.visit("/")
  expect tab.texts(css(".mark")) == ["Help"]
}

test "a form from an earlier version carries on, and its old copy goes once it's been saved" {
  tab = open_filled_form()
  move_to_earlier_place(tab)
  expect tab.texts(css(".mark")) == ["Help", "On my own", "Not settled"]

  is_full = each(false, true)
  tab.set_storage_full(is_full)
  tab.click("Calls")
  answer(tab, ["I had the stroke", "Yes"])
  tab.visit("/")
  expect tab.texts(css(".tint-shopping .mark")) == ["Help", "On my own", "Not settled"]
  expect tab.count(css(".tint-calls .mark")) == if is_full { 0 } else { 1 }
  expect (tab.stored(:local, key) is not none) == is_full
}

test "a damaged form from an earlier version is reported until there's a new one" {
  tab = open_tab("/?screen=calls")
  tab.store(:local, key, "not a form")
  tab.reload()
  expect tab.has_text(role(:alert), "could not be read")
  answer(tab, ["I had the stroke"])
  answer(tab, no_miss + ["Yes"])
  expect tab.count(role(:alert)) == 0
  expect tab.stored(:local, key) == "not a form"
}

test "when saving fails, the page says so, and the request can still be made" {
  tab = open_topic("Calls")
  tab.set_storage_full(true)
  answer(tab, ["No", "Skip", "Skip", "On my own"])
  expect tab.has_text(role(:alert), "not saving")
  tab.click("Rest")
  expect tab.texts(css(".aside")) == ["Keep this page open."]
  tab.click("Carry on")
  tab.click("See my request")
  expect tab.texts(css(".says")) == ["I want to call the doctor on my own."]
}

test "damaged answers are reported, and erasing removes the copy that's kept of them" {
  tab = open_tab("/")
  tab.store(:unsent, key, "not a form")
  tab.reload()
  expect tab.has_text(role(:alert), "could not be read")
  erase_everything(tab)
  expect tab.stored_keys(:unsent).filter(it => it.starts_with(key)) == [key]
}

test "typing a name, or clearing it, leaves the answers as they were" {
  tab = open_filled_form()
  tab.click("See my request")
  earlier = tab.stored(:unsent, key)
  tab.type("My name", "Ada")
  expect tab.stored(:unsent, key) != earlier
  tab.type("My name", "")
  expect tab.stored(:unsent, key) == earlier
}

test "erasing leaves no name, no advice and no sitting for the next person" {
  tab = open_filled_form()
  tab.click("See my request")
  tab.type("My name", "Ada")
  tab.click("Home")
  for name in ["Ada", "Sam"] { expect (tab.stored(:unsent, key) else "").contains(name) }
  expect tab.is_visible(css(".who"))

  erase_everything(tab)
  for name in ["Ada", "Sam"] {
    expect tab.stored_keys(:unsent).all(it => not (tab.stored(:unsent, it) else "").contains(name))
  }

  expect not tab.is_visible(css(".who"))
}

test "what's erased stays erased, even if the device is full" {
  tab = open_filled_form()
  tab.set_storage_full(true)
  erase_everything(tab)
  tab.reload()
  expect tab.texts(css(".mark")).is_empty()
}

test "erasing leaves no name or answer anywhere, whatever state the storage is in" {
  tab = open_filled_form()
  area = each(TabStorageArea.unsent, TabStorageArea.local)
  if area == :local { move_to_earlier_place(tab) }
  if each(false, true) {
    tab.store(area, key, "Sam's damaged form")
    tab.reload()
    tab.click("Calls")
    answer(tab, ["I had the stroke"])
    answer(tab, no_miss + ["Yes"])
    tab.click("Home")
  }

  tab.set_storage_full(each(false, true))
  expect stored_texts(tab).any(text => text.contains("Sam"))
  erase_everything(tab)
  expect tab.count(css(".mark")) == 0
  expect not stored_texts(tab).any(text => text.contains("Sam") or text.contains("rounds"))
}

// An earlier version saved this. Help buying food, every day, has been withdrawn, and carrying bags
// is waiting for its recheck.
const hidden_how_often: [u8] = embed "samples/hidden_how_often.json"

test "a how often that an earlier version kept out of sight never comes back" {
  tab = open_tab("/?screen=shopping")
  tab.store(each(TabStorageArea.unsent, TabStorageArea.local), key, hidden_how_often.utf8())
  tab.reload()
  answer(tab, ["I had the stroke"])
  answer(tab, no_miss + ["Help, please"])
  expect heading(tab) == "How often do you want help with shopping?"
  tab.visit("/?screen=request")
  expect tab.texts(css(".part-help .says")) == ["I want help carrying bags."]
  expect not tab.screen().lower_ascii().contains("every day")
}
