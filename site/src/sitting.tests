import clock { FakeClock }
import test_tabs { BrowserTab, css, open_tab, wait }
import ./testing/pages { answer, be_helper, cue_line, heading, no_miss, open_topic }

with test_tabs

// Has the page read the test's own clock, which can jump.
type JumpingClock {}

JumpingClock is WallClock {
  fn now(self) -> Moment { Clock.now() }
}

const anyone: List<Answerer> = [:me, :helper("Sam"), :helper("")]

fn open_sitting(who: Answerer) -> BrowserTab {
  tab = open_tab("/?screen=calls")
  match who {
    :me => {
      answer(tab, ["I had the stroke"])
      answer(tab, no_miss)
    }
    :helper(name) => be_helper(tab, name)
  }

  expect is_sitting(tab)
  tab
}

fn give_an_answer(tab: BrowserTab, who: Answerer) {
  if who == :me { answer(tab, ["Yes"]) } else { tab.click("Calling family: Needs help") }
}

fn is_sitting(tab: BrowserTab) -> Bool { tab.is_visible(css(".who")) }

test "an answer keeps the person's questions going, until half an hour passes with none" {
  tab = open_topic("Calls")
  wait(29m)
  answer(tab, ["Yes"])
  wait(29m)
  expect heading(tab) == "Do you want help calling family?"
  wait(2m)
  expect heading(tab) == "Who is answering?"
}

test "anyone's sitting ends after half an hour, counted from their last answer" {
  (who, gives_an_answer) = (anyone[each(0..3)], each(false, true))
  tab = open_sitting(who)
  if gives_an_answer {
    wait(20m)
    give_an_answer(tab, who)
  }

  wait(30m - 1s)
  expect is_sitting(tab)
  wait(2s)
  expect heading(tab) == "Who is answering?"
}

test "skipping a question about a need doesn't prolong a sitting" {
  tab = open_topic("Calls")
  wait(20m)
  answer(tab, ["Skip"])
  wait(9m)
  expect heading(tab) == "Do you want help answering the phone?"
  wait(2m)
  expect heading(tab) == "Who is answering?"
}

test "Keep the help and Skip don't prolong a sitting, but Answer again does" {
  (label, after_9, after_11) = each(
    ("Keep the help", "Shopping. Thank you.", "Who is answering?"),
    ("Skip", "Shopping. Thank you.", "Who is answering?"),
    ("Answer again", "I want to buy food …", "I want to buy food …"),
  )

  tab = open_topic("Shopping")
  answer(tab, ["Yes", "Skip", "Skip", "With a helper"])
  expect (cue_line(tab), heading(tab)) == ("Last one.", "How often do you want help with shopping?")
  answer(tab, ["Every day"])
  wait(20m)
  tab.click("Ask again about buying food")
  answer(tab, [label])
  wait(9m)
  expect heading(tab) == after_9
  wait(2m)
  expect heading(tab) == after_11
}

test "the half hour runs on every screen, and in a hidden tab" {
  tab = open_sitting(anyone[each(0..3)])
  tab.click("Home")
  tab.hide()
  wait(31m)
  tab.show()
  expect not is_sitting(tab)
}

test "a rest or a reload ends anyone's sitting" {
  tab = open_sitting(anyone[each(0..3)])
  if each(true, false) {
    tab.click("Rest")
    tab.back()
  } else {
    tab.reload()
  }

  expect heading(tab) == "Who is answering?"
}

test "the time that the device spends asleep counts toward the half hour"
    with Clock = FakeClock.new(), WallClock = JumpingClock {} {
  tab = open_sitting(anyone[each(0..3)])
  Clock.jump_after(1s, 20m)
  wait(9m)
  expect is_sitting(tab)

  // The test's clock moves on at the end of each wait, and the page then has 5 seconds to notice.
  wait(1m)
  wait(5s)
  expect heading(tab) == "Who is answering?"
}

test "a tap that comes just as the device wakes isn't saved for whoever had it before"
    with Clock = FakeClock.new(), WallClock = JumpingClock {} {
  who = anyone[each(0..3)]
  tab = open_sitting(who)
  Clock.jump_after(1s, 8h)
  wait(2s)
  give_an_answer(tab, who)
  expect heading(tab) == "Who is answering?"
  expect heading(open_tab("/?screen=request")) == "Nothing to check yet."
}

test "setting the date back doesn't lengthen a sitting"
    with Clock = FakeClock.new(), WallClock = JumpingClock {} {
  tab = open_sitting(anyone[each(0..3)])
  Clock.jump_after(1s, -8h)
  wait(30m + 1s)
  expect heading(tab) == "Who is answering?"
}

test "a sitting that begins long after the last one gets its own half hour" {
  tab = open_sitting(:helper("Sam"))
  wait(2h)
  answer(tab, ["I had the stroke"])
  answer(tab, no_miss)
  wait(29m)
  answer(tab, ["Yes"])
  expect heading(tab) == "Do you want help calling family?"
}
