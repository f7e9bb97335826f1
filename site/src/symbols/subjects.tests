// Someone who can't read the words knows what's being asked about only by its drawing.
import test_tabs { BrowserTab, css, open_tab }
import ../testing/pages { answer, be_helper, hand_over, heading, no_miss, open_topic }

with test_tabs

// Each drawing is known by the start of one path that only it has. Look at it before changing a
// row.
const drawings: List<(Text, Text)> = [
  ("Shopping", "M28 40h82"),             // A trolley.
  ("Calls", "M68 42q10"),                // A receiver, with sound coming out.
  ("Outings", "M40 10L14"),              // An open door.
  ("Buying food", "M15 66h90"),          // A basket.
  ("Carrying bags", "M8 77h32"),         // A bag in each hand.
  ("Paying", "M51 46l5"),                // A banknote.
  ("Calling the doctor", "M31 65q"),     // A stethoscope.
  ("Calling family", "M52 38C30"),       // A heart over three people.
  ("Answering the phone", "M42 58h36"),  // A ringing telephone.
  ("Taking the bus", "M6 38q0"),         // A bus.
  ("Going for a walk", "M89 56h9"),      // A tree beside a walker.
  ("Visiting friends", "M38 64h17"),     // Two cups of tea.
]

fn subjects(tab: BrowserTab, place: Str) -> List<Text> {
  drawings.filter(it => tab.count(css("{place} path[d^='{it.1}']")) > 0).map(it => it.0)
}

fn expect_rows(tab: BrowserTab, list: Str, labels: [Str]) {
  for i, label in labels {
    expect subjects(tab, "{list} > li:nth-child({i + 1})") == [label]
  }
}

test "each topic and each need has its own drawing, on every screen that shows one" {
  topic = Topic.all[each(0..3)]
  labels = topic.needs().map(need => need.label)
  tab = open_tab("/")
  expect subjects(tab, ".tint-{topic.name} .cover") == [topic.label]
  expect_rows(tab, ".tint-{topic.name} ul", labels)

  tab.click(topic.label)
  be_helper(tab, "Sam")
  expect_rows(tab, ".lines", labels)
  for label in labels { tab.click("{label}: Needs help") }

  hand_over(tab)
  answer(tab, ["I had the stroke"])
  tab.click(topic.label)
  answer(tab, no_miss)
  var replies = [0; 3]
  for place in [0, 1, 2, 1, 0, 1, 2, 0, 2] {
    need = topic.needs()[place]
    expect heading(tab).contains(need.doing) or heading(tab).contains(need.verb)
    tab.click(["Not sure", "with help", "Help, please"][replies[place]])
    expect subjects(tab, "main") == [need.label]
    tab.click("Next")
    replies[place] += 1
  }

  expect subjects(tab, "main") == [topic.label]
  answer(tab, ["Every day"])
  expect subjects(tab, ".heading") == [topic.label]
  expect_rows(tab, ".lines", labels + [topic.label])
  for need in topic.needs() {
    tab.click("Ask again about {need.doing}")
    expect (heading(tab), subjects(tab, "main")) == ("Help {need.doing}. What now?", [need.label])
    tab.click("Skip")
  }

  tab.click("Go on")
  tab.click("Check my request")
  for label in labels + [topic.label] + labels {
    expect subjects(tab, "main") == [label]
    tab.click("Skip")
  }

  tab.click("See my request")
  expect_rows(tab, ".part-help .lines", labels)
  expect_rows(tab, ".part-pace .lines", [topic.label])
  expect_rows(tab, ".part-helpers .lines", labels)
}

test "each practice question and choice has its drawing, and none gives the answer away" {
  tab = open_topic("Calls", practice: [])
  var seen = List<List<List<Text>>>()
  for label in no_miss {
    seen.push(
      [".heading", ".choice:first-child", ".choice:last-child"].map(it => subjects(tab, it))
    )
    answer(tab, [label])
  }

  expect seen == [
    [["Taking the bus"], [], []],
    [["Answering the phone"], [], []],
    [[], ["Paying"], ["Buying food"]],
    [[], ["Taking the bus"], ["Answering the phone"]],
  ]
}
