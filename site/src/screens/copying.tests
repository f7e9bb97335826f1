// Copy and Copy short, in whole visits from the practice to the clipboard.
import test_tabs { BrowserTab, css, wait }
import ../testing/pages {
  answer, be_helper, copy_short, go_to, hand_over, heading, open_topic, stored_form, want,
}
import ./sheet { Copier }

with test_tabs

fn open_anns_request() -> BrowserTab {
  tab = open_topic("Shopping")
  want(tab, [:food, :bags])
  answer(tab, ["Once a week"])
  go_to(tab, "Calls")
  want(tab, [])
  go_to(tab, "See my request")
  tab.type("My name", "Ann")
  tab
}

const anns_lines: List<Text> = [
  "Support request from Ann (draft)",
  "Shopping: help buying food and carrying bags (once a week).",
  "Calls: no help wanted.",
  "Outings: not answered yet.",
  "Ask me for my full request.",
]

test "README.md's example runs as it's shown" {
  tab = open_topic("Shopping")
  answer(tab, ["Yes", "Yes", "No", "With a helper", "With a helper", "On my own", "Once a week"])
  tab.click("Go on")
  tab.click("Check my request")
  answer(tab, List.filled(4, Text("Keep it")))
  tab.click("See my request")
  tab.type("My name", "Ann")
  expect copy_short(tab) == [
    "Support request from Ann",
    "Shopping: help buying food and carrying bags (once a week).",
    "Calls: not answered yet.",
    "Outings: not answered yet.",
    "Ask me for my full request.",
  ]
}

test "Copy short copies five lines, with no line break after the last" {
  expect copy_short(open_anns_request()) == anns_lines
}

test "the short copy's title follows the review and the name, and Copy short doesn't change Copy's text" {
  tab = open_anns_request()
  tab.click("Check my request")
  answer(tab, List.filled(6, Text("Keep it")))
  expect copy_short(tab) == anns_lines
  tab.click("Check my request")
  answer(tab, ["Keep it"])
  expect copy_short(tab) == [Text("Support request from Ann")] + anns_lines[1..]

  tab.type("My name", "")
  tab.click("Copy")
  full = tab.copied() else ""
  expect full.contains("\nHelp I want. These answers are firm.\n")
  expect copy_short(tab) == [Text("My support request")] + anns_lines[1..]
  tab.click("Copy")
  expect tab.copied() == full
}

test "topics keep their order, and a How often that's Not sure or skipped is left out" {
  tab = open_topic("Outings")
  want(tab, [:bus, :walk, :friends])
  answer(tab, ["Every day"])
  go_to(tab, "Calls")
  want(tab, [:ringing])
  expect heading(tab) == "How often do you want help with calls?"
  answer(tab, [each("Not sure", "Skip")])
  expect copy_short(tab)[1..4] == [
    "Shopping: not answered yet.",
    "Calls: help answering the phone.",
    "Outings: help taking the bus, going for a walk and visiting friends (every day).",
  ]
}

test "a conflict beside firm help doesn't read like a need that was turned down" {
  (first, line) = each(
    ("Yes", "Shopping: help carrying bags. Not settled: buying food."),
    ("No", "Shopping: help carrying bags."),
  )

  tab = open_topic("Shopping")
  answer(tab, [first, "Yes", "No", "With a helper", "On my own", "On my own"])
  lines = copy_short(tab)
  expect lines[1] == line and lines.size == 5
}

test "needs that were skipped are named after the help and its How often" {
  tab = open_topic("Outings")
  answer(tab, ["Yes", "Skip", "Skip", "With a helper", "Once a week"])
  expect copy_short(tab)[1..4] == [
    "Shopping: not answered yet.",
    "Calls: not answered yet.",
    "Outings: help taking the bus (once a week). Not settled: going for a walk and visiting friends.",
  ]
}

test "a new How often makes the short copy a draft again" {
  tab = open_topic("Shopping")
  want(tab, [:paying])
  answer(tab, ["Some days"])
  go_to(tab, "Check my request")
  answer(tab, List.filled(4, Text("Keep it")))
  expect copy_short(tab)[..2] == ["My support request", "Shopping: help paying (some days)."]
  go_to(tab, "Shopping")
  tab.click("Ask again about how often")
  answer(tab, ["Every day"])
  expect copy_short(tab)[..2]
    == ["My support request (draft)", "Shopping: help paying (every day)."]
}

test "Copy short leaves out a helper's answers, and works for a helper or for nobody" {
  tab = open_topic("Shopping")
  want(tab, [:food])
  answer(tab, ["Once a week"])
  hand_over(tab)
  be_helper(tab, "Sam")
  go_to(tab, "Shopping")
  tab.click("Carrying bags: Needs help")
  go_to(tab, "Outings")
  tab.click("Taking the bus: Needs help")
  lines = copy_short(tab)
  expect tab.texts(css(".who span")) == ["Helper: Sam"]
  expect lines == [
    "My support request (draft)",
    "Shopping: help buying food (once a week).",
    "Calls: not answered yet.",
    "Outings: not answered yet.",
    "Ask me for my full request.",
  ]

  tab.reload()
  expect copy_short(tab) == lines and tab.count(css(".who")) == 0
}

test "help that's turned down by four answers reads no help wanted, with nothing about the practice" {
  tab = open_topic("Calls", practice: ["Yes", "Yes", "Food", "Bus"])
  want(tab, [], questions: 12)
  expect heading(tab) == "Calls. Thank you."
  expect copy_short(tab) == [
    "My support request (draft)",
    "Shopping: not answered yet.",
    "Calls: no help wanted.",
    "Outings: not answered yet.",
    "Ask me for my full request.",
  ]
}

test "tapping one position throughout doesn't read as no help wanted" {
  position = css(each(".choice:first-child", ".choice:last-child"))
  tab = open_topic("Calls")
  answer(tab, List.filled(12, position))
  expect copy_short(tab)[2] == "Calls: not settled yet."
}

test "Copy short has what another tab has just changed, and changes nothing itself" {
  tab = open_anns_request()
  expect copy_short(tab) == anns_lines
  other = open_topic("Shopping", practice: [])
  other.click("Ask again about buying food")
  answer(other, ["Answer again"])
  stored = stored_form(tab)
  screen = tab.texts(css("article"))
  expect copy_short(tab)[1]
    == "Shopping: help carrying bags (once a week). Not settled: buying food."
  expect stored_form(tab) == stored and tab.texts(css("article")) == screen
}

test "Copy and Copy short share a notice, which lasts from the later tap" {
  tab = open_anns_request()
  tab.click("Copy")
  wait(10s)
  tab.click("Copy short")
  wait(14s)
  expect tab.is_visible("Copied.")
  wait(2s)
  expect not tab.is_visible("Copied.")
}

type RefusingCopier {}

RefusingCopier is Copier {
  fn write(self, _text: Str) -> Copier.write { :refused }
}

test "if the browser refuses Copy or Copy short, the notice says to try Print"
    with Copier = RefusingCopier {} {
  tab = open_anns_request()
  tab.click(each("Copy short", "Copy"))
  expect tab.texts(css(".tools [role=status]")) == ["This browser would not copy it. Try Print."]
}

test "Copy short's button is in the window, covers nothing, and isn't printed" {
  set_time_limit(120s)
  (width, height) = each((320, 568), (1280, 720))
  tab = open_anns_request()
  tab.resize(width, height)
  go_to(tab, "See my request")
  button = tab.bounding_box("Copy short")
  expect button.x >= 0.0 and button.x + button.width <= F64(width)
  expect button.y >= 0.0 and button.y + button.height <= F64(height)
  boxes = tab.bounding_boxes(css(".bar, .tools > *, article"))
  expect boxes.filter(box => box.overlaps(button)) == [button]
  expect not tab.overflows_horizontally(css("html"))
  expect tab.texts(css(".tools button")) == ["Print", "Copy", "Copy short"]
  tab.set_printing(true)
  expect not tab.is_visible("Copy short")
}
