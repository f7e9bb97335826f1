fn reply(way: Way, help_side: Side, tapped: Side?, layout: Layout = :across) -> Reply {
  Reply { question: Question { way, layout, help_side }, tapped, at: Clock.now() }
}

test "the same wish, in two ways and on two sides, is confirmed" {
  expect confirmed_by(reply(:yes_or_no, :first, :first), reply(:pictures, :second, :second))
    == :help
  expect confirmed_by(reply(:yes_or_no, :first, :second), reply(:pictures, :second, :first))
    == :alone
}

test "agreeing twice isn't enough if the way or the side is the same" {
  expect confirmed_by(reply(:pictures, :first, :first), reply(:pictures, :second, :second)) is none
  expect confirmed_by(reply(:yes_or_no, :first, :first), reply(:pictures, :first, :first)) is none
}

test "the top choice and the right-hand one may be the same spot, so they confirm nothing" {
  top = reply(:sentence, :first, :first, layout: :down)
  expect confirmed_by(top, reply(:pictures, :second, :second)) is none
}

test "being unsure neither confirms nor conflicts" {
  unsure = reply(:yes_or_no, :first, none)
  other = reply(:pictures, :second, each(none, some(Side.first), some(Side.second)))
  expect confirmed_by(unsure, other) is none
  expect not are_in_conflict(unsure, other)
}

test "replies that mean different things conflict" {
  (yes, alone) = (reply(:yes_or_no, :first, :first), reply(:pictures, :second, :first))
  expect are_in_conflict(yes, alone)
  expect confirmed_by(yes, alone) is none
}
