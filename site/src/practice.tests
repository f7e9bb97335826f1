import ./testing/forms { expected_sides }

fn tap_each(edit practices: Practices, taps: [Side?], at: Moment) {
  for tapped in taps {
    practices.add(practices.due(at) else panic("none is due"), tapped, at)
  }
}

fn after_tapping(taps: [Side?]) -> Practices {
  var practices = Practices()
  tap_each(edit practices, taps, Clock.now())
  practices
}

test "anything but the expected choice is a miss" {
  choices: List<Side?> = [Side.first, Side.second, none]
  taps = List.filled_by(4, _ => choices[each(0..3)])
  practice = after_tapping(taps).latest_finished() else panic("it isn't finished")
  expect practice.has_miss() == (taps != expected_sides)
  expect practice.hits(:yes_or_no) == [0, 1].count(i => taps[i] == expected_sides[i])
  expect practice.hits(:pictures) == [2, 3].count(i => taps[i] == expected_sides[i])
}

test "a practice lasts 12 hours from its first reply, and can't be retaken sooner" {
  began = Clock.now()
  var practices = after_tapping([none])
  tap_each(edit practices, expected_sides[1..], began + 11h)
  finished = practices.finished()
  for drill in Drill.all { practices.add(drill, drill.expected, began + 12h - 1ms) }
  expect practices.finished() == finished and finished.size == 1
  expect practices.due(began + 12h - 1ms) is none
  expect practices.due(began + 12h) == :is_bus
}

test "an unfinished practice carries on while it's current, and then starts again" {
  began = Clock.now()
  var practices = after_tapping([none, none, none])
  expect practices.due(began + 11h) == :ride
  practices.add(:ride, :first, began + 12h)
  expect practices.finished().is_empty()
  tap_each(edit practices, expected_sides, began + 12h)
  expect practices.finished() == [Practice { began: began + 12h, taps: expected_sides }]
}

test "a reply that's sent twice counts once" {
  var practices = after_tapping([Side.first])
  practices.add(:is_bus, :first, Clock.now())
  expect practices.due(Clock.now()) == :is_food
}

test "setting the date back a little brings no retake, but a practice in the wrong year is over" {
  practices = after_tapping(expected_sides)
  expect practices.due(Clock.now() - 1h) is none
  expect practices.due(Clock.now() - 365 * 24h) == :is_bus
}
