import ./questions { Way }
import ./testing/forms { side_for }

const plain_opening = Opening { style: :plain, help_side: :first }

fn add_tap(edit inquiry: Inquiry, side: Side?, is_shaky: Bool = false) {
  question = inquiry.next_question(plain_opening) else panic("nothing is being asked")
  expect inquiry.add(plain_opening, Reply { question, tapped: side, at: Clock.now() }, is_shaky)
}

// Answers each question with the next wish, wherever that choice is.
fn add_wishes(edit inquiry: Inquiry, wishes: [Wish?], is_shaky: Bool = false) {
  for wish in wishes {
    question = inquiry.next_question(plain_opening) else panic("nothing is being asked")
    add_tap(edit inquiry, side_for(question, wish), is_shaky: is_shaky)
  }
}

fn after_saying(wishes: [Wish?]) -> Inquiry {
  var inquiry = Inquiry()
  add_wishes(edit inquiry, wishes)
  inquiry
}

fn ways(inquiry: Inquiry) -> List<Way> { inquiry.replies().map(reply => reply.question.way) }

expect Inquiry().standing() == :not_asked
expect after_saying([:help]).standing() == :open(:asked_once)
expect after_saying([:help, :help]).standing() == :firm(:help)
expect after_saying([:alone, :alone]).standing() == :firm(:alone)
expect after_saying([:help, :alone]).standing() == :open(:mixed)
expect after_saying([:alone, none]).standing() == :open(:unsure)

test "two replies out of three aren't enough after a conflict" {
  var inquiry = after_saying([:help, :alone, :alone])
  expect inquiry.standing() == :open(:mixed)
  add_wishes(edit inquiry, [:alone])
  expect inquiry.standing() == :firm(:alone)
  expect inquiry.has_wavered()
  expect ways(inquiry) == [:yes_or_no, :pictures, :sentence, :sorting]
}

test "a need is left open after a second conflict" {
  inquiry = after_saying([:help, :alone, :alone, :help])
  expect inquiry.standing() == :open(:mixed)
  expect inquiry.next_question(plain_opening) is none
}

test "being unsure changes the style at once, and being unsure again leaves the need open" {
  inquiry = after_saying([none, none])
  expect ways(inquiry) == [:yes_or_no, :sentence]
  expect inquiry.standing() == :open(:unsure)
  expect inquiry.next_question(plain_opening) is none
  expect not inquiry.has_wavered()
}

test "a reopened need takes two new replies, even if it was halfway through a round" {
  var inquiry = after_saying([:help])
  inquiry.reopen()
  expect inquiry.standing() == :open(:reopened)
  add_wishes(edit inquiry, [:help])
  expect inquiry.standing() == :open(:asked_once)
  add_wishes(edit inquiry, [:help])
  expect inquiry.standing() == :firm(:help)
}

test "a reply that's sent twice counts once" {
  var inquiry = after_saying([:help])
  expect not inquiry.add(plain_opening, inquiry.replies()[0], false)
  expect inquiry.replies().size == 1
}

test "tapping one side confirms nothing, however often the need is reopened" (side: Side) {
  var inquiry = Inquiry()
  for _ in 0..4 {
    while inquiry.next_question(plain_opening) is not none {
      add_tap(edit inquiry, side)
      expect inquiry.standing() is :open(_)
    }

    inquiry.reopen()
  }

  expect inquiry.replies().size == 16
}

test "whatever came before, meaning one thing twice after a fresh start makes it firm" (
  earlier: List<Side?>,
  wish: Wish,
) {
  var inquiry = Inquiry()
  for side in earlier {
    if inquiry.next_question(plain_opening) is none { inquiry.reopen() }
    add_tap(edit inquiry, side)
    expect inquiry.replies_that_count() <= 4
  }

  inquiry.reopen()
  add_wishes(edit inquiry, [wish, wish])
  expect inquiry.standing() == :firm(wish)
}

test "replies that differ are settled only by two that agree, and that come after they differed" {
  meanings: List<Wish?> = [Wish.help, Wish.alone, none]
  var inquiry = Inquiry(), said = List<Wish>()
  while inquiry.next_question(plain_opening) is not none {
    meaning = meanings[each(0..3)]
    add_wishes(edit inquiry, [meaning])
    if meaning is some(wish) { said.push(wish) }
    match said {
      [:help, :alone, one, other] | [:alone, :help, one, other] if one == other => {
        expect inquiry.standing() == :firm(one)
      }
      else => expect (inquiry.standing() == :open(:mixed)) == (said.has(:help) and said.has(:alone))
    }
  }
}

test "after a shaky on my own twice, the next two replies decide, and there's no third round" {
  shaky_at = each(0, 1)
  endings: List<(List<Wish?>, Standing, Standing)> = [
    ([Wish.alone, Wish.alone], :open(:needs_four), :firm(:alone)),
    ([Wish.alone, Wish.help], :open(:needs_four), :open(:mixed)),
    ([Wish.alone, none], :open(:needs_four), :open(:unsure)),
    ([Wish.help, Wish.help], :open(:mixed), :open(:mixed)),
    ([Wish.help, Wish.alone], :open(:mixed), :open(:mixed)),
    ([Wish.help, none], :open(:mixed), :open(:mixed)),
    ([none], :open(:unsure), :open(:unsure)),
  ]

  (wishes, after_third, at_end) = endings[each(0..7)]
  var inquiry = Inquiry()
  add_wishes(edit inquiry, [:alone], is_shaky: shaky_at == 0)
  expect inquiry.standing() == :open(:asked_once)
  add_wishes(edit inquiry, [:alone], is_shaky: shaky_at == 1)
  expect inquiry.standing() == :open(:needs_four)
  add_wishes(edit inquiry, wishes[..1], is_shaky: each(false, true))
  expect inquiry.standing() == after_third
  add_wishes(edit inquiry, wishes[1..], is_shaky: each(false, true))
  expect inquiry.standing() == at_end
  expect inquiry.next_question(plain_opening) is none
}

test "in a second round, on my own twice is enough only if neither of those two is shaky" {
  openings: List<(List<Wish?>, Doubt)> = [
    ([Wish.help, Wish.alone], :mixed),
    ([Wish.alone, none], :unsure),
    ([none], :unsure),
  ]

  (first_round, doubt) = openings[each(0..3)]
  (third, fourth) = (each(false, true), each(false, true))
  var inquiry = Inquiry()
  add_wishes(edit inquiry, first_round, is_shaky: each(false, true))
  add_wishes(edit inquiry, [:alone], is_shaky: third)
  add_wishes(edit inquiry, [:alone], is_shaky: fourth)
  expect inquiry.standing() == if third or fourth { :open(doubt) } else { :firm(:alone) }
  expect inquiry.next_question(plain_opening) is none
}

test "four shaky replies from a fresh start are in four ways, whichever style they begin in" {
  var inquiry = Inquiry()
  for _ in 0..each(0..3) {
    add_wishes(edit inquiry, [none])
    inquiry.reopen()
  }

  add_wishes(edit inquiry, [:alone, :alone, :alone, :alone], is_shaky: true)
  expect inquiry.standing() == :firm(:alone)
  expect Set.of(ways(inquiry).reversed()[..4]).size == 4
}
