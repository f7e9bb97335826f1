import ./questions { Way, opposite }

const plain_opening = Opening { style: :plain, help_side: :first }

fn tap(edit inquiry: Inquiry, side: Side?) {
  question = inquiry.next_question(plain_opening) else panic("nothing is being asked")
  expect inquiry.add(plain_opening, Reply { question, tapped: side, at: Clock.now() })
}

// Answers each question with the next wish, wherever that choice is.
fn say(edit inquiry: Inquiry, wishes: [Wish?]) {
  for wish in wishes {
    question = inquiry.next_question(plain_opening) else panic("nothing is being asked")
    side =
      wish.map(it => if it == :help { question.help_side } else { opposite(question.help_side) })
    tap(edit inquiry, side)
  }
}

fn after_saying(wishes: [Wish?]) -> Inquiry {
  var inquiry = Inquiry()
  say(edit inquiry, wishes)
  inquiry
}

fn ways(inquiry: Inquiry) -> List<Way> { inquiry.replies().map(reply => reply.question.way) }

expect Inquiry().standing() == :not_asked
expect after_saying([:help]).standing() == :open(:asked_once)
expect after_saying([:help, :help]).standing() == :firm(:help)
expect after_saying([:alone, :alone]).standing() == :firm(:alone)
expect after_saying([:help, :alone]).standing() == :open(:mixed)
expect after_saying([:alone, none]).standing() == :open(:unsure)

test "two replies out of three aren't enough after a conflict" {
  var inquiry = after_saying([:help, :alone, :alone])
  expect inquiry.standing() == :open(:mixed)
  say(edit inquiry, [:alone])
  expect inquiry.standing() == :firm(:alone)
  expect inquiry.has_wavered()
  expect ways(inquiry) == [:yes_or_no, :pictures, :sentence, :sorting]
}

test "a need is left open after a second conflict" {
  inquiry = after_saying([:help, :alone, :alone, :help])
  expect inquiry.standing() == :open(:mixed)
  expect inquiry.next_question(plain_opening) is none
}

test "being unsure changes the style at once, and being unsure again leaves the need open" {
  inquiry = after_saying([none, none])
  expect ways(inquiry) == [:yes_or_no, :sentence]
  expect inquiry.standing() == :open(:unsure)
  expect inquiry.next_question(plain_opening) is none
  expect not inquiry.has_wavered()
}

test "a reopened need takes two new replies, even if it was halfway through a round" {
  var inquiry = after_saying([:help])
  inquiry.reopen()
  expect inquiry.standing() == :open(:reopened)
  say(edit inquiry, [:help])
  expect inquiry.standing() == :open(:asked_once)
  say(edit inquiry, [:help])
  expect inquiry.standing() == :firm(:help)
}

test "a reply that's sent twice counts once" {
  var inquiry = after_saying([:help])
  expect not inquiry.add(plain_opening, inquiry.replies()[0])
  expect inquiry.replies().size == 1
}

test "tapping one side confirms nothing, however often the need is reopened" (side: Side) {
  var inquiry = Inquiry()
  for _ in 0..4 {
    while inquiry.next_question(plain_opening) is not none {
      tap(edit inquiry, side)
      expect inquiry.standing() is :open(_)
    }

    inquiry.reopen()
  }

  expect inquiry.replies().size == 16
}

test "whatever came before, meaning one thing twice after a fresh start makes it firm" (
  earlier: List<Side?>,
  wish: Wish,
) {
  var inquiry = Inquiry()
  for side in earlier {
    if inquiry.next_question(plain_opening) is none { inquiry.reopen() }
    tap(edit inquiry, side)
    expect inquiry.replies_that_count() <= 4
  }

  inquiry.reopen()
  say(edit inquiry, [wish, wish])
  expect inquiry.standing() == :firm(wish)
}

test "replies that differ are settled only by two that agree, and that come after they differed" {
  meanings: List<Wish?> = [Wish.help, Wish.alone, none]
  var inquiry = Inquiry(), said = List<Wish>()
  while inquiry.next_question(plain_opening) is not none {
    meaning = meanings[each(0..3)]
    say(edit inquiry, [meaning])
    if meaning is some(wish) { said.push(wish) }
    match said {
      [:help, :alone, one, other] | [:alone, :help, one, other] if one == other => {
        expect inquiry.standing() == :firm(one)
      }
      else => expect (inquiry.standing() == :open(:mixed)) == (said.has(:help) and said.has(:alone))
    }
  }
}
