// What holds over a whole form, however many steps and sittings it takes.
import ./afresh
import ./form { Answerer, Form, Step, could_change }
import ./needs { Need, Topic }
import ./questions { Reply, Side, Wish, opposite }
import ./rhythm

// One spot on the screen falls on one of two choices that are side by side, and on one of two that
// are stacked.
pub data Spot { across: Side, down: Side }

spec fn stays_on(reply: Reply, spot: Spot) -> Bool {
  reply.tapped is none
    or reply.tapped == if reply.question.layout == :across { spot.across } else { spot.down }
}

// Whether the person, and not a helper, gave this reply at some point.
spec fn gave(steps: [(Answerer, Step)], need: Need, reply: Reply) -> Bool {
  steps.has((:me, :reply(need, reply)))
}

// Fills in a new form by taking each step in turn, as the page does.
pub fn fill_in(steps: [(Answerer, Step)]) -> Form {
  // Nothing is firm unless the person said it twice, when asked in two different ways.
  claim every need: Need {
    if result.own.standing(need) is :firm(wish) {
      any a: Reply {
        any b: Reply {
          gave(steps, need, a)
            and gave(steps, need, b)
            and a.wish() == wish
            and b.wish() == wish
            and a.question.way != b.question.way
        }
      }
    }
  }

  // Whichever spot you pick, nothing is firm unless the person chose something away from it.
  claim every need: Need {
    every spot: Spot {
      if result.own.standing(need) is :firm(_) {
        any reply: Reply { gave(steps, need, reply) and not stays_on(reply, spot) }
      }
    }
  }

  var form = Form()
  for done, (by, step) in steps {
    invariant every need: Need {
      every reply: Reply {
        if form.own.inquiry(need).holds(reply) { gave(steps[..done], need, reply) }
      }
    }

    form.apply(by, step)
  }

  form
}

// The person finishes whatever is left of a practice, with the tap that `taps` has for each drill.
fn finish_practice(edit form: Form, taps: [Side?; 4], at: Moment) {
  claim form.own.practices.due(at) is none
  claim every need: Need { form.own.inquiry(need) == (old form).own.inquiry(need) }

  form.apply(:me, :practice(:is_bus, taps[0], at))
  form.apply(:me, :practice(:is_food, taps[1], at))
  form.apply(:me, :practice(:eat, taps[2], at))
  form.apply(:me, :practice(:ride, taps[3], at))
}

// In any form, the person takes a whole practice. Returns whether their next reply would be shaky.
pub fn take_practice(edit form: Form, taps: [Side?; 4], at: Moment) -> Bool {
  proved require form.own.practices.due(at) == :is_bus

  // Only the expected choices get through without a miss.
  claim result
    == not (taps[0] == :first and taps[1] == :second and taps[2] == :second and taps[3] == :first)

  // One spot on the screen never does, and nor does tapping by turns.
  claim if taps[0] == taps[1] and taps[2] == taps[3] { result }
  claim if taps[0] == taps[2] and taps[1] == taps[3] { result }

  finish_practice(edit form, taps, at)
  form.own.practices.latest_has_miss()
}

// When a reply is given, and how the person answers any practice that's due before it.
pub data Occasion { at: Moment, practice: [Side?; 4] }

// The person taps the choice that means `wish`, in the question that's due. Returns whether that
// reply was shaky.
fn say(edit form: Form, need: Need, wish: Wish, occasion: Occasion) -> Bool {
  claim afresh.is_answered((old form).own.inquiry(need), form.own.inquiry(need), wish, result)

  finish_practice(edit form, occasion.practice, occasion.at)
  is_shaky = form.own.practices.latest_has_miss()
  question = form.own.next_question(need) else return false
  tapped = if wish == :help { question.help_side } else { opposite(question.help_side) }
  afresh.give(edit form, need, Reply { question, tapped, at: occasion.at }, wish)
  is_shaky
}

// Starts a need afresh in any form, and answers it twice, with other steps in between. Returns
// whether either reply was shaky.
pub fn answer_twice(
  edit form: Form,
  need: Need,
  first: Wish,
  between: [(Answerer, Step)],
  second: Wish,
  occasions: [Occasion; 2],
) -> Bool {
  proved require every (by, step) in between { by != :me or not could_change(step, need) }

  // Two answers that agree are always heard, but for a shaky "on my own". Two that don't agree
  // always leave the need open.
  claim form.own.standing(need)
    == if first != second {
      :open(:mixed)
    } else if first == :alone and result {
      :open(:needs_four)
    } else {
      :firm(first)
    }

  form.apply(:me, form.reopening(need))
  is_first_shaky = say(edit form, need, first, occasions[0])
  spec after_one = form.own.inquiry(need)
  for (by, step) in between {
    invariant form.own.inquiry(need) == after_one

    form.apply(by, step)
  }

  is_second_shaky = say(edit form, need, second, occasions[1])
  spec after_two = form.own.inquiry(need)
  proof afresh.one_round_decides(after_two, first, second, is_first_shaky or is_second_shaky)
  is_first_shaky or is_second_shaky
}

// Starts a need afresh in any form, and says "on my own" for as long as it's asked, up to four
// times.
pub fn decline_four_times(edit form: Form, need: Need, occasions: [Occasion; 4]) {
  // That's always enough, however the practices go.
  claim form.own.standing(need) == :firm(:alone)

  form.apply(:me, form.reopening(need))
  first = say(edit form, need, :alone, occasions[0])
  second = say(edit form, need, :alone, occasions[1])
  spec after_two = form.own.inquiry(need)
  third = say(edit form, need, :alone, occasions[2])
  spec after_three = form.own.inquiry(need)
  fourth = say(edit form, need, :alone, occasions[3])
  proof afresh.two_more_are_enough(
    after_two,
    after_three,
    form.own.inquiry(need),
    (first or second, third, fourth),
  )
}

// In any form, the person taps one side and the other by turns, straight through a new topic. A
// practice that comes in between takes four taps, so it leaves the turns in step.
pub fn tap_by_turns(edit form: Form, topic: Topic, start: Side, occasions: [Occasion]) {
  proved require every need in topic.needs() { form.own.standing(need) == :not_asked }

  // Wherever they stop, nothing is firm.
  claim every need in topic.needs() { form.own.standing(need) is not :firm(_) }

  for done, occasion in occasions {
    invariant every need in topic.needs() {
      rhythm.is_on_beat(form.own.inquiry(need), need, done, start)
    }

    finish_practice(edit form, occasion.practice, occasion.at)
    proof rhythm.next_keeps_time(form.own, topic, done, start)
    some(:about(need, question)) = form.own.prompts(topic).first() else return
    rhythm.tap(edit form, need, question, done, start, occasion.at)
    prove every it in topic.needs() {
      rhythm.is_on_beat(form.own.inquiry(it), it, done + 1, start)
    } by {
      rhythm.others_wait(form.own.inquiry(it), need, it, done, start)
    }
  }
}
