// What holds over a whole form, however many steps and sittings it takes.
import ./form { Answerer, Form, Step, could_change }
import ./needs { Need, Topic }
import ./questions { Reply, Side, Wish, opposite }
import ./rhythm

// One spot on the screen falls on one of two choices that are side by side, and on one of two that
// are stacked.
pub data Spot { across: Side, down: Side }

spec fn stays_on(reply: Reply, spot: Spot) -> Bool {
  reply.tapped is none
    or reply.tapped == if reply.question.layout == :across { spot.across } else { spot.down }
}

// Whether the person, and not a helper, gave this reply at some point.
spec fn gave(steps: [(Answerer, Step)], need: Need, reply: Reply) -> Bool {
  steps.has((:me, :reply(need, reply)))
}

// Fills in a new form by taking each step in turn, as the page does.
pub fn fill_in(steps: [(Answerer, Step)]) -> Form {
  // Nothing is firm unless the person said it twice, when asked in two different ways.
  claim every need: Need {
    if result.own.standing(need) is :firm(wish) {
      any a: Reply {
        any b: Reply {
          gave(steps, need, a)
            and gave(steps, need, b)
            and a.wish() == wish
            and b.wish() == wish
            and a.question.way != b.question.way
        }
      }
    }
  }

  // Whichever spot you pick, nothing is firm unless the person chose something away from it.
  claim every need: Need {
    every spot: Spot {
      if result.own.standing(need) is :firm(_) {
        any reply: Reply { gave(steps, need, reply) and not stays_on(reply, spot) }
      }
    }
  }

  var form = Form()
  for done, (by, step) in steps {
    invariant every need: Need {
      every reply: Reply {
        if form.own.inquiry(need).holds(reply) { gave(steps[..done], need, reply) }
      }
    }

    form.apply(by, step)
  }

  form
}

// The person taps the choice that means `wish`, in the question that's due.
fn say(edit form: Form, need: Need, wish: Wish, at: Moment) {
  question = form.own.next_question(need) else return
  tapped = if wish == :help { question.help_side } else { opposite(question.help_side) }
  form.apply(:me, :reply(need, Reply { question, tapped, at }))
}

// Starts a need afresh in any form, and answers it twice, with other steps in between.
pub fn answer_twice(
  edit form: Form,
  need: Need,
  first: Wish,
  between: [(Answerer, Step)],
  second: Wish,
  at: Moment,
) {
  proved require every (by, step) in between { by != :me or not could_change(step, need) }

  // Two answers that agree are always heard, and two that don't always leave the need open.
  claim form.own.standing(need) == if first == second { :firm(first) } else { :open(:mixed) }

  form.apply(:me, :reopen(need))
  say(edit form, need, first, at)
  spec after_one = form.own.inquiry(need)
  for (by, step) in between {
    invariant form.own.inquiry(need) == after_one

    form.apply(by, step)
  }

  say(edit form, need, second, at)
}

// In any form, the person taps one side and the other by turns, straight through a new topic.
pub fn tap_by_turns(edit form: Form, topic: Topic, start: Side, taps: Size, at: Moment) {
  proved require every need in topic.needs() { form.own.standing(need) == :not_asked }

  // Wherever they stop, nothing is firm.
  claim every need in topic.needs() { form.own.standing(need) is not :firm(_) }

  for done in 0..taps {
    invariant every need in topic.needs() {
      rhythm.is_on_beat(form.own.inquiry(need), need, done, start)
    }

    proof rhythm.next_keeps_time(form.own, topic, done, start)
    some(:about(need, question)) = form.own.prompts(topic).first() else return
    rhythm.tap(edit form, need, question, done, start, at)
    prove every it in topic.needs() {
      rhythm.is_on_beat(form.own.inquiry(it), it, done + 1, start)
    } by {
      rhythm.others_wait(form.own.inquiry(it), need, it, done, start)
    }
  }
}
