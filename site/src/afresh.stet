// The proofs of `promises.answer_twice` and `promises.decline_four_times`. They follow one need
// from a fresh start, a reply at a time. The page uses none of this.
import ./form { Form }
import ./inquiry { Inquiry }
import ./needs { Need }
import ./questions { Reply, Wish }
import ./rounds { Round, style_after }

spec fn opens_with(round: Round, wish: Wish) -> Bool {
  round.first.wish() == wish and round.first.question.way == round.style.opening
}

spec fn closes_with(round: Round, wish: Wish) -> Bool {
  round.second is some(second) and second.wish() == wish and second.question == round.recheck()
}

// What becomes of an inquiry when the person says `wish` to whatever question is due.
pub spec fn is_answered(earlier: Inquiry, later: Inquiry, wish: Wish, is_shaky: Bool) -> Bool {
  opaque

  size = earlier.rounds.size
  later.set_aside == earlier.set_aside
    and if earlier.current_round() is some(round) and round.is_waiting() {
      later.rounds.size == size
        and (size == 1 or later.rounds[size - 2] == earlier.rounds[size - 2])
        and later.rounds[size - 1] == Round {
          ..round,
          second: later.rounds[size - 1].second,
          is_shaky: round.is_shaky or is_shaky,
        }
        and closes_with(later.rounds[size - 1], wish)
    } else if size >= earlier.set_aside + 2
        or (earlier.current_round() is some(round)
          and round.confirmed() is not none
          and not round.is_shaky_refusal()) {
            later == earlier
          } else {
            later.rounds.size == size + 1
              and (size == 0
                or (later.rounds[size - 1] == earlier.rounds[size - 1]
                  and later.rounds[size].style == style_after(earlier.rounds[size - 1].style)))
              and opens_with(later.rounds[size], wish)
              and later.rounds[size].second is none
              and later.rounds[size].is_shaky == is_shaky
          }
}

// Gives a reply that's due, and that means `wish`.
pub fn give(edit form: Form, need: Need, reply: Reply, wish: Wish) {
  proved require form.own.awaits(need, reply) and reply.wish() == wish
  spec earlier = (old form).own.inquiry(need)
  spec is_shaky = (old form).own.practices.latest_has_miss()
  claim is_answered(earlier, form.own.inquiry(need), wish, is_shaky)

  form.apply(:me, :reply(need, reply))
  spec later = form.own.inquiry(need)
  spec size = earlier.rounds.size
  prove if earlier.current_round() is some(round) and round.is_waiting() {
    later.rounds.size == size
  }

  prove if earlier.current_round() is some(round) and round.is_waiting() {
    later.rounds[size - 1] == Round { ..round, second: reply, is_shaky: round.is_shaky or is_shaky }
      and reply.question == round.recheck()
  }

  spec is_waiting = earlier.current_round() is some(round) and round.is_waiting()
  prove is_waiting or later.rounds.size == size + 1
  prove is_waiting or size < earlier.set_aside + 2
  prove is_waiting
    or not (earlier.current_round() is some(round)
      and round.confirmed() is not none
      and not round.is_shaky_refusal())
  prove is_waiting or size == 0 or later.rounds[size - 1] == earlier.rounds[size - 1]
  prove is_waiting
    or size == 0
    or later.rounds[size].style == style_after(earlier.rounds[size - 1].style)
  prove is_waiting or opens_with(later.rounds[size], wish)
  prove is_waiting
    or (later.rounds[size].second is none and later.rounds[size].is_shaky == is_shaky)
}

// There's been one whole round since the fresh start.
pub spec fn has_one_round(inquiry: Inquiry, first: Wish, second: Wish, is_shaky: Bool) -> Bool {
  opaque

  inquiry.rounds.size == inquiry.set_aside + 1
    and opens_with(inquiry.rounds[inquiry.set_aside], first)
    and closes_with(inquiry.rounds[inquiry.set_aside], second)
    and inquiry.rounds[inquiry.set_aside].is_shaky == is_shaky
}

pub proof fn one_round_decides(inquiry: Inquiry, first: Wish, second: Wish, is_shaky: Bool) {
  require has_one_round(inquiry, first, second, is_shaky)
  claim if first != second { inquiry.standing() == :open(:mixed) }
  claim if first == second and (first == :help or not is_shaky) {
    inquiry.standing() == :firm(first)
  }

  claim if first == :alone and second == :alone and is_shaky {
    inquiry.standing() == :open(:needs_four)
  }
}

pub proof fn two_more_are_enough(
  two: Inquiry,
  three: Inquiry,
  four: Inquiry,
  shaky: (Bool, Bool, Bool),
) {
  require has_one_round(two, :alone, :alone, shaky.0)
  require is_answered(two, three, :alone, shaky.1) and is_answered(three, four, :alone, shaky.2)
  claim four.standing() == :firm(:alone)

  prove if shaky.0 { four.is_declined_four_times() } else { four == two }
}
