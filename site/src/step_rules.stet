// What each of `Form.apply`'s claims says, in the same order, under its rule in README.md. In all
// of them, `earlier` is the form before the step, and `later` is the form after it.
part of form

// ## Two agreeing answers, asked in different ways

// The only reply that's ever recorded is the one that the person has just given.
spec fn no_reply_is_made_up(earlier: Form, by: Answerer, step: Step, later: Form) -> Bool {
  every need: Need {
    every reply: Reply {
      is_given = by == :me and step == :reply(need, reply)
      if later.own.inquiry(need).holds(reply) { is_given or earlier.own.inquiry(need).holds(reply) }
    }
  }
}

// A need stays as it is until the person answers it, or asks to change it.
spec fn other_needs_stay(earlier: Form, by: Answerer, step: Step, later: Form) -> Bool {
  every need: Need {
    (by == :me and could_change(step, need)) or later.own.inquiry(need) == earlier.own.inquiry(need)
  }
}

// Asking to answer again is a fresh start, except for firm help that the person wasn't shown.
spec fn asking_again_starts_afresh(earlier: Form, by: Answerer, step: Step, later: Form) -> Bool {
  if by == :me and step is :reopen(need, was_firm_help) {
    if was_firm_help or earlier.own.standing(need) != :firm(:help) {
      later.own.inquiry(need).current_round() is none
    }
  }
}

// The person's reply to a question that's due is always recorded, and no reply is ever lost. This
// is all that a step adds to a need's replies.
spec fn reply_to_record(earlier: Form, by: Answerer, step: Step, need: Need) -> [Reply] {
  if by == :me
      and step is :reply(about, reply)
      and about == need
      and earlier.own.awaits(need, reply) {
    [reply]
  } else {
    []
  }
}

// ## One position confirms nothing

// A review can put an answer in doubt, but can never confirm it or turn it into its opposite.
spec fn review_confirms_nothing(earlier: Form, step: Step, later: Form) -> Bool {
  if step is :review(_, _) {
    every need: Need {
      later.own.standing(need) == earlier.own.standing(need)
        or later.own.standing(need) == :open(:reopened)
    }
  }
}

// ## Conflicting replies are never a refusal

// Two out of three aren't enough: after a conflict, no one step makes the need firm.
spec fn conflict_stays_open(earlier: Form, later: Form) -> Bool {
  every need: Need {
    if earlier.own.inquiry(need).rounds.last() is some(round) and round.has_conflict() {
      later.own.standing(need) is :open(_)
    }
  }
}

// ## A practice comes first, and after a miss, turning help down takes four answers

// Only the person answers the practice, and they can't retake one that's finished and current.
spec fn practice_is_taken_only_when_due(
  earlier: Form,
  by: Answerer,
  step: Step,
  later: Form,
) -> Bool {
  identical(later.own.practices, earlier.own.practices)
    or (by == :me and step is :practice(drill, _, at) and earlier.own.practices.due(at) == drill)
}

// A practice changes no answer, and no statement of the request.
spec fn practice_changes_no_answer(earlier: Form, step: Step, later: Form) -> Bool {
  if step is :practice(_, _, _) {
    (every need: Need { later.own.inquiry(need) == earlier.own.inquiry(need) })
      and (every topic: Topic { later.own.pace(topic) == earlier.own.pace(topic) })
      and later.advice == earlier.advice
  }
}

// A reply makes its round shaky just if the latest finished practice has a miss.
spec fn miss_makes_reply_shaky(earlier: Form, by: Answerer, step: Step, later: Form) -> Bool {
  if by == :me and step is :reply(need, reply) and earlier.own.awaits(need, reply) {
    follows_shaky = earlier.own.inquiry(need).current_round() is some(current)
      and current.is_waiting()
      and current.is_shaky
    later.own.inquiry(need).rounds.last() is some(round)
      and round.is_shaky == (follows_shaky or earlier.own.practices.latest_has_miss())
  }
}

// A shaky round stays so, and no round that's over ever changes.
spec fn shaky_rounds_stay_so(earlier: Form, later: Form) -> Bool {
  every need: Need {
    every i, round in earlier.own.inquiry(need).rounds {
      i < later.own.inquiry(need).rounds.size
        and (round.is_waiting() or later.own.inquiry(need).rounds[i] == round)
        and (not round.is_shaky or later.own.inquiry(need).rounds[i].is_shaky)
    }
  }
}

// After a miss, no step turns help down unless it completes four replies that agree.
spec fn refusal_after_miss_takes_four(earlier: Form, later: Form) -> Bool {
  every need: Need {
    if earlier.own.practices.latest_has_miss() and later.own.standing(need) == :firm(:alone) {
      earlier.own.standing(need) == :firm(:alone) or later.own.inquiry(need).has_four_refusals()
    }
  }
}

// ## Firm help leaves the request only when the person asks twice

// No ordinary step takes firm help away, whatever has happened since its screen was drawn.
spec fn firm_help_stays(earlier: Form, by: Answerer, step: Step, later: Form) -> Bool {
  every need: Need {
    if earlier.own.standing(need) == :firm(:help) {
      later.own.standing(need) == :firm(:help) or (by == :me and could_withdraw(step, need))
    }
  }
}

// ## How often lasts just as long as the wish for help

// How often is recorded as it's given, and counts while help is firmly wanted.
spec fn pace_is_recorded(by: Answerer, step: Step, later: Form) -> Bool {
  if by == :me and step is :set_pace(topic, pace) and later.own.wants_help_with(topic) {
    later.own.pace(topic) == pace
  }
}

// It appears only by the person giving it, so one that has left the request never comes back.
spec fn old_pace_never_returns(earlier: Form, by: Answerer, step: Step, later: Form) -> Bool {
  every topic: Topic {
    if later.own.pace(topic) is some(pace) {
      earlier.own.pace(topic) == pace or (by == :me and step == :set_pace(topic, pace))
    }
  }
}

// It stays while any firm wish for help does, unless the person asks to change it.
spec fn pace_stays_with_help(earlier: Form, by: Answerer, step: Step, later: Form) -> Bool {
  every topic: Topic {
    if earlier.own.pace(topic) is some(pace) and later.own.wants_help_with(topic) {
      later.own.pace(topic) == pace or (by == :me and could_change_pace(step, topic))
    }
  }
}

// ## A helper's answers stay the helper's

// A helper can't touch the person's answers, and all that they add is under their own name.
spec fn helper_adds_only_own_advice(earlier: Form, by: Answerer, later: Form) -> Bool {
  if by is :helper(name) {
    identical(later.own, earlier.own)
      and every advice in later.advice { advice.helper == name or earlier.advice.has(advice) }
  }
}

// Nobody else can take a helper's answer away.
spec fn only_its_helper_removes_advice(earlier: Form, by: Answerer, later: Form) -> Bool {
  every advice in earlier.advice { by == :helper(advice.helper) or later.advice.has(advice) }
}

// The person's steps leave every helper's answer as it is.
spec fn person_changes_no_advice(earlier: Form, by: Answerer, later: Form) -> Bool {
  if by == :me { later.advice == earlier.advice }
}

// What a helper says is recorded as they said it, and leaves what they said of other needs.
spec fn advice_is_recorded(earlier: Form, by: Answerer, step: Step, later: Form) -> Bool {
  if by is :helper(name) and step is :advise(need, wish) {
    later.advice_from(name, need) == wish
      and every advice in earlier.advice { advice.need == need or later.advice.has(advice) }
  }
}

// Nothing that a helper does can erase the person's "I disagree".
spec fn disagreement_outlasts_helper(earlier: Form, by: Answerer, later: Form) -> Bool {
  every advice: Advice {
    if by != :me and earlier.verdict(:advice(advice)) == :change {
      later.verdict(:advice(advice)) == :change
    }
  }
}

// ## The person reviews each statement

// Only the person reviews, and each step of theirs reviews no more than the statement it names.
spec fn no_verdict_is_made_up(earlier: Form, by: Answerer, step: Step, later: Form) -> Bool {
  every review in later.reviews {
    earlier.reviews.has(review)
      or (by == :me
        and step is :review(statement, verdict)
        and review == review_after(statement, verdict))
  }
}

// The person's verdict on a statement in their request is never ignored.
spec fn verdict_is_heard(earlier: Form, by: Answerer, step: Step, later: Form) -> Bool {
  if by == :me and step is :review(statement, verdict) and earlier.statements().has(statement) {
    match (verdict, statement) {
      (:keep, _) => identical(later.own, earlier.own) and later.verdict(statement) == :keep
      (:change, :own(need, _)) => later.own.standing(need) == :open(:reopened)
      (:change, :pace(topic, _)) => later.own.pace(topic) is none
      (:change, :advice(_)) => later.verdict(statement) == :change
    }
  }
}

// A statement that leaves the request takes its review with it, and is checked again if it
// returns. Only "I disagree" waits for it.
spec fn verdict_goes_with_statement(later: Form) -> Bool {
  every review in later.reviews {
    later.statements().has(review.statement)
      or review is Review { statement: :advice(_), verdict: :change }
  }
}

// Otherwise a verdict stands until the person gives another on the same statement.
spec fn verdict_stands(earlier: Form, by: Answerer, step: Step, later: Form) -> Bool {
  every review in earlier.reviews {
    later.reviews.has(review)
      or not later.statements().has(review.statement)
      or (by == :me
        and step is :review(statement, verdict)
        and review_after(statement, verdict).statement == review.statement)
  }
}

// ## Words that these and other claims use

// Whether a step answers this need, or asks to answer it again.
pub spec fn could_change(step: Step, need: Need) -> Bool {
  match step {
    :reply(about, _) | :reopen(about, _) | :review(:own(about, _), :change) => about == need
    else => false
  }
}

// Whether a step could take firm help with this need out of the request.
pub spec fn could_withdraw(step: Step, need: Need) -> Bool {
  step == :reopen(need, true) or step == :review(:own(need, :firm(:help)), :change)
}

spec fn could_change_pace(step: Step, topic: Topic) -> Bool {
  match step {
    :set_pace(about, _) | :review(:pace(about, _), :change) => about == topic
    else => false
  }
}
