// The whole form. Every change to it is a step that someone takes, and `Form.apply` decides what
// that someone may do.
import json { Json }
import ./answers { Answers }
import ./needs { Need, Pace, Topic }
import ./practice { Drill }
import ./questions { Reply, Side, Wish }
import ./statements { Advice, Statement, own_statements }

pub type Answerer = me | helper(name: Text)

pub type Verdict is Json = keep | change

// `was_firm_help` is about what the person was shown, which another tab may since have changed.
pub type Step =
  | practice(Drill, tapped: Side?, at: Moment)
  | reply(Need, Reply)
  | reopen(Need, was_firm_help: Bool)
  | set_pace(Topic, Pace?)
  | review(Statement, Verdict)
  | advise(Need, Wish?)

// A review is of one exact statement, so it says nothing about whatever replaces that statement.
data Review is Json { statement: Statement, verdict: Verdict }

pub type Form {
  pub readonly own: Answers,
  pub readonly advice: List<Advice>,
  reviews: List<Review>,
}

pub Form is Json

pub fn Form.new() -> Form { Form { own: Answers(), advice: [], reviews: [] } }

// The request, in the order that it's reviewed.
pub fn Form.statements(self) -> List<Statement> {
  // What's put in the person's mouth comes from their own answers alone.
  claim every statement in result {
    match statement {
      :own(need, standing) => standing == @own.standing(need) and standing != :not_asked
      :pace(topic, pace) => @own.pace(topic) == pace
      :advice(advice) => @advice.has(advice)
    }
  }

  claim every advice in @advice { result.has(:advice(advice)) }
  claim every need: Need {
    @own.standing(need) == :not_asked or result.has(:own(need, @own.standing(need)))
  }

  Topic.all.flat_map(topic => own_statements(@own, topic)) + @advice.map(it => Statement.advice(it))
}

pub fn Form.advice_from(self, helper: Str, need: Need) -> Wish? {
  @advice.first_where(it => it.helper == helper and it.need == need)?.wish
}

// Every helper whom the form names, even if all that's left of theirs is an "I disagree".
pub fn Form.helpers(self) -> List<Text> {
  (@statements() + @reviews.map(review => review.statement)).filter_map(statement => {
    if statement is :advice(advice) { some(advice.helper) } else { none }
  })
}

pub fn Form.verdict(self, statement: Statement) -> Verdict? {
  @reviews.first_where(it => it.statement == statement)?.verdict
}

pub fn Form.unreviewed(self) -> List<Statement> {
  claim every statement: Statement {
    is_reviewed = any review in @reviews { review.statement == statement }
    result.has(statement) == (@statements().has(statement) and not is_reviewed)
  }

  @statements().filter(statement => @verdict(statement) is none)
}

// The request is a draft until each of its statements has been reviewed.
pub fn Form.is_draft(self) -> Bool {
  claim result == not @unreviewed().is_empty()

  @statements().any(statement => @verdict(statement) is none)
}

// The step that Ask again stands for, beside a need as this form has it.
pub fn Form.reopening(self, need: Need) -> Step {
  :reopen(need, @own.standing(need) == :firm(:help))
}

// Whether a step answers this need, or asks to answer it again.
pub spec fn could_change(step: Step, need: Need) -> Bool {
  match step {
    :reply(about, _) | :reopen(about, _) | :review(:own(about, _), :change) => about == need
    else => false
  }
}

// Whether a step could take firm help with this need out of the request.
pub spec fn could_withdraw(step: Step, need: Need) -> Bool {
  step == :reopen(need, true) or step == :review(:own(need, :firm(:help)), :change)
}

spec fn could_change_pace(step: Step, topic: Topic) -> Bool {
  match step {
    :set_pace(about, _) | :review(:pace(about, _), :change) => about == topic
    else => false
  }
}

// A step that isn't this answerer's to take does nothing.
pub fn Form.apply(edit self, by: Answerer, step: Step) {
  // A helper can't touch the person's answers, and all that they add is under their own name.
  claim if by is :helper(name) {
    identical(@own, old @own)
      and every advice in @advice { advice.helper == name or (old @advice).has(advice) }
  }

  claim every advice in old @advice { by == :helper(advice.helper) or @advice.has(advice) }
  claim if by == :me { @advice == old @advice }

  // What a helper says is recorded as they said it, and leaves what they said of other needs.
  claim if by is :helper(name) and step is :advise(need, wish) {
    @advice_from(name, need) == wish
      and every advice in old @advice { advice.need == need or @advice.has(advice) }
  }

  // The only reply that's ever recorded is the one that the person has just given.
  claim every need: Need {
    every reply: Reply {
      is_given = by == :me and step == :reply(need, reply)
      if @own.inquiry(need).holds(reply) { is_given or (old @own).inquiry(need).holds(reply) }
    }
  }

  // Their reply to a question that's due is always recorded, and no reply is ever lost.
  claim every need: Need {
    earlier = (old @own).inquiry(need).replies()
    if by == :me
        and step is :reply(about, reply)
        and about == need
        and (old @own).awaits(need, reply) {
      @own.inquiry(need).replies() == earlier + [reply]
    } else {
      @own.inquiry(need).replies() == earlier
    }
  }

  // A reply makes its round shaky just if the latest finished practice has a miss.
  claim if by == :me and step is :reply(need, reply) and (old @own).awaits(need, reply) {
    follows_shaky = (old @own).inquiry(need).current_round() is some(earlier)
      and earlier.is_waiting()
      and earlier.is_shaky
    @own.inquiry(need).rounds.last() is some(round)
      and round.is_shaky == (follows_shaky or (old @own).practices.latest_has_miss())
  }

  // A shaky round stays so, and no round that's over ever changes.
  claim every need: Need {
    every i, round in (old @own).inquiry(need).rounds {
      i < @own.inquiry(need).rounds.size
        and (round.is_waiting() or @own.inquiry(need).rounds[i] == round)
        and (not round.is_shaky or @own.inquiry(need).rounds[i].is_shaky)
    }
  }

  // After a miss, no step turns help down unless it completes four replies that agree.
  claim every need: Need {
    if (old @own).practices.latest_has_miss() and @own.standing(need) == :firm(:alone) {
      (old @own).standing(need) == :firm(:alone) or @own.inquiry(need).has_four_refusals()
    }
  }

  // Only the person answers the practice, and they can't retake one that's finished and current.
  claim identical(@own.practices, (old @own).practices)
    or (by == :me and step is :practice(drill, _, at) and (old @own).practices.due(at) == drill)

  // A practice changes no answer, and no statement of the request.
  claim if step is :practice(_, _, _) {
    (every need: Need { @own.inquiry(need) == (old @own).inquiry(need) })
      and (every topic: Topic { @own.pace(topic) == (old @own).pace(topic) })
      and @advice == old @advice
  }

  // A need stays as it is until the person answers it, or asks to change it.
  claim every need: Need {
    (by == :me and could_change(step, need)) or @own.inquiry(need) == (old @own).inquiry(need)
  }

  // No other step takes firm help away, whatever has happened since its screen was drawn.
  claim every need: Need {
    if (old @own).standing(need) == :firm(:help) {
      @own.standing(need) == :firm(:help) or (by == :me and could_withdraw(step, need))
    }
  }

  // Asking to answer again is a fresh start, except for firm help that the person wasn't shown.
  claim if by == :me and step is :reopen(need, was_firm_help) {
    if was_firm_help or (old @own).standing(need) != :firm(:help) {
      @own.inquiry(need).current_round() is none
    }
  }

  // Two out of three aren't enough: after a conflict, no one step makes the need firm.
  claim every need: Need {
    if (old @own).inquiry(need).rounds.last() is some(round) and round.has_conflict() {
      @own.standing(need) is :open(_)
    }
  }

  // How often is recorded as it's given, and counts while help is firmly wanted.
  claim if by == :me and step is :set_pace(topic, pace) and @own.wants_help_with(topic) {
    @own.pace(topic) == pace
  }

  // It appears only by the person giving it, so one that has left the request never comes back.
  claim every topic: Topic {
    if @own.pace(topic) is some(pace) {
      (old @own).pace(topic) == pace or (by == :me and step == :set_pace(topic, pace))
    }
  }

  // It stays while any firm wish for help does, unless the person asks to change it.
  claim every topic: Topic {
    if (old @own).pace(topic) is some(pace) and @own.wants_help_with(topic) {
      @own.pace(topic) == pace or (by == :me and could_change_pace(step, topic))
    }
  }

  // Only the person reviews, and each step of theirs reviews no more than the statement it names.
  claim every review in @reviews {
    (old @reviews).has(review)
      or (by == :me
        and step is :review(statement, verdict)
        and review == review_after(statement, verdict))
  }

  // A review can put an answer in doubt, but can never confirm it or turn it into its opposite.
  claim if step is :review(_, _) {
    every need: Need {
      @own.standing(need) == (old @own).standing(need) or @own.standing(need) == :open(:reopened)
    }
  }

  // The person's verdict on a statement in their request is never ignored.
  claim if by == :me and step is :review(statement, verdict) and old @statements().has(statement) {
    match (verdict, statement) {
      (:keep, _) => identical(@own, old @own) and @verdict(statement) == :keep
      (:change, :own(need, _)) => @own.standing(need) == :open(:reopened)
      (:change, :pace(topic, _)) => @own.pace(topic) is none
      (:change, :advice(_)) => @verdict(statement) == :change
    }
  }

  // A statement that leaves the request takes its review with it, and is checked again if it
  // returns. Only "I disagree" waits for it.
  claim every review in @reviews {
    @statements().has(review.statement)
      or review is Review { statement: :advice(_), verdict: :change }
  }

  // Otherwise a verdict stands until the person gives another on the same statement.
  claim every review in old @reviews {
    @reviews.has(review)
      or not @statements().has(review.statement)
      or (by == :me
        and step is :review(statement, verdict)
        and review_after(statement, verdict).statement == review.statement)
  }

  // Nothing that a helper does can erase the person's "I disagree".
  claim every advice: Advice {
    if by != :me and old @verdict(:advice(advice)) == :change {
      @verdict(:advice(advice)) == :change
    }
  }

  match (by, step) {
    (:me, :practice(drill, tapped, at)) => @own.add_practice_reply(drill, tapped, at)
    (:me, :reply(need, reply)) => _ = @own.add_reply(need, reply)
    (:me, :reopen(need, was_firm_help)) => @reopen(need, was_firm_help)
    (:me, :set_pace(topic, pace)) => @own.set_pace(topic, pace)
    (:me, :review(statement, verdict)) => @review(statement, verdict)
    (:helper(name), :advise(need, wish)) => @advise(name, need, wish)
    (:me, :advise(_, _)) | (:helper(_), _) => {}
  }

  @reviews = still_standing(@reviews, @statements())
}

// A helper decides when their answer leaves the request, so a disagreement has to outlast that.
fn still_standing(reviews: [Review], current: [Statement]) -> List<Review> {
  reviews.filter(review => {
    current.has(review.statement) or (review.statement is :advice(_) and review.verdict == :change)
  })
}

// Another tab may have made help firm since the screen was drawn, and then one tap isn't enough.
fn Form.reopen(edit self, need: Need, was_firm_help: Bool) {
  if was_firm_help or @own.standing(need) != :firm(:help) { @own.reopen(need) }
}

// The statement may have been reviewed already, and then the later verdict stands.
fn Form.review(edit self, statement: Statement, verdict: Verdict) {
  if not @statements().has(statement) { return }
  review = review_after(statement, verdict)
  @reviews.retain(it => it.statement != review.statement)
  @reviews.push(review)
  if verdict == :keep { return }

  match statement {
    :own(need, _) => @own.reopen(need)
    :pace(topic, _) => @own.set_pace(topic, none)
    // A helper's words stay theirs. The request shows the person's verdict beside them.
    :advice(_) => {}
  }
}

// Changing an answer leaves a statement that only says so, and that needs no review of its own.
fn review_after(statement: Statement, verdict: Verdict) -> Review {
  // `Form.apply`'s claims use this too, so it has its own: a review never lands on something else.
  claim result.verdict == verdict
  claim result.statement == statement
    or (statement is :own(need, _) and result.statement == :own(need, :open(:reopened)))

  if verdict == :change and statement is :own(need, _) {
    return Review { statement: :own(need, :open(:reopened)), verdict }
  }

  Review { statement, verdict }
}

fn Form.advise(edit self, helper: Str, need: Need, wish: Wish?) {
  @advice.retain(it => it.helper != helper or it.need != need)
  if wish is some(chosen) { @advice.push(Advice { helper, need, wish: chosen }) }
}
