// The whole form. Every change to it is a step that someone takes, and `Form.apply` decides what
// that someone may do.
import json { Json }
import ./answers { Answers }
import ./needs { Need, Pace, Topic }
import ./practice { Drill }
import ./questions { Reply, Side, Wish }
import ./statements { Advice, Statement, own_statements }

part step_rules

pub type Answerer = me | helper(name: Text)

pub type Verdict is Json = keep | change

// `was_firm_help` is about what the person was shown, which another tab may since have changed.
pub type Step =
  | practice(Drill, tapped: Side?, at: Moment)
  | reply(Need, Reply)
  | reopen(Need, was_firm_help: Bool)
  | set_pace(Topic, Pace?)
  | review(Statement, Verdict)
  | advise(Need, Wish?)

// A review is of one exact statement, so it says nothing about whatever replaces that statement.
data Review is Json { statement: Statement, verdict: Verdict }

pub type Form {
  pub readonly own: Answers,
  pub readonly advice: List<Advice>,
  reviews: List<Review>,
}

pub Form is Json

pub fn Form.new() -> Form { Form { own: Answers(), advice: [], reviews: [] } }

// The request, in the order that it's reviewed.
pub fn Form.statements(self) -> List<Statement> {
  // What's put in the person's mouth comes from their own answers alone.
  claim every statement in result {
    match statement {
      :own(need, standing) => standing == @own.standing(need) and standing != :not_asked
      :pace(topic, pace) => @own.pace(topic) == pace
      :advice(advice) => @advice.has(advice)
    }
  }

  claim every advice in @advice { result.has(:advice(advice)) }
  claim every need: Need {
    @own.standing(need) == :not_asked or result.has(:own(need, @own.standing(need)))
  }

  Topic.all.flat_map(topic => own_statements(@own, topic)) + @advice.map(it => Statement.advice(it))
}

pub fn Form.advice_from(self, helper: Str, need: Need) -> Wish? {
  @advice.first_where(it => it.helper == helper and it.need == need)?.wish
}

// Every helper whom the form names, even if all that's left of theirs is an "I disagree".
pub fn Form.helpers(self) -> List<Text> {
  (@statements() + @reviews.map(review => review.statement)).filter_map(statement => {
    if statement is :advice(advice) { some(advice.helper) } else { none }
  })
}

pub fn Form.verdict(self, statement: Statement) -> Verdict? {
  @reviews.first_where(it => it.statement == statement)?.verdict
}

pub fn Form.unreviewed(self) -> List<Statement> {
  claim every statement: Statement {
    is_reviewed = any review in @reviews { review.statement == statement }
    result.has(statement) == (@statements().has(statement) and not is_reviewed)
  }

  @statements().filter(statement => @verdict(statement) is none)
}

// The request is a draft until each of its statements has been reviewed.
pub fn Form.is_draft(self) -> Bool {
  claim result == not @unreviewed().is_empty()

  @statements().any(statement => @verdict(statement) is none)
}

// The step that Ask again stands for, beside a need as this form has it.
pub fn Form.reopening(self, need: Need) -> Step {
  :reopen(need, @own.standing(need) == :firm(:help))
}

// A step that isn't this answerer's to take does nothing.
pub fn Form.apply(edit self, by: Answerer, step: Step) {
  // The headings are README.md's rules, and step_rules.stet spells out each claim.

  // Two agreeing answers, asked in different ways.
  claim no_reply_is_made_up(old self, by, step, self)
  claim other_needs_stay(old self, by, step, self)
  claim asking_again_starts_afresh(old self, by, step, self)
  claim every need: Need {
    // This one is written out, since inside a spec function `replies` isn't known to return.
    given = (old @own).inquiry(need).replies()
    @own.inquiry(need).replies() == given + reply_to_record(old self, by, step, need)
  }

  // One position confirms nothing.
  claim review_confirms_nothing(old self, step, self)

  // Conflicting replies are never a refusal.
  claim conflict_stays_open(old self, self)

  // A practice comes first, and after a miss, turning help down takes four answers.
  claim practice_is_taken_only_when_due(old self, by, step, self)
  claim practice_changes_no_answer(old self, step, self)
  claim miss_makes_reply_shaky(old self, by, step, self)
  claim shaky_rounds_stay_so(old self, self)
  claim refusal_after_miss_takes_four(old self, self)

  // Firm help leaves the request only when the person asks twice.
  claim firm_help_stays(old self, by, step, self)

  // How often lasts just as long as the wish for help.
  claim pace_is_recorded(by, step, self)
  claim old_pace_never_returns(old self, by, step, self)
  claim pace_stays_with_help(old self, by, step, self)

  // A helper's answers stay the helper's.
  claim helper_adds_only_own_advice(old self, by, self)
  claim only_its_helper_removes_advice(old self, by, self)
  claim person_changes_no_advice(old self, by, self)
  claim advice_is_recorded(old self, by, step, self)
  claim disagreement_outlasts_helper(old self, by, self)

  // The person reviews each statement.
  claim no_verdict_is_made_up(old self, by, step, self)
  claim verdict_is_heard(old self, by, step, self)
  claim verdict_goes_with_statement(self)
  claim verdict_stands(old self, by, step, self)

  match (by, step) {
    (:me, :practice(drill, tapped, at)) => @own.add_practice_reply(drill, tapped, at)
    (:me, :reply(need, reply)) => _ = @own.add_reply(need, reply)
    (:me, :reopen(need, was_firm_help)) => @reopen(need, was_firm_help)
    (:me, :set_pace(topic, pace)) => @own.set_pace(topic, pace)
    (:me, :review(statement, verdict)) => @review(statement, verdict)
    (:helper(name), :advise(need, wish)) => @advise(name, need, wish)
    (:me, :advise(_, _)) | (:helper(_), _) => {}
  }

  @reviews = still_standing(@reviews, @statements())
}

// A helper decides when their answer leaves the request, so a disagreement has to outlast that.
fn still_standing(reviews: [Review], current: [Statement]) -> List<Review> {
  reviews.filter(review => {
    current.has(review.statement) or (review.statement is :advice(_) and review.verdict == :change)
  })
}

// Another tab may have made help firm since the screen was drawn, and then one tap isn't enough.
fn Form.reopen(edit self, need: Need, was_firm_help: Bool) {
  if was_firm_help or @own.standing(need) != :firm(:help) { @own.reopen(need) }
}

// The statement may have been reviewed already, and then the later verdict stands.
fn Form.review(edit self, statement: Statement, verdict: Verdict) {
  if not @statements().has(statement) { return }
  review = review_after(statement, verdict)
  @reviews.retain(it => it.statement != review.statement)
  @reviews.push(review)
  if verdict == :keep { return }

  match statement {
    :own(need, _) => @own.reopen(need)
    :pace(topic, _) => @own.set_pace(topic, none)
    // A helper's words stay theirs. The request shows the person's verdict beside them.
    :advice(_) => {}
  }
}

// Changing an answer leaves a statement that only says so, and that needs no review of its own.
fn review_after(statement: Statement, verdict: Verdict) -> Review {
  // `Form.apply`'s claims use this too, so it has its own: a review never lands on something else.
  claim result.verdict == verdict
  claim result.statement == statement
    or (statement is :own(need, _) and result.statement == :own(need, :open(:reopened)))

  if verdict == :change and statement is :own(need, _) {
    return Review { statement: :own(need, :open(:reopened)), verdict }
  }

  Review { statement, verdict }
}

fn Form.advise(edit self, helper: Str, need: Need, wish: Wish?) {
  @advice.retain(it => it.helper != helper or it.need != need)
  if wish is some(chosen) { @advice.push(Advice { helper, need, wish: chosen }) }
}
