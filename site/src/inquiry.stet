// Everything that the person has been asked about one need, and where that leaves it.
import json { Json }
import ./questions { Question, Reply, Side, Wish, are_in_conflict }
import ./rounds { Round, Style, style_after }

// Questions are tiring, so a need that's unsettled after this many rounds is left for a real talk.
const rounds_per_try = 2

pub type Doubt is Json = asked_once | mixed | unsure | reopened | needs_four
pub type Standing is Json = not_asked | open(Doubt) | firm(Wish)

// The first `set_aside` rounds came before the person asked to start again. They stay on the
// record, but no longer count.
pub type Inquiry { pub readonly rounds: List<Round>, pub readonly set_aside: Size }
  where set_aside <= rounds.size

pub Inquiry is Json

pub fn Inquiry.new() -> Inquiry { Inquiry { rounds: [], set_aside: 0 } }

pub fn Inquiry.replies(self) -> List<Reply> { @rounds.flat_map(round => round.replies()) }

pub spec fn Inquiry.holds(self, reply: Reply) -> Bool {
  any round in @rounds { round.first == reply or round.second == some(reply) }
}

pub fn Inquiry.replies_that_count(self) -> Int {
  @rounds[@set_aside..].sum(round => round.replies().size)
}

pub fn Inquiry.current_round(self) -> Round? {
  if @rounds.size > @set_aside { @rounds.last() } else { none }
}

spec fn times_said(rounds: [Round], wish: Wish) -> Int {
  rounds.count(round => round.first.wish() == wish)
    + rounds.count(round => round.second is some(second) and second.wish() == wish)
}

pub spec fn are_four_refusals(a: Reply, b: Reply, c: Reply, d: Reply) -> Bool {
  (w, x, y, z) = (a.question.way, b.question.way, c.question.way, d.question.way)
  are_four_ways = w != x and w != y and w != z and x != y and x != z and y != z
  are_four_ways
    and a.wish() == :alone
    and b.wish() == :alone
    and c.wish() == :alone
    and d.wish() == :alone
}

pub spec fn Inquiry.has_four_refusals(self) -> Bool {
  @rounds.size == @set_aside + 2
    and @rounds[@set_aside].second is some(second)
    and @rounds[@set_aside + 1].second is some(fourth)
    and are_four_refusals(@rounds[@set_aside].first, second, @rounds[@set_aside + 1].first, fourth)
}

// Whether the replies since the fresh start are four that say "on my own", in four ways.
pub fn Inquiry.is_declined_four_times(self) -> Bool {
  claim if result { @has_four_refusals() }

  [one, other] = @rounds[@set_aside..] else return false
  one.confirmed() == :alone
    and other.confirmed() == :alone
    and one.replies().all(a => other.replies().all(b => a.question.way != b.question.way))
}

// A need is never firm unless its latest round agrees. Counting two replies out of three would let
// anyone who answers three times confirm something, whatever they tapped.
pub fn Inquiry.standing(self) -> Standing {
  // A firm answer rests on two replies that agree, asked in two ways and tapped on two sides.
  claim if result is :firm(wish) {
    @rounds.last() is some(round)
      and round.second is some(second)
      and round.first.wish() == wish
      and second.wish() == wish
      and round.first.question.way != second.question.way
      and round.first.question.layout == second.question.layout
      and round.first.tapped != second.tapped
  }

  // Help is turned down only by two replies that aren't shaky, or by four that agree.
  claim if result == :firm(:alone) {
    (@rounds.last() is some(round) and not round.is_shaky) or @has_four_refusals()
  }

  // Replies that conflict leave the need open, and so are never taken for a refusal.
  claim if @current_round() is some(round) and round.has_conflict() { result == :open(:mixed) }
  claim (result == :not_asked) == @rounds.is_empty()

  // Wherever two replies conflict, the reader is told so, and two out of three don't settle it.
  spec for_help = times_said(@rounds[@set_aside..], :help)
  spec for_alone = times_said(@rounds[@set_aside..], :alone)
  claim if for_help > 0 and for_alone > 0 {
    result == :open(:mixed)
      or (result == :firm(:help) and for_help >= 3)
      or (result == :firm(:alone) and for_alone >= 3)
  }

  // Two replies that agree are heard if nothing is against them, or if they follow a conflict. Only
  // a shaky "on my own" takes more.
  claim if @current_round() is some(round) and round.confirmed() is some(wish) {
    follows_conflict = @rounds[@set_aside..].any(it => it.has_conflict())
    if (wish == :help or not round.is_shaky)
        and (for_help == 0 or for_alone == 0 or follows_conflict) {
      result == :firm(wish)
    }
  }

  // What it takes to ask for help has nothing to do with the practice.
  claim (result == :firm(:help))
    == (@current_round()?.confirmed() == :help
      and (for_alone == 0 or @rounds[@set_aside..].any(it => it.has_conflict())))

  if @rounds.is_empty() { return :not_asked }
  latest = @current_round() else return :open(:reopened)
  rounds = @rounds[@set_aside..]
  is_mixed = rounds.any(it => it.has_said(:help)) and rounds.any(it => it.has_said(:alone))

  if @is_declined_four_times() { return :firm(:alone) }

  // After a "Not sure", the conflict can be with this round's first reply, which then isn't new.
  if latest.confirmed() is some(wish)
      and not latest.is_shaky_refusal()
      and (not is_mixed or rounds.any(it => it.has_conflict())) {
    return :firm(wish)
  }

  if is_mixed { return :open(:mixed) }
  if rounds[0].is_shaky_refusal() and (rounds.size == 1 or latest.is_waiting()) {
    return :open(:needs_four)
  }

  if latest.is_waiting() { :open(:asked_once) } else { :open(:unsure) }
}

// How to begin an inquiry, which depends on the need and on how the other needs have gone.
pub data Opening { style: Style, help_side: Side }

fn Inquiry.next_style(self, opening: Opening) -> Style {
  if @rounds.last() is some(last) { style_after(last.style) } else { opening.style }
}

// Returns none once the need is firm, or has been asked about enough for now.
pub fn Inquiry.next_question(self, opening: Opening) -> Question? {
  // A single answer is always rechecked, with the choices swapped over.
  claim if @current_round() is some(round) and round.is_waiting() {
    result is some(next)
      and next.way == round.style.recheck
      and next.help_side != round.first.question.help_side
  }

  // A first conflict is always followed up, in a way that its round didn't use.
  claim if @rounds.size == @set_aside + 1
      and @current_round() is some(round)
      and round.has_conflict() {
    result is some(next) and not round.style.asks(next.way) and next.way != :yes_or_no
  }

  claim if @standing() is :firm(_) { result is none }

  // Short of that, the questions stop when two rounds are over, and no sooner.
  claim if @standing() is not :firm(_) {
    is_waiting = @current_round() is some(round) and round.is_waiting()
    (result is none) == (@rounds.size >= @set_aside + 2 and not is_waiting)
  }

  if @current_round() is some(latest) {
    if latest.is_waiting() { return latest.recheck() }
    is_enough = latest.confirmed() is not none and not latest.is_shaky_refusal()
    if is_enough or @rounds.size - @set_aside >= rounds_per_try { return none }
  }

  @next_style(opening).opening_question(opening.help_side)
}

// Returns false if the reply isn't to the question that's due, as when another tab has just
// answered it.
pub fn Inquiry.add(edit self, opening: Opening, reply: Reply, is_shaky: Bool) -> Bool {
  claim result == (old @next_question(opening) == reply.question)
  claim if not result { identical(self, old self) }
  claim @set_aside == old @set_aside
  claim if result { @replies() == old @replies() + [reply] }

  // A round's style is the one that its questions were really asked in.
  claim if result {
    @current_round() is some(round) and round.style.asks(reply.question.way)
  }

  // A reply completes the round that's waiting for it, and otherwise begins a new one.
  claim if result {
    if old @current_round() is some(waiting) and waiting.is_waiting() {
      @current_round() == Round { ..waiting, second: reply, is_shaky: waiting.is_shaky or is_shaky }
    } else {
      @current_round() is some(round)
        and round.first == reply
        and round.second is none
        and round.is_shaky == is_shaky
    }
  }

  if @next_question(opening) != reply.question { return false }
  if @current_round() is some(latest) and latest.is_waiting() {
    @rounds[@rounds.size - 1] = Round {
      ..latest,
      second: reply,
      is_shaky: latest.is_shaky or is_shaky,
    }
  } else {
    @rounds.push(Round { style: @next_style(opening), first: reply, is_shaky })
  }

  true
}

pub fn Inquiry.reopen(edit self) {
  claim @standing() is :not_asked | :open(:reopened)
  claim identical(@rounds, old @rounds)
  claim @current_round() is none

  @set_aside = @rounds.size
}

// Whether any two replies have meant different things, including those that no longer count.
pub fn Inquiry.has_wavered(self) -> Bool {
  claim result
    == (@replies().any(it => it.wish() == :help) and @replies().any(it => it.wish() == :alone))

  replies = @replies()
  replies.any(a => replies.any(b => are_in_conflict(a, b)))
}
