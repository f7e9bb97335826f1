// The proof of `promises.tap_by_turns`. It follows a new topic through its twelve turns, where each
// recheck gets a tap on the same side as its question did. The page uses none of this.
import ./answers { Answers }
import ./form { Form }
import ./inquiry { Inquiry }
import ./needs { Need, Topic }
import ./questions { Question, Reply, Side, opposite }
import ./rounds { Round }

fn side_at(turn: Int, start: Side) -> Side {
  if turn % 2 == 0 { start } else { opposite(start) }
}

// The turns at which a need comes up, by its place in its topic.
spec fn turns_of(need: Need) -> (Int, Int, Int, Int) {
  match Int(need) % 3 {
    0 => (0, 4, 8, 10)
    1 => (1, 3, 5, 7)
    else => (2, 6, 9, 11)
  }
}

spec fn comes_up_at(need: Need, turn: Int) -> Bool {
  (a, b, c, d) = turns_of(need)
  turn == a or turn == b or turn == c or turn == d
}

spec fn replies_by(need: Need, done: Int) -> Int {
  (a, b, c, d) = turns_of(need)
  [a, b, c, d].count(turn => turn < done)
}

spec fn is_asked_at(round: Round, asked: Int, rechecked: Int, done: Int, start: Side) -> Bool {
  round.first.tapped == side_at(asked, start)
    and if done > rechecked { round.has_conflict() } else { round.second is none }
}

// Where a need stands after `done` taps.
pub spec fn is_on_beat(inquiry: Inquiry, need: Need, done: Int, start: Side) -> Bool {
  opaque

  claim if result { inquiry.standing() is not :firm(_) }

  (a, b, c, d) = turns_of(need)
  inquiry.set_aside == 0
    and inquiry.rounds.size == (replies_by(need, done) + 1) / 2
    and (done <= a or is_asked_at(inquiry.rounds[0], a, b, done, start))
    and (done <= c or is_asked_at(inquiry.rounds[1], c, d, done, start))
}

proof fn counts_keep_time(own: Answers, need: Need, done: Int, start: Side) {
  require is_on_beat(own.inquiry(need), need, done, start)
  claim own.inquiry(need).replies_that_count() == replies_by(need, done)
  claim (own.next_question(need) is none) == (replies_by(need, done) == 4)
}

// The question that's shown is the first in order that's due.
proof fn first_prompt(own: Answers, topic: Topic) {
  spec order = own.asking_order(topic)
  claim if own.prompts(topic).first() is some(:about(need, _)) {
    own.next_question(need) is not none
      and (need == order[0]
        or (own.next_question(order[0]) is none
          and (need == order[1] or (own.next_question(order[1]) is none and need == order[2]))))
  }
}

spec fn order_at(topic: Topic, done: Int) -> (Need, Need, Need) {
  (a, b, c) = (topic.needs()[0], topic.needs()[1], topic.needs()[2])
  (sooner, later) = if replies_by(a, done) <= replies_by(c, done) { (a, c) } else { (c, a) }
  if (replies_by(a, done) + replies_by(b, done) + replies_by(c, done)) % 2 == 1 {
    (b, sooner, later)
  } else {
    (sooner, later, b)
  }
}

// At each turn, the first need in order that has a question left is the one whose turn it is.
proof fn timetable(topic: Topic, done: Size) {
  spec order = order_at(topic, done)
  claim if replies_by(order.0, done) < 4 {
    comes_up_at(order.0, done)
  } else if replies_by(order.1, done) < 4 {
    comes_up_at(order.1, done)
  } else {
    replies_by(order.2, done) == 4
  } by {
    cases topic
    cases min(done, 12)
  }
}

pub proof fn next_keeps_time(own: Answers, topic: Topic, done: Size, start: Side) {
  require every need in topic.needs() { is_on_beat(own.inquiry(need), need, done, start) }
  claim if own.prompts(topic).first() is some(:about(need, _)) {
    need.topic == topic and comes_up_at(need, done)
  }

  counts_keep_time(own, topic.needs()[0], done, start)
  counts_keep_time(own, topic.needs()[1], done, start)
  counts_keep_time(own, topic.needs()[2], done, start)
  spec order = order_at(topic, done)
  prove own.asking_order(topic) == [order.0, order.1, order.2]
  first_prompt(own, topic)
  timetable(topic, done)
}

pub proof fn others_wait(inquiry: Inquiry, need: Need, other: Need, done: Size, start: Side) {
  claim if comes_up_at(need, done) and other != need and other.topic == need.topic {
    is_on_beat(inquiry, other, done + 1, start) == is_on_beat(inquiry, other, done, start)
  }
}

// The reply completes the round that's waiting, or else begins a new one.
spec fn is_added(earlier: Inquiry, later: Inquiry, reply: Reply) -> Bool {
  size = earlier.rounds.size
  if earlier.current_round() is some(round) and round.is_waiting() {
    later.rounds.size == size
      and (size == 1 or later.rounds[size - 2] == earlier.rounds[size - 2])
      and later.rounds[size - 1].first == round.first
      and later.rounds[size - 1].second == reply
      and reply.question == round.recheck()
  } else {
    later.rounds.size == size + 1
      and (size == 0 or later.rounds[size - 1] == earlier.rounds[size - 1])
      and later.rounds[size].first == reply
      and later.rounds[size].second is none
  }
}

proof fn tap_keeps_time(
  earlier: Inquiry,
  later: Inquiry,
  reply: Reply,
  need: Need,
  done: Size,
  start: Side,
) {
  require is_on_beat(earlier, need, done, start) and comes_up_at(need, done)
  require later.set_aside == earlier.set_aside and is_added(earlier, later, reply)
  require reply.tapped == side_at(done, start)
  claim is_on_beat(later, need, done + 1, start)
}

// Gives the tap that this turn calls for.
pub fn tap(edit form: Form, need: Need, question: Question, done: Size, start: Side, at: Moment) {
  proved require form.own.next_question(need) == question and comes_up_at(need, done)
  proved require form.own.practices.due(at) is none
  proved require is_on_beat(form.own.inquiry(need), need, done, start)
  claim is_on_beat(form.own.inquiry(need), need, done + 1, start)
  claim every other: Need {
    other == need or form.own.inquiry(other) == (old form).own.inquiry(other)
  }

  spec earlier = form.own.inquiry(need)
  reply = Reply { question, tapped: side_at(done, start), at }
  form.apply(:me, :reply(need, reply))
  spec later = form.own.inquiry(need)
  prove later.set_aside == earlier.set_aside
  prove is_added(earlier, later, reply) by {
    cases earlier.current_round() is some(round) and round.is_waiting()
  }

  proof tap_keeps_time(earlier, later, reply, need, done, start)
}
