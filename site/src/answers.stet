// The person's own answers about every need, and which questions come next.
import json { Json }
import ./inquiry { Inquiry, Opening, Standing }
import ./needs { Need, Pace, Topic }
import ./practice { Drill, Practices }
import ./questions { Question, Reply, Side }
import ./rounds { Style }

// One slip could be chance. After this many, the form stops opening with yes and no.
const slips_allowed = 2

pub type Prompt = about(Need, Question) | how_often(Topic)

// What a prompt asks about, whichever question it uses.
pub type Subject = need(Need) | how_often

pub fn Prompt.subject(self) -> Subject {
  match self {
    :about(need, _) => :need(need)
    :how_often(_) => :how_often
  }
}

pub type Answers {
  inquiries: Map<Need, Inquiry>,
  paces: Map<Topic, Pace>,
  pub readonly practices: Practices = Practices(),
}

pub Answers is Json

pub fn Answers.new() -> Answers { Answers { inquiries: Map(), paces: Map() } }

pub fn Answers.inquiry(self, need: Need) -> Inquiry { @inquiries.get(need) else Inquiry() }

pub fn Answers.standing(self, need: Need) -> Standing { @inquiry(need).standing() }

pub fn Answers.wants_help_with(self, topic: Topic) -> Bool {
  claim result == any need: Need { need.topic == topic and @standing(need) == :firm(:help) }

  topic.needs().any(need => @standing(need) == :firm(:help))
}

// A pace counts only while there's some firm wish for help that it could apply to.
pub fn Answers.pace(self, topic: Topic) -> Pace? {
  claim if result is not none {
    any need: Need { need.topic == topic and @standing(need) == :firm(:help) }
  }

  if @wants_help_with(topic) { @paces.get(topic) } else { none }
}

// How many needs had a yes or a no that the recheck contradicted.
pub fn Answers.yes_no_slips(self) -> Int {
  Need.all.count(need => {
    @inquiry(need).rounds.any(round => round.style.asks(:yes_or_no) and round.has_conflict())
  })
}

fn Answers.opening(self, need: Need) -> Opening {
  doubts_yes_and_no = @yes_no_slips() >= slips_allowed or @practices.latest_missed_yes_or_no()
  style = if doubts_yes_and_no { Style.guided } else { Style.plain }

  // The side changes after every second need, so that a run of like answers has no easy rhythm.
  turn = Int(need) / 2 + @inquiry(need).rounds.size
  Opening { style, help_side: if turn % 2 == 0 { Side.first } else { Side.second } }
}

pub fn Answers.next_question(self, need: Need) -> Question? {
  @inquiry(need).next_question(@opening(need))
}

// A recheck swaps the sides, so tapping left and right by turns would agree with itself if the
// recheck came one or three turns later. So the middle need takes every second turn, and the others
// share the rest, with the one that has had fewer replies first.
//
// Answers that agree go A B C B A C. Tapping by turns goes A B C B A B C B A C A C, where each
// recheck is two or four turns after its question, and so gets a tap on the same side.
pub fn Answers.asking_order(self, topic: Topic) -> List<Need> {
  claim every need: Need { result.has(need) == (need.topic == topic) }

  [a, b, c] = topic.needs() else panic("a topic has three needs")
  (for_a, for_b, for_c) = (
    @inquiry(a).replies_that_count(),
    @inquiry(b).replies_that_count(),
    @inquiry(c).replies_that_count(),
  )
  (sooner, later) = if for_a <= for_c { (a, c) } else { (c, a) }
  if (for_a + for_b + for_c) % 2 == 1 { [b, sooner, later] } else { [sooner, later, b] }
}

// The questions that are due in a topic, in the order to ask them.
pub fn Answers.prompts(self, topic: Topic) -> List<Prompt> {
  // It offers every question that's due, and none whose reply would be turned away.
  claim every need: Need {
    if need.topic == topic and @next_question(need) is some(question) {
      result.has(:about(need, question))
    }
  }

  claim every prompt in result {
    if prompt is :about(need, question) { @next_question(need) == question }
  }

  // How often is asked whenever help is firmly wanted, and the request doesn't say how often.
  claim result.has(:how_often(topic)) == (@wants_help_with(topic) and @pace(topic) is none)

  var prompts =
    @asking_order(topic).filter_map(need => Prompt.about(need, try @next_question(need)))
  if @wants_help_with(topic) and not @paces.has(topic) { prompts.push(:how_often(topic)) }
  prompts
}

// Whether a topic has been begun, and still has a question that's due.
pub fn Answers.is_unfinished(self, topic: Topic) -> Bool {
  topic.needs().any(need => @standing(need) != :not_asked) and not @prompts(topic).is_empty()
}

// How far along a topic is, from 0 to 100. A need is halfway after its first reply, and stays there
// until nothing more is due, so that a conflict never looks like a step back.
pub fn Answers.percent_done(self, topic: Topic) -> Int {
  halves = topic.needs().sum(need => {
    if @next_question(need) is none { 2 } else { min(@inquiry(need).replies_that_count(), 1) }
  })

  halves * 50 / topic.needs().size
}

// A question about a need is due only once a current practice has been finished.
pub spec fn Answers.awaits(self, need: Need, reply: Reply) -> Bool {
  @practices.due(reply.at) is none and @next_question(need) == reply.question
}

pub fn Answers.add_practice_reply(edit self, drill: Drill, tapped: Side?, at: Moment) {
  claim identical(@inquiries, old @inquiries) and identical(@paces, old @paces)

  @practices.add(drill, tapped, at)
}

pub fn Answers.add_reply(edit self, need: Need, reply: Reply) -> Bool {
  claim result == (old self).awaits(need, reply)
  claim if (old self).standing(need) is :firm(_) { identical(self, old self) }
  claim @inquiry(need).set_aside == (old self).inquiry(need).set_aside
  claim identical(@practices, old @practices)
  claim @inquiry(need).replies()
    == (old self).inquiry(need).replies() + if result { [reply] } else { [] }
  claim every other: Need {
    other == need or @inquiry(other) == (old self).inquiry(other)
  }

  claim every topic: Topic { @pace(topic) == (old self).pace(topic) }

  if @practices.due(reply.at) is not none { return false }
  var changed = @inquiry(need)
  if not changed.add(@opening(need), reply, @practices.latest_has_miss()) { return false }

  // This reply could make help firm, and a saved form may hold a pace from some earlier wish.
  @drop_unwanted_pace(need.topic)
  @inquiries[need] = changed
  prove every topic: Topic {
    topic == need.topic or @wants_help_with(topic) == (old self).wants_help_with(topic)
  }

  prove if (old self).wants_help_with(need.topic) { @wants_help_with(need.topic) }
  true
}

pub fn Answers.reopen(edit self, need: Need) {
  claim identical(@practices, old @practices)
  claim @standing(need)
    == if (old self).standing(need) == :not_asked { :not_asked } else { :open(:reopened) }
  claim @inquiry(need).rounds == (old self).inquiry(need).rounds
  claim @inquiry(need).current_round() is none
  claim every other: Need {
    other == need or @inquiry(other) == (old self).inquiry(other)
  }

  claim every topic: Topic {
    @pace(topic) == if @wants_help_with(topic) { (old self).pace(topic) } else { none }
  }

  if edit @inquiries.get(need) is some(found) { found.reopen() }
  @drop_unwanted_pace(need.topic)
}

fn Answers.drop_unwanted_pace(edit self, topic: Topic) {
  claim identical(@inquiries, old @inquiries)

  if not @wants_help_with(topic) { @set_pace(topic, none) }
}

pub fn Answers.set_pace(edit self, topic: Topic, pace: Pace?) {
  claim identical(@inquiries, old @inquiries)
  claim every other: Topic { other == topic or @pace(other) == (old self).pace(other) }
  claim @pace(topic) == if @wants_help_with(topic) { pace } else { none }

  if pace is some(chosen) { @paces[topic] = chosen } else { _ = @paces.swap_remove(topic) }
}
