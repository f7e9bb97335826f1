// The ways to ask about one need, and what a reply to each of them means.
import json { Json }

pub type Wish is Json = help | alone

// Every question has two choices. They're side by side, or one is above the other.
pub type Layout is Json = across | down

// The first side is the left or the top, and the second is the right or the bottom.
pub type Side is Json = first | second

pub table opposite(side: Side) -> Side {
  :first  => :second
  :second => :first
}

// Only the first of these is answered with a yes or a no.
pub type Way is Json = yes_or_no | pictures | sentence | sorting | who

pub data Question is Json { way: Way, layout: Layout, help_side: Side }

pub fn Question.wish_at(self, side: Side) -> Wish {
  if side == @help_side { :help } else { :alone }
}

// A reply keeps where the person tapped, and its meaning follows from the question. `tapped` is
// none for "Not sure".
pub data Reply is Json { question: Question, tapped: Side?, at: Moment }

pub fn Reply.wish(self) -> Wish? {
  claim (result is none) == (@tapped is none)
  claim (result == some(Wish.help)) == (@tapped == some(@question.help_side))

  @question.wish_at(try @tapped)
}

// Returns the wish that two replies confirm between them, if there is one. The layouts have to
// match, because one spot on the screen could be both the right-hand choice and the top one.
pub fn confirmed_by(a: Reply, b: Reply) -> Wish? {
  spec agree = a.wish() is not none and a.wish() == b.wish()
  spec are_apart = a.question.layout == b.question.layout and a.tapped != b.tapped
  claim (result is not none) == (agree and are_apart and a.question.way != b.question.way)
  claim if result is not none { result == a.wish() }

  if a.question.way == b.question.way { return none }
  if a.question.layout != b.question.layout or a.tapped == b.tapped { return none }
  if a.wish() == b.wish() { a.wish() } else { none }
}

pub fn are_in_conflict(a: Reply, b: Reply) -> Bool {
  claim result == (a.tapped is not none and b.tapped is not none and a.wish() != b.wish())

  a.wish() is some(one) and b.wish() is some(other) and one != other
}
