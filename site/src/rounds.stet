// A round is a question and its recheck, which has other words and swaps the two choices over.
import json { Json }
import ./questions {
  Layout, Question, Reply, Side, Way, Wish, are_in_conflict, confirmed_by, opposite,
}

// The later styles leave out yes and no. They also stack the choices, since a stroke can take away
// one side of what a person sees.
pub table Style | opening: Way | recheck: Way | layout: Layout {
  plain         | :yes_or_no   | :pictures    | :across
  guided        | :sentence    | :sorting     | :down
  personal      | :who         | :pictures    | :down
}

pub Style is Json

// The style to try when one hasn't settled a need.
pub table style_after(style: Style) -> Style {
  :guided             => :personal
  :plain or :personal => :guided
}

pub fn Style.asks(self, way: Way) -> Bool { way == @opening or way == @recheck }

// A change of style changes both questions, and never goes back to yes and no.
claim every style: Style {
  next = style_after(style)
  not style.asks(next.opening) and not style.asks(next.recheck) and not next.asks(:yes_or_no)
}

pub fn Style.opening_question(self, help_side: Side) -> Question {
  Question { way: @opening, layout: @layout, help_side }
}

// A round is shaky if either reply was given while the latest finished practice had a miss.
pub data Round is Json { style: Style, first: Reply, second: Reply? = none, is_shaky: Bool = false }

// After "Not sure" there's no answer to recheck, so the round is over.
pub fn Round.is_waiting(self) -> Bool { @second is none and @first.tapped is not none }

pub fn Round.recheck(self) -> Question {
  asked = @first.question
  Question { way: @style.recheck, layout: asked.layout, help_side: opposite(asked.help_side) }
}

pub fn Round.confirmed(self) -> Wish? { confirmed_by(@first, try @second) }

// Two answers can agree by chance, so after a miss they aren't enough to turn help down.
pub fn Round.is_shaky_refusal(self) -> Bool { @is_shaky and @confirmed() == :alone }

pub fn Round.has_conflict(self) -> Bool {
  @second is some(second) and are_in_conflict(@first, second)
}

pub fn Round.has_said(self, wish: Wish) -> Bool {
  @first.wish() == wish or (@second is some(second) and second.wish() == wish)
}

pub fn Round.replies(self) -> List<Reply> {
  if @second is some(second) { [@first, second] } else { [@first] }
}

// In any style, meaning the same thing twice confirms it, and tapping the same side twice doesn't.
pub proof fn recheck_is_fair(style: Style, help_side: Side, one: Side, other: Side, at: Moment) {
  spec first = Reply { question: style.opening_question(help_side), tapped: one, at }
  spec second = Reply { question: Round { style, first }.recheck(), tapped: other, at }
  claim if first.wish() == second.wish() { confirmed_by(first, second) == first.wish() }
  claim if one == other { confirmed_by(first, second) is none }
}
