// Four questions whose answers are known, which show how far the person's taps can be trusted
// today.
import json { Json }
import ./questions { Layout, Side }

const lasts = 12h

pub type Skill = yes_or_no | pictures

// The practice's questions, in order. Neither one position nor a rhythm gets all four.
pub table Drill | skill: Skill | layout: Layout | expected: Side {
  is_bus        | :yes_or_no   | :across        | :first
  is_food       | :yes_or_no   | :across        | :second
  eat           | :pictures    | :down          | :second
  ride          | :pictures    | :down          | :first
}

// `taps` has a reply to each drill so far, which is none for "Not sure" or Skip.
pub data Practice is Json { began: Moment, taps: List<Side?> }

pub fn Practice.is_finished(self) -> Bool { @taps.size >= Drill.all.size }

// It reaches backward too, so that setting the date back a little brings no retake, and a practice
// that's dated in the wrong year doesn't last until then.
pub fn Practice.is_current(self, now: Moment) -> Bool {
  claim if now >= @began { result == (now - @began < 12h) }
  claim if now < @began { result == (@began - now < 12h) }

  (now - @began).abs() < lasts
}

fn Practice.has_hit(self, drill: Drill) -> Bool {
  Int(drill) < @taps.size and @taps[Int(drill)] == drill.expected
}

// Out of two.
pub fn Practice.hits(self, skill: Skill) -> Int {
  Drill.all.count(drill => drill.skill == skill and @has_hit(drill))
}

pub fn Practice.has_miss(self) -> Bool {
  claim if @taps.size == 4 {
    result
      == not (@taps[0] == :first
        and @taps[1] == :second
        and @taps[2] == :second
        and @taps[3] == :first)
  }

  not Drill.all.all(drill => @has_hit(drill))
}

// Every practice that's been begun, oldest first.
pub type Practices { all: List<Practice> }
pub Practices is Json

pub fn Practices.new() -> Practices { Practices { all: [] } }

pub fn Practices.finished(self) -> List<Practice> { @all.filter(it => it.is_finished()) }

pub fn Practices.latest_finished(self) -> Practice? { @finished().last() }

// A reply that's given while this holds is shaky.
pub fn Practices.latest_has_miss(self) -> Bool {
  @latest_finished() is some(latest) and latest.has_miss()
}

pub fn Practices.latest_missed_yes_or_no(self) -> Bool {
  @latest_finished() is some(latest) and latest.hits(:yes_or_no) < 2
}

fn Practices.current(self, now: Moment) -> Practice? {
  latest = try @all.last()
  if latest.is_current(now) { latest } else { none }
}

// Returns none once a current practice has been finished.
pub fn Practices.due(self, now: Moment) -> Drill? {
  claim (result is none)
    == (@all.last() is some(latest) and latest.is_finished() and latest.is_current(now))
  claim if result is none { @latest_finished() == @all.last() }

  practice = @current(now) else return Drill.all[0]
  if practice.is_finished() { none } else { Drill.all[practice.taps.size] }
}

// A reply to any drill but the one that's due does nothing, as when another tab has just answered
// it.
pub fn Practices.add(edit self, drill: Drill, tapped: Side?, at: Moment) {
  claim if old @due(at) != drill { identical(self, old self) }

  // A reply carries on the current practice, and begins a new one only if none is current.
  claim if old @due(at) == drill {
    if old @all.last() is some(latest) and latest.is_current(at) {
      @all == (old @all)[..@all.size - 1] + [Practice { ..latest, taps: latest.taps + [tapped] }]
    } else {
      @all == old @all + [Practice { began: at, taps: [tapped] }]
    }
  }

  if @due(at) != drill { return }
  if @current(at) is none { @all.push(Practice { began: at, taps: [] }) }
  @all[@all.size - 1].taps.push(tapped)
}
