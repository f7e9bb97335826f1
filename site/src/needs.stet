// What the form asks about.
import json { Json }

pub table Topic | label: Str {
  shopping      | "Shopping"
  calls         | "Calls"
  outings       | "Outings"
}

// `doing` follows "help", and `verb` follows "to".
pub table Need | topic: Topic | label: Str            | doing: Str            | verb: Str {
  food         | :shopping    | "Buying food"         | "buying food"         | "buy food"
  bags         | :shopping    | "Carrying bags"       | "carrying bags"       | "carry bags"
  paying       | :shopping    | "Paying"              | "paying"              | "pay"
  doctor       | :calls       | "Calling the doctor"  | "calling the doctor"  | "call the doctor"
  family       | :calls       | "Calling family"      | "calling family"      | "call family"
  ringing      | :calls       | "Answering the phone" | "answering the phone" | "answer the phone"
  bus          | :outings     | "Taking the bus"      | "taking the bus"      | "take the bus"
  walk         | :outings     | "Going for a walk"    | "going for a walk"    | "go for a walk"
  friends      | :outings     | "Visiting friends"    | "visiting friends"    | "visit friends"
}

// How often help is wanted. It's a detail that's easy to change later, so it's asked only once.
pub table Pace | label: Str {
  weekly       | "Once a week"
  some_days    | "Some days"
  daily        | "Every day"
  unsure       | "Not sure"
}

pub Topic is Json
pub Need is Json
pub Pace is Json

pub fn Topic.needs(self) -> List<Need> {
  claim every need: Need { result.has(need) == (need.topic == self) }

  Need.all.filter(need => need.topic == self)
}

// A question and its recheck use different columns, so a slip in one could confirm another need.
test "a need's three wordings are about the same thing, which no other need is" {
  for need in Need.all {
    expect need.label.lower_ascii() == need.doing
    ((doing, rest), (verb, object)) = (need.doing.cut(' '), need.verb.cut(' '))
    expect doing == "{verb.strip_suffix("e") else verb}ing" and rest == object
    expect Need.all.count(other => other.doing == need.doing) == 1
  }
}
