// The words of the questions. Each is one short phrase with its key words in bold.
import ./needs { Need }
import ./questions { Way, Wish }

pub data Phrase { before: Text = "", bold: Text, after: Text = "" }

pub fn Phrase.text(self) -> Text { "{@before}{@bold}{@after}" }

// `chosen` fills in the gap of a sentence, so that the person can read the whole of it.
pub fn asking(need: Need, way: Way, chosen: Wish? = none) -> Phrase {
  match way {
    :yes_or_no => Phrase { before: "Do you want help ", bold: need.doing, after: "?" }
    :pictures => Phrase { bold: need.label, after: ". Which do you want?" }
    :sentence => {
      ending = if chosen is some(wish) { " {choice_label(way, wish)}." } else { " …" }
      Phrase { before: "I want to ", bold: need.verb, after: ending }
    }
    :sorting => Phrase { before: "Pick a box for ", bold: need.doing, after: "." }
    :who => Phrase { before: "Who should ", bold: need.verb, after: "?" }
  }
}

pub table choice_label(way: Way, wish: Wish) -> Str {
  :yes_or_no | :help  => "Yes"
  :yes_or_no | :alone => "No"
  :pictures  | :help  => "With a helper"
  :pictures  | :alone => "On my own"
  :sentence  | :help  => "with help"
  :sentence  | :alone => "by myself"
  :sorting   | :help  => "Help, please"
  :sorting   | :alone => "Fine alone"
  :who       | :help  => "Me and a helper"
  :who       | :alone => "Just me"
}

test "no two ways share a question or a choice" {
  need = each(Need.food, Need.paying, Need.walk)
  expect Set.of(Way.all.map(way => asking(need, way).text())).size == 5
  labels = Way.all.flat_map(way => Wish.all.map(wish => choice_label(way, wish).lower_ascii()))
  expect Set.of(labels).size == 10
}
