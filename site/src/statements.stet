// A request is a list of statements, and each one says whose it is.
import json { Json }
import ./answers { Answers }
import ./inquiry { Standing }
import ./needs { Need, Pace, Topic }
import ./questions { Wish }

// What a helper thinks about one need. `helper` is their name, which may be blank.
pub data Advice is Json { helper: Text, need: Need, wish: Wish }

pub type Statement is Json = own(Need, Standing) | pace(Topic, Pace) | advice(Advice)

// The person's statements about a topic. A need that they haven't been asked about has none.
pub fn own_statements(answers: Answers, topic: Topic) -> List<Statement> {
  claim every statement in result {
    match statement {
      :own(need, standing) => standing == answers.standing(need) and standing != :not_asked
      :pace(about, pace) => answers.pace(about) == pace
      :advice(_) => false
    }
  }

  claim every need in topic.needs() {
    answers.standing(need) == :not_asked or result.has(:own(need, answers.standing(need)))
  }

  var statements = List<Statement>()
  for need in topic.needs() {
    standing = answers.standing(need)
    if standing != :not_asked { statements.push(:own(need, standing)) }
  }

  if answers.pace(topic) is some(pace) { statements.push(:pace(topic, pace)) }
  statements
}
