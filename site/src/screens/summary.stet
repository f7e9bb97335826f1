// Where a topic's questions have left things, with Ask again beside each answer.
import icons { Icon }
import ../answers { Subject }
import ../lines { Line }
import ../needs { Topic }
import ../saved
import ../stage { Heading }
import ../statements { Statement }
import ../symbols/subjects { TopicSymbol }
import ../withdrawal { Withdrawal }
import ../wording { Phrase }
import ./withdrawing { AskToWithdraw }

pub view Summary(topic: Topic, on.ask_again: Subject) {
  <Heading phrase={Phrase { bold: topic.label, after: ". Thank you." }} size={:short}>
    <TopicSymbol topic={topic}/>
  </Heading>
  <ul class="lines">
    for need in topic.needs() {
      <Line statement={Statement.own(need, saved.form.own.standing(need))}>
        <AskAgain about={need.doing} on.press={on.ask_again(:need(need))}/>
      </Line>
    }
    if saved.form.own.pace(topic) is some(pace) {
      <Line statement={Statement.pace(topic, pace)}>
        <AskAgain about="how often" on.press={on.ask_again(:how_often)}/>
      </Line>
    }
  </ul>
  <div class="onward">
    <a class="button go" href="?screen=home">"Go on" <Icon name={icons.arrow_right}/></a>
  </div>
}

view AskAgain(about: Str, on.press) {
  <button class="quiet" aria-label="Ask again about {about}" on.click={on.press()}>
    <Icon name={icons.rotate_ccw}/>
    "Ask again"
  </button>
}

// The second question, as it follows Ask again. It's over if another tab withdraws the help first.
pub view ConfirmAskAgain(withdrawal: Withdrawal, on.done) {
  task end_once_withdrawn {
    run while saved.form.own.standing(withdrawal.need) != :firm(:help)

    on.done()
  }

  <AskToWithdraw
    withdrawal={withdrawal}
    keep_side={:second}
    on.keep={on.done()}
    on.withdraw={on.done()}
  />
}
