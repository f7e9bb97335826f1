// A topic's questions, one at a time, and then where they've left things.
import ../answers { Prompt, Subject }
import ../needs { Topic }
import ../questions { Reply }
import ../saved
import ../sitting { WallClock }
import ../withdrawal { Withdrawal }
import ../wording { cue }
import ./advising { Advising }
import ./asking { AskAboutNeed, AskHowOften }
import ./practicing { PracticeFirst }
import ./progress { Progress }
import ./summary { ConfirmAskAgain, Summary }
import ./who { AskWho }
import ./withdrawing { take_or_hold }

pub view TopicScreen(topic: Topic) {
  <title>{topic.label}</title>
  match sitting.answerer {
    none => <AskWho/>
    some(:me) => <div class="tint-{topic.name}"><Visit topic={topic}/></div>
    some(:helper(name)) => <Advising topic={topic} helper={name}/>
  }
}

// Chooses what the person sees next.
view Visit(topic: Topic) {
  live queue = question_queue(topic)
  var withdrawal: Withdrawal? = none

  // A question that's still due only has to be shown again. One that's over has to be reopened.
  fn ask_again(subject: Subject) {
    @queue.bring_back(subject)
    if @queue.is_due(subject) { return }
    @withdrawal = take_or_hold(match subject {
      :need(need) => saved.form.reopening(need)
      :how_often => :set_pace(topic, none)
    })
  }

  if @withdrawal is some(withdrawal) {
    <ConfirmAskAgain withdrawal={withdrawal} on.done={@withdrawal = none}/>
  } else if @queue.next is some(prompt) {
    <PracticeFirst topic={topic} prompt={prompt}>
      <Ask topic={topic} prompt={prompt} on.skip={@queue.skip(prompt.subject())}/>
    </PracticeFirst>
  } else {
    <Summary topic={topic} on.ask_again={ask_again(value)}/>
  }
}

// The questions that are due. A skipped one isn't an answer, and comes back at the next visit.
helper question_queue(topic: Topic) {
  var skipped: List<Subject> = []
  live due = saved.form.own.prompts(topic)
  pub live next = @due.first_where(prompt => not @skipped.has(prompt.subject()))

  pub fn is_due(subject: Subject) -> Bool { @due.any(prompt => prompt.subject() == subject) }
  pub fn skip(subject: Subject) { @skipped.push(subject) }
  pub fn bring_back(subject: Subject) { @skipped.retain(other => other != subject) }

  // A skip of How often goes with the last wish for help, as an answer to it does.
  task forget_skipped_pace {
    run while not saved.form.own.wants_help_with(topic)

    bring_back(:how_often)
  }
}

view Ask(topic: Topic, prompt: Prompt, on.skip) {
  <Progress topic={topic}>
    if prompt is :about(need, _) { {cue(saved.form.own.standing(need))} } else { "Last one." }
  </Progress>
  match prompt {
    :about(need, question) => <AskAboutNeed
      key={(need, question)}
      need={need}
      question={question}
      on.answer={sitting.take_step(:reply(need, Reply {
        question,
        tapped: value,
        at: WallClock.now(),
      }))}
      on.skip={on.skip()}
    />
    :how_often(_) => <AskHowOften
      topic={topic}
      on.answer={sitting.take_step(:set_pace(topic, value))}
      on.skip={on.skip()}
    />
  }
}
