// A topic's questions, one at a time, and then where they've left things.
import icons { Icon }
import ../lines { Line }
import ../needs { Need, Topic }
import ../practice { Drill }
import ../questions { Reply }
import ../saved
import ../sitting { WallClock }
import ../stage { Heading }
import ../statements { Statement }
import ../symbols/subjects { TopicSymbol }
import ../withdrawal { Withdrawal }
import ../wording { Phrase, cue }
import ./advising { Advising }
import ./asking { AskAboutNeed, AskDrill, AskHowOften }
import ./who { AskWho }
import ./withdrawing { AskToWithdraw, take_or_hold }

pub view TopicScreen(topic: Topic) {
  <title>{topic.label}</title>
  match sitting.answerer {
    none => <AskWho/>
    some(:me) => <div class="tint-{topic.name}"><Questions topic={topic}/></div>
    some(:helper(name)) => <Advising topic={topic} helper={name}/>
  }
}

view Questions(topic: Topic) {
  // A skipped question isn't an answer, and comes back at the next visit. None is "How often".
  var skipped: List<Need?> = []
  live next = saved.form.own.prompts(topic).first_where(prompt => not @skipped.has(prompt.need()))

  // A practice can run out while this screen is open.
  var now = WallClock.now()

  task follow_clock {
    loop {
      await sleep(1s)
      @now = WallClock.now()
    }
  }

  // A skip of "How often" goes with the last wish for help, as an answer to it does.
  task forget_skipped_pace {
    run while not saved.form.own.wants_help_with(topic)

    @skipped.retain(need => need is not none)
  }

  // The firm help that Ask again was tapped beside. Another tab may withdraw it first.
  var withdrawal: Withdrawal? = none

  task forget_withdrawn_help {
    run while @withdrawal is some(held) and saved.form.own.standing(held.need) != :firm(:help)

    @withdrawal = none
  }

  // A question that's still due only has to be shown again. One that's over has to be reopened.
  fn ask_again(need: Need?) {
    @skipped.retain(other => other != need)
    if saved.form.own.prompts(topic).any(prompt => prompt.need() == need) { return }
    asked = need else return sitting.take_step(:set_pace(topic, none))
    @withdrawal = take_or_hold(saved.form.reopening(asked))
  }

  if @withdrawal is some(withdrawal) {
    <AskToWithdraw
      withdrawal={withdrawal}
      keep_side={:second}
      on.keep={@withdrawal = none}
      on.withdraw={@withdrawal = none}
    />
  } else if @next is some(:about(_, _)) and saved.form.own.practices.due(@now) is some(drill) {
    <Progress topic={topic}>"Practice. {Int(drill) + 1} of {Drill.all.size}."</Progress>
    <AskDrill
      key={drill}
      drill={drill}
      on.answer={sitting.take_step(:practice(drill, value, WallClock.now()))}
    />
  } else if @next is some(prompt) {
    <Progress topic={topic}>
      if prompt.need() is some(need) { {cue(saved.form.own.standing(need))} } else { "Last one." }
    </Progress>
    match prompt {
      :about(need, question) => <AskAboutNeed
        key={(need, question)}
        need={need}
        question={question}
        on.answer={sitting.take_step(:reply(need, Reply {
          question,
          tapped: value,
          at: WallClock.now(),
        }))}
        on.skip={@skipped.push(need)}
      />
      :how_often(_) => <AskHowOften
        topic={topic}
        on.answer={sitting.take_step(:set_pace(topic, value))}
        on.skip={@skipped.push(none)}
      />
    }
  } else {
    <Summary topic={topic} on.ask_again={ask_again(value)}/>
  }
}

view Progress(topic: Topic, children: view()) {
  <div class="progress">
    <p>
      // The full warning is below the question, where it may be out of sight.
      if saved.has_failed {
        <b>"Not saving answers."</b>
      } else {
        children()
      }
    </p>
    <progress aria-label="Progress" max="100" value={saved.form.own.percent_done(topic)}></progress>
  </div>
}

view Summary(topic: Topic, on.ask_again: Need?) {
  <Heading phrase={Phrase { bold: topic.label, after: ". Thank you." }} size={:short}>
    <TopicSymbol topic={topic}/>
  </Heading>
  <ul class="lines">
    for need in topic.needs() {
      <Line statement={Statement.own(need, saved.form.own.standing(need))}>
        <AskAgain about={need.doing} on.press={on.ask_again(need)}/>
      </Line>
    }
    if saved.form.own.pace(topic) is some(pace) {
      <Line statement={Statement.pace(topic, pace)}>
        <AskAgain about="how often" on.press={on.ask_again(none)}/>
      </Line>
    }
  </ul>
  <div class="onward">
    <a class="button go" href="?screen=home">"Go on" <Icon name={icons.arrow_right}/></a>
  </div>
}

view AskAgain(about: Str, on.press) {
  <button class="quiet" aria-label="Ask again about {about}" on.click={on.press()}>
    <Icon name={icons.rotate_ccw}/>
    "Ask again"
  </button>
}
