// The practice, which takes the place of a question about a need for as long as it's due.
import ../answers { Prompt }
import ../needs { Topic }
import ../practice { Drill }
import ../saved
import ../sitting { WallClock }
import ./asking { AskDrill }
import ./progress { Progress }

// `children` asks the prompt.
pub view PracticeFirst(topic: Topic, prompt: Prompt, children: view()) {
  // A practice can run out while a question is showing.
  var now = WallClock.now()

  task follow_clock {
    loop {
      await sleep(1s)
      @now = WallClock.now()
    }
  }

  if prompt is :about(_, _) and saved.form.own.practices.due(@now) is some(drill) {
    <Progress topic={topic}>"Practice. {Int(drill) + 1} of {Drill.all.size}."</Progress>
    <AskDrill
      key={drill}
      drill={drill}
      on.answer={sitting.take_step(:practice(drill, value, WallClock.now()))}
    />
  } else {
    children()
  }
}
