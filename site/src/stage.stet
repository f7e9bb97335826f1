// The shape of every question: one phrase, a few large choices, and a button to go on. A tap only
// picks a choice, so a slip of the hand costs nothing, and a double tap can't answer twice.
import icons { Icon }
import ./questions { Layout }
import ./symbols/choices { QuestionMark }
import ./voice { Spoken }
import ./wording { Phrase }

pub view Words(phrase: Phrase) { {phrase.before} <b>{phrase.bold}</b> {phrase.after} }

pub type HeadingSize = short | regular | tall

pub view Heading(phrase: Phrase, size: HeadingSize = :regular, children: view()) {
  <div class="heading {size.name}">
    children()
    <h1 tabindex="-1" autofocus><Words phrase={phrase}/></h1>
    <SayAgain text={phrase.text()}/>
  </div>
}

// Reads a screen's main phrase aloud, and offers to repeat it.
pub view SayAgain(text: Str) {
  <Spoken text={text}/>
  if voice.is_on {
    <button class="say-again" aria-label="Say it again" on.click={voice.say(text)}>
      <Icon name={icons.ear}/>
    </button>
  }
}

pub view Choices(layout: Layout, children: view()) {
  <div class="choices {layout.name}">children()</div>
}

pub view Choice(label: Str, is_chosen: Bool, on.choose, children: view()) {
  <button
    class="choice"
    aria-pressed={is_chosen}
    on.click={
      voice.say(label)
      on.choose()
    }
  >
    children()
    <span>{label}</span>
  </button>
}

pub view NotSure(is_chosen: Bool, on.choose) {
  <button
    class="not-sure"
    aria-pressed={is_chosen}
    on.click={
      voice.say("Not sure")
      on.choose()
    }
  >
    <QuestionMark/>
    "Not sure"
  </button>
}

pub view Moves(is_ready: Bool, on.next, children: view()) {
  <div class="moves">
    children()
    <button class="go" disabled={not is_ready} on.click={on.next()}>
      "Next"
      <Icon name={icons.arrow_right}/>
    </button>
  </div>
}

pub view Skip(on.skip) {
  <button class="quiet" on.click={on.skip()}><Icon name={icons.skip_forward}/>"Skip"</button>
}
