// The first screen, where the person picks a topic.
import ../inquiry { Standing }
import ../needs { Topic }
import ../saved
import ../symbols/choices { Letter, QuestionMark, Tick, WishSymbol }
import ../symbols/subjects { NeedSymbol, TopicSymbol }
import ../voice { Spoken }
import ./about { About }

pub view Home() {
  <title>"My support request"</title>
  <hgroup class="lead">
    <p class="eyebrow">"Support at home after a stroke"</p>
    <h1 tabindex="-1" autofocus>"What " <b>"help"</b> " do you want?"</h1>
    <p>"Pick any picture. We ask twice, to be sure."</p>
  </hgroup>
  <Spoken text="What help do you want? Shopping. Calls. Outings."/>
  <div class="topics">
    for topic in Topic.all { <TopicCard topic={topic}/> }
  </div>
  if not saved.form.statements().is_empty() { <Onward/> }
  <About/>
}

view Onward() {
  live is_draft = saved.form.is_draft()

  <div class="onward">
    <a class="button" class.go={@is_draft} href="?screen=review"><Tick/>"Check my request"</a>
    <a class="button" class.go={not @is_draft} href="?screen=request"><Letter/>"See my request"</a>
  </div>
}

view TopicCard(topic: Topic) {
  <a
    class="topic tint-{topic.name}"
    href="?screen={topic.name}"
    aria-labelledby="name-{topic.name}"
  >
    <div class="cover">
      <TopicSymbol topic={topic}/>
      <h2 id="name-{topic.name}">{topic.label}</h2>
    </div>
    <ul>
      for need in topic.needs() {
        <li>
          <NeedSymbol need={need}/>
          <div class="caption">
            <span class="need">{need.label}</span>
            <Mark standing={saved.form.own.standing(need)}/>
          </div>
        </li>
      }
    </ul>
  </a>
}

// An open need shows no leaning, which could steer the reply to its recheck.
view Mark(standing: Standing) {
  match standing {
    :not_asked => {}
    :open(_) => <span class="mark open"><QuestionMark/>"Not settled"</span>
    :firm(wish) => <span class="mark firm">
      <WishSymbol wish={wish}/>
      if wish == :help { "Help" } else { "On my own" }
    </span>
  }
}
