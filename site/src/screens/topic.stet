// A topic's questions, one at a time.
import ../answers { Prompt }
import ../frame { Frame }
import ../needs { Need, Topic }
import ../questions { Reply }
import ../saved
import ./asking { AskAboutNeed }

pub view TopicScreen(topic: Topic) at "/topic/{topic}" in Frame {
  <title>{topic.label}</title>
  <div class="tint-{topic.name}"><Questions topic={topic}/></div>
}

view Questions(topic: Topic) {
  // A skipped question isn't an answer. It comes back at the next visit.
  var skipped: List<Prompt> = []
  live next = saved.form.own.prompts(topic).first_where(prompt => not @skipped.has(prompt))

  if @next is some(:about(need, question)) {
    <AskAboutNeed
      key={(need, question)}
      need={need}
      question={question}
      on.answer={saved.apply(:me, :reply(need, Reply { question, tapped: value, at: Clock.now() }))}
      on.skip={@skipped.push(:about(need, question))}
    />
  } else {
    <h1>"That is all for now."</h1>
  }
}
