// Where a helper says what they think. A helper is never shown the person's questions.
import icons { Icon }
import ../needs { Need, Topic }
import ../questions { Wish }
import ../saved
import ../sitting
import ../stage { Heading }
import ../symbols/choices { Portrait }
import ../symbols/subjects { NeedSymbol }
import ../wording { Phrase }

table Opinion | label: Str      | wish: Wish? {
  help        | "Needs help"    | :help
  alone       | "Manages alone" | :alone
  blank       | "No answer"     | none
}

pub view Advising(topic: Topic, helper: Str) {
  <div class="tone-helper">
    <Heading phrase={Phrase { bold: topic.label, after: ". What do you think?" }} size={:short}>
      <Portrait shirt={:helper}/>
    </Heading>
  </div>
  <p class="aside">
    "The request shows these as a helper's answers. They never confirm or replace the person's own."
  </p>
  <ul class="lines">
    for need in topic.needs() {
      <AdviceRow need={need} wish={saved.form.advice_from(helper, need)}/>
    }
  </ul>
  <div class="onward">
    <a class="button go" href="?screen=home">"Go on" <Icon name={icons.arrow_right}/></a>
  </div>
}

view AdviceRow(need: Need, wish: Wish?) {
  <li>
    <NeedSymbol need={need}/>
    <h2>{need.label}</h2>
    <div class="opinions">
      for opinion in Opinion.all {
        <button
          aria-label="{need.label}: {opinion.label}"
          aria-pressed={opinion.wish == wish}
          class.blank={opinion == :blank}
          on.click={sitting.take_step(:advise(need, opinion.wish))}
        >
          {opinion.label}
        </button>
      }
    </div>
  </li>
}
