// The three kinds of question: for practice, about one need, and about how often.
import ../needs { Need, Pace, Topic }
import ../practice { Drill }
import ../questions { Layout, Question, Side }
import ../stage { Choice, Choices, Heading, Moves, NotSure, Skip }
import ../symbols/choices { ChoiceSymbol, DrillChoiceSymbol, DrillSymbol, PaceSymbol }
import ../symbols/subjects { NeedSymbol, TopicSymbol }
import ../wording { asking, asking_drill, asking_how_often, choice_label, drill_label }

type Pick = nothing | side(Side) | not_sure

// A question with two choices and "Not sure". `heading` is told which side is picked, and `symbol`
// whether its own is. `on.answer` sends that side, or none for "Not sure".
view PickASide(
  layout: Layout,
  label: fn(Side) -> Str,
  heading: view(Side?),
  symbol: view(Side, Bool),
  on.answer: Side?,
  on.skip,
) {
  var pick = Pick.nothing
  live tapped = if @pick is :side(side) { some(side) } else { none }

  heading(@tapped)
  <Choices layout={layout}>
    for side in Side.all {
      is_chosen = @tapped == side
      <Choice label={label(side)} is_chosen={is_chosen} on.choose={@pick = :side(side)}>
        symbol(side, is_chosen)
      </Choice>
    }
  </Choices>
  <Moves is_ready={@pick != :nothing} on.next={on.answer(@tapped)}>
    <NotSure is_chosen={@pick == :not_sure} on.choose={@pick = :not_sure}/>
    <Skip on.skip={on.skip()}/>
  </Moves>
}

// `on.answer` sends the side that was picked, or none for "Not sure" or Skip.
pub view AskDrill(drill: Drill, on.answer: Side?) {
  <PickASide
    layout={drill.layout}
    label={side => drill_label(drill, side)}
    on.answer={on.answer(value)}
    on.skip={on.answer(none)}
  >
    view heading(_) {
      <Heading phrase={asking_drill(drill)}><DrillSymbol drill={drill}/></Heading>
    }
    view symbol(side, _) { <DrillChoiceSymbol drill={drill} side={side}/> }
  </PickASide>
}

// `on.answer` sends the side that was picked, or none for "Not sure".
pub view AskAboutNeed(need: Need, question: Question, on.answer: Side?, on.skip) {
  <PickASide
    layout={question.layout}
    label={side => choice_label(question.way, question.wish_at(side))}
    on.answer={on.answer(value)}
    on.skip={on.skip()}
  >
    view heading(tapped) {
      chosen = tapped.map(side => question.wish_at(side))
      <Heading phrase={asking(need, question.way, chosen: chosen)}>
        <NeedSymbol need={need}/>
      </Heading>
    }
    view symbol(side, is_chosen) {
      wish = question.wish_at(side)
      <ChoiceSymbol need={need} way={question.way} wish={wish} is_chosen={is_chosen}/>
    }
  </PickASide>
}

pub view AskHowOften(topic: Topic, on.answer: Pace, on.skip) {
  var pick: Pace? = none

  <Heading phrase={asking_how_often(topic)}><TopicSymbol topic={topic}/></Heading>
  <Choices layout={:across}>
    for pace in Pace.all if pace != :unsure {
      <Choice label={pace.label} is_chosen={@pick == pace} on.choose={@pick = pace}>
        <PaceSymbol pace={pace}/>
      </Choice>
    }
  </Choices>
  <Moves is_ready={@pick is not none} on.next={if @pick is some(pace) { on.answer(pace) }}>
    <NotSure is_chosen={@pick == :unsure} on.choose={@pick = :unsure}/>
    <Skip on.skip={on.skip()}/>
  </Moves>
}
