// The second question, which has to be answered before firm help leaves the request.
import ../form { Step }
import ../needs { Need }
import ../questions { Side }
import ../sitting
import ../stage { Choice, Choices, Heading, Moves, Skip }
import ../symbols/choices { TurnBack, WishSymbol }
import ../symbols/subjects { NeedSymbol }
import ../wording { asking_what_now }

table Intent | label: Str {
  keep       | "Keep the help"
  withdraw   | "Answer again"
}

// `step` is what the person first asked for, and is taken only if they pick Answer again. Skip
// keeps the help.
pub view AskToWithdraw(need: Need, step: Step, keep_side: Side, on.keep, on.withdraw) {
  var pick: Intent? = none

  fn go_on() {
    if @pick != :withdraw { return on.keep() }
    sitting.withdraw_help(step)
    on.withdraw()
  }

  <Heading phrase={asking_what_now(need)}><NeedSymbol need={need}/></Heading>
  <Choices layout={:across}>
    for side in Side.all {
      intent = if side == keep_side { Intent.keep } else { Intent.withdraw }
      <Choice label={intent.label} is_chosen={@pick == intent} on.choose={@pick = intent}>
        if intent == :keep { <WishSymbol wish={:help}/> } else { <TurnBack/> }
      </Choice>
    }
  </Choices>
  <Moves is_ready={@pick is not none} on.next={go_on()}><Skip on.skip={on.keep()}/></Moves>
}
