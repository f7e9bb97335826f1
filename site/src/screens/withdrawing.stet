// The second question, which has to be answered before firm help leaves the request.
import ../form { Step }
import ../questions { Side }
import ../sitting
import ../stage { Choice, Choices, Heading, Moves, Skip }
import ../symbols/choices { TurnBack, WishSymbol }
import ../symbols/subjects { NeedSymbol }
import ../withdrawal { Withdrawal }
import ../wording { asking_what_now }

// Takes a step at once, unless it would withdraw firm help. That's returned, for `AskToWithdraw`.
pub fn take_or_hold(step: Step) -> Withdrawal? {
  claim never uses sitting.withdraw_help

  held = Withdrawal.of(step)
  if held is none { sitting.take_step(step) }
  held
}

table Intent | label: Str {
  keep       | "Keep the help"
  withdraw   | "Answer again"
}

// Only Answer again withdraws the help. Skip keeps it.
pub view AskToWithdraw(withdrawal: Withdrawal, keep_side: Side, on.keep, on.withdraw) {
  var pick: Intent? = none

  fn go_on() {
    if @pick != :withdraw { return on.keep() }
    sitting.withdraw_help(withdrawal)
    on.withdraw()
  }

  <Heading phrase={asking_what_now(withdrawal.need)}><NeedSymbol need={withdrawal.need}/></Heading>
  <Choices layout={:across}>
    for side in Side.all {
      intent = if side == keep_side { Intent.keep } else { Intent.withdraw }
      <Choice label={intent.label} is_chosen={@pick == intent} on.choose={@pick = intent}>
        if intent == :keep { <WishSymbol wish={:help}/> } else { <TurnBack/> }
      </Choice>
    }
  </Choices>
  <Moves is_ready={@pick is not none} on.next={go_on()}><Skip on.skip={on.keep()}/></Moves>
}
