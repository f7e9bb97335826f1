// Which steps have to wait for the second question about firm help.
import ./form { Step, could_withdraw }
import ./needs { Need }

// A step that would take firm help out of the request, with the need whose help that is.
pub type Withdrawal { pub readonly need: Need, pub readonly step: Step }
  claim could_withdraw(@step, @need)

// Returns none for a step that needs no second question.
pub fn Withdrawal.of(step: Step) -> Withdrawal? {
  claim (result is none) == every need: Need { not could_withdraw(step, need) }
  claim if result is some(withdrawal) { withdrawal.step == step }

  match step {
    :reopen(need, true) | :review(:own(need, :firm(:help)), :change) => Withdrawal { need, step }
    else => none
  }
}
