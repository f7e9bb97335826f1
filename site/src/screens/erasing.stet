// Erasing is an important choice too, so it's asked twice, with the sides swapped.
import icons { Icon }
import widgets/dialog
import ../saved
import ../sitting

type Stage = closed | asking | rechecking

pub view Erase() {
  var stage = Stage.closed

  fn erase() {
    saved.erase()
    sitting.end()
    @stage = :closed
  }

  <button class="quiet" on.click={@stage = :asking}>
    <Icon name={icons.eraser}/>"Erase everything"
  </button>
  if @stage != :closed {
    <dialog.AlertDialog aria-label="Erase everything" on.close={@stage = :closed}>
      <h2 aria-live="polite">
        if @stage == :asking { "Erase all answers?" } else { "Start from nothing?" }
      </h2>
      <div class="either">
        if @stage == :asking {
          <button autofocus on.click={@stage = :closed}>"Keep them"</button>
          <button class="erase" on.click={@stage = :rechecking}>"Erase them"</button>
        } else {
          <button class="erase" on.click={erase()}>"Empty the form"</button>
          <button autofocus on.click={@stage = :closed}>"Leave it as it is"</button>
        }
      </div>
    </dialog.AlertDialog>
  }
}
