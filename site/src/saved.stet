// The form, which is kept in this browser from one sitting to the next.
import json { Json }
import page { StorageArea }
import storage
import ./form { Answerer, Form, Step }
import ./sitting

const key = "support-request"

data Saved is Json { form: Form, name: Text = "" }

// Only `:unsent` outlasts a browser that's killed. Earlier versions used `:local`, so a form that's
// there stands in until the first save.
live earlier_slot = storage.slot(key, Saved { form: Form() }, shows_notice: false)
live slot = storage.slot(key, @earlier_slot.value, area: :unsent, shows_notice: false)

pub live form = @slot.value.form
pub live name = @slot.value.name
pub live has_failed = @slot.has_failed

pub live is_unreadable =
  @slot.is_unreadable or (@earlier_slot.is_unreadable and @slot.found is none)

pub fn set_name(typed: Str) {
  @slot.change(saved => saved.name = typed)
  drop_earlier_copy()
}

pub fn apply(by: Answerer, step: Step) {
  // The form's own claims trust `by`, so each caller has to show that it's who is really answering.
  proved require sitting.answerer == by

  @slot.change(saved => {
    claim before Form.apply(_, taken_by, taken) { taken_by == by and taken == step }
    claim Form.apply.calls.size == 1

    saved.form.apply(by, step)
  })

  drop_earlier_copy()
}

fn drop_earlier_copy() {
  if @earlier_slot.found is not none and not @slot.has_failed { _ = Storage.set(:local, key, none) }
}

pub fn erase() {
  @slot.set(Saved { form: Form() })

  // A full device may refuse even an empty form, but it lets a key be removed.
  if @slot.has_failed { _ = Storage.set(:unsent, key, none) }
  _ = Storage.set(:local, key, none)

  // A slot keeps copies of text that it couldn't read in full, and they hold answers too.
  for area in [StorageArea.unsent, :local] {
    for suffix in ["unread", "replaced"] { _ = Storage.set(area, "{key}.{suffix}", none) }
  }
}
