// The form, which is kept in this browser from one sitting to the next.
import json { Json }
import storage
import ./form { Answerer, Form, Step }

data Saved is Json { form: Form, name: Text = "" }

live slot = storage.slot("support-request", Saved { form: Form() })

pub live form = @slot.value.form
pub live name = @slot.value.name

pub fn set_name(typed: Str) { @slot.change(saved => saved.name = typed) }

pub fn apply(by: Answerer, step: Step) { @slot.change(saved => saved.form.apply(by, step)) }
