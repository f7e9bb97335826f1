// Who is answering right now. That's never saved, so each sitting begins by asking.
import unicode
import ./form { Answerer, Step }
import ./saved

// After this long with no answer, someone else may have picked up the device.
const longest_pause = 30m

pub var answerer: Answerer? = none
var steps_taken = 0

pub live is_helper = @answerer is some(:helper(_))

pub fn begin_as_me() {
  claim @answerer == :me

  @answerer = :me
}

// A helper who comes back is the same helper, however they type their name this time.
pub fn begin_as_helper(typed: Str) {
  claim @answerer is some(:helper(_))

  name = unicode.trim(typed)
  known = saved.form.advice.first_where(it => unicode.name_key(it.helper) == unicode.name_key(name))
  @answerer = :helper(if known is some(advice) { advice.helper } else { name })
}

pub fn end() {
  claim @answerer is none

  @answerer = none
}

pub fn take_step(step: Step) {
  claim old @answerer is none or saved.apply(step: step) called

  by = @answerer else return
  saved.apply(by, step)
  @steps_taken += 1
}

task end_when_left_alone {
  run while @answerer is not none
  restart on @answerer, @steps_taken

  await sleep(longest_pause)
  end()
}
