// Who is answering right now. That's never saved, so each sitting begins by asking.
import unicode
import ./form { Answerer, Step, could_withdraw }
import ./needs { Need }
import ./saved
import ./withdrawal { Withdrawal }

// After this long with no answer, someone else may have picked up the device.
const longest_pause = 30m
const check_every = 5s

// The date and time. It's a port of our own so that a test can have it jump, as it does when a
// device wakes.
pub port WallClock {
  now() -> Moment
}

pub data BrowserClock {}

pub BrowserClock is WallClock {
  fn now(self) -> Moment { Clock.now() }
}

pub var answerer: Answerer? = none
var last_active = WallClock.now()

// Nobody's sitting is left without an end.
tested claim @answerer is none or end_when_left_alone.running

pub fn begin_as_me() {
  claim @answerer == :me

  begin(:me)
}

// A helper who comes back is the same helper, however they type their name this time.
pub fn begin_as_helper(typed: Str) {
  claim @answerer is some(:helper(_))

  name = unicode.trim(typed)
  known = saved.form.helpers().first_where(it => unicode.name_key(it) == unicode.name_key(name))
  begin(:helper(known else name))
}

fn begin(answerer: Answerer) {
  @last_active = WallClock.now()
  @answerer = answerer
}

pub fn end() {
  claim @answerer is none

  @answerer = none
}

pub fn take_step(step: Step) {
  // Help that took two answers doesn't go on one, whichever screen the step comes from.
  proved require every need: Need { not could_withdraw(step, need) }
  claim take_step_at(step: step) called

  take_step_at(step, WallClock.now())
}

// The person has to have asked for this twice. package.stet says who may call it.
pub fn withdraw_help(withdrawal: Withdrawal) {
  claim take_step_at(step: withdrawal.step) called

  take_step_at(withdrawal.step, WallClock.now())
}

fn take_step_at(step: Step, now: Moment) {
  // A step is passed on while there's a sitting, and ends one that has run out.
  spec has_run_out = now - old @last_active >= 30m
  claim if old @answerer is not none and not has_run_out { saved.apply(step: step) called }
  claim if has_run_out { @answerer is none }

  by = @answerer else return

  // A tap can come before the timer has noticed that the device was asleep.
  if now - @last_active >= longest_pause { return end() }
  saved.apply(by, step)
  @last_active = now
}

// A timer stands still while the device sleeps, and the date can be set back. So the pause is
// measured by both, and the first to run out ends the sitting.
task end_when_left_alone {
  run while @answerer is not none
  restart on @answerer, @last_active

  for _ in 0..longest_pause / check_every {
    await sleep(check_every)
    if WallClock.now() - @last_active >= longest_pause { break }
  }

  end()
}
