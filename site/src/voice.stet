// Reads the page aloud, for someone who finds listening easier than reading.
import browser
import storage

// A little slower than ordinary speech.
const speaking_rate = 0.8

// A voice as the browser lists it. One that isn't on the device sends its words to a server.
pub data Voice { name: Text, language: Text, is_on_device: Bool }

// Browsers write the language as "en", "en-GB", "en_US" or "eng-USA".
fn Voice.is_english(self) -> Bool {
  @language.lower_ascii().replace("_", "-").cut('-').0 is "en" | "eng"
}

pub port Speaker {
  voices() -> List<Voice>

  // Waits for the list to change. Not every browser says when it has, so this doesn't wait long.
  next_change() within 2s -> changed

  // Cuts off whatever was being said.
  say(text: Str, voice: Voice)
  hush()
}

pub data BrowserSpeaker {}

fn browser_voices() -> List<SpeechSynthesisVoice> {
  if window.supports("speechSynthesis") { window.speech_synthesis.get_voices() } else { [] }
}

fn described(voice: SpeechSynthesisVoice) -> Voice {
  Voice { name: voice.name, language: voice.lang, is_on_device: voice.local_service }
}

pub BrowserSpeaker is Speaker {
  fn voices(self) -> List<Voice> { browser_voices().map(it => described(it)) }

  fn next_change(self) -> Speaker.next_change {
    if window.supports("speechSynthesis") {
      _ = await window.speech_synthesis.next_voiceschanged()
    } else {
      await sleep(forever)
    }

    :changed
  }

  fn say(self, text: Str, voice: Voice) {
    // Given no voice, the browser would pick one, which could be a server's.
    listed = browser_voices().first_where(it => described(it) == voice) else return
    utterance = SpeechSynthesisUtterance(text)
    utterance.lang = "en"
    utterance.rate = speaking_rate
    utterance.voice = listed
    window.speech_synthesis.cancel()
    window.speech_synthesis.speak(utterance)
  }

  fn hush(self) {
    if window.supports("speechSynthesis") { window.speech_synthesis.cancel() }
  }
}

live setting = storage.slot("reads-aloud", false)

pub live is_on = @setting.value

fn usable_voice() -> Voice? {
  Speaker.voices().first_where(it => it.is_on_device and it.is_english())
}

// Whether reading aloud is on, and has no voice that it may use.
pub live is_missing = @is_on and not @has_voice
var has_voice = true

// A browser often lists its voices only a moment after it's first asked.
task watch_voices {
  run while @is_on

  loop {
    @has_voice = usable_voice() is not none
    _ = await Speaker.next_change()
  }
}

pub fn toggle() {
  @setting.set(not @is_on)
  if not @is_on { Speaker.hush() }
}

pub fn say(text: Str) {
  if @is_on and usable_voice() is some(voice) { Speaker.say(text, voice) }
}

// Says `text` when it appears or changes, and when reading aloud is turned on or gets a voice.
pub view Spoken(text: Str) {
  task speak {
    restart on text, @is_on, @has_voice

    say(text)
  }
}
