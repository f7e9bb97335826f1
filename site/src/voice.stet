// Reads the page aloud, for someone who finds listening easier than reading.
import browser
import storage

// A little slower than ordinary speech.
const speaking_rate = 0.8

pub port Speaker {
  // Cuts off whatever was being said.
  say(text: Str)
  hush()
}

pub data BrowserSpeaker {}

pub BrowserSpeaker is Speaker {
  fn say(self, text: Str) {
    if not window.supports("speechSynthesis") { return }
    utterance = SpeechSynthesisUtterance(text)
    utterance.lang = "en"
    utterance.rate = speaking_rate

    // Some of a browser's voices send their text to a server, so prefer one that doesn't.
    voices = window.speech_synthesis.get_voices()
    utterance.voice =
      voices.first_where(voice => voice.local_service and voice.lang.starts_with("en"))
    window.speech_synthesis.cancel()
    window.speech_synthesis.speak(utterance)
  }

  fn hush(self) {
    if window.supports("speechSynthesis") { window.speech_synthesis.cancel() }
  }
}

live setting = storage.slot("reads-aloud", false)

pub live is_on = @setting.value

pub fn toggle() {
  @setting.set(not @is_on)
  if not @is_on { Speaker.hush() }
}

pub fn say(text: Str) {
  if @is_on { Speaker.say(text) }
}

// Says `text` when it appears or changes, and when reading aloud is turned on.
pub view Spoken(text: Str) {
  task speak {
    restart on text, @is_on

    say(text)
  }
}
