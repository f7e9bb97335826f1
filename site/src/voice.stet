// Reads the page aloud, for someone who finds listening easier than reading.
import browser
import storage

// A little slower than ordinary speech.
const speaking_rate = 0.8

// A voice as the browser lists it. One that isn't on the device sends its words to a server.
pub data Voice { name: Text, language: Text, is_on_device: Bool }

pub port Speaker {
  voices() -> List<Voice>

  // Cuts off whatever was being said. With no voice, the browser picks one.
  say(text: Str, voice: Voice?)
  hush()
}

pub data BrowserSpeaker {}

fn browser_voices() -> List<SpeechSynthesisVoice> {
  if window.supports("speechSynthesis") { window.speech_synthesis.get_voices() } else { [] }
}

fn described(voice: SpeechSynthesisVoice) -> Voice {
  Voice { name: voice.name, language: voice.lang, is_on_device: voice.local_service }
}

pub BrowserSpeaker is Speaker {
  fn voices(self) -> List<Voice> { browser_voices().map(it => described(it)) }

  fn say(self, text: Str, voice: Voice?) {
    if not window.supports("speechSynthesis") { return }
    utterance = SpeechSynthesisUtterance(text)
    utterance.lang = "en"
    utterance.rate = speaking_rate
    utterance.voice = browser_voices().first_where(it => described(it) == voice)
    window.speech_synthesis.cancel()
    window.speech_synthesis.speak(utterance)
  }

  fn hush(self) {
    if window.supports("speechSynthesis") { window.speech_synthesis.cancel() }
  }
}

live setting = storage.slot("reads-aloud", false)

pub live is_on = @setting.value

pub fn toggle() {
  @setting.set(not @is_on)
  if not @is_on { Speaker.hush() }
}

pub fn say(text: Str) {
  if not @is_on { return }
  voice = Speaker.voices().first_where(it => it.is_on_device and it.language.starts_with("en"))
  Speaker.say(text, voice)
}

// Says `text` when it appears or changes, and when reading aloud is turned on.
pub view Spoken(text: Str) {
  task speak {
    restart on text, @is_on

    say(text)
  }
}
