// What's around every screen.
import icons { Icon }
import ./form { Answerer }
import ./saved
import ./sitting
import ./symbols/choices { Portrait }
import ./voice

pub view Frame(children: view()) {
  <div class="frame light">
    <header class="bar">
      <a class="button tool home" href="?screen=home">
        <Icon name={icons.house}/><span>"Home"</span>
      </a>
      if sitting.answerer is some(answerer) { <Badge answerer={answerer}/> }
      <button class="tool" aria-pressed={voice.is_on} on.click={voice.toggle()}>
        <Icon name={if voice.is_on { icons.volume_2 } else { icons.volume_off }}/>
        <span>"Read aloud"</span>
      </button>
      if sitting.answerer is not none {
        <a class="button tool" href="?screen=rest">
          <Icon name={icons.coffee}/><span>"Rest"</span>
        </a>
      }
      if voice.is_missing {
        <p class="no-voice" role="status">"This device has no voice to read with."</p>
      }
    </header>
    <main>children()</main>
    // These are below the screen, so that the choices don't move when one appears.
    if saved.has_failed {
      <p class="trouble" role="alert">
        "This device is not saving your answers. Print or copy your request before you close it."
      </p>
    } else if saved.is_unreadable {
      <p class="trouble" role="alert">
        "Earlier answers could not be read, so the form starts again."
      </p>
    }
  </div>
}

// Always shows whose answers are being taken, and is the way to hand over.
view Badge(answerer: Answerer) {
  label = match answerer {
    :me => "Me"
    :helper("") => "Helper"
    :helper(name) => "Helper: {name}"
  }

  <a
    class="button who"
    class.helper={answerer != :me}
    href="?screen=who"
    aria-label="{label}. Change who is answering"
  >
    <Portrait shirt={if answerer == :me { :me } else { :helper }}/>
    <span>{label}</span>
  </a>
}
