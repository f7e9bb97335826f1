// Ends a sitting. Nothing has to be finished in one go.
import ../saved
import ../sitting
import ../stage { Heading }
import ../symbols/choices { Cup }
import ../wording { Phrase }

pub view RestScreen() {
  task end_sitting { sitting.end() }

  <title>"Take a rest"</title>
  <Heading phrase={Phrase { before: "Take a ", bold: "rest", after: "." }} size={:tall}>
    <Cup/>
  </Heading>
  <p class="aside">
    if saved.has_failed {
      "Keep this page open."
    } else {
      "Your answers stay on this device. Come back any day."
    }
  </p>
  <div class="onward"><a class="button go" href="?screen=home">"Carry on"</a></div>
}
