// The line above a question, with a few words and how far along its topic is.
import ../needs { Topic }
import ../saved

pub view Progress(topic: Topic, children: view()) {
  <div class="progress">
    <p>
      // The full warning is below the question, where it may be out of sight.
      if saved.has_failed {
        <b>"Not saving answers."</b>
      } else {
        children()
      }
    </p>
    <progress aria-label="Progress" max="100" value={saved.form.own.percent_done(topic)}></progress>
  </div>
}
