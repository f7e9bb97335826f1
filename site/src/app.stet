// Chooses the screen. Its name is in the query, and not the path, so that someone who comes back
// to an open tab days later can reload it from any plain file host.
import router
import site
import ./form { Form }
import ./saved
import ./frame { Frame }
import ./needs { Topic }
import ./screens/home { Home }
import ./screens/rest { RestScreen }
import ./screens/review { ReviewScreen }
import ./screens/sheet { BrowserCopier, Copier, RequestScreen }
import ./screens/topic { TopicScreen }
import ./screens/who { WhoScreen }
import ./sitting { BrowserClock, WallClock }
import ./voice { BrowserSpeaker, Speaker }

const config = site.Config { base: "./" }

// No screen can go around `saved.apply`, which only takes a step as whoever is answering.
claim never uses Form.apply except [saved.apply]
claim never uses Storage.set except [saved.apply, saved.set_name, saved.erase, voice.toggle]

// No word goes to a voice that isn't on the device.
claim before Speaker.say(_, reader) { reader.is_on_device }

with Speaker = BrowserSpeaker {}, WallClock = BrowserClock {}, Copier = BrowserCopier {}

view Page() {
  live screen = router.query("screen") else "home"

  <Frame><Screen key={@screen} name={@screen}/></Frame>
}

view Screen(name: Str) {
  match name {
    "who" => <WhoScreen/>
    "review" => <ReviewScreen/>
    "request" => <RequestScreen/>
    "rest" => <RestScreen/>
    else => if Topic.from_name(name) is some(topic) {
      <TopicScreen topic={topic}/>
    } else {
      <Home/>
    }
  }
}
