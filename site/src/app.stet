// Each screen has its own file and its own address.
import calls { CallError }
import ./frame { Frame }
import ./screens/home
import ./screens/rest
import ./screens/review
import ./screens/sheet
import ./screens/topic
import ./screens/who
import ./voice { BrowserSpeaker, Speaker }

with Speaker = BrowserSpeaker {}

view NotFound(_error: CallError) at else in Frame {
  <title>"Not found"</title>
  <h1>"This page is not here."</h1>
}
