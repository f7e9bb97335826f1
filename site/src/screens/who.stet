// Asks who is answering.
import router
import ../sitting
import ../stage { Choice, Choices, Heading, Moves }
import ../symbols/choices { Portrait, Together }
import ../wording { Phrase }

type Role = me | helper

pub view WhoScreen() {
  task end_sitting { sitting.end() }

  <title>"Who is answering?"</title>
  if sitting.answerer is none { <AskWho on.done={router.replace("?screen=home")}/> }
}

pub view AskWho(on.done) {
  var role: Role? = none
  var helper_name = ""

  // Otherwise whoever left this question unanswered would carry on as the last answerer.
  tested claim sitting.answerer is none

  fn begin() {
    if @role == :helper { sitting.begin_as_helper(@helper_name) } else { sitting.begin_as_me() }
    on.done()
  }

  <Heading phrase={Phrase { bold: "Who", after: " is answering?" }}><Together/></Heading>

  // A plain "Me" would be true of whoever is holding the device.
  <Choices layout={:across}>
    <Choice label="I had the stroke" is_chosen={@role == :me} on.choose={@role = :me}>
      <Portrait shirt={:me}/>
    </Choice>
    <Choice label="I am a helper" is_chosen={@role == :helper} on.choose={@role = :helper}>
      <Portrait shirt={:helper}/>
    </Choice>
  </Choices>
  <Moves is_ready={@role is not none} on.next={begin()}>
    if @role == :helper {
      <label class="name-field">
        "Helper's name"
        <input maxlength="30" value={edit @helper_name} on.keydown.enter={begin()}/>
      </label>
    }
  </Moves>
}
