// The person goes through their request, one statement at a time.
import icons { Icon }
import ../form { Verdict }
import ../lines { StatementSymbols, tone }
import ../needs { Topic }
import ../questions { Side }
import ../saved
import ../sitting
import ../stage { Choice, Choices, Heading, Moves, SayAgain, Skip, Words }
import ../statements { Statement }
import ../symbols/choices { Cross, Letter, Portrait, Tick, TurnBack }
import ../withdrawal { Withdrawal }
import ../wording { Phrase, footing, stating }
import ./who { AskWho }
import ./withdrawing { AskToWithdraw, take_or_hold }

pub view ReviewScreen() {
  <title>"Check my request"</title>
  if saved.form.statements().is_empty() {
    <NothingYet/>
  } else {
    match sitting.answerer {
      none => <AskWho/>
      some(:me) => <Review/>
      some(:helper(_)) => <NotForHelpers/>
    }
  }
}

view Review() {
  var skipped: List<Statement> = []

  // Check again shows these once more. Each keeps its verdict until it's given another.
  var again: List<Statement> = []

  // The choices swap sides at each turn, so that tapping one spot doesn't wave everything through.
  // Counting what's been checked carries that on from an earlier sitting.
  var turn = saved.form.statements().size - saved.form.unreviewed().size

  live statements = saved.form.statements()
  live next = @statements.first_where(it => {
    (saved.form.verdict(it) is none or @again.has(it)) and not @skipped.has(it)
  })

  fn move_on(statement: Statement) {
    @turn += 1
    @again.retain(other => other != statement)
  }

  fn skip(statement: Statement) {
    @turn += 1
    @skipped.push(statement)
  }

  fn check(again: [Statement]) {
    @skipped.clear()
    @again = copy again
  }

  if @next is some(statement) and @statements.find(statement) is some(index) {
    <ReviewOne
      key={statement}
      statement={statement}
      number={index + 1}
      total={@statements.size}
      change_side={if @turn % 2 == 0 { Side.second } else { Side.first }}
      on.reviewed={move_on(statement)}
      on.skip={skip(statement)}
    />
  } else {
    <Finished on.resume={check([])} on.restart={check(saved.form.statements())}/>
  }
}

table verdict_label(statement: Statement, verdict: Verdict) -> Str {
  :advice(_) | :keep   => "I agree"
  :advice(_) | :change => "I disagree"
  _          | :keep   => "Keep it"
  _          | :change => "Change it"
}

view ReviewOne(
  statement: Statement,
  number: Int,
  total: Int,
  change_side: Side,
  on.reviewed,
  on.skip,
) {
  var pick: Verdict? = none
  var withdrawal: Withdrawal? = none

  fn give(verdict: Verdict) {
    @withdrawal = take_or_hold(:review(statement, verdict))
    if @withdrawal is none { on.reviewed() }
  }

  // Keep the help goes where Change it was, so that tapping one position never withdraws help.
  if @withdrawal is some(withdrawal) {
    <AskToWithdraw
      withdrawal={withdrawal}
      keep_side={change_side}
      on.keep={on.skip()}
      on.withdraw={on.reviewed()}
    />
    return
  }

  <div class="statement {tone(statement)}">
    <StatementSymbols statement={statement}/>
    <div>
      <p class="count">"{number} of {total}"</p>
      <h1 tabindex="-1" autofocus><Words phrase={stating(statement)}/></h1>
      <p class="footing">{footing(saved.form.own, statement)}</p>
    </div>
    <SayAgain text={stating(statement).text()}/>
  </div>
  <Choices layout={:across}>
    for side in Side.all {
      verdict = if side == change_side { Verdict.change } else { Verdict.keep }
      <Choice
        label={verdict_label(statement, verdict)}
        is_chosen={@pick == verdict}
        on.choose={@pick = verdict}
      >
        if verdict == :keep {
          <Tick/>
        } else if statement is :advice(_) {
          <Cross/>
        } else {
          <TurnBack/>
        }
      </Choice>
    }
  </Choices>
  <Moves is_ready={@pick is not none} on.next={if @pick is some(verdict) { give(verdict) }}>
    <Skip on.skip={on.skip()}/>
  </Moves>
}

view Finished(on.resume, on.restart) {
  live left = saved.form.unreviewed().size
  live unfinished = Topic.all.filter(topic => saved.form.own.is_unfinished(topic))

  if @left == 0 {
    <Heading
      phrase={Phrase { before: "You ", bold: "checked", after: " it all. Thank you." }}
      size={:tall}
    >
      <Letter/>
    </Heading>
  } else {
    <Heading phrase={Phrase { bold: "{@left} left", after: " to check." }} size={:tall}>
      <Letter/>
    </Heading>
  }
  <div class="onward">
    for topic in @unfinished {
      <a class="button" href="?screen={topic.name}">"More questions: {topic.label}"</a>
    }
    <button class="quiet" on.click={if @left == 0 { on.restart() } else { on.resume() }}>
      <Icon name={icons.rotate_ccw}/>
      if @left == 0 { "Check again" } else { "Check the rest" }
    </button>
    <a class="button go" href="?screen=request">
      "See my request" <Icon name={icons.arrow_right}/>
    </a>
  </div>
}

pub view NothingYet() {
  <Heading phrase={Phrase { bold: "Nothing", after: " to check yet." }} size={:tall}>
    <Letter/>
  </Heading>
  <div class="onward"><a class="button go" href="?screen=home">"Pick a picture"</a></div>
}

view NotForHelpers() {
  <Heading
    phrase={Phrase { before: "A helper ", bold: "cannot check", after: " the request." }}
    size={:tall}
  >
    <Portrait shirt={:helper}/>
  </Heading>
  <div class="onward"><button class="go" on.click={sitting.end()}>"Hand over"</button></div>
}
