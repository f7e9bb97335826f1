// The request as a sheet to show, print or copy.
import icons { Icon }
import locale
import ../lines { Line }
import ../needs { Need }
import ../questions { Layout, Reply, Side }
import ../request { Part }
import ../saved
import ../short_copy
import ../statements { Statement }
import ../wording { asking, choice_label }
import ./review { NothingYet }

// The clipboard. It's a port of our own so that a test can have it refuse.
pub port Copier {
  write(text: Str) within forever -> copied | refused
}

pub data BrowserCopier {}

pub BrowserCopier is Copier {
  fn write(self, text: Str) -> Copier.write {
    if await Clipboard.write(text) { :copied } else { :refused }
  }
}

pub view RequestScreen() {
  var shows_replies = false

  <title>{request.title(saved.name)}</title>
  if saved.form.statements().is_empty() {
    <NothingYet/>
  } else {
    <Tools shows_replies={edit @shows_replies}/>
    <Sheet shows_replies={@shows_replies}/>
  }
}

view Tools(edit shows_replies: Bool) {
  var notice = ""

  action copy_text(text: Text) {
    restart if running

    // The form is changed only through storage, so a copy leaves it as it was.
    claim never uses Storage

    is_copied = await Copier.write(text) is :copied
    @notice = if is_copied { "Copied." } else { "This browser would not copy it. Try Print." }
    await sleep(15s)
    @notice = ""
  }

  <div class="tools">
    <label class="name-field">
      "My name"
      <input maxlength="60" value={saved.name} on.input={saved.set_name(value)}/>
    </label>
    <button on.click={Window.print()}><Icon name={icons.printer}/>"Print"</button>
    <button on.click={copy_text(request.as_text(saved.form, saved.name))}>
      <Icon name={icons.files}/>"Copy"
    </button>
    <button on.click={copy_text(short_copy.as_text(saved.form, saved.name))}>
      <Icon name={icons.message_square_text}/>"Copy short"
    </button>
    <label class="tick">
      <input type="checkbox" checked={edit @shows_replies}/>"Show each reply"
    </label>
    <p role="status">{@notice}</p>
  </div>
}

view Sheet(shows_replies: Bool) {
  live is_draft = saved.form.is_draft()
  live notes = request.notes(saved.form)

  <article>
    <h1 tabindex="-1" autofocus>{request.title(saved.name)}</h1>
    <p class="preface">{request.preface}</p>
    <div class="checked" class.draft={@is_draft}>
      <p>{request.review_status(saved.form)}</p>
      if @is_draft {
        <a class="button go" href="?screen=review">"Check my request"</a>
      }
    </div>
    for part in Part.all { <PartSection part={part} shows_replies={shows_replies}/> }
    if not @notes.is_empty() {
      <section>
        <h2>{request.notes_title}</h2>
        <ul class="notes">
          for i, note in @notes key i { <li>{note}</li> }
        </ul>
      </section>
    }
  </article>
}

view PartSection(part: Part, shows_replies: Bool) {
  live statements = request.statements_in(saved.form, part)

  if not @statements.is_empty() {
    <section class="part-{part.name}">
      <h2>{part.title}</h2>
      <p class="blurb">{part.blurb}</p>
      <ul class="lines">
        for statement in @statements key statement {
          <Line statement={statement} remarks={request.remarks(saved.form, statement)}>
            if shows_replies and statement is :own(need, _) { <Replies need={need}/> }
          </Line>
        }
      </ul>
    </section>
  }
}

// What was asked and what was tapped, so that a reader can judge the answer for themselves.
view Replies(need: Need) {
  <ol class="replies">
    for i, reply in saved.form.own.inquiry(need).replies() key i {
      <li>
        "{asking(need, reply.question.way).text()} "
        <b>{tapped_words(reply)}</b>
        " "
        <small>{locale.moment_date(reply.at)}</small>
      </li>
    }
  </ol>
}

fn tapped_words(reply: Reply) -> Text {
  side = reply.tapped else return "Not sure"
  question = reply.question
  "{choice_label(question.way, question.wish_at(side))} ({position(question.layout, side)})"
}

table position(layout: Layout, side: Side) -> Str {
  :across | :first  => "left"
  :across | :second => "right"
  :down   | :first  => "top"
  :down   | :second => "bottom"
}
