# Support Request After Stroke

This page helps someone with aphasia ask for support at home. Aphasia is a loss of language after a stroke,
and it can make a person say yes while meaning no. So the page asks twice about each of nine needs, in short
phrases and drawings, under three topics: shopping, calls and outings. It makes a request that keeps firm
answers apart from uncertain ones. There is no server, and the answers stay in the browser.

## Start it and make a request

You need Stet, and Node 22.15 or later. Run this in the project's folder, and open http://127.0.0.1:8080.

    stet run --watch

The example begins with a new form. To answer a question, tap a choice and then Next.

1. Tap Shopping, and answer **I had the stroke**.
2. Answer the four practice questions **Yes**, **No**, **Food** and **Bus**.
3. The page asks about buying food, carrying bags and paying. Answer **Yes**, **Yes** and **No**.
4. It asks about each again, in other words. Answer **With a helper**, **With a helper** and **On my own**.
5. It asks how often. Answer **Once a week**, and then tap Go on.
6. Tap Check my request, and answer **Keep it** to each of the four statements.
7. Tap See my request, type Ann under My name, and tap Copy short.

The clipboard now holds this text.

    Support request from Ann
    Shopping: help buying food and carrying bags (once a week).
    Calls: not answered yet.
    Outings: not answered yet.
    Ask me for my full request.

Print and Copy give the full request. Topics can be answered in any order, and you can stop whenever you
like, since each answer is saved. Read aloud speaks the questions.

These are the other commands.

    stet test           # runs the tests, some of them in Chromium
    stet test --scripts # also measures each screen's words, with Python 3
    stet prove          # proves the claims
    stet release        # writes site/dist, which any file host can serve

## What is proved, in brief

The proofs cover what the form records, which answers are firm, and which part of the request each goes in.
A need is firm only after two answers that agree, so tapping one position confirms nothing. A conflict is
never listed as a refusal, a helper can't change the person's answers, and the short copy asks for the same
help as the request.

What is drawn, spoken, printed or saved is only tested, and so are most of the request's words. That
includes wording a firm answer or a helper's as what it means, the request's notes, and that Copy gives the
whole request. One test compares the whole page, from taps to both copies, with a plain model.

## The rules

A *step* is one change to the form, such as a reply, or a *verdict* of Keep it or Change it. A need gets a
*fresh start* from Ask again or Change it. A *sitting* is one person's turn at answering.

Each rule says where its claims are. "Step rules" means the claims of `Form.apply`, which are under the same
heading in [step_rules.stet](site/src/step_rules.stet).

### Two agreeing answers, asked in different ways

A need is asked about in *rounds*. A round is a question and its recheck, which has other words and swaps
the two choices over. A conflict, a Not sure or a fresh start brings a new round in the next style.

| Style | Question | Recheck | Choices |
|-|-|-|-|
| Plain | Yes or no | Two pictures | Side by side |
| Guided | Finish a sentence | Pick a box | Stacked |
| Personal | Who should do it? | Two pictures | Stacked |

Proved, in the step rules, `fill_in`, `answer_twice` and `Inquiry.next_question`:
- A need is firm only if the person gave that answer twice, to two kinds of question. If the first two
  replies after a fresh start agree, that's enough, unless they say "on my own" after a miss in the
  practice. Helpers' steps and other needs may come in between.
- A reply to the question that's due is always recorded, and no later step loses it.
- A need's questions stop only when it's firm, or after two rounds. Questions are tiring, so there's no
  third before a fresh start, even if the first conflict comes in the second.

Only tested:
- A tap becomes the reply that its label says. Not sure and Skip are always there, and Skip records nothing.
- The kinds of question have different words, and each choice, topic and need has its own drawing.
- Once a yes or a no has been contradicted for two needs, new needs begin in the guided style.

### One position confirms nothing

Nor does tapping by turns, straight through a new topic. A topic's middle need takes every second turn, and
the other two share the rest. So answers that agree go A B C B A C, and someone who taps left and right by
turns taps the same side for each question and its recheck, which is a conflict.

Proved, in the step rules, `fill_in` and `tap_by_turns`:
- A need never becomes firm while all of the person's replies about it are in one position, and reviewing a
  statement never makes a need firm.
- In a topic with no replies yet, answered straight through with no Skip or Not sure, tapping the first side
  and the second by turns makes no need firm at any point. That holds from either side, whatever the other
  topics hold, and however any practice went.

Only tested:
- Each choice is drawn on the side that's recorded, and in the same place from one question to the next.
- The page shows the questions in that order. After a practice with no miss, any mix of wishes is still firm
  after six, with no two in a row about one need.

### Conflicting replies are never a refusal

Proved, in the step rules, `Inquiry.standing`, `Inquiry.next_question`, `statements_in`, `stating` and
`remarks`:
- While a need's latest round is in conflict, the need is not settled, isn't listed as something to do
  alone, and can't be made firm by any one step. A conflict in its first round is followed by a question of
  another kind.
- If any two replies since its last fresh start conflict, it stays not settled until one answer has been
  given three times. So two out of three aren't enough, even with a Not sure between them.
- Every need that's been answered is in the request, and one that's not settled is worded "Please ask me
  about…". If replies ever differed, a firm answer has the remark "Some earlier answers were different."

Only tested:
- Help can still be turned down after a conflict, by two new answers that agree, if the practice had no
  miss.
- A need that isn't settled is drawn with a question mark on every screen, and reaches the printout, the
  copied text and the voice.

### A practice comes first, and after a miss, turning help down takes four answers

The practice never shows right or wrong. Anything but the expected choice is a *miss*. A reply about a need
is *shaky* if the latest finished practice has a miss when it's given.

| Question | Choices | Expected |
|-|-|-|
| Is this a bus? (a bus) | Yes, No, side by side | Yes |
| Is this food? (a phone) | Yes, No, side by side | No |
| Which can you eat? | Money, Food, stacked | Food |
| Which can you ride? | Bus, Phone, stacked | Bus |

Proved, in the step rules, practice.stet, promises.stet, `Inquiry.standing`, `footing` and `remarks`:
- A reply about a need is recorded only after a finished practice that's *current*, which it is for 12 hours
  from its first reply. If the device's date is set back, it stays current unless that reply is then 12
  hours or more ahead.
- It can't be retaken while it's current, and a helper can't answer it. It changes no answer and no How
  often.
- Only the four expected taps get through without a miss, so one position never does, and nor does tapping
  the first side and the second by turns.
- A round is shaky exactly when one of its replies is, and it stays so. That makes no difference to asking
  for help.
- A firm "on my own" rests on a round that isn't shaky, or on four replies that agree, in four kinds of
  question. Four after a fresh start are always enough, and no other answer is worded "four times".
- If a firm answer's last round is shaky, its first remark is "Some practice questions were missed."

Only tested:
- The practice has the words, drawings and sides above, and Not sure and Skip are misses.
- Each reply is saved at once, for every sitting and tab. An unfinished practice starts again after its 12
  hours, and then counts for nothing.
- If the 12 hours end during a question about a need, a practice takes its place, and the question comes
  back afterward. No other screen needs one.
- While the latest finished practice has a miss on a yes or a no, new needs begin in the guided style.
- One shaky "on my own" reads "It needs a second answer.", as any single reply does. If a shaky round says
  it twice, and is the first since a fresh start, a second follows under "Once more, to be sure." If it
  isn't the first, only four that agree settle the need.
- The request's notes end with the last three finished practices. Replies that earlier versions saved aren't
  shaky.

### Firm help leaves the request only when the person asks twice

For a need in "Help I want", Change it and Ask again bring a second question, such as "Help carrying bags.
What now?" Its choices are Keep the help and Answer again, side by side.

Proved, in the step rules and sitting.stet:
- Short of erasing the form, firm help stays firm through every step but the person's Change it or Ask again
  on that very statement. So one tap in an out-of-date tab does nothing to help that has since become firm.
- No screen takes either as an ordinary step.

Checked by the compiler, from package.stet:
- Only the second question's code may take them.

Only tested:
- Only Answer again reopens the need. Keep the help, Skip or leaving the screen changes nothing in the form,
  so an unchecked statement stays unchecked. After Keep the help or Skip, the review goes on as after a
  skipped statement, or the topic's summary comes back.
- In the review, Keep the help is on the side where Change it just was, so one position never withdraws
  help. After Ask again, it's on the right.
- For every other statement, How often included, Change it and Ask again act at once.

### How often lasts just as long as the wish for help

How often is a detail, so it's asked once and is never called firm.

Proved, in the step rules and `Answers.prompts`:
- In any form, even one that an earlier version saved, a How often enters the request only by the person
  giving it, so an old one never comes back.
- The form keeps it for just as long as the topic has a firm wish for help, unless the person changes it.
  The question is due just when there's such a wish and no How often.

Only tested:
- A How often that the form has kept is listed in the request and its review.
- The page asks for a new one with nothing picked, even if it was skipped for an earlier wish.

### A helper's answers stay the helper's

Proved, in the step rules, `saved.apply`, sitting.stet, `statements_in` and `stating`:
- Every step is applied as whoever the sitting belongs to, and beginning as a helper never begins the
  person's sitting. A helper's step can't change the person's answers, review a statement or erase an I
  disagree.
- What a helper says is recorded under their sitting's name. It's listed only in the helpers' part of the
  request, and begins "My helper" or "A helper".

Checked by the compiler, from package.stet and app.stet:
- Only `saved.apply` applies a step, and only the sitting may call it. Only the screen that asks who is
  answering may begin a sitting. Nothing else writes where the form is kept, but for the code that saves the
  name, sets Read aloud and erases.

Only tested:
- Nobody is answering while the page asks who is. The sitting goes to whoever was picked, under the name
  that they typed, and stays theirs. The label is shown and spoken.
- A helper needn't give a name. Those who give the same name, or none, count as one helper, and see what's
  recorded under it before they change it.

### The person reviews each statement

Check my request shows one statement at a time, including each of the helpers'.

Proved, in the step rules, `Form.is_draft` and `review_status`:
- A verdict on a statement that's in the request is never ignored. Keep it changes no answer. Change it
  reopens the need or clears How often, and never turns an answer into its opposite.
- A verdict stands until the person gives another on the same statement, as by Check again or in another
  tab, or until that statement leaves the request.
- The request says "Draft" until every statement in it has been reviewed.

Only tested:
- Keep it and Change it swap sides from each statement to the next.
- A helper's answer that the person disagrees with stays, with that noted beside it, even if the helper
  takes it back and gives it again.

### The short copy asks for the same help as the request, and turns down no more

It has five lines, for a text message, as in the example above. Helpers' answers, remarks, notes and how
often something was said are left to the full request.

Proved, in short_copy.stet:
- The title has "(draft)" exactly when the request says "Draft".
- A topic with needs in "Help I want" lists just those. Its line ends with "Not settled:" and exactly those
  of its needs that aren't firm, answered or not, if it has any. So it leaves out only what's firmly "on my
  own".
- A topic reads "no help wanted" exactly when all three needs are firmly "on my own", so never during a
  conflict. It reads "not answered yet" exactly when the person has given no reply about any.

Checked by the compiler:
- The code that words it reaches nothing outside the page, and the code that copies it can't touch where the
  form is kept.

Only tested:
- Any other topic reads "not settled yet".
- Needs are in the request's order, and the help is followed by How often, unless there's none or it's Not
  sure.
- Copy short copies the form as it is then, whoever is answering or if nobody is. It has the same notices as
  Copy, and its button isn't printed.

### A sitting ends after 30 minutes with no answer

Proved, in sitting.stet:
- A step that's timed 30 minutes or more into a pause ends the sitting, and an earlier one is passed on to
  the form.

Only tested:
- The pause is timed from the last answer by the device's clock, and includes time that the device spent
  asleep. A late step isn't saved, and a sitting that's left alone ends too.
- Keep the help doesn't prolong a sitting, and nor does a Skip outside the practice.
- A sitting also ends at Rest, at a reload, or at a tap on the badge that says who is answering. The next
  one begins by asking who is. Each tab has its own.

### The answers stay on the device

Proved, in app.stet:
- Every screen gives words only to a voice that's listed as on the device, since answers are private matters
  of health.

Checked by the compiler, from package.stet:
- No code makes a web request, or loads a picture or the like by its address. Only voice.stet reaches the
  browser's speech.

Only tested:
- The voice is English, and one that's listed later is used from then on, beginning with the screen that's
  showing. With none, Read aloud is silent, and "This device has no voice to read with." stays under the top
  buttons.
- A browser keeps one person's form, where it outlasts a crash or a flat battery. A form that an earlier
  version saved is moved there at its next save, and that version can't see it afterward.
- Anyone can erase the form or change its name, since a password would lock out the person that it's for.
  Erasing is under For family and helpers, is asked twice, and removes the practices too.

### Every word is whole, and Rest is in sight

The page is in English, and is always dark on light.

Only tested:
- On each kind of screen, no word is broken, cut off or covered, nothing scrolls sideways, and the top
  buttons are in the window. test/whole_words.py measures that at about 40 sizes of window and type, in
  whichever font the machine has. In large type on an upright phone, each screen opens at its top.
- Say it again covers no words, and the line about having no voice covers and moves nothing.

## Limits

**Answers that may not be meant**
- Two answers can agree by chance, so tapping at random can make a need firm. The practice makes that rarer
  for "on my own", the review is a chance to catch it, and Show each reply lets a reader judge.
- A Skip, a Not sure, or a break such as a Rest can put tapping by turns out of step. It can then make a
  need firm, even as "on my own", as it can when one need is asked again by itself. It may also keep each
  statement in the review, which confirms nothing.
- Other rhythms, such as first, second, second, first, can pass the practice or make a need firm, even as
  "on my own". Two diagonal spots by turns can pass the practice too.
- Only firm help has a second question. One position in the review, or a slow second tap on Next that lands
  on Ask again, can still reopen a firm "on my own" or clear How often.
- Only Show each reply dates an answer, so an old one can look new. Two replies that agree make a need firm
  even if they're months apart.

**Who is answering, and privacy**
- The page has to take people's word for who they are, and the browser's word for where a voice is.
- Helpers who give the same name, or none, aren't told that they count as one. So the second can replace the
  first one's answer, and the person's I agree goes with it.
- The browser's history keeps the person's name, even after Erase everything.

**Saving**
- If two tabs save within about a tenth of a second, the browser may lose one step, with no warning.
- An earlier version of the page shouldn't be given the form again, by a rollback or an old tab, and nothing
  stops that. Its next save would drop the practices and forget which replies were shaky, which makes a
  shaky "on my own" firm for good. It can't read a form in which "It needs four answers." has been reviewed.
- If an earlier version had already brought an old How often back into the request, it stays, since nothing
  that's saved tells it from a new one.

**The screen**
- A phone on its side keeps its scroll in the review, so the top buttons can be above the window.
- A window under 15 times as wide as the font size, such as 24 pixels at 320 wide, may not hold every word.
  A long name may be broken over lines, or cut short on a helper's badge.
- Stacked choices can move between questions, in a window so short that a choice has to be scrolled to.
- Dark high contrast can dim a choice's words once the other is picked.

**What has been tried**
- The page isn't a clinical assessment, and hasn't been tried by people with aphasia or their therapists.
- It has been tried only in Chromium, and with no real phone, voice, screen reader or printer.
- The tests check what's given to a voice, and where the form is kept. The few lines that reach the
  browser's own voices were tried by hand, and so was killing the browser.
- Stet's pages are experimental, and the proofs about the sitting and the voice rest on its model of a page.
  No proof covers a saved form that's been edited by hand.

## Stet's parts

The page uses Stet's look, icons and dialog. The second question about firm help isn't a dialog, since it
has to look like any other question, with Home and Rest in reach. The page leaves out toasts, because a
notice that fades may be gone before it's been read, and extra/undo, because taking back the reply that
conflicted would let a guess become firm.

## A map of the files

The program is in site/src. Tests are in the .tests files, beside what they test.

| Files | What they hold |
|-|-|
| needs, questions, rounds, practice, inquiry, answers | What is asked, and what the person's replies add up to |
| form, step_rules, withdrawal | The steps that change the form, their claims, and those that need a second question |
| statements, wording, request, short_copy | The request and its words |
| promises, afresh, rhythm | Claims about a whole form, and their long proofs. promises.tests has the plain model |
| saved, sitting, voice | The saved form, who is answering, and Read aloud |
| app, frame, stage, lines, screens/, symbols/ | The screens, the parts that they share, and the drawings |
| testing/ | The tests' shared ways to fill in a form and to tap through the page |

The code uses these words in its own way.
- A **drill** is one of the practice's four questions.
- A **pace** is an answer to How often.
- **Advice** is what one helper thinks about one need.
- An **inquiry** is all the rounds that the person has been asked about one need.
- A **standing** is where an inquiry leaves its need: not asked, open (the page says "not settled"), or
  firm.
- A **footing** is the line under a statement that says how much weight it bears, such as "Asked once. Not
  double-checked."
