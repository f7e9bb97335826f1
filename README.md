# Support Request After Stroke

A home support form for someone with aphasia, who may say yes while meaning no. It asks about help
with shopping, calls and outings, in short phrases and drawings, and makes a request that keeps firm
answers apart from uncertain ones. It's a page with no server, and the answers stay in the browser.

## Using it

1. Pick any topic, and say who is answering. Four practice questions come first.
2. Tap a choice, and then Next. Not sure and Skip are always there, and Read aloud speaks the
   questions. Stop whenever you like, since each answer is saved.
3. Check my request shows one statement at a time, to keep or to change. Changing firm help takes a
   second question.
4. See my request has the sheet to print or copy. It's marked as a draft until it has all been checked.
   Copy short gives five lines of it, for a text message.

To work on it:

    stet run --watch    # serves it at http://127.0.0.1:8080, with Node 22.15 or later
    stet test           # runs the tests, some of them in Chromium
    stet test --scripts # also measures each screen's words, with Python 3
    stet prove          # proves the claims
    stet release        # writes site/dist, which any file host can serve

## How it asks

Each of the nine needs is an important choice, and is asked about in rounds. A round is a question
and its recheck, which has other words and swaps the two choices over.

| Style | Question | Recheck | Choices |
|-|-|-|-|
| Plain | Yes or no | Two pictures | Side by side |
| Guided | Finish a sentence | Pick a box | Stacked |
| Personal | Who should do it? | Two pictures | Stacked |

A conflict or a Not sure brings a new round in the next style. After two rounds the need is left as
not settled, until the person asks to answer again. Once a yes or a no has been contradicted for two
needs, new needs begin in the guided style.

A topic's middle need takes every second turn, and the other two share the rest. So answers that
agree go A B C B A C, and someone who taps left and right by turns taps the same side for each question
and its recheck, which is a conflict.

### The practice

Before any question about a need, the person finishes a current practice. It never shows right or wrong.

| Question | Choices | Expected |
|-|-|-|
| Is this a bus? (a bus) | Yes, No, side by side | Yes |
| Is this food? (a phone) | Yes, No, side by side | No |
| Which can you eat? | Money, Food, stacked | Food |
| Which can you ride? | Bus, Phone, stacked | Bus |

Anything else is a miss, including Not sure and Skip. Each reply is saved at once. A practice is current
for 12 hours from its first reply, in every sitting and tab, and can't be retaken sooner. Helpers can't
answer it, and summaries, the review and How often don't need one.

### After a miss

A reply about a need is *shaky* if the latest finished practice has a miss when it's given, and it stays
so. Replies that earlier versions saved aren't shaky.

- While that practice has a miss on a yes or a no, new needs begin in the guided style.
- Asking for help takes the same answers, shaky or not.
- A round that says "on my own" twice isn't enough if either reply is shaky. If it's the first since a
  fresh start, a second follows, and four replies that agree are firm. Otherwise the need is not settled.
- A firm answer's first remark says so if either of its last two replies is shaky, and the request's
  notes end with the last three finished practices.

### Changing firm help

For a need in "Help I want", Change it and Ask again first ask, say, "Help carrying bags. What now?" The
choices are Keep the help and Answer again, side by side, and it needs no practice. In the review, Keep the
help is on the side where Change it just was. After Ask again, it's on the right.

Only Answer again reopens the need. Keep the help, Skip or leaving the screen changes nothing in the form,
so an unchecked statement stays unchecked. After Keep the help or Skip, the review goes on as after a
skipped statement, or the topic's summary comes back. Like any Skip, they don't prolong the sitting.

For every other statement, How often included, Change it and Ask again act at once. But if another tab has
made the need firm help since the screen was drawn, they do nothing.

## The short copy

Copy short works whoever is answering, or if nobody is, and has the same notices as Copy. It copies:

    Support request from Ann (draft)
    Shopping: help buying food and carrying bags (once a week). Not settled: paying.
    Calls: no help wanted.
    Outings: not answered yet.
    Ask me for my full request.

The title has "(draft)" while the request is a draft. A topic's line is the first of these that fits.

| The topic has | Its line |
|-|-|
| Needs in "Help I want" | Lists just those, in that order, with How often unless there's none or it's Not sure. Then "Not settled:" names its needs that aren't firm, answered or not, if it has any |
| No reply from the person about any need | "not answered yet." |
| All three needs firmly "on my own" | "no help wanted." |
| Anything else | "not settled yet." |

Helpers' answers, remarks, notes and how often something was said are left to the full request. Making a
copy changes nothing in the form, and sends nothing anywhere.

## The rules, and what's proved

The proofs cover what's recorded, which answers are firm, and which part of the request each goes in.
They don't cover what's drawn, printed or saved, or most of the request's words. So it's only tested that
a firm answer, or what a helper thinks, is worded as what it means, and that Copy gives the whole request.

A *step* is one change to the form, such as a reply, or a *verdict* of Keep it or Change it. A need gets a
*fresh start* from Ask again or Change it, which for firm help are steps only after Answer again. A *sitting*
is one person's turn at answering.

**Two agreeing answers, asked in different ways.**
- Proved: a need is firm only if the person gave that answer twice, to two kinds of question. If the
  first two replies after a fresh start agree, that's enough, unless they're a shaky "on my own". Helpers'
  steps and other needs may come in between.
- Proved: a reply to the question that's due is always recorded, and no later step loses it. A need's
  questions stop only when it's firm, or after two rounds.
- Only tested: that a tap becomes the reply that its label says, that Skip records nothing, and that
  the kinds of question have different words and the right drawings.

**Help is turned down only by two answers that aren't shaky, or by four.**
- Proved: a firm "on my own" rests on a round that isn't shaky, or on four replies that agree, in four
  kinds of question. Four after a fresh start are always enough, however the practices go, and no other
  answer is worded "four times".
- Proved: a round is shaky exactly when one of its replies was given while the latest finished practice
  had a miss, and it stays so. If a firm answer's last round is shaky, its first remark is "Some practice
  questions were missed."
- Only tested: what a need reads when its second round doesn't settle it, that a miss on a yes or a no
  brings the guided style, and that replies from an earlier version aren't shaky.

**A practice comes first, and changes no answer.**
- Proved: a reply about a need is recorded only after a finished practice that began within 12 hours,
  by the device's clock. It can't be retaken in that time, and a helper can't answer it.
- Proved: a practice changes no answer and no How often. The same replies make a wish for help firm
  whether they're shaky or not, and two straight after a fresh start always do.
- Proved: only the four expected taps get through a practice without a miss, so one position never
  does, and nor does tapping the first side and the second by turns.
- Only tested: the practice's words, drawings and sides, that Skip counts as a miss, when the page shows
  it, that erasing removes it, and its lines in the request's notes.

**One position confirms nothing.**
- Proved: a need never becomes firm while all of the person's replies about it are in one position,
  and reviewing a statement never makes a need firm.
- Only tested: that the page draws each choice on the side that's recorded, at two window sizes, and
  in the same place from one question to the next, at five. Two of those have to be scrolled.

**Short of erasing the form, firm help leaves the request only when the person asks twice.**
- Proved: firm help stays firm through every step but the person's Change it or Ask again on that very
  statement, whatever another tab has done. No screen takes either as an ordinary step.
- Checked by the compiler: only the code of the second question may take them.
- Only tested: that it does so just for Answer again, that it's shown just for firm help, and its words,
  drawings and voice. So are its sides, and hence that one position in the review never withdraws help.

**Tapping by turns confirms nothing in a new topic.**
- Proved: in a topic with no replies yet, answered straight through with no Skip or Not sure, tapping
  the first side and the second by turns makes no need firm at any point. That holds from either side,
  whatever the other topics hold, and however any practice went.
- Only tested: that the page shows the questions in that order, and that any mix of wishes is still
  firm after six questions, with no two in a row about one need. A shaky "on my own" takes two more.

**A helper's answers stay the helper's.**
- Proved: every step is applied as whoever the sitting belongs to, and beginning as a helper never
  begins the person's sitting. A helper's step can't change the person's answers or review a statement.
- Proved: what a helper says is recorded under their sitting's name. It's listed only in the helpers'
  part of the request, and begins "My helper" or "A helper".
- Checked by the compiler: only `saved.apply` applies a step, and only the sitting may call it. Only
  the screen that asks who is answering may begin a sitting. Nothing else writes where the form is
  kept, but for the code that saves the name, sets Read aloud and erases.
- Only tested: that nobody is answering while the page asks who is, that the sitting goes to whoever was
  picked, under the name that they typed, and stays theirs, and that the label is shown and spoken.

**Conflicting replies are never a refusal.**
- Proved: while a need's latest round is in conflict, the need is not settled, isn't listed as something
  to do alone, and can't be made firm by any one step. If any two replies since its last fresh start
  conflict, it stays not settled until one answer has been given three times. A conflict in its first
  round is followed by a question of another kind.
- Proved: every need that's been answered is in the request, and one that's not settled is worded "Please
  ask me about…". If replies ever differed, a firm answer has the remark "Some earlier answers were
  different."
- Only tested: that a need which isn't settled is drawn with a question mark, in the summary, the first
  screen, the review and the request, and that it reaches the printout, the copied text and the voice.

**An old How often never comes back.**
- Proved: in any form, even one that an earlier version saved, a How often enters the request only by
  the person giving it. The form keeps it for just as long as the topic has a firm wish for help, unless
  the person changes it. The question is due whenever there's such a wish and no How often.
- Only tested: that a How often which the form has kept is listed in the request and its review, and that
  the page asks for a new one with nothing picked, even if it was skipped for an earlier wish.

**The person reviews each statement.**
- Proved: a verdict on a statement that's in the request is never ignored. Keep it changes no answer,
  and Change it reopens the need or clears How often. For firm help, it's a verdict only after Answer
  again. The request says "Draft" until every statement in it has been reviewed.
- Proved: a verdict stands until the person gives another on the same statement, or that statement leaves
  the request. A helper's answers can't erase the person's I disagree.
- Only tested: the review's screens, where Keep it and Change it swap sides from each statement to
  the next.

**The short copy asks for the same help as the request, and turns down no more.**
- Proved: a topic's line asks for help with exactly those of its needs that are in "Help I want". It reads
  "no help wanted" exactly when all three are firmly "on my own", so never during a conflict. It reads
  "not answered yet" exactly when the person has given no reply about any.
- Proved: a line that lists help leaves out a need of its topic only if it's firmly "on my own". It ends by
  naming as not settled exactly those that aren't firm.
- Proved: the title has "(draft)" exactly when the request says "Draft".
- Checked by the compiler: the code that words it reaches nothing outside the page, and the code that
  copies it can't touch where the form is kept.
- Only tested: How often's words, that the order is the request's, and that the button copies this text
  for the form as it is then, and changes nothing. So are its notices, with a made-up clipboard for the
  refusal, its place at two window sizes, and that it isn't printed.

**A sitting ends after 30 minutes with no answer.**
- Proved: a step that's timed 30 minutes or more into a pause ends the sitting, and an earlier one is
  passed on to the form.
- Only tested: that the pause is timed from the last answer by the device's clock, that the late step
  isn't saved, and that a sitting which is left alone ends. The tests cover the person, helpers with and
  without a name, and a clock that jumps as a sleeping device's does. Every page test also checks that
  the timer is running while anyone is answering.

**No word goes to a voice that isn't on the device.**
- Proved: every screen gives words only to a voice that's listed as on the device.
- Checked by the compiler: only voice.stet reaches the browser's speech.
- Only tested: that the voice is English, and that one which is listed later is used from then on,
  beginning with the screen that's showing. With none, "This device has no voice to read with." stays
  under the top buttons while Read aloud is on, and covers and moves nothing, at four window sizes.
- The few lines that copy the browser's list and hand it the words were tried by hand, in Chromium with
  made-up voices and with no speech at all.
- Also only tested: that Say it again covers no words of a question or of the review, at three window sizes.

**Every word is whole, and Rest is in sight.**
- Only tested: that on each kind of screen, no word is broken, cut off or covered, nothing scrolls sideways,
  and the top buttons are in the window. test/whole_words.py measures that at about 40 sizes of window and
  type, in whichever font the machine has. In large type on an upright phone, each screen opens at its top.

That answers outlast a killed browser was tried by hand, and a test checks only where they're kept.

The order of the questions in other cases, saving, erasing, and the request's notes are only
tested. One test compares the whole page, from taps to both copies, with a plain model. The
compiler refuses code that makes a web request, or loads a picture or the like by its address. The tests
check what's given to the voice, but nobody has listened to it. They also check that each topic and each
need has its own drawing on every screen.

The rules are in site/src, in questions, practice, rounds, inquiry, answers, form, request, short_copy
and sitting, and promises.stet states them for a whole form, with its long proofs in rhythm.stet and
afresh.stet. package.stet and app.stet limit which code may write the form, withdraw help or speak. The
views are in site/src/screens and site/src/symbols.

## Where the brief was silent

The owner has accepted all of these.

- **Can someone decline help after a conflict?** Yes, but only by two new answers that agree, and
  aren't shaky. Two out of three aren't enough, even with a Not sure between them, and the request says
  that earlier answers were different.
- **A topic with no firm help** reads "no help wanted" in the short copy only if all three needs are firmly
  "on my own", since a conflict is never a refusal. If it's been begun, it otherwise reads "not settled yet".
- **There's no third round,** even if the first conflict comes in the second. Questions are tiring, and
  Ask again offers another style.
- **How often** is a detail. It's asked once, only where help is firmly wanted, and is never called firm.
  It goes for good with the topic's last firm wish for help, and is asked afresh with the next.
- **Change it** reopens an answer, and never turns it into its opposite. The person reviews a helper's
  answers too. One that they disagree with stays, with that noted beside it, even if the helper
  takes it back and gives it again. If a statement is reviewed twice, in two tabs or by Check again,
  the later verdict stands.
- **A sitting ends** at Rest, at a reload, at a tap on the badge that says who is answering, or after 30
  minutes with no answer, which includes time that the device spent asleep. The next one begins by
  asking who is answering. Each tab has its own sitting.
- **A helper needn't give a name.** Those who give the same name, or none, count as one helper, and
  see what's recorded under it before they change it.
- **Anyone can erase the form or change its name.** A password would lock out the person that it's for.
- **Read aloud stays silent** if the device has no English voice of its own, since answers are private
  matters of health.
- A browser keeps one person's form, where it outlasts a crash or a flat battery. A form that an earlier
  version saved is moved there at its next save, and that version can't see it afterward. Erasing is
  under For family and helpers, and is asked twice.
- The page is in English, and is always dark on light.
- **An unfinished practice starts again** once its 12 hours are up, and then counts for nothing.
- **If the 12 hours end while a question about a need is showing,** a practice takes its place, and the
  question comes back afterward.
- **If the device's date is set back,** a practice stays current unless its first reply is then 12 hours
  or more ahead. So a small correction brings no retake, and a wrong year doesn't make one last.
- **One shaky "on my own" reads "It needs a second answer.",** as any single reply does. The third and
  fourth questions come under "Once more, to be sure.", since nothing has gone wrong.

It uses Stet's look, icons and dialog. The second question about firm help isn't a dialog, since it has to
look like any other question, with Home and Rest in reach. It leaves out toasts, because a notice that
fades may be gone before it's been read, and extra/undo, because taking back the reply that conflicted would
let a guess become firm.

## Limits

**Answers that may not be meant**
- Two answers can agree by chance, so tapping at random can make a need firm. The practice makes that rarer
  for "on my own", the review is a chance to catch it, and Show each reply lets a reader judge.
- A Skip, a Not sure, or a break such as a Rest can put tapping by turns out of step. It can then make a need
  firm, even as "on my own", as it can when one need is asked again by itself. It may also keep each
  statement in the review, which confirms nothing.
- Other rhythms, such as first, second, second, first, can pass the practice or make a need firm, even as
  "on my own". Two diagonal spots by turns can pass the practice too.
- Only firm help has a second question. One position in the review, or a slow second tap on Next that lands
  on Ask again, can still reopen a firm "on my own" or clear How often.
- Only Show each reply dates an answer, so an old one can look new. Two replies that agree make a need firm
  even if they're months apart.

**Who is answering, and privacy**
- The page has to take people's word for who they are, and the browser's word for where a voice is.
- Helpers who give the same name, or none, aren't told that they count as one. So the second can replace
  the first one's answer, and the person's I agree goes with it.
- The browser's history keeps the person's name, even after Erase everything.

**Saving**
- If two tabs save within about a tenth of a second, the browser may lose one step, with no warning.
- An earlier version of the page shouldn't be given the form again, by a rollback or an old tab, and nothing
  stops that. Its next save would drop the practices and forget which replies were shaky, which makes a shaky
  "on my own" firm for good. It can't read a form in which "It needs four answers." has been reviewed.
- If an earlier version had already brought an old How often back into the request, it stays, since nothing
  that's saved tells it from a new one.

**The screen**
- A phone on its side keeps its scroll in the review, so the top buttons can be above the window.
- A window under 15 times as wide as the font size, such as 24 pixels at 320 wide, may not hold every word.
  A long name may be broken over lines, or cut short on a helper's badge.
- Stacked choices can move between questions, in a window so short that a choice has to be scrolled to.
- Dark high contrast can dim a choice's words once the other is picked.

**What has been tried**
- The page isn't a clinical assessment, and hasn't been tried by people with aphasia or their therapists.
- It has been tried only in Chromium, and with no real phone, voice, screen reader or printer.
- Stet's pages are experimental, and the proofs about the sitting and the voice rest on its model of a page.
  No proof covers a saved form that's been edited by hand.
