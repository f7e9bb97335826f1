# Support Request After Stroke

A home support form for someone with aphasia, who may say yes while meaning no. It asks about help
with shopping, calls and outings, in short phrases and drawings, and makes a request that keeps firm
answers apart from uncertain ones. It's a page with no server, and the answers stay in the browser.

It's written in Stet, whose pages are experimental. It has been tried only in Chromium, and not yet
by people with aphasia or their therapists. It isn't a clinical assessment.

## Using it

1. Pick any topic, and say who is answering.
2. Tap a choice, and then Next. Not sure and Skip are always there, and Read aloud speaks the
   questions. Stop whenever you like, since each answer is saved.
3. Check my request shows one statement at a time, to keep or to change.
4. See my request has the sheet to print or copy. It's marked as a draft until it has all been checked.

To work on it:

    stet run --watch    # serves it at http://127.0.0.1:8080, with Node 22.15 or later
    stet test           # runs the tests, some of them in Chromium
    stet prove          # proves the claims
    stet release        # writes site/dist, which any file host can serve

## How it asks

Each of the nine needs is an important choice, and is asked about in rounds. A round is a question
and its recheck, which has other words and swaps the two choices over.

| Style | Question | Recheck | Choices |
|-|-|-|-|
| Plain | Yes or no | Two pictures | Side by side |
| Guided | Finish a sentence | Pick a box | Stacked |
| Personal | Who should do it? | Two pictures | Stacked |

A conflict or a Not sure brings a new round in the next style. After two rounds the need is left as
not settled, until the person asks to answer again. Once a yes or a no has been contradicted for two
needs, new needs begin in the guided style.

## The rules, and what's proved

**Two agreeing answers, asked in different ways.** It's proved that after any series of steps, a need
is firm only if the person gave that answer twice, to two kinds of question. It's also proved that a
round whose two answers agree is firm. That each reply reaches its round, and that the kinds have
different words and the right drawings, is only tested.

**One position confirms nothing.** It's proved that a need never becomes firm while all of the
person's replies about it are in one position, and that reviewing a statement never makes a need
firm. That the page draws each choice on the side that's recorded, and in the same place from one
question to the next, is only tested, at three window sizes.

**A helper's answers stay the helper's.** It's proved that a helper's step can't change the person's
answers or review a statement, that what a helper adds is under their name, and that it's listed in the
helpers' part of the request and nowhere else. The label's wording, and passing on who is answering,
are only tested. The page has to take people's word for who they are, and anyone can erase the whole form.

**Conflicting replies are never a refusal.** It's proved that while a need's latest round is in
conflict, the need is not settled, and isn't listed as something to do alone. It's also proved that after
a first conflict the need's next question is of another kind, and that no need that's been answered is
left out of the request's parts.

The order of the questions, saving, the review's screens, and the request's words and notes are only
tested. The tests check what's given to the voice, but nobody has listened to it.

The rules are in site/src, in questions, rounds, inquiry, answers, form and request, and
promises.stet states them for a whole form. The views are in site/src/screens and site/src/symbols.

## Where the brief was silent

- **Can someone decline help after a conflict?** Yes, but only by two new answers that agree. Two out
  of three aren't enough, and the request says that earlier answers were different.
- **Two answers can agree by chance.** Tapping at random, or left and right by turns, can make a need
  firm. That's what the review is for, and Show each reply lets a reader judge for themselves.
- **How often** is a detail. It's asked once, only where help is firmly wanted, and is never called firm.
- **Change it** reopens an answer, and never turns it into its opposite. The person reviews a helper's
  answers too. One that they disagree with stays, with that noted beside it.
- **A sitting ends** at Rest, at a reload, or after 30 minutes with no answer. The next one begins by
  asking who is answering. Helpers who give the same name, or none, count as one helper.
- A browser keeps one person's form. Erasing it is under For family and helpers, and is asked twice.
- The page is in English, and is always dark on light.

It uses Stet's look, icons and dialog. It leaves out toasts, because a notice that fades may be gone
before it's been read, and extra/undo, because taking back the reply that conflicted would let a
guess become firm.
