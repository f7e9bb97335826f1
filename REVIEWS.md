# Reviews

## 2027-01-09, at fa2f9bd

One small bug, in the first screen's layout. No wrong answer or lost data was found, outside the gaps
that are listed for the owner below.

### What was tried

The released page, in Chromium, served from a subfolder:
- Answers: both copies, one position through a topic and the review and in three short windows, tapping
  by turns, quick and slow double taps by mouse and by touch, Back and Forward after a hand-over, and a
  clock that jumps 31 minutes and 13 hours.
- Saving: a killed browser after answering and after erasing, storage that's blocked, storage that's full
  and then freed, erasing from a second tab, what erasing leaves behind, and a rollback.
- Names that are blank, at the limit, in emoji, or hold markup or a line break.
- Each kind of screen at 17 window sizes with a made-up voice, the questions in large type, and the
  print styles. No other browser, real voice or printer was tried.

### Bug: the first screen cuts off "On my own" and "Not settled" on a tablet, or a phone on its side

- **Input.** Use a window 834 by 1194, as on an upright 11-inch tablet. Open Calls, pick I had the stroke,
  and answer the practice Yes, No, Food, Bus. Answer No to three questions, and On my own to three. Open
  Shopping, answer Yes three times, and tap Home.
- **Right answer.** Each need's mark reads "On my own" or "Not settled" in full, as it does at 832 and at
  1024 wide. The marks tell firm answers from uncertain ones, for someone who can't easily guess the
  rest of a word.
- **What it did.** The card's edge cuts them off, and they can't be scrolled to. Answering the phone reads
  "On my", and Carrying bags "Not settle". It's the same at 844 by 390, and at 915 by 412 one letter is
  still cut. At 932 wide they fit. The drawings and the request are right.

### For the owner to decide

Each of these was seen, breaks no rule as it's written, and could hurt someone. The worst is first.

1. **A Rest lets tapping by turns turn help down.** After a practice with no miss, tap left, right, left in
   Calls. Tap Rest, come back, and tap left, right, left again. Calling the doctor and calling family are
   both "on my own", and "Firm. I said this twice, in two ways." The promise covers only a topic that's
   answered straight through, but the form invites breaks, and README.md hadn't named this limit. The
   one that it did name is as bad: in Calls, Not sure and then turns from the left made answering the
   phone firmly "on my own".
2. **The short copy can hide a conflict.** In Shopping, want help with food, once a week, and give
   conflicting replies about bags and paying. Keep every statement. The copy has no "(draft)", and reads
   "Shopping: help buying food (once a week).", just as if the other two had been turned down. The ticket
   asks for this line, but a neighbor could take those conflicts for a no.
3. **One stray tap on Ask again undoes a firm answer, and it can lie where Next just was.** At 844 by 390,
   want help only with bags in Shopping, and pick Every day. Tap the top of Next twice, 0.7 seconds apart.
   The second tap lands on Ask again, so the request no longer asks for that help, and How often is gone.
   They have to be answered again. A second tap within half a second is ignored, but a slow hand may
   take longer. The two buttons also share a place at 412 by 780 and 1280 by 600.
4. **A rollback makes a shaky "on my own" firm for good.** Miss a practice question, and say "on my own"
   twice, so that the need reads "It needs four answers." The version before the practice (46257be) calls
   it firm. Once a name has been typed there, today's version does too, with no remark or warning.
   README.md warns against a rollback, and nothing in the page stops one.
5. **Two tabs that save at the same instant lose one reply,** with no warning, as README.md says. At 50 ms
   apart both were kept, so one person is unlikely to meet it.

## 2027-01-09, a second review, at b8f76aa

Two small bugs, both in how the page looks for someone with poor sight. No wrong answer or lost data was
found, outside the gaps that are listed for the owner below. The code hasn't changed since the first
review, so what that one found is still open.

### What was tried

The released page, in headless Chromium, where the first review hadn't looked:
- Answers: tapping in twos, two fixed spots by turns, one side through the review and then turns, two
  helpers with no name, and a form that's taken up again after six months.
- The keyboard alone, a held Enter on Skip, Ask again and Erase, Back with the erase dialog open, and
  editing the middle of a name, also with an input method.
- A tab that was frozen, or left for another site, while a second tab changed the form or erased it.
- Saving and copying over plain HTTP, and four other languages and time zones.
- Dark mode, high contrast, and the other screens in large type. Whether stacked choices move, at 13
  window sizes and three type sizes: they do only where a choice already has to be scrolled to.
- A three-page PDF with each reply shown. A made-up form with 900 rounds, 700 practices and 20 helpers,
  where the request, Copy and Keep it each took under a quarter of a second.

No other browser, real phone, voice, screen reader or printer was tried.

### Bug: in large type on a phone, Rest is off the screen and "Shopping" is cut short

- **Input.** Set the browser's font size to 24 pixels, in a window 375 by 667. Look at the first screen.
  Then pick a topic, and I had the stroke.
- **Right answer.** The topic's name is whole, and Rest is in sight, as they are at 16 pixels. Rest is
  how someone who is tired stops, and they may not think to scroll sideways for it.
- **What it did.** The card reads "Shoppin". While anyone is answering, the page is 438 pixels wide, and
  only Rest's left edge shows, with no word or cup. Both also happen at 20 pixels in a window 320 wide,
  where about a third of Rest shows.

### Bug: in dark high contrast, a choice's words all but vanish once the other is picked

- **Input.** Turn on a dark high-contrast theme, here by `--force-high-contrast --force-dark-mode`. At
  "Is this a bus?", tap No, and then Yes.
- **Right answer.** Both choices can still be read, since a pick can be changed until Next.
- **What it did.** "No" turns from white to near black, on black, and stays so. So does "On my own" in a
  recheck, with the same theme set through DevTools. Chromium still reports the words as white, so part
  of the fault may be the browser's. It wasn't tried on Windows.

### For the owner to decide

Each of these was seen, and could hurt someone. The worst is first.

1. **Tapping in twos passes the practice, and turns down all help with Calls.** In a new form, open Calls
   and tap first, second, second, first, over and over, 14 times in all. (First is the left or the top.)
   The practice scores 2 of 2 twice, since those are its four expected taps. All three needs end as
   "on my own" and "Firm", and the short copy reads "Calls: no help wanted." In Shopping it turns down
   bags. It needs no Rest, Skip or Not sure. README.md promises nothing about this rhythm, and doesn't
   name it as a limit. Two fixed spots by turns, lower left and upper right, pass the practice too,
   though README.md says that tapping by turns never does. They made nothing firm.
2. **Tapping one side in the review withdraws firm help, and the request is then final.** In Shopping,
   want help with all three, Every day. In the review, tap the left choice four times. Every second tap
   is Change it, which is asked only once. The request says "I have checked each statement.", and the
   short copy has no "(draft)" and reads "Shopping: help buying food and paying." Bags and How often are
   gone from it. Then tap More questions, the top choice and the bottom one, and bags is firmly "on my
   own". The first review's stray Ask again is like this, but here one position is enough.
3. **Old answers look new.** In January, do all of Shopping on my own, and keep each statement. Answer in
   Calls on three days in July. The only dates in Copy's text are then July's three practices, so a reader
   would take Shopping's answers for July's, though needs change in the months after a stroke. Only Show
   each reply gives their date. A No in January and one On my own in July also make a need firm.
4. **A second helper with no name replaces the first one's answer.** One picks Needs help for the bus,
   and the person agrees. After a Rest, another picks Manages alone. The request has only the second
   answer, and the first and its "I agree" are gone. The owner has accepted that they count as one helper,
   but the page never tells them so.
5. **The person's name outlasts Erase everything, in the browser's history.** Type Ann Lee on the request,
   and erase. The history still has "Support request from Ann Lee", which matters on a borrowed device.
   It holds no answers.
