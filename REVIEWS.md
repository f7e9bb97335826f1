# Reviews

## 2027-01-09, at fa2f9bd

One small bug, in the first screen's layout. No wrong answer or lost data was found, outside the gaps
that are listed for the owner below.

### What was tried

The released page, in Chromium, served from a subfolder:
- Answers: both copies, one position through a topic and the review and in three short windows, tapping
  by turns, quick and slow double taps by mouse and by touch, Back and Forward after a hand-over, and a
  clock that jumps 31 minutes and 13 hours.
- Saving: a killed browser after answering and after erasing, storage that's blocked, storage that's full
  and then freed, erasing from a second tab, what erasing leaves behind, and a rollback.
- Names that are blank, at the limit, in emoji, or hold markup or a line break.
- Each kind of screen at 17 window sizes with a made-up voice, the questions in large type, and the
  print styles. No other browser, real voice or printer was tried.

### Bug: the first screen cuts off "On my own" and "Not settled" on a tablet, or a phone on its side

- **Input.** Use a window 834 by 1194, as on an upright 11-inch tablet. Open Calls, pick I had the stroke,
  and answer the practice Yes, No, Food, Bus. Answer No to three questions, and On my own to three. Open
  Shopping, answer Yes three times, and tap Home.
- **Right answer.** Each need's mark reads "On my own" or "Not settled" in full, as it does at 832 and at
  1024 wide. The marks tell firm answers from uncertain ones, for someone who can't easily guess the
  rest of a word.
- **What it did.** The card's edge cuts them off, and they can't be scrolled to. Answering the phone reads
  "On my", and Carrying bags "Not settle". It's the same at 844 by 390, and at 915 by 412 one letter is
  still cut. At 932 wide they fit. The drawings and the request are right.

### For the owner to decide

Each of these was seen, breaks no rule as it's written, and could hurt someone. The worst is first.

1. **A Rest lets tapping by turns turn help down.** After a practice with no miss, tap left, right, left in
   Calls. Tap Rest, come back, and tap left, right, left again. Calling the doctor and calling family are
   both "on my own", and "Firm. I said this twice, in two ways." The promise covers only a topic that's
   answered straight through, but the form invites breaks, and README.md hadn't named this limit. The
   one that it did name is as bad: in Calls, Not sure and then turns from the left made answering the
   phone firmly "on my own".
2. **The short copy can hide a conflict.** In Shopping, want help with food, once a week, and give
   conflicting replies about bags and paying. Keep every statement. The copy has no "(draft)", and reads
   "Shopping: help buying food (once a week).", just as if the other two had been turned down. The ticket
   asks for this line, but a neighbor could take those conflicts for a no.
3. **One stray tap on Ask again undoes a firm answer, and it can lie where Next just was.** At 844 by 390,
   want help only with bags in Shopping, and pick Every day. Tap the top of Next twice, 0.7 seconds apart.
   The second tap lands on Ask again, so the request no longer asks for that help, and How often is gone.
   They have to be answered again. A second tap within half a second is ignored, but a slow hand may
   take longer. The two buttons also share a place at 412 by 780 and 1280 by 600.
4. **A rollback makes a shaky "on my own" firm for good.** Miss a practice question, and say "on my own"
   twice, so that the need reads "It needs four answers." The version before the practice (46257be) calls
   it firm. Once a name has been typed there, today's version does too, with no remark or warning.
   README.md warns against a rollback, and nothing in the page stops one.
5. **Two tabs that save at the same instant lose one reply,** with no warning, as README.md says. At 50 ms
   apart both were kept, so one person is unlikely to meet it.
