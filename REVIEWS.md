# Reviews

## January 8, 2027, at b206fae

One bug, and four things for the owner to decide. Each was seen in the released page, in Chromium.

### The bug

**"Why the lab failed" blames a harmless move, even one that the page advised, and leaves out the
move that failed the test.** It happens when she moves a control a little, and later a lot further
the same way.

- Input: A month alone. On Mar 9, 08:00 set the air to 65%, the return flow to 600 and removal to
  12%. On Mar 12, 10:00 press the tip "Raise sludge removal to 15% a day". On Mar 14, 10:00 set
  removal to 35%. On Mar 20, 10:00 read the explanation of the ammonia of Mar 18, 4.3 mg/L.
  - Right: "You raised sludge removal from 15 to 35% a day". Left at 15%, that sample has 1.9 and
    passes. Without the tip, and with the raise to 35%, it has 4.2 and still fails.
  - Seen: "You raised sludge removal from 12 to 15% a day", and then Sam's cut in the air. The raise
    to 35% isn't listed, and "Go back to that hour" offers Mar 12, 10:00.
- Input: First storm. Air to 55% at the handover, return flow to 600 on Mar 9, 02:00, and air to 20%
  on Mar 9, 20:00. On Mar 12, 10:00 read the explanation of the ammonia of Mar 10, 7.2 mg/L.
  - Right: "You lowered the air from 55 to 20%", which "Why it was cloudy" does name. Left at 55%,
    that sample has 1.7, and no test of the shift fails.
  - Seen: the only cause is "You lowered the air from 60 to 55%", with "Replayed with the air at
    60%, that sample has 1.6 mg/L instead of 7.2 mg/L, and passes."

These answers follow README.md's order for lab causes, which came from the owner's ticket. It's
listed as a bug because she learns the wrong lesson, and the owner called the same thing a fault in
cloudy explanations ("Name the move that really clouded the water", case 8).

### For the owner to decide

1. **Should a new mistake during a spell get its own explanation?** First storm, with the air at 20%
   from Mar 10, 20:00 to Mar 12, 00:00, and nothing else. The storm's cloudy water clears as she
   makes that cut, and stays clear for 11 hours. It clouds again on Mar 11, 07:00, with no bulletin.
   At the end the page says "Cloudy for 42 hours", and names only the return flow and the storm.
   Without the cut it's 9 hours. The two count as one spell, which ends before it's 72 hours old, so
   "Why it was cloudy" never names the cut.
2. **Should "Try it again" and "Next" ask first?** At 1280 by 720, finish First storm and press
   "Wait for the lab". Those two buttons move under the pointer, so pressing there again erases the
   finished shift and its verdict, with no way back. A true double click is harmless.
3. **Should the advice approve of the heaviest removal?** A month alone, with the air at 70%, the
   return flow at 900 and removal at 0% from the handover. Set removal to 40% on Mar 12, 08:00. The
   advice is "Nothing needs changing just now. Let the clock run." It takes about a day for the tip
   to lower it to come, and that doesn't stop the clock.
4. **README.md's open question reaches further than its example.** In A month alone, left alone, the
   bulky result of Mar 12, 10:00 brings no tip about removal. The sludge is 6.0 days old, removal is
   6%, and the plant holds 98% of its usual solids. Even a steady plant is just under "usual" for
   much of each day.

### What was tried, and held

- 400 drawn shifts of a trainee who mostly takes the advice. At each of 158,000 hours the solids
  balanced, and no tip raised the removal of a young sludge. Each save resumed to the same score,
  and 1,223 cloudy explanations read the same when their day ended as when the shift did.
- Taking the advice at each bulletin and every 1, 6 or 24 hours, with and without hourly extra
  samples, met every goal of every shift.
- 480 random steps in Chromium, with going back and extra samples. A fresh tab showed the same
  readings, advice and causes at each of 60 checks.
- Two tabs replacing each other's save, full storage (she's told), and a phone in dark mode.
- A month with about 2,000 changes and a sample every hour. No click that was timed took a second.

## January 8, 2027, at afb955b

A second look at the same code: two more bugs, and two things for the owner to decide. Each was seen
in the released page, in Chromium. The bug and the questions above still stand.

### The bugs

**1. A mistake that she puts right in steps loses the blame.** It goes to the page's own advice, to
a storm or to nothing. It happens when her steps back are at most six hours apart. README.md says
that a move's replay holds the control "until it's really brought back".

Each input is in First storm, and the right cause for each is "You lowered the air from 60 to 10%".

- Input: take the tip to raise the return flow on Mar 9, 02:00. Set the air to 10% at 10:00, to 20%
  at 11:00 and to 60% at 17:00. At 23:00, read the spell of Mar 9, 18:00.
  - Seen: the only cause is "You raised the return flow from 275 to 600 m³/h", which was advised.
  - Why that's wrong: with the air left alone, her whole shift is clear. If she goes back to 60% an
    hour later, at 18:00, the page leads with her cut.
  - With the air's three moves at 19:00, 20:00 and Mar 10, 02:00, the water is cloudy for 13 hours
    from Mar 10, 04:00, and the only cause is "A storm arrived".
- Input: set the air to 10% at the handover, to 20% at 09:00 and to 25% at 15:00. At 20:00 the page
  rightly names her cut. Take the tip to raise the air to 60%, and go on an hour.
  - Seen: the same spell now says "No one action explains much of this. It took many together."
- Input: on Mar 9, 02:00 take the tip on the return flow, and set the air to 10%. Set it to 20% at
  03:00, and take the tip to raise it at 09:00. On Mar 11, 10:00, open "Why the lab failed".
  - Seen: ammonia is 11.7 mg/L, and "No one action or upset explains much of this result."
  - Why that's wrong: with the air left alone, that sample has 1.9. Without the step to 20%, the
    page names her cut.

**2. The move that clouded the water can drop out of its explanation when a storm follows.** The
page names it at first. A day later it leads with something that came after the water clouded, and
her move isn't listed.

- Input: The failed blower. Take the tips on the air on Mar 9, 13:00 and Mar 13, 01:00. Set the air
  to 0% on Mar 17, 10:00. The water clouds at 19:00, and the storm comes at 20:00. Read that spell on
  Mar 18, 19:00.
  - Right: "You lowered the air from 60 to 0%", as the page itself said on Mar 17, 19:00. Without
    that, the water is clear until Mar 18, 04:00, and the shift has 11 cloudy hours in place of 110.
  - Seen: the only cause is "A storm arrived", marked "made it worse". Her cut isn't named for this
    spell until the later explanation of Mar 20, 19:00.
- Input: A month alone. Set the air to 60% and removal to 12% at the handover, and the return flow to
  100 on Mar 12, 18:00. The water clouds on Mar 13, 13:00. Read that spell on Mar 14, 13:00.
  - Right: "You lowered the return flow from 275 to 100 m³/h", which leads on Mar 13, 15:00.
  - Seen: that move is gone. The lead is "You left the return flow at 100 m³/h as a storm arrived",
    dated 16:00, when the water had been cloudy for three hours. Its story says that the layer "began
    to spill over the weir" at 18:00, where the earlier one rightly said 08:00.

These follow README.md's rule that a share is averaged over the spell's first day. It's listed as a
bug because SPEC.md asks "which earlier action led to cloudy discharge", and the page drops just that.

### For the owner to decide

1. **Should scrolling on a phone be able to move a slider?** At 390 by 740, with simulated touch, a
   swipe straight up that starts near the right end of the removal slider scrolls the page. It also
   sets removal from 12 to 37%, which is then her move.
2. **Should holding D stop at news?** With the key held down, 15 repeats take First storm from the
   handover to its end. Each repeat goes on past the bulletin that stopped the one before.

### What was tried, and held

- 600 drawn shifts with moves at least seven hours apart, whose 1,226 cloudy explanations were
  compared with the shift played without each move. That showed no other clear fault.
- One mistake at every fifth hour of two shifts, and 80 months of small nudges before one large
  mistake. The mistake was nearly always named, unless a storm or a failed blower shared the blame.
- The lab's table sorted by ammonia and by date, with results still due, and pointing along the
  charts. Nothing was shown early, or at the wrong hour.
- Leaving the page and coming back, paused and running. R and D do nothing behind "Go back to…?".
- A double tap on "Wait for the lab" at four phone widths, which the last review couldn't try, and
  Enter pressed on it twice. Both keep the verdict.
