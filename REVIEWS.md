# Reviews

## January 8, 2027, at b206fae

One bug, and four things for the owner to decide. Each was seen in the released page, in Chromium.

### The bug

**"Why the lab failed" blames a harmless move, even one that the page advised, and leaves out the
move that failed the test.** It happens when she moves a control a little, and later a lot further
the same way.

- Input: A month alone. On Mar 9, 08:00 set the air to 65%, the return flow to 600 and removal to
  12%. On Mar 12, 10:00 press the tip "Raise sludge removal to 15% a day". On Mar 14, 10:00 set
  removal to 35%. On Mar 20, 10:00 read the explanation of the ammonia of Mar 18, 4.3 mg/L.
  - Right: "You raised sludge removal from 15 to 35% a day". Left at 15%, that sample has 1.9 and
    passes. Without the tip, and with the raise to 35%, it has 4.2 and still fails.
  - Seen: "You raised sludge removal from 12 to 15% a day", and then Sam's cut in the air. The raise
    to 35% isn't listed, and "Go back to that hour" offers Mar 12, 10:00.
- Input: First storm. Air to 55% at the handover, return flow to 600 on Mar 9, 02:00, and air to 20%
  on Mar 9, 20:00. On Mar 12, 10:00 read the explanation of the ammonia of Mar 10, 7.2 mg/L.
  - Right: "You lowered the air from 55 to 20%", which "Why it was cloudy" does name. Left at 55%,
    that sample has 1.7, and no test of the shift fails.
  - Seen: the only cause is "You lowered the air from 60 to 55%", with "Replayed with the air at
    60%, that sample has 1.6 mg/L instead of 7.2 mg/L, and passes."

These answers follow README.md's order for lab causes, which came from the owner's ticket. It's
listed as a bug because she learns the wrong lesson, and the owner called the same thing a fault in
cloudy explanations ("Name the move that really clouded the water", case 8).

### For the owner to decide

1. **Should a new mistake during a spell get its own explanation?** First storm, with the air at 20%
   from Mar 10, 20:00 to Mar 12, 00:00, and nothing else. The storm's cloudy water clears as she
   makes that cut, and stays clear for 11 hours. It clouds again on Mar 11, 07:00, with no bulletin.
   At the end the page says "Cloudy for 42 hours", and names only the return flow and the storm.
   Without the cut it's 9 hours. The two count as one spell, which ends before it's 72 hours old, so
   "Why it was cloudy" never names the cut.
2. **Should "Try it again" and "Next" ask first?** At 1280 by 720, finish First storm and press
   "Wait for the lab". Those two buttons move under the pointer, so pressing there again erases the
   finished shift and its verdict, with no way back. A true double click is harmless.
3. **Should the advice approve of the heaviest removal?** A month alone, with the air at 70%, the
   return flow at 900 and removal at 0% from the handover. Set removal to 40% on Mar 12, 08:00. The
   advice is "Nothing needs changing just now. Let the clock run." It takes about a day for the tip
   to lower it to come, and that doesn't stop the clock.
4. **README.md's open question reaches further than its example.** In A month alone, left alone, the
   bulky result of Mar 12, 10:00 brings no tip about removal. The sludge is 6.0 days old, removal is
   6%, and the plant holds 98% of its usual solids. Even a steady plant is just under "usual" for
   much of each day.

### What was tried, and held

- 400 drawn shifts of a trainee who mostly takes the advice. At each of 158,000 hours the solids
  balanced, and no tip raised the removal of a young sludge. Each save resumed to the same score,
  and 1,223 cloudy explanations read the same when their day ended as when the shift did.
- Taking the advice at each bulletin and every 1, 6 or 24 hours, with and without hourly extra
  samples, met every goal of every shift.
- 480 random steps in Chromium, with going back and extra samples. A fresh tab showed the same
  readings, advice and causes at each of 60 checks.
- Two tabs replacing each other's save, full storage (she's told), and a phone in dark mode.
- A month with about 2,000 changes and a sample every hour. No click that was timed took a second.
