# Reviews

## 6 January 2027, at a03b518 (postponing)

**No bug found.**

### What was tried
All of it was on the built program, in a terminal.
- Postponing on 600 random accounts, against a model written for this review. The 343 that were postponed had the right file, price, carryover, day back and balance. The other 257 were rightly refused, with the file unchanged.
- Postponing across the carryover's expiry, the new year, the balance's date and today, onto its own dates, onto other leave and onto free hours. The same request twice, and in both lists.
- Keys typed ahead, doubled or pasted in the question and the review. Removing a request and entering it again. Signals with the question open, a list that scrolls, screens down to 1 by 1, time zones, and the calendar's two ends.
- Files that are empty, cut short or doubled, or have repeated fields, CR LF, a byte order mark, escaped dates or odd names. A file that's linked, or is deleted, cut short or put back while the form is open. A write that fails, and pipes. Four forms saving at once, 15 times: just one saved each time.
- Mistyped years. With 1,300 vacations, 2207 takes 0.5 s and 9027 takes 17 s. With 40, 9027 takes under 1 s.

### For the owner to decide
These look deliberate, but could hurt a user. The worst is first. Each is on the example account on 6 January 2027, apart from what it gives.

1. **A postponed request can be paid for twice** (NOTES.md, second open question). The balance is 16 h as of 19 February, with no carryover, after paying for 16 to 18 February, which is still waiting. Nothing is approved, and it's 19 February. `p` says that she'd be 8 h short, though she'd have 40 h if the days that she didn't take were given back. That refusal doesn't mention those days. The warning about them is only in the question, which she sees if she can afford to pay again. Here "a postponed request is paid for once" conflicts with "days before my balance's date are taken as paid for". Should `p` refuse such a request, or at least warn in its refusal too?
2. **The Replaces line doesn't say which half day it replaces.** The afternoon and the morning of Tue 16 February are two waiting requests. Postponing the morning prints `Replaces:      Tue 16 Feb 2027`, so her manager could drop both. The question on the screen does give the half days. Should the line give them too?
3. **One short vacation blocks every request and every `p`, even after it's over.** The only approved vacation is 4 to 11 January, which is 6 h short, and it's 1 June. 12 October is refused, as is every later week, though she'd have 90 h. The vacation can't be cancelled, so she has to edit her file, and the form doesn't say so. Likewise, with 11 to 15 January and 12 October waiting on the example account, `p` refuses to move 12 October, which has no part in January's shortage (NOTES.md, first open question).
4. **One holiday turns off the warning for its whole year.** With just 1 January 2028 added to `holidays`, Mon 17 January 2028, Martin Luther King Jr. Day, is printed at 8 h with `Holidays: None` and no warning.
5. **A form that's left open past midnight takes a request for yesterday.** Opened just before midnight on 6 January, it saved and printed a request for 6 January on the 7th.
