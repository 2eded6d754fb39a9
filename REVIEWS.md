# Reviews

## 6 January 2027, at a03b518 (postponing)

**No bug found.**

### What was tried
All of it was on the built program, in a terminal.
- Postponing on 600 random accounts, against a model written for this review. The 343 that were postponed had the right file, price, carryover, day back and balance. The other 257 were rightly refused, with the file unchanged.
- Postponing across the carryover's expiry, the new year, the balance's date and today, onto its own dates, onto other leave and onto free hours. The same request twice, and in both lists.
- Keys typed ahead, doubled or pasted in the question and the review. Removing a request and entering it again. Signals with the question open, a list that scrolls, screens down to 1 by 1, time zones, and the calendar's two ends.
- Files that are empty, cut short or doubled, or have repeated fields, CR LF, a byte order mark, escaped dates or odd names. A file that's linked, or is deleted, cut short or put back while the form is open. A write that fails, and pipes. Four forms saving at once, 15 times: just one saved each time.
- Mistyped years. With 1,300 vacations, 2207 takes 0.5 s and 9027 takes 17 s. With 40, 9027 takes under 1 s.

### For the owner to decide
These look deliberate, but could hurt a user. The worst is first. Each is on the example account on 6 January 2027, apart from what it gives.

1. **A postponed request can be paid for twice** (NOTES.md, second open question). The balance is 16 h as of 19 February, with no carryover, after paying for 16 to 18 February, which is still waiting. Nothing is approved, and it's 19 February. `p` says that she'd be 8 h short, though she'd have 40 h if the days that she didn't take were given back. That refusal doesn't mention those days. The warning about them is only in the question, which she sees if she can afford to pay again. Here "a postponed request is paid for once" conflicts with "days before my balance's date are taken as paid for". Should `p` refuse such a request, or at least warn in its refusal too?
2. **The Replaces line doesn't say which half day it replaces.** The afternoon and the morning of Tue 16 February are two waiting requests. Postponing the morning prints `Replaces:      Tue 16 Feb 2027`, so her manager could drop both. The question on the screen does give the half days. Should the line give them too?
3. **One short vacation blocks every request and every `p`, even after it's over.** The only approved vacation is 4 to 11 January, which is 6 h short, and it's 1 June. 12 October is refused, as is every later week, though she'd have 90 h. The vacation can't be cancelled, so she has to edit her file, and the form doesn't say so. Likewise, with 11 to 15 January and 12 October waiting on the example account, `p` refuses to move 12 October, which has no part in January's shortage (NOTES.md, first open question).
4. **One holiday turns off the warning for its whole year.** With just 1 January 2028 added to `holidays`, Mon 17 January 2028, Martin Luther King Jr. Day, is printed at 8 h with `Holidays: None` and no warning.
5. **A form that's left open past midnight takes a request for yesterday.** Opened just before midnight on 6 January, it saved and printed a request for 6 January on the 7th.

## 6 January 2027, at 4bf71d9 (a second look: the form, the list and saving)

**No bug found.**

### What was tried
All of it was on the built program, in a terminal, and on what the review above left out.
- Whole sessions on 500 random accounts, against a new model: type dates, approve or remove rows, go back and submit. They had weekend work, fractions of an hour, leap years, and expiry on 1 January, 29 February and 31 December. The screen and the file agreed with the model in 1,000 answers, 14,532 forecast rows, 647 changes, 15 warnings about the cap and 277 submissions.
- Values in the file: `null`, the wrong kind of value, three decimal places, exponents, dates in other forms, two holidays on one day, and names in other scripts or with emoji. Each was read rightly, or refused with a reason.
- The order of the arguments, and paths that are long, odd or not UTF-8. The file's mode and attributes, which are kept. A folder that's moved while the form is open, and the file as the program's own input or output. A read-only file wasn't really tried, since the review ran as root.
- 300 saves met by SIGKILL, SIGTERM or SIGHUP. The file was always whole, and had every printed request. Only SIGKILL left one saved but not printed.
- Ctrl-Z and an edit before `fg`, the mouse behind a question, resizing during the review, half-typed dates across screens, and 100 runs of random keys.
- Time. With 30 years and 810 vacations, an arrow key takes 0.06 s. With a vacation that's short and mistyped as being in 9027, it takes 14 s.

### For the owner to decide
These look deliberate, but could hurt a user. The worst is first. Each is on the example account on 6 January 2027, apart from what it gives.

1. **Removing a waiting request that she has already taken gives its hours back, with no warning.** 16 to 18 February is still waiting on 22 February, though she took it. 2 to 4 March is refused, as 20 h short. `x` on the February row asks only "Remove this waiting request?". After `y`, 2 to 4 March is printed, on hours that she has spent. She can't enter the February dates again, since they're past, so she has to edit her file. Should the question say that the dates have passed, and that `a` is the key if she went?
2. **`x` doesn't warn that days before the balance's date aren't given back, though `p` does.** On the account of case 1 in the review above, she removes 16 to 18 February, which she didn't take, and enters 23 to 25 February. It's refused as 8 h short, and neither screen mentions the 24 h that she has lost.
3. **The balance that she comes back to may all be spoken for.** 15 to 19 February says "You'd come back to 12 h", and prints that. Once it's submitted, Mon 22 February, at 8 h, is refused as 8 h short, since the May vacation needs all 12. NOTES.md says that nothing is set aside, but its rule 7 calls the figure "what I can spend". Should the form say so too?
4. **A save parts a file from its hard links.** The name that she opened gets the request, and the other keeps the old contents. A form opened by the other name doesn't know that those hours are promised.
5. **A year with no holidays isn't warned of in the list, and hides the holidays of other years in the request.** With `monthly_hours` at 1, and only 17 to 20 January 2028 approved, the list shows that vacation at 32 h and short. The warning is only on the form, and the 17th is Martin Luther King Jr. Day. On the example account, 23 December to 3 January prints `Holidays: None on file for 2028`, though its price of 48 h rightly skips two holidays of 2027.
