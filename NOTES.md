# Notes

A vacation is leave that's approved. Planned leave is both her vacations and her waiting requests. Her balance's date is `as_of`.

## Rules that must always hold
1. No hour is promised twice. A request that I'm given is covered together with all my planned leave, and shares no working hours with any of it. I'm not refused one that I will have the hours for.
2. I pay for the hours that I was scheduled to work, once. Holidays and days I don't work are free.
3. The hours that expire soonest are used first, and never after they expire.
4. Earnings stop at the cap, which counts carryover and takes nothing away. I lose hours only by using them or by their expiry.
5. Planned leave before my balance's date is taken as paid for, and removing it doesn't give those hours back.
6. The week that's suggested is the earliest later one in which the same break is covered.
7. The balance that I'm told I'll come back to is what I have when I'm back at work, and has no hour in it that has expired by then.
8. The reason that I'm given for a refusal is true, and so are the day and the leave that it names.
9. The forecast, and the share of carryover in my request, come from the same projection that decides the request.
10. Recording an approval changes no decision and no balance.
11. Postponing changes only the dates of that one request. It's paid for once, at its new dates, whatever my balance's date, and its old dates hold no hours.
12. A waiting request with working hours before today or my balance's date is never removed without my being told what becomes of them.
13. My file is always whole, and opens again. It changes only by what I've confirmed, and a request is in it before it's printed.
14. A printed request never hides that it skips a holiday, or which half days it replaces.

## Other rules

### The balance
- A waiting request goes on counting after its dates have passed. A half day that's in both lists is charged as approved.
- A month's hours are earned in time to use on the 1st. Those of 1 January belong to the new year.
- On 1 January, all that's left of the year's hours becomes carryover, and older carryover is gone. When carryover expires on the eve of a 1st, it makes room under the cap for that day's earnings.
- An expiry of `02-29` means the end of February in any year.
- Leave is paid for day by day, and a day's morning first. So a long break can use hours that are earned during it, but can't borrow them earlier.
- The forecast runs from the month of `as_of` to a year after her last leave, or to the calendar's end. Missing hours are shown as short and the balance stays at 0. They aren't taken from later earnings.
- She's back at the start of the first half day after the break that has scheduled hours, and is neither a holiday nor planned leave. That can be the same afternoon.
- If the calendar ends before she's back, she's given no day, and the balance at the end of 31 December 9999. As in the forecast, that includes carryover that's good through that day.

### Refusals and later weeks
- Requests are refused while planned leave stays short. If it's short both with the request and without it, the form says that the trouble was there already, and gives the first such day. A request can also cover short leave, by making room under the cap, and that leave is then never the reason for refusing it.
- Any other refusal for a shortage gives the first day that she can't pay for. If the request takes hours from that day, it says that she'd run out, even if the day is shared with planned leave. Otherwise it names the leave.
- If two planned leaves share the day that's short, the one that's named has the first half day to go unpaid. Where several would do, for a shortage or an overlap, it names an approved one before a waiting one, and then the first in her file.
- A later week is sought after a shortage or an overlap, and not for a request that's too early or costs nothing. It keeps the weekdays and half days, and is priced again, so a holiday can make it fit. A week in which the break would cost nothing is passed over.
- The form says so if it finds no later week. If the refusal is for a shortage before today, the advice to update her balance takes that sentence's place, and later weeks cause no warning about holidays.

### Years without holidays
- One holiday is enough for a year to count as listed.
- The form and the printed request name the first unlisted year that the answer rests on: one with the request, the day that she's back, a later week that was tried, or planned leave from `as_of` on. The list names the first in which any row has a day from `as_of` on.
- The Holidays line gives the holidays that save her hours. If there are none, it names the request's own first unlisted year, and otherwise a printed Note does. If planned leave is in an earlier such year, that has a Note of its own, which comes first.

### The form
- The file and today's date are read once, when the form opens.
- Tab sets a date that she has typed, as Enter does. A key that changes the request in another way drops the digits.
- Pasted text counts for its digits alone, as if she had typed them. Digits after a date's eighth are ignored.

### The list
- It's in order of the half day on which each leave starts. In a tie, approved leave comes first, and then the file's order. It opens on the first row whose last day is today or later, or else on the last row.
- A row's price is that of all its scheduled hours, even those that another row shares or that are before `as_of`.
- Any waiting request can be approved or removed.
- If removing leave would leave other leave short that's covered now, the question names the first such row. She can still go ahead.
- A postponed request keeps its half days. Its new dates are decided, priced and printed as a new request would be if that one entry were gone. A refusal gets no later week, and a request can't be moved off the calendar. Working hours before `as_of` come before any other reason for refusing a waiting request.

### The file
- A file is refused, with exit code 1, if it has an unknown field, a control character in a name, carryover that expired before `as_of`, over 12 hours in a half day, or an amount that's negative or over a million hours.
- A submitted request goes at the end of `waiting`, and an approved one moves to the end of `approved`. A postponed one keeps its place.
- The file counts as changed if it differs by any byte. If it has changed or can't be saved, nothing changes and nothing is printed. The review or the question stays open and says why.
- If the disk fails after the new file has taken the old one's place, the change counts as saved, since it's in the file.
