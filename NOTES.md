# Notes

## Rules that must always hold
1. I'm never given a request that I won't have the hours for, and I'm not refused one that I will.
2. A new request never leaves a vacation that's already approved uncovered.
3. I pay for the hours that I was scheduled to work, once. Holidays and days I don't work are free.
4. The hours that expire soonest are used first, and never after they expire.
5. Earnings stop at the cap, and I lose hours only by using them or by their expiry.
6. The week that's suggested is the earliest later one in which the same break is covered.
7. The balance that I'm told I'll come back to is what I have when I'm back at work, and has no hour in it that has expired by then.
8. The reason that I'm given for a refusal is true, and so are the day and the vacation that it names.
9. The forecast, and the share of carryover in my request, come from the same projection that decides the request.
10. No hour is promised twice: a request that I'm given is covered together with all my approved and waiting leave, and shares no working hours with any of it.
11. Recording an approval changes no decision and no balance.
12. My file is always whole, and opens again. It changes only by what I've confirmed, and every printed request is in it.
13. A waiting request's days before my balance's date are taken as paid for.
14. Postponing changes the dates of that one request, and nothing else in my file.
15. A postponed request is paid for once, at its new dates, whatever my balance's date. Its old dates hold no hours.
16. A waiting request with working hours before today or my balance's date is never removed without my being told what becomes of them.
17. A printed request never hides that it skips a holiday, or which half days it replaces.

## Other rules
- A waiting request counts exactly as an approved vacation does, even after its dates have passed. Below, "a vacation" and "planned leave" mean either kind. A half day that's in both lists is charged once, as approved.
- Requests are refused while a vacation stays short, even if it's short without them. The form then says that the trouble was there already, and gives the first day of planned leave that's short both with the request and without it. A request can also cover a short vacation, by making room under the cap, and that vacation is then never the reason for refusing it.
- Any other refusal for a shortage gives the first day that she can't pay for. If the request takes hours from that day, it says that she'd run out, even if the day is shared with a vacation. Otherwise it names a vacation.
- If two vacations share the day that's short, the one that's named has the first half day to go unpaid. Where several vacations would do, for a shortage or an overlap, it names an approved one before a waiting one, and then the first in her file.
- The cap counts carryover. It stops earnings, and never takes away hours that she has.
- A month's hours are earned on the 1st, in time to use that day. Those of 1 January belong to the new year.
- The search for a later week tries 260 weeks, or five years, and says so if it finds nothing. If the refusal is for a shortage before today, the advice to update her balance takes that sentence's place, and later weeks cause no warning about holidays.
- Submitting saves the request at the end of `waiting`, and only then prints it for her to send.
- On 1 January, all that's left of the year's hours becomes carryover, and older carryover is gone. When carryover expires on the eve of a 1st, it makes room under the cap for that day's earnings.
- An expiry of `02-29` means the end of February in any year.
- Leave is paid for day by day, so a long break can use hours that are earned during it, but can't borrow them earlier.
- Planned leave before the balance's `as_of` is taken to be paid for already, and removing it doesn't give those hours back.
- A request that shares working hours with a vacation is refused, and gets a later week. One that's in the past, or costs nothing, gets no suggestion.
- A later week keeps the weekdays and half days, and is priced again, so a holiday can make it fit. A week in which the break would cost nothing is passed over.
- She's back at the start of the first half day after the break that has scheduled hours, and is neither a holiday nor planned leave. That can be the same afternoon. The balance that she comes back to counts all that expires, is earned or goes on planned leave before then. It sets nothing aside for later vacations.
- If the calendar ends before she's back, she's given no day, and the balance at the end of 31 December 9999. As in the forecast, that includes carryover that's good through that day.
- In the forecast, missing hours are shown as short and the balance stays at 0. They aren't taken from later earnings.
- A file is refused, with exit code 1, if it has an unknown field, a control character in a name, carryover that expired before `as_of`, over 12 hours in a half day, or an amount that's negative or over a million hours.
- A year that has no holidays in the file is taken to have none. The form and the printed request name the first such year that the answer rests on: one with the request, the day that she's back, a later week that was tried, or planned leave from `as_of` on. The list names the first in which any row has a day from `as_of` on. One holiday is enough for a year to count as listed.
- The Holidays line gives the holidays that save her hours. If there are none, it names the request's own first year without holidays, and otherwise a printed Note does. If planned leave is in an earlier such year, that has a Note of its own.
- Enter and Tab set a date that she has typed. A key that changes the request in another way drops the digits.
- Pasted text counts for its digits alone, as if she had typed them. Digits after a date's eighth are ignored.
- The file and today's date are read once, when the form opens.
- Her list is in order of the half day on which each leave starts. In a tie, approved leave comes first, and then the file's order. It opens on the first row whose last day is today or later, or else on the last row.
- A row's price is that of all its scheduled hours, even those that another row shares or that are before `as_of`. It's marked as short if any of its half days isn't fully paid for, without the dates on the form. A day's morning is paid for first.
- Any waiting request can be approved, which moves it to the end of `approved`, or removed. An approved vacation can be cancelled unless its first day is before today or `as_of`.
- If removing leave would leave other leave short that's covered now, the question names the first such row. She can still go ahead.
- Postponing moves a waiting request seven days later, with its half days, and keeps its place in `waiting`. The new dates are decided, priced and printed as a new request would be if that one entry were gone. A refusal gets no later week, and a request can't be moved off the calendar. Working hours before `as_of` come before any other reason for refusing a waiting request.
- A change is saved at once, and keeps every other value in the file, and their order. If the file can't be saved, or differs by any byte from what the form last read or saved, nothing changes and nothing is printed. The review or the question stays open and says why.
- If the disk fails after the new file has taken the old one's place, the change counts as saved, since it's in the file.
