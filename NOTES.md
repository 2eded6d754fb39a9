# Notes

## Open questions about the spec
- **What if an approved vacation is uncovered even without the request?** The spec doesn't say whether the missing hours are unpaid or borrowed, so later balances are unknown. A request is only offered if everything is covered with it, and the form says that the trouble was there already.
- **Does the cap count carryover?** Here it does. It stops earnings, and never takes away hours that she has.
- **When are a month's hours earned?** On the 1st, in time to use that day. Those of 1 January belong to the new year.
- **How far should the search for a later week go?** Some breaks can never be covered, so it has to stop. It tries 260 weeks, or five years, and says so if it finds nothing.
- **Where does a request go?** The spec names no system to send it to. It's printed for her to send, and holds no hours until it's in her file as approved.

## Rules that must always hold
1. I'm never given a request that I won't have the hours for, and I'm not refused one that I will.
2. A new request never leaves a vacation that's already approved uncovered.
3. I pay for the hours that I was scheduled to work, once. Holidays and days I don't work are free.
4. The hours that expire soonest are used first, and never after they expire.
5. Earnings stop at the cap, and I lose hours only by using them or by their expiry.
6. The week that's suggested is the earliest later one in which the same break is covered.
