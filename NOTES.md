# Notes

## Open questions about the spec
None.

## Rules that must always hold
1. No category pays more than its limit. That's its revised limit, or its original one if the revised
   plan drops it.
2. No category pays for a service that it didn't allow on the day of that service. The original plan
   says what's allowed before `revision_starts`, and the revised plan does from that day on.
3. A session that we marked essential is never proposed for cancellation.
4. Each invoice's funded and family-paid parts add up to it exactly.
5. If we cancel by the date that we're given, we aren't charged a fee.
6. We're never left to pay, or told to cancel, while the plan could have paid by moving spending
   that's open.
7. We're never told to go over our private budget for a session that's cheaper to cancel, counting
   what its funding would save on the other sessions that go ahead.
8. A session that matches an invoice is never counted unless we marked it separate. A standing
   booking can't be marked.
9. Once we've made the repayments and moves, no new claim, made in the order listed, takes a category
   over its limit.
10. A closed claim is never moved, repaid or added to.
11. No session is counted for a day in `except`, or after `until`.
12. Any file that's still accepted gets the decisions and deadlines that it always did, and we pay the
    same.
13. Nothing dated outside the plan year is ever counted.
14. No claim is moved or repaid if a cent more could have stayed, with nothing funded less and no other
    claim moved.
15. No category pays more of anything than was claimed from it, while one that's asked earlier may pay
    and has money left.

## Other rules
- The revised limits cover the whole plan year. So invoices that were paid before the revision count
  against them, whichever plan allowed them.
- A category that's new in the revised plan pays for no day before `revision_starts`. One that it
  drops pays only for such days.
- An invoice dated on or before `claims_closed_through` keeps exactly its claims, and such a session
  gets no funding. Closed claims count against the limits before anything else.
- A closed claim of 0.00 is no claim. So it isn't refused, even on a category that may not pay for
  that service on that day. But a claim on a category that's in neither plan is refused, even for
  0.00.
- The reason for an unfunded amount is the first that applies of `no category allows it` (on that
  day), `claims are closed` and `not enough left`.
- These are refused after every other mistake, in this order: an invoice outside the plan year, a
  session outside it, a `revision_starts` outside it, a `claims_closed_through` that isn't before
  today, a closed claim on a category that may not pay for that service on that day, and closed claims
  over a category's limit. The refusal names the first such invoice or session as entered, or the first
  such category in the order that they pay. For a standing booking, it names the first day outside the
  year that isn't off.
- The family pays late fees. A plan never does.
- The private budget decides between paying privately and canceling.
- A session past its free day is funded ahead of priorities, and rule 7 outranks both.
- There's no search for the cheapest mix of sessions. Say that the plan can pay for one of two
  sessions of 100, whose late fees are 10 and 90. If the first is ahead by priority or date, it's
  kept and the family pays 90, even over its budget.
- The original plan's limits only bind the categories that were dropped. Its shortfall, which is
  there to compare with, ignores both dates.
- The day of canceling counts toward the notice, and the session's day doesn't. So two business
  days' notice for a Wednesday ends on Monday. Business days are Monday to Friday.
- A provider that lists any holiday and doesn't count `business_days` is refused, even if no session
  is with it.
- A late fee is rounded to the nearest cent, with a half going up.
- A session dated before today is taken to have been held, and is owed in full. The report's
  line about past sessions counts every one, even if it's closed, marked separate or free.
- An invoice or a session may be split among categories. Where several could pay, the one that's
  listed first in the revised plan does. Dropped categories come after those, in their original
  order.
- A claim may move to fund something that's ahead in the order, even if the total is the same.
- A claim that was moved to make room is put back if unclaimed money can move instead. Where only
  some can be put back, the oldest are.
- What the family paid without claiming is claimed back before any session is funded.
- Services that aren't among the priorities share the last place. Ties go by the order of entry.
- Names match exactly. Two services, categories or listed providers that differ only in case or in
  spaces at their ends are refused, as are an unknown field and a priority that's mentioned nowhere
  else.
- A service that neither plan names is unfunded, and the report says to check its spelling. Each is
  given once, in order of first mention, invoices before sessions.
- The same invoice entered twice for one service and day is refused, even if its number or its
  provider differs in case or in spaces at the ends.
- A session matches an invoice if their provider, service and day are the same, whatever their
  amounts. Providers are compared as for repeated invoices. If several match, the refusal names the
  first session's day and the first invoice for it. If that's a day of a standing booking, it says to
  add the day to `except`, and never to remove or mark the entry.
- Two bookings that are alike count as two sessions.
- An entry with `repeats` falls on its `date` and every `every_weeks` weeks after, through `until`.
  Each such day that isn't in `except` is a session of its own, even on a provider's holiday, and has
  the entry's place in the order of entry.
- These are refused: an `until` before `date` or more than 366 days after it, an `every_weeks` that
  isn't a whole number from 1 to 52, a day in `except` that the entry doesn't fall on, and `separate`
  on an entry that repeats, even if all its days are off. `until` needn't be a day that it falls on,
  and a day may be in `except` twice.
- An entry whose days are all off adds nothing to the report. Its provider still has to be listed,
  and its service still has to be spelled one way and may be a priority.
- An invoice's provider needn't be among the providers.
- Nothing is remembered between runs. Once a session is canceled and taken out of the file, the
  family lowers its private budget by any fee that it paid.
