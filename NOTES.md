# Notes

## Open questions about the spec
None.

## Rules that must always hold
1. No category pays more than its limit. That's its revised limit, or its original one if the revised
   plan drops it. Once we've made the repayments and moves, that holds after each new claim too, made
   in the order listed.
2. No category pays for a service that it didn't allow on the day of that service. The original plan
   says what's allowed before `revision_starts`, and the revised plan does from that day on.
3. A session that we marked essential is never proposed for cancellation.
4. Each invoice's funded and family-paid parts add up to it exactly.
5. If we cancel by the date that we're given, we aren't charged a fee.
6. We're never left to pay, or told to cancel, while the plan could have paid by moving spending
   that's open.
7. We're never told to go over our private budget for a session that's cheaper to cancel, counting
   what its funding would save on the other sessions that go ahead.
8. A session that matches an invoice is never counted unless we marked it separate. A standing
   booking can't be marked.
9. Nothing dated outside the plan year is counted, and nor is a day of a standing booking that's in
   its `except` or after its `until`.
10. A closed claim is never moved, repaid or added to.
11. No claim is moved or repaid if a cent more could have stayed, with nothing funded less and no
    other claim moved.
12. No category pays more of anything than was claimed from it, while one that's asked earlier may pay
    and has money left.

## Other rules
Funding:
- An invoice or a session may be split among categories.
- Services that aren't among the priorities share the last place. Ties go by the order of entry.
- A claim that was moved to make room is put back if unclaimed money can move instead. Where only
  some can be put back, the oldest are.

Notice and fees:
- The day of canceling counts toward the notice, and the session's day doesn't. So two business
  days' notice for a Wednesday ends on Monday. Business days are Monday to Friday.
- A late fee is rounded to the nearest cent, with a half going up.

The report:
- The reason for an unfunded amount is the first that applies of `no category allows it` (on that
  day), `claims are closed` and `not enough left`.
- Each service whose spelling we're to check is given once, in order of first mention, invoices
  before sessions.
- The line about past sessions counts every one, even if it's closed, marked separate or free.

Refusals:
- Names match exactly. Two services, categories or listed providers that differ only in case or in
  spaces at their ends are refused, as are an unknown field and a priority that's mentioned nowhere
  else.
- The same invoice entered twice for one service and day is refused, and so is a session that matches
  an invoice, whatever their amounts. In both, numbers and providers are the same if they differ only
  in case or in spaces at their ends. If several sessions match, the refusal names the first one's day
  and the first invoice for it. For a standing booking, it says to add the day to `except`, and never
  to remove or mark the entry.
- A closed claim of 0.00 is no claim. So it isn't refused, even on a category that may not pay for
  that service on that day. But a claim on a category that's in neither plan is refused, even for
  0.00.
- A provider's holidays are checked even if no session is with it.
- A standing booking's `until` needn't be a day that it falls on, and a day may be in `except` twice.
  One whose days are all off adds nothing to the report. It still can't be marked separate, its
  provider has to be listed, and its service has to be spelled one way and may be a priority.
- These are refused after every other mistake, in this order: an invoice outside the plan year, a
  session outside it, a `revision_starts` outside it, a `claims_closed_through` that isn't before
  today, a closed claim on a category that may not pay for that service on that day, and closed claims
  over a category's limit. The refusal names the first such invoice or session as entered, or the
  first such category in the order that they pay. For a standing booking, it names the first day
  outside the year that isn't off.
