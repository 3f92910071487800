# Notes

## Open questions about the spec
- **Should a session that's entered twice be refused too?** Sessions are only compared with invoices,
  so two bookings with the same provider, service and day both count, and may get another canceled.
- **Should an invoice's provider have to be among the providers?** It needn't be. So an invoice from
  "Brite" doesn't match a session with "Bright", which then counts twice with no warning.

## Rules that must always hold
1. No category pays more than its revised limit.
2. No category pays for a service that it doesn't allow.
3. A session that we marked essential is never proposed for cancellation.
4. Each invoice's funded and family-paid parts add up to it exactly.
5. If we cancel by the date that we're given, we aren't charged a fee.
6. We're never left to pay, or told to cancel, while the plan could have paid by moving spending.
7. We're never told to go over our private budget for a session that's cheaper to cancel, counting
   what its funding would save on the other sessions that go ahead.
8. A session that matches an invoice is never counted unless we marked it separate.
9. Once we've made the repayments and moves, no new claim, made in the order listed, takes a category
   over its revised limit.

## Other rules
- The revised limits cover the whole plan year. So invoices that were paid before the revision count
  against them, and against the revised lists of services.
- The family pays late fees. A plan never does.
- The private budget decides between paying privately and canceling.
- A session past its free day is funded ahead of priorities, and rule 7 outranks both.
- There's no search for the cheapest mix of sessions. Say that the plan can pay for one of two
  sessions of 100, whose late fees are 10 and 90. If the first is ahead by priority or date, it's
  kept and the family pays 90, even over its budget.
- The original plan funds nothing. It's there to compare with, and for the categories that invoices
  were claimed from. Those claims aren't checked against its limits.
- The day of canceling counts toward the notice, and the session's day doesn't. So two business
  days' notice for a Wednesday ends on Monday. Business days are Monday to Friday.
- A provider that lists any holiday and doesn't count `business_days` is refused, even if no session
  is with it.
- A late fee is rounded to the nearest cent, with a half going up.
- A session dated before today is taken to have been held, and is owed in full.
- An invoice or a session may be split among categories. Where several could pay, the one that's
  listed first in the revised plan does.
- A claim that was moved to make room is put back if unclaimed money can move instead. Where only
  some can be put back, the oldest are.
- What the family paid without claiming is claimed back before any session is funded.
- Services that aren't among the priorities share the last place. Ties go by the order of entry.
- Names match exactly. Two services, categories or listed providers that differ only in case or in
  spaces at their ends are refused, as are an unknown field and a priority that's mentioned nowhere
  else.
- A service that neither plan names is unfunded, and the report says to check its spelling. Each is
  given once, in order of first mention, invoices before sessions.
- The same invoice entered twice for one service and day is refused, even if its number or its
  provider differs in case or in spaces at the ends.
- A session matches an invoice if their provider, service and day are the same, whatever their
  amounts. Providers are compared as for repeated invoices. If several match, the refusal names the
  first session's day and the first invoice for it.
- Nothing is remembered between runs. Once a session is canceled and taken out of the file, the
  family lowers its private budget by any fee that it paid.
