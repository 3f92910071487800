# Reviews

## 2027-01-07, at 2eb8112
**No bug was found.**

### What was tried
- 20,000 random files went through the built command, with up to six categories, split claims, both
  dates, standing bookings and mixed notice terms. A separate model agreed with every refusal (2,491),
  decision, last free day, session's cost and total, and with the revised plan's shortfall. The
  printed changes led to the printed funding, and no claim moved that could have stayed.
- Each of those families then followed its advice, and asked again up to 40 days later. None was told
  to cancel more, and the year cost the same.
- Odd files: cut short, doubled, with a repeated field, a byte-order mark, UTF-16, the largest amounts,
  the years 0 and 9999, 16 odd forms of `repeats`, and control characters in names. Also a link, a
  pipe, a full disk and several time zones. Each was read rightly or refused with a clear message.
- Speed: 10,070 sessions took 4 s, and 400 late ones over budget at most 1.6 s. 20,000 files that mix
  cents with millions took at most 0.02 s each.
- README.md's example of the library, from another project.

### For the owner to decide
These follow README.md and NOTES.md, but could hurt a family. Unless it says otherwise, today is
2027-01-06, the year is 2026-07-01 to 2027-06-30, Therapy has 300 for speech, Bright asks for 2 days'
notice, each session or invoice is speech for 100, and the private budget is 0.

1. **The refusal for a paid day of a standing booking suggests two wrong steps.** A weekly booking runs
   from 01-05 to 01-19, and 01-05 is invoiced. The message says to "remove the session, or mark it
   separate". Removing the entry loses the two days to come. Marking it counts 01-05 twice, and the
   family is told to cancel 01-19, which the plan could pay. Only README.md gives the right step,
   which is `except`. Should the message?
2. **Other slips count a session twice, with no warning.** With an invoice from "Brite" in the case
   above, 01-19 is canceled too. So is 01-26, if a booking from 01-12 to 01-26 is entered and the old
   single entry for 01-12 is left in. And say that the limit is 600, a booking runs from 12-08 to
   01-12, and December's four sessions are on one invoice of 400, dated 12-31. The family is told to
   pay 300 and cancel 01-12, though the plan covers it all. Should the report point out sessions that
   are alike, or that are past and have no invoice?
3. **A renamed category gives the family both limits.** Therapy becomes "Therapies" from 01-01, and 300
   was claimed in December. Three more sessions are all kept, so 600 is spent. Only the Categories
   table hints at it. Should the report warn when a dropped and a new category have the same services?
4. **A slip in the revised plan's services gets no warning.** With "speach" there alone, the family is
   told to repay its speech claim and cancel its session.
5. **Days outside the plan year use up this year's private budget,** and standing bookings can easily
   run past its end. With a limit of 0, a budget of 100 and speech as the priority, speech on
   2027-07-06 is paid privately and music on 01-12 is canceled. And for an invoice of 2026-06-20 that
   was claimed from last year's Therapy, the family is told to "repay to Therapy".
6. **The advice can go over the budget when another choice would meet it.** The limit is 100, the budget
   is 20, and two sessions are past their free days, with fees of 10% and then 90%. The family is told
   to cancel the second and pay 90. Canceling the first would cost 10.
7. **Any late fee outranks the priorities.** With a limit of 100, speech is kept to avoid a fee of 1.00,
   and device support, the family's first priority, is canceled, unless it's marked essential.
8. **Asking again later can bring paperwork that saves nothing.** 16 of the 17,509 families that had
   made all their changes were later told to move a claim. Deadlines had passed and changed the order
   of funding, so the move only changed which session they paid for.

## 2027-01-07, at d9c71fb
**Two small bugs were found,** both in which category pays. Both are rare, and neither changes a
decision, a deadline or what the family pays.

In every case below, today is 2027-01-06, the year is 2026-07-01 to 2027-06-30, and the provider is
Bright, with 2 days' notice. Categories, invoices and sessions are entered in the order shown.

### Bugs
**1. The family is told to move a claim that could have stayed.** The revised plan is:

| Category | Limit | Services |
|-|-|-|
| Core | 100 | speech, music |
| Therapy | 200 | speech, ot, music |
| Daily | 200 | speech, ot |
| Arts | 200 | music |

The original plan is the same, but Therapy has 300, and at the end there's Old, with 100 for speech.
There are no sessions.

| Invoice | Service | Date | Amount | Claimed in full from |
|-|-|-|-|-|
| M-2 | music | 2026-12-01 | 100 | Core |
| S-2 | speech | 2026-10-01 | 200 | Therapy |
| M-1 | music | 2026-09-01 | 100 | Therapy |
| S-1 | speech | 2026-08-01 | 100 | Old |
| O-1 | ot | 2026-11-01 | 200 | (unclaimed) |

- **Right:** S-2 stays in Therapy. M-1 and M-2 move to Arts, S-1 moves to Core, and O-1 is claimed from
  Daily. That funds everything, and moves no claim that the program leaves alone. README.md says "No
  claim is moved or repaid if a cent more of it could have stayed, with nothing funded less and no
  other claim moved", and NOTES.md says that such a claim "is put back if unclaimed money can move
  instead". The program gives this very answer if the invoices are entered by date.
- **Got:** six changes in place of four, among them `S-2 100.00 move from Therapy to Core`. S-1 moves
  to Daily, and O-1 is claimed half from Therapy and half from Daily.

**2. A later category pays while the one that's listed first is unused.** Both plans are:

| Category | Limit | Services |
|-|-|-|
| Arts | 100 | music |
| Therapy | 100 | speech, ot |
| Core | 200 | speech, respite, music |
| Daily | 100 | ot |
| Breaks | 100 | respite |
| Social | 100 | music |

Invoice S-1 (speech, 2026-08-01) was claimed in full from Therapy, and M-1 (music, 2026-09-01) from
Core. The sessions are respite on 2027-01-12, ot on 01-13 and 01-14, and music on 01-15. Each invoice
and session is for 100.

- **Right:** Arts pays for the music session. NOTES.md says "Where several could pay, the one that's
  listed first in the revised plan does. Dropped categories come after those".
- **Got:** its funding is `Social 100.00`, and Arts has 0.00 used and 100.00 left. It's the same if the
  revised plan drops Social and `revision_starts` is 2027-02-01, so a dropped category pays ahead of a
  revised one. It can happen to an invoice too, and then a move names the wrong category.

### What was tried
- 400,000 random files with up to 12 categories went through the built command, and a separate maximum
  flow checked where each printed share went. Six had bug 1, and four had bug 2. Neither showed in
  600,000 more with four or five categories and every invoice and session for 100.
- Each of the 400,000 families then made its changes and asked again that day. None was given another
  change, other cancellations or another total.
- About 50 odd ways to write an amount, a date, a flag or notice terms, such as `"1,163.94"`, `1e-3`, a
  time of day and `null`, and a misspelled time zone. Each was read rightly or refused.
- Speed with many categories, standing bookings and notice of up to 200 days: 20 categories with 1,000
  invoices and sessions took at most 0.6 s, and 100 with 2,000 took 3 s.

### For the owner to decide
These are besides the eight above. Unless it says otherwise, Therapy has 300 for speech, each session
or invoice is speech for 100, and the private budget is 0.

1. **The same invoice can be claimed twice.** B-1 is entered as claimed with "St Mary's", and again as
   unclaimed with "St Mary’s", whose apostrophe is curly. The family is told to claim the second, for
   the same number, day and service. Two spaces inside a name get past the check too. Should the report
   point out invoices that differ only in their provider?
2. **A canceled day that's left in the file gets another canceled.** A weekly booking runs from 12-29
   to 01-19, and the family canceled 12-29 but didn't add it to `except`. That day is listed under Keep,
   and the family is told to cancel 01-19, which the plan could pay. Should past sessions be listed
   apart, as taken to have been held?
3. **A prepaid invoice is claimed before its service is given.** An unclaimed invoice of 300 is dated
   2027-06-01. The family is told to claim it now, which a funder may refuse, and to cancel a session
   on 01-12. Should such a claim be marked as one to make later?
4. **A first report can ask for a move that saves nothing,** as in 8 above. Therapy has 200 for speech
   and ot, Core has 200 for ot, and the budget is 200. An ot invoice of 200 was claimed from Therapy.
   Speech on 01-12 and ot on 01-13 cost 200 each. The family is told to move the claim to Core and pay
   for ot. With no move, it would pay the same for speech, and both would still go ahead. Of 22,343
   random families that were told to move claims which all fitted, 5,878 could have had the same
   sessions for the same total with no move. README.md says that a claim stays "unless moving it lets
   more be funded". Does that mean more in all, or more of what's ahead in the order, as it does now?
5. **A closed claim of 0.00 is refused if its category is in neither plan,** though NOTES.md says that
   it's no claim. The message is clear, and an unknown name may be worth refusing. Is that meant?
