# Reviews

## 2027-01-07, at 2eb8112
**No bug was found.**

### What was tried
- 20,000 random files went through the built command, with up to six categories, split claims, both
  dates, standing bookings and mixed notice terms. A separate model agreed with every refusal (2,491),
  decision, last free day, session's cost and total, and with the revised plan's shortfall. The
  printed changes led to the printed funding, and no claim moved that could have stayed.
- Each of those families then followed its advice, and asked again up to 40 days later. None was told
  to cancel more, and the year cost the same.
- Odd files: cut short, doubled, with a repeated field, a byte-order mark, UTF-16, the largest amounts,
  the years 0 and 9999, 16 odd forms of `repeats`, and control characters in names. Also a link, a
  pipe, a full disk and several time zones. Each was read rightly or refused with a clear message.
- Speed: 10,070 sessions took 4 s, and 400 late ones over budget at most 1.6 s. 20,000 files that mix
  cents with millions took at most 0.02 s each.
- README.md's example of the library, from another project.

### For the owner to decide
These follow README.md and NOTES.md, but could hurt a family. Unless it says otherwise, today is
2027-01-06, the year is 2026-07-01 to 2027-06-30, Therapy has 300 for speech, Bright asks for 2 days'
notice, each session or invoice is speech for 100, and the private budget is 0.

1. **The refusal for a paid day of a standing booking suggests two wrong steps.** A weekly booking runs
   from 01-05 to 01-19, and 01-05 is invoiced. The message says to "remove the session, or mark it
   separate". Removing the entry loses the two days to come. Marking it counts 01-05 twice, and the
   family is told to cancel 01-19, which the plan could pay. Only README.md gives the right step,
   which is `except`. Should the message?
2. **Other slips count a session twice, with no warning.** With an invoice from "Brite" in the case
   above, 01-19 is canceled too. So is 01-26, if a booking from 01-12 to 01-26 is entered and the old
   single entry for 01-12 is left in. And say that the limit is 600, a booking runs from 12-08 to
   01-12, and December's four sessions are on one invoice of 400, dated 12-31. The family is told to
   pay 300 and cancel 01-12, though the plan covers it all. Should the report point out sessions that
   are alike, or that are past and have no invoice?
3. **A renamed category gives the family both limits.** Therapy becomes "Therapies" from 01-01, and 300
   was claimed in December. Three more sessions are all kept, so 600 is spent. Only the Categories
   table hints at it. Should the report warn when a dropped and a new category have the same services?
4. **A slip in the revised plan's services gets no warning.** With "speach" there alone, the family is
   told to repay its speech claim and cancel its session.
5. **Days outside the plan year use up this year's private budget,** and standing bookings can easily
   run past its end. With a limit of 0, a budget of 100 and speech as the priority, speech on
   2027-07-06 is paid privately and music on 01-12 is canceled. And for an invoice of 2026-06-20 that
   was claimed from last year's Therapy, the family is told to "repay to Therapy".
6. **The advice can go over the budget when another choice would meet it.** The limit is 100, the budget
   is 20, and two sessions are past their free days, with fees of 10% and then 90%. The family is told
   to cancel the second and pay 90. Canceling the first would cost 10.
7. **Any late fee outranks the priorities.** With a limit of 100, speech is kept to avoid a fee of 1.00,
   and device support, the family's first priority, is canceled, unless it's marked essential.
8. **Asking again later can bring paperwork that saves nothing.** 16 of the 17,509 families that had
   made all their changes were later told to move a claim. Deadlines had passed and changed the order
   of funding, so the move only changed which session they paid for.
