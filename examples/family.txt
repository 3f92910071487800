Support budget reassessed on Wed 2027-01-06

Unfunded if every session went ahead: 961.92 (under the original plan: 0.00)
You pay if you follow this advice: 381.92 (within your private budget of 400.00)

Cancel
Last free day   Session         Provider        Service        Price  Fee today  Why
Sat 2027-01-16  Sat 2027-01-30  Harbor Respite  respite       420.00       0.00  not enough left
Mon 2027-02-01  Mon 2027-02-08  Hands On OT     occupational  160.00       0.00  not enough left

Pay privately
Last free day            Session         Provider       Service   Price  You pay  Funding
Tue 2027-01-05 (passed)  Fri 2027-01-08  Little Notes   music     90.00    90.00  no category allows it
Mon 2027-02-01           Wed 2027-02-03  Bright Speech  speech   193.99   111.92  Therapy 82.07; not enough left

Keep
Last free day            Session         Provider       Service                      Price  You pay  Funding
Mon 2027-01-04 (passed)  Mon 2027-01-11  Hands On OT    occupational                160.00     0.00  Core 160.00
Mon 2027-01-11           Wed 2027-01-13  Bright Speech  device support (essential)  240.00     0.00  Therapy 240.00
Mon 2027-01-18           Wed 2027-01-20  Bright Speech  speech                      193.99     0.00  Therapy 193.99
Fri 2027-01-22           Wed 2027-01-27  Bright Speech  device support              240.00     0.00  Therapy 240.00
Mon 2027-02-08           Wed 2027-02-10  Bright Speech  device support              240.00     0.00  Therapy 240.00

Change these claims
Invoice  Date        Provider        Service       Amount  To do
LN-7     2026-10-17  Little Notes    music         180.00  repay to Core
OT-31    2026-09-03  Hands On OT     occupational  720.00  move from Therapy to Core
HR-55    2026-11-21  Harbor Respite  respite       420.00  claim from Core

Paid invoices
Invoice  Date        Provider        Service         Amount  You pay  Funding
BS-104   2026-08-12  Bright Speech   speech        1,163.94     0.00  Therapy 1,163.94
OT-31    2026-09-03  Hands On OT     occupational    960.00     0.00  Therapy 240.00; Core 720.00
LN-7     2026-10-17  Little Notes    music           180.00   180.00  no category allows it
HR-55    2026-11-21  Harbor Respite  respite         420.00     0.00  Core 420.00

Categories
Category  Original   Revised      Used  Left
Therapy   4,000.00  2,400.00  2,400.00  0.00
Core      1,500.00  1,300.00  1,300.00  0.00
