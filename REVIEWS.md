# Reviews

## January 8, 2027, at 9e4ccd4 (after shut days)
One small bug was found. No data was lost, and nobody saw or changed what isn't theirs.

The cases below start on Monday, March 1, 2027. Blue is the van in the ticket on shut days: it read 47,200 on February 1 and 50,000 on March 1, and Oil is due every 5,000 miles.

### What was tried
- **The built server:** a stranger's calls, another site's, numbers and dates out of range, and repeated or misspelled shut days. Twenty callers recorded one visit at once, and twenty booked one van. It was killed while saving readings, and kept all that it had confirmed. With its journal cut short, it refused to start. A van with 20,000 readings and 100 jobs was planned in 29 ms.
- **Accounts:** inviting and withdrawing people of a higher rank or who have already joined, and disabling or demoting someone whose page is open.
- **The page:** odd numbers, costs, names and time zones, five browser languages, double clicks, lost replies while choosing drivers, two managers in the settings, a job that's recorded or deleted under its open form, printing a moved proposal, the longest names on a phone, and nine runs of some 150 random steps.

### Bugs
**1. A job that was done today can be shown as overdue, since before it was done.**
- **Input:** Blue is off the road after March 1, so nobody enters a reading. On April 30 its oil is changed. The manager opens Edit job, and sets Oil to last done on April 30, at 50,000 miles. That's accepted.
- **Right answer:** Oil falls due after April 30, and isn't overdue. NOTES.md says that a job falls due after its miles or its months, and the app has just been told that none of the 5,000 had been driven by April 30. At 100 miles a day, that's June 19.
- **What it did:** Oil's row reads "Apr 30, 2027, At 50,000 mi" and "Due 10 days ago, About Apr 20, at 55,000 mi". The proposed visit lists it as "10 days overdue, 100% used". Adding a new job does the same: one that's due every 3,000 miles and was done that day is "Due 30 days ago".
- NOTES.md does let a job become overdue while nobody reports, but here its due date is before the day that it was done.

### For the owner to decide
Each of these follows NOTES.md, but could hurt someone. All were seen.
1. **A new van's job can be proposed far too late.** A van is guessed at 700 miles a week, and its oil is changed on March 1 at 50,000, to last 3,000 miles. On March 6 it reads 52,500, so it has about one day left. The proposal is March 11, since the guess stands for a week whatever the readings show.
2. **A driver can be sent to a shut garage with no warning.** With weekends shut, on Saturday, March 13, the first screen of Blue's driver says "Garage today: Oil, Tires". Only the van's own screen says that it's shut. This goes with the two open questions in NOTES.md, whose cases behave as described there.
3. **A slip in a van's first reading looks like a dead end the next day.** Add a van at 500,000 in place of 50,000. The next day, 50,100 is refused, and the message says that the wrong reading "has to be removed first". That reading has no Remove button, since it's the only one. The way out is to enter the right miles for the earlier day, but the page doesn't say so.
4. **A job whose mileage was entered too high is put off, and only its own row says so.** Oil is entered as done on March 1 at 55,000, copied from a wrong reading that's then removed. The van was at 50,000. Once it reads 51,000 on March 11, Oil counts from there, and its date slips from April 20 to April 30. The fleet's screen has no flag.
5. **Choosing a time zone can block readings until midnight.** Add a van at 6 p.m. in Los Angeles while the fleet is still on UTC, and then choose that zone. A higher reading that evening is refused as above one from tomorrow.
6. **A driver can take another's name.** Bo renames himself to Ann's name, and is then offered under it as a van's driver, with nothing to tell the two apart.

## January 8, 2027, at 636ab10 (a second look)
One more small bug was found. No data was lost, and nobody saw or changed what isn't theirs. The program hasn't changed since the review above, so its findings stand.

The cases start as above. Blue's Oil was last done on January 20 at 46,000, so it's due at 51,000.

### What was tried
- **Upgrades:** data from before bookings was opened by this release, directly and by way of the one before shut days, after killing each old server. Readings, jobs, the log, the booking, sessions and an unused invitation all lasted. Going back with days shut was refused, and left the data whole.
- **Mail and accounts:** a relay that refuses an address, and one that's down until after a restart. Also odd addresses, a link whose account has since been disabled, ADMIN_EMAIL set to a driver's or a disabled admin's, and two admins demoting each other at once, 30 times.
- **The built server's page, in Chromium:** dates typed by key, Escape pressed five times, eight tabs at once, Back from one van's open form to another van, Back after signing out, a job's row moving under its open form, and removing the only reading on a table's last page.
- **Scenes:** a reload with a form half filled, a reading sent offline before midnight, a driver signing in on a manager's ended session, visits recorded out of order, and vans that stand for months.
- **Not tried:** backups, since the toolchain here lacks what `stet deploy docker` needs.

### Bugs
**1. An overdue job's due date can contradict the van's own readings, by days or by months, in either direction.** The visit is still rightly proposed for today. But the date and the days overdue, which tell a manager how bad it is, are wrong. README.md lists that figure as only tested.

| Blue's readings after March 1 | Right answer, and why | What Oil showed on the last of those days |
|-|-|-|
| 51,100 on March 12, and the same every week until June 11 | At least 91 days overdue, since it was past 51,000 by March 12 | "28 days overdue", as if due on May 14 |
| 51,100 on March 12 and April 11, and 51,105 on April 12 | 31 to 42 days overdue, since it passed 51,000 between March 1 and 12 | "82 days overdue", and "About Jan 20, at 51,000 mi". That's the day when it was done, at 46,000. The day before, it showed 30 days |
| 50,900 on March 10, and 51,600 on March 11 | One day overdue at most, since it was 100 miles short on March 10 | "6 days overdue", and "About Mar 5, at 51,000 mi". The day before, it showed "Due tomorrow" |

### For the owner to decide
NOTES.md allows each of these, but they could hurt someone. All were seen.
1. **Copying an old visit into a new van's log can put its jobs off by months.** Add a van at 50,000, guessed at 700 miles a week, with Oil as above. It's proposed for March 11. Record a clutch repair from March 1, 2022, at 30,000. The guess is dropped for the five-year average of 77 miles a week, and the proposal becomes May 31. Nothing asks first, and it lasts until the new readings span a week.
2. **A van that's put back in service is treated as barely moving for its first week.** Retire Blue on March 1, put it back on June 1, and enter 50,000. On June 7 it reads 50,900, so Oil has under a day left. It's shown as "Due in 10 days", at 64 miles a week. Until that June 1 reading, Oil is instead "82 days overdue", from 9,200 miles that the van is supposed to have done while retired.
3. **Recording a repair also records the proposed jobs, unless they're unticked, however far off they are.** With Oil and Tires booked, open Record a visit, enter 50,020 and "Puncture", and save. Inspection, which is due on May 10, was already ticked. It's logged as done, and isn't due again until March 1, 2028.
4. **A van whose only driver has been disabled still seems to have one.** The fleet's screen names them as before, though they can't sign in or report.
5. **An invitation that the mail relay refuses looks as if it was sent.** People lists the person as "invited", and only the server's log says that it gave up.
6. **Correcting an older visit loses its miles given up.** Oil is done on February 19 at 49,000, giving up 2,000 miles, and again on March 1. The only way to correct the first visit's cost is to delete it and record it again, and it then has no figure.
