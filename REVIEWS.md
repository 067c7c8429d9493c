# Reviews

## January 8, 2027, at 9e4ccd4 (after shut days)
One small bug was found. No data was lost, and nobody saw or changed what isn't theirs.

The cases below start on Monday, March 1, 2027. Blue is the van in the ticket on shut days: it read 47,200 on February 1 and 50,000 on March 1, and Oil is due every 5,000 miles.

### What was tried
- **The built server:** a stranger's calls, another site's, numbers and dates out of range, and repeated or misspelled shut days. Twenty callers recorded one visit at once, and twenty booked one van. It was killed while saving readings, and kept all that it had confirmed. With its journal cut short, it refused to start. A van with 20,000 readings and 100 jobs was planned in 29 ms.
- **Accounts:** inviting and withdrawing people of a higher rank or who have already joined, and disabling or demoting someone whose page is open.
- **The page:** odd numbers, costs, names and time zones, five browser languages, double clicks, lost replies while choosing drivers, two managers in the settings, a job that's recorded or deleted under its open form, printing a moved proposal, the longest names on a phone, and nine runs of some 150 random steps.

### Bugs
**1. A job that was done today can be shown as overdue, since before it was done.**
- **Input:** Blue is off the road after March 1, so nobody enters a reading. On April 30 its oil is changed. The manager opens Edit job, and sets Oil to last done on April 30, at 50,000 miles. That's accepted.
- **Right answer:** Oil falls due after April 30, and isn't overdue. NOTES.md says that a job falls due after its miles or its months, and the app has just been told that none of the 5,000 had been driven by April 30. At 100 miles a day, that's June 19.
- **What it did:** Oil's row reads "Apr 30, 2027, At 50,000 mi" and "Due 10 days ago, About Apr 20, at 55,000 mi". The proposed visit lists it as "10 days overdue, 100% used". Adding a new job does the same: one that's due every 3,000 miles and was done that day is "Due 30 days ago".
- NOTES.md does let a job become overdue while nobody reports, but here its due date is before the day that it was done.

### For the owner to decide
Each of these follows NOTES.md, but could hurt someone. All were seen.
1. **A new van's job can be proposed far too late.** A van is guessed at 700 miles a week, and its oil is changed on March 1 at 50,000, to last 3,000 miles. On March 6 it reads 52,500, so it has about one day left. The proposal is March 11, since the guess stands for a week whatever the readings show.
2. **A driver can be sent to a shut garage with no warning.** With weekends shut, on Saturday, March 13, the first screen of Blue's driver says "Garage today: Oil, Tires". Only the van's own screen says that it's shut. This goes with the two open questions in NOTES.md, whose cases behave as described there.
3. **A slip in a van's first reading looks like a dead end the next day.** Add a van at 500,000 in place of 50,000. The next day, 50,100 is refused, and the message says that the wrong reading "has to be removed first". That reading has no Remove button, since it's the only one. The way out is to enter the right miles for the earlier day, but the page doesn't say so.
4. **A job whose mileage was entered too high is put off, and only its own row says so.** Oil is entered as done on March 1 at 55,000, copied from a wrong reading that's then removed. The van was at 50,000. Once it reads 51,000 on March 11, Oil counts from there, and its date slips from April 20 to April 30. The fleet's screen has no flag.
5. **Choosing a time zone can block readings until midnight.** Add a van at 6 p.m. in Los Angeles while the fleet is still on UTC, and then choose that zone. A higher reading that evening is refused as above one from tomorrow.
6. **A driver can take another's name.** Bo renames himself to Ann's name, and is then offered under it as a van's driver, with nothing to tell the two apart.
