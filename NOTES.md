# Notes

## Open questions
None.

## Rules that must always hold
Who may do what:
- A **visitor** sees only the sign-in form. People get in by invitation.
- A **driver** sees only the vans in service that they're assigned to, with their readings, jobs, booking, proposed visit and service log. They never see what a visit cost, the managers' note on it, or anything of another van's booking.
- A driver enters readings only for their own vans, and removes only readings that they entered.
- A **manager** sees every van, and can enter or remove its readings. Only managers change vans, drivers, jobs, bookings, visits and settings. They invite and disable drivers.
- An **admin** is a manager who also gives out roles.

Readings:
- No reading is below an earlier day's reading of the same van. So one that's entered late can't be above a later day's.
- No reading is entered for a day that hasn't come, or in someone else's name.
- Every van has at least one reading.

Visits:
- A job falls due after its miles or its months, whichever comes first.
- No job falls due before the day that it was last done.
- Once a reading is past a job's miles, readings for later days never change its due date.
- No job counts from miles that the readings show its van hadn't done by then.
- A booking never hides a job: each job with a due date is either covered, or its van has a visit proposed by that date.
- An overdue job is booked for today or proposed for today, and no visit is proposed for a day that has passed.
- The proposal is made from just the jobs that aren't covered. It starts on their earliest due date, or today if that has passed, and has those that fall due by then or soon after. Only a shut day moves it from there.
- A recorded visit's mileage is a reading too, and obeys the same rules. It's removed only by deleting the visit, and so are the visit's cost and note.
- A visit logs only jobs that the manager ticked or booked. So Record a visit starts with no job ticked, even an overdue one.
- A job isn't logged twice at the same day and mileage.
- A recorded visit can't be edited. It's deleted and recorded again.

Shut days:
- At least one day of the week is always open.
- A proposal that falls on an open day stays there. One that falls on a shut day moves to the last open day before it, and never to a later one, since its first job would be late. With weekends shut, a job that's due on Sunday is proposed for Friday.
- If the garage is shut from today until a proposal's day, the proposal stays on that day. So on a shut Saturday, an overdue job is proposed for today, and one that's due on Sunday for Sunday.
- Changing the shut days never changes a due date, which jobs are proposed, or a booking and what it covers and offers.

Bookings:
- A van has one booking at most, with only its own jobs, or none. A retired van has no booking, so a booked one can't be retired.
- A booking **covers** one of its jobs if its day is today, or is a later day that isn't past the job's due date. A job with no due date is never late.
- A booking is made for, or moved to, a day from today to 365 days ahead.
- No booking is made or moved onto a full day, even when two managers act at once.
- A booking's day changes, or it ends, only when a manager moves it, cancels it or records it.

Vans:
- A van is retired, and never deleted. It then keeps its log, gets no proposals, and takes no changes until it's put back in service. The one exception is that someone whose invitation is withdrawn comes off it, since they no longer have an account.

## Other rules
- Recent mileage is the miles between the newest reading and the last one that's 28 to 56 days older. If there's none, it's from the oldest that's 7 to 27 days older, and failing that from the last one before the gap. Until the readings span 7 days, the manager's guess at the van's weekly miles stands in, even if they already show far more.
- When recent mileage would be measured from a reading over 56 days older than the newest, the guess stands in if it's faster, and the van's screen says why. So a van that's parked and read less often than that is taken to be moving, unless its guess is 0.
- "Soon after" a visit means within the look-ahead, which is 21 days at first. A manager can set 0 to 90, for the whole fleet.
- A job whose months run out before its miles gives up the miles that the van is expected to cover between the visit and that date.
- A reading may be below one from the same day, since two drivers may report out of order. The day's highest counts, so one that's too high has to be removed.
- "Today" is the fleet's, in a time zone that a manager chooses. It's UTC until then. Changing it doesn't change saved dates, so a reading can then be dated tomorrow, and a higher one is refused until midnight.
- A van may have any number of readings. They're removed one at a time.
- Two people may have the same name, and anyone can change their own. The list of drivers to choose from shows only names.
- A van that's put back in service keeps its drivers, who see it again at once.
- Timing may tell a driver that something was saved.
- An estimate runs on from the newest reading, so a job can become overdue while nobody reports. Part of a day is rounded toward the earlier date.
- If a job was last done on a later day than the newest reading's, its estimate runs on from that day, from the newest reading's miles. So do the miles that it would give up, and the share of it that's used. The van's own estimate, in its chart and a proposal's "at about", still runs from the reading, and so can be past such a job's miles.
- Once a reading is past a job's miles, it fell due between the first day that was read past them and the last earlier day that has a reading, assuming even driving. Each day's highest counts. The job's last service stands in for that earlier reading if it's newer, as it is if it's higher on the same day, or if there's none. If the van was read past those miles by the day that the job was last done, it fell due that day.
- A month after January 31 is the last day of February.
- A job that goes only by miles has no due date while its van's pace is 0, unless it has reached those miles.
- A van is flagged once its newest reading is over 7 days old.
- The page asks before it saves a reading or a visit that means over 1,000 miles a day, from the reading before it or to the one after.
- Once something has been entered in a dialog's form, Escape or a click outside asks before discarding it. Cancel doesn't ask.
- When a job was last done has to fit the van's readings, and can't be above the newest one. That's checked when it's entered or changed, so it never blocks a reading or its removal. If the readings later show that its mileage is too high, the job counts from the next reading after that day, or from the newest if there's none. The van's screen flags it until it's corrected, since the true mileage may be lower still.
- A visit may have any of the van's jobs, proposed or not, or only other work. Each job counts from its latest visit, or from when the manager said it was last done if that's later. Deleting a visit puts its jobs back.
- A visit is refused if the van's jobs have changed since the manager saw them, as when someone else has just recorded it. So is one whose day, mileage and work are already in the log.
- Less than a day's driving counts as no miles given up. A visit from before a job was last done, by its day or its mileage, gets no figure for it.
- A manager chooses the days of the week when the garage is shut, for the whole fleet. None is at first, and choosing all seven is refused. Bookings, readings and recorded visits may still be on any day.
- A moved proposal's new day counts everywhere: in the miles given up and days early, the fleet's order and totals, and the booking's form. Only the look-ahead counts from the old day, which the van's screen names.
- Wherever a proposal stays on a shut day, a driver's first screen, the fleet's and the van's say that the garage is shut then. A booking gets no such warning.
- A proposed visit is said to save one trip for each job after its first.
- A booking's form starts from the proposal. Its message for drivers is optional, and has up to 200 characters.
- Changing, canceling or recording a booking is refused if it has changed since the manager saw it, even if it has been changed back.
- Each booked job shows the miles that it would give up, counted as for a proposal, or how many days late it would be, by the latest estimate. A late booking is allowed, and flagged with the most days that any of its jobs is late, even if it's for today. A job that's booked too late to be covered is also proposed, and says so there.
- A job outside a booking is offered for adding if it falls due from the booked day to the end of the look-ahead after it.
- A day is full once it has as many bookings as the fleet's setting allows: 1 to 99, and 1 at first. The refusal names the vans. Lowering the limit keeps existing bookings, and one that stays on its day can still be changed. Proposals ignore the limit.
- A visit that's recorded as the booked one starts with the booked jobs and day, or today if that's sooner. Saving it ends the booking, whichever jobs were done, and deleting it doesn't bring the booking back. Any other visit leaves the booking alone.
- A booking whose day has passed covers and offers nothing, and is flagged until it's recorded, moved or canceled. Its jobs and message can be changed without moving it, since a day is only checked when it's chosen. It lists its jobs without what they'd give up, since the estimate doesn't run backward from a newer reading.
- Deleting a job takes it out of the booking, which stays.
- The fleet is ordered by each van's earlier day, booked or proposed, so a booking whose day has passed comes first.
- The fleet's totals count bookings, unless their day has passed. A van is "due within 30 days" if it's booked or proposed by then, and a booking saves a trip for each job that it covers after the first.
- The log keeps a job's name and the miles that it gave up as they were when the visit was recorded, even if the job is later changed or deleted.
- No two vans have the same name, even if one is retired, and nor do two jobs of one van.
- Changing the currency relabels costs, and doesn't convert them.
