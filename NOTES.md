# Notes

## Open questions
None.

## Rules that must always hold
Who may do what:
- A **visitor** sees only the sign-in form. People get in by invitation.
- A **driver** sees only the vans in service that they're assigned to, with their readings, jobs, booking, proposal and service log. They never see what a visit cost, the managers' note on it, or anything of another van's booking. They enter readings only for their own vans, and remove only those that they entered.
- A **manager** sees every van, and can enter or remove its readings. Only managers change vans, drivers, jobs, bookings, visits and settings. They invite and disable drivers.
- An **admin** is a manager who also gives out roles.

Vans and readings:
- A van is retired, and never deleted. It then keeps its log, gets no proposals, and takes no changes until it's put back in service. The one exception is that someone whose invitation is withdrawn comes off it, since they no longer have an account.
- Every van has at least one reading.
- No reading is below an earlier day's reading of the same van, so one that's entered late can't be above a later day's. None is entered for a day that hasn't come, or in someone else's name.

Due dates:
- A job falls due after its miles or its months, whichever comes first, and never before the day that it was last done.
- A job was **last done** at its latest visit, or when the manager said it was if that's later. It never counts from miles that the readings show its van hadn't done by then. If the manager's are too high, it counts from the next reading after that day, or from the newest if there's none.
- Once a reading is past a job's miles, readings for later days never change its due date.

Proposals:
- A booking **covers** one of its jobs if its day is today, or is a later day that isn't past the job's due date. A job with no due date is never late. Each job with a due date is either covered, or its van has a visit proposed by that date. So an overdue job is booked for today or proposed for today.
- A proposal starts on the earliest due date of the jobs that aren't covered, or today if that has passed. It has just those of them that fall due by the end of the look-ahead from that day. It's never for a day that has passed.
- Only a **shut day** moves a proposal, and only back to the last open day, since its first job would be late for a later one. If the garage is shut from today until then, the proposal stays. Shut days change no due date, proposed job, booking or offer, and at least one day of the week is always open.

Bookings:
- A van has one booking at most, with only its own jobs, or none. A retired van has no booking, so a booked one can't be retired.
- A booking is made for, or moved to, a day from today to 365 days ahead that isn't full, even when two managers act at once.
- A booking's day changes, or it ends, only when a manager moves it, cancels it or records it.

Recorded visits:
- A visit's mileage is a reading too, and obeys the same rules. It's removed only by deleting the visit, and so are the visit's cost and note.
- A visit logs only jobs that the manager ticked or booked. So Record a visit starts with no job ticked, even an overdue one.
- A job isn't logged twice at the same day and mileage.
- A visit can't be edited. It's deleted and recorded again.

## Other rules
Readings and pace:
- A van's pace is measured from its newest reading back to the last one that's 28 to 56 days older. If there's none, it's from the oldest that's 7 to 27 days older, and failing that from the last one before the gap.
- README.md says when the manager's guess stands in, and so does the van's screen. In the first week it does even if the readings already show far more. A van that's parked and read less often than every 56 days is taken to be moving, unless its guess is 0.
- A reading may be below one from the same day, since two drivers may report out of order. The day's highest counts, so one that's too high has to be removed.
- A van is flagged once its newest reading is over 7 days old.
- The page asks before it saves a reading or a visit that means over 1,000 miles a day, from the reading before it or to the one after.

Due dates and miles given up:
- What a manager says of when a job was last done has to fit the van's readings, and can't be above the newest one. That's only checked when it's entered or changed, so it never blocks a reading or its removal. A mileage that later proves too high is flagged on the van's screen until it's corrected. Edit job leaves it out while the job counts from a visit, and deleting that visit puts it back.
- An estimate runs on from the newest reading, so a job can become overdue while nobody reports. If the job was last done on a later day, its due date, miles given up and share used run on from that day, from the reading's miles. The van's chart and a proposal's "at about" can then be past that job's miles.
- Once a reading is past a job's miles, it fell due between the first day that was read past them and the last earlier day that has a reading, assuming even driving. The job's last service stands in for that earlier reading if it's newer, as it is if it's higher on the same day, or if there's none. If the van was read past those miles by the day that the job was last done, it fell due that day.
- A job that goes only by miles has no due date while its van's pace is 0, unless it has reached those miles.
- Part of a day is rounded toward the earlier date, and a month after January 31 is the last day of February.
- A job whose months run out before its miles gives up the miles that the van is expected to cover between the visit and that date. Less than a day's driving counts as none. A visit from before a job was last done, by its day or its mileage, gets no figure for it.

Settings, which a manager chooses for the whole fleet:
- The look-ahead can be 0 to 90 days.
- No day of the week is shut at first, and shut days apply only to proposals. A moved proposal's new day counts everywhere but in its look-ahead, and the van's screen names the day that it left. Each screen that shows a proposal warns if it stays on a shut day.
- A day is full once it has as many bookings as the fleet allows: 1 to 99, and 1 at first. The refusal names the vans. Lowering the limit keeps existing bookings, and a full day can be proposed.
- "Today" is the fleet's, and its time zone is UTC at first. Changing that doesn't change saved dates, so a reading can then be dated tomorrow, and a higher one is refused until midnight.
- Changing the currency relabels costs, and doesn't convert them.

Bookings:
- A booking's form starts from the proposal. Its message for drivers is optional, and has up to 200 characters.
- Each booked job shows the miles that it would give up, counted as for a proposal, or how many days late it would be. A late booking is allowed, and flagged with the most days that any of its jobs is late, even if it's for today. A proposed job that's also booked says so.
- A booking whose day has passed shows no miles given up, and is flagged until it's recorded, moved or canceled.
- A day is only checked when it's chosen, so a booking's jobs and message can be changed on a day that's full or has passed.
- Changing, canceling or recording a booking is refused if it has changed since the manager saw it, even if it has been changed back.
- Deleting a job takes it out of the booking, which stays.

Recorded visits:
- A visit may have any of the van's jobs, proposed or not, or only other work. It's refused if the van's jobs have changed since the manager saw them, or if its day, mileage and work are already in the log.
- A visit that's recorded as the booked one starts with the booked jobs and day, or today if that's sooner. Only such a visit ends the booking, which it does whichever jobs were done. Deleting it doesn't bring the booking back.
- The log keeps a job's name and the miles that it gave up as they were when the visit was recorded, even if the job is later changed or deleted.

The fleet:
- The fleet is ordered by each van's earlier day, booked or proposed, so a booking whose day has passed comes first.
- A van is "due within 30 days" if it's booked or proposed by then. Such a visit saves a trip for each job after the first that it proposes or covers. The totals leave out a booking whose day has passed.
- No two vans have the same name, even if one is retired, and nor do two jobs of one van. Two people may, and anyone can change their own. The list of drivers to choose from shows only names.
- A van that's put back in service keeps its drivers, who see it again at once.
- Once something has been entered in a dialog's form, Escape or a click outside asks before discarding it. Cancel doesn't ask.
