# One Trip to the Garage

A service log for a few vans. Drivers enter odometer readings, and the app estimates when each recurring job falls due. If it would have to go back over 56 days to measure a van's pace, it uses the manager's weekly guess where that's faster. It proposes one garage visit on the earliest date, adds the jobs that would follow soon after, and shows the manager how many miles each gives up. If the garage is shut on that day of the week, the visit moves back to the last open day. The manager then books a day with the garage, which the van's drivers see, and whatever the booking doesn't cover is still proposed. NOTES.md has the rules.

## Starting it
It's written in Stet, and running or testing it here needs Node 22.15 or later.

    ADMIN_EMAIL=you@example.com ADMIN_PASSWORD=a-long-password stet run --watch

Sign in at http://127.0.0.1:8081, add a van and its jobs, and invite drivers under People. With no mail settings, each invitation's link is printed in the terminal. Admins give out roles, and can demote or disable each other.

    stet test --scripts    # runs the tests, and tries the built server
    stet prove             # proves the claims
    stet accept            # records the saved types, after they change

## What's proved
The proofs are about the server and its arithmetic, and not about what the page shows. They hold for calls that finish, and they trust Stet's libraries and its sign-in. They also take two things as given: today's date, and whether a date falls on one of the shut days.

**Due dates** (share/odometer.stet and share/schedule.stet)
- An estimate starts from the van's newest reading, which is the latest day's highest. It runs on at the van's pace: the recent mileage that NOTES.md defines, or the manager's guess until the readings span a week. A job that was done on a later day than that reading runs on from that day, from the reading's miles.
- The pace is measured from a reading over 56 days older than the newest only if newer readings don't span a week. The manager's guess then stands in if it's faster, so a long gap never makes a van slower than its guess.
- Until a reading reaches its miles, a job is due on the last day before it would pass them at that pace, or when its months run out, whichever is sooner. No date is later than the year 9999.
- Once a reading has reached a job's miles, it's due today at the latest, unless a change of time zone has left it last done after today.
- A due date never contradicts a reading. If any reading is past a job's miles, the job fell due before that reading's day, or else on the day that it was last done. Its miles never run out before a day, up to today, when the van was read and hadn't passed them.
- Once a reading is past a job's miles, readings for later days never change its due date, and nor does the van's pace.
- No job falls due before the day that it was last done.

**Proposals and bookings** (share/planning.stet)
- A booking never hides a job. Each job with a due date is either covered by the booking, as NOTES.md defines it, or its van has a visit proposed by that date. An overdue job is booked for today or proposed for today.
- A visit is proposed if any job that isn't covered has a due date. It's on the earliest of those dates, or today if that has passed. It has just the jobs that aren't covered and fall due by the end of the look-ahead from that day, each once.
- If that day is shut, the visit moves to the last open day before it, and keeps a note of the day that it left. If every day from today to then is shut, it stays, and is marked as on a shut day. It's never on a day that has passed.
- Shut days change no due date, proposed job, booking or offer, and a proposal that falls on an open day doesn't change at all.
- A booking is offered just the other jobs that fall due from its day to the end of the look-ahead, and none once its day has passed.
- A booked job is late by the days from its due date to the booked day. One with no due date is never late.

**Miles given up** (share/schedule.stet and share/planning.stet)
- A job that's proposed or booked early gives up the miles left until it falls due, by its miles or its months, counted from the same estimate as its due date. One that's already due by then gives up none.
- Those miles agree with the days that it's early, to within a day's driving and a mile. That leaves out a visit from before the newest reading or the job's last service, and a job that isn't due before the end of 9999.
- At a recorded visit, a job that's due every so many miles never gives up more than that many.

**What each van's plan is made from** (src/fleet.stet)
- It uses just that van's readings, all of its jobs, its booking, and the fleet's look-ahead and shut days. The fleet's screen and the van's are both sent this plan.
- Each job counts from its latest visit, or from when the manager said it was last done if that's later. If the readings show that the van hadn't done those miles by then, it counts from the most that they allow.
- A retired van gets no proposal.

**Every change that the server can save** (src/state.stet)
- Drivers enter and remove readings only for their own vans, and only in their own name.
- No reading is added that's below an earlier day's, above a later day's, or for a day that hasn't come.
- Only managers change vans, their drivers, jobs, bookings, visits, settings and other people's names.
- No booking is made or moved onto a full day, a day that has passed, or one over 365 days ahead.
- A booked van is in service, and its booking has only its own jobs.
- Every van has a reading. Every visit has one of its own day and mileage, which is deleted with it, as are its cost and note.
- A recorded visit is never edited. That's proved of its day, mileage, work and garage, but not of its cost and note.
- No visit is added with a job that the log already has at that day and mileage.
- A van is never deleted. A retired one takes no changes, except that it can be put back in service, and loses a driver whose invitation is withdrawn.

**What's saved** (src/readings.stet, src/visits.stet, src/bookings.stet, src/fleet_settings.stet and src/main.stet)
- A reading is accepted if its van is in service, it's from a manager or one of the van's drivers, its day has come, and it fits the van's other readings. Any other is refused. It's saved as it was given.
- A visit is saved with the day, mileage and jobs that were reported. That's proved for "Record a visit". For "Record booked visit", it's only proved that a visit is saved and the booking ends.
- A new booking is saved as it was given, and never replaces another.
- Only "Change booking" moves a booking, and only canceling or recording it ends it. None of them touches another van's. The proof wouldn't notice new code that called one of those, or that changed bookings from inside src/state.stet.
- Canceling a booking, recording it or adding an offered job succeeds only if the booking is still as the manager saw it.
- Changing the settings leaves every van, booking, job, reading and visit as it was. With six shut days at most, one day of the week is always open (share/opening.stet).

**What a driver is told** (src/privacy.stet and src/access.stet)
- Nothing that the server tells a driver about vans, even in a refusal, depends on another's van or its booking, a retired van, or any visit's cost or note. That's proved for each of the seven calls about vans that a driver may make, and a new call needs its own proof.
- Only one function can read a cost or a note, and it gives a driver nothing.
- The proofs leave out clues about time: how long a reply takes, the time that's in a new reading's id or a booking's revision, and the signal that tells open pages that something has changed.

## What's checked as it runs
The rules in src/state.stet are also checked at every change. Their proofs don't cover rows that another release saved, so a new release won't start unless every van has a reading, every visit has its reading and the record of its cost and note, and every booking is for a van in service and its own jobs. It doesn't check that old readings are in order. The limit of six shut days is checked as each call is read.

## What's only tested
- Today's date in the fleet's time zone, which the proofs take as given.
- Which day of the week a date is, and so whether it's shut. All 127 choices of shut days are compared with a slow model.
- Just which day an overdue job passed its miles, between the readings on either side. That's compared with a slow model.
- That each query shows all that it should, and that the log keeps the miles given up, the cost and the rest of a report.
- That a visit's form sends only the jobs that the manager ticked or booked, and that each screen warns of a proposal on a shut day. Both are tried with drawn jobs and bookings.
- That a booked visit is recorded with the day, mileage and jobs that were reported, and that the settings are saved as they were chosen.
- That a good visit, booking, job or van is accepted, including a booking on any day that has room.
- The other reasons for refusing one of those: a name that's taken, a job with no interval or a last service that doesn't fit the readings, other work that's already logged, or a screen that's out of date.
- That a change to a booking is saved as it was typed, and is refused from an old screen. So is any call about a booking that was changed and changed back.
- When a booking is flagged, and the fleet's order and totals.
- That a reading, a booking or a visit is saved once through lost replies, and lasts through a restart, as the shut days do. Eight races between two people are each run some 200 times by `stet test --thorough`, which is a sample of their orders. A script has 120 vans ask the built server for one day at once.
- That the remaining routes tell a driver nothing of other vans, costs or email addresses. src/access.tests compares the whole server's replies with and without each secret.
- Accounts, and everything on the page.

## Finding your way
- share/ has the arithmetic, as pure functions. Read odometer, schedule, opening and planning, in that order.
- src/ is the server. state.stet has the data and its rules, access.stet says who may see what, privacy.stet proves what drivers aren't told, and the rest export what the page calls.
- site/ is the page, which starts in site/src/app.stet.

The page uses Stet's look, data tables, dialogs, toasts, tabs, menus, tooltips, comboboxes and icons. The fleet's timeline, a visit's jobs and the service log leave out extra/data_table, since each is read in one order, and holds drawings, buttons or nested lists rather than columns. People is the starter's list. Stet has no part for charts, so the mileage chart is drawn by hand.

## Putting it online
Stet's pages are experimental, and `stet doc KNOWN.pages` lists their known bugs.

For a hosting service, run `stet release --verify --target x86_64-linux-gnu` and then `stet deploy docker`, which adds a Dockerfile and out/backup. Ship everything in out/, and give it these settings. `stet doc DEPLOY BACKUPS` has the rest.
- HOST=0.0.0.0 serves other machines, and PORT is 8080 by default. HOSTS lists the names that people call it by, separated by commas, such as notes.example.com or a router's nas.lan or nas.fritz.box. The server refuses any other, apart from an address or a local name such as localhost.
- STET_BEHIND_PROXY=https says that a proxy in front of it handles TLS. With no proxy, as on a local network, set it to `none`. Passwords and cookies then travel unencrypted.
- DATA is the folder that it saves in, which has to be on a disk that lasts. After the first start, set DATA_THERE=1, so that it won't start empty if that disk is missing. Back it up with `out/backup --from FOLDER --to NEW_FOLDER`, and never with cp. A release from before shut days can't open data that this one has saved, so going back takes a backup.
- ADMIN_EMAIL and ADMIN_PASSWORD add an admin. Use an address that's yours, since its mail can reset the password. If no admin can sign in, a new address adds another.
- SMTP is the mail relay's HOST:PORT, and SMTP_LOGIN is user:password@HOST if it needs a login. MAIL_FROM is the sender's address, and SITE_URL is where a mail's links lead.
