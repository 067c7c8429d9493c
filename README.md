# One Trip to the Garage

This is a service log for a few vans. It predicts when each recurring job falls due, such as an oil change, and gathers the jobs that are close together into one trip to the garage.

A manager gives each van its jobs, and drivers enter odometer readings. The app proposes a visit on the earliest due date, and adds the jobs that would follow within the *look-ahead*, which is 21 days at first. A job that's done early *gives up* the miles that it had left, and the app shows how many. The manager then books a day with the garage, and records what was done.

The estimates come from each van's recent mileage. Until its readings span a week, the app uses the manager's guess at its weekly miles. If it would have to go back over 56 days to measure a van's pace, it uses that guess where it's faster. NOTES.md has the exact rules.

## Trying it
The app is written in Stet, and needs Node 22.15 or later. Start the server from this folder:

    ADMIN_EMAIL=you@example.com ADMIN_PASSWORD=a-long-password stet run --watch

1. Open http://127.0.0.1:8081, and sign in with that address and password.
2. Press **Add a van**. Enter `Red` for its name, `700` for the miles in a usual week and `50000` for the odometer today, and press **Add van**.
3. Press **Add a job** for each row of this table, fill in the form, and press **Add job**. Leave the months blank.

| Job name | Miles between | Last done on | Odometer then |
|-|-|-|-|
| Oil | 5000 | January 1, 2026 | 46000 |
| Tires | 8000 | January 1, 2026 | 44000 |

Whatever today's date is, Red's screen now says **Garage visit in 10 days**. Red does 100 miles a day, so Oil falls due in 10 days, at 51,000 miles, and is marked **Due that day**. Tires would last until 52,000, which is 10 days later. That's within the look-ahead, so it joins the visit, and is marked **Gives up 1,000 mi**.

From there, **Book a visit** saves the day that you agree with the garage, and **Record booked visit** logs the work. You can invite drivers under **People**, and choose the days when the garage is shut under **Settings**. With no mail settings, each invitation's link is printed in the terminal. Admins give out roles, and can demote or disable each other.

## What's proved
Stet's prover has shown that these hold for every input. The claims in the files that are named give the exact terms.

**Due dates** (share/odometer.stet, share/schedule.stet and share/schedule_proofs.stet)
- A van's pace is its recent mileage, as NOTES.md defines it, or the manager's guess as described above. A long gap in the readings never makes it slower than the guess.
- Until a reading reaches a job's miles, the job is due on the last day before it would pass them at that pace, or when its months run out if that's sooner. Once a reading has reached them, it's due today at the latest, unless a change of time zone has left it last done after today.
- No job falls due before it was last done, and no due date contradicts a reading. Once a reading is past a job's miles, readings for later days don't move its date.

**Proposals** (share/planning.stet, share/schedule.stet and src/fleet.stet)
- A van's plan uses just its own readings, jobs and booking, and the fleet's settings. Each job counts from when it was last done, as NOTES.md defines that. A retired van gets no proposal.
- Every job with a due date is covered by the booking, or has a visit proposed by that date. An overdue job is booked or proposed for today.
- A proposal starts on the earliest date of the jobs that aren't covered, or today if that has passed. It has just those of them that fall due by the end of the look-ahead. A shut day only moves it back to the last open one. If there's none from today on, it stays, and is marked as stuck.
- Until its day has passed, a booking is offered just the other jobs that fall due from then to the end of the look-ahead. A booked job is late by the days from its due date to the booked day.
- An early job gives up the miles left until it falls due, and a job that's already due gives up none. Those miles agree with the days that it's early, to within a day's driving and a mile. At a recorded visit, no job gives up more than its interval in miles.

**What's saved** (src/state.stet, and the mutations beside it)
- Drivers enter and remove only their own readings, for their own vans. Only managers change the rest of the fleet.
- A reading is accepted just if its van is in service and open to that person, its day has come, and it fits the van's other readings.
- A reading and a new booking are saved as they were given. "Record a visit" saves the day, mileage and jobs that were reported.
- No booking is made or moved onto a full day, a day that has passed, or one over 365 days ahead. Only changing, canceling or recording a booking moves or ends it. Canceling it, recording it or adding an offered job succeeds only if it's still as the manager saw it.
- Every van has a reading, and every visit has its own, which is deleted with it. A visit's day, mileage, work and garage are never edited, and no visit is added with a job that the log already has at that day and mileage.
- A van is never deleted, and a retired one's records don't change. A booked van is in service, and its booking has only its own jobs.
- Changing the settings changes no van, job, reading, booking or visit, and always leaves one day of the week open.

**What a driver is told** (src/privacy.stet and src/access.stet)
- Nothing that the server tells a driver about vans, even in a refusal, depends on someone else's van, a retired van, or a visit's cost or note. That's proved for each of the seven calls about vans that a driver may make.

### What the proofs leave out
- They're about the server and its arithmetic, and not about what the page shows. They hold for calls that finish, and they trust Stet's libraries and its sign-in.
- They take today's date as given, and whether a date falls on a shut day. No due date is later than the year 9999.
- The miles given up aren't proved to agree with the days for a visit from before the newest reading or the job's last service, or for a job that isn't due before the end of 9999.
- For "Record booked visit", it's only proved that a visit is saved and the booking ends. It isn't proved that a visit's cost and note are never edited.
- They wouldn't notice new code that called one of the mutations that move or end a booking, or that changed bookings from inside src/state.stet. A new call for drivers needs its own proof of privacy.
- They leave out clues about time: how long a reply takes, the time that's in a new reading's id or a booking's revision, and the signal that tells open pages that something has changed.
- They don't cover rows that another release saved. So the rules in src/state.stet are also checked at every change, and a new release won't start if a van lacks a reading, a visit lacks its reading or its bill, or a booking has a retired van or another's job. It doesn't check that old readings are in order. The limit of six shut days is checked as each call is read.

## What's only tested
- Everything on the page is only tested, and so are accounts. That includes the example above, the fleet's order and totals, when a booking is flagged, the warnings about shut days, and that a visit's form sends only the jobs that were ticked or booked.
- Today's date in the fleet's time zone is tested. Which dates are shut, and the exact day on which an overdue job passed its miles, are compared with slow models.
- Tests check that each query shows all that it should, and that the settings, a changed booking, a booked visit and the rest of the log are saved as they were given.
- Tests check that a good van, job, booking or visit is accepted, and the other reasons for refusing one, such as a name that's taken or a screen that's out of date.
- Simulations check that a reading, a booking or a visit is saved once through lost replies, and lasts through a restart. They also try a sample of the orders in which two people can act at once.
- src/access.tests checks that the remaining routes tell a driver nothing of other vans, costs or email addresses.
- test/large_fleet.sh gives the built server ten years of readings, 500 jobs, and 120 vans that ask for one day at once.

## Working on it
    stet test --scripts    # runs the tests, and tries the built server
    stet prove             # proves the claims
    stet accept            # records the saved types, after they change

- share/ has the arithmetic, as pure functions. Read odometer, schedule, opening and planning, in that order.
- src/ is the server. state.stet has the data and its rules, access.stet says who may see what, privacy.stet proves what drivers aren't told, and the rest export what the page calls.
- site/ is the page, which starts in site/src/app.stet.
- The tests share the helpers in src/helpers.tests and share/samples.tests.

The page uses Stet's look, data tables, dialogs, toasts, tabs, menus, tooltips, comboboxes and icons. The fleet's timeline, a visit's jobs and the service log leave out extra/data_table, since each is read in one order, and holds drawings, buttons or nested lists rather than columns. People is the starter's list. Stet has no part for charts, so the mileage chart is drawn by hand.

## Putting it online
Stet's pages are experimental, and `stet doc KNOWN.pages` lists their known bugs.

For a hosting service, run `stet release --verify --target x86_64-linux-gnu` and then `stet deploy docker`, which adds a Dockerfile and out/backup. Ship everything in out/, and give it these settings. `stet doc DEPLOY BACKUPS` has the rest.
- HOST=0.0.0.0 serves other machines, and PORT is 8080 by default. HOSTS lists the names that people call it by, separated by commas, such as notes.example.com or a router's nas.lan or nas.fritz.box. The server refuses any other, apart from an address or a local name such as localhost.
- STET_BEHIND_PROXY=https says that a proxy in front of it handles TLS. With no proxy, as on a local network, set it to `none`. Passwords and cookies then travel unencrypted.
- DATA is the folder that it saves in, which has to be on a disk that lasts. After the first start, set DATA_THERE=1, so that it won't start empty if that disk is missing. Back it up with `out/backup --from FOLDER --to NEW_FOLDER`, and never with cp. A release from before shut days can't open data that this one has saved, so going back takes a backup.
- ADMIN_EMAIL and ADMIN_PASSWORD add an admin. Use an address that's yours, since its mail can reset the password. If no admin can sign in, a new address adds another.
- SMTP is the mail relay's HOST:PORT, and SMTP_LOGIN is user:password@HOST if it needs a login. MAIL_FROM is the sender's address, and SITE_URL is where a mail's links lead.
