# One Trip to the Garage

A service log for a few vans. Drivers enter odometer readings, and the app estimates when each recurring job falls due. It proposes one garage visit on the earliest date, adds the jobs that would follow soon after, and shows the manager how many miles each gives up. NOTES.md has the rules, and the choices that the brief left open.

## Starting it
It's written in Stet, and running or testing it here needs Node 22.15 or later.

    ADMIN_EMAIL=you@example.com ADMIN_PASSWORD=a-long-password stet run --watch

Sign in at http://127.0.0.1:8081, add a van and its jobs, and invite drivers under People. With no mail settings, each invitation's link is printed in the terminal. Admins give out roles, and can demote or disable each other.

    stet test --scripts    # runs the tests, and tries the built server
    stet prove             # proves the claims
    stet accept            # records the saved types, after they change

## What's proved
These hold for calls that return, and take Stet's libraries on trust.

For any jobs, pace and date (share/schedule.stet and share/planning.stet):
- A job's due date is never after its months run out, or after the van would pass its miles at that pace. It's today at the latest once a reading has reached those miles. Until then, it's no sooner than it has to be.
- A proposed visit never puts a job past its estimated due date, and overdue jobs are proposed for today.
- The visit is today or on a later due date, and a job is in it just if it falls due by the end of the look-ahead.

For every change that the server can save (src/state.stet):
- Drivers enter and remove readings only for their own vans, and only in their own name.
- No reading is added that's below an earlier day's, above a later day's, or after the fleet's today.
- Only managers change vans, their drivers, jobs, visits and settings.
- Every van has a reading.

And only one function can open a visit's cost and note, which gives a driver nothing (src/access.stet).

## What's only tested
- What a plan is given: the pace, the newest reading, when each job was last done, the look-ahead and today's date.
- The miles that a job gives up, apart from a proof that they aren't negative.
- That a driver's queries show only their own vans. The function that decides is proved, but not that each query asks it.
- That a good reading or visit is saved, and saved once, through races, lost replies and restarts.
- Accounts, and everything on the page. Printing isn't tested.

## Finding your way
- share/ has the arithmetic, as pure functions. Read odometer, schedule and planning, in that order.
- src/ is the server. state.stet has the data and its rules, access.stet says who may see what, and the rest export what the page calls.
- site/ is the page, which starts in site/src/app.stet.

The page uses Stet's look, data tables, dialogs, toasts, tabs, menus, tooltips, comboboxes and icons. The fleet's timeline and the service log leave out extra/data_table, since each is read in one order, and holds drawings or nested lists rather than columns. People is the starter's list. Stet has no part for charts, so the mileage chart is drawn by hand.

## Putting it online
Stet's pages are experimental, and `stet doc KNOWN.pages` lists their known bugs.

For a hosting service, run `stet release --verify --target x86_64-linux-gnu` and then `stet deploy docker`, which adds a Dockerfile and out/backup. Ship everything in out/, and give it these settings. `stet doc DEPLOY BACKUPS` has the rest.
- HOST=0.0.0.0 serves other machines, and PORT is 8080 by default. HOSTS lists the names that people call it by, separated by commas, such as notes.example.com or a router's nas.lan or nas.fritz.box. The server refuses any other, apart from an address or a local name such as localhost.
- STET_BEHIND_PROXY=https says that a proxy in front of it handles TLS. With no proxy, as on a local network, set it to `none`. Passwords and cookies then travel unencrypted.
- DATA is the folder that it saves in, which has to be on a disk that lasts. After the first start, set DATA_THERE=1, so that it won't start empty if that disk is missing. Back it up with `out/backup --from FOLDER --to NEW_FOLDER`, and never with cp.
- ADMIN_EMAIL and ADMIN_PASSWORD add an admin. Use an address that's yours, since its mail can reset the password. If no admin can sign in, a new address adds another.
- SMTP is the mail relay's HOST:PORT, and SMTP_LOGIN is user:password@HOST if it needs a login. MAIL_FROM is the sender's address, and SITE_URL is where a mail's links lead.
