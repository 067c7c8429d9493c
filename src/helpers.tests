// What the scenes share. A helper that only one file uses stays in that file.
//
// `Server.FILE.NAME(…)` makes the call that the page would. A client's `send` sends it and returns
// the result, or fails as it would on the page. `post_call` returns the whole reply.
import calls { Edit, Seen }
import test_tabs { BrowserTab }
import time { Date }
import server/scenarios {
  Checkpoint, Reply, TestClient, anonymous, as_user, becomes_true, checkpoint, last_as_reply,
}
import ../share/details { Booking, Cost, JobDetails, Message, Note, VanDetails }
import ../share/joining { anyone_may_join }
import ../share/odometer { Day, Mark, Miles }
import ../share/planning { Forecast, Plan }
import ../share/samples { day, march, mark }
import ../share/schedule { MileInterval, MonthInterval }
import ./account
import ./bookings
import ./fleet { VanSummary }
import ./fleet_settings
import ./jobs { ListedJob }
import ./people
import ./readings
import ./reset
import ./roles { Role }
import ./state { Settings }
import ./vans
import ./visits { ListedVisit, Report }

// ## People

// The settings in `play` add an admin, who is `signed_in("admin")`.
pub fn signed_in(name: Str) -> TestClient {
  signing_in = Server.account.sign_in("{name}@example.com", "a-password")
  as_user(name).with_login(anonymous().post_call(signing_in))
}

// Returns someone whom the admin has invited, and their account's id.
pub fn invited(name: Str, role: Role = :driver) -> (TestClient, Text) {
  (admin, since) = (signed_in("admin"), checkpoint())
  admin.send(Server.people.invite(name, "{name}@example.com", role))
  anonymous().send(Server.reset.set_password(mailed_code(name, since), "a-password"))
  (signed_in(name), id_of(admin, name))
}

pub fn id_of(staff: TestClient, name: Str) -> Text {
  everyone = staff.send(Server.people.list())
  copy (everyone.first_where(it => it.email == "{name}@example.com") else panic("not listed")).id
}

pub fn joined(name: Str) -> TestClient {
  if not anyone_may_join { return invited(name).0 }
  since = checkpoint()
  _ = post_join(name, none)
  as_user(name).with_login(post_join(name, mailed_code(name, since)))
}

pub fn post_join(name: Str, code: Text?) -> Reply {
  anonymous().post_call(Server.account.join(name, "{name}@example.com", "a-password", code))
}

// Returns the code in the newest mail to them, which starts with that or with a link that ends in
// it.
pub fn mailed_code(name: Str, since: Checkpoint) -> Text {
  to_them: Text = "MAIL {name.lower_ascii()}@example.com"
  expect becomes_true(20s, () => not since.outgoing_calls(to_them).is_empty())
  line = copy last_as_reply(since.outgoing_calls(to_them)).body.lines()[0]
  Text(line.cut('#').1 else line)
}

pub fn sign_in_by_form(tab: BrowserTab, name: Str, password: Str) {
  tab.type("Email", "{name}@example.com")
  tab.type("Password", password)
  tab.click("Sign in")
}

// ## Fleets to start from

// A manager, and a van that Ann drives.
pub data Depot { manager: TestClient, ann: TestClient, ann_id: Text, van_id: Text }

// The van is at 50,000 miles, and is guessed to do 100 a day.
pub fn open_depot(van_name: Str = "Red") -> Depot {
  (manager, (ann, ann_id)) = (signed_in("admin"), invited("ann"))
  van_id = add_van(manager, van_name)
  manager.send(Server.vans.set_driver(van_id, ann_id, true))
  Depot { manager, ann, ann_id, van_id }
}

// At 100 miles a day from 50,000, Oil falls due on March 11, Tires on March 23, Inspection on
// March 30, and Brakes on May 30.
pub fn depot_with_jobs() -> Depot {
  depot = open_depot()
  add_job(depot, job("Brakes", 20_000, 24, mark(-200, 39_000)))
  add_job(depot, job("Tires", 8_000, none, mark(-60, 44_250)))
  add_job(depot, job("Oil", 6_000, 6, mark(-50, 45_000)))
  add_job(depot, job("Inspection", none, 12, mark(-336, 20_000)))
  depot
}

// Ann drives Blue, which does 100 miles a day. Oil is due on March 11, Tires on March 21, and
// Inspection on May 10.
pub fn depot_with_blue() -> Depot {
  blue = open_depot(van_name: "Blue")
  _ = report(blue, 47_200, on: -28)
  add_job(blue, job("Oil", 5_000, none, mark(-40, 46_000)))
  add_job(blue, job("Tires", 8_000, none, mark(-60, 44_000)))
  add_job(blue, job("Inspection", none, 12, mark(-295, 20_000)))
  blue
}

pub fn booked_blue() -> Depot {
  blue = depot_with_blue()
  book(blue, march(9), ["Oil", "Tires"], message: "Drop off by 8")
  blue
}

// ## Vans, settings and readings

pub fn add_van(manager: TestClient, name: Str) -> Text {
  manager.send(Server.vans.add(VanDetails { name, weekly_miles: 700 }, 50_000))
}

pub fn with_new_van(depot: Depot, name: Str) -> Depot {
  Depot { ..depot, van_id: add_van(depot.manager, name) }
}

pub fn Depot.van(self) -> VanSummary { @manager.send(Server.fleet.one(@van_id)) }

// This signs in afresh, since a scene may have waited until the depot's sessions ended.
pub fn van_screen(depot: Depot, person: Str = "admin") -> BrowserTab {
  signed_in(person).open_tab("/vans/{depot.van_id}")
}

pub fn change_settings(manager: TestClient, settings: Settings) {
  change = Edit.of(manager.send(Server.fleet_settings.get()), settings)
  _ = manager.send(Server.fleet_settings.update(change))
}

// Ann enters a reading, for today or for a day that's counted from the scene's first.
pub fn report(depot: Depot, miles: Miles, on: Int? = none) -> Text {
  depot.ann.send(Server.readings.add(depot.van_id, miles, on.map(offset => day(offset))))
}

pub fn saved_marks(depot: Depot) -> List<Mark> {
  depot.manager.send(Server.readings.list(depot.van_id)).map(reading => reading.mark)
}

// ## Jobs

pub fn job(name: Str, miles: MileInterval?, months: MonthInterval?, last_done: Mark) -> JobDetails {
  JobDetails { name, every_miles: miles, every_months: months, last_done }
}

pub fn add_job(depot: Depot, details: JobDetails) {
  _ = depot.manager.send(Server.jobs.add(depot.van_id, details))
}

pub fn job_named(depot: Depot, name: Str) -> ListedJob {
  listed = depot.manager.send(Server.jobs.list(depot.van_id))
  copy (listed.first_where(it => it.details.name == name) else panic("there's no such job"))
}

fn job_ids_for(depot: Depot, names: [Str]) -> List<Text> {
  names.map(name => job_named(depot, name).id)
}

pub fn edit_job(depot: Depot, name: Str, make_edit: fn(edit JobDetails)) {
  saved = job_named(depot, name)
  var details = copy saved.details
  make_edit(edit details)
  change = Edit.of(saved.details, details)
  _ = depot.manager.send(Server.jobs.update(depot.van_id, saved.id, change))
}

pub fn delete_job(depot: Depot, name: Str) {
  depot.manager.send(Server.jobs.delete(depot.van_id, Seen.of(job_named(depot, name))))
}

// ## Bookings

pub fn book(depot: Depot, date: Day, names: [Str], message: Message = "") {
  job_ids = job_ids_for(depot, names)
  depot.manager.send(Server.bookings.add(depot.van_id, Booking { date, job_ids, message }))
}

pub fn saved_booking(depot: Depot) -> Booking {
  depot.van().plan.booking else panic("there's no booking")
}

// Returns the call that moves the booking, from a screen that's up to date now.
pub fn moving(depot: Depot, date: Day) -> calls.ExportCall<Booking> {
  saved = saved_booking(depot)
  Server.bookings.update(depot.van_id, Edit.of(saved, Booking { ..saved, date }))
}

pub fn move_to(depot: Depot, date: Day) { _ = depot.manager.send(moving(depot, date)) }

pub fn canceling(depot: Depot) -> calls.ExportCall<()> {
  Server.bookings.cancel(depot.van_id, Seen.of(saved_booking(depot)))
}

// ## Recorded visits

// Returns the call that records the named jobs, from a screen that's up to date now.
pub fn recording(
  depot: Depot,
  at: Mark,
  names: [Str],
  cost: Cost? = none,
  note: Note = "",
) -> calls.ExportCall<Text> {
  done = Report { date: at.date, miles: at.miles, job_ids: job_ids_for(depot, names), cost, note }
  Server.visits.record(depot.van_id, Seen.of(depot.van().plan.jobs()), done)
}

// Returns the call that records the booked visit, from a screen that's up to date now.
pub fn recording_booked(depot: Depot, at: Mark, names: [Str]) -> calls.ExportCall<Text> {
  (booking, seen_jobs) = (saved_booking(depot), depot.van().plan.jobs())
  done = Report { date: at.date, miles: at.miles, job_ids: job_ids_for(depot, names) }
  Server.visits.record_booked(depot.van_id, Seen.of(booking), Seen.of(seen_jobs), done)
}

pub fn logged(depot: Depot) -> List<ListedVisit> {
  depot.manager.send(Server.visits.log(depot.van_id)).visits
}

// ## A plan in words

// The proposed day, any that it was moved from, and each job's figure.
pub fn proposed(depot: Depot) -> Text {
  plan = depot.van().plan
  proposal = plan.proposal else return "nothing"
  moved = if proposal.placement is :moved_from(date) { " from {date}" } else { "" }
  "{proposal.date}{moved}: {figures(plan, proposal.jobs, proposal.date)}"
}

// The booked day, and each job's figure.
pub fn booked(depot: Depot) -> Text {
  plan = depot.van().plan
  booking = plan.booking else return "nothing"
  booked_jobs = plan.forecasts.filter(it => booking.job_ids.has(it.job.id))
  "{booking.date}: {figures(plan, booked_jobs, booking.date)}"
}

// The miles that each job would give up on `date`, or the days that it would be late.
pub fn figures(plan: Plan, forecasts: [Forecast], date: Date) -> Text {
  each_job = forecasts.map(it => match it.days_late(date) {
    some(days) => "{it.job.name} {days} late"
    none => "{it.job.name} {plan.estimated_miles_given_up(it, date)}"
  })

  each_job.join(", ")
}
