import test_tabs { BrowserTab, css }
import server/scenarios { kill, start, wait }
import ../share/details { JobDetails }
import ../share/samples { day, mark }
import ./helpers {
  Depot, add_job, book, booked_blue, change_settings, delete_job, depot_with_blue, depot_with_jobs,
  edit_job, invited, job, logged, open_depot, proposed, recording, report, saved_marks, van_screen,
}
import ./jobs
import ./main { play }

with scenarios

test "a visit restarts just its own jobs, lasts through a restart, and can be undone" {
  play(() => {
    depot = depot_with_jobs()
    id = depot.manager.send(recording(depot, mark(0, 50_050), ["Oil"]))
    kill()
    start([])
    expect proposed(depot) == "2027-03-23: Tires 0, Inspection 700"
    expect logged(depot)[0].work == [ListedWork { name: "Oil", miles_given_up: 950 }]
    expect depot.manager.send(Server.readings.remove(depot.van_id, id)) fails e
      and e.message.contains("garage visit")

    depot.manager.send(Server.visits.delete(depot.van_id, id))
    expect proposed(depot) == "2027-03-11: Oil 0, Tires 1250, Inspection 1900"
    expect saved_marks(depot) == [mark(0, 50_000)]
  })
}

test "an old visit that's recorded late doesn't move a job back" {
  play(() => {
    depot = depot_with_jobs()
    _ = depot.manager.send(recording(depot, mark(0, 50_000), ["Oil"]))
    _ = depot.manager.send(recording(depot, mark(-100, 40_000), ["Oil", "Tires"]))
    expect proposed(depot) == "2027-03-23: Tires 0, Inspection 700"
    expect logged(depot)[1].work.map(it => it.miles_given_up is none) == [true, true]
  })
}

test "a visit at fewer miles than a job was last done at gets no figure for it" {
  play(() => {
    depot = depot_with_jobs()
    for miles in [50_200, 50_000] {
      _ = depot.manager.send(recording(depot, mark(0, miles), ["Oil"]))
    }

    expect logged(depot).map(visit => visit.work[0].miles_given_up) == [some(800), none]
  })
}

test "a visit from years ago doesn't take the place of the recent mileage" {
  play(() => {
    depot = depot_with_jobs()
    _ = report(depot, 45_000, on: -25)
    expect proposed(depot) == "2027-03-06: Oil 0, Tires 1250"
    _ = depot.manager.send(recording(depot, mark(-700, 15_000), ["Oil"]))
    expect proposed(depot) == "2027-03-06: Oil 0, Tires 1250"
  })
}

test "a visit that can't be right is refused, and leaves nothing behind" {
  play(() => {
    depot = depot_with_jobs()
    wait(24h)
    Depot { manager, van_id, .. } = depot
    expect manager.send(recording(depot, mark(1, 49_999), ["Oil"])) fails e
      and e.message.contains("below the 50,000")
    expect manager.send(recording(depot, mark(2, 50_200), ["Oil"])) fails e
      and e.message.contains("hasn't come")
    expect manager.send(recording(depot, mark(1, 50_100), [])) fails e
      and e.message.contains("Tick a job")
    stray = Report { date: day(1), miles: 50_100, job_ids: ["another van's"] }
    expect manager.send(
      Server.visits.record(van_id, Seen.of(depot.van().plan.jobs()), stray)
    ) fails e and e.message.contains("isn't this van's")
    expect logged(depot).is_empty() and saved_marks(depot).size == 1
  })
}

test "the log keeps all that was reported, though its jobs are renamed or deleted" {
  play(() => {
    depot = depot_with_jobs()
    Depot { manager, ann, van_id, .. } = depot
    [_, tires, oil, _] = manager.send(Server.jobs.list(van_id)) else never
    id = manager.send(Server.visits.record(van_id, Seen.of(depot.van().plan.jobs()), Report {
      date: day(0),
      miles: 50_050,
      job_ids: [oil.id, tires.id],
      other_work: "Wipers",
      garage: "Al's",
      cost: 89.50,
      note: "Paid by card",
    }))

    edit_job(depot, "Oil", it => { it = JobDetails { ..it, name: "Lube", every_miles: 9 } })
    delete_job(depot, "Tires")

    expected = ListedVisit {
      id,
      mark: mark(0, 50_050),
      work: [
        ListedWork { name: "Tires", miles_given_up: 2_200 },
        ListedWork { name: "Oil", miles_given_up: 950 },
      ],
      other_work: "Wipers",
      garage: "Al's",
      cost: 89.50,
      note: "Paid by card",
    }

    expect logged(depot) == [expected]
    expect ann.send(Server.visits.log(van_id)).visits
      == [ListedVisit { ..expected, cost: none, note: "" }]
  })
}

test "a job that was left off a visit can be recorded at the same day and mileage" {
  play(() => {
    depot = depot_with_jobs()
    for name in ["Oil", "Tires"] {
      _ = depot.manager.send(recording(depot, mark(0, 50_050), [name]))
    }

    expect proposed(depot) == "2027-03-30: Inspection 0"
  })
}

test "a job can't be logged twice at one day and mileage, even beside one that was left off" {
  play(() => {
    depot = depot_with_jobs()
    _ = depot.manager.send(recording(depot, mark(0, 50_050), ["Oil"]))
    expect depot.manager.send(recording(depot, mark(0, 50_050), ["Oil", "Tires"])) fails e
      and e.message == "Oil is already in the log for that day and mileage."
    _ = depot.manager.send(recording(depot, mark(0, 50_050), ["Tires"]))
    expect depot.manager.send(recording(depot, mark(0, 50_050), ["Oil", "Tires"])) fails e
      and e.message == "That visit is already in the log."
  })
}

test "other work is refused just if it's already logged at that day and mileage" {
  play(() => {
    Depot { manager, van_id, .. } = open_depot()
    mirror = Report { date: day(0), miles: 50_000, job_ids: [], other_work: "Mirror" }
    for repair in [
      mirror,
      Report { ..mirror, miles: 50_001 },
      Report { ..mirror, other_work: "Horn" },
    ] {
      call = Server.visits.record(van_id, Seen.of(List<Job>()), repair)
      _ = manager.send(call)
      expect manager.send(call) fails e and e.message == "That visit is already in the log."
    }
  })
}

test "a driver reads the log, but can't record or delete a visit" {
  play(() => {
    depot = depot_with_jobs()
    Depot { manager, ann, van_id, .. } = depot
    oil_change = recording(depot, mark(0, 50_000), ["Oil"], cost: 89.50)
    expect ann.send(oil_change) fails e and e.kind is :forbidden
    id = manager.send(oil_change)
    expect ann.send(Server.visits.delete(van_id, id)) fails e and e.kind is :forbidden
    expect ann.send(Server.visits.log(van_id)).visits[0].cost is none
  })
}

// ## Through the page

fn tick(tab: BrowserTab, names: [Str]) {
  for name in names { tab.click(css("label", text: name)) }
}

test "a manager records what was really done, reads it in the log, and deletes it" with test_tabs {
  play(() => {
    depot = depot_with_jobs()
    _ = depot.manager.send(recording(depot, mark(-100, 40_000), ["Oil"], cost: 70.25))
    tab = van_screen(depot)
    tab.click("Record a visit")
    tab.type("Odometer then", "50100")
    tick(tab, ["Oil", "Tires"])
    expect tab.texts(css(".given-up")) == [
      "Gives up 900 mi",
      "Gives up 2,150 mi",
      "Would give up 2,900 mi",
      "Would give up 8,900 mi",
    ]
    tab.type("Other work", "New wipers")
    tab.type("Cost", "189.50")
    tab.set_network(each(:ok, :lost_reply(1)))
    tab.click("Save visit")
    wait(45s)
    expect tab.is_visible("Garage visit in 29 days")

    tab.click("Change Oil")
    tab.click("Edit job")
    expect not tab.is_visible("Last done on")
    tab.click("Cancel")

    tab.click("Service log")
    expect tab.is_visible("3 jobs in 2 visits, for $259.75")
    expect tab.texts(css(".log .number")) == ["$189.50", "$70.25"]
    expect tab.texts(css(".work li"))
      == ["Tires gave up 2,150 mi", "Oil gave up 900 mi", "New wipers", "Oil"]

    drivers_tab = depot.ann.open_tab("/vans/{depot.van_id}?tab=log")
    expect drivers_tab.is_visible("3 jobs in 2 visits")
      and not drivers_tab.is_visible("Record a visit")

    tab.click("Delete the visit of Mar 1, 2027")
    tab.click("Delete")
    expect tab.is_visible("1 job in 1 visit, for $70.25")
  })
}

test "a manager is stopped if a visit is recorded while their form is open" with test_tabs {
  play(() => {
    depot = depot_with_jobs()
    tab = invited("mo", :manager).0.open_tab("/vans/{depot.van_id}")
    tab.click("Record a visit")
    tab.type("Odometer then", "50101")
    tick(tab, ["Oil", "Tires", "Inspection"])
    _ = depot.manager.send(recording(depot, mark(0, 50_100), ["Oil", "Tires", "Inspection"]))
    wait(each(0s, 1m))
    tab.click("Save visit")
    expect logged(depot).size == 1 and tab.has_text(css("body"), "changed")
  })
}

test "a visit can still be saved if a ticked job is deleted while its form is open" with test_tabs {
  play(() => {
    depot = depot_with_jobs()
    tab = van_screen(depot)
    tab.click("Record a visit")
    tab.type("Odometer then", "50100")
    tick(tab, ["Oil", "Tires", "Inspection"])
    delete_job(depot, "Oil")
    wait(10s)
    tab.click("Save visit")
    expect logged(depot).is_empty() and tab.has_text(css("body"), "changed")
    tab.click("Save visit")
    expect logged(depot).flat_map(visit => visit.work.map(it => it.name)) == ["Tires", "Inspection"]
  })
}

test "logging a puncture logs no job, whether or not the van is booked" with test_tabs {
  play(() => {
    blue = if each(true, false) { booked_blue() } else { depot_with_blue() }
    jobs_before = blue.van().plan.jobs()
    tab = van_screen(blue)
    tab.click("Record a visit")
    tab.type("Odometer then", "50020")
    tab.type("Other work", "Puncture")
    tab.click("Save visit")
    tab.click("Service log")
    expect tab.texts(css(".work li")) == ["Puncture"]
    expect blue.van().plan.jobs() == jobs_before
  })
}

type DaysOff = Int where -30 <= it <= 60
data DrawnJob { due_on: DaysOff, is_booked: Bool, is_clicked: Bool }

test "a visit logs just the jobs that the manager ticked or booked, whenever they're due" (
  drawn: [DrawnJob; 3],
  is_booked_visit: Bool,
) with test_tabs {
  set_time_limit(5m)
  play(() => {
    depot = open_depot()
    var booked = List<Str>(), clicked = List<Str>(), expected = List<Text>()
    for i, name in ["Oil", "Tires", "Belt"] {
      DrawnJob { due_on, is_booked, is_clicked } = drawn[i]
      add_job(depot, job(name, 10_000 + due_on * 100, none, mark(-100, 40_000)))
      if is_booked { booked.push(name) }
      if is_clicked { clicked.push(name) }
      if is_clicked != (is_booked and is_booked_visit) { expected.push(name) }
    }

    if is_booked_visit or not booked.is_empty() { book(depot, day(8), booked) }
    tab = van_screen(depot)
    tab.click(if is_booked_visit { "Record booked visit" } else { "Record a visit" })
    tick(tab, clicked)
    tab.type("Odometer then", "50020")
    tab.type("Other work", "Horn")
    tab.click("Save visit")
    expect logged(depot).map(visit => visit.work.map(it => it.name)) == [expected]
  })
}

type JobChange = kept | renamed | deleted | replaced

fn change_job(depot: Depot, job: jobs.ListedJob, change: JobChange) {
  name = job.details.name
  if change is :renamed {
    edit_job(depot, name, it => { it.name = "New {name}" })
  }

  if change is :deleted | :replaced { delete_job(depot, name) }
  if change is :replaced { add_job(depot, job.details) }
}

test "a visit is saved with just the ticks that show, however the jobs have changed" (
  changes: [JobChange; 4],
) with test_tabs {
  set_time_limit(5m)
  play(() => {
    depot = depot_with_jobs()
    listing = Server.jobs.list(depot.van_id)
    tab = van_screen(depot)
    tab.click("Record a visit")
    tab.type("Odometer then", "50100")
    tab.type("Other work", "Horn")
    tick(tab, ["Oil", "Tires", "Inspection"])
    for i, job in depot.manager.send(listing) { change_job(depot, job, changes[i]) }
    wait(10s)
    if changes.any(change => change is not :kept) { tab.click("Save visit") }

    names = depot.manager.send(listing).map(job => Text(job.details.name))
    ticked = names.filter(name => tab.is_checked(test_tabs.role(:checkbox, name: name)))
    tab.click("Save visit")
    expect logged(depot).map(visit => visit.work.map(it => it.name)) == [ticked]
  })
}

test "a manager is asked about a visit whose mileage has lost a digit" with test_tabs {
  play(() => {
    depot = depot_with_jobs()
    tab = van_screen(depot)
    tab.click("Record a visit")
    tab.type("Odometer then", "5010")
    tick(tab, ["Oil"])
    tab.click("Save visit")
    expect tab.is_visible("That's 44,990 mi less than was read today.")
    tab.click("Let me check")
    expect logged(depot).is_empty() and tab.value("Odometer then") == "5010"
  })
}

test "a stray click beside a visit's form doesn't throw it away" with test_tabs {
  play(() => {
    depot = depot_with_jobs()
    tab = van_screen(depot)
    tab.click("Record a visit")
    tab.type("Note", "Ask about the warranty")
    tab.point_at(css("dialog"), -40.0, 40.0)
    tab.pointer_down()
    tab.pointer_up()
    tab.click("Keep editing")
    expect tab.value("Note") == "Ask about the warranty"
  })
}

test "a one-off repair is logged without restarting any job" with test_tabs {
  play(() => {
    depot = depot_with_jobs()
    tab = depot.manager.open_tab("/settings")
    tab.type("Currency", "GBP")
    tab.click("Save")
    tab.visit("/vans/{depot.van_id}?tab=log")
    tab.click("Record a visit")
    tab.type("Odometer then", "50000")
    tab.click("Save visit")
    expect tab.is_visible("Tick a job, or say what other work was done.")
    tab.type("Other work", "New mirror")
    tab.type("Cost", "45")
    tab.click("Save visit")
    expect tab.texts(css(".work li")) == ["New mirror"] and tab.is_visible("£45.00")
    expect proposed(depot) == "2027-03-11: Oil 0, Tires 1250, Inspection 1900"
  })
}

test "changing the currency relabels a cost that's already logged" with test_tabs {
  play(() => {
    blue = depot_with_blue()
    _ = blue.manager.send(recording(blue, mark(0, 50_020), ["Oil"], cost: 70.25))
    change_settings(blue.manager, state.Settings { currency: :euros })
    tab = blue.manager.open_tab("/vans/{blue.van_id}?tab=log")
    expect tab.is_visible("1 job in 1 visit, for €70.25")
  })
}
