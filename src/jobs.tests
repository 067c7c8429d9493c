import test_tabs { css }
import server/scenarios { wait }
import ../share/samples { mark }
import ./helpers {
  Depot, add_job, add_van, change_settings, depot_with_jobs, edit_job, job, logged, open_depot,
  proposed, recording, report, van_screen,
}
import ./main { play }
import ./vans
import ./visits

with scenarios

test "the proposal follows the readings, the settings and the calendar" {
  play(() => {
    depot = depot_with_jobs()
    expect proposed(depot) == "2027-03-11: Oil 0, Tires 1250, Inspection 1900"
    _ = report(depot, 48_000, on: -10)
    expect proposed(depot) == "2027-03-06: Oil 0, Tires 1250"
    change_settings(depot.manager, state.Settings { look_ahead: 5 })
    expect proposed(depot) == "2027-03-06: Oil 0"
    wait(24h * 6)
    expect proposed(depot) == "2027-03-07: Oil 1 late, Tires 1050"
    depot.manager.send(Server.vans.set_retired(depot.van_id, true))
    expect proposed(depot) == "nothing"
  })
}

test "one van's readings and jobs don't affect another's" {
  play(() => {
    depot = depot_with_jobs()
    blue = add_van(depot.manager, "Blue")
    _ = depot.manager.send(Server.readings.add(blue, 90_000, none))
    _ = depot.manager.send(Server.jobs.add(blue, job("Oil", 100, none, mark(-9, 0))))
    expect proposed(depot) == "2027-03-11: Oil 0, Tires 1250, Inspection 1900"
  })
}

test "a job that makes no sense is refused with the reason" {
  play(() => {
    depot = depot_with_jobs()
    expect add_job(depot, job("Belt", none, none, mark(0, 0))) fails e
      and e.message.contains("how often")
    expect add_job(depot, job("oil", 9, 9, mark(0, 0))) fails e
      and e.message.contains("already has")
    expect add_job(depot, job("Belt", 9, 9, mark(0, 50_001))) fails e
      and e.message.contains("only done 50,000")
    expect add_job(depot, job("Belt", 9, 9, mark(1, 50_000))) fails e
      and e.message.contains("hasn't come")
    _ = report(depot, 48_000, on: -10)
    expect add_job(depot, job("Belt", 9, 9, each(mark(-9, 47_999), mark(-11, 48_001)))) fails e
      and e.message.contains("the 48,000 miles read on Feb 19")
  })
}

test "an edit can't say that a job was done at miles that the van hasn't reached" {
  play(() => {
    expect edit_job(depot_with_jobs(), "Brakes", it => { it.last_done = mark(0, 390_000) }) fails e
      and e.message.contains("only done 50,000")
  })
}

test "an edit can't leave a job with no interval, or with another's name" {
  play(() => {
    depot = depot_with_jobs()
    expect edit_job(depot, "Brakes", it => { it = job(it.name, none, none, it.last_done) }) fails e
      and e.message.contains("how often")
    expect edit_job(depot, "Brakes", it => { it.name = "OIL" }) fails e
      and e.message.contains("already has")
  })
}

test "a job's interval can be edited after a reading has contradicted when it was last done" {
  play(() => {
    depot = depot_with_jobs()
    _ = report(depot, 35_000, on: -150)
    edit_job(depot, "Brakes", it => { it.every_miles = 15_500 })
    expect proposed(depot) == "2027-03-06: Brakes 0, Oil 500, Tires 1750"
  })
}

test "a slip that was copied into a job doesn't put it off once the reading is removed" {
  play(() => {
    depot = open_depot()
    slip = report(depot, 60_000)
    add_job(depot, job("Oil", 6_000, none, mark(0, 60_000)))
    depot.ann.send(Server.readings.remove(depot.van_id, slip))
    expect proposed(depot) == "2027-04-30: Oil 0"
  })
}

test "a job isn't put off by miles that a late reading shows the van hadn't done" {
  play(() => {
    depot = open_depot()
    add_job(depot, job("Oil", 6_000, none, mark(-50, 49_500)))
    _ = report(depot, 46_000, on: -40)
    expect proposed(depot) == "2027-03-21: Oil 0"
  })
}

test "a job can't be changed by a driver, or from a screen that's out of date" {
  play(() => {
    Depot { manager, ann, van_id, .. } = depot_with_jobs()
    seen = copy ann.send(Server.jobs.list(van_id))[0]
    editing = Server.jobs.update(van_id, seen.id, Edit.of(seen.details, JobDetails {
      ..seen.details,
      name: "Pads",
    }))

    deleting = Server.jobs.delete(van_id, Seen.of(seen))
    expect ann.send(Server.jobs.add(van_id, seen.details)) fails e and e.kind is :forbidden
    expect ann.send(editing) fails e and e.kind is :forbidden
    expect ann.send(deleting) fails e and e.kind is :forbidden

    renamed = JobDetails { ..seen.details, name: "Discs" }
    _ = manager.send(Server.jobs.update(van_id, seen.id, Edit.of(seen.details, renamed)))
    expect manager.send(editing) fails e and e.code == "changed_elsewhere"
    expect manager.send(deleting) fails e and e.code == "changed_elsewhere"
  })
}

// ## Through the page

test "a manager adds a usual job, changes its interval and deletes it" with test_tabs {
  play(() => {
    depot = open_depot()
    tab = van_screen(depot)
    tab.click("Add a job")
    tab.click("Oil change")
    tab.type("Last done on", "2027-01-10")
    tab.type("Odometer then", "45000")
    tab.click("Add job")
    expect tab.texts(css(".jobs .two-lines > *")) == [
      "Oil change",
      "Every 6,000 mi or 6 months",
      "Jan 10, 2027",
      "At 45,000 mi",
      "Due in 10 days",
      "About Mar 11, at 51,000 mi",
    ]

    tab.click("Change Oil change")
    tab.click("Edit job")
    tab.type("Miles between", "")
    tab.click("Save")
    expect proposed(depot) == "2027-07-10: Oil change 0" and tab.is_visible("Due in 4 months")

    tab.click("Change Oil change")
    tab.click("Delete job")
    tab.click("Delete")
    expect proposed(depot) == "nothing" and tab.has_text(css(".jobs"), "No jobs yet.")
  })
}

test "a manager is shown a mileage that the readings don't allow, and corrects it" with test_tabs {
  play(() => {
    depot = open_depot()
    add_job(depot, job("Oil", 6_000, none, mark(-50, 49_500)))
    _ = report(depot, 46_000, on: -40)
    tab = van_screen(depot)
    expect tab.is_visible("At 46,000 mi")
    expect tab.texts(css(".jobs .warning")) == ["Entered as 49,500 mi, above the readings"]

    tab.click("Change Oil")
    tab.click("Edit job")
    tab.type("Odometer then", "45000")
    tab.click("Save")
    expect proposed(depot) == "2027-03-11: Oil 0" and tab.count(css(".jobs .warning")) == 0
  })
}

test "a job's form leaves out when it was last done, just while it counts from a visit"
    with test_tabs {
  play(() => {
    red = open_depot()
    add_job(red, job("Oil", 5_000, none, mark(0, 50_000)))
    visit_id = red.manager.send(recording(red, mark(0, 50_020), ["Oil"]))
    expect logged(red)[0].work[0].miles_given_up == 4_980
    tab = van_screen(red)
    tab.click("Change Oil")
    tab.click("Edit job")
    expect tab.is_visible("Job name") and not tab.is_visible("Last done on")
    tab.click("Cancel")

    red.manager.send(Server.visits.delete(red.van_id, visit_id))
    wait(10s)
    tab.click("Change Oil")
    tab.click("Edit job")
    expect tab.value("Last done on") == "2027-03-01" and tab.value("Odometer then") == "50000"
  })
}

test "a driver sees the jobs in the order that they fall due, with nothing to change"
    with test_tabs {
  play(() => {
    depot = depot_with_jobs()
    tab = van_screen(depot, person: "ann")
    expect tab.texts(css(".jobs strong")) == ["Oil", "Tires", "Inspection", "Brakes"]
    expect ["Add a job", "Change Oil", "Drivers", "More"].all(button => not tab.is_visible(button))
  })
}
