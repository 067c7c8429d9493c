import test_tabs { css }
import server/scenarios { anonymous, wait }
import ../share/samples { mark }
import ./helpers {
  Depot, add_job, depot_with_jobs, job, open_depot, report, signed_in, van_screen, with_new_van,
}
import ./main { play }
import ./vans

type FewDays = Int where 0 <= it <= 3
type FewMiles = Int where 0 <= it <= 4

test "the page can tell how the server chose when a job was last done" (
  said: (FewDays, FewMiles),
  visited: (FewDays, FewMiles)?,
  readings: [(FewDays, FewMiles); 2],
) {
  entered = mark(said.0, said.1)
  var marks = readings.map(it => mark(it.0, it.1)), visits = List<Visit>()
  if visited is some((offset, miles)) {
    work = state.Work { job_id: "1", name: "Oil", miles_given_up: none }
    visits.push(Visit { mark: mark(offset, miles), work: [work] })
    marks.push(mark(offset, miles))
  }

  counted = fitted_to(marks, job_after(visits, "1", job("Oil", 5_000, none, entered)))
  expect counted.origin(entered)
    == if visited is some(it) and (it.0, it.1) > (said.0, said.1) {
      planning.Origin.visit
    } else if odometer.lowered_to_fit(marks, entered) != entered {
      :lowered(said.1)
    } else {
      :as_entered
    }
}

test "a new fleet has no vans, and a visitor can't ask" with scenarios, test_tabs {
  play(() => {
    expect signed_in("admin").open_tab("/").is_visible("No vans yet")
    expect anonymous().send(Server.fleet.list()) fails e and e.kind is :signed_out
  })
}

test "the example in README.md gives the same visit on any date" with scenarios, test_tabs {
  play(() => {
    wait(24h * each(0, 5, 305, 365))
    tab = signed_in("admin").open_tab("/")
    tab.click("Add a van")
    tab.type("Name", "Red")
    tab.type("Miles in a usual week", "700")
    tab.type("Odometer today", "50000")
    tab.click("Add van")
    for (name, interval, miles) in [("Oil", "5000", "46000"), ("Tires", "8000", "44000")] {
      tab.click("Add a job")
      tab.type("Job name", name)
      tab.type("Miles between", interval)
      tab.type("Last done on", "2026-01-01")
      tab.type("Odometer then", miles)
      tab.click("Add job")
    }

    expect tab.is_visible("Garage visit in 10 days")
    expect tab.texts(css(".proposal li div strong, .timing"))
      == ["Oil", "Due that day", "Tires", "Gives up 1,000 mi"]
  })
}

test "a van's screen shows the visit, and what each early job gives up" with scenarios, test_tabs {
  play(() => {
    depot = depot_with_jobs()
    tab = van_screen(depot)
    expect tab.is_visible("Garage visit in 10 days")
    expect tab.is_visible("Proposed for Thursday, March 11, 2027, at about 51,000 mi")
    expect tab.texts(css(".proposal li div strong")) == ["Oil", "Tires", "Inspection"]
    expect tab.texts(css(".timing")) == ["Due that day", "Gives up 1,250 mi", "Gives up 1,900 mi"]
    expect tab.texts(css(".proposal li small")) == [
      "About Mar 11, at 51,000 mi",
      "About Mar 23, at 52,250 mi",
      "12 days early",
      "Mar 30, by the calendar",
      "19 days early",
    ]
    expect tab.texts(css(".wear")) == ["100% used", "84% used", "94% used"]
    expect tab.texts(css(".total span")) == ["3 jobs in one trip", "3,150 mi given up in all"]
  })
}

test "a van's screen shows its pace, and that an overdue job is for today"
    with scenarios, test_tabs {
  play(() => {
    depot = depot_with_jobs()
    _ = report(depot, 48_000, on: -10)
    wait(24h * 8)
    tab = van_screen(depot, person: "ann")
    expect tab.texts(css(".stats dd"))
      == ["50,000 mi", "Read 8 days ago", "1,400 mi", "From 10 days of readings", "4", "1 overdue"]
    expect tab.is_visible("Garage visit today")
    expect tab.texts(css(".timing")) == ["3 days overdue", "Gives up 650 mi", "Gives up 4,200 mi"]
  })
}

test "a printed plan has the visit, and none of the van's controls" with scenarios, test_tabs {
  play(() => {
    depot = depot_with_jobs()
    tab = van_screen(depot)
    tab.set_printing(true)
    expect ["Red", "Garage visit in 10 days", "Gives up 1,250 mi"].all(text => tab.is_visible(text))
    expect ["Print", "Record a visit", "Add a job"].all(button => not tab.is_visible(button))
  })
}

test "an open screen moves on at midnight, though nothing was saved" with scenarios, test_tabs {
  play(() => {
    depot = depot_with_jobs()
    wait(14h + 55m)
    tab = van_screen(depot)
    wait(20m)
    expect tab.is_visible("Garage visit in 9 days")
  })
}

// Beside Red, Blue has two overdue jobs, Green has one in 42 days, White has none, and Old is
// retired.
fn whole_fleet() -> Depot {
  depot = depot_with_jobs()
  [_, green, blue, old_van] =
    ["White", "Green", "Blue", "Old"].map(name => with_new_van(depot, name)) else never

  add_job(green, job("Belt", 4_200, none, mark(0, 50_000)))
  add_job(blue, job("Oil", 5_000, none, mark(-60, 44_000)))
  add_job(blue, job("Wipers", none, 1, mark(-30, 47_000)))
  add_job(old_van, job("Oil", 5_000, none, mark(-60, 44_000)))
  depot.manager.send(Server.vans.set_retired(old_van.van_id, true))
  depot
}

test "the fleet is listed by urgency, with its totals" with scenarios, test_tabs {
  play(() => {
    tab = whole_fleet().manager.open_tab("/")
    expect tab.texts(css(".van a")) == ["Blue", "Red", "Green", "White"]
    expect tab.texts(css(".next")) == [
      "Garage today: Oil, Wipers",
      "Garage in 10 days: Oil, Tires, Inspection",
      "Garage in 42 days: Belt",
      "No jobs yet",
    ]
    expect tab.texts(css(".date-tile > *")) == ["Mar", "1", "Mar", "11", "Apr", "12"]
    expect tab.texts(css(".stats dd")) == ["2", "2", "3", "0"]
    expect tab.texts(css(".van .badge")) == ["2 overdue"] and tab.is_visible("1 retired van")
  })
}

test "a van needs a reading once its newest is over a week old" with scenarios, test_tabs {
  play(() => {
    _ = depot_with_jobs()
    days = each(7, 8)
    wait(24h * days)
    tab = signed_in("admin").open_tab("/")
    expect tab.is_visible("Needs a reading") == (days == 8)
    expect tab.texts(css(".stats dd"))[3] == "{days - 7}"
  })
}

test "the timeline puts each job on its day, and shades those in the visit"
    with scenarios, test_tabs {
  play(() => {
    depot = open_depot()
    for days in [21, 42, 63, 85] {
      add_job(depot, job("In {days}", days * 100, none, mark(0, 50_000)))
    }

    tab = depot.manager.open_tab("/")
    expect tab.count(css(".dot")) == 3 and tab.count(css(".dot.gathered")) == 2
    expect tab.attribute(css(".band"), "style") == "left: 25%; width: 25%;"
    expect tab.attribute(css(".dot:not(.gathered)"), "style") == "left: 75%;"
  })
}

test "a driver's reading moves the visit, on the manager's screen too" with scenarios, test_tabs {
  play(() => {
    depot = whole_fleet()
    (phone, office) = (depot.ann.open_tab("/"), depot.manager.open_tab("/"))
    expect phone.texts(css("main h2")) == ["Red"] and not phone.is_visible("Add a van")
    phone.type("Odometer reading", "50400")
    phone.click("Save reading")
    expect phone.is_visible("50,400 mi, read today")
    expect phone.is_visible("Garage in 6 days: Oil, Tires")
    expect scenarios.becomes_true(10s, () => office.is_visible("Garage in 6 days: Oil, Tires"))
  })
}
