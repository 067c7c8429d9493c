// Due dates, when the readings are few, old or already past a job's miles. Blue read 47,200 on
// February 1 and 50,000 on March 1, and its Oil is due at 51,000.
import calls { Edit, Seen }
import test_tabs { css }
import time
import server/scenarios { wait }
import ../share/details { VanDetails }
import ../share/odometer { days_between }
import ../share/samples { day, mark }
import ./fleet_settings { Settings }
import ./helpers {
  Depot, add_job, book, booked, change_settings, depot_with_blue, edit_job, job, open_depot,
  proposed, report, saved_marks, signed_in, van_screen,
}
import ./main { play }
import ./vans
import ./visits { Report }

with scenarios

// Waits for a day of 2027, and signs in again, since that may be months off.
fn wait_until(edit depot: Depot, month: Int, day_of_month: Int) {
  date = time.Date.of(2027, month, day_of_month) else never
  wait(24h * days_between(depot.van().plan.today, date))
  depot.manager = signed_in("admin")
  depot.ann = signed_in("ann")
}

fn due(depot: Depot, name: Str) -> Text {
  forecasts = depot.van().plan.forecasts
  forecast = forecasts.first_where(it => it.job.name == name) else panic("there's no such job")
  forecast.due.map(it => "{it.date}") else "never"
}

// ## The van's pace

fn weekly_figure(depot: Depot) -> List<Text> { van_screen(depot).texts(css(".stats dd"))[2..4] }

test "a van's screen shows the guess until its readings span a week" with test_tabs {
  play(() => {
    red = open_depot()
    _ = report(red, 48_800, on: -6)
    expect weekly_figure(red) == ["700 mi", "A guess, until there's a week of readings"]
    _ = report(red, 48_600, on: -7)
    expect weekly_figure(red) == ["1,400 mi", "From 7 days of readings"]
  })
}

test "each screen says that nothing is due while a van is parked" with test_tabs {
  play(() => {
    red = open_depot()
    _ = report(red, 50_000, on: -28)
    add_job(red, job("Oil", 5_000, none, mark(-40, 46_000)))
    tab = van_screen(red)
    expect tab.is_visible("No visit is needed while this van stays parked.")
    expect tab.has_text(css(".jobs tr", showing: "Oil"), "Not while it's parked")
    for person in [red.manager, red.ann] {
      expect person.open_tab("/").texts(css(".next")) == ["Nothing is due while it's parked"]
    }
  })
}

test "a repair from years ago doesn't put a job off, unless the guess is slower" with test_tabs {
  play(() => {
    red = open_depot()
    add_job(red, job("Oil", 5_000, none, mark(-40, 46_000)))
    clutch = Report { date: day(-1_826), miles: 30_000, job_ids: [], other_work: "Clutch" }
    _ = red.manager.send(Server.visits.record(red.van_id, Seen.of(red.van().plan.jobs()), clutch))
    expect due(red, "Oil") == "2027-03-11"
    expect weekly_figure(red) == ["700 mi", "A guess, because of a long gap in the readings"]

    slower = Edit.of(red.van().details, VanDetails { name: "Red", weekly_miles: 70 })
    _ = red.manager.send(Server.vans.update(red.van_id, slower))
    expect due(red, "Oil") == "2027-05-31"
    expect weekly_figure(red) == ["77 mi", "From 1826 days of readings"]
  })
}

test "a van that's back from retirement goes by the guess" {
  play(() => {
    var blue = depot_with_blue()
    blue.manager.send(Server.vans.set_retired(blue.van_id, true))
    wait_until(edit blue, 6, 1)
    blue.manager.send(Server.vans.set_retired(blue.van_id, false))
    _ = report(blue, 50_000)
    expect due(blue, "Oil") == "2027-06-11"
    wait_until(edit blue, 6, 7)
    _ = report(blue, 50_900)
    expect due(blue, "Oil") == "2027-06-08" and due(blue, "Tires") == "2027-06-18"
  })
}

test "a van that hasn't moved for 56 days is parked, and after 57 the guess stands in" {
  play(() => {
    var blue = depot_with_blue()
    (read_on, oil) = each((26, "never"), (27, "2027-05-07"))
    wait_until(edit blue, 4, read_on)
    _ = report(blue, 50_000)
    expect due(blue, "Oil") == oil
  })
}

// ## A job that was done since the newest reading

// It's April 30, which is day 60, and nobody has read Blue since March 1.
fn blue_with_fresh_oil() -> Depot {
  var blue = depot_with_blue()
  wait_until(edit blue, 4, 30)
  edit_job(blue, "Oil", oil => { oil.last_done = mark(60, 50_000) })
  blue
}

test "a job that was done today counts from today, and the others still count from the reading" {
  play(() => {
    blue = blue_with_fresh_oil()
    expect due(blue, "Oil") == "2027-06-19" and due(blue, "Tires") == "2027-03-21"
    expect proposed(blue) == "2027-04-30: Tires 40 late, Inspection 1000"
    add_job(blue, job("Belt", 3_000, none, mark(60, 50_000)))
    expect due(blue, "Belt") == "2027-05-30"
    book(blue, day(100), ["Oil"])
    expect booked(blue) == "2027-06-09: Oil 1000"
    expect saved_marks(blue) == [mark(0, 50_000), mark(-28, 47_200)]
  })
}

test "a proposal shows that a job that was done today has all of its miles left" with test_tabs {
  play(() => {
    blue = blue_with_fresh_oil()
    change_settings(blue.manager, Settings { look_ahead: 50 })
    tab = van_screen(blue)
    expect tab.texts(css(".timing"))
      == ["40 days overdue", "Gives up 1,000 mi", "Gives up 5,000 mi"]
    expect tab.texts(css(".wear")) == ["100% used", "97% used", "0% used"]
  })
}

// ## A job that's past its miles

fn first_timing(depot: Depot) -> Text { van_screen(depot).texts(css(".timing"))[0] }

fn blue_past_its_oil() -> Depot {
  var blue = depot_with_blue()
  wait_until(edit blue, 3, 12)
  _ = report(blue, 51_100)
  blue
}

test "a job grows more overdue while its van stands past its miles" with test_tabs {
  play(() => {
    var blue = blue_past_its_oil()
    wait_until(edit blue, 6, 11)
    for week in 1..=13 {
      expect due(blue, "Oil") == "2027-03-11"
      _ = report(blue, 51_100, on: 11 + week * 7)
    }

    expect first_timing(blue) == "92 days overdue"
  })
}

test "five more miles don't change when a job fell due" with test_tabs {
  play(() => {
    var blue = blue_past_its_oil()
    wait_until(edit blue, 4, 12)
    _ = report(blue, 51_100, on: 41)
    _ = report(blue, 51_105)
    expect first_timing(blue) == "32 days overdue"
  })
}

test "a job that was short of its miles yesterday fell due yesterday" {
  play(() => {
    var blue = depot_with_blue()
    wait_until(edit blue, 3, 11)
    _ = report(blue, 50_900, on: 9)
    _ = report(blue, 51_600)
    expect due(blue, "Oil") == "2027-03-10" and due(blue, "Tires") == "2027-03-14"
  })
}

test "a new van's job fell due between its last service and the first reading" with test_tabs {
  play(() => {
    red = open_depot()
    add_job(red, job("Oil", 5_000, none, mark(-40, 42_000)))
    expect due(red, "Oil") == "2027-02-14" and first_timing(red) == "15 days overdue"
  })
}
