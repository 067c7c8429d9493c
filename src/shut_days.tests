// How the days when the garage is shut move a proposal. Blue's Oil is due on Thursday, March 11.
import test_tabs { BrowserTab, css }
import server/scenarios { kill, start, wait }
import ../share/odometer { days_between }
import ../share/opening { ShutDays, Weekday }
import ../share/samples { day, march, mark }
import ./fleet_settings { Settings }
import ./helpers {
  Depot, add_job, book, booked, change_settings, depot_with_blue, edit_job, job, logged, open_depot,
  proposed, recording, report, saved_booking, signed_in, van_screen, with_new_van,
}
import ./main { play }

with scenarios

fn shut(depot: Depot, shut_days: ShutDays) {
  change_settings(depot.manager, Settings { shut_days })
}

test "with weekends shut, a Thursday's proposal stays, and a Saturday's moves to Friday" {
  play(() => {
    blue = depot_with_blue()
    shut(blue, [:saturday, :sunday])
    expect proposed(blue) == "2027-03-11: Oil 0, Tires 1000"
    kill()
    start([])
    edit_job(blue, "Oil", oil => { oil.every_miles = 5_200 })
    expect proposed(blue) == "2027-03-12 from 2027-03-13: Oil 100, Tires 900"
  })
}

test "shutting a proposal's day moves it but no due date, and opening the day puts it back" {
  play(() => {
    blue = depot_with_blue()
    before = blue.van().plan
    shut(blue, [:thursday])
    expect proposed(blue) == "2027-03-10 from 2027-03-11: Oil 100, Tires 1100"
    expect blue.van().plan.forecasts == before.forecasts
    shut(blue, [])
    expect blue.van().plan == before
  })
}

test "the look-ahead counts from the day that a proposal was moved from" {
  play(() => {
    blue = depot_with_blue()
    (look_ahead, jobs) = each((10, "Oil 100, Tires 1100"), (9, "Oil 100"))
    change_settings(blue.manager, Settings { look_ahead, shut_days: [:thursday] })
    expect proposed(blue) == "2027-03-10 from 2027-03-11: {jobs}"
  })
}

test "a proposal moves past several shut days, and stays on the only open one" {
  play(() => {
    blue = depot_with_blue()
    shut(blue, [:wednesday, :thursday, :friday, :saturday])
    expect proposed(blue) == "2027-03-09 from 2027-03-11: Oil 200, Tires 1200"
    shut(blue, [:monday, :tuesday, :wednesday, :friday, :saturday, :sunday])
    expect proposed(blue) == "2027-03-11: Oil 0, Tires 1000"
  })
}

test "a van is booked for a shut day, and the booking stays when more are shut" {
  play(() => {
    blue = depot_with_blue()
    shut(blue, [:thursday])
    book(blue, march(11), ["Oil", "Tires"])
    expect proposed(blue) == "2027-05-10: Inspection 0"
    booking = saved_booking(blue)
    shut(blue, [:monday, :tuesday, :thursday])
    expect saved_booking(blue) == booking and booked(blue) == "2027-03-11: Oil 0, Tires 1000"
    expect proposed(blue) == "2027-05-09 from 2027-05-10: Inspection 100"
  })
}

test "a reading and a visit are saved on a shut day" {
  play(() => {
    blue = depot_with_blue()
    shut(blue, [:monday])
    _ = report(blue, 50_010)
    _ = blue.manager.send(recording(blue, mark(0, 50_020), ["Oil"]))
    expect logged(blue).map(visit => visit.mark) == [mark(0, 50_020)]
  })
}

// ## On the page

test "a van's screen says when its proposal has been moved, and counts from the new day"
    with test_tabs {
  play(() => {
    blue = depot_with_blue()
    shut(blue, [:saturday, :sunday])
    tab = van_screen(blue)
    expect tab.is_visible("Garage visit in 10 days") and tab.count(css(".shut")) == 0

    shut(blue, [:thursday])
    wait(10s)
    expect tab.is_visible("Proposed for Wednesday, March 10, 2027, at about 50,900 mi")
    expect tab.texts(css(".shut"))
      == ["Moved from Thursday, March 11, 2027, when the garage is shut."]
    expect tab.texts(css(".timing")) == ["Gives up 100 mi", "Gives up 1,100 mi"]
    expect tab.texts(css(".proposal li small")) == [
      "About Mar 11, at 51,000 mi",
      "1 day early",
      "About Mar 21, at 52,000 mi",
      "11 days early",
    ]
    expect tab.is_visible("1,200 mi given up in all")
  })
}

test "a driver sees the new day, and the booking form starts with it" with test_tabs {
  play(() => {
    blue = depot_with_blue()
    shut(blue, [:saturday, :sunday])
    edit_job(blue, "Oil", oil => { oil.every_miles = 5_200 })
    phone = blue.ann.open_tab("/")
    expect phone.texts(css(".date-tile > *, .next"))
      == ["Mar", "12", "Garage in 11 days: Oil, Tires"]
    phone.visit("/vans/{blue.van_id}")
    expect phone.is_visible("Moved from Saturday, March 13, 2027, when the garage is shut.")

    tab = van_screen(blue)
    tab.click("Book a visit")
    expect tab.value("Day") == "2027-03-12"
    tab.click("Save booking")
    expect booked(blue) == "2027-03-12: Oil 100, Tires 900"
  })
}

test "an overdue job is still proposed for a shut today, with a warning" with test_tabs {
  play(() => {
    blue = depot_with_blue()
    shut(blue, [:saturday, :sunday])
    wait(24h * each(12, 13))
    tab = van_screen(blue)
    expect tab.is_visible("Garage visit today")
    expect tab.texts(css(".shut"))
      == ["The garage is shut that day, but waiting for it to open would make this visit late."]
  })
}

fn warnings(tab: BrowserTab) -> Int {
  tab.screen().split_text("The garage is shut that day").list().size - 1
}

test "a first screen warns of a proposal that stays on a shut day, until it's booked"
    with test_tabs {
  play(() => {
    person = each("ann", "admin")
    blue = depot_with_blue()
    shut(blue, [:saturday, :sunday])
    edit_job(blue, "Oil", oil => { oil.every_miles = 5_200 })
    early = signed_in(person).open_tab("/")
    expect early.is_visible("Garage in 11 days: Oil, Tires") and warnings(early) == 0
    early.close()

    wait(24h * 12)
    tab = signed_in(person).open_tab("/")
    expect tab.is_visible("Garage today: Oil, Tires") and warnings(tab) == 1
    book(blue, march(13), ["Oil", "Tires"])
    wait(10s)
    expect tab.is_visible("Garage today: Oil, Tires") and warnings(tab) == 0
  })
}

type Soon = Int where 0 <= it <= 3
data DrawnBooking { on: Soon, has_oil: Bool }

// Today is Monday. Oil falls due from yesterday to Wednesday, and Friday to Sunday are open.
test "each screen that shows a proposal warns just if the garage is shut that day" (
  is_open: [Bool; 4],
  days_after_yesterday: Soon,
  booking: DrawnBooking?,
) with test_tabs {
  set_time_limit(5m)
  play(() => {
    red = open_depot()
    due_on = days_after_yesterday - 1
    add_job(red, job("Oil", 1_000 + due_on * 100, none, mark(-10, 49_000)))
    shut_on = [0, 1, 2, 3].filter(offset => not is_open[offset])
    shut(red, ShutDays.of(shut_on.map(offset => Weekday.all[offset])) else never)
    if booking is some(it) {
      book(red, day(it.on), if it.has_oil { ["Oil"] } else { [] })
    }

    is_warned = red.van().plan.proposal is some(it) and shut_on.has(days_between(day(0), it.date))
    for (person, path) in [(red.ann, "/"), (red.manager, "/"), (red.ann, "/vans/{red.van_id}")] {
      expect warnings(person.open_tab(path)) == if is_warned { 1 } else { 0 }
    }
  })
}

test "the fleet's order, totals and timeline go by the new days" with test_tabs {
  play(() => {
    blue = depot_with_blue()
    [red, green] = ["Red", "Green"].map(name => with_new_van(blue, name)) else never
    book(red, march(10), [])
    for name in ["Belt", "Pads"] { add_job(green, job(name, 3_100, none, mark(0, 50_000))) }
    tab = blue.manager.open_tab("/")
    expect tab.texts(css(".van a")) == ["Red", "Blue", "Green"]
    expect tab.texts(css(".stats dd")) == ["0", "2", "1", "0"]

    // Green is due in 31 days, on a Thursday too.
    shut(blue, [:tuesday, :wednesday, :thursday, :friday, :saturday, :sunday])
    wait(10s)
    expect tab.texts(css(".van a")) == ["Blue", "Red", "Green"]
    expect tab.texts(css(".date-tile b")) == ["8", "10", "29"]
    expect tab.texts(css(".stats dd")) == ["0", "3", "2", "0"]
    expect tab.count(css(`.garage[style^="left: 8.33"], .garage[style^="left: 33.33"]`)) == 2
  })
}
