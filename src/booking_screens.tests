// Bookings, through the page.
import calls
import test_tabs { BrowserTab, css }
import server/scenarios { wait }
import ../share/samples { day, march, mark }
import ./helpers {
  add_job, book, booked, booked_blue, canceling, delete_job, depot_with_blue, invited, job,
  job_named, logged, move_to, open_depot, proposed, report, saved_booking, signed_in, van_screen,
  with_new_van,
}
import ./main { play }
import ./vans
import ./bookings

with scenarios, test_tabs

fn booked_jobs(tab: BrowserTab) -> List<Text> {
  tab.texts(css(".booked-jobs strong, .booked-jobs .figure"))
}

// ## A van's screen

test "a van's screen shows the booking beside the proposal, and a manager cancels it" {
  play(() => {
    blue = booked_blue()
    tab = van_screen(blue)
    expect tab.texts(css("article h2")) == ["Booked visit in 8 days", "Garage visit in 70 days"]
    expect tab.is_visible("Booked for Tuesday, March 9, 2027") and tab.is_visible("Drop off by 8")
    expect booked_jobs(tab) == ["Oil", "Gives up 200 mi", "Tires", "Gives up 1,200 mi"]
    expect tab.count(css(".flag")) == 0

    tab.click("Cancel booking")
    tab.click("Cancel it")
    expect tab.texts(css("article h2")) == ["Garage visit in 10 days"]
  })
}

test "a job that's booked too late is flagged, and its proposal says that it's also booked" {
  play(() => {
    blue = booked_blue()
    wait(24h * 2)
    _ = report(blue, 50_800)
    tab = van_screen(blue)
    expect tab.texts(css(".flag")) == ["Booked 5 days late"]
    expect booked_jobs(tab) == ["Oil", "5 days late", "Tires", "Gives up 480 mi"]
    expect tab.texts(css(".proposal li > div > *"))
      == ["Oil", "About Mar 4, at 51,000 mi", "Also booked for Mar 9"]
  })
}

test "a booking with two late jobs is flagged for the later, and both are proposed" {
  play(() => {
    blue = depot_with_blue()
    book(blue, march(25), ["Oil", "Tires"])
    tab = van_screen(blue)
    expect booked_jobs(tab) == ["Oil", "14 days late", "Tires", "4 days late"]
    expect tab.texts(css(".flag")) == ["Booked 14 days late"]
    expect proposed(blue) == "2027-03-11: Oil 0, Tires 1000"
    expect tab.texts(css(".also-booked")) == ["Also booked for Mar 25", "Also booked for Mar 25"]
  })
}

test "a booking is flagged once its day has passed, and as late when it's moved to today" {
  play(() => {
    blue = booked_blue()
    wait(24h * 11)
    tab = van_screen(blue)
    expect tab.texts(css(".flag")) == ["Booking has passed"]
      and booked_jobs(tab) == ["Oil", "Tires"]
    expect tab.is_visible("Garage visit today") and tab.count(css(".also-booked")) == 0
    expect tab.count(css(".proposal .urgent")) == 1

    move_to(blue, march(12))
    wait(10s)
    expect tab.texts(css(".flag")) == ["Booked 1 day late"]
    expect booked_jobs(tab) == ["Oil", "1 day late", "Tires", "Gives up 900 mi"]
    expect tab.is_visible("Garage visit in 59 days") and tab.count(css(".proposal .urgent")) == 0
  })
}

test "a manager adds an offered job in one step, and a driver has nothing to press" {
  play(() => {
    blue = depot_with_blue()
    book(blue, march(9), ["Oil"])
    phone = van_screen(blue, person: "ann")
    expect booked_jobs(phone) == ["Oil", "Gives up 200 mi"]
    expect phone.count(css(".booking button")) == 0

    tab = van_screen(blue)
    expect tab.texts(css(".offers strong, .offers .figure")) == ["Tires", "Would give up 1,200 mi"]
    tab.click("Add Tires to the booking")
    expect booked(blue) == "2027-03-09: Oil 200, Tires 1200" and tab.count(css(".offers")) == 0
  })
}

test "a van whose jobs are all covered isn't said to be parked" {
  play(() => {
    blue = depot_with_blue()
    book(blue, march(9), ["Oil", "Tires", "Inspection"])
    tab = van_screen(blue)
    expect tab.is_visible("Print") and not tab.screen().contains("parked")
  })
}

test "a manager is stopped from canceling a booking that was moved as they decided" {
  play(() => {
    blue = booked_blue()
    tab = van_screen(blue)
    tab.click("Cancel booking")
    move_to(blue, march(10))
    wait(each(0s, 1m))
    tab.click("Cancel it")
    expect booked(blue).starts_with("2027-03-10") and tab.has_text(css("body"), "changed")
  })
}

// ## The forms

fn form_figures(tab: BrowserTab) -> List<Text> { tab.texts(css("dialog .figure")) }

test "the form starts from the proposal, and shows how early or late each job would be" {
  play(() => {
    blue = depot_with_blue()
    tab = van_screen(blue)
    tab.click("Book a visit")
    expect tab.value("Day") == "2027-03-11"
    expect form_figures(tab) == ["Gives up 0 mi", "Gives up 1,000 mi", "Would give up 6,000 mi"]
    tab.type("Day", "2027-03-14")
    expect form_figures(tab) == ["3 days late", "Gives up 700 mi", "Would give up 5,700 mi"]

    tab.type("Day", "2027-03-09")
    tab.type("Message for drivers", "a".repeat(201))
    tab.click("Save booking")
    expect tab.is_visible("Keep this to 200 characters.")
    tab.type("Message for drivers", "Drop off by 8")
    tab.set_network(each(:ok, :lost_reply(1)))
    tab.click("Save booking")
    wait(45s)
    expect tab.count(css("dialog")) == 0 and not tab.is_visible("Book a visit")
    expect booked(blue) == "2027-03-09: Oil 200, Tires 1200" and tab.is_visible("Drop off by 8")
  })
}

test "a van with no jobs is booked for a repair, once a day with room is chosen" {
  play(() => {
    tab = van_screen(with_new_van(booked_blue(), "Red"))
    tab.click("Book a visit")
    tab.type("Day", "2027-03-09")
    tab.click("Save booking")
    expect tab.is_visible("That day is full. Already booked: Blue.")
    tab.type("Day", "2027-03-10")
    tab.click("Save booking")
    expect tab.is_visible("Booked visit in 9 days")
      and tab.is_visible("No recurring jobs are booked.")
  })
}

test "a manager moves a booking and changes its jobs" {
  play(() => {
    blue = booked_blue()
    tab = van_screen(blue)
    tab.click("Change booking")
    tab.type("Day", "2027-03-13")
    tab.click(css("label", text: "Oil"))
    expect form_figures(tab)
      == ["Would be 2 days late", "Gives up 800 mi", "Would give up 5,800 mi"]
    tab.click("Save booking")
    expect booked(blue) == "2027-03-13: Tires 800" and tab.is_visible("Drop off by 8")

    tab.click("Cancel booking")  // Their own change doesn't stop them.
    tab.click("Cancel it")
    expect booked(blue) == "nothing"
  })
}

test "a new message doesn't undo a move that was made while its form was open" {
  play(() => {
    blue = booked_blue()
    tab = van_screen(blue)
    tab.click("Change booking")
    tab.type("Message for drivers", "Drop off by 9")
    move_to(blue, march(10))
    wait(each(0s, 1m))
    tab.click("Save booking")
    expect saved_booking(blue).message == "Drop off by 8" and tab.value("Day") == "2027-03-10"
    tab.click("Save booking")
    expect saved_booking(blue).message == "Drop off by 9" and saved_booking(blue).date == march(10)
  })
}

test "a form whose booking has been canceled says so, and doesn't bring it back" {
  play(() => {
    blue = booked_blue()
    tab = van_screen(blue)
    tab.click("Change booking")
    tab.type("Day", "2027-03-10")
    blue.manager.send(canceling(blue))
    wait(each(0s, 1m))
    tab.click("Save booking")
    expect tab.screen().contains("That booking has been canceled or recorded.")
    expect booked(blue) == "nothing"
  })
}

test "a booking can still be saved if a ticked job is deleted while its form is open" {
  play(() => {
    is_new = each(true, false)
    blue = if is_new { depot_with_blue() } else { booked_blue() }
    tab = van_screen(blue)
    tab.click(if is_new { "Book a visit" } else { "Change booking" })
    tab.type("Day", "2027-03-10")
    tab.click(css("label", text: "Inspection"))
    (deleted, left) =
      each(("Inspection", "Oil 100, Tires 1100"), ("Oil", "Tires 1100, Inspection 6100"))
    delete_job(blue, deleted)
    wait(10s)
    tab.click("Save booking")
    if not is_new and deleted == "Oil" {
      // That changed the saved booking, so the first press is refused.
      expect booked(blue) == "2027-03-09: Tires 1200"
      tab.click("Keep mine")
      tab.click("Save booking")
    }

    expect booked(blue) == "2027-03-10: {left}"
  })
}

// ## Recording it

test "the booked visit's form starts with its jobs and its day, or today if that's sooner" {
  play(() => {
    blue = booked_blue()
    (days, date) = each((2, march(3)), (8, march(9)), (11, march(9)))
    wait(24h * days)
    tab = van_screen(blue)
    tab.click("Record booked visit")
    expect tab.value("Day") == "{date}"
    tab.type("Odometer then", "50800")
    tab.click("Save visit")
    expect logged(blue).map(visit => visit.work.map(it => it.name)) == [["Oil", "Tires"]]
    expect booked(blue) == "nothing" and tab.count(css("dialog, .booking")) == 0
  })
}

test "the booked visit's form follows the booking until it's touched, even past a deleted job" {
  play(() => {
    blue = booked_blue()
    tab = van_screen(blue)
    tab.click("Record booked visit")
    delete_job(blue, "Oil")
    wait(10s)
    (seen, inspection) = (calls.Seen.of(blue.van().plan.booking), job_named(blue, "Inspection"))
    blue.manager.send(Server.bookings.add_job(blue.van_id, seen, inspection.id))
    wait(10s)
    expect tab.texts(css("dialog label:has(:checked)")) == ["Tires", "Inspection"]
  })
}

test "the form for any other visit says that the booking will stay" {
  play(() => {
    blue = booked_blue()
    tab = van_screen(blue)
    tab.click("Record a visit")
    expect tab.has_text(css("dialog"), "The booking for Mar 9 will stay.")
    tab.type("Odometer then", "50000")
    tab.click(css("label", text: "Inspection"))
    tab.click("Save visit")
    expect logged(blue).map(visit => visit.work.map(it => it.name)) == [["Inspection"]]
    expect booked(blue) == "2027-03-09: Oil 200, Tires 1200"
  })
}

test "a manager is stopped if the booking is moved or canceled while they record it" {
  play(() => {
    blue = booked_blue()
    tab = van_screen(blue)
    tab.click("Record booked visit")
    tab.type("Odometer then", "50100")
    is_moved = each(true, false)
    if is_moved { move_to(blue, march(10)) } else { blue.manager.send(canceling(blue)) }
    wait(each(0s, 1m))
    tab.click("Save visit")
    expect tab.has_text(css("dialog"), if is_moved { "changed" } else { "has been canceled" })
    expect logged(blue).is_empty() and tab.value("Odometer then") == "50100"
    tab.click("Save visit")
    expect logged(blue).is_empty() != is_moved
  })
}

// ## The first screen

fn trips(tab: BrowserTab) -> List<Text> { tab.texts(css(".kind, .flag, .next")) }

test "the fleet is ordered by each van's earlier day, and its totals count the bookings" {
  play(() => {
    blue = booked_blue()
    [red, green, white] = ["Red", "Green", "White"].map(name => with_new_van(blue, name)) else never
    add_job(red, job("Belt", 900, none, mark(0, 50_000)))
    add_job(green, job("Pads", 500, none, mark(0, 50_000)))
    add_job(green, job("Discs", 3_000, none, mark(0, 50_000)))
    book(green, march(20), ["Pads", "Discs"])
    book(white, march(2), [])

    tab = blue.manager.open_tab("/")
    expect tab.texts(css(".van a")) == ["White", "Green", "Blue", "Red"]
    expect trips(tab) == [
      "Booked", "Garage tomorrow",
      "Proposed", "Garage in 5 days: Pads",
      "Booked 14 days late", "Garage in 19 days: Pads, Discs",
      "Booked", "Garage in 8 days: Oil, Tires",
      "Proposed", "Garage in 70 days: Inspection",
      "Proposed", "Garage in 9 days: Belt",
    ]
    expect tab.texts(css(".date-tile.booked b")) == ["2", "20", "9"]
    expect tab.texts(css(".stats dd")) == ["0", "4", "1", "0"]
  })
}

test "a job that's due on the booked day is offered, and is proposed after the booking" {
  play(() => {
    blue = depot_with_blue()
    book(blue, march(11), ["Tires"])
    expect proposed(blue) == "2027-03-11: Oil 0"
    expect van_screen(blue).texts(css(".offers strong, .offers .figure"))
      == ["Oil", "Would give up 0 mi"]

    tab = blue.manager.open_tab("/")
    expect trips(tab)
      == ["Booked", "Garage in 10 days: Tires", "Proposed", "Garage in 10 days: Oil"]
    expect tab.texts(css(".stats dd")) == ["0", "1", "0", "0"]
  })
}

test "a van that's booked in 30 days is counted as due, and one in 31 isn't" {
  play(() => {
    red = open_depot()
    book(red, march(31), [])
    expect red.manager.open_tab("/").texts(css(".stats dd")) == ["0", "1", "0", "0"]
    move_to(red, day(31))
    expect red.manager.open_tab("/").texts(css(".stats dd")) == ["0", "0", "0", "0"]
  })
}

test "a late booking says Booked once, to a manager and to a driver" {
  play(() => {
    blue = depot_with_blue()
    book(blue, march(16), ["Oil"])
    tab = signed_in(each("admin", "ann")).open_tab("/")
    expect tab.texts(css(".kind, .flag")) == ["Proposed", "Booked 5 days late"]
  })
}

test "a booking that has passed is flagged at the top of the fleet, and isn't in its totals" {
  play(() => {
    book(with_new_van(depot_with_blue(), "Red"), march(9), [])
    wait(24h * 11)
    tab = signed_in("admin").open_tab("/")
    expect trips(tab) == [
      "Booked",
      "Booking has passed",
      "Garage 3 days ago",
      "Proposed",
      "Garage today: Oil, Tires",
    ]
    expect tab.texts(css(".stats dd")) == ["1", "1", "1", "2"]
      and tab.count(css(".booked-day")) == 0
  })
}

test "the timeline marks the booked day, and the jobs that it covers" {
  play(() => {
    blue = depot_with_blue()
    book(blue, march(22), ["Tires", "Inspection"])
    tab = blue.manager.open_tab("/")
    expect tab.attribute(css(".booked-day"), "style") == "left: 25%;"
    expect tab.count(css(".dot.gathered")) == 2
    expect tab.attribute(css(".dot.covered"), "aria-label") == "Inspection: May 10, by the calendar"
  })
}

test "a driver's first screen gets their van's booking, and another driver's doesn't" {
  play(() => {
    (blue, (bo, bo_id)) = (depot_with_blue(), invited("bo"))
    blue.manager.send(Server.vans.set_driver(with_new_van(blue, "Red").van_id, bo_id, true))
    (anns_phone, bos_phone) = (blue.ann.open_tab("/"), bo.open_tab("/"))
    before = bos_phone.screen()
    book(blue, march(9), ["Oil", "Tires"], message: "Drop off by 8")
    wait(10s)
    expect trips(anns_phone)
      == ["Booked", "Garage in 8 days: Oil, Tires", "Proposed", "Garage in 70 days: Inspection"]
    expect anns_phone.texts(css(".date-tile.booked > *, .message")) == ["Mar", "9", "Drop off by 8"]
    expect bos_phone.screen() == before
  })
}
