// Bookings, through the page.
import test_tabs { BrowserTab, css }
import server/scenarios { wait }
import ./account { signed_in }
import ./bookings { book, booked, booked_blue, depot_with_blue, march, move_to }
import ./main { play }
import ./readings { report }
import ./vans { Depot }

with scenarios, test_tabs

fn van_screen(depot: Depot, person: Str = "admin") -> BrowserTab {
  signed_in(person).open_tab("/vans/{depot.van_id}")
}

fn booked_jobs(tab: BrowserTab) -> List<Text> {
  tab.texts(css(".booked-jobs strong, .booked-jobs .figure"))
}

// ## A van's screen

test "a van's screen shows the booking beside the proposal, and a manager cancels it" {
  play(() => {
    blue = booked_blue()
    tab = van_screen(blue)
    expect tab.texts(css("article h2")) == ["Booked visit in 8 days", "Garage visit in 70 days"]
    expect tab.is_visible("Booked for Tuesday, March 9, 2027") and tab.is_visible("Drop off by 8")
    expect booked_jobs(tab) == ["Oil", "Gives up 200 mi", "Tires", "Gives up 1,200 mi"]
    expect tab.count(css(".flag")) == 0

    tab.click("Cancel booking")
    tab.click("Cancel it")
    expect tab.texts(css("article h2")) == ["Garage visit in 10 days"]
  })
}

test "a job that's booked too late is flagged, and its proposal says that it's also booked" {
  play(() => {
    blue = booked_blue()
    wait(24h * 2)
    _ = report(blue, 50_800)
    tab = van_screen(blue)
    expect tab.texts(css(".flag")) == ["Booked 5 days late"]
    expect booked_jobs(tab) == ["Oil", "5 days late", "Tires", "Gives up 480 mi"]
    expect tab.texts(css(".visit li > div > *"))
      == ["Oil", "About Mar 4, at 51,000 mi", "Also booked for Mar 9, which is too late"]
  })
}

test "a booking is flagged once its day has passed, and as late when it's moved to today" {
  play(() => {
    blue = booked_blue()
    wait(24h * 11)
    tab = van_screen(blue)
    expect tab.texts(css(".flag")) == ["Booking has passed"]
      and booked_jobs(tab) == ["Oil", "Tires"]
    expect tab.is_visible("Garage visit today") and tab.count(css(".also-booked")) == 0
    expect tab.count(css(".visit .urgent")) == 1

    move_to(blue, march(12))
    wait(10s)
    expect tab.texts(css(".flag")) == ["Booked 1 day late"]
    expect booked_jobs(tab) == ["Oil", "1 day late", "Tires", "Gives up 900 mi"]
    expect tab.is_visible("Garage visit in 59 days") and tab.count(css(".visit .urgent")) == 0
  })
}

test "a manager adds an offered job in one step, and a driver has nothing to press" {
  play(() => {
    blue = depot_with_blue()
    book(blue, march(9), ["Oil"])
    phone = van_screen(blue, person: "ann")
    expect booked_jobs(phone) == ["Oil", "Gives up 200 mi"]
    expect phone.count(css(".booking button")) == 0

    tab = van_screen(blue)
    expect tab.texts(css(".offers strong, .offers .figure")) == ["Tires", "Would give up 1,200 mi"]
    tab.click("Add Tires to the booking")
    expect booked(blue) == "2027-03-09: Oil 200, Tires 1200" and tab.count(css(".offers")) == 0
  })
}

test "a van whose jobs are all covered isn't said to be parked" {
  play(() => {
    blue = depot_with_blue()
    book(blue, march(9), ["Oil", "Tires", "Inspection"])
    tab = van_screen(blue)
    expect tab.is_visible("Print") and not tab.screen().contains("parked")
  })
}

test "a manager is stopped from canceling a booking that was moved as they decided" {
  play(() => {
    blue = booked_blue()
    tab = van_screen(blue)
    tab.click("Cancel booking")
    move_to(blue, march(10))
    wait(each(0s, 1m))
    tab.click("Cancel it")
    expect booked(blue).starts_with("2027-03-10") and tab.has_text(css("body"), "changed")
  })
}
