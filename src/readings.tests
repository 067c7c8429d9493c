import test_tabs { BrowserTab, css }
import server/scenarios { kill, start, wait }
import ../share/samples { day, mark }
import ./helpers { Depot, add_van, change_settings, invited, open_depot, report, saved_marks }
import ./main { play }
import ./vans

with scenarios

test "a reading that can't be true is refused, and the driver is told why" {
  play(() => {
    depot = open_depot()
    wait(24h)
    expect report(depot, 49_999) fails e
      and e.message.starts_with("That's below the 50,000 miles read on Mar 1, 2027.")
    expect report(depot, 50_001, on: -1) fails e
      and e.message.starts_with("That's above the 50,000 miles")
    expect report(depot, 50_100, on: 2) fails e and e.message == "That day hasn't come yet."
    _ = report(depot, 50_000)
    _ = report(depot, 49_000, on: -9)
    expect saved_marks(depot) == [mark(1, 50_000), mark(0, 50_000), mark(-9, 49_000)]
  })
}

test "a driver can't enter or list readings for a van that isn't theirs" {
  play(() => {
    Depot { manager, ann, .. } = open_depot()
    blue = add_van(manager, "Blue")
    expect ann.send(Server.readings.add(blue, 50_100, none)) fails e
      and e.message == "That isn't one of your vans."
    expect ann.send(Server.readings.list(blue)) fails e and e.kind is :not_found
  })
}

test "a retired van takes no readings, even from a manager" {
  play(() => {
    Depot { manager, van_id, .. } = open_depot()
    manager.send(Server.vans.set_retired(van_id, true))
    expect manager.send(Server.readings.add(van_id, 50_100, none)) fails e
      and e.message.contains("retired")
  })
}

test "a driver removes only their own readings, and nobody removes a van's last" {
  play(() => {
    depot = open_depot()
    Depot { manager, ann, van_id, .. } = depot
    remove_first = Server.readings.remove(van_id, ann.send(Server.readings.list(van_id))[0].id)
    slip = report(depot, 501_000)
    expect ann.send(Server.readings.list(van_id)).map(it => it.may_remove) == [true, false]
    expect ann.send(remove_first) fails e and e.message.contains("Only a manager")
    ann.send(Server.readings.remove(van_id, slip))
    expect manager.send(remove_first) fails e and e.message.contains("only reading")
    expect saved_marks(depot) == [mark(0, 50_000)]
  })
}

test "a manager removes a driver's reading, and another driver can't" {
  play(() => {
    (depot, (bo, bo_id)) = (open_depot(), invited("bo"))
    depot.manager.send(Server.vans.set_driver(depot.van_id, bo_id, true))
    removing = Server.readings.remove(depot.van_id, report(depot, 501_000))
    expect bo.send(removing) fails e and e.message.contains("Only a manager")
    depot.manager.send(removing)
    expect saved_marks(depot) == [mark(0, 50_000)]
  })
}

test "today is the date in the fleet's time zone" {
  play(() => {
    depot = open_depot()
    change_settings(depot.manager, state.Settings { zone: "Pacific/Auckland" })
    wait(3h)
    _ = report(depot, 50_100)
    expect saved_marks(depot)[0] == mark(1, 50_100)
  })
}

test "a reading is saved once, through crashes, retries and a restart" {
  play(() => {
    depot = open_depot()
    same_call = depot.ann.with_header("idempotency-key", "k1")
    adding = Server.readings.add(depot.van_id, 50_100, day(0))
    _ = simulate(() => same_call.post_call(adding))
    _ = same_call.send(adding)
    kill()
    start([])
    expect saved_marks(depot) == [mark(0, 50_100), mark(0, 50_000)]
  })
}

// ## Through the page

test "a driver enters readings, and is stopped at each mistake" with test_tabs {
  play(() => {
    depot = open_depot()
    wait(24h)
    tab = depot.ann.open_tab("/vans/{depot.van_id}?tab=readings")
    tab.type("Odometer reading", "49900")
    tab.click("Save reading")
    expect tab.has_text(css("form"), "That's below the 50,000 miles read on Mar 1, 2027.")

    tab.type("Odometer reading", "501200")
    tab.click("Save reading")
    expect tab.is_visible("That's 451,200 mi more than was read yesterday.")
    tab.click("Let me check")
    tab.type("Odometer reading", "50,120")
    tab.click("Save reading")

    tab.type("Odometer reading", "49900")
    tab.click("It's for an earlier day")
    tab.type("Read on", "2027-02-27")
    tab.click("Save reading")
    expect tab.texts(css("td")).filter(text => text != "").join(" | ")
      == "Mar 2, 2027 | ann | 50,120 mi | Mar 1, 2027 | Admin | 50,000 mi | Feb 27, 2027 | ann | 49,900 mi"

    expect not tab.is_visible("Remove 50,000 mi")
    tab.click("Remove 50,120 mi")
    tab.click("Remove it")
    expect saved_marks(depot) == [mark(0, 50_000), mark(-2, 49_900)]
  })
}

test "a driver is told if a higher reading from the same day still counts" with test_tabs {
  play(() => {
    tab = open_depot().ann.open_tab("/")
    tab.type("Odometer reading", "49950")
    tab.click("Save reading")
    expect tab.has_text(css(".toast"), "Saved, but that day's 50,000 mi counts until it's removed.")
    expect tab.is_visible("50,000 mi, read today")
  })
}

fn type_in(depot: Depot, reading: Mark) -> BrowserTab {
  tab = depot.ann.open_tab("/")
  tab.type("Odometer reading", "{reading.miles}")
  tab.click("It's for an earlier day")
  tab.type("Read on", "{reading.date}")
  tab.click("Save reading")
  tab
}

test "a driver is asked about a late reading that has lost a digit" with test_tabs {
  play(() => {
    depot = open_depot()
    tab = type_in(depot, mark(-10, 4_900))
    expect tab.is_visible("That's 45,100 mi less than was read today.")
    expect saved_marks(depot).size == 1
    tab.click("Yes, save it")
    expect saved_marks(depot).size == 2
  })
}

type Offset = Int where -5 <= it <= 2
type Hundreds = Int where -40 <= it <= 40

test "the page asks just if a reading is over 1,000 miles a day from another" (
  offset: Offset,
  slip: Hundreds,
) with test_tabs {
  set_time_limit(5m)
  (marks, reading) = ([mark(-3, 49_700), mark(0, 50_000)], mark(offset, 50_000 + slip * 100))
  if odometer.contradiction(marks, reading) is not none { return }
  is_far = marks.any(other => {
    days = odometer.days_between(other.date, reading.date).abs()
    (reading.miles - other.miles).abs() > 1_000 * max(1, days)
  })

  play(() => {
    depot = open_depot()
    _ = report(depot, 49_700, on: -3)
    wait(48h)
    expect type_in(depot, reading).is_visible("Let me check") == is_far
    expect saved_marks(depot).size == if is_far { 2 } else { 3 }
  })
}

test "a driver is told if a late reading is below another from its day" with test_tabs {
  play(() => {
    depot = open_depot()
    _ = report(depot, 49_000, on: -10)
    tab = type_in(depot, mark(-10, 48_900))
    expect tab.has_text(css(".toast"), "Saved, but that day's 49,000 mi counts until it's removed.")
  })
}

test "a page left open overnight saves one reading for the new day, on any network" with test_tabs {
  play(() => {
    depot = open_depot()
    wait(14h + 55m)
    tab = depot.ann.open_tab("/vans/{depot.van_id}?tab=readings")
    wait(10m)
    tab.type("Odometer reading", "50120")
    tab.set_network(each(:lost_request(1), :lost_reply(1), :repeat(5s)))
    tab.click("Save reading")
    wait(45s)
    expect saved_marks(depot) == [mark(1, 50_120), mark(0, 50_000)]
  })
}

test "the chart plots the recent readings, and the estimate after them" with test_tabs {
  play(() => {
    depot = open_depot()
    _ = report(depot, 48_500, on: -28)
    _ = report(depot, 30_000, on: -85)
    tab = depot.ann.open_tab("/vans/{depot.van_id}?tab=readings")
    expect tab.count(css("figure circle")) == 2
    expect tab.count(css(`circle[cx="50%"][cy="87.5%"]`)) == 1
    expect tab.texts(css("figure text"))
      == ["48,000", "50,000", "52,000", "Dec 7", "Today", "Mar 29"]
    expect tab.count(css(`.estimate[x1="75%"][y1="50%"][y2="12.5%"]`)) == 1
  })
}
