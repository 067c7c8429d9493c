import test_tabs { css }
import server/scenarios { anonymous, wait }
import ./jobs { depot_with_jobs }
import ./readings { report }
import ./account { signed_in }
import ./main { play }

test "a new fleet has no vans, and a visitor can't ask" with scenarios, test_tabs {
  play(() => {
    expect signed_in("admin").open_tab("/").is_visible("No vans yet")
    expect anonymous().send(Server.fleet.list()) fails e and e.kind is :signed_out
  })
}

test "a van's screen shows the visit, and what each early job gives up" with scenarios, test_tabs {
  play(() => {
    depot = depot_with_jobs()
    tab = depot.manager.open_tab("/vans/{depot.van_id}")
    expect tab.is_visible("Garage visit in 10 days")
    expect tab.is_visible("Proposed for Thursday, March 11, 2027, at about 51,000 mi")
    expect tab.texts(css(".visit li div strong")) == ["Oil", "Tires", "Inspection"]
    expect tab.texts(css(".timing")) == ["Due that day", "Gives up 1,250 mi", "Gives up 1,900 mi"]
    expect tab.texts(css(".visit li small")) == [
      "About Mar 11, at 51,000 mi",
      "About Mar 23, at 52,250 mi",
      "12 days early",
      "Mar 30, by the calendar",
      "19 days early",
    ]
    expect tab.texts(css(".total span")) == ["3 jobs in one trip", "3,150 mi given up in all"]
  })
}

test "a van's screen shows its pace, and that an overdue job is for today"
    with scenarios, test_tabs {
  play(() => {
    depot = depot_with_jobs()
    _ = report(depot, 48_000, on: -10)
    wait(24h * 8)
    tab = signed_in("ann").open_tab("/vans/{depot.van_id}")
    expect tab.texts(css(".stats dd"))
      == ["50,000 mi", "Read 8 days ago", "1,400 mi", "From 10 days of readings", "4", "1 overdue"]
    expect tab.is_visible("Garage visit today")
    expect tab.texts(css(".timing")) == ["3 days overdue", "Gives up 650 mi", "Gives up 4,200 mi"]
  })
}

test "an open screen moves on at midnight, though nothing was saved" with scenarios, test_tabs {
  play(() => {
    depot = depot_with_jobs()
    wait(14h + 55m)
    tab = depot.manager.open_tab("/vans/{depot.van_id}")
    wait(20m)
    expect tab.is_visible("Garage visit in 9 days")
  })
}
