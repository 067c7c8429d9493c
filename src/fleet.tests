import test_tabs
import server/scenarios { anonymous }
import ./account { signed_in }
import ./main { play }

test "a new fleet has no vans, and a visitor can't ask" with scenarios, test_tabs {
  play(() => {
    expect signed_in("admin").open_tab("/").is_visible("No vans yet")
    expect anonymous().send(Server.fleet.list()) fails e and e.kind is :signed_out
  })
}
