import test_tabs { css }
import server/scenarios { TestClient }
import ./account { signed_in }
import ./fleet { VanSummary }
import ./main { play }
import ./people { invited }

with scenarios

// A manager, and a van that Ann drives.
pub data Depot { manager: TestClient, ann: TestClient, ann_id: Text, van_id: Text }

// The van is at 50,000 miles, and is guessed to do 100 a day.
pub fn open_depot() -> Depot {
  (manager, (ann, ann_id)) = (signed_in("admin"), invited("ann"))
  van_id = add_van(manager, "Red")
  manager.send(Server.vans.set_driver(van_id, ann_id, true))
  Depot { manager, ann, ann_id, van_id }
}

pub fn add_van(manager: TestClient, name: Str) -> Text {
  manager.send(Server.vans.add(VanDetails { name, weekly_miles: 700 }, 50_000))
}

pub fn Depot.van(self) -> VanSummary { @manager.send(Server.fleet.one(@van_id)) }

fn names_seen_by(person: TestClient) -> List<Text> {
  person.send(Server.fleet.list()).map(van => Text(van.details.name))
}

test "a driver sees a van only while it's theirs and in service" {
  play(() => {
    Depot { manager, ann, ann_id, van_id } = open_depot()
    _ = add_van(manager, "Blue")
    expect names_seen_by(ann) == ["Red"]
    manager.send(
      each(Server.vans.set_retired(van_id, true), Server.vans.set_driver(van_id, ann_id, false))
    )
    expect names_seen_by(ann).is_empty() and names_seen_by(manager) == ["Red", "Blue"]
    expect ann.send(Server.fleet.one(van_id)) fails e and e.kind is :not_found
  })
}

test "a driver can't add, change, assign or retire a van" {
  play(() => {
    depot = open_depot()
    Depot { ann, ann_id, van_id, .. } = depot
    change = Edit.of(depot.van().details, VanDetails { name: "Mine" })
    expect add_van(ann, "Blue") fails e and e.kind is :forbidden
    expect ann.send(Server.vans.update(van_id, change)) fails e and e.kind is :forbidden
    expect ann.send(Server.vans.set_driver(van_id, ann_id, true)) fails e and e.kind is :forbidden
    expect ann.send(Server.vans.set_retired(van_id, true)) fails e and e.kind is :forbidden
  })
}

test "two vans can't have one name" {
  play(() => {
    expect add_van(open_depot().manager, " RED") fails e
      and e.message == "Another van has that name."
  })
}

test "someone whose invitation is withdrawn is taken off their vans" {
  play(() => {
    depot = open_depot()
    Depot { manager, van_id, .. } = depot
    manager.send(Server.people.invite("bo", "bo@example.com", :driver))
    bo_id = people.id_of(manager, "bo")
    manager.send(Server.vans.set_driver(van_id, bo_id, true))
    manager.send(Server.people.withdraw(bo_id))
    expect depot.van().drivers.map(driver => driver.name) == ["ann"]
    expect manager.send(Server.vans.set_driver(van_id, bo_id, true)) fails e
      and e.message == "That person has no account."
  })
}

// ## Through the page

test "a manager adds a van, gives it a driver, renames it and retires it" with test_tabs {
  play(() => {
    ((ann, _), tab) = (invited("ann"), signed_in("admin").open_tab("/"))
    tab.click("Add a van")
    tab.type("Name", "Red")
    tab.type("Make and model", "Transit")
    tab.type("Odometer today", "50000")
    tab.click("Add van")
    expect tab.is_visible("Transit · No driver yet")

    tab.click("Drivers")
    tab.type("Add a driver", "an")
    tab.press("down")
    tab.press("enter")
    tab.click("Done")
    expect tab.is_visible("Transit · ann")

    tab.click("More")
    tab.click("Edit van")
    tab.type("Name", "Ruby")
    tab.click("Save")
    expect tab.texts(css("h1")) == ["Ruby"]

    tab.click("More")
    tab.click("Retire van")
    tab.click("Retire")
    expect names_seen_by(ann).is_empty()
    tab.click("Put back in service")
    expect names_seen_by(ann) == ["Ruby"]
  })
}

test "a driver who is taken off a van loses the screen that they have open" with test_tabs {
  play(() => {
    Depot { manager, ann, van_id, .. } = open_depot()
    (phone, office) = (ann.open_tab("/vans/{van_id}"), manager.open_tab("/vans/{van_id}"))
    office.click("Drivers")
    office.click(css(".chip-remove"))
    expect scenarios.becomes_true(10s, () => phone.is_visible("That isn't one of your vans."))
    expect not phone.is_visible("Red") and phone.count(css("main")) == 1
  })
}
