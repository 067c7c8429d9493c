import test_tabs { css }
import server/scenarios { TestClient }
import ../share/details { JobDetails }
import ../share/samples { mark }
import ./fleet
import ./helpers {
  Depot, add_van, depot_with_blue, depot_with_jobs, id_of, invited, open_depot, recording, report,
  signed_in, van_screen, with_new_van,
}
import ./jobs
import ./main { play }
import ./people
import ./visits

with scenarios

fn names_seen_by(person: TestClient) -> List<Text> {
  person.send(Server.fleet.list()).map(van => Text(van.details.name))
}

test "a driver sees a van only while it's theirs and in service" {
  play(() => {
    Depot { manager, ann, ann_id, van_id } = open_depot()
    _ = add_van(manager, "Blue")
    expect names_seen_by(ann) == ["Red"]
    manager.send(
      each(Server.vans.set_retired(van_id, true), Server.vans.set_driver(van_id, ann_id, false))
    )
    expect names_seen_by(ann).is_empty() and names_seen_by(manager) == ["Red", "Blue"]
    expect ann.send(Server.fleet.one(van_id)) fails e and e.kind is :not_found
  })
}

test "a driver can't add, change, assign or retire a van" {
  play(() => {
    depot = open_depot()
    Depot { ann, ann_id, van_id, .. } = depot
    change = Edit.of(depot.van().details, VanDetails { name: "Mine" })
    expect add_van(ann, "Blue") fails e and e.kind is :forbidden
    expect ann.send(Server.vans.update(van_id, change)) fails e and e.kind is :forbidden
    expect ann.send(Server.vans.set_driver(van_id, ann_id, true)) fails e and e.kind is :forbidden
    expect ann.send(Server.vans.set_retired(van_id, true)) fails e and e.kind is :forbidden
  })
}

// The rules would stop these too, but with a 500 and no reason.
test "a manager is told why each change to a retired van is refused" {
  play(() => {
    depot = depot_with_jobs()
    Depot { manager, ann_id, van_id, .. } = depot
    reading_id = report(depot, 50_010)
    visit_id = manager.send(recording(depot, mark(0, 50_000), ["Oil"]))
    another_visit = recording(depot, mark(0, 50_020), ["Tires"])
    (details, job) = (depot.van().details, copy manager.send(Server.jobs.list(van_id))[0])
    belt = JobDetails { ..job.details, name: "Belt" }
    manager.send(Server.vans.set_retired(van_id, true))

    replies = [
      manager.post_call(Server.vans.update(van_id, Edit.of(details, VanDetails { name: "Ruby" }))),
      manager.post_call(Server.vans.set_driver(van_id, ann_id, false)),
      manager.post_call(Server.readings.remove(van_id, reading_id)),
      manager.post_call(Server.jobs.add(van_id, belt)),
      manager.post_call(Server.jobs.update(van_id, job.id, Edit.of(job.details, belt))),
      manager.post_call(Server.jobs.delete(van_id, calls.Seen.of(job))),
      manager.post_call(another_visit),
      manager.post_call(Server.visits.delete(van_id, visit_id)),
    ]

    for reply in replies { expect reply.contains("That van is retired.") }
    expect manager.send(Server.visits.log(van_id)).visits.size == 1
  })
}

test "two vans can't have one name" {
  play(() => {
    expect add_van(open_depot().manager, " RED") fails e
      and e.message == "Another van has that name."
  })
}

test "a van can keep its name in an edit, but can't take another's, even a retired one's" {
  play(() => {
    depot = open_depot()
    Depot { manager, van_id, .. } = depot
    manager.send(Server.vans.set_retired(add_van(manager, "Blue"), true))
    red = depot.van().details
    expect manager.send(Server.vans.update(van_id, Edit.of(red, VanDetails {
      ..red,
      name: "blue",
    }))) fails e and e.message == "Another van has that name."

    _ = manager.send(Server.vans.update(van_id, Edit.of(red, VanDetails { ..red, plate: "A1" })))
    expect depot.van().details.plate == "A1"
  })
}

test "a van's drivers are added and removed one at a time, and each is listed once" {
  play(() => {
    (depot, (_, bo_id)) = (open_depot(), invited("bo"))
    Depot { manager, ann_id, van_id, .. } = depot
    for _ in 0..2 { manager.send(Server.vans.set_driver(van_id, bo_id, true)) }
    expect depot.van().drivers.map(driver => driver.name) == ["ann", "bo"]
    manager.send(Server.vans.set_driver(van_id, ann_id, false))
    expect depot.van().drivers.map(driver => driver.name) == ["bo"]
  })
}

test "someone whose invitation is withdrawn is taken off their vans, even a retired one" {
  play(() => {
    depot = open_depot()
    Depot { manager, van_id, .. } = depot
    manager.send(Server.people.invite("bo", "bo@example.com", :driver))
    bo_id = id_of(manager, "bo")
    manager.send(Server.vans.set_driver(van_id, bo_id, true))
    manager.send(Server.vans.set_retired(van_id, each(false, true)))
    manager.send(Server.people.withdraw(bo_id))
    manager.send(Server.vans.set_retired(van_id, false))
    expect depot.van().drivers.map(driver => driver.name) == ["ann"]
    expect manager.send(Server.vans.set_driver(van_id, bo_id, true)) fails e
      and e.message == "That person has no account."
  })
}

// ## Through the page

test "a manager adds a van, gives it a driver, renames it and retires it" with test_tabs {
  play(() => {
    ((ann, _), tab) = (invited("ann"), signed_in("admin").open_tab("/"))
    tab.click("Add a van")
    tab.type("Name", "Red")
    tab.type("Make and model", "Transit")
    tab.type("Odometer today", "50000")
    tab.click("Add van")
    expect tab.is_visible("Transit · No driver yet")

    tab.click("Drivers")
    tab.type("Add a driver", "an")
    tab.press("down")
    tab.press("enter")
    tab.click("Done")
    expect tab.is_visible("Transit · ann")

    tab.click("More")
    tab.click("Edit van")
    tab.type("Name", "Ruby")
    tab.click("Save")
    expect tab.texts(css("h1")) == ["Ruby"]

    tab.click("More")
    tab.click("Retire van")
    tab.click("Retire")
    expect names_seen_by(ann).is_empty()
    tab.click("Put back in service")
    expect names_seen_by(ann) == ["Ruby"]
  })
}

test "each form that's dismissed asks first, just if something was entered" with test_tabs {
  play(() => {
    depot = depot_with_jobs()
    (buttons, field) = each(
      ("Fleet/Add a van", "Plate"),
      ("More/Edit van", "Plate"),
      ("Add a job", "Job name"),
      ("Change Oil/Edit job", "Job name"),
      ("Record a visit", "Garage"),
      ("Book a visit", "Message for drivers"),
    )

    tab = van_screen(depot)
    for button in buttons.split('/') { tab.click(button) }
    if each(false, true) {
      tab.type(field, "A1")
      tab.press("escape")
      tab.click("Keep editing")
      expect tab.value(field) == "A1"
      tab.press("escape")
      tab.click("Discard")
    } else {
      tab.press("escape")
    }

    expect tab.count(css("dialog")) == 0
  })
}

test "a driver who is taken off a van loses the screen that they have open" with test_tabs {
  play(() => {
    Depot { manager, ann, van_id, .. } = open_depot()
    (phone, office) = (ann.open_tab("/vans/{van_id}"), manager.open_tab("/vans/{van_id}"))
    office.click("Drivers")
    office.click(css(".chip-remove"))
    expect scenarios.becomes_true(10s, () => phone.is_visible("That isn't one of your vans."))
    expect not phone.is_visible("Red") and phone.count(css("main")) == 1
  })
}

test "a driver's first screen has a form for each of their vans that's in service" with test_tabs {
  play(() => {
    blue = depot_with_blue()
    red = with_new_van(blue, "Red")
    red.manager.send(Server.vans.set_driver(red.van_id, red.ann_id, true))
    phone = blue.ann.open_tab("/")
    expect phone.texts(css("main h1, main h2")) == ["Your vans", "Blue", "Red"]
    expect phone.count(css(".reading-form")) == 2

    red.manager.send(Server.vans.set_retired(red.van_id, true))
    phone.reload()
    expect phone.texts(css("main h1, main h2")) == ["Your van", "Blue"]
    expect phone.count(css(".reading-form")) == 1

    blue.manager.send(Server.vans.set_retired(blue.van_id, true))
    phone.reload()
    expect phone.is_visible("You don't have a van yet. Ask your fleet manager to assign you one.")
    expect van_screen(blue).is_visible("Nothing is planned for a retired van.")
  })
}
