import server/access_test { Customer }
import server/scenarios { anonymous }
import server/two_worlds
import ../share/details { Booking, VanDetails }
import ../share/samples { march, mark }
import ./bookings
import ./fleet
import ./helpers {
  Depot, add_job, add_van, book, booked_blue, canceling, depot_with_jobs, id_of, invited, job,
  joined, open_depot, recording, recording_booked, report, saved_booking, signed_in, with_new_van,
}
import ./jobs
import ./main { play }
import ./people
import ./readings
import ./vans
import ./visits

// This fails if a user can see or change what's another's, or use what's only for staff. It finds
// each export by itself. The routes that everyone is meant to share are listed here.
test "each route keeps users apart" with scenarios {
  set_time_limit(5m)
  access_test.run(play, set_up_users, [
    :shared("/_calls/account/join"),
    :shared("/_calls/reset/*"),
  ])
}

// The test above lets a `:shared` route send anything. This one plays a scene twice, changing only
// a secret, and fails if any route then sends an outsider something different. Copy it for each
// thing that the app hides, as those below do for costs, vans and bookings.
test "only managers can tell what a driver's email address is" with scenarios {
  set_time_limit(5m)
  two_worlds.run(play, worlds => {
    (admin, (bo, _)) = (signed_in("admin"), invited("bo"))
    _ = worlds.secretly_either(
      owner: admin,
      outsiders: [bo, anonymous()],
      () => admin.post_call(Server.people.invite("Ann", "ann@example.com", :driver)),
      () => admin.post_call(Server.people.invite("Ann", "amy@example.com", :driver)),
    )
  })
}

test "a van's driver can't tell what a visit cost, or what was noted" with scenarios {
  set_time_limit(5m)
  two_worlds.run(play, worlds => {
    depot = depot_with_jobs()
    cheap = recording(depot, mark(0, 50_000), ["Oil"], cost: 80.00, note: "fair")
    dear = recording(depot, mark(0, 50_000), ["Oil"], cost: 950.00, note: "robbery")
    _ = worlds.secretly_either(
      owner: depot.manager,
      outsiders: [depot.ann, anonymous()],
      () => depot.manager.post_call(cheap),
      () => depot.manager.post_call(dear),
    )
  })
}

test "a driver can't tell that there's a van that isn't theirs" with scenarios {
  set_time_limit(5m)
  two_worlds.run(play, worlds => {
    Depot { manager, ann, .. } = open_depot()
    _ = worlds.secretly(
      owner: manager,
      outsiders: [ann],
      () => manager.post_call(Server.vans.add(VanDetails { name: "Blue" }, 70_000)),
    )
  })
}

test "a driver can't tell that another van is booked" with scenarios {
  set_time_limit(5m)
  two_worlds.run(play, worlds => {
    red = with_new_van(booked_blue(), "Red")
    repair = Booking { date: march(10), job_ids: [], message: "New clutch" }
    _ = worlds.secretly(
      owner: red.manager,
      outsiders: [red.ann],
      () => red.manager.post_call(Server.bookings.add(red.van_id, repair)),
    )

    // The test can't find these calls' arguments by itself.
    (seen, no_jobs) = (calls.Seen.of(some(copy repair)), calls.Seen.of(red.van().plan.jobs()))
    done = visits.Report { date: march(1), miles: 50_000, job_ids: [], other_work: "Clutch" }
    _ = red.ann.post_call(Server.bookings.add_job(red.van_id, seen, "a job"))
    _ = red.ann.post_call(Server.bookings.update(red.van_id, calls.Edit.of(repair, repair)))
    _ = red.ann.post_call(Server.bookings.cancel(red.van_id, seen))
    _ = red.ann.post_call(Server.visits.record_booked(red.van_id, seen, no_jobs, done))
  })
}

test "a driver learns nothing of a van once it's no longer theirs" with scenarios {
  set_time_limit(5m)
  two_worlds.run(play, worlds => {
    depot = depot_with_jobs()
    Depot { manager, ann, ann_id, van_id } = depot
    manager.send(Server.vans.set_driver(add_van(manager, "Blue"), ann_id, true))
    (her_reading, brakes) = (report(depot, 50_010), copy ann.send(Server.jobs.list(van_id))[0])
    book(depot, march(9), ["Tires"])
    booking = saved_booking(depot)
    manager.send(Server.vans.set_driver(van_id, ann_id, false))
    oil_change = recording(depot, mark(0, 50_020), ["Oil"])
    booked_visit = recording_booked(depot, mark(0, 50_020), ["Tires"])
    _ = worlds.secretly(owner: manager, outsiders: [ann], () => {
      recorded = manager.post_call(oil_change)
      add_job(depot, job("Belt", 60_000, none, mark(-9, 45_000)))
      manager.send(canceling(depot))
      manager.send(Server.vans.set_retired(van_id, true))
      recorded
    })

    // The test can't find these calls' arguments by itself.
    _ = ann.post_call(Server.readings.remove(van_id, her_reading))
    change = calls.Edit.of(brakes.details, brakes.details)
    _ = ann.post_call(Server.jobs.update(van_id, brakes.id, change))
    _ = ann.post_call(Server.bookings.update(van_id, calls.Edit.of(booking, booking)))
    _ = ann.post_call(Server.bookings.add_job(van_id, calls.Seen.of(booking), brakes.id))
    _ = ann.post_call(Server.bookings.cancel(van_id, calls.Seen.of(booking)))
    _ = ann.post_call(booked_visit)
  })
}

// List what a lower role may use after `except`, so that a route that's added later is refused too.
const only_for_admins = """
  /_calls/people/* except /_calls/people/list /_calls/people/invite /_calls/people/withdraw
  /_calls/people/set_disabled
  """

// This is called for each of two users, on one server. If the test can't make an export work, it
// prints a line to add here, and a release waits for that.
fn set_up_users(name: Str) -> Customer {
  (user, signed_out, admin) = (joined(name), joined("old-{name}"), signed_in("admin"))
  expect signed_out.post("/_calls/sign_out", "").status() == 204
  ((clerk, _), (leaver, leaver_id)) =
    (invited("clerk-{name}", :manager), invited("left-{name}", :manager))
  van_id = add_van(admin, "{name}'s van")
  depot = Depot { manager: copy admin, ann: copy user, ann_id: id_of(admin, name), van_id }
  (oil, tires) = ("{name}'s oil", "{name}'s tires")
  add_job(depot, job(oil, 6_000, 6, mark(-9, 45_000)))
  add_job(depot, job(tires, 8_000, none, mark(-9, 45_000)))
  _ = admin.send(recording(depot, mark(0, 50_000), [oil, tires], cost: 9.50, note: "{name}'s bill"))
  saved = copy admin.send(Server.jobs.list(van_id))[0]
  _ = admin.send(Server.jobs.update(van_id, saved.id, calls.Edit.of(saved.details, saved.details)))
  fleet_size = admin.send(Server.fleet.list()).size  // so that each van gets a day of its own
  book(depot, march(fleet_size), [oil], message: "{name}'s booking")
  for driver_id in [depot.ann_id, copy leaver_id] {
    admin.send(Server.vans.set_driver(van_id, driver_id, true))
  }

  Customer {
    people: [user],
    staff: [copy admin, copy clerk],  // They may see every user's data.
    staff_only: [
      "/_calls/people/*",
      "/_calls/fleet_settings/*",
      "/_calls/vans/*",
      "/_calls/bookings/*",
      "/_calls/visits/* except /_calls/visits/log",
      "/_calls/jobs/* except /_calls/jobs/list",
    ],
    refused: [(signed_out, "/_calls/account/my_name"), (clerk, only_for_admins)],
    leavers: [(leaver, admin.new_call(Server.people.set_disabled(leaver_id, true)))],
  }
}
