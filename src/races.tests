// People who act at the same time. A scene is so long that `simulate` tries only about ten orders
// of it, so each test also has its timing generated, which runs it some 200 more times.
import calls
import tasks
import server/scenarios { Reply, wait }
import ../share/details { Booking }
import ../share/samples { march, mark }
import ./bookings
import ./fleet_settings { Settings }
import ./helpers {
  book, canceling, depot_with_jobs, invited, logged, moving, open_depot, recording, saved_booking,
  saved_marks, signed_in, with_new_van,
}
import ./main { play }
import ./readings
import ./vans
import ./visits

with scenarios

type Milliseconds = Int where 0 <= it <= 10

// How long each of two people waits before they press the button.
type Timing = [Milliseconds; 2]

fn race(timing: Timing, call: concurrent fn(Int) -> Reply) -> List<Reply> {
  simulate(only: [], () => tasks.map_index(2, i => {
    wait(1ms * timing[i])
    call(i)
  }))
}

// Returns which call was accepted. The other has to be refused for this reason, and not by a rule.
fn winner(replies: [Reply], reason: Str) -> Int {
  accepted = replies.find_where(reply => reply.status() == 200) else panic("both were refused")
  refused = replies[1 - accepted]
  expect 400 <= refused.status() < 500 and refused.contains(reason)
  accepted
}

test "of two contradicting readings that are sent at once, just one is saved" (timing: Timing) {
  play(() => {
    depot = open_depot()
    (bo, bo_id) = invited("bo")
    depot.manager.send(Server.vans.set_driver(depot.van_id, bo_id, true))
    (drivers, marks) = ([copy depot.ann, copy bo], [mark(-1, 49_000), mark(-2, 49_001)])
    replies = race(timing, i => {
      drivers[i].post_call(Server.readings.add(depot.van_id, marks[i].miles, marks[i].date))
    })

    expect saved_marks(depot) == [mark(0, 50_000), marks[winner(replies, "miles read on")]]
  })
}

test "a visit that two managers record at once is logged once" (timing: Timing) {
  play(() => {
    depot = depot_with_jobs()
    managers = [copy depot.manager, invited("mo", :manager).0]
    marks = [mark(0, 50_010), mark(0, 50_011)]
    reports = marks.map(at => recording(depot, at, ["Oil"]))
    replies = race(timing, i => managers[i].post_call(reports[i]))

    saved = marks[winner(replies, "jobs have changed")]
    expect logged(depot).map(visit => visit.mark) == [saved]
    expect saved_marks(depot) == [saved, mark(0, 50_000)]
    expect depot.manager.send(recording(depot, saved, ["Oil"])) fails e
      and e.message == "That visit is already in the log."
  })
}

test "if a van's last two readings are removed at once, one stays" (timing: Timing) {
  play(() => {
    depot = depot_with_jobs()
    (van_id, mo) = (depot.van_id, invited("mo", :manager).0)
    reading_id = copy mo.send(Server.readings.list(van_id))[0].id
    visit_id = mo.send(recording(depot, mark(0, 50_010), ["Oil"]))
    replies = race(timing, i => match i {
      0 => mo.post_call(Server.visits.delete(van_id, visit_id))
      else => depot.manager.post_call(Server.readings.remove(van_id, reading_id))
    })

    has_visit = winner(replies, "only reading") == 1
    expect saved_marks(depot) == [mark(0, if has_visit { 50_010 } else { 50_000 })]
    expect logged(depot).is_empty() != has_visit
  })
}

test "a reading that's sent as its van is retired is saved just if the driver is told so" (
  timing: Timing,
) {
  play(() => {
    depot = open_depot()
    replies = race(timing, i => match i {
      0 => depot.ann.post_call(Server.readings.add(depot.van_id, 50_100, none))
      else => depot.manager.post_call(Server.vans.set_retired(depot.van_id, true))
    })

    is_saved = saved_marks(depot).has(mark(0, 50_100))
    expect replies.map(reply => reply.status()) == [if is_saved { 200 } else { 404 }, 200]
    expect depot.van().is_retired
  })
}

test "of two vans that are booked or moved onto one day at once, just one gets it" (
  timing: Timing,
  is_moved: [Bool; 2],
) {
  play(() => {
    red = open_depot()
    depots = [copy red, with_new_van(red, "Blue")]
    managers = [copy red.manager, invited("mo", :manager).0]
    for i, depot in depots {
      if is_moved[i] { book(depot, march(20 + i), []) }
    }

    seen = depots.map(depot => depot.van().plan.booking)
    wanted = Booking { date: march(9), job_ids: [] }
    replies = race(timing, i => match seen[i] {
      some(was) =>
        managers[i].post_call(Server.bookings.update(depots[i].van_id, calls.Edit.of(was, wanted)))
      none => managers[i].post_call(Server.bookings.add(depots[i].van_id, wanted))
    })

    first = winner(replies, "That day is full")
    expect saved_booking(depots[first]).date == march(9)
    expect depots[1 - first].van().plan.booking == seen[1 - first]
  })
}

test "a booking that's moved and canceled at once is only moved, or only canceled" (
  timing: Timing,
) {
  play(() => {
    (red, (mo, _)) = (open_depot(), invited("mo", :manager))
    book(red, march(9), [])
    (move, cancel) = (moving(red, march(10)), canceling(red))
    replies = race(timing, i => match i {
      0 => mo.post_call(move)
      else => red.manager.post_call(cancel)
    })

    if red.van().plan.booking is some(booking) {
      expect winner(replies, "changed_elsewhere") == 0 and booking.date == march(10)
    } else {
      expect winner(replies, "has been canceled") == 1
    }
  })
}

test "a van that's booked and retired at once is only booked, or only retired" (timing: Timing) {
  play(() => {
    (red, (mo, _)) = (open_depot(), invited("mo", :manager))
    replies = race(timing, i => match i {
      0 => mo.post_call(Server.bookings.add(red.van_id, Booking { date: march(9), job_ids: [] }))
      else => red.manager.post_call(Server.vans.set_retired(red.van_id, true))
    })

    van = red.van()
    if van.is_retired {
      expect winner(replies, "is retired") == 1 and van.plan.booking is none
    } else {
      expect winner(replies, "has a booking") == 0 and van.plan.booking is not none
    }
  })
}

test "two managers can't shut the whole week between them" (timing: Timing) {
  play(() => {
    managers = [signed_in("admin"), invited("mo", :manager).0]
    wanted = [
      Settings { shut_days: [:monday, :tuesday, :wednesday, :thursday] },
      Settings { shut_days: [:friday, :saturday, :sunday] },
    ]
    replies = race(timing, i => {
      managers[i].post_call(Server.fleet_settings.update(calls.Edit.of(Settings {}, wanted[i])))
    })

    saved = managers[0].send(Server.fleet_settings.get())
    expect saved == wanted[winner(replies, "changed_elsewhere")]
  })
}
