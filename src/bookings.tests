import server/scenarios { kill, start, wait }
import ../share/details { Message }
import ../share/samples { day, march, mark }
import ./fleet
import ./fleet_settings { Settings }
import ./helpers {
  Depot, book, booked, booked_blue, canceling, change_settings, delete_job, depot_with_blue,
  figures, invited, job_named, logged, move_to, moving, proposed, recording, recording_booked,
  report, saved_booking, with_new_van,
}
import ./main { play }
import ./readings
import ./vans
import ./visits { ListedWork }

with scenarios

fn set_message(depot: Depot, message: Message) {
  saved = saved_booking(depot)
  _ = depot.manager.send(Server.bookings.update(depot.van_id, Edit.of(saved, Booking {
    ..saved,
    message,
  })))
}

fn offered(depot: Depot) -> Text {
  plan = depot.van().plan
  figures(plan, plan.offers, saved_booking(depot).date)
}

test "a booking takes its jobs out of the proposal, and lasts through a restart" {
  play(() => {
    blue = depot_with_blue()
    expect proposed(blue) == "2027-03-11: Oil 0, Tires 1000" and booked(blue) == "nothing"
    book(blue, march(9), ["Oil", "Tires"], message: "Drop off by 8")
    kill()
    start([])
    expect booked(blue) == "2027-03-09: Oil 200, Tires 1200"
    expect proposed(blue) == "2027-05-10: Inspection 0"
    expect saved_booking(blue).message == "Drop off by 8"
  })
}

test "a driver sees their van's booking, and can't make, change or cancel one" {
  play(() => {
    blue = booked_blue()
    (ann, booking) = (copy blue.ann, saved_booking(blue))
    adding =
      Server.bookings.add_job(blue.van_id, Seen.of(booking), job_named(blue, "Inspection").id)
    expect ann.send(Server.fleet.list())[0].plan.booking == booking
    expect ann.send(Server.bookings.add(blue.van_id, booking)) fails e and e.kind is :forbidden
    expect ann.send(moving(blue, march(10))) fails e and e.kind is :forbidden
    expect ann.send(adding) fails e and e.kind is :forbidden
    expect ann.send(canceling(blue)) fails e and e.kind is :forbidden
  })
}

test "a booking stays on its day while its figures follow the readings" {
  play(() => {
    blue = booked_blue()
    wait(24h * 2)
    reading_id = report(blue, 50_800)
    expect booked(blue) == "2027-03-09: Oil 5 late, Tires 480"
    expect proposed(blue) == "2027-03-04: Oil 0"
    blue.ann.send(Server.readings.remove(blue.van_id, reading_id))
    expect booked(blue) == "2027-03-09: Oil 200, Tires 1200"
    expect proposed(blue) == "2027-05-10: Inspection 0"
  })
}

test "a job that falls due soon after the booked day is offered, and added" {
  play(() => {
    blue = depot_with_blue()
    book(blue, march(9), ["Oil"])
    expect proposed(blue) == "2027-03-21: Tires 0" and offered(blue) == "Tires 1200"
    change_settings(blue.manager, Settings { look_ahead: 11 })
    expect offered(blue) == ""
    change_settings(blue.manager, Settings { look_ahead: 12 })
    expect offered(blue) == "Tires 1200"

    tires = job_named(blue, "Tires")
    blue.manager.send(Server.bookings.add_job(blue.van_id, Seen.of(saved_booking(blue)), tires.id))
    expect booked(blue) == "2027-03-09: Oil 200, Tires 1200" and offered(blue) == ""
    expect proposed(blue) == "2027-05-10: Inspection 0"
  })
}

test "a booking whose day has passed covers nothing until it's moved" {
  play(() => {
    blue = booked_blue()
    wait(24h * 11)
    set_message(blue, "Ring the office")
    expect saved_booking(blue).date == march(9)
      and proposed(blue) == "2027-03-12: Oil 1 late, Tires 900"
    expect move_to(blue, march(11)) fails e and e.field == "date"
    move_to(blue, march(12))
    expect booked(blue) == "2027-03-12: Oil 1 late, Tires 900"
    expect proposed(blue) == "2027-05-10: Inspection 0"
  })
}

test "a booking is for a day from today to 365 days ahead" {
  play(() => {
    blue = booked_blue()
    red = with_new_van(blue, "Red")
    for date in [day(-1), day(366)] {
      expect move_to(blue, date) fails e and e.message.contains("from today to 365 days ahead")
      expect book(red, date, []) fails e and e.message.contains("from today to 365 days ahead")
    }

    move_to(blue, day(365))
    book(red, day(0), [])
    expect "{saved_booking(blue).date}" == "2028-02-29" and booked(red) == "2027-03-01: "
  })
}

test "a van has one booking at most, with its own jobs, each once" {
  play(() => {
    blue = booked_blue()
    expect book(blue, march(10), []) fails e and e.message == "That van already has a booking."
    blues_jobs = Booking { ..saved_booking(blue), date: march(10) }
    expect blue.manager.send(
      Server.bookings.add(with_new_van(blue, "Red").van_id, blues_jobs)
    ) fails e and e.message.contains("isn't this van's")

    blue.manager.send(canceling(blue))
    expect book(blue, march(10), ["Oil", "Oil"]) fails e and e.message.contains("booked once")
    expect booked(blue) == "nothing" and proposed(blue) == "2027-03-11: Oil 0, Tires 1000"
  })
}

test "a message has up to 200 characters, however many bytes they take" {
  play(() => {
    Depot { manager, van_id, .. } = depot_with_blue()
    for (size, is_accepted) in [(201, false), (200, true)] {
      booking = `{"date": "2027-03-09", "job_ids": [], "message": "` + "é".repeat(size) + `"}`
      body = `{"van_id": "` + van_id + `", "booking": ` + booking + `}`
      reply = manager.post("/_calls/bookings/add", body)
      expect (reply.status() == 200) == is_accepted
      expect reply.contains("Keep this to 200 characters.") != is_accepted
    }
  })
}

test "a booking can't be changed or canceled from an old screen, even if it was moved back" {
  play(() => {
    (blue, (mo, _)) = (booked_blue(), invited("mo", :manager))
    (old_move, old_cancel) = (moving(blue, march(10)), canceling(blue))
    inspection = job_named(blue, "Inspection")
    adding = Server.bookings.add_job(blue.van_id, Seen.of(saved_booking(blue)), inspection.id)
    for date in [day(365), march(9)] {
      move_to(blue, date)
      expect mo.send(old_move) fails e and e.code == "changed_elsewhere"
      expect mo.send(adding) fails e and e.code == "changed_elsewhere"
      expect mo.send(old_cancel) fails e and e.code == "changed_elsewhere"
    }

    up_to_date = canceling(blue)
    move_to(blue, march(9))  // This changes nothing.
    mo.send(up_to_date)
    expect mo.send(old_move) fails e and e.message == "That booking has been canceled or recorded."
    expect mo.send(up_to_date) fails e and e.kind is :not_found
  })
}

test "a full day takes no more vans, and keeps those that it has if the limit is lowered" {
  play(() => {
    blue = booked_blue()
    (red, green) = (with_new_van(blue, "Red"), with_new_van(blue, "Green"))
    expect book(red, march(9), []) fails e
      and e.message == "That day is full. Already booked: Blue."
    book(red, march(10), [])
    expect move_to(red, march(9)) fails e and e.message == "That day is full. Already booked: Blue."

    change_settings(blue.manager, Settings { vans_per_day: 2 })
    move_to(red, march(9))
    expect book(green, march(9), []) fails e and e.message.ends_with("Already booked: Blue, Red.")

    change_settings(blue.manager, Settings { vans_per_day: 1 })
    set_message(red, "Bring both keys")
    expect saved_booking(red).message == "Bring both keys"
    expect saved_booking(red).date == march(9) and saved_booking(blue).date == march(9)
    move_to(red, march(10))
    expect move_to(red, march(9)) fails e and e.message.contains("full")
  })
}

test "a full day is still proposed, and has room again once its booking is canceled" {
  play(() => {
    blue = depot_with_blue()
    red = with_new_van(blue, "Red")
    book(red, march(11), [])
    expect proposed(blue) == "2027-03-11: Oil 0, Tires 1000"
    red.manager.send(canceling(red))
    book(blue, march(11), ["Oil"])
  })
}

test "a booking outlasts another visit and its own jobs, and keeps its van in service" {
  play(() => {
    blue = booked_blue()
    _ = blue.manager.send(recording(blue, mark(0, 50_000), ["Oil"]))
    expect booked(blue) == "2027-03-09: Tires 1200, Oil 4200"
    delete_job(blue, "Oil")
    expect saved_booking(blue).job_ids == [job_named(blue, "Tires").id]
    delete_job(blue, "Tires")
    expect saved_booking(blue).date == march(9) and saved_booking(blue).job_ids.is_empty()

    retiring = Server.vans.set_retired(blue.van_id, true)
    expect blue.manager.send(retiring) fails e and e.message.starts_with("That van has a booking.")
    blue.manager.send(canceling(blue))
    blue.manager.send(retiring)
    expect book(blue, march(9), []) fails e and e.message.starts_with("That van is retired.")
  })
}

test "deleting a job puts a screen's booking out of date just if it was in it" {
  play(() => {
    blue = booked_blue()
    old_cancel = canceling(blue)
    name = each("Oil", "Inspection")
    delete_job(blue, name)
    expect blue.manager.post_call(old_cancel).contains("changed_elsewhere") == (name == "Oil")
  })
}

test "recording the booked visit ends the booking for good, whichever jobs were done" {
  play(() => {
    blue = booked_blue()
    wait(24h * 8)
    expect blue.manager.send(recording_booked(blue, mark(8, 49_000), ["Oil", "Tires"])) fails e
      and e.message.contains("below the 50,000")
    oil_change = recording_booked(blue, mark(8, 50_800), ["Oil"])
    expect blue.ann.send(oil_change) fails e and e.kind is :forbidden
    expect booked(blue) == "2027-03-09: Oil 200, Tires 1200"

    id = blue.manager.send(oil_change)
    expect logged(blue)[0].work == [ListedWork { name: "Oil", miles_given_up: 200 }]
    expect booked(blue) == "nothing" and proposed(blue) == "2027-03-21: Tires 0"
    blue.manager.send(Server.visits.delete(blue.van_id, id))
    expect booked(blue) == "nothing" and proposed(blue) == "2027-03-11: Oil 0, Tires 1000"
  })
}

test "a booking that has been moved or canceled can't be recorded from an old screen" {
  play(() => {
    blue = booked_blue()
    oil_change = recording_booked(blue, mark(0, 50_000), ["Oil"])
    move_to(blue, march(10))
    expect blue.manager.send(oil_change) fails e and e.code == "changed_elsewhere"
    blue.manager.send(canceling(blue))
    expect blue.manager.send(oil_change) fails e and e.kind is :not_found
    book(blue, march(9), ["Oil", "Tires"], message: "Drop off by 8")
    expect blue.manager.send(oil_change) fails e and e.code == "changed_elsewhere"
    expect logged(blue).is_empty()
  })
}
