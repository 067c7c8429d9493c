// How the days when the garage is shut move a proposal. Blue's Oil is due on Thursday, March 11.
import calls { Edit }
import server/scenarios { kill, start }
import ../share/details { JobDetails }
import ../share/odometer { mark }
import ../share/opening { ShutDays }
import ../share/schedule { MileInterval }
import ./bookings { book, booked, depot_with_blue, figures, job_named, march, saved_booking }
import ./fleet_settings { Settings, change_settings }
import ./main { play }
import ./readings { report }
import ./vans { Depot }
import ./visits { logged, recording }
import ./jobs

with scenarios

fn shut(depot: Depot, shut_days: ShutDays) {
  change_settings(depot.manager, Settings { shut_days })
}

fn set_oil_interval(depot: Depot, miles: MileInterval) {
  oil = job_named(depot, "Oil")
  change = Edit.of(oil.details, JobDetails { ..oil.details, every_miles: miles })
  _ = depot.manager.send(Server.jobs.update(depot.van_id, oil.id, change))
}

// The proposed day, any that it was moved from, and the miles that each job gives up.
fn proposal(depot: Depot) -> Text {
  plan = depot.van().plan
  visit = plan.visit else return "nothing"
  moved = visit.moved_from.map(date => " from {date}") else ""
  "{visit.date}{moved}: {figures(plan, visit.jobs, visit.date)}"
}

test "with weekends shut, a Thursday's proposal stays, and a Saturday's moves to Friday" {
  play(() => {
    blue = depot_with_blue()
    shut(blue, [:saturday, :sunday])
    expect proposal(blue) == "2027-03-11: Oil 0, Tires 1000"
    kill()
    start([])
    set_oil_interval(blue, 5_200)
    expect proposal(blue) == "2027-03-12 from 2027-03-13: Oil 100, Tires 900"
  })
}

test "shutting a proposal's day moves it but no due date, and opening the day puts it back" {
  play(() => {
    blue = depot_with_blue()
    before = blue.van().plan
    shut(blue, [:thursday])
    expect proposal(blue) == "2027-03-10 from 2027-03-11: Oil 100, Tires 1100"
    expect blue.van().plan.forecasts == before.forecasts
    shut(blue, [])
    expect blue.van().plan == before
  })
}

test "the look-ahead counts from the day that a proposal was moved from" {
  play(() => {
    blue = depot_with_blue()
    (gather_days, jobs) = each((10, "Oil 100, Tires 1100"), (9, "Oil 100"))
    change_settings(blue.manager, Settings { gather_days, shut_days: [:thursday] })
    expect proposal(blue) == "2027-03-10 from 2027-03-11: {jobs}"
  })
}

test "a proposal moves past several shut days, and stays on the only open one" {
  play(() => {
    blue = depot_with_blue()
    shut(blue, [:wednesday, :thursday, :friday, :saturday])
    expect proposal(blue) == "2027-03-09 from 2027-03-11: Oil 200, Tires 1200"
    shut(blue, [:monday, :tuesday, :wednesday, :friday, :saturday, :sunday])
    expect proposal(blue) == "2027-03-11: Oil 0, Tires 1000"
  })
}

test "a van is booked for a shut day, and the booking stays when more are shut" {
  play(() => {
    blue = depot_with_blue()
    shut(blue, [:thursday])
    book(blue, march(11), ["Oil", "Tires"])
    expect proposal(blue) == "2027-05-10: Inspection 0"
    booking = saved_booking(blue)
    shut(blue, [:monday, :tuesday, :thursday])
    expect saved_booking(blue) == booking and booked(blue) == "2027-03-11: Oil 0, Tires 1000"
    expect proposal(blue) == "2027-05-09 from 2027-05-10: Inspection 100"
  })
}

test "a reading and a visit are saved on a shut day" {
  play(() => {
    blue = depot_with_blue()
    shut(blue, [:monday])
    _ = report(blue, 50_010)
    _ = blue.manager.send(recording(blue, mark(0, 50_020), ["Oil"]))
    expect logged(blue).map(visit => visit.mark) == [mark(0, 50_020)]
  })
}
