import tasks
import server/scenarios { kill, start, wait }
import ../share/odometer { day, mark }
import ./jobs { depot_with_jobs, proposed }
import ./main { play }
import ./readings { saved_marks }
import ./vans { Depot }
import ./people

with scenarios

// Returns the call that records the named jobs, from a screen that's up to date now.
pub fn recording(
  depot: Depot,
  at: Mark,
  names: [Str],
  cost: Cost? = none,
  note: Note = "",
) -> calls.ExportCall<Text> {
  seen = depot.van().plan.jobs()
  job_ids = seen.filter(job => names.has(job.name)).map(job => job.id)
  Server.visits.record(depot.van_id, Seen.of(seen), Report {
    date: at.date,
    miles: at.miles,
    job_ids,
    cost,
    note,
  })
}

fn logged(depot: Depot) -> List<ListedVisit> {
  depot.manager.send(Server.visits.log(depot.van_id)).visits
}

test "a visit restarts just its own jobs, lasts through a restart, and can be undone" {
  play(() => {
    depot = depot_with_jobs()
    id = depot.manager.send(recording(depot, mark(0, 50_050), ["Oil"]))
    kill()
    start([])
    expect proposed(depot) == "2027-03-23: Tires, Inspection"
    expect logged(depot)[0].work == [ListedWork { name: "Oil", miles_given_up: 950 }]
    expect depot.manager.send(Server.readings.remove(depot.van_id, id)) fails e
      and e.message.contains("garage visit")

    depot.manager.send(Server.visits.delete(depot.van_id, id))
    expect proposed(depot) == "2027-03-11: Oil, Tires, Inspection"
    expect saved_marks(depot) == [mark(0, 50_000)]
  })
}

test "an old visit that's recorded late doesn't move a job back" {
  play(() => {
    depot = depot_with_jobs()
    _ = depot.manager.send(recording(depot, mark(0, 50_000), ["Oil"]))
    _ = depot.manager.send(recording(depot, mark(-100, 40_000), ["Oil", "Tires"]))
    expect proposed(depot) == "2027-03-23: Tires, Inspection"
    expect logged(depot)[1].work.map(it => it.miles_given_up is none) == [true, true]
  })
}

test "a visit that can't be right is refused, and leaves nothing behind" {
  play(() => {
    depot = depot_with_jobs()
    wait(24h)
    Depot { manager, van_id, .. } = depot
    expect manager.send(recording(depot, mark(1, 49_999), ["Oil"])) fails e
      and e.message.contains("below the 50,000")
    expect manager.send(recording(depot, mark(2, 50_200), ["Oil"])) fails e
      and e.message.contains("hasn't come")
    expect manager.send(recording(depot, mark(1, 50_100), [])) fails e
      and e.message.contains("Tick a job")
    stray = Report { date: day(1), miles: 50_100, job_ids: ["another van's"] }
    expect manager.send(
      Server.visits.record(van_id, Seen.of(depot.van().plan.jobs()), stray)
    ) fails e and e.message.contains("isn't this van's")
    expect logged(depot).is_empty() and saved_marks(depot).size == 1
  })
}

test "a visit that two managers record at once is logged once" {
  play(() => {
    depot = depot_with_jobs()
    managers = [copy depot.manager, people.invited("mo", :manager).0]
    reports = [50_010, 50_011].map(miles => recording(depot, mark(0, miles), ["Oil"]))
    simulate(only: [], () => {
      _ = tasks.map_index(2, i => managers[i].post_call(reports[i]))
      expect logged(depot).size == 1
    })

    expect depot.manager.send(recording(depot, logged(depot)[0].mark, ["Oil"])) fails e
      and e.message == "That visit is already in the log."
  })
}

test "a driver reads the log, but can't record or delete a visit" {
  play(() => {
    depot = depot_with_jobs()
    Depot { manager, ann, van_id, .. } = depot
    oil_change = recording(depot, mark(0, 50_000), ["Oil"], cost: 89.50)
    expect ann.send(oil_change) fails e and e.kind is :forbidden
    id = manager.send(oil_change)
    expect ann.send(Server.visits.delete(van_id, id)) fails e and e.kind is :forbidden
    expect ann.send(Server.visits.log(van_id)).visits[0].cost is none
  })
}
