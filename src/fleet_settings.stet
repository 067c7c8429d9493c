// The choices that apply to the whole fleet.
import calls { Edit }
import tzdata
import server/backend { Staff }
import ./state { State }

pub type Settings = state.Settings

export query get(_: Staff, db: State) -> Settings { db.settings }

export query zones(_: Staff) -> List<Text> { tzdata.names() }

// allow(mass-assignment): a manager may choose every setting.
export mutation update(_: Staff, edit db: State, change: Edit<Settings>) -> Settings {
  // Shutting a day leaves its bookings alone, and all that due dates are worked out from.
  claim identical(db.bookings, (old db).bookings) and identical(db.jobs, (old db).jobs)
  claim identical(db.readings, (old db).readings) and identical(db.visits, (old db).visits)
  claim identical(db.vans, (old db).vans)

  settings = change.over(db.settings)
  if tzdata.load(settings.zone) is none {
    fail calls.invalid("Choose a time zone from the list.", field: "zone")
  }

  db.settings = settings
  settings
}
