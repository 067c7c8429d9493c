// The choices that apply to the whole fleet.
import calls { Edit }
import tzdata
import server/backend { Staff }
import ./state { State }

pub type Settings = state.Settings

export query get(_: Staff, db: State) -> Settings { db.settings }

export query zones(_: Staff) -> List<Text> { tzdata.names() }

// allow(mass-assignment): a manager may choose every setting.
export mutation update(_: Staff, edit db: State, change: Edit<Settings>) -> Settings {
  settings = change.over(db.settings)
  if tzdata.load(settings.zone) is none {
    fail calls.invalid("Choose a time zone from the list.", field: "zone")
  }

  db.settings = settings
  settings
}
