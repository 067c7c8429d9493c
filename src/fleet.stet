// The overview of every van that someone may see.
import server/backend { User }
import ../share/details { VanDetails }
import ./access
import ./access { OpenVan }
import ./account
import ./state { State }

pub data Driver { key id: Text, name: Text }

pub data VanSummary { key id: Text, details: VanDetails, drivers: List<Driver>, is_retired: Bool }

export query list(user: User, db: State) -> List<VanSummary> {
  access.vans(db, user).map(van => summarize(db, van))
}

export query one(user: User, db: State, id: Text) -> VanSummary {
  summarize(db, access.van(db, user, id))
}

fn summarize(db: State, van: OpenVan) -> VanSummary {
  VanSummary {
    id: van.id,
    details: van.saved.details,
    drivers: van.saved.driver_ids.map(id => Driver { id, name: account.name_of(db, id) }),
    is_retired: van.saved.is_retired,
  }
}
