// Who may see and do what. Queries and mutations get their rows from these functions, and don't
// test the user themselves.
import server/backend { User }
import ./roles
import ./state { State, Van }

// A van that the caller may see. Only this module can make one, so a function that takes one can't
// be reached without the check.
pub check OpenVan { pub readonly id: Text, pub readonly saved: Van }

fn may_see(user: User, saved: Van) -> Bool {
  claim result == (user.role >= 1 or (saved.driver_ids.has(user.id) and not saved.is_retired))

  roles.is_manager(user.role) or saved.is_driven_by(user.id)
}

pub fn vans(db: State, user: User) -> List<OpenVan> {
  claim every open in result { may_see(user, open.saved) }

  var visible = List<OpenVan>()
  for row in db.vans.all() {
    saved = row.value()
    if may_see(user, saved) { visible.push(OpenVan { id: row.key(), saved }) }
  }

  visible
}
