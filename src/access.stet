// Who may see and do what. An export that's for hosts takes `Staff`. Every other one asks these
// functions, and doesn't test the user itself.
import calls
import server/backend { User }
import ./roles
import ./state { State }

// A caller who is in the circle. Only `member` can make one.
pub check Member { pub readonly id: Text, pub readonly is_host: Bool }

pub fn member(db: State, user: User) -> Member {
  claim succeeds == (db.people.row(user.id)?.standing is some(:active | :on_break))
  claim if succeeds { result.id == user.id }

  if db.standing_of(user.id)?.is_in_circle() != true {
    fail calls.forbidden("A host hasn't let you in yet.").with_code("waiting")
  }

  Member { id: user.id, is_host: roles.is_host(user.role) }
}
