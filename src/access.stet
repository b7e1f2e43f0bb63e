// Who may see and do what. Queries and mutations ask these functions, and don't test the caller
// themselves.
import calls
import server/backend { User }
import ../share/roles
import ../share/roles { Role }

// A caller who has been given a role. Only this module can make one.
pub check Viewer { pub readonly id: Text, pub readonly role: Role }

pub fn viewer(user: User) -> Viewer {
  role = roles.with_rank(user.role)
  if role is :waiting {
    fail calls.forbidden("An admin has to give you a role first.")
  }

  Viewer { id: user.id, role }
}
