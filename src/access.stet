// Who may see and do what. Queries get their rows from these functions, and don't test the user
// themselves.
import server/backend { Staff }
import ./state { Organization, State }

pub fn organizations(db: State, _staff: Staff) -> List<(Text, Organization)> {
  db.organizations.all().to_list()
}
