// The secretary's list of the organizations that the charity deals with.
import calls
import unicode
import extra/text_order
import server/backend { Staff, Tx }
import ./access
import ./state { Organization, State }

pub type Profile = state.Profile

pub data Listing { key id: Text, profile: Profile }

export query list(staff: Staff, db: State) -> List<Listing> {
  var listings =
    access.organizations(db, staff).map(((id, saved)) => Listing { id, profile: saved.profile })
  text_order.sort_by(edit listings, listing => listing.profile.name)
  listings
}

export mutation add(_: Staff, edit db: State, edit tx: Tx, profile: Profile) -> Text {
  id = tx.new_id()
  check_name_is_free(db, id, profile.name)
  db.organizations.insert(id, Organization { profile })
  id
}

// With two entries for one organization, a member could declare a tie to one and be cleared for the
// other.
fn check_name_is_free(db: State, id: Str, name: Str) {
  wanted = name_key(name)
  for row in db.organizations.all() {
    other = row.value()
    if row.key() == id or name_key(other.profile.name) != wanted { continue }
    fail calls.invalid("{other.profile.name} is already on the list.", field: "name")
  }
}

fn name_key(name: Str) -> Text { unicode.name_key(name).words().list().join(" ") }
