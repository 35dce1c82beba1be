// The secretary's list of the organizations that the charity deals with.
import calls { Edit, Seen }
import fields
import extra/text_order
import server/backend { Staff, Tx }
import ./access
import ./state { Organization, State }

pub type Name = state.Name
pub type Profile = state.Profile

pub data Listing { key id: Text, profile: Profile, is_archived: Bool }
pub Listing is fields.Fields

fn Listing.new(id: Str, saved: Organization) -> Listing {
  Listing { id, profile: saved.profile, is_archived: saved.is_archived }
}

export query list(staff: Staff, db: State) -> List<Listing> {
  var listings = access.organizations(db, staff).map(((id, saved)) => Listing(id, saved))
  text_order.sort_by(edit listings, listing => listing.profile.name)
  listings
}

export mutation add(_: Staff, edit db: State, edit tx: Tx, profile: Profile) -> Text {
  id = tx.new_id()
  check_name_is_free(db, id, profile.name)
  db.set_organization(id, Organization { profile }, tx.now)
  id
}

export mutation update(
  _: Staff,
  edit db: State,
  edit tx: Tx,
  id: Text,
  change: Edit<Profile>,
) -> Profile {
  saved = db.organizations.get(id) else fail calls.not_found()
  profile = change.over(saved.profile)
  if profile.name != saved.profile.name { check_name_is_free(db, id, profile.name) }
  db.set_organization(id, Organization { ..saved, profile }, tx.now)
  profile
}

export mutation set_archived(
  _: Staff,
  edit db: State,
  edit tx: Tx,
  seen: Seen<Listing>,
  is_archived: Bool,
) {
  id = seen.value.id
  saved = db.organizations.get(id) else fail calls.not_found()
  seen.check_unchanged(Listing(id, saved))
  if is_archived { check_is_on_no_agenda(db, id, saved.profile.name) }
  db.set_organization(id, Organization { ..saved, is_archived }, tx.now)
}

// Members have to be able to answer about whatever they may be asked to decide.
fn check_is_on_no_agenda(db: State, id: Text, name: Str) {
  meeting = db.meeting_about(id) else return
  fail calls.invalid(
    "{name} is on the agenda of “{meeting.occasion.title}”, so it can't be archived until that's recorded."
  )
}

// With two entries for one organization, a member could declare a tie to one and be cleared for the
// other.
fn check_name_is_free(db: State, id: Str, name: Str) {
  other = db.namesake_of(id, name) else return
  place = if other.is_archived { "in the archive. Restore it instead" } else { "on the list" }
  fail calls.invalid("{other.profile.name} is already {place}.", field: "name")
}
