// What the secretary does to the list of organizations, and to the board's rules.
import calls { Edit, Seen }
import time
import ../bylaws { Bylaws }
import ../organizations { Listing, Profile }
import ./accounts { secretary }

// Puts an organization on the list, and returns its id.
pub fn listed(name: Str) -> Text { secretary().send(Server.organizations.add(Profile { name })) }

pub fn listing_of(name: Str) -> Listing {
  listings = secretary().send(Server.organizations.list())
  listings.first_where(it => it.profile.name == name) else panic("not listed")
}

pub fn archive(name: Str) {
  secretary().send(Server.organizations.set_archived(Seen.of(listing_of(name)), true))
}

pub fn restore(name: Str) {
  secretary().send(Server.organizations.set_archived(Seen.of(listing_of(name)), false))
}

pub fn rename(name: Str, new_name: Str) {
  edit_profile(name, profile => { profile.name = new_name })
}

pub fn edit_profile(name: Str, change: fn(edit Profile)) {
  listing = listing_of(name)
  var profile = copy listing.profile
  change(edit profile)
  _ = secretary().send(Server.organizations.update(listing.id, Edit.of(listing.profile, profile)))
}

// ## The board's rules

pub fn set_bylaws(wanted: Bylaws) {
  office = secretary()
  _ = office.send(Server.bylaws.update(Edit.of(office.send(Server.bylaws.current()), wanted)))
}

pub fn set_zone(time_zone: Text?) {
  set_bylaws(Bylaws { ..secretary().send(Server.bylaws.current()), time_zone })
}

pub fn start_year_in(first_month: time.Month) {
  set_bylaws(Bylaws { ..secretary().send(Server.bylaws.current()), first_month })
}
