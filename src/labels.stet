// What a meeting calls an organization on its agenda, in its record and in its minutes. A label is
// only for reading. An answer is matched by the bare name, from `State.organization_name_on`.
import ../share/timing { Day }
import ./name_match { are_alike, name_key }
import ./state { State }

pub fn of_organizations(db: State, ids: [Text], day: Day) -> List<Text> {
  claim result.size == ids.size
  claim every i, id in ids {
    if db.organization_name_on(id, day) is some(name) {
      result[i] == name
    } else if db.organizations.row(id) is some(added) {
      result[i]
        == if was_name_taken(db, added.profile.name, day) {
          "{added.profile.name} (added later)"
        } else {
          added.profile.name
        }
    }
  }

  ids.map(id => of_organization(db, id, day))
}

// One that has been added since the day has its present name, which is marked if another had it
// then.
pub fn of_organization(db: State, id: Str, day: Day) -> Text {
  if db.organization_name_on(id, day) is some(name) { return name }
  name = db.organizations.get(id)?.profile.name else return ""
  if was_name_taken(db, name, day) { "{name} (added later)" } else { name }
}

fn was_name_taken(db: State, name: Str, day: Day) -> Bool {
  // The code above and its claim both call this.
  claim result == any id: Text {
    db.organization_name_on(id, day) is some(other) and are_alike(other, name)
  }

  key = name_key(name)
  ever_called = db.organizations.all_with_key(it => it.name, key).keys()
    + db.former_organizations.all_with_key(it => it.name, key).keys()
  ever_called.any(id => db.organization_name_on(id, day) is some(other) and name_key(other) == key)
}
