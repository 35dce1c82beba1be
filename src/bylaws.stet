// The board's own rules: its quorum, when its year begins, and its time zone.
import calls { Edit }
import tzdata
import server/backend { Staff, Tx }
import ../share/terms
import ../share/timing
import ./state { State }

pub type Bylaws = state.Bylaws

export query current(_: Staff, db: State) -> Bylaws { db.bylaws() }

export query time_zones(_: Staff) -> List<Text> { tzdata.names() }

export mutation update(_: Staff, edit db: State, edit tx: Tx, change: Edit<Bylaws>) -> Bylaws {
  wanted = change.over(db.bylaws())
  if not timing.is_known(wanted.time_zone) {
    fail calls.invalid(terms.unknown_zone, field: "time_zone")
  }

  db.set_bylaws(wanted, tx.now)
  wanted
}
