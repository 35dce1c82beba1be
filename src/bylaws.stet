// The board's own rules: its quorum, and when its year begins.
import calls { Edit }
import server/backend { Staff }
import ./state { State }

pub type Bylaws = state.Bylaws

export query current(_: Staff, db: State) -> Bylaws { db.bylaws() }

export mutation update(_: Staff, edit db: State, change: Edit<Bylaws>) -> Bylaws {
  wanted = change.over(db.bylaws())
  db.quorum = wanted.quorum
  db.first_month = wanted.first_month
  wanted
}
