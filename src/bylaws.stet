// The board's own rules: its quorum, and when its year begins.
import calls { Edit }
import server/backend { Staff, Tx }
import ./state { State }

pub type Bylaws = state.Bylaws

export query current(_: Staff, db: State) -> Bylaws { db.bylaws() }

export mutation update(_: Staff, edit db: State, edit tx: Tx, change: Edit<Bylaws>) -> Bylaws {
  wanted = change.over(db.bylaws())
  db.set_bylaws(wanted, tx.now)
  wanted
}
