// The board's own rules: its quorum, and when its year begins.
import calls { Edit }
import time
import server/backend { Staff }
import ./state { Headcount, State }

pub data Bylaws { quorum: Headcount, first_month: time.Month }

fn Bylaws.new(db: State) -> Bylaws { Bylaws { quorum: db.quorum, first_month: db.first_month } }

export query current(_: Staff, db: State) -> Bylaws { Bylaws(db) }

export mutation update(_: Staff, edit db: State, change: Edit<Bylaws>) -> Bylaws {
  wanted = change.over(Bylaws(db))
  db.quorum = wanted.quorum
  db.first_month = wanted.first_month
  wanted
}
