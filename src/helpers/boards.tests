// The boards that scenes start from. Each has Ann, Bo, Cy and Di, a quorum of three, a secretary
// with no seat, and one meeting, which is on 2027-03-01 unless it's given another day.
import server/scenarios { TestClient }
import ./accounts { invited }
import ./agendas { meeting_about, put_on_agenda, scheduled }
import ./answers { has_no_tie, has_tie }
import ./lists { listed, set_zone }

pub const london = "Europe/London"

pub type Sample {
  pub id: Text,  // the meeting's
  pub ann: TestClient,
  pub bo: TestClient,
  pub cy: TestClient,
  pub di: TestClient,
}

// Loan is cleared, Lunch is waiting, and Milk has too few. There's no time zone.
//
//          Bank (Loan)   Cafe (Lunch)   Dairy (Milk)
//     Ann  no tie        no tie         no tie
//     Bo   no tie        no tie         tie
//     Cy   no tie                       tie
//     Di   tie
pub fn meeting_with_each_verdict() -> Sample {
  for name in ["Bank", "Cafe", "Dairy"] { _ = listed(name) }
  (di, cy, bo, ann) = (invited("Di"), invited("Cy"), invited("Bo"), invited("Ann"))
  has_no_tie(ann, ["Bank", "Cafe", "Dairy"])
  has_no_tie(bo, ["Bank", "Cafe"])
  has_tie(bo, "Dairy", "My aunt")
  has_no_tie(cy, ["Bank"])
  has_tie(cy, "Dairy", "My uncle")
  has_tie(di, "Bank", "My son")

  id = scheduled("Spring meeting", "2027-03-01")
  put_on_agenda(id, "Loan", ["Bank"])
  put_on_agenda(id, "Lunch", ["Cafe"])
  put_on_agenda(id, "Milk", ["Dairy"])
  Sample { id, ann, bo, cy, di }
}

// Everyone has answered, and Expenses involves no organization. The zone is Europe/London.
//
//          Bank (Loan)   Cafe (Lunch)
//     Ann  no tie        no tie
//     Bo   no tie        no tie
//     Cy   no tie        no tie
//     Di   tie           no tie
pub fn meeting_with_all_cleared() -> Sample {
  set_zone(london)
  _ = (listed("Bank"), listed("Cafe"))
  (di, cy, bo, ann) = (invited("Di"), invited("Cy"), invited("Bo"), invited("Ann"))
  for member in [ann, bo, cy] { has_no_tie(member, ["Bank", "Cafe"]) }
  has_tie(di, "Bank")
  has_no_tie(di, ["Cafe"])

  id = scheduled("Spring meeting", "2027-03-01")
  put_on_agenda(id, "Loan", ["Bank"])
  put_on_agenda(id, "Lunch", ["Cafe"])
  put_on_agenda(id, "Expenses", [])
  Sample { id, ann, bo, cy, di }
}

// Gives that meeting, and the id of another on April 5 that has just Budget.
pub fn two_meetings() -> (Sample, Text) {
  (spring, april) = (meeting_with_all_cleared(), scheduled("April meeting", "2027-04-05"))
  put_on_agenda(april, "Budget", [])
  (spring, april)
}

// Loan is cleared, and Lunch is waiting for Cy and Di.
//
//          Bank (Loan)   Cafe (Lunch)
//     Ann  no tie        no tie
//     Bo   no tie        no tie
//     Cy   no tie
//     Di   tie
pub fn meeting_with_lunch_waiting(day: Str = "2027-03-01", zone: Text? = none) -> Sample {
  if zone is not none { set_zone(zone) }
  _ = (listed("Bank"), listed("Cafe"))
  (ann, bo, cy, di) = (invited("Ann"), invited("Bo"), invited("Cy"), invited("Di"))
  for member in [ann, bo] { has_no_tie(member, ["Bank", "Cafe"]) }
  has_no_tie(cy, ["Bank"])
  has_tie(di, "Bank")

  id = meeting_about("Bank", day)
  put_on_agenda(id, "Lunch", ["Cafe"])
  Sample { id, ann, bo, cy, di }
}

// That meeting's minutes, if nothing else is declared.
pub const usual_wording: List<Text> = [
  "Loan: Di had declared a tie to Bank, and had to leave. 3 members could decide, which met the 3 needed.",
  "Lunch: Not counted, for want of a declaration: Cy and Di. 2 members could decide, short of the 3 needed.",
]
