// The boards that scenes start from.
import server/scenarios { TestClient }
import ./accounts { invited }
import ./agendas { meeting_about, put_on_agenda, scheduled }
import ./answers { has_no_tie, has_tie }
import ./lists { listed, set_zone }

pub type Sample {
  pub id: Text,
  pub ann: TestClient,
  pub bo: TestClient,
  pub cy: TestClient,
  pub di: TestClient,
}

// A board of four with a quorum of three, and today's meeting, which has an item for each verdict.
//
//          Bank (Loan)   Cafe (Lunch)   Dairy (Milk)
//     Ann  no tie        no tie         no tie
//     Bo   no tie        no tie         tie
//     Cy   no tie                       tie
//     Di   tie
pub fn sample_meeting() -> Sample {
  for name in ["Bank", "Cafe", "Dairy"] { _ = listed(name) }
  (di, cy, bo, ann) = (invited("Di"), invited("Cy"), invited("Bo"), invited("Ann"))
  has_no_tie(ann, ["Bank", "Cafe", "Dairy"])
  has_no_tie(bo, ["Bank", "Cafe"])
  has_tie(bo, "Dairy", "My aunt")
  has_no_tie(cy, ["Bank"])
  has_tie(cy, "Dairy", "My uncle")
  has_tie(di, "Bank", "My son")

  id = scheduled("Spring meeting", "2027-03-01")
  put_on_agenda(id, "Loan", ["Bank"])
  put_on_agenda(id, "Lunch", ["Cafe"])
  put_on_agenda(id, "Milk", ["Dairy"])
  Sample { id, ann, bo, cy, di }
}

// Today's meeting in London has Loan (Bank), Lunch (Cafe) and Expenses (no organization). Di has a
// tie to the bank, and every other answer is "no tie".
pub fn spring_meeting() -> Sample {
  set_zone("Europe/London")
  _ = (listed("Bank"), listed("Cafe"))
  (di, cy, bo, ann) = (invited("Di"), invited("Cy"), invited("Bo"), invited("Ann"))
  for member in [ann, bo, cy] { has_no_tie(member, ["Bank", "Cafe"]) }
  has_tie(di, "Bank")
  has_no_tie(di, ["Cafe"])

  id = scheduled("Spring meeting", "2027-03-01")
  put_on_agenda(id, "Loan", ["Bank"])
  put_on_agenda(id, "Lunch", ["Cafe"])
  put_on_agenda(id, "Expenses", [])
  Sample { id, ann, bo, cy, di }
}

// Gives the spring meeting, and the id of one on April 5 that has just Budget.
pub fn two_meetings() -> (Sample, Text) {
  (spring, april) = (spring_meeting(), scheduled("April meeting", "2027-04-05"))
  put_on_agenda(april, "Budget", [])
  (spring, april)
}

// This is `sample_meeting` without the dairy, on any day.
pub fn loan_and_lunch(day: Str = "2027-03-01") -> Sample {
  _ = (listed("Bank"), listed("Cafe"))
  (ann, bo, cy, di) = (invited("Ann"), invited("Bo"), invited("Cy"), invited("Di"))
  for member in [ann, bo] { has_no_tie(member, ["Bank", "Cafe"]) }
  has_no_tie(cy, ["Bank"])
  has_tie(di, "Bank")

  id = meeting_about("Bank", day)
  put_on_agenda(id, "Lunch", ["Cafe"])
  Sample { id, ann, bo, cy, di }
}

pub fn meeting_in_london(day: Str = "2027-03-01") -> Sample {
  set_zone("Europe/London")
  loan_and_lunch(day: day)
}
