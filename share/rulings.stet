// What the declarations mean for one agenda item. src/clearance.stet works these out.

// A `past_label` is for a meeting that's over. A member is `tied_late`, and isn't counted, if their
// only ties or personal interest were declared after the meeting's day.
pub table Standing | label: Str      | past_label: Str {
  may_stay         | "Can decide"    | "Could decide"
  to_ask           | "Still to ask"  | "Hadn't answered"
  must_leave       | "Must leave"    | "Had to leave"
  tied_late        | "Declared late" | "Declared late"
  absent           | "Apologies"     | "Apologies"
}

// A personal interest is `in_time` if it stood at the end of the meeting's day.
pub type Declared = in_time | late

// `reasons` names the organizations that the member has to leave for, or to be asked about.
// A tie that they only declared after the meeting's day is never a reason, and is in `late_ties`.
pub data Seat {
  key member_id: Text,
  name: Text,
  standing: Standing,
  reasons: List<Text>,
  late_ties: List<Text> = [],
  is_named: Bool = false,  // whether they have to leave because the item concerns them
  interest: Declared? = none,
}

// An item is `waiting` if the answers that are missing could still clear it.
pub table Verdict | label: Str            | past_label: Str {
  cleared         | "Cleared"             | "Cleared"
  waiting         | "Waiting for answers" | "Not cleared"
  too_few         | "Too few can decide"  | "Not cleared"
}

// There's a seat for each member of the board.
pub data Ruling { needed: Int, seats: List<Seat>, verdict: Verdict }

pub fn Ruling.who(self, standing: Standing) -> List<Seat> {
  @seats.filter(seat => seat.standing == standing)
}

pub fn Ruling.standing_of(self, member_id: Str) -> Standing? {
  @seats.first_where(seat => seat.member_id == member_id)?.standing
}
