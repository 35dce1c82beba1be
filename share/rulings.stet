// What the declarations mean for one agenda item. src/clearance.stet works these out.

// A `past_label` is for a meeting that's over.
//
// Despite its name, `tied_late` covers a late personal interest as well as a late tie. The member
// had nothing to leave for on the day, and isn't counted. The name stays because records are saved
// with it, and replies are sent with it.
pub table Standing | label: Str      | past_label: Str {
  may_stay         | "Can decide"    | "Could decide"
  to_ask           | "Still to ask"  | "Hadn't answered"
  must_leave       | "Must leave"    | "Had to leave"
  tied_late        | "Declared late" | "Declared late"
  absent           | "Apologies"     | "Apologies"
}

// A personal interest is `in_time` if it stood at the end of the meeting's day.
pub type Declared = in_time | late

pub data Seat {
  key member_id: Text,
  name: Text,
  standing: Standing,

  // The organizations that they have to leave for, or to be asked about, which the whole board can
  // read. This never holds the private `Reason` for an interest, nor a late tie. The name stays
  // because records are saved with it, and replies are sent with it.
  reasons: List<Text>,

  late_ties: List<Text> = [],
  is_named: Bool = false,  // whether they have to leave because the item concerns them
  interest: Declared? = none,
}

// An item is `waiting` if the answers that are missing could still clear it.
pub table Verdict | label: Str            | past_label: Str {
  cleared         | "Cleared"             | "Cleared"
  waiting         | "Waiting for answers" | "Not cleared"
  too_few         | "Too few can decide"  | "Not cleared"
}

// There's a seat for each member of the board.
pub data Ruling { needed: Int, seats: List<Seat>, verdict: Verdict }

pub fn Ruling.who(self, standing: Standing) -> List<Seat> {
  @seats.filter(seat => seat.standing == standing)
}

pub fn Ruling.standing_of(self, member_id: Str) -> Standing? {
  @seats.first_where(seat => seat.member_id == member_id)?.standing
}
