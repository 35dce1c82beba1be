// The wording that's suggested for an item's minutes.
import ./rulings { Ruling, Seat }

pub type Sentence =
  | had_to_leave(member: Text, ties: List<Text>)
  | concerned(member: Text)
  | had_interest(member: Text)
  | declared_late(member: Text, ties: List<Text>)
  | late_interest(member: Text)
  | unanswered(members: List<Text>)
  | tally(free: Int, needed: Int, is_met: Bool)

// `list` joins names, as in "Ann, Bo, and Cy".
pub fn paragraph(title: Str, ruling: Ruling, list: fn([Text]) -> Text) -> Text {
  var text = "{title}:"
  for sentence in sentences(ruling) { text += " {sentence.text(list)}" }
  text
}

fn Sentence.text(self, list: fn([Text]) -> Text) -> Text {
  match self {
    :had_to_leave(member, ties) => "{member} had declared a tie to {list(ties)}, and had to leave."
    :concerned(member) => "The item concerned {member}, who had to leave."
    :had_interest(member) => "{member} had declared a personal interest, and had to leave."
    :declared_late(member, ties) =>
      "{member} declared a tie to {list(ties)} after the meeting, and isn't counted."
    :late_interest(member) =>
      "{member} declared a personal interest after the meeting, and isn't counted."
    :unanswered(members) => "Not counted, for want of a declaration: {list(members)}."
    :tally(free, needed, is_met) => {
      outcome = if is_met { "which met" } else { "short of" }
      "{free.with_noun("member", "members")} could decide, {outcome} the {needed} needed."
    }
  }
}

pub fn sentences(ruling: Ruling) -> List<Sentence> {
  // Each sentence is true to the ruling.
  claim every sentence in result { is_true_to(ruling, sentence) }

  // No tie or personal interest is left out, nor anyone whom the item concerned.
  claim every seat in ruling.seats { tells_why_they_left(result, seat) }
  claim every seat in ruling.seats { tells_what_was_late(result, seat) }

  // Nor is anyone who hadn't answered, or the outcome.
  spec silent = ruling.seats.filter(seat => seat.standing is :to_ask)
  claim silent.is_empty() or result.any(sentence => sentence is :unanswered(..))
  claim result.last() is some(:tally(..))

  var all = departures(ruling) + late_declarations(ruling)
  unasked = ruling.who(:to_ask).map(seat => seat.name)
  if not unasked.is_empty() { all.push(:unanswered(unasked)) }
  all.push(:tally(ruling.who(:may_stay).size, ruling.needed, ruling.verdict is :cleared))
  all
}

fn departures(ruling: Ruling) -> List<Sentence> {
  claim every sentence in result { is_true_to(ruling, sentence) }
  claim every seat in ruling.seats { tells_why_they_left(result, seat) }

  tied = ruling.who(:must_leave).filter(seat => not seat.reasons.is_empty())
  named = ruling.seats.filter(seat => seat.is_named)
  interested = ruling.seats.filter(seat => seat.interest is some(:in_time))
  tied.map(seat => Sentence.had_to_leave(seat.name, seat.reasons))
    + named.map(seat => Sentence.concerned(seat.name))
    + interested.map(seat => Sentence.had_interest(seat.name))
}

fn late_declarations(ruling: Ruling) -> List<Sentence> {
  claim every sentence in result { is_true_to(ruling, sentence) }
  claim every seat in ruling.seats { tells_what_was_late(result, seat) }

  tied = ruling.seats.filter(seat => not seat.late_ties.is_empty())
  interested = ruling.seats.filter(seat => seat.interest is some(:late))
  tied.map(seat => Sentence.declared_late(seat.name, seat.late_ties))
    + interested.map(seat => Sentence.late_interest(seat.name))
}

spec fn tells_why_they_left(told: [Sentence], seat: Seat) -> Bool {
  was_tied = seat.standing is :must_leave and not seat.reasons.is_empty()
  (if was_tied { told.has(:had_to_leave(seat.name, seat.reasons)) })
    and (if seat.is_named { told.has(:concerned(seat.name)) })
    and (if seat.interest is some(:in_time) { told.has(:had_interest(seat.name)) })
}

spec fn tells_what_was_late(told: [Sentence], seat: Seat) -> Bool {
  (if not seat.late_ties.is_empty() { told.has(:declared_late(seat.name, seat.late_ties)) })
    and (if seat.interest is some(:late) { told.has(:late_interest(seat.name)) })
}

spec fn is_true_to(ruling: Ruling, sentence: Sentence) -> Bool {
  match sentence {
    :had_to_leave(member, ties) => not ties.is_empty() and any seat in ruling.seats {
      seat.name == member and seat.standing is :must_leave and seat.reasons == ties
    }
    :concerned(member) => any seat in ruling.seats { seat.name == member and seat.is_named }
    :had_interest(member) => any seat in ruling.seats {
      seat.name == member and seat.interest is some(:in_time)
    }
    :late_interest(member) => any seat in ruling.seats {
      seat.name == member and seat.interest is some(:late)
    }
    :declared_late(member, ties) => any seat in ruling.seats {
      seat.name == member and not ties.is_empty() and seat.late_ties == ties
    }
    :unanswered(members) =>
      members == ruling.seats.filter(seat => seat.standing is :to_ask).map(seat => seat.name)
    :tally(free, needed, is_met) => free == ruling.seats.count(seat => seat.standing is :may_stay)
      and needed == ruling.needed
      and is_met == (ruling.verdict is :cleared)
  }
}
