// The wording that's suggested for an item's minutes.
import ./rulings { Ruling }

pub type Sentence =
  | had_to_leave(member: Text, ties: List<Text>)
  | concerned(member: Text)
  | had_interest(member: Text)
  | declared_late(member: Text, ties: List<Text>)
  | late_interest(member: Text)
  | unanswered(members: List<Text>)
  | tally(free: Int, needed: Int, is_met: Bool)

// `list` joins names, as in "Ann, Bo, and Cy".
pub fn paragraph(title: Str, ruling: Ruling, list: fn([Text]) -> Text) -> Text {
  var text = "{title}:"
  for sentence in sentences(ruling) { text += " {sentence.text(list)}" }
  text
}

fn Sentence.text(self, list: fn([Text]) -> Text) -> Text {
  match self {
    :had_to_leave(member, ties) => "{member} had declared a tie to {list(ties)}, and had to leave."
    :concerned(member) => "The item concerned {member}, who had to leave."
    :had_interest(member) => "{member} had declared a personal interest, and had to leave."
    :declared_late(member, ties) =>
      "{member} declared a tie to {list(ties)} after the meeting, and isn't counted."
    :late_interest(member) =>
      "{member} declared a personal interest after the meeting, and isn't counted."
    :unanswered(members) => "Not counted, for want of a declaration: {list(members)}."
    :tally(free, needed, is_met) => {
      outcome = if is_met { "which met" } else { "short of" }
      "{free.with_noun("member", "members")} could decide, {outcome} the {needed} needed."
    }
  }
}

pub fn sentences(ruling: Ruling) -> List<Sentence> {
  // Each sentence is true to the ruling.
  claim every sentence in result { is_true_to(ruling, sentence) }

  // No tie is left out.
  claim every seat in ruling.seats {
    if seat.standing is :must_leave and not seat.reasons.is_empty() {
      result.has(:had_to_leave(seat.name, seat.reasons))
    }
  }

  claim every seat in ruling.seats {
    if not seat.late_ties.is_empty() { result.has(:declared_late(seat.name, seat.late_ties)) }
  }

  // Nor is anyone whom the item concerned, or any personal interest.
  claim every seat in ruling.seats {
    if seat.is_named { result.has(:concerned(seat.name)) }
  }

  claim every seat in ruling.seats {
    if seat.interest is some(:in_time) { result.has(:had_interest(seat.name)) }
  }

  claim every seat in ruling.seats {
    if seat.interest is some(:late) { result.has(:late_interest(seat.name)) }
  }

  // Nor is anyone who hadn't answered, or the outcome.
  spec silent = ruling.seats.filter(seat => seat.standing is :to_ask)
  claim silent.is_empty() or result.any(sentence => sentence is :unanswered(..))
  claim result.last() is some(:tally(..))

  tied = ruling.who(:must_leave).filter(seat => not seat.reasons.is_empty())
  named = ruling.seats.filter(seat => seat.is_named)
  late = ruling.seats.filter(seat => not seat.late_ties.is_empty())
  interested = ruling.seats.filter(seat => seat.interest is some(:in_time))
  interested_late = ruling.seats.filter(seat => seat.interest is some(:late))
  var all = tied.map(seat => Sentence.had_to_leave(seat.name, seat.reasons))
    + named.map(seat => Sentence.concerned(seat.name))
    + interested.map(seat => Sentence.had_interest(seat.name))
    + late.map(seat => Sentence.declared_late(seat.name, seat.late_ties))
    + interested_late.map(seat => Sentence.late_interest(seat.name))

  unasked = ruling.who(:to_ask).map(seat => seat.name)
  if not unasked.is_empty() { all.push(:unanswered(unasked)) }
  all.push(:tally(ruling.who(:may_stay).size, ruling.needed, ruling.verdict is :cleared))
  all
}

spec fn is_true_to(ruling: Ruling, sentence: Sentence) -> Bool {
  match sentence {
    :had_to_leave(member, ties) => not ties.is_empty() and any seat in ruling.seats {
      seat.name == member and seat.standing is :must_leave and seat.reasons == ties
    }
    :concerned(member) => any seat in ruling.seats { seat.name == member and seat.is_named }
    :had_interest(member) => any seat in ruling.seats {
      seat.name == member and seat.interest is some(:in_time)
    }
    :late_interest(member) => any seat in ruling.seats {
      seat.name == member and seat.interest is some(:late)
    }
    :declared_late(member, ties) => any seat in ruling.seats {
      seat.name == member and not ties.is_empty() and seat.late_ties == ties
    }
    :unanswered(members) =>
      members == ruling.seats.filter(seat => seat.standing is :to_ask).map(seat => seat.name)
    :tally(free, needed, is_met) => free == ruling.seats.count(seat => seat.standing is :may_stay)
      and needed == ruling.needed
      and is_met == (ruling.verdict is :cleared)
  }
}
