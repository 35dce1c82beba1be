import ../src/clearance { World }

// The claims stop at which sentences there are, and this goes on to their words and their order.
test "any history of answers gets the wording that replaying them gives" (world: World) {
  Ruling { needed, seats, .. } = world.expected()
  var left = "", named = "", interested = "", late = "", interested_late = ""
  var unasked = List<Text>(), free = 0
  for seat in seats {
    (name, reasons, late_ties) = (seat.name, seat.reasons.join("+"), seat.late_ties.join("+"))
    match seat.standing {
      :must_leave => if reasons != "" {
        left += " {name} had declared a tie to {reasons}, and had to leave."
      }
      :to_ask => unasked.push(name)
      :may_stay => free += 1
      :tied_late | :absent => {}
    }

    if seat.is_named { named += " The item concerned {name}, who had to leave." }
    match seat.interest {
      some(:in_time) => interested += " {name} had declared a personal interest, and had to leave."
      some(:late) => interested_late += " {name} declared a personal interest after the meeting, and isn't counted."
      none => {}
    }

    if late_ties != "" {
      late += " {name} declared a tie to {late_ties} after the meeting, and isn't counted."
    }
  }

  var expected = "Loan:{left}{named}{interested}{late}{interested_late}"
  if not unasked.is_empty() {
    expected += " Not counted, for want of a declaration: {unasked.join("+")}."
  }

  expected += if free == 1 { " 1 member could decide," } else { " {free} members could decide," }
  expected += " {if free < needed { "short of" } else { "which met" }} the {needed} needed."
  expect paragraph("Loan", world.ruling(), names => names.join("+")) == expected
}
