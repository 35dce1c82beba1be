// Who must leave for an item, who is still to be asked, and whether the rest can decide it.
import icons { Icon }
import locale
import ../../share/agenda_types { RuledItem }
import ../../share/rulings { Ruling, Standing, Verdict }

pub table tone_of(verdict: Verdict) -> Literal {
  :cleared => "success"
  :waiting => "warning"
  :too_few => "danger"
}

pub view RulingView(item: RuledItem, own_id: Str, is_past: Bool) {
  <div class="tally">
    <SeatRow ruling={item.ruling}/>
    <p>{explain(item.ruling, is_past)}</p>
  </div>
  <div class="groups">
    for standing in [Standing.must_leave, Standing.tied_late, Standing.to_ask, Standing.may_stay] {
      if standing is :tied_late and item.ruling.who(standing).is_empty() { continue }
      <Group item={item} standing={standing} own_id={own_id} is_past={is_past}/>
    }
  </div>
}

fn explain(ruling: Ruling, is_past: Bool) -> Text {
  (staying, to_ask) = (ruling.who(:may_stay).size, ruling.who(:to_ask).size)
  if is_past {
    return "{staying} could decide, and it took {ruling.needed}."
  }

  count = "{staying} can decide, and it takes {ruling.needed}."
  match ruling.verdict {
    :cleared if to_ask > 0 => "{count} Anyone who hasn't answered should do so before taking part."
    :waiting => "{count} It clears if {(ruling.needed - staying).with_noun("more declares", "more declare")} no tie."
    :too_few if to_ask > 0 =>
      "{count} Even with every answer in, there would be {staying + to_ask} at most."
    else => count
  }
}

// A mark for each member. The item is cleared if those who can decide reach the line.
view SeatRow(ruling: Ruling) {
  <div class="seats" aria-hidden="true">
    for i, seat in ruling.seats.sorted_by(seat => Int(seat.standing)) {
      <span class="seat {seat.standing.name}" data-tip="{seat.name}: {seat.standing.label}">
        <StandingIcon standing={seat.standing}/>
      </span>
      if i + 1 == ruling.needed {
        <span class="quorum-line" data-tip="It takes {ruling.needed}"></span>
      }
    }
  </div>
}

view StandingIcon(standing: Standing) {
  match standing {
    :may_stay => <Icon name={icons.check}/>
    :to_ask => <b>"?"</b>
    :must_leave => <Icon name={icons.door_open}/>
    :tied_late => <Icon name={icons.clock}/>
    :absent => <Icon name={icons.minus}/>
  }
}

view Group(item: RuledItem, standing: Standing, own_id: Str, is_past: Bool) {
  live seats = item.ruling.who(standing)
  live label = if is_past { standing.past_label } else { standing.label }

  <div class="group {standing.name}" class.vacant={@seats.is_empty()}>
    <h3>"{@label} · {@seats.size}"</h3>
    if @seats.is_empty() { <p>"Nobody"</p> }
    <ul>
      for seat in @seats {
        <li>
          <span class.own={seat.member_id == own_id}>{seat.name}</span>
          if standing is :must_leave and not seat.reasons.is_empty() {
            " " <small>"tie to {locale.list(seat.reasons)}"</small>
          }
          // With just one organization, what to ask about goes without saying.
          if standing is :to_ask and item.organizations.size > 1 {
            " " <small>"about {locale.list(seat.reasons)}"</small>
          }
          if seat.is_named { " " <small>"the item concerns them"</small> }
          if seat.interest is some(:in_time) { " " <small>"personal interest"</small> }
          if not seat.late_ties.is_empty() {
            " "
            <small>"tie to {locale.list(seat.late_ties)} declared after the meeting"</small>
          }
          if seat.interest is some(:late) {
            " " <small>"personal interest declared after the meeting"</small>
          }
        </li>
      }
    </ul>
  </div>
}
