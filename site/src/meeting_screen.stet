// One meeting's agenda, with who must step out for each item.
import icons { Icon }
import locale
import ../../share/agenda_types { Agenda }
import ../../share/rulings { Standing }
import ../../src/account
import ../../src/agenda
import ../../src/interests
import ./attendance_list { AttendanceList }
import ./item_card { ItemActions, ItemCard }
import ./layout { Shell }
import ./meeting_forms { MeetingActions }
import ./minutes_view { RecordPrompt, Wording }
import ./own_interest { OwnInterest }

view MeetingScreen(id: Text) at "/meetings/{id}" in Shell {
  live meeting = await Server.agenda.get(id)
  live me = await Server.account.me()
  live own_steps = await Server.interests.mine(id)
  live is_past = @meeting.timing is :over
  live may_edit = @me.is_secretary and @meeting.recorded is none
  live may_declare = @me.is_on_board
    and @meeting.recorded is none
    and @meeting.attendees.any(attendee => attendee.member_id == @me.id)
  live cleared = @meeting.items.count(item => item.ruling.verdict is :cleared)

  <title>{@meeting.occasion.title}</title>
  <header>
    <hgroup>
      <h1>{@meeting.occasion.title}</h1>
      <p>
        {locale.date(@meeting.occasion.day, :full)}
        if not @meeting.items.is_empty() {
          " · {@cleared} of {@meeting.items.size.with_noun("item", "items")} cleared"
        }
      </p>
    </hgroup>
    <div class="row no-print">
      <button class="ghost wide-only" on.click={Window.print()}>
        <Icon name={icons.printer}/>"Print"
      </button>
      if @may_edit { <MeetingActions meeting={@meeting}/> }
    </div>
  </header>
  <div class="stack">
    if @meeting.recorded is some(stamp) {
      <p class="alert">
        <Icon name={icons.stamp}/>
        "Recorded by {stamp.secretary_name} on {locale.moment_date(stamp.at, :long)}. Nothing can alter it now."
      </p>
    } else if not @is_past {
      <Notices meeting={@meeting} own_id={@me.id}/>
    }
    if @may_edit and @meeting.timing is not :ahead { <RecordPrompt meeting={@meeting}/> }
    if not @meeting.attendees.is_empty() { <AttendanceList meeting={@meeting} me={@me}/> }
    if @meeting.items.is_empty() { <p class="empty">"There's nothing on the agenda yet."</p> }
    for i, item in @meeting.items {
      <ItemCard number={i + 1} item={item} own_id={@me.id} is_past={@is_past}>
        if @may_edit {
          <ItemActions meeting_id={id} day={@meeting.occasion.day} item={@meeting.as_saved(item)}/>
        }
        view below() {
          if @may_declare {
            <OwnInterest meeting={@meeting} item={item} last_step={@own_steps.get(item.id)}/>
          }
        }
      </ItemCard>
    }
  </div>
  if @meeting.recorded is not none and not @meeting.items.is_empty() {
    <Wording items={@meeting.items}/>
  }
}

view Notices(meeting: Agenda, own_id: Str) {
  if meeting.unopened_year is some(year) {
    <p class="alert warning">
      "This meeting falls in {year}. Nobody can declare “no tie” for it until that year's form opens, a month before the year begins."
    </p>
  } else if items_where(meeting, own_id, :to_ask) is some(items) {
    <p class="alert warning no-print">
      <Icon name={icons.file_pen_line}/>
      <span>
        "You won't be counted for {items} until you "
        <a href="/declaration">"finish your declaration"</a> "."
      </span>
    </p>
  }
  if items_where(meeting, own_id, :must_leave) is some(items) {
    <p class="alert danger no-print">
      <Icon name={icons.door_open}/>"You must leave the room for {items}."
    </p>
  }
}

// Names the items on which a member has this standing, as in "items 2 and 4".
fn items_where(meeting: Agenda, member_id: Str, standing: Standing) -> Text? {
  var numbers = List<Text>()
  for i, item in meeting.items {
    if item.ruling.standing_of(member_id) == standing { numbers.push("{i + 1}") }
  }

  match numbers {
    [] => none
    [number] => "item {number}"
    else => "items {locale.list(numbers)}"
  }
}
