// The part of an item's menu that offers the other meetings.
import calls { Seen }
import locale
import widgets/menus { MenuItem, Submenu }
import ../../src/moves { Destination }

pub view MoveMenu(meeting_id: Str, on.choose: Seen<Destination>) {
  live destinations = Server.moves.destinations()

  <Submenu popup_class="destinations">
    view label() { "Move to another meeting" }
    if @destinations is some(all) {
      others = all.filter(it => it.id != meeting_id)
      for other in others {
        <Offer destination={other} on.choose={on.choose(value)}/>
      }
      if others.is_empty() {
        <MenuItem aria-disabled="true">"Add a meeting first."</MenuItem>
      }
    } else {
      <MenuItem aria-disabled="true">"Loading the meetings…"</MenuItem>
    }
  </Submenu>
}

view Offer(destination: Destination, on.choose: Seen<Destination>) {
  live decision = calls.deciding_on(destination)

  <MenuItem on.click={on.choose(@decision.seen)}>{title_and_day(destination)}</MenuItem>
}

pub fn title_and_day(destination: Destination) -> Text {
  "{destination.occasion.title}, {locale.date(destination.occasion.day, :long)}"
}
