// One item on an agenda.
import calls { Seen }
import locale
import time
import widgets/dialog
import widgets/menus { MenuItem }
import widgets/toasts
import ../../share/agenda_types { Item, RuledItem }
import ../../src/agenda
import ../../src/moves { Destination }
import ./item_forms { EditItemDialog }
import ./move_menu { MoveMenu, title_and_day }
import ./parts { ActionsMenu }
import ./ruling_view { RulingView, tone_of }

// `children` are drawn at the end of the heading, and `below` after the ruling.
pub view ItemCard(
  number: Int,
  item: RuledItem,
  own_id: Str,
  is_past: Bool,
  children: view(),
  below: view(),
) {
  live verdict = item.ruling.verdict

  <article class="card stack item">
    <header>
      <h2>"{number}. {item.topic.title}"</h2>
      <div class="row">
        <span class="badge verdict {tone_of(@verdict)}">
          {if is_past { @verdict.past_label } else { @verdict.label }}
        </span>
        children()
      </div>
    </header>
    <p class="muted involves">
      if item.organizations.is_empty() {
        "Involves no outside organization"
      } else {
        "Involves {locale.list(item.organizations)}"
      }
    </p>
    <RulingView item={item} own_id={own_id} is_past={is_past}/>
    below()
  </article>
}

pub view ItemActions(meeting_id: Str, day: time.Date, item: Item) {
  live decision = calls.deciding_on(item)
  var is_editing = false

  action remove() {
    skip if running

    if await dialog.confirm(
      "Remove this item?",
      item.topic.title,
      accept: "Remove it",
      is_destructive: true,
    ) {
      await Server.agenda.remove_item(meeting_id, @decision.seen)
    }
  }

  action move(to: Seen<Destination>) {
    skip if running

    await Server.moves.move(meeting_id, @decision.seen, to)
    toasts.show("“{item.topic.title}” was moved to {title_and_day(to.value)}.", kind: :success)
  }

  <ActionsMenu subject={item.topic.title}>
    <MenuItem on.click={@is_editing = true}>"Edit"</MenuItem>
    <MoveMenu meeting_id={meeting_id} on.choose={move(value)}/>
    <MenuItem on.click={remove()}>"Remove"</MenuItem>
  </ActionsMenu>
  if @is_editing {
    <EditItemDialog meeting_id={meeting_id} day={day} item={item} on.close={@is_editing = false}/>
  }
}
