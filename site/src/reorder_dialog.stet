// Putting an agenda's items in order.
import extra/sortable { Sortable }
import ../../share/agenda_types { Agenda, RuledItem }
import ../../src/agenda
import ./parts { FormDialog }

pub view ReorderDialog(meeting: Agenda, on.close) {
  // A new order is drawn while it's being saved, or its row would jump back until the answer came.
  live items = {
    var ordered = copy meeting.items
    for call in Server.agenda.reorder.pending {
      put_before(edit ordered, call.args.item_id, call.args.before_id)
    }

    ordered
  }

  <FormDialog title="Order of the agenda" on.close={on.close()}>
    <Sortable
      items={@items}
      id={item => item.id}
      name={item => item.topic.title}
      label="Agenda items"
      on.move={Server.agenda.reorder(meeting.id, value.id, value.before)}
    >
      view row(item) { {item.topic.title} }
    </Sortable>
    <footer><button class="primary" on.click={on.close()}>"Done"</button></footer>
  </FormDialog>
}

fn put_before(edit items: List<RuledItem>, id: Str, before_id: Text?) {
  item = items.remove(items.find_where(it => it.id == id) else return)
  items.insert(items.find_where(it => it.id == before_id) else items.size, item)
}
