// Adding a meeting, and what a secretary can do to one.
import calls
import editing { Draft }
import icons { Icon }
import router
import widgets/dialog
import widgets/menus { MenuItem }
import ../../share/agenda_types { Agenda }
import ../../src/meetings { Outline }
import ./item_forms { NewItemDialog }
import ./parts { ActionsMenu, Field, FormButtons, FormDialog }
import ./remind_button { RemindButton }
import ./reorder_dialog { ReorderDialog }

pub view NewMeetingDialog(on.close) {
  <FormDialog title="Add a meeting" on.close={on.close()}>
    <form
      on.submit={
        id = await Server.meetings.schedule(form)
        router.push("/meetings/{id}")
      }
    >
      <Field
        label="Title"
        name="title"
        value="Board meeting"
        required
        autocomplete="off"
        autofocus
      />
      <Field label="Date" name="day" type="date" required/>
      <FormButtons label="Add meeting" on.cancel={on.close()}/>
    </form>
  </FormDialog>
}

type OpenDialog = new_item | occasion | order

pub view MeetingActions(meeting: Agenda) {
  live decision = calls.deciding_on(Outline {
    id: meeting.id,
    occasion: meeting.occasion,
    item_ids: meeting.items.map(item => item.id),
  })

  var open: OpenDialog? = none

  action delete() {
    skip if running

    detail = "Its agenda goes with it. The members' declarations stay."
    if await dialog.confirm(
      "Delete this meeting?",
      detail,
      accept: "Delete",
      is_destructive: true,
    ) {
      await Server.meetings.delete(@decision.seen)
      router.replace("/")
    }
  }

  if meeting.timing is not :over and meeting.unopened_year is none {
    <RemindButton member_ids={still_to_ask(meeting)}/>
  }
  <button class="primary" on.click={@open = :new_item}><Icon name={icons.plus}/>"Add item"</button>
  <ActionsMenu subject="this meeting">
    <MenuItem on.click={@open = :occasion}>"Change title or date"</MenuItem>
    if meeting.items.size > 1 {
      <MenuItem on.click={@open = :order}>"Reorder items"</MenuItem>
    }
    <MenuItem on.click={delete()}>"Delete meeting"</MenuItem>
  </ActionsMenu>
  match @open {
    some(:new_item) => <NewItemDialog
      meeting_id={meeting.id}
      day={meeting.occasion.day}
      on.close={@open = none}
    />
    some(:occasion) => <OccasionDialog meeting={meeting} on.close={@open = none}/>
    some(:order) => <ReorderDialog meeting={meeting} on.close={@open = none}/>
    none => {}
  }
}

fn still_to_ask(meeting: Agenda) -> List<Text> {
  ids = meeting.attendees.map(attendee => attendee.member_id)
  ids.filter(id => meeting.items.any(item => item.ruling.standing_of(id) == :to_ask))
}

view OccasionDialog(meeting: Agenda, on.close) {
  var draft = Draft.of(meeting.occasion)

  <FormDialog title="Edit meeting" on.close={on.close()}>
    <form
      edits={edit @draft}
      key={meeting.id}
      on.submit={
        await Server.meetings.update(meeting.id, form)
        on.close()
      }
    >
      <Field label="Title" value={edit @draft.title} required autofocus/>
      <Field label="Date" type="date" value={edit @draft.day} required/>
      <FormButtons label="Save" on.cancel={on.close()}/>
    </form>
  </FormDialog>
}
