// Adding a meeting, and what a secretary can do to one.
import calls
import editing { Draft }
import router
import widgets/dialog
import widgets/menus { MenuItem }
import ../../src/agenda { Agenda }
import ../../src/meetings { Outline }
import ./parts { ActionsMenu, Field, FormButtons, FormDialog }

pub view NewMeetingDialog(on.close) {
  <FormDialog title="Add a meeting" on.close={on.close()}>
    <form
      on.submit={
        id = await Server.meetings.schedule(form)
        router.push("/meetings/{id}")
      }
    >
      <Field
        label="Title"
        name="title"
        value="Board meeting"
        required
        autocomplete="off"
        autofocus
      />
      <Field label="Date" name="day" type="date" required/>
      <FormButtons label="Add meeting" on.cancel={on.close()}/>
    </form>
  </FormDialog>
}

pub view MeetingActions(meeting: Agenda) {
  live decision = calls.deciding_on(Outline {
    id: meeting.id,
    occasion: meeting.occasion,
    item_ids: meeting.items.map(item => item.id),
  })

  var is_editing = false

  action delete() {
    skip if running

    detail = "Its agenda goes with it. The members' declarations stay."
    if await dialog.confirm(
      "Delete this meeting?",
      detail,
      accept: "Delete",
      is_destructive: true,
    ) {
      await Server.meetings.delete(@decision.seen)
      router.replace("/")
    }
  }

  <ActionsMenu subject="this meeting">
    <MenuItem on.click={@is_editing = true}>"Change title or date"</MenuItem>
    <MenuItem on.click={delete()}>"Delete meeting"</MenuItem>
  </ActionsMenu>
  if @is_editing {
    <OccasionDialog meeting={meeting} on.close={@is_editing = false}/>
  }
}

view OccasionDialog(meeting: Agenda, on.close) {
  var draft = Draft.of(meeting.occasion)

  <FormDialog title="Edit meeting" on.close={on.close()}>
    <form
      edits={edit @draft}
      key={meeting.id}
      on.submit={
        await Server.meetings.update(meeting.id, form)
        on.close()
      }
    >
      <Field label="Title" value={edit @draft.title} required autofocus/>
      <Field label="Date" type="date" value={edit @draft.day} required/>
      <FormButtons label="Save" on.cancel={on.close()}/>
    </form>
  </FormDialog>
}
