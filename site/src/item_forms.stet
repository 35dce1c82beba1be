// Adding an item to an agenda, and editing one.
import calls
import editing { Draft }
import time
import ../../share/agenda_types { Item, Topic }
import ../../src/agenda { Choice, Nominee }
import ../../src/organizations { Name, Profile }
import ./name_picker { Candidate, NamePicker, keep_focus, picking }
import ./parts { Field, FormButtons, FormDialog }

pub view NewItemDialog(meeting_id: Str, day: time.Date, on.close) {
  var draft = Draft<Topic>.blank()

  <FormDialog title="New agenda item" on.close={on.close()}>
    <form
      edits={edit @draft}
      key={meeting_id}
      on.submit={
        await Server.agenda.add_item(meeting_id, form)
        on.close()
      }
    >
      <TopicFields day={day} topic={edit @draft} save_label="Add to agenda" on.cancel={on.close()}/>
    </form>
  </FormDialog>
}

pub view EditItemDialog(meeting_id: Str, day: time.Date, item: Item, on.close) {
  var draft = Draft.of(item.topic)

  <FormDialog title="Edit agenda item" on.close={on.close()}>
    <form
      edits={edit @draft}
      key={item.id}
      on.submit={
        await Server.agenda.update_item(meeting_id, item.id, form)
        on.close()
      }
    >
      <TopicFields day={day} topic={edit @draft} save_label="Save" on.cancel={on.close()}/>
    </form>
  </FormDialog>
}

view TopicFields(day: time.Date, edit topic: Draft<Topic>, save_label: Str, on.cancel) {
  live choices = Server.agenda.choices(day)
  live nominees = Server.agenda.nominees(day)
  live organizations = picking(
    (@choices else []).map(of_organization),
    @topic.organization_ids.value() else [],
    on.change: @topic.organization_ids.set(value),
  )
  live members = picking(
    (@nominees else []).map(of_member),
    @topic.named_ids.value() else [],
    on.change: @topic.named_ids.set(value),
  )

  <Field
    label="What's to be decided"
    value={edit @topic.title}
    required
    autocomplete="off"
    autofocus
  />
  if @choices is not none {
    <OrganizationPicker names={@organizations}/>
  } else {
    <p class="muted">"Loading the organizations…"</p>
  }
  if @nominees is not none {
    <NamePicker
      id="concerned"
      label="Members it concerns"
      placeholder="Search the board"
      names={@members}
    >
      <small class="muted">
        "Only if it's about them, as their expenses are. They must leave."
      </small>
    </NamePicker>
  } else {
    <p class="muted">"Loading the board…"</p>
  }
  <Field
    label="Members needed"
    hint="Only if this decision takes more members than the quorum."
    inputmode="numeric"
    value={edit @topic.needs}
  />

  <FormButtons
    role="presentation"
    label={save_label}
    on.cancel={on.cancel()}
    on.mousedown={keep_focus(event)}
    on.click={
      @organizations.take_typed()
      @members.take_typed()
    }
  />
}

view OrganizationPicker(names: picking) {
  fn add_to_list(typed: Text) {
    name = Name.of(typed) else fail calls.invalid("Enter a name of up to 100 characters.")
    id = await Server.organizations.add(Profile { name, dealing: :other })
    names.resolve(typed, Candidate { id, name, is_offered: true })
  }

  <NamePicker
    id="involved"
    label="Organizations involved"
    placeholder="Search the list"
    names={names}
  >
    <small class="muted">"Include every one that could gain or lose, such as each bidder."</small>
    for typed in names.unmatched {
      <div class="alert warning prompt">
        <span>"“{typed}” isn't on the list."</span>
        <button type="button" class="small" on.click={await add_to_list(typed)}>
          "Add it to the list"
        </button>
      </div>
    }
  </NamePicker>
}

fn of_organization(choice: Choice) -> Candidate {
  Choice { id, name, present_name, is_new, is_archived } = choice
  new_name = if is_new or present_name == name { none } else { present_name }
  Candidate { id, name, new_name, is_offered: not is_archived }
}

fn of_member(nominee: Nominee) -> Candidate {
  Nominee { id, name, has_seat } = nominee
  Candidate { id, name: if has_seat { name } else { "{name} (no seat)" }, is_offered: has_seat }
}
