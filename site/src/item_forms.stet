// Adding an item to an agenda, editing one, and putting them in order.
import calls
import editing { Draft }
import text_search
import time
import extra/sortable { Sortable }
import widgets/combobox { MultiSelect, Option }
import ../../src/agenda { Agenda, Choice, Nominee, RuledItem, Topic }
import ../../src/organizations { Name, Profile }
import ./parts { Field, FormButtons, FormDialog }

pub view NewItemDialog(meeting_id: Str, day: time.Date, on.close) {
  var draft = Draft<Topic>.blank()

  <FormDialog title="New agenda item" on.close={on.close()}>
    <form
      edits={edit @draft}
      key={meeting_id}
      on.submit={
        await Server.agenda.add_item(meeting_id, form)
        on.close()
      }
    >
      <TopicFields day={day} topic={edit @draft}/>
      <FormButtons label="Add to agenda" on.cancel={on.close()}/>
    </form>
  </FormDialog>
}

pub view EditItemDialog(meeting_id: Str, day: time.Date, item: RuledItem, on.close) {
  var draft = Draft.of(item.topic)

  <FormDialog title="Edit agenda item" on.close={on.close()}>
    <form
      edits={edit @draft}
      key={item.id}
      on.submit={
        await Server.agenda.update_item(meeting_id, item.id, form)
        on.close()
      }
    >
      <TopicFields day={day} topic={edit @draft}/>
      <FormButtons label="Save" on.cancel={on.close()}/>
    </form>
  </FormDialog>
}

view TopicFields(day: time.Date, edit topic: Draft<Topic>) {
  live choices = Server.agenda.choices(day)
  live nominees = Server.agenda.nominees(day)

  <Field
    label="What's to be decided"
    value={edit @topic.title}
    required
    autocomplete="off"
    autofocus
  />
  if @choices is some(choices) {
    <OrganizationPicker choices={choices} ids={edit @topic.organization_ids}/>
  } else {
    <p class="muted">"Loading the organizations…"</p>
  }
  if @nominees is some(nominees) {
    <MemberPicker nominees={nominees} ids={edit @topic.named_ids}/>
  } else {
    <p class="muted">"Loading the board…"</p>
  }
  <Field
    label="Members needed"
    hint="Only if this decision takes more members than the quorum."
    inputmode="numeric"
    value={edit @topic.needs}
  />
}

// A name that's typed but not picked stays among the ids, where the server refuses it. If it were
// dropped, the item would be cleared without anyone being asked about that organization.
view OrganizationPicker(choices: List<Choice>, edit ids: Draft<List<Text>>) {
  var search = ""
  live entries = @ids.value() else []
  live unlisted = @entries.filter(entry => not choices.any(it => it.id == entry))
  live offered = choices.filter(it => {
    not it.is_archived
      and [it.name, it.present_name].any(name => text_search.contains(name, @search))
  })

  fn choose(options: [Option]) {
    var chosen = List<Text>()
    for option in options { chosen.push_unique(option_for(choices, option.value).value) }
    @ids.set(chosen)
  }

  fn add_to_list(typed: Text) {
    name = Name.of(typed) else fail calls.invalid("Enter a name of up to 100 characters.")
    id = await Server.organizations.add(Profile { name, dealing: :other })
    @ids.set(@entries.map(entry => if entry == typed { id } else { entry }))
  }

  <div class="picker">
    <label for="involved">"Organizations involved"</label>
    <MultiSelect
      id="involved"
      placeholder="Search the list"
      allows_custom={true}
      chosen={@entries.map(entry => option_for(choices, entry))}
      options={@offered.map(as_option)}
      on.search={@search = value}
      on.change={choose(value)}
    >
      view row(option) {
        {option.label}
        if choices.first_where(it => it.id == option.value and it.name != it.present_name)
            is some(renamed) {
          " " <small class="muted">"now {renamed.present_name}"</small>
        }
      }
    </MultiSelect>
    <small class="muted">"Include every one that could gain or lose, such as each bidder."</small>
    for typed in @unlisted {
      <div class="alert warning prompt">
        <span>"“{typed}” isn't on the list."</span>
        <button type="button" class="small" on.click={await add_to_list(typed)}>
          "Add it to the list"
        </button>
      </div>
    }
  </div>
}

// Finds an organization by its id, or by either name as someone typed it.
fn option_for(choices: [Choice], entry: Str) -> Option {
  found = choices.first_where(it => it.id == entry or it.name.equals_no_case_ascii(entry))
    else choices.first_where(it => it.present_name.equals_no_case_ascii(entry))
  found.map(as_option) else Option { value: entry, label: entry }
}

fn as_option(choice: Choice) -> Option { Option { value: choice.id, label: choice.name } }

// Here too the server refuses a name that matches nobody. If it were dropped, its member would be
// counted.
view MemberPicker(nominees: List<Nominee>, edit ids: Draft<List<Text>>) {
  var search = ""
  live offered = nominees.filter(it => it.has_seat and text_search.contains(it.name, @search))

  fn choose(options: [Option]) {
    var chosen = List<Text>()
    for option in options {
      chosen.push_unique(member_option(nominees, option.value).value)
    }

    @ids.set(chosen)
  }

  <div class="picker">
    <label for="concerned">"Members it concerns"</label>
    <MultiSelect
      id="concerned"
      placeholder="Search the board"
      allows_custom={true}
      chosen={(@ids.value() else []).map(entry => member_option(nominees, entry))}
      options={@offered.map(it => Option { value: it.id, label: it.name })}
      on.search={@search = value}
      on.change={choose(value)}
    />
    <small class="muted">"Only if it's about them, as their expenses are. They must leave."</small>
  </div>
}

// Finds someone by their id, or by a typed name that just one member has.
fn member_option(nominees: [Nominee], entry: Str) -> Option {
  [found] = nominees.filter(
    it => it.id == entry or (it.has_seat and it.name.equals_no_case_ascii(entry))
  ) else return Option { value: entry, label: entry }
  Option {
    value: found.id,
    label: if found.has_seat { found.name } else { "{found.name} (no seat)" },
  }
}

pub view ReorderDialog(meeting: Agenda, on.close) {
  // A move is drawn while it's being saved, or its row would jump back until the answer came.
  live items = {
    var moved = copy meeting.items
    for call in Server.agenda.move_item.pending {
      move(edit moved, call.args.item_id, call.args.before_id)
    }

    moved
  }

  <FormDialog title="Order of the agenda" on.close={on.close()}>
    <Sortable
      items={@items}
      id={item => item.id}
      name={item => item.topic.title}
      label="Agenda items"
      on.move={Server.agenda.move_item(meeting.id, value.id, value.before)}
    >
      view row(item) { {item.topic.title} }
    </Sortable>
    <footer><button class="primary" on.click={on.close()}>"Done"</button></footer>
  </FormDialog>
}

fn move(edit items: List<RuledItem>, id: Str, before_id: Text?) {
  item = items.remove(items.find_where(it => it.id == id) else return)
  items.insert(items.find_where(it => it.id == before_id) else items.size, item)
}
