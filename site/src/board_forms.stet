// The forms of the Board screen.
import editing { Draft }
import locale
import text_search
import widgets/combobox { Option, SelectField }
import ../../share/terms { Position }
import ../../src/bylaws { Bylaws }
import ../../src/people { Account }
import ./parts { Field, FormButtons, FormDialog }

pub view InviteDialog(on.close) {
  <FormDialog title="Invite someone" on.close={on.close()}>
    <form
      on.submit={
        await Server.people.invite(form)
        on.close()
      }
    >
      <Field label="Name" name="name" required autocomplete="off" autofocus/>
      <Field
        label="Email"
        hint="They'll get a link to choose their own password."
        name="email"
        type="email"
        required
        autocomplete="off"
      />
      <label>
        "Position"
        <select aria-label="Position" name="position" value="member"><PositionOptions/></select>
        <small>{secretary_warning}</small>
      </label>
      <FormButtons label="Send invitation" on.cancel={on.close()}/>
    </form>
  </FormDialog>
}

pub view AppointmentDialog(account: Account, on.close) {
  var draft = Draft.of(account.appointment)

  <FormDialog title="Edit {account.appointment.name}" on.close={on.close()}>
    <form
      edits={edit @draft}
      key={account.id}
      on.submit={
        await Server.people.update(account.id, form)
        on.close()
      }
    >
      <Field label="Name" value={edit @draft.name} required autofocus/>
      <label>
        "Position"
        <select aria-label="Position" value={edit @draft.position}><PositionOptions/></select>
        <small>{secretary_warning}</small>
      </label>
      <FormButtons label="Save" on.cancel={on.close()}/>
    </form>
  </FormDialog>
}

view PositionOptions() {
  for position in Position.all { <option value={position.name}>{position.label}</option> }
}

const secretary_warning = "A secretary reads every declaration, and can remove any other secretary."

pub view BylawsDialog(rules: Bylaws, on.close) {
  var draft = Draft.of(rules)

  <FormDialog title="The board's rules" on.close={on.close()}>
    <form
      edits={edit @draft}
      key={1}
      on.submit={
        await Server.bylaws.update(form)
        on.close()
      }
    >
      <Field
        label="Quorum"
        hint="How many members with no tie have to be in the room for a decision."
        inputmode="numeric"
        value={edit @draft.quorum}
        required
        autofocus
      />
      <label>
        "The board's year begins in"
        <select value={edit @draft.first_month}>
          for month in 1..=12 {
            <option value="{month}">{locale.month_name(month)}</option>
          }
        </select>
      </label>
      <TimeZoneField saved={rules.time_zone} time_zone={edit @draft.time_zone}/>
      <p class="muted">
        "A change applies at once to every meeting that isn't over or recorded yet. Moving the year can mean that members are asked again."
      </p>
      <FormButtons label="Save" on.cancel={on.close()}/>
    </form>
  </FormDialog>
}

view TimeZoneField(saved: Text?, edit time_zone: Draft<Text?>) {
  var search = ""
  live names = Server.bylaws.time_zones()

  <div class="picker">
    <label for="time-zone">"Time zone"</label>
    <SelectField
      id="time-zone"
      style.width="100%"
      placeholder="Such as Europe/London"
      value={edit @time_zone}
      saved={saved.map(name => as_option(name))}
      options={@names.map(all => zones_matching(all, @search))}
      not_an_option={terms.unknown_zone}
      on.search={@search = value}
    />
    <small class="muted">
      "A meeting's day runs from midnight to midnight there. One that has already ended there ends when you save, and keeps the old rules."
    </small>
  </div>
}

// "New York" finds America/New_York. There are too many zones to draw them all.
fn zones_matching(names: [Text], search: Str) -> List<Option> {
  var found = names.filter(name => text_search.contains(name, search.trim().replace(" ", "_")))
  found.truncate(100)
  found.map(name => as_option(name))
}

fn as_option(name: Str) -> Option { Option { value: name, label: name } }
