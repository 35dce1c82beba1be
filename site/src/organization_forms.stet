// Adding an organization, and editing one.
import editing { Draft }
import ../../share/terms { Dealing }
import ../../src/organizations { Listing, Profile }
import ./parts { Field, FormButtons, FormDialog }

pub view NewOrganizationDialog(on.close) {
  var draft = Draft<Profile>.blank()

  <FormDialog title="New organization" on.close={on.close()}>
    <form
      edits={edit @draft}
      key={1}
      on.submit={
        _ = await Server.organizations.add(form)
        on.close()
      }
    >
      <ProfileFields profile={edit @draft}/>
      <FormButtons label="Add" on.cancel={on.close()}/>
    </form>
  </FormDialog>
}

pub view EditOrganizationDialog(listing: Listing, on.close) {
  var draft = Draft.of(listing.profile)

  <FormDialog title="Edit organization" on.close={on.close()}>
    <form
      edits={edit @draft}
      key={listing.id}
      on.submit={
        await Server.organizations.update(listing.id, form)
        on.close()
      }
    >
      <ProfileFields profile={edit @draft}/>
      if @draft.name.text() != listing.profile.name {
        <p class="alert warning">
          "Members answered about “{listing.profile.name}”. If you rename it, they'll all be asked again."
        </p>
      }
      <FormButtons label="Save" on.cancel={on.close()}/>
    </form>
  </FormDialog>
}

view ProfileFields(edit profile: Draft<Profile>) {
  <Field label="Name" value={edit @profile.name} required autocomplete="off" autofocus/>
  <label>
    "Relationship"
    <select value={edit @profile.dealing}>
      for dealing in Dealing.all { <option value={dealing.name}>{dealing.label}</option> }
    </select>
  </label>
  <Field
    label="Description"
    hint="Optional. Anything that helps a member recognize it, such as a trading name."
    value={edit @profile.note}
    autocomplete="off"
  />
}
