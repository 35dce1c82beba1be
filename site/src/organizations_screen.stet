// The secretary's list of the organizations that the charity deals with.
import ../../src/organizations
import ./layout { Shell }
import ./parts { Field }

view OrganizationsScreen() at "/" in Shell {
  live listings = await Server.organizations.list()

  <h1>"Organizations"</h1>
  <form
    on.submit={
      _ = await Server.organizations.add(form)
      form.reset()
    }
  >
    <Field label="Name" name="name" required/>
    <button class="primary">"Add"</button>
  </form>
  <ul class="list">
    for listing in @listings { <li>{listing.profile.name}</li> }
  </ul>
}
