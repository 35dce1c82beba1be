// The secretary's list of the organizations that the charity deals with.
import calls
import icons { Icon }
import extra/data_table { column, FilterOption }
import widgets/menus { MenuItem }
import ../../share/terms { Dealing }
import ../../src/organizations { Listing }
import ./layout { Shell }
import ./organization_forms { EditOrganizationDialog, NewOrganizationDialog }
import ./parts { ActionsMenu }

view OrganizationsScreen() at "/organizations" in Shell {
  live listings = await Server.organizations.list()
  live on_form = @listings.count(listing => not listing.is_archived)
  var is_adding = false

  <title>"Organizations"</title>
  <header>
    <hgroup>
      <h1>"Organizations"</h1>
      <p>"Each member is asked about {@on_form.with_noun("organization", "organizations")}."</p>
    </hgroup>
    <button class="primary" on.click={@is_adding = true}>
      <Icon name={icons.plus}/>"Add organization"
    </button>
  </header>
  if @listings.is_empty() {
    <p class="empty">
      "List the suppliers, funders and partners that the charity deals with. Each becomes a question on the members' form."
    </p>
  } else {
    <OrganizationTable listings={@listings}/>
  }
  if @is_adding { <NewOrganizationDialog on.close={@is_adding = false}/> }
}

view OrganizationTable(listings: List<Listing>) {
  live dealings = Dealing.all.map(it => FilterOption { value: it.name, label: it.label })
  live columns = [
    column("profile.name", "Organization", cell_class: "wrap"),
    column("profile.dealing", "Relationship", options: @dealings),
    column("profile.note", "Description", sortable: false, cell_class: "wrap"),
    data_table.actions_column("Actions"),
  ]
  live table = data_table.table(listings, listing => listing.id, @columns)

  <div class="row">
    <data_table.Search table={@table}/>
    <data_table.Filter table={@table} field="profile.dealing"/>
  </div>
  <data_table.Table table={@table} label="Organizations">
    view cell(listing, field) {
      match field {
        "profile.name" => {
          <strong>{listing.profile.name}</strong>
          if listing.is_archived { " " <span class="badge">"Archived"</span> }
        }
        "profile.dealing" => "{listing.profile.dealing.label}"
        "profile.note" => <span class="muted">{listing.profile.note}</span>
        else => <OrganizationActions listing={listing}/>
      }
    }
  </data_table.Table>
  if @table.page_count > 1 { <data_table.Footer table={@table}/> }
}

view OrganizationActions(listing: Listing) {
  live decision = calls.deciding_on(listing)
  var is_editing = false

  <ActionsMenu subject={listing.profile.name}>
    <MenuItem on.click={@is_editing = true}>"Edit"</MenuItem>
    <MenuItem
      on.click={await Server.organizations.set_archived(@decision.seen, not listing.is_archived)}
    >
      if listing.is_archived { "Restore" } else { "Archive" }
    </MenuItem>
  </ActionsMenu>
  if @is_editing {
    <EditOrganizationDialog listing={listing} on.close={@is_editing = false}/>
  }
}
