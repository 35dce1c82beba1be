// The secretary's list of who is on the board, and the board's rules.
import avatar { Avatar }
import calls
import icons { Icon }
import locale
import extra/data_table { column }
import widgets/dialog
import widgets/menus { MenuItem, MenuLink }
import widgets/toasts
import ../../share/years
import ../../src/bylaws { Bylaws }
import ../../src/people { Account }
import ./board_forms { AppointmentDialog, BylawsDialog, InviteDialog }
import ./layout { Shell }
import ./parts { ActionsMenu }
import ../../src/account

view BoardScreen() at "/board" in Shell {
  live accounts = await Server.people.list()
  live me = await Server.account.me()
  live rules = await Server.bylaws.current()
  live seats = @accounts.count(it => it.appointment.position.has_seat and not it.has_left)
  var is_inviting = false

  <title>"Board"</title>
  <header>
    <hgroup>
      <h1>"Board"</h1>
      <p>"{@seats.with_noun("member sits", "members sit")} on the board."</p>
    </hgroup>
    <button class="primary" on.click={@is_inviting = true}>
      <Icon name={icons.user_plus}/>"Invite someone"
    </button>
  </header>
  <AccountTable accounts={@accounts} own_id={@me.id}/>
  <Rules rules={@rules} seats={@seats}/>
  if @is_inviting { <InviteDialog on.close={@is_inviting = false}/> }
}

view Rules(rules: Bylaws, seats: Int) {
  var is_editing = false

  <section>
    <header>
      <h2>"The board's rules"</h2>
      <button on.click={@is_editing = true}>"Change the rules"</button>
    </header>
    <dl class="stats">
      <div><dt>"A decision needs"</dt><dd>{rules.quorum.with_noun("member", "members")}</dd></div>
      <div><dt>"The year begins in"</dt><dd>{locale.month_name(rules.first_month)}</dd></div>
      <div>
        <dt>"Members declare afresh each"</dt>
        <dd>{locale.month_name(years.opening_month(rules.first_month))}</dd>
      </div>
    </dl>
    <dl class="stats time-zone">
      <div><dt>"Time zone"</dt><dd>{rules.time_zone else "Not chosen"}</dd></div>
    </dl>
    if seats < rules.quorum {
      <p class="alert warning">
        "The board is smaller than its quorum, so no item can be cleared yet."
      </p>
    }
  </section>
  if @is_editing {
    <BylawsDialog rules={rules} on.close={@is_editing = false}/>
  }
}

view AccountTable(accounts: List<Account>, own_id: Str) {
  live columns = [
    column("appointment.name", "Name"),
    column("appointment.position", "Position"),
    column("email", "Email"),
    data_table.actions_column("Actions"),
  ]
  live table = data_table.table(accounts, account => account.id, @columns)

  <data_table.Table table={@table} label="People">
    view cell(account, field) {
      match field {
        "appointment.name" => <NameCell account={account}/>
        "appointment.position" => "{account.appointment.position.label}"
        "email" => "{account.email}"
        else => <AccountActions account={account} is_own={account.id == own_id}/>
      }
    }
  </data_table.Table>
  if @table.page_count > 1 { <data_table.Footer table={@table}/> }
}

view NameCell(account: Account) {
  <span class="person">
    <Avatar name={account.appointment.name}/>
    {account.appointment.name}
    if account.has_left {
      <span class="badge">"Left"</span>
    } else if account.is_invited {
      <span class="badge warning">"Invited"</span>
    }
  </span>
}

view AccountActions(account: Account, is_own: Bool) {
  live decision = calls.deciding_on(account)
  var is_editing = false

  action mark_as_left() {
    skip if running

    detail = "They won't be able to sign in, and won't be counted at any meeting that isn't over or recorded yet."
    if await dialog.confirm(
      "Has {account.appointment.name} left?",
      detail,
      accept: "They've left",
      is_destructive: true,
    ) {
      await Server.people.set_left(@decision.seen, true)
    }
  }

  action invite_again() {
    skip if running

    await Server.people.send_new_link(account.id)
    toasts.show("A new link is on its way to {account.email}.", kind: :success)
  }

  <ActionsMenu subject={account.appointment.name}>
    <MenuItem on.click={@is_editing = true}>"Edit"</MenuItem>
    <MenuLink href="/register/{account.id}">"Read declaration"</MenuLink>
    if account.has_left {
      <MenuItem on.click={await Server.people.set_left(@decision.seen, false)}>
        "Bring back"
      </MenuItem>
    } else if account.is_invited {
      <MenuItem on.click={invite_again()}>"Send a new link"</MenuItem>
      <MenuItem on.click={await Server.people.withdraw(account.id)}>"Withdraw invitation"</MenuItem>
    } else if not is_own {
      <MenuItem on.click={mark_as_left()}>"Mark as having left"</MenuItem>
    }
  </ActionsMenu>
  if @is_editing {
    <AppointmentDialog account={account} on.close={@is_editing = false}/>
  }
}
