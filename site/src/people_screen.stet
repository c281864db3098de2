// Head office's list of accounts. For anyone else the query is refused, and they get the error
// page.
import fields
import icons { Icon }
import extra/data_table { DataTable }
import widgets/menus
import ../../share/chain { Store }
import ../../src/account
import ../../src/people { Person }
import ../../src/roles { Role }
import ../../src/stores
import ./layout { Shell }
import ./people_forms { InviteDialog, StoreDialog, role_label }

data PersonRow { id: Text, name: Text, email: Text, role: Text, store: Text, status: Text }
PersonRow is fields.Fields

fn row_for(person: Person, all_stores: [Store]) -> PersonRow {
  store = all_stores.first_where(it => it.number == person.store)?.label() else "No store"
  PersonRow {
    id: person.id,
    name: person.name,
    email: person.email,
    role: role_label(person.role),
    store: if person.role is :manager { store } else { "Head office" },
    status: status_of(person.is_disabled, person.is_invited),
  }
}

table status_of(is_disabled: Bool, is_invited: Bool) -> Str {
  true  | _     => "Disabled"
  false | true  => "Invited"
  false | false => "Active"
}

view PeopleScreen() at "/people" in Shell {
  live everyone = await Server.people.list()
  live all_stores = await Server.stores.list()
  live me = await Server.account.me()
  live rows = @everyone.map(person => row_for(person, @all_stores))
  live columns = [
    data_table.column("name", "Name"),
    data_table.column("email", "Email"),
    data_table.column("role", "Role", filter: true),
    data_table.column("store", "Works at"),
    data_table.column("status", "Account", filter: true),
    data_table.actions_column("Actions"),
  ]
  live table = data_table.table(@rows, row => row.id, @columns, default_sort: "name")
  var is_inviting = false
  var moving_id = ""

  <title>"People"</title>
  <header>
    <hgroup><h1>"People"</h1> <p>"Authors write memos, and managers acknowledge them."</p></hgroup>
    <button class="primary" on.click={@is_inviting = true}>
      <Icon name={icons.user_plus}/>
      "Invite someone"
    </button>
  </header>
  <DataTable table={@table} label="People">
    view cell(row, field) {
      match field {
        "actions" => if @everyone.first_where(it => it.id == row.id and it.may_change)
            is some(person) {
          <PersonMenu person={person} is_admin={@me.role is :admin} on.move={@moving_id = row.id}/>
        }
        "store" if row.store == "No store" => <span class="badge warning">"No store"</span>
        else => "{@table.cell_text(row, field)}"
      }
    }
  </DataTable>
  if @is_inviting {
    <InviteDialog
      stores={@all_stores}
      is_admin={@me.role is :admin}
      on.close={@is_inviting = false}
    />
  }
  if @everyone.first_where(it => it.id == @moving_id) is some(person) {
    <StoreDialog key={person.id} person={person} stores={@all_stores} on.close={@moving_id = ""}/>
  }
}

view PersonMenu(person: Person, is_admin: Bool, on.move) {
  <menus.Menu class="ghost icon small" aria-label="Change {person.email}">
    view label() { <Icon name={icons.ellipsis}/> }
    if person.role is :manager and not person.is_disabled {
      <menus.MenuItem on.click={on.move()}>"Choose their store"</menus.MenuItem>
    }
    for role in Role.all.filter(it => is_admin and it != person.role) key role {
      <menus.MenuItem on.click={Server.people.set_role(person.id, role)}>
        "Make {role.name}"
      </menus.MenuItem>
    }
    <menus.MenuItem on.click={Server.people.set_disabled(person.id, not person.is_disabled)}>
      if person.is_disabled { "Enable" } else { "Disable" }
    </menus.MenuItem>
    if person.is_invited {
      <menus.MenuItem on.click={Server.people.withdraw(person.id)}>
        "Withdraw invitation"
      </menus.MenuItem>
    }
  </menus.Menu>
}
