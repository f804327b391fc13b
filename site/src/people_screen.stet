// The agents' list of accounts. For anyone else the query is refused, and they get the error page.
import icons { Icon }
import extra/data_table { DataTable }
import widgets/menus
import ../../src/account
import ../../src/people { Person }
import ./layout { Shell }
import ./people_forms { InviteForm, RoleForm }

view PeopleScreen() at "/people" in Shell {
  live everyone = await Server.people.list()
  live me = await Server.account.me()
  live columns = [
    data_table.column("name", "Name"),
    data_table.column("email", "Email"),
    data_table.column("position.role", "Role"),
    data_table.column("employer", "Works for", cell_class: "employer"),
    data_table.actions_column("Manage"),
  ]
  live table = data_table.table(@everyone, person => person.id, @columns, default_sort: "name")
  var is_inviting = false
  var changing_id: Text? = none

  <title>"People"</title>
  <header>
    <hgroup>
      <h1>"People"</h1><p>"Agents see every importer. An importer's people see only their own."</p>
    </hgroup>
    <button class="primary" on.click={@is_inviting = true}>
      <Icon name={icons.plus}/>"Invite someone"
    </button>
  </header>
  <DataTable table={@table} label="People">
    view cell(person, field) {
      match field {
        "name" => <PersonName person={person}/>
        "position.role" => "{person.position.role.label}"
        "actions" => if person.may_change {
          <PersonMenu
            person={person}
            is_admin={@me.is_admin}
            on.change_role={@changing_id = person.id}
          />
        }
        else => "{@table.cell_text(person, field)}"
      }
    }
  </DataTable>
  if @is_inviting {
    <InviteForm is_admin={@me.is_admin} on.close={@is_inviting = false}/>
  }
  if @everyone.first_where(it => it.id == @changing_id) is some(person) {
    <RoleForm person={person} on.close={@changing_id = none}/>
  }
}

view PersonName(person: Person) {
  "{person.name} "
  if person.is_invited { <span class="badge">"Invited"</span> }
  if person.is_disabled { <span class="badge danger">"Disabled"</span> }
}

view PersonMenu(person: Person, is_admin: Bool, on.change_role) {
  <menus.Menu aria-label="Manage {person.email}" class="ghost icon small">
    view label() { <Icon name={icons.ellipsis}/> }
    if is_admin {
      <menus.MenuItem on.click={on.change_role()}>"Change role or importer"</menus.MenuItem>
    }
    <menus.MenuItem on.click={Server.people.set_disabled(person.id, not person.is_disabled)}>
      if person.is_disabled { "Enable" } else { "Disable" }
    </menus.MenuItem>
    if person.is_invited {
      <menus.MenuItem on.click={Server.people.withdraw(person.id)}>
        "Withdraw invitation"
      </menus.MenuItem>
    }
  </menus.Menu>
}
