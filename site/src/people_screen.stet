// The lead's list of accounts. For anyone else the query is refused, and they get the error page.
import fields
import icons { Icon }
import extra/data_table
import widgets/menus
import ../../src/people { Person }
import ../../src/reinsurers { Reinsurer }
import ./format
import ./layout { Shell }
import ./people_dialogs { AccessDialog, InviteDialog }

data PersonRow { id: Text, name: Text, email: Text, role: Text, reinsurer: Text, status: Text }

PersonRow is fields.Fields

view PeopleScreen() at "/people" in Shell {
  live everyone = await Server.people.list()
  live companies = await Server.reinsurers.list()
  var is_inviting = false
  var editing_id: Text? = none

  live columns = [
    data_table.column("name", "Name", also_shows: ["email"]),
    data_table.column("role", "Role", filter: true),
    data_table.column("reinsurer", "Reinsurer", filter: true),
    data_table.column("status", "Status"),
    data_table.actions_column("Actions"),
  ]
  live rows = @everyone.map(person => row_for(person, @companies))
  live table = data_table.table(@rows, row => row.id, @columns, default_sort: "name")

  <title>"People"</title>
  <header>
    <hgroup>
      <h1>"People"</h1>
      <p>"Analysts see everything. A participant sees only their own reinsurer's shares."</p>
    </hgroup>
    <button class="primary" on.click={@is_inviting = true}>
      <Icon name={icons.plus}/>"Invite someone"
    </button>
  </header>
  <data_table.DataTable table={@table} label="People" class="two-line">
    view cell(row, field) {
      match field {
        "name" => { {row.name} <small>{row.email}</small> }
        "actions" => if @everyone.first_where(it => it.id == row.id and it.may_change)
            is some(person) {
          <PersonMenu person={person} on.edit={@editing_id = person.id}/>
        }
        else => "{@table.cell_text(row, field)}"
      }
    }
  </data_table.DataTable>
  if @is_inviting {
    <InviteDialog reinsurers={@companies} on.close={@is_inviting = false}/>
  }
  if @everyone.first_where(it => it.id == @editing_id) is some(person) {
    <AccessDialog person={person} reinsurers={@companies} on.close={@editing_id = none}/>
  }
}

fn row_for(person: Person, companies: [Reinsurer]) -> PersonRow {
  PersonRow {
    id: person.id,
    name: person.name,
    email: person.email,
    role: format.role(person.access.role),
    reinsurer: person.access.reinsurer_id.map(id => format.reinsurer_name(companies, id)) else "",
    status: if person.is_disabled {
      "Disabled"
    } else if person.is_invited {
      "Invited"
    } else {
      "Active"
    },
  }
}

view PersonMenu(person: Person, on.edit) {
  <menus.Menu class="ghost icon" aria-label="Change {person.email}">
    view label() { <Icon name={icons.ellipsis}/> }
    <menus.MenuItem on.click={on.edit()}>"Change access"</menus.MenuItem>
    <menus.MenuItem on.click={await Server.people.set_disabled(person.id, not person.is_disabled)}>
      if person.is_disabled { "Enable" } else { "Disable" }
    </menus.MenuItem>
    if person.is_invited {
      <menus.MenuItem on.click={await Server.people.withdraw(person.id)}>
        "Withdraw invitation"
      </menus.MenuItem>
    }
  </menus.Menu>
}
