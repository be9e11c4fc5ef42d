// The planners' list of accounts. For anyone else the query is refused, and they get the error
// page.
import fields
import icons { Icon }
import extra/data_table { column, DataTable }
import widgets/menus { Menu, MenuItem }
import ../../src/account
import ../../src/people { Person, Withdrawn }
import ../../src/roles { Role }
import ./layout { role_title, Shell }
import ./people_dialogs { InviteDialog, RenameDialog, WithdrawnDialog }

// As worded.stet explains, this has the words of the role's cell so that a search finds them.
data WordedPerson { values: Person, role: Text, invited: Text?, disabled: Text? }

WordedPerson is fields.Fields

fn in_words(person: Person) -> WordedPerson {
  WordedPerson {
    values: person,
    role: role_title(person.role),
    invited: if person.is_invited { "Invited" } else { none },
    disabled: if person.is_disabled { "Disabled" } else { none },
  }
}

view PeopleScreen() at "/people" in Shell {
  live everyone = await Server.people.list()
  live me = await Server.account.me()
  live columns = [
    column("values.name", "Name"),
    column("values.email", "Email"),
    column("values.role", "Role", also_shows: ["role", "invited", "disabled"]),
    data_table.actions_column("Change"),
  ]
  live rows = @everyone.map(in_words)
  live table = data_table.table(@rows, row => row.values.id, @columns, default_sort: "values.name")
  var is_inviting = false
  var renaming_id: Text? = none
  var withdrawn: List<Withdrawn> = []

  <title>"People"</title>
  <header>
    <hgroup><h1>"People"</h1><p>"Nobody can sign in until they've been invited."</p></hgroup>
    <button class="primary" on.click={@is_inviting = true}>"Invite someone"</button>
  </header>
  <DataTable table={@table} label="People">
    view cell(row, field) {
      person = row.values
      match field {
        "values.name" => <a href="/officers/{person.id}">{person.name}</a>
        "values.role" => <RoleCell row={row}/>
        "actions" => if person.may_change or @me.is_admin {
          <PersonMenu
            person={person}
            is_admin={@me.is_admin}
            on.rename={@renaming_id = person.id}
            on.withdrawn={@withdrawn += value}
          />
        }
        else => "{@table.cell_text(row, field)}"
      }
    }
  </DataTable>
  if @everyone.first_where(it => it.id == @renaming_id) is some(person) {
    <RenameDialog id={person.id} name={person.name} on.close={@renaming_id = none}/>
  }
  if @is_inviting {
    <InviteDialog is_admin={@me.is_admin} on.close={@is_inviting = false}/>
  }
  if not @withdrawn.is_empty() {
    <WithdrawnDialog withdrawn={@withdrawn} on.close={@withdrawn = []}/>
  }
}

view RoleCell(row: WordedPerson) {
  <span class="row">
    {row.role}
    if row.invited is some(word) { <span class="badge">{word}</span> }
    if row.disabled is some(word) { <span class="badge danger">{word}</span> }
  </span>
}

view PersonMenu(person: Person, is_admin: Bool, on.rename, on.withdrawn: List<Withdrawn>) {
  <Menu class="ghost icon small" aria-label="Change {person.email}">
    view label() { <Icon name={icons.ellipsis}/> }
    if is_admin {
      <MenuItem on.click={on.rename()}>"Change the name"</MenuItem>
    }
    if person.may_change {
      <AccountItems person={person} is_admin={is_admin} on.withdrawn={await on.withdrawn(value)}/>
    }
  </Menu>
}

view AccountItems(person: Person, is_admin: Bool, on.withdrawn: List<Withdrawn>) {
  for role in Role.all.filter(it => is_admin and it != person.role) key role {
    <MenuItem on.click={await on.withdrawn(await Server.people.set_role(person.id, role))}>
      "Make {role.name}"
    </MenuItem>
  }
  <MenuItem
    on.click={
      await on.withdrawn(await Server.people.set_disabled(person.id, not person.is_disabled))
    }
  >
    if person.is_disabled { "Enable" } else { "Disable" }
  </MenuItem>
  if person.is_invited {
    <MenuItem on.click={await Server.people.withdraw(person.id)}>
      "Withdraw the invitation"
    </MenuItem>
  }
}
