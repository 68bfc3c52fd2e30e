// The groomer's list of accounts. For anyone else the query is refused, and they get the error
// page.
import fields
import icons { Icon }
import extra/data_table { DataTable, column }
import widgets/dialog { Dialog }
import widgets/menus { Menu, MenuItem }
import widgets/toasts
import ../../src/account
import ../../src/people { Person }
import ../../src/roles { Role }
import ./layout { Field, FormButtons, Shell }

view PeopleScreen() at "/people" in Shell {
  live everyone = await Server.people.list()
  live is_admin = await Server.account.is_admin()
  var is_inviting = false

  <title>"People"</title>
  <header>
    <h1>"People"</h1>
    <button class="primary" on.click={@is_inviting = true}>
      <Icon name={icons.mail}/>"Invite someone"
    </button>
  </header>
  <PeopleTable everyone={@everyone} is_admin={@is_admin}/>
  if @is_inviting {
    <InviteDialog is_admin={@is_admin} on.close={@is_inviting = false}/>
  }
}

data PersonRow { name: Text, email: Text, role: Text, person: Person }

PersonRow is fields.Fields

view PeopleTable(everyone: List<Person>, is_admin: Bool) {
  live rows = everyone.map(person => PersonRow {
    name: person.name,
    email: person.email,
    role: describe_role(person),
    person,
  })

  live columns = [
    column("name", "Name"), column("email", "Email"), column("role", "Role"),
    data_table.actions_column("Change"),
  ]
  live table = data_table.table(@rows, row => row.person.id, @columns, default_sort: "name")

  <DataTable table={@table} label="People">
    view cell(row, field) {
      if field != "actions" {
        "{@table.cell_text(row, field)}"
      } else if row.person.may_change {
        <PersonMenu person={row.person} is_admin={is_admin}/>
      }
    }
  </DataTable>
}

table title(role: Role) -> Str {
  :owner   => "Owner"
  :groomer => "Groomer"
  :admin   => "Admin"
}

fn describe_role(person: Person) -> Text {
  state = if person.is_disabled {
    ", disabled"
  } else if person.is_invited {
    ", invited"
  } else {
    ""
  }

  "{title(person.role)}{state}"
}

view PersonMenu(person: Person, is_admin: Bool) {
  action give_role(role: Role) {
    skip if running

    detail = "Groomers and admins see every dog, and can change any report."
    if await dialog.confirm(
      "Change {person.name}'s role to {role.name}?",
      detail: detail,
      accept: "Change role",
    ) {
      await Server.people.set_role(person.id, role)
    }
  }

  <Menu aria-label="Change {person.email}" class="ghost icon">
    view label() { <Icon name={icons.ellipsis}/> }
    for role in Role.all.filter(it => is_admin and it != person.role) key role {
      <MenuItem on.click={give_role(role)}>"Make {role.name}"</MenuItem>
    }
    <MenuItem on.click={Server.people.set_disabled(person.id, not person.is_disabled)}>
      if person.is_disabled { "Enable" } else { "Disable" }
    </MenuItem>
    if person.is_invited {
      <MenuItem on.click={Server.people.withdraw(person.id)}>"Delete"</MenuItem>
    }
  </Menu>
}

view InviteDialog(is_admin: Bool, on.close) {
  <Dialog aria-label="Invitation" on.close={on.close()}>
    <form
      on.submit={
        await Server.people.invite(form)
        toasts.show("Invitation sent", kind: :success)
        on.close()
      }
    >
      <h2>"Invite by email"</h2>
      <Field label="Their name" name="name" required autocomplete="off"/>
      <Field label="Their email" name="email" type="email" required autocomplete="off"/>
      <label>
        "Their role"
        <select name="role">
          for role in Role.all.filter(it => is_admin or it is :owner) key role {
            <option value={role}>{title(role)}</option>
          }
        </select>
      </label>
      if is_admin {
        <p class="muted">
          "A groomer sees every dog. An admin can also demote or disable any other admin, including you."
        </p>
      }
      <FormButtons submit="Invite" on.cancel={on.close()}/>
    </form>
  </Dialog>
}
