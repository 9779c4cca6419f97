// The director's list of accounts. For anyone else the query is refused, and they get the error
// page.
import fields
import icons { Icon }
import extra/data_table
import widgets/menus { Menu, MenuItem }
import widgets/toasts
import ../../src/people { Person }
import ../../src/roles { Role }
import ./layout { Field, Shell }

data Row { id: Text, name: Text, email: Text, role: Text, standing: Text }

Row is fields.Fields

fn row_of(person: Person) -> Row {
  standing = if person.is_disabled {
    "Disabled"
  } else if person.is_invited {
    "Invited"
  } else {
    "Active"
  }

  Row { id: person.id, name: person.name, email: person.email, role: person.role.title, standing }
}

view PeopleScreen() at "/people" in Shell {
  live everyone = await Server.people.list()
  live columns = [
    data_table.column("name", "Name"),
    data_table.column("email", "Email"),
    data_table.column("role", "Role"),
    data_table.column("standing", "Account"),
    data_table.actions_column("Actions"),
  ]
  live table = data_table.table(@everyone.map(person => row_of(person)), row => row.id, @columns)

  <title>"People"</title>
  <header>
    <hgroup>
      <h1>"People"</h1>
      <p>
        "Schedulers propose changes, directors decide on them, and presenters can read what's going to play."
      </p>
    </hgroup>
  </header>
  <data_table.Table table={@table} label="People">
    view cell(row, field) {
      if field != "actions" {
        "{@table.cell_text(row, field)}"
      } else if @everyone.first_where(it => it.id == row.id) is some(person) and person.may_change {
        <PersonMenu person={person}/>
      }
    }
  </data_table.Table>
  if @everyone.size > 10 { <data_table.Footer table={@table}/> }
  <h2>"Invite someone"</h2>
  <InviteForm/>
}

view PersonMenu(person: Person) {
  <Menu class="ghost icon small" aria-label="Change {person.email}">
    view label() { <Icon name={icons.ellipsis}/> }
    for role in Role.all if role != person.role {
      <MenuItem on.click={await Server.people.set_role(person.id, role)}>
        "Make {role.name}"
      </MenuItem>
    }
    <MenuItem on.click={await Server.people.set_disabled(person.id, not person.is_disabled)}>
      if person.is_disabled { "Enable" } else { "Disable" }
    </MenuItem>
    if person.is_invited {
      <MenuItem on.click={await Server.people.withdraw(person.id)}>
        "Withdraw the invitation"
      </MenuItem>
    }
  </Menu>
}

view InviteForm() {
  <form
    class="card short-form"
    on.submit={
      await Server.people.invite(form)
      form.reset()
      toasts.show("They'll get a link by email.", kind: :success)
    }
  >
    <Field label="Their name" name="name" required autocomplete="off"/>
    <Field label="Their email" name="email" type="email" required autocomplete="off"/>
    <label>
      "Their role"
      <select name="role" value="scheduler">
        for role in Role.all { <option value={role}>{role.title}</option> }
      </select>
    </label>
    <p class="muted">"A director can demote or disable any other director, including you."</p>
    <button class="primary">"Invite"</button>
  </form>
}
