// The head guide's list of accounts. For anyone else the query is refused, and they get the error
// page.
import fields
import icons { Icon }
import extra/data_table
import widgets/dialog
import widgets/menus
import ../../src/people { Person }
import ../../src/roles { Role }
import ./layout { Field, Shell }

data Row { name: Text, email: Text, role: Text, status: Text, person: Person }
Row is fields.Fields

view PeopleScreen() at "/people" in Shell {
  live everyone = await Server.people.list()
  live columns = [
    data_table.column("name", "Name"),
    data_table.column("email", "Email"),
    data_table.column("role", "Role"),
    data_table.column("status", "Status"),
    data_table.actions_column("Actions"),
  ]
  live table = data_table.table(
    @everyone.map(row_for),
    row => row.person.id,
    @columns,
    default_sort: "name",
    is_paged: false,
  )

  <title>"People"</title>
  <main class="flow">
    <h1>"People"</h1>
    <data_table.Table table={@table} label="People">
      view cell(row, field) {
        if field != "actions" {
          {@table.cell_text(row, field)}
        } else if row.person.may_change {
          <PersonMenu person={row.person} everyone={@everyone}/>
        }
      }
    </data_table.Table>
    <InvitationForm/>
  </main>
}

fn row_for(person: Person) -> Row {
  status = if person.is_disabled {
    "Disabled"
  } else if person.is_invited {
    "Invited"
  } else {
    "Active"
  }

  Row { name: person.name, email: person.email, role: role_label(person.role), status, person }
}

table role_label(role: Role) -> Str {
  :instructor => "Instructor"
  :head_guide => "Head guide"
}

view PersonMenu(person: Person, everyone: List<Person>) {
  // Asks first if that would withdraw any invitations.
  fn is_agreed(question: Str) -> Bool {
    invitees = everyone.filter(other => other.inviter_id == person.id)
    if invitees.is_empty() { return true }
    count = invitees.size.with_noun("unused invitation", "unused invitations")
    names = invitees.map(it => Text("{it.name} ({it.email})")).sorted().join(", ")
    await dialog.confirm(
      question,
      detail: "This also withdraws {count} that they sent: {names}.",
      accept: "Go ahead",
      is_destructive: true,
    )
  }

  fn demote() {
    if await is_agreed("Make {person.name} an instructor?") {
      await Server.people.set_role(person.id, :instructor)
    }
  }

  fn disable() {
    if await is_agreed("Disable {person.name}?") {
      await Server.people.set_disabled(person.id, true)
    }
  }

  <menus.Menu class="ghost icon" aria-label="Change {person.email}">
    view label() { <Icon name={icons.ellipsis}/> }
    if person.role is :instructor {
      <menus.MenuItem on.click={await Server.people.set_role(person.id, :head_guide)}>
        "Make a head guide"
      </menus.MenuItem>
    } else {
      <menus.MenuItem on.click={await demote()}>"Make an instructor"</menus.MenuItem>
    }
    if person.is_disabled {
      <menus.MenuItem on.click={await Server.people.set_disabled(person.id, false)}>
        "Enable"
      </menus.MenuItem>
    } else {
      <menus.MenuItem on.click={await disable()}>"Disable"</menus.MenuItem>
    }
    if person.is_invited {
      <menus.MenuItem on.click={await Server.people.withdraw(person.id)}>
        "Withdraw the invitation"
      </menus.MenuItem>
    }
  </menus.Menu>
}

view InvitationForm() {
  <form
    class="card invitation"
    on.submit={
      await Server.people.invite(form)
      form.reset()
    }
  >
    <h2>"Invite someone"</h2>
    <div class="field-row">
      <Field label="Their name" name="name" required autocomplete="off"/>
      <Field label="Their email" name="email" type="email" required autocomplete="off"/>
      <label>
        "Their role"
        <select name="role">
          for role in Role.all { <option value={role}>{role_label(role)}</option> }
        </select>
      </label>
    </div>
    <p class="muted">"A head guide can demote or disable any other, including you."</p>
    <footer><button class="primary">"Invite"</button></footer>
  </form>
}
