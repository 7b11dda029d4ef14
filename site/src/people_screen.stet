// The leaders' list of accounts. For anyone else the query is refused, and they get the error page.
import avatar { Avatar }
import icons { Icon }
import extra/data_table
import widgets/dialog
import widgets/menus
import widgets/toasts
import ../../src/account
import ../../src/people { Person }
import ../../src/roles { Role }
import ./layout { Field, Shell }

view PeopleScreen() at "/people" in Shell {
  live everyone = await Server.people.list()
  live is_admin = await Server.account.is_admin()
  live newcomers = @everyone.filter(is_waiting)
  var is_inviting = false

  <title>"People"</title>
  <header>
    <h1>"People"</h1>
    <button class="primary" on.click={@is_inviting = true}>
      <Icon name={icons.plus}/>"Invite someone"
    </button>
  </header>
  if not @newcomers.is_empty() {
    <div class="card stack">
      <hgroup>
        <h2>"Waiting to be let in"</h2>
        <p>"Members can see who's going on each hike, so only let in people that you know."</p>
      </hgroup>
      <ul class="list">
        for person in @newcomers { <NewcomerRow person={person}/> }
      </ul>
    </div>
  }
  <PeopleTable everyone={@everyone.filter(it => not is_waiting(it))} is_admin={@is_admin}/>
  if @is_inviting {
    <dialog.Dialog aria-label="Invitation" on.close={@is_inviting = false}>
      <InviteForm is_admin={@is_admin} on.close={@is_inviting = false}/>
    </dialog.Dialog>
  }
}

fn is_waiting(person: Person) -> Bool { person.role is :newcomer and not person.is_disabled }

const club_roles: List<Role> = [:member, :leader, :admin]

view NewcomerRow(person: Person) {
  <li class="newcomer">
    <Avatar name={person.name}/>
    <div class="who">{person.name}<small>{person.email}</small></div>
    <span class="row">
      <button
        class="ghost"
        aria-label="Turn {person.email} away"
        on.click={await Server.people.set_disabled(person.id, true)}
      >
        "Turn away"
      </button>
      <button aria-label="Let {person.email} in" on.click={await Server.people.let_in(person.id)}>
        "Let in"
      </button>
    </span>
  </li>
}

view PeopleTable(everyone: List<Person>, is_admin: Bool) {
  live columns = [
    data_table.column("name", "Name", cell_class: "wrapping"),
    data_table.column("email", "Email", cell_class: "wrapping"),
    data_table.column("role", "Role"),
    data_table.actions_column("Actions"),
  ]
  live table = data_table.table(everyone, person => person.id, @columns, default_sort: "name")

  <div class="stack">
    <data_table.Search table={@table}/>
    <data_table.Table table={@table} label="People">
      view cell(person, field) {
        match field {
          "role" => <RoleWithBadges person={person}/>
          "actions" => if person.may_change { <PersonMenu person={person} is_admin={is_admin}/> }
          else => "{@table.cell_text(person, field)}"
        }
      }
    </data_table.Table>
    <data_table.Footer table={@table}/>
  </div>
}

// The table pulls a badge left if it's a cell's first element, so the role has one of its own.
view RoleWithBadges(person: Person) {
  <span>{person.role.name}</span>
  if person.is_invited { " " <span class="badge">"invited"</span> }
  if person.is_disabled { " " <span class="badge danger">"disabled"</span> }
}

view PersonMenu(person: Person, is_admin: Bool) {
  <menus.Menu class="ghost icon small" aria-label="Change {person.email}">
    view label() { <Icon name={icons.ellipsis}/> }
    for role in club_roles.filter(it => is_admin and it != person.role) key role {
      <menus.MenuItem on.click={Server.people.set_role(person.id, role)}>
        "Make {role.name}"
      </menus.MenuItem>
    }
    <menus.MenuItem on.click={Server.people.set_disabled(person.id, not person.is_disabled)}>
      if person.is_disabled { "Enable" } else { "Disable" }
    </menus.MenuItem>
    if person.is_invited {
      <menus.MenuItem on.click={Server.people.withdraw(person.id)}>
        "Withdraw the invitation"
      </menus.MenuItem>
    }
  </menus.Menu>
}

view InviteForm(is_admin: Bool, on.close) {
  <form
    on.submit={
      await Server.people.invite(form)
      toasts.show("The invitation is on its way.", kind: :success)
      on.close()
    }
  >
    <h2>"Invite someone"</h2>
    <div class="stack">
      <Field label="Their name" name="name" required autocomplete="off"/>
      <Field label="Their email" name="email" type="email" required autocomplete="off"/>
      <label>
        "Their role"
        <select name="role">
          for role in club_roles.filter(it => is_admin or it is :member) key role {
            <option value={role}>{role.name}</option>
          }
        </select>
      </label>
    </div>
    if is_admin {
      <p class="muted">"An admin can demote or disable any other admin, including you."</p>
    }
    <footer>
      <button class="primary">"Invite"</button>
      <button type="button" on.click={on.close()}>"Cancel"</button>
    </footer>
  </form>
}
