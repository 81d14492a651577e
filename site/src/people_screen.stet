// The directors' list of accounts. For anyone else the query is refused, and they get the error
// page.
import icons { Icon }
import extra/data_table { column }
import widgets/dialog
import widgets/menus { Menu, MenuItem }
import ../../src/account
import ../../src/people { Person }
import ../../src/roles { Role }
import ./layout { DialogButtons, Field }
import ./shell { Shell }

view PeopleScreen() at "/people" in Shell {
  live everyone = await Server.people.list()
  live me = await Server.account.me()
  live columns = [
    column("name", "Name"),
    column("email", "Email"),
    column("role", "Role"),
    data_table.actions_column("Changes", width: 150),
  ]
  live table = data_table.table(@everyone, person => person.id, @columns, default_sort: "role")
  var is_inviting = false

  <title>"People"</title>
  <header>
    <hgroup>
      <h1>"People"</h1>
      <p>"Anyone can join at this site's address, and sees nothing until you let them in."</p>
    </hgroup>
    <button class="primary" on.click={@is_inviting = true}>
      <Icon name={icons.mail}/>"Invite someone"
    </button>
  </header>
  <data_table.Table table={@table} label="People">
    view cell(person, field) {
      match field {
        "role" => <RoleBadges person={person}/>
        "actions" => if person.may_change { <Changes person={person} is_admin={@me.is_admin}/> }
        else => "{@table.cell_text(person, field)}"
      }
    }
  </data_table.Table>
  if @table.page_count > 1 { <data_table.Footer table={@table}/> }
  if @is_inviting {
    <InviteDialog is_admin={@me.is_admin} on.close={@is_inviting = false}/>
  }
}

view RoleBadges(person: Person) {
  <span class="row">
    <span class="badge" class.warning={person.role is :waiting}>{person.role.name}</span>
    if person.is_invited { <span class="badge">"invited"</span> }
    if person.is_disabled { <span class="badge danger">"disabled"</span> }
  </span>
}

view Changes(person: Person, is_admin: Bool) {
  <div class="row actions">
    if person.role is :waiting and not person.is_disabled {
      <button
        class="small"
        aria-label="Let in {person.email}"
        on.click={await Server.people.let_in(person.id)}
      >
        "Let in"
      </button>
    }
    <Menu aria-label="Change {person.email}" class="ghost icon small">
      view label() { <Icon name={icons.ellipsis}/> }
      for role in Role.all if is_admin and role != person.role and role != :waiting {
        <MenuItem on.click={await Server.people.set_role(person.id, role)}>
          "Make {role.name}"
        </MenuItem>
      }
      <MenuItem on.click={await Server.people.set_disabled(person.id, not person.is_disabled)}>
        if person.is_disabled { "Enable" } else { "Disable" }
      </MenuItem>
      if person.is_invited {
        <MenuItem on.click={await Server.people.withdraw(person.id)}>
          "Withdraw invitation"
        </MenuItem>
      }
    </Menu>
  </div>
}

view InviteDialog(is_admin: Bool, on.close) {
  <dialog.Dialog aria-label="Invitation" on.close={on.close()}>
    <form
      on.submit={
        await Server.people.invite(form)
        on.close()
      }
    >
      <h2>"Invite someone"</h2>
      <Field label="Their name" name="name" required autocomplete="off"/>
      <Field label="Their email" name="email" type="email" required autocomplete="off"/>
      <label>
        "Their role"
        <select name="role">
          for role in Role.all if role is :watcher or (is_admin and role != :waiting) {
            <option value={role}>{role.name}</option>
          }
        </select>
      </label>
      if is_admin {
        <p class="muted">"An admin can demote or disable any other admin, including you."</p>
      }
      <DialogButtons accept="Invite" on.cancel={on.close()}/>
    </form>
  </dialog.Dialog>
}
