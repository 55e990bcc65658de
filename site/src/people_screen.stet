// The stewards' list of accounts. For anyone else the query is refused, and they get the error
// page.
import fields
import icons { Icon }
import messages { translate }
import extra/data_table { DataTable }
import widgets/dialog
import widgets/menus
import widgets/toasts
import ../../src/people { Person }
import ../../src/roles { Role }
import ./layout { Field, Shell }
import ./words

table Say                 | text: Literal? {
  let_in(name: Text)      | `Let {name} in`
  ask_let_in(name: Text)  | `Let {name} in as a captain?`
  manage(email: Text)     | `Manage {email}`
  stop(name: Text)        | `Stop {name} from working as a captain?`
  change_role(role: Text) | `Change role to {role}`
}

Say is translated

data PersonRow { name: Text, email: Text, role: Text, person: Person }

PersonRow is fields.Fields

view PeopleScreen() at "/people" in Shell {
  live everyone = await Server.people.list()
  live roles_to_give = await Server.people.roles_to_give()
  var is_inviting = false

  // Those who are waiting to be let in come first.
  live rows = @everyone.sorted_by(person => not person.may_let_in).map(row_for)
  live columns = [
    data_table.column("name", translate("Name")),
    data_table.column("email", translate("Email")),
    data_table.column("role", translate("Role")),
    data_table.actions_column(translate("Actions"), width: 170),
  ]
  live table = data_table.table(@rows, row => row.person.id, @columns)

  <title>{translate("People")}</title>
  <header>
    <hgroup>
      <h1>{translate("People")}</h1>
      <p>{translate("Anyone can create an account. Let in only the captains whom you know.")}</p>
    </hgroup>
    <button class="primary" on.click={@is_inviting = true}>{translate("Invite someone")}</button>
  </header>
  <DataTable table={@table} label={translate("People")}>
    view cell(row, field) {
      match field {
        "role" => <RoleBadges person={row.person}/>
        "actions" => <PersonActions person={row.person} roles_to_give={@roles_to_give}/>
        else => "{@table.cell_text(row, field)}"
      }
    }
  </DataTable>
  if @is_inviting {
    <InviteDialog roles_to_give={@roles_to_give} on.close={@is_inviting = false}/>
  }
}

fn row_for(person: Person) -> PersonRow {
  PersonRow { name: person.name, email: person.email, role: words.role(person.role), person }
}

view RoleBadges(person: Person) {
  <span class="chips">
    <span class="badge" class.warning={person.may_let_in}>{words.role(person.role)}</span>
    if person.is_invited { <span class="badge">{translate("Invited")}</span> }
    if person.is_disabled { <span class="badge danger">{translate("Disabled")}</span> }
  </span>
}

view PersonActions(person: Person, roles_to_give: List<Role>) {
  // A captain who is disabled or given another role loses their listing, and their place.
  fn is_sure() -> Bool {
    if person.role is not :captain or person.is_disabled { return true }
    detail = translate("Their boat will be taken out of the line and the fleet.")
    name = words.captain(person.name, person.boat_name)
    await dialog.confirm(say(:stop(name)), detail: detail, is_destructive: true)
  }

  // The next newcomer's button moves into this one's place, so a double click mustn't be enough.
  fn let_in() {
    question = say(:ask_let_in(words.captain(person.name, person.boat_name)))
    if await dialog.confirm(question, detail: person.email, accept: translate("Yes, let them in")) {
      await Server.people.let_in(person.id)
    }
  }

  <div class="row-actions">
    if person.may_let_in {
      <button class="small" aria-label={say(:let_in(person.name))} on.click={await let_in()}>
        {translate("Let in")}
      </button>
    }
    if person.may_change {
      <menus.Menu class="ghost icon small" aria-label={say(:manage(person.email))}>
        view label() { <Icon name={icons.ellipsis}/> }
        for role in roles_to_give if person.may_set_role and role != person.role {
          <menus.MenuItem
            on.click={if await is_sure() { await Server.people.set_role(person.id, role) }}
          >
            {say(:change_role(words.role(role)))}
          </menus.MenuItem>
        }
        <menus.MenuItem
          on.click={
            disables = not person.is_disabled
            if await is_sure() { await Server.people.set_disabled(person.id, disables) }
          }
        >
          {if person.is_disabled { translate("Enable") } else { translate("Disable") }}
        </menus.MenuItem>
        if person.is_invited {
          <menus.MenuItem on.click={await Server.people.withdraw(person.id)}>
            {translate("Withdraw the invitation")}
          </menus.MenuItem>
        }
      </menus.Menu>
    }
  </div>
}

view InviteDialog(roles_to_give: List<Role>, on.close) {
  <dialog.Dialog aria-label={translate("Invite someone")} on.close={on.close()}>
    <form
      on.submit={
        await Server.people.invite(form)
        toasts.show(translate("The invitation is on its way."), kind: :success)
        on.close()
      }
    >
      <h2>{translate("Invite someone")}</h2>
      <Field label={translate("Their name")} name="name" required autocomplete="off"/>
      <Field
        label={translate("Their email")}
        name="email"
        type="email"
        required
        autocomplete="off"
      />
      <label>
        {translate("Their role")}
        <select name="role">
          for role in roles_to_give { <option value={role}>{words.role(role)}</option> }
        </select>
      </label>
      if roles_to_give.has(:admin) {
        <p class="muted">
          {translate("An admin can demote or disable any other admin, including you.")}
        </p>
      }
      <footer>
        <button class="primary">{translate("Invite")}</button>
        <button type="button" on.click={on.close()}>{translate("Cancel")}</button>
      </footer>
    </form>
  </dialog.Dialog>
}
