// The coordinators' list of accounts, where they assign languages. For anyone else the query is
// refused, and they get the error page.
import icons { Icon }
import text_search
import extra/data_table { DataTable }
import widgets/combobox { MultiSelect, Option }
import widgets/menus
import widgets/toasts
import ../../src/account
import ../../src/language { Language }
import ../../src/languages
import ../../src/people { Person }
import ../../src/roles { Role }
import ./form_dialog { FormDialog }
import ./layout { Field, Layout }

view PeopleScreen() at "/people" in Layout {
  live everyone = await Server.people.list()
  live offered = await Server.languages.list()
  live me = await Server.account.me()
  live is_admin = @me?.is_admin == true
  var is_inviting = false

  live columns = [
    data_table.column("name", "Name", also_shows: ["email"]),
    data_table.column("role", "Role"),
    data_table.column("assigned", "Translates into", cell_class: "wrap", has_data: false),
    data_table.actions_column("Actions"),
  ]
  live table = data_table.table(@everyone, it => it.id, @columns, default_sort: "name")

  <title>"People"</title>
  <header>
    <hgroup>
      <h1>"People"</h1>
      <p>"A translator can work from any language, but only into the ones that you give them."</p>
    </hgroup>
    <button class="primary" on.click={@is_inviting = true}>
      <Icon name={icons.plus}/>"Invite someone"
    </button>
  </header>
  <DataTable table={@table} label="People">
    view cell(person, field) {
      match field {
        "name" => <div class="two-lines">
          <strong>{person.name}</strong><small class="muted">{person.email}</small>
        </div>
        "role" => <Standing person={person}/>
        "assigned" => <LanguagePicker person={person} offered={@offered}/>
        else => if person.may_change { <PersonMenu person={person} is_admin={@is_admin}/> }
      }
    }
  </DataTable>
  if @is_inviting {
    <InviteDialog is_admin={@is_admin} on.close={@is_inviting = false}/>
  }
}

view Standing(person: Person) {
  <span class="row">
    {person.role.name}
    if person.is_invited { <span class="badge">"Invited"</span> }
    if person.is_disabled { <span class="badge danger">"Disabled"</span> }
  </span>
}

view LanguagePicker(person: Person, offered: [Language]) {
  var search = ""
  live options = offered.map(it => Option { value: it.code, label: it.name })

  action change(had: List<Text>, wanted: List<Text>) {
    queue if running

    for code in wanted.filter(it => not had.has(it)) { await Server.people.assign(person.id, code) }
    for code in had.filter(it => not wanted.has(it)) {
      await Server.people.unassign(person.id, code)
    }
  }

  <MultiSelect
    aria-label="Languages of {person.name}"
    placeholder="Add a language"
    chosen={@options.filter(it => person.languages.has(it.value))}
    options={@options.filter(it => text_search.contains(it.label, @search))}
    on.search={@search = value}
    on.change={change(person.languages, value.map(it => it.value))}
  />
}

view PersonMenu(person: Person, is_admin: Bool) {
  <menus.Menu class="ghost icon small" aria-label="Manage {person.email}">
    view label() { <Icon name={icons.ellipsis}/> }
    for role in Role.all.filter(it => is_admin and it != person.role) key role {
      <menus.MenuItem on.click={Server.people.set_role(person.id, role)}>
        "Make {role.name}"
      </menus.MenuItem>
    }
    <menus.MenuItem on.click={Server.people.set_disabled(person.id, not person.is_disabled)}>
      if person.is_disabled { "Enable account" } else { "Disable account" }
    </menus.MenuItem>
    if person.is_invited {
      <menus.MenuItem on.click={Server.people.withdraw(person.id)}>
        "Withdraw invitation"
      </menus.MenuItem>
    }
  </menus.Menu>
}

view InviteDialog(is_admin: Bool, on.close) {
  <FormDialog aria-label="Invitation" on.close={on.close()}>
    <form
      on.submit={
        await Server.people.invite(form)
        toasts.show("The invitation is on its way. You can assign their languages now.")
        on.close()
      }
    >
      <h2>"Invitation"</h2>
      <Field label="Their name" name="name" required autocomplete="off" autofocus/>
      <Field label="Their email" name="email" type="email" required autocomplete="off"/>
      <label>
        "Their role"
        <select name="role">
          for role in Role.all.filter(it => is_admin or it is :volunteer) key role {
            <option value={role}>{role.name}</option>
          }
        </select>
      </label>
      if is_admin {
        <p class="muted">"An admin can demote or disable any other admin, including you."</p>
      }
      <footer>
        <button type="button" on.click={on.close()}>"Cancel"</button>
        <button class="primary">"Invite"</button>
      </footer>
    </form>
  </FormDialog>
}
