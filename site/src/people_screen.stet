// The owner's list of accounts. For anyone else the query is refused, and they get the error page.
import avatar { Avatar }
import icons { Icon }
import widgets/menus
import widgets/toasts
import ../../src/people { Person }
import ../../src/roles { Role }
import ./layout { Field, Shell }

view PeopleScreen() at "/team" in Shell {
  live everyone = await Server.people.list()

  <title>"Team"</title>
  <header>
    <hgroup>
      <h1>"Team"</h1>
      <p>"Only the people you invite can open the book."</p>
    </hgroup>
  </header>
  <div class="columns">
    <section>
      <h2>"People"</h2>
      <ul class="list">
        for person in @everyone { <PersonRow person={person}/> }
      </ul>
    </section>
    <section>
      <h2>"Invite someone"</h2>
      <InvitationForm/>
    </section>
  </div>
}

table title_of(role: Role) -> Str {
  :seller => "Seller"
  :owner  => "Owner"
}

view InvitationForm() {
  <form
    on.submit={
      await Server.people.invite(form)
      form.reset()
      toasts.show("Their invitation is on its way.", kind: :success)
    }
  >
    <Field label="Their name" name="name" required autocomplete="off"/>
    <Field label="Their email" name="email" type="email" required autocomplete="off"/>
    <label>
      "Their role"
      <select name="role" aria-label="Their role">
        for role in Role.all { <option value={role}>{title_of(role)}</option> }
      </select>
      <small>"An owner can demote or disable any other owner, including you."</small>
    </label>
    <button class="primary">"Invite"</button>
  </form>
}

view PersonRow(person: Person) {
  <li tabindex="-1">
    <Avatar name={person.name}/>
    <div>
      {person.name}
      <small>"{title_of(person.role)} · {person.email}"</small>
    </div>
    if person.is_invited { <span class="badge warning">"Invited"</span> }
    if person.is_disabled { <span class="badge">"Disabled"</span> }
    if person.may_change { <PersonMenu person={person}/> }
  </li>
}

view PersonMenu(person: Person) {
  <menus.Menu class="ghost icon" aria-label="Change {person.email}">
    view label() { <Icon name={icons.ellipsis}/> }
    for role in Role.all if role != person.role {
      <menus.MenuItem on.click={await Server.people.set_role(person.id, role)}>
        "Make {role.name}"
      </menus.MenuItem>
    }
    <menus.MenuItem on.click={await Server.people.set_disabled(person.id, not person.is_disabled)}>
      if person.is_disabled { "Enable" } else { "Disable" }
    </menus.MenuItem>
    if person.is_invited {
      <menus.MenuItem on.click={await Server.people.withdraw(person.id)}>
        "Withdraw the invitation"
      </menus.MenuItem>
    }
  </menus.Menu>
}
