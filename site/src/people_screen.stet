// The coordinators' list of accounts. For anyone else the query is refused, and they get the error
// page.
import avatar { Avatar }
import icons { Icon }
import widgets/menus
import widgets/toasts
import ../../src/people { Person }
import ../../src/roles { Role }
import ./layout { Field, Shell }

view PeopleScreen() at "/people" in Shell {
  live everyone = await Server.people.list()
  live in_order = @everyone.sorted_by(it => (it.is_disabled, -Int(it.role), it.name.lower_ascii()))

  <title>"People"</title>
  <hgroup>
    <h1>"People"</h1>
    <p>"Artists draw and vote. The lead designer only draws, and coordinators run the rounds."</p>
  </hgroup>
  <div class="with-aside">
    <ul class="list">
      for person in @in_order { <PersonRow person={person}/> }
    </ul>
    <InviteForm/>
  </div>
}

view InviteForm() {
  <form
    class="card"
    on.submit={
      await Server.people.invite(form)
      form.reset()
      toasts.show("The invitation is on its way.", kind: :success)
    }
  >
    <h2>"Invite someone"</h2>
    <Field label="Their name" name="name" required autocomplete="off"/>
    <Field label="Their email" name="email" type="email" required autocomplete="off"/>
    <label>
      "Their role"
      <select name="role">
        for role in Role.all key role { <option value={role}>{role.label}</option> }
      </select>
    </label>
    <p class="muted">"A coordinator can demote or disable any other, including you."</p>
    <footer><button class="primary">"Invite"</button></footer>
  </form>
}

view PersonRow(person: Person) {
  <li tabindex="-1">
    <Avatar name={person.name}/>
    <div>{person.name} <small>{person.email}</small></div>
    <span class="badges">
      if person.is_disabled { <span class="badge danger">"Disabled"</span> }
      if person.has_invitation_ended {
        <span class="badge danger">"Invitation ended"</span>
      } else if person.is_invited and not person.is_disabled {
        <span class="badge warning">"Invited"</span>
      }
      <span class="badge" class.primary={person.role != :artist}>{person.role.label}</span>
    </span>
    if person.may_change { <PersonMenu person={person}/> } else { <span class="badge">"You"</span> }
  </li>
}

view PersonMenu(person: Person) {
  <menus.Menu class="ghost icon" aria-label="Change {person.name}">
    view label() { <Icon name={icons.ellipsis}/> }
    for role in Role.all if role != person.role {
      <menus.MenuItem
        on.click={
          ended = await Server.people.set_role(person.id, role)
          report_ended(person, ended)
        }
      >
        "Make {role.label.lower_ascii()}"
      </menus.MenuItem>
    }
    <menus.MenuItem
      on.click={
        ended = await Server.people.set_disabled(person.id, not person.is_disabled)
        report_ended(person, ended)
      }
    >
      if person.is_disabled { "Enable account" } else { "Disable account" }
    </menus.MenuItem>
    if person.is_invited {
      <menus.MenuItem on.click={await Server.people.withdraw(person.id)}>
        "Withdraw invitation"
      </menus.MenuItem>
    }
  </menus.Menu>
}

fn report_ended(sender: Person, count: Int) {
  if count == 0 { return }
  toasts.show("{count.with_noun("invitation", "invitations")} from {sender.name} ended.")
}
