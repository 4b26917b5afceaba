// The organizers' list of accounts. Anyone else is refused, and gets the error page.
import avatar { Avatar }
import icons { Icon }
import widgets/dialog
import widgets/menus { Menu, MenuItem }
import ../../src/account
import ../../src/people { Person, Withdrawn }
import ../../src/roles { Role }
import ./layout { Field }
import ./shell { Shell }

view PeopleScreen() at "/people" in Shell {
  live everyone = await Server.people.list()
  live is_admin = await Server.account.is_admin()
  var withdrawn: List<Withdrawn> = []

  <title>"People"</title>
  <header>
    <hgroup><h1>"People"</h1><p>"Everyone who has an account, in the ring or not."</p></hgroup>
  </header>
  <ul class="list">
    for person in @everyone {
      <PersonRow person={person} is_admin={@is_admin} on.withdrawn={@withdrawn.append(value)}/>
    }
  </ul>

  // The key draws it afresh when more are withdrawn, which scrolls to it again.
  if not @withdrawn.is_empty() {
    <WithdrawnNotice key={@withdrawn.size} invitations={@withdrawn}/>
  }
  <section class="setting">
    <hgroup>
      <h2>"Invite someone"</h2>
      <p>"They'll get a link to choose a password, and can then ask for a place."</p>
    </hgroup>
    <InvitationForm is_admin={@is_admin}/>
  </section>
}

view WithdrawnNotice(invitations: List<Withdrawn>) {
  <div class="alert warning withdrawn" role="alert" tabindex="-1" autofocus>
    <p>
      "These invitations were withdrawn, since an admin was disabled or demoted. Send again any that you trust."
    </p>
    <ul>
      for invitation in invitations {
        <li class="written">"{invitation.name} ({invitation.email}), as {invitation.role.name}"</li>
      }
    </ul>
  </div>
}

view InvitationForm(is_admin: Bool) {
  <form
    on.submit={
      await Server.people.invite(form)
      form.reset()
    }
  >
    <Field label="Their name" name="name" required autocomplete="off"/>
    <Field label="Their email" name="email" type="email" required autocomplete="off"/>
    <label>
      "Their role"
      <select name="role">
        for role in Role.all.filter(it => is_admin or it is :member) key role {
          <option value={role}>{role.name}</option>
        }
      </select>
    </label>
    if is_admin {
      <p class="muted">"An admin can demote or disable any other admin, including you."</p>
    }
    <button class="primary">"Invite"</button>
  </form>
}

view PersonRow(person: Person, is_admin: Bool, on.withdrawn: List<Withdrawn>) {
  <li tabindex="-1">
    <Avatar name={person.name}/>
    <div><strong>{person.name}</strong><small>{person.email}</small></div>
    if person.role is not :member { <span class="badge hue-1">{person.role.name}</span> }
    if person.is_invited { <span class="badge">"invited"</span> }
    if person.is_disabled { <span class="badge danger">"disabled"</span> }
    if person.may_change {
      <PersonMenu person={person} is_admin={is_admin} on.withdrawn={on.withdrawn(value)}/>
    }
  </li>
}

view PersonMenu(person: Person, is_admin: Bool, on.withdrawn: List<Withdrawn>) {
  <Menu class="ghost icon" aria-label="Manage {person.email}">
    view label() { <Icon name={icons.ellipsis}/> }
    for role in Role.all.filter(it => is_admin and it != person.role) key role {
      <MenuItem on.click={await on.withdrawn(await Server.people.set_role(person.id, role))}>
        "Make {role.name}"
      </MenuItem>
    }
    <MenuItem on.click={await on.withdrawn(await switch_account(person))}>
      if person.is_disabled { "Enable" } else { "Disable" }
    </MenuItem>
    if person.is_invited {
      <MenuItem on.click={await Server.people.withdraw(person.id)}>"Withdraw invitation"</MenuItem>
    }
  </Menu>
}

// Disabling asks first, since enabling someone again doesn't give them back their seat.
fn switch_account(person: Person) -> List<Withdrawn> {
  is_disabling = not person.is_disabled
  if is_disabling {
    detail = "They won't be able to sign in, and will lose any place in the ring."
    if not await dialog.confirm(
      "Disable {person.name}?",
      detail: detail,
      accept: "Disable them",
      is_destructive: true,
    ) {
      return []
    }
  }

  await Server.people.set_disabled(person.id, is_disabling)
}
