// The heads' list of accounts. For anyone else the query is refused, and they get the error page.
import avatar { Avatar }
import widgets/toasts
import ../../src/people { Person }
import ../../src/roles { Role }
import ./layout { Field, Shell }

view PeopleScreen() at "/people" in Shell {
  live everyone = await Server.people.list()

  <title>"People"</title>
  <header>
    <hgroup><h1>"People"</h1><p>"Only those whom you invite can see the guide."</p></hgroup>
  </header>
  <div class="with-aside">
    <ul class="list">
      for person in @everyone { <PersonRow person={person}/> }
    </ul>
    <InviteForm/>
  </div>
}

view InviteForm() {
  <form
    class="card"
    on.submit={
      await Server.people.invite(form)
      form.reset()
      toasts.show("Their invitation is on its way.", kind: :success)
    }
  >
    <h2>"Invite a colleague"</h2>
    <Field label="Their name" name="name" required autocomplete="off"/>
    <Field label="Their email" name="email" type="email" required autocomplete="off"/>
    <label>
      "Their role"
      <select name="role">
        for role in Role.all { <option value={role}>{role.label}</option> }
      </select>
    </label>
    <small class="muted">"A head can demote or disable any other head, including you."</small>
    <button class="primary">"Invite"</button>
  </form>
}

view PersonRow(person: Person) {
  <li tabindex="-1">
    <Avatar name={person.name}/>
    <div>{person.name} <small>"{person.role.label} · {person.email}"</small></div>
    if person.is_invited { <span class="badge">"Invited"</span> }
    if person.is_disabled { <span class="badge danger">"Disabled"</span> }
    if person.may_change { <PersonButtons person={person}/> }
  </li>
}

view PersonButtons(person: Person) {
  live other_role = if person.role is :head { Role.teacher } else { Role.head }
  live verb = if person.is_disabled { "Enable" } else { "Disable" }

  <button
    class="small"
    aria-label="Make {person.email} a {@other_role.name}"
    on.click={await Server.people.set_role(person.id, @other_role)}
  >
    "Make {@other_role.name}"
  </button>
  <button
    class="small"
    aria-label="{@verb} {person.email}"
    on.click={await Server.people.set_disabled(person.id, not person.is_disabled)}
  >
    {@verb}
  </button>
  if person.is_invited {
    <button
      class="small"
      aria-label="Withdraw the invitation to {person.email}"
      on.click={await Server.people.withdraw(person.id)}
    >
      "Withdraw"
    </button>
  }
}
