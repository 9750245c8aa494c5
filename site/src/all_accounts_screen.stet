// The staff's list of accounts. For anyone else the query is refused, and they get the error page.
import messages { translate }
import ../../src/account
import ../../src/people { Person }
import ../../src/roles { Role }
import ./layout { Field, Shell }

table Say                               | text: Literal? {
  give_role(role: Text)                 | `Make {role}`
  give_role_to(email: Text, role: Text) | `Make {email} {role}`
}

Say is translated

fn role_name(role: Role) -> Text {
  match role {
    :member => translate("member")
    :staff => translate("staff")
    :admin => translate("admin")
  }
}

view AllAccountsScreen() at "/people" in Shell {
  live everyone = await Server.people.list()
  live is_admin = await Server.account.is_admin()

  <title>{translate("People")}</title>
  <nav><a href="/account">{translate("Back")}</a></nav>
  <h1>{translate("People")}</h1>
  <ul class="list">
    for person in @everyone { <PersonRow person={person} is_admin={@is_admin}/> }
  </ul>
  <h2>{translate("Invite someone")}</h2>
  <form
    class="card medium"
    on.submit={
      await Server.people.invite(form)
      form.reset()
    }
  >
    <Field label={translate("Their name")} name="name" required autocomplete="off"/>
    <Field label={translate("Their email")} name="email" type="email" required autocomplete="off"/>
    <label>
      {translate("Their role")}
      <select name="role">
        for role in Role.all.filter(it => @is_admin or it is :member) key role {
          <option value={role}>{role_name(role)}</option>
        }
      </select>
    </label>
    if @is_admin {
      <p class="muted">
        {translate("An admin can demote or disable any other admin, including you.")}
      </p>
    }
    <button class="primary">{translate("Invite")}</button>
  </form>
}

view PersonRow(person: Person, is_admin: Bool) {
  <li tabindex="-1">
    <div>
      "{person.name} ({person.email})"
      <small>
        {role_name(person.role)}
        if person.is_invited { " · {translate("Invited")}" }
      </small>
    </div>
    if person.may_change {
      for role in Role.all.filter(it => is_admin and it != person.role) key role {
        <button
          aria-label={say(:give_role_to(person.email, role_name(role)))}
          on.click={await Server.people.set_role(person.id, role)}
        >
          {say(:give_role(role_name(role)))}
        </button>
      }
      verb = if person.is_disabled { translate("Enable") } else { translate("Disable") }
      <button
        aria-label="{verb} {person.email}"
        on.click={await Server.people.set_disabled(person.id, not person.is_disabled)}
      >
        {verb}
      </button>
      if person.is_invited {
        <button
          aria-label="{translate("Delete")} {person.email}"
          on.click={await Server.people.withdraw(person.id)}
        >
          {translate("Delete")}
        </button>
      }
    }
  </li>
}
