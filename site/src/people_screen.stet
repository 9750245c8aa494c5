// The people who act for each side of a partnership.
import avatar { Avatar }
import icons { Icon }
import messages { translate }
import router
import widgets/dialog
import ../../share/side { Side }
import ../../src/partnerships
import ../../src/team { Invitee, Person, Team }
import ./layout { Field }
import ./partnership_layout { PartnershipLayout }
import ./words

table Say               | text: Literal? {
  remove(name: Text)    | `Remove {name}`
  cancel(address: Text) | `Cancel the invitation to {address}`
}

Say is translated

view PeopleScreen(id: Text) at "/partnerships/{id}/people" in PartnershipLayout {
  live summary = await Server.partnerships.one(id)
  live everyone = await Server.team.list(id)

  <title>{translate("People")}</title>
  <hgroup>
    <h1>{translate("People")}</h1>
    <p>
      {translate(
        "Anyone here can sign for their side. Trees take years, so give each side a second person whom it trusts."
      )}
    </p>
  </hgroup>
  <div class="halves">
    <SideCard id={id} side={:grower} party={@summary.profile.grower} everyone={@everyone}/>
    <SideCard id={id} side={:mill} party={@summary.profile.mill} everyone={@everyone}/>
  </div>
}

view SideCard(id: Text, side: Side, party: Str, everyone: Team) {
  <div class="card stack side-card {side.name}">
    <hgroup><h2>{party}</h2><p>{words.side_name(side)}</p></hgroup>
    <ul class="list">
      for person in everyone.people if person.side == side { <PersonRow id={id} person={person}/> }
      for invitee in everyone.invitees if invitee.side == side {
        <InviteeRow id={id} invitee={invitee}/>
      }
    </ul>
    if everyone.may_invite_to.has(side) { <InviteForm id={id} side={side}/> }
  </div>
}

view PersonRow(id: Text, person: Person) {
  live verb = if person.is_you { translate("Leave") } else { translate("Remove") }
  live label = if person.is_you {
    translate("Leave this partnership")
  } else {
    say(:remove(person.name))
  }

  fn remove() {
    detail =
      translate("What has been signed stays in the logbook. Coming back takes a new invitation.")
    if not await dialog.confirm("{@label}?", detail: detail, accept: @verb, is_destructive: true) {
      return
    }

    await Server.team.remove(id, person.id)
    if person.is_you { router.push("/") }
  }

  <li>
    <Avatar name={person.name}/>
    <div class="person">
      {person.name}
      if person.is_disabled { " " <span class="badge">{translate("Disabled")}</span> }
      <div class="address">{person.address}</div>
    </div>
    if person.may_remove {
      <button class="ghost small" aria-label={@label} on.click={await remove()}>{@verb}</button>
    }
  </li>
}

view InviteeRow(id: Text, invitee: Invitee) {
  <li>
    <Icon name={icons.mail}/>
    <div class="person">{invitee.address}<small>{translate("Invited")}</small></div>
    if invitee.may_cancel {
      <button
        class="ghost small"
        aria-label={say(:cancel(invitee.address))}
        on.click={await Server.team.cancel_invitation(id, invitee.address)}
      >
        {translate("Cancel")}
      </button>
    }
  </li>
}

view InviteForm(id: Text, side: Side) {
  live label = match side {
    :grower => translate("Invite to the grower's side")
    :mill => translate("Invite to the mill's side")
  }

  <form
    on.submit={
      await Server.team.invite(id, side, form)
      form.reset()
    }
  >
    <Field
      label={@label}
      name="email"
      type="email"
      placeholder={translate("Email")}
      required
      autocomplete="off"
    />
    <footer><button>{translate("Send invitation")}</button></footer>
  </form>
}
