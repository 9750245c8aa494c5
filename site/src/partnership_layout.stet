// The frame around one partnership's screens.
import icons { Icon }
import messages { translate }
import router
import ../../src/account
import ../../src/partnerships
import ./layout { Frame, Layout }

pub view PartnershipLayout(id: Text, children: view()) at "/partnerships/{id}" in Layout {
  live name = await Server.account.my_name()
  live summary = await Server.partnerships.one(id)
  live role = match @summary.side {
    :grower => translate("You act for the grower")
    :mill => translate("You act for the mill")
  }

  <Frame user_name={@name}>
    view menu() {
      <nav aria-label={@summary.profile.name}>
        <SectionLink id={id} section="jobs">
          <Icon name={icons.shovel}/>{translate("Jobs")}
        </SectionLink>
        <SectionLink id={id} section="cuttings">
          <Icon name={icons.axe}/>{translate("Cuttings")}
        </SectionLink>
        <SectionLink id={id} section="agreement">
          <Icon name={icons.handshake}/>{translate("Agreement")}
        </SectionLink>
        <SectionLink id={id} section="people">
          <Icon name={icons.users}/>{translate("People")}
        </SectionLink>
      </nav>
    }
    <p class="eyebrow">
      <strong>{@summary.profile.name}</strong>
      <span class="side-tag {@summary.side.name}">{@role}</span>
    </p>
    children()
  </Frame>
}

view SectionLink(id: Str, section: Str, children: view()) {
  live is_current = (router.segments().get(2) else "") == section

  <a href="/partnerships/{id}/{section}" aria-current={if @is_current { "page" }}>
    children()
  </a>
}

// Takes the place of whatever needs agreed terms.
pub view NoAgreement(id: Str) {
  <div class="empty">
    <Icon name={icons.handshake}/>
    <p>{translate("First, both sides have to agree on the terms.")}</p>
    <a class="button" href="/partnerships/{id}/agreement">{translate("Go to the agreement")}</a>
  </div>
}
