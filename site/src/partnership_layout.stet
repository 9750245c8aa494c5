// The frame around one partnership's screens.
import icons { Icon }
import messages { translate }
import router
import ../../share/side { Side }
import ../../src/account
import ../../src/partnerships { Summary }
import ./layout { Frame, Layout }
import ./words

// A statement goes straight in this, since it may name the farm differently from today.
pub view PartnershipFrame(id: Text, children: view()) at "/partnerships/{id}" in Layout {
  live name = await Server.account.my_name()
  live summary = await Server.partnerships.one(id)

  <Frame user_name={@name}>
    view menu() { <Sections summary={@summary}/> }
    children()
  </Frame>
}

pub view PartnershipLayout(id: Text, children: view()) at "/partnerships/{id}" in PartnershipFrame {
  live summary = await Server.partnerships.one(id)

  <Eyebrow farm={@summary.profile.name} side={@summary.side}/>
  children()
}

pub view Eyebrow(farm: Str, side: Side) {
  live role = match side {
    :grower => translate("You act for the grower")
    :mill => translate("You act for the mill")
  }

  <p class="eyebrow"><strong>{farm}</strong><span class="side-tag {side.name}">{@role}</span></p>
}

view Sections(summary: Summary) {
  live id = summary.id
  live waiting = summary.to_answer

  <nav aria-label={summary.profile.name}>
    <a href="/partnerships/{@id}" aria-current={if router.segments().size == 2 { "page" }}>
      <Icon name={icons.chart_area}/>{translate("Crop")}
    </a>
    <SectionLink id={@id} section="jobs" to_answer={@waiting.jobs}>
      <Icon name={icons.shovel}/>{translate("Jobs")}
    </SectionLink>
    <SectionLink id={@id} section="cuttings" to_answer={@waiting.cuttings + @waiting.corrections}>
      <Icon name={icons.axe}/>{translate("Cuttings")}
    </SectionLink>
    <SectionLink id={@id} section="settlements" to_answer={@waiting.settlements}>
      <Icon name={icons.hand_coins}/>{translate("Settlements")}
    </SectionLink>
    <SectionLink id={@id} section="agreement" to_answer={@waiting.proposals}>
      <Icon name={icons.handshake}/>{translate("Agreement")}
    </SectionLink>
    <SectionLink id={@id} section="logbook">
      <Icon name={icons.book_open}/>{translate("Logbook")}
    </SectionLink>
    <SectionLink id={@id} section="people">
      <Icon name={icons.users}/>{translate("People")}
    </SectionLink>
  </nav>
}

view SectionLink(id: Str, section: Str, to_answer: Int = 0, children: view()) {
  live is_current = router.segments().get(2) == section

  <a href="/partnerships/{id}/{section}" aria-current={if @is_current { "page" }}>
    children()
    if to_answer > 0 {
      <span class="nav-count" role="img" aria-label={words.to_answer(to_answer)}>{to_answer}</span>
    }
  </a>
}

// Takes the place of whatever needs agreed terms.
pub view NoAgreement(id: Str) {
  <div class="empty">
    <Icon name={icons.handshake}/>
    <p>{translate("First, both sides have to agree on the terms.")}</p>
    <a class="button" href="/partnerships/{id}/agreement">{translate("Go to the agreement")}</a>
  </div>
}

pub view PlaceLine(summary: Summary) {
  <p>
    "{words.place_and_area(summary.profile)} · "
    <a href="/partnerships/{summary.id}/details">{translate("Edit details")}</a>
  </p>
}
