// The terms that are in force, and any proposal to change them.
import icons { Icon }
import messages { translate }
import ../../src/agreement
import ../../src/shown { ShownEntry }
import ../../src/terms { Terms }
import ./entry_views { EntryButtons }
import ./partnership_layout { PartnershipLayout }
import ./rereading { proposal_reading }
import ./terms_views { TermsCard, terms_in }

view AgreementScreen(id: Text) at "/partnerships/{id}/agreement" in PartnershipLayout {
  live current = await Server.agreement.current(id)
  live agreed = terms_in(@current.in_force)
  live reading = proposal_reading(@current.proposal?.number)

  <title>{translate("Agreement")}</title>
  <header>
    <hgroup>
      <h1>{translate("Agreement")}</h1>
      <p>
        {translate(
          "The land earns points for the grower. Each job earns points for the side that does it."
        )}
      </p>
    </hgroup>
    if @current.draft is not none {
      <a class="button no-print" href="/partnerships/{id}/agreement/propose">
        <Icon name={icons.pencil}/>{translate("Propose changes")}
      </a>
    }
  </header>
  if @current.draft is none {
    <div class="empty">
      <Icon name={icons.handshake}/>
      <p>
        {translate(
          "No terms have been proposed yet. You can start from a typical seven-year rotation."
        )}
      </p>
      <a class="button primary" href="/partnerships/{id}/agreement/propose">
        {translate("Propose terms")}
      </a>
    </div>
  }
  <div class="halves">
    if @current.proposal is some(proposal) {
      <Proposal id={id} proposal={proposal} agreed={@agreed} reading={@reading}/>
    }
    if @current.in_force is some(in_force) {
      <TermsCard heading={translate("Terms in force")} entry={in_force} class="in-force"/>
    }
  </div>
}

// The screen follows changes, so the other side's proposal could arrive under the reader's finger.
view Proposal(id: Text, proposal: ShownEntry, agreed: Terms?, reading: proposal_reading) {
  <TermsCard
    heading={translate("Latest proposal")}
    entry={proposal}
    earlier={agreed}
    class="proposal"
  >
    if proposal.may_answer and reading.is_unread {
      <p class="alert warning" role="alert">
        {translate("This is a new proposal, which arrived while you were reading.")}
      </p>
      <div>
        <button on.click={reading.mark_read()}>{translate("I've read the new one")}</button>
      </div>
    } else {
      <EntryButtons key={proposal.number} id={id} entry={proposal}/>
    }
  </TermsCard>
}
