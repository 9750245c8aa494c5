// The first screen lists the partnerships that someone is in.
import calls
import icons { Icon }
import messages { translate }
import ../../src/partnerships { Summary }
import ../../src/team { Offer }
import ./division_views { ShareBar }
import ./layout { Shell }
import ./next_steps { total_to_answer }
import ./words

table Say                                    | text: Literal? {
  invited_as_grower(host: Text, party: Text) | `{host} has invited you to act for the grower, {party}.`
  invited_as_mill(host: Text, party: Text)   | `{host} has invited you to act for the mill, {party}.`
}

Say is translated

view HomeScreen() at "/" in Shell {
  live mine = await Server.partnerships.mine()
  live offers = await Server.team.my_invitations()

  <title>{translate("Your partnerships")}</title>
  <header>
    <h1>{translate("Your partnerships")}</h1>
    <a class="button primary" href="/start">
      <Icon name={icons.plus}/>{translate("Start a partnership")}
    </a>
  </header>
  for offer in @offers { <OfferCard offer={offer}/> }
  if @mine.is_empty() and @offers.is_empty() {
    <div class="empty">
      <Icon name={icons.sprout}/>
      <p>
        {translate(
          "You aren't in a partnership yet. Start one, or ask your partner to invite you."
        )}
      </p>
    </div>
  }
  <ul class="cards">
    // A mill has many growers, so those who are waiting for it come first.
    for summary in @mine.sorted_by(it => total_to_answer(it) == 0) {
      <PartnershipCard summary={summary}/>
    }
  </ul>
}

view PartnershipCard(summary: Summary) {
  live profile = summary.profile
  live to_answer = total_to_answer(summary)

  <li class="card stack">
    <hgroup>
      <h2><a class="covers-card" href="/partnerships/{summary.id}">{@profile.name}</a></h2>
      <p>{words.place_and_area(@profile)}</p>
    </hgroup>
    if summary.standing is some(held) {
      <div class="division">
        <dl class="two-sides">
          <div class="grower">
            <dt class="side-tag">{@profile.grower}</dt><dd>{words.share(held, :grower)}</dd>
          </div>
          <div class="mill">
            <dt class="side-tag">{@profile.mill}</dt><dd>{words.share(held, :mill)}</dd>
          </div>
        </dl>
        <ShareBar standing={held}/>
      </div>
    } else {
      <p class="muted">{translate("No terms have been agreed yet.")}</p>
    }
    if @to_answer > 0 {
      <p><span class="badge warning">{words.to_answer(@to_answer)}</span></p>
    }
  </li>
}

view OfferCard(offer: Offer) {
  live decision = calls.deciding_on(offer.side)
  live message = match offer.side {
    :grower => say(:invited_as_grower(offer.invited_by, offer.profile.grower))
    :mill => say(:invited_as_mill(offer.invited_by, offer.profile.mill))
  }

  <div class="card stack side-card {offer.side.name}">
    <hgroup><h2>{offer.profile.name}</h2><p>{words.place_and_area(offer.profile)}</p></hgroup>
    <p>{@message}</p>
    <div class="row">
      <button class="primary" on.click={await Server.team.accept(offer.id, @decision.seen)}>
        {translate("Accept")}
      </button>
      <button on.click={await Server.team.decline(offer.id)}>{translate("Decline")}</button>
    </div>
  </div>
}
