// The first screen lists the partnerships that someone is in.
import icons { Icon }
import messages { translate }
import ../../src/partnerships { Summary }
import ./layout { Shell }
import ./words

view HomeScreen() at "/" in Shell {
  live mine = await Server.partnerships.mine()

  <title>{translate("Your partnerships")}</title>
  <header>
    <h1>{translate("Your partnerships")}</h1>
    <a class="button primary" href="/start">
      <Icon name={icons.plus}/>{translate("Start a partnership")}
    </a>
  </header>
  if @mine.is_empty() {
    <div class="empty">
      <Icon name={icons.sprout}/>
      <p>
        {translate(
          "You aren't in a partnership yet. Start one, or ask your partner to invite you."
        )}
      </p>
    </div>
  }
  <ul class="cards">
    for summary in @mine { <PartnershipCard summary={summary}/> }
  </ul>
}

view PartnershipCard(summary: Summary) {
  live profile = summary.profile

  <li class="card stack">
    <hgroup>
      <h2>{@profile.name}</h2>
      <p>{words.place_and_area(@profile)}</p>
    </hgroup>
    <p>"{@profile.grower} & {@profile.mill}"</p>
  </li>
}
