// One cutting's division, worked through line by line, for each side to print and keep.
import browser
import icons { Icon }
import locale
import messages { translate }
import ../../share/side { Side }
import ../../src/cuttings { Statement }
import ../../src/partnerships
import ../../src/shown { ShownEntry }
import ../../src/team
import ./division_views { DivisionCautions, DivisionFigures }
import ./entry_views { Address, EntryButtons, Signatures, StatusBadge }
import ./partnership_layout { PartnershipLayout }
import ./words

table Say                                      | text: Literal? {
  basis(grower: Int, total: Int, minimum: Int) | `The grower held {grower, number} of the {total, number} points earned by this date, and is guaranteed at least {minimum}%.`
}

Say is translated

view StatementScreen(
  id: Text,
  number: Int,
) at "/partnerships/{id}/cuttings/{number}" in PartnershipLayout {
  live summary = await Server.partnerships.one(id)
  live statement = await Server.cuttings.statement(id, number)
  live addresses = await Server.team.addresses(id)
  live divided = @statement.divided
  live title = words.entry_title(@divided.entry.subject)

  <title>{@title}</title>
  <header>
    <hgroup>
      <h1>{@title}</h1>
      <p>"{locale.date(@divided.cutting.cut_on, :long)} · {@summary.profile.place}"</p>
    </hgroup>
    <button class="no-print" on.click={window.print()}>
      <Icon name={icons.printer}/>{translate("Print")}
    </button>
  </header>
  <div class="card stack">
    <div class="row"><StatusBadge status={@divided.entry.status}/>{@divided.cutting.note}</div>
    if @divided.entry.status is :waiting | :confirmed {
      <DivisionFigures standing={@divided.standing} division={@divided.division}/>
      <DivisionCautions divided={@divided}/>
    }
    <Signatures entry={@divided.entry} addresses={@addresses}/>
    <EntryButtons id={id} entry={@divided.entry}/>
  </div>
  <section>
    held = @divided.standing
    <hgroup>
      <h2>{translate("The work that counted")}</h2>
      <p>{say(:basis(held.grower_points(), held.total_points(), held.minimum_share))}</p>
    </hgroup>
    <div class="halves">
      <SideWork
        side={:grower}
        party={@summary.profile.grower}
        statement={@statement}
        addresses={@addresses}
      />
      <SideWork
        side={:mill}
        party={@summary.profile.mill}
        statement={@statement}
        addresses={@addresses}
      />
    </div>
  </section>
  if not @statement.left_out.is_empty() {
    <section class="left-out">
      <h2>{translate("Claimed, but not confirmed by this date")}</h2>
      <ul class="list">
        for entry in @statement.left_out {
          <WorkLine entry={entry} addresses={@addresses} names_side/>
        }
      </ul>
    </section>
  }
}

view SideWork(side: Side, party: Str, statement: Statement, addresses: Map<Text, Text>) {
  live held = statement.divided.standing

  <div class="card stack side-card {side.name}">
    <h3>{party}</h3>
    <ul class="list">
      if side is :grower {
        <li><div>{translate("The land")}</div><span class="number">{@held.land}</span></li>
      }
      for entry in statement.counted if entry.recorded.side == side {
        <WorkLine entry={entry} addresses={addresses}/>
      }
      <li>
        <div><strong>{translate("Total")}</strong></div>
        <strong class="number">
          {words.points(if side is :grower { @held.grower_points() } else { @held.mill_work })}
        </strong>
      </li>
    </ul>
  </div>
}

view WorkLine(entry: ShownEntry, addresses: Map<Text, Text>, names_side: Bool = false) {
  :work(work) = entry.subject else return

  <li class="work-line">
    <div>
      <span class="side-tag {entry.recorded.side.name}">
        if names_side { "{words.side_name(entry.recorded.side)} · " }
        {words.job_name(work.job)}
      </span>
      <small>{entry_views.outcome(entry)}</small>
      <Address signer={entry_views.named_in_outcome(entry)} addresses={addresses}/>
      if not entry.reason.is_empty() { <small>"“{entry.reason}”"</small> }
    </div>
    <span class="number">{work.job.points}</span>
  </li>
}
