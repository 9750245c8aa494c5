// One cutting's division, worked through line by line, for each side to print and keep.
import icons { Icon }
import locale
import messages { translate }
import ../../share/side { Side }
import ../../src/cuttings { Statement }
import ../../src/partnerships
import ../../src/shown { ShownEntry }
import ../../src/team
import ./correction_views { CorrectionCard, CorrectionDialog }
import ./division_views { DivisionCautions, DivisionFigures, Marks }
import ./entry_views { Address, EntryButtons, Signatures, StatusBadge }
import ./partnership_layout { PartnershipFrame }
import ./statement_heading { StatementHeading }
import ./words

table Say                                      | text: Literal? {
  basis(grower: Int, total: Int, minimum: Int) | `The grower held {grower, number} of the {total, number} points earned by this date, and is guaranteed at least {minimum}%.`
  first_volume(volume: Text)                   | `First recorded as {volume}.`
}

Say is translated

view CuttingStatementScreen(
  id: Text,
  number: Int,
) at "/partnerships/{id}/cuttings/{number}" in PartnershipFrame {
  live summary = await Server.partnerships.one(id)
  live statement = await Server.cuttings.statement(id, number)
  live addresses = await Server.team.addresses(id)
  live divided = @statement.divided
  live names = @statement.stated.names
  live is_struck_out = @divided.volume == 0
  live title =
    words.cutting_title(if @is_struck_out { @divided.cutting.volume } else { @divided.volume })
  live may_correct = @divided.entry.status is :confirmed
    and not @is_struck_out
    and not @statement.corrections.any(it => it.status is :waiting)
  var is_correcting = false

  <StatementHeading
    title={@title}
    number={number}
    detail={locale.date(@divided.cutting.cut_on, :long)}
    stated={@statement.stated}
    side={@summary.side}
  >
    if @may_correct {
      <button on.click={@is_correcting = true}>
        <Icon name={icons.pencil}/>{translate("Correct")}
      </button>
    }
  </StatementHeading>
  <div class="card stack">
    <div class="row">
      <StatusBadge status={@divided.entry.status}/>
      <Marks marks={division_views.marks(@divided)}/>
      {@divided.cutting.note}
    </div>
    if @divided.entry.status is :waiting | :confirmed {
      if not @is_struck_out {
        <DivisionFigures standing={@divided.standing} division={@divided.division}/>
      }
      <DivisionCautions divided={@divided}/>
    }
    if @divided.is_corrected {
      <p>{say(:first_volume(words.volume(@divided.cutting.volume)))}</p>
    }
    <Signatures entry={@divided.entry} addresses={@addresses}/>
    <EntryButtons id={id} entry={@divided.entry}/>
  </div>
  if not @statement.corrections.is_empty() {
    <section>
      <h2>{translate("Corrections")}</h2>
      <ul class="cards">
        for entry in @statement.corrections {
          <CorrectionCard id={id} entry={entry} divided={@divided} addresses={@addresses}/>
        }
      </ul>
    </section>
  }
  <section>
    held = @divided.standing
    <hgroup>
      <h2>{translate("The work that counted")}</h2>
      <p>{say(:basis(held.grower_points(), held.total_points(), held.minimum_share))}</p>
    </hgroup>
    <div class="halves">
      <SideWork side={:grower} party={@names.grower} statement={@statement} addresses={@addresses}/>
      <SideWork side={:mill} party={@names.mill} statement={@statement} addresses={@addresses}/>
    </div>
  </section>
  if not @statement.left_out.is_empty() {
    <section class="left-out">
      <h2>{translate("Claimed, but not confirmed by this date")}</h2>
      <ul class="list">
        for entry in @statement.left_out {
          <WorkLine entry={entry} addresses={@addresses} names_side/>
        }
      </ul>
    </section>
  }
  if @is_correcting {
    <CorrectionDialog id={id} divided={@divided} on.close={@is_correcting = false}/>
  }
}

view SideWork(side: Side, party: Str, statement: Statement, addresses: Map<Text, Text>) {
  live held = statement.divided.standing

  <div class="card stack side-card {side.name}">
    <h3>{party}</h3>
    <ul class="list">
      if side is :grower {
        <li><div>{translate("The land")}</div><span class="number">{@held.land}</span></li>
      }
      for entry in statement.counted if entry.recorded.side == side {
        <WorkLine entry={entry} addresses={addresses}/>
      }
      <li>
        <div><strong>{translate("Total")}</strong></div>
        <strong class="number">
          {words.points(if side is :grower { @held.grower_points() } else { @held.mill_work })}
        </strong>
      </li>
    </ul>
  </div>
}

view WorkLine(entry: ShownEntry, addresses: Map<Text, Text>, names_side: Bool = false) {
  :work(work) = entry.subject else return

  <li class="work-line">
    <div>
      <span class="side-tag {entry.recorded.side.name}">
        if names_side { "{words.side_name(entry.recorded.side)} · " }
        {words.job_name(work.job)}
      </span>
      <small>{entry_views.outcome(entry)}</small>
      <Address signer={entry_views.named_in_outcome(entry)} addresses={addresses}/>
      if not entry.reason.is_empty() { <small>"“{entry.reason}”"</small> }
    </div>
    <span class="number">{work.job.points}</span>
  </li>
}
