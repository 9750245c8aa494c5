// A partnership's first screen: who owns the standing crop, and how that came about.
import fields
import locale
import messages { translate }
import time { Date }
import extra/data_table
import ../../share/side { Side }
import ../../share/standing { Standing }
import ../../src/cuttings
import ../../src/overview { Shift }
import ../../src/partnerships { Summary }
import ./division_views { HarvestTotals }
import ./next_steps { FirstSteps, WaitingNotices }
import ./partnership_layout { PartnershipLayout, PlaceLine }
import ./share_chart { ShareChart }
import ./stand_picture { StandPicture }
import ./words

table Say                              | text: Literal? {
  growers_points(land: Int, work: Int) | `{land, plural, one {# point} other {# points}} for the land, and {work, number} for work`
  mills_points(work: Int)              | `{work, plural, one {# point} other {# points}} for work`
  guarantee(share: Int)                | `Whatever happens, the grower gets at least {share}% of each cutting.`
  held_up(share: Int, earned: Text)    | `Points alone would give the grower {earned}, so the {share}% minimum applies.`
}

Say is translated

view OverviewScreen(id: Text) at "/partnerships/{id}" in PartnershipLayout {
  live summary = await Server.partnerships.one(id)
  live history = await Server.overview.history(id)
  live harvest = await Server.cuttings.harvest(id)

  <title>{@summary.profile.name}</title>
  if @summary.standing is some(held) and not @history.shifts.is_empty() {
    <hgroup>
      <h1>{translate("The standing crop")}</h1><PlaceLine summary={@summary}/>
    </hgroup>
    <WaitingNotices summary={@summary}/>
    <Ownership summary={@summary} held={held}/>
    if not @harvest.cuttings.is_empty() { <HarvestTotals harvest={@harvest}/> }
    <section>
      <h2>{translate("How ownership has shifted")}</h2>
      <ShareChart shifts={@history.shifts} today={@history.today}/>
      <ShiftTable shifts={@history.shifts}/>
    </section>
  } else {
    <FirstSteps summary={@summary}/>
  }
}

view Ownership(summary: Summary, held: Standing) {
  live earned = words.share(Standing { ..held, minimum_share: 0 }, :grower)

  <div class="card stack ownership">
    <dl class="two-sides">
      <Owner
        side={:grower}
        party={summary.profile.grower}
        held={held}
        basis={say(:growers_points(held.land, held.grower_work))}
      />
      <Owner
        side={:mill}
        party={summary.profile.mill}
        held={held}
        basis={say(:mills_points(held.mill_work))}
      />
    </dl>
    <StandPicture growers_trees={held.grower_part(100)}/>
    <p class="muted">
      if held.is_below_minimum() {
        {say(:held_up(held.minimum_share, @earned))}
      } else {
        {say(:guarantee(held.minimum_share))}
      }
    </p>
  </div>
}

view Owner(side: Side, party: Str, held: Standing, basis: Str) {
  <div class="owner {side.name}">
    <dt class="side-tag">"{words.side_name(side)} · {party}"</dt>
    <dd>{words.share(held, side)}</dd>
    <dd class="basis">{basis}</dd>
  </div>
}

// `position` is the shift's place in the history.
data ShiftRow { position: Int, day: Date }

ShiftRow is fields.Fields

view ShiftTable(shifts: List<Shift>) {
  live rows =
    List.filled_by(shifts.size, position => ShiftRow { position, day: shifts[position].day })
  live columns = [
    data_table.column("day", translate("Date"), cell_class: "wrap"),
    data_table.column("awards", translate("Confirmed"), cell_class: "wrap", has_data: false),
    data_table.column("grower", translate("Grower"), numeric: true, has_data: false),
    data_table.column("mill", translate("Mill"), numeric: true, has_data: false),
  ]
  live table = data_table.table(@rows, row => "{row.day}", @columns, default_sort: "-day")

  <data_table.Table
    table={@table}
    label={translate("How ownership has shifted")}
    class="shifts"
    cards={false}
  >
    view cell(row, field) {
      shift = shifts.get(row.position) else return
      match field {
        "day" => "{locale.date(shift.day)}"
        "awards" => {
          if row.position == 0 { <div>{translate("The agreement")}</div> }
          for award in shift.awards key award.job.id {
            <div class="side-tag {award.side.name}">
              "{words.job_name(award.job)} "
              <small class="muted">"{words.side_name(award.side)} +{award.job.points}"</small>
            </div>
          }
        }
        "grower" => "{words.share(shift.standing, :grower)}"
        else => "{words.share(shift.standing, :mill)}"
      }
    }
  </data_table.Table>
  if @table.page_count > 1 { <data_table.Footer table={@table}/> }
}
