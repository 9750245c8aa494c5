// How a cutting, or a whole crop, is split between the two sides.
import messages { translate }
import ../../share/standing { Division, Standing }
import ../../src/cuttings { DividedCutting, Harvest }
import ./words

table Say                            | text: Literal? {
  top_up(minimum: Int, volume: Text) | `The {minimum}% minimum adds {volume} to what the grower's points would give.`
  left_out(count: Int)               | `{count, plural, one {# job was claimed but not confirmed by this date, so it doesn't count.} other {# jobs were claimed but not confirmed by this date, so they don't count.}}`
}

Say is translated

// The figures are always written beside this, so a screen reader can skip it.
pub view ShareBar(standing: Standing) {
  <div class="share-bar mill" aria-hidden="true">
    <div class="grower" style.width="{F64(standing.grower_part(1000)) / 10.0}%"></div>
  </div>
}

pub view DivisionFigures(standing: Standing, division: Division) {
  <div class="division">
    <dl class="two-sides">
      <div class="grower">
        <dt class="side-tag">"{words.side_name(:grower)} · {words.share(standing, :grower)}"</dt>
        <dd>{words.volume(division.grower)}</dd>
      </div>
      <div class="mill">
        <dt class="side-tag">"{words.side_name(:mill)} · {words.share(standing, :mill)}"</dt>
        <dd>{words.volume(division.mill)}</dd>
      </div>
    </dl>
    <ShareBar standing={standing}/>
    if standing.is_below_minimum() {
      <small class="muted">
        {say(:top_up(standing.minimum_share, words.volume(division.top_up)))}
      </small>
    }
  </div>
}

pub view HarvestTotals(harvest: Harvest) {
  <dl class="stats totals">
    <div>
      <dt>{translate("Cut and confirmed")}</dt>
      <dd>{words.volume(harvest.grower_total + harvest.mill_total)}</dd>
    </div>
    <div>
      <dt class="side-tag grower">{translate("To the grower")}</dt>
      <dd>{words.volume(harvest.grower_total)}</dd>
    </div>
    <div>
      <dt class="side-tag mill">{translate("To the mill")}</dt>
      <dd>{words.volume(harvest.mill_total)}</dd>
    </div>
  </dl>
}

// What has become of a cutting since it was confirmed.
pub fn marks(divided: DividedCutting) -> List<Text> {
  if divided.volume == 0 { return [translate("Struck out")] }
  var found = List<Text>()
  if divided.is_corrected { found.push(translate("Corrected")) }
  if divided.is_settled { found.push(translate("Settled")) }
  found
}

pub view Marks(marks: List<Text>) {
  for mark in marks { " " <span class="badge">{mark}</span> }
}

// What someone should know before they rely on a division.
pub view DivisionCautions(divided: DividedCutting) {
  if divided.jobs_left_out > 0 {
    <p class="alert warning">{say(:left_out(divided.jobs_left_out))}</p>
  }
  if divided.is_today and divided.volume > 0 {
    <p class="alert">
      {translate(
        "Work that's confirmed today still counts, so this division is final at midnight in Brasília."
      )}
    </p>
  }
}
