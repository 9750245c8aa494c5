// What a partnership needs from the reader now.
import icons { Icon }
import messages { translate }
import ../../src/partnerships { Summary, ToAnswer }
import ./partnership_layout { PlaceLine }

table Say                 | text: Literal? {
  jobs(count: Int)        | `{count, plural, one {# job is} other {# jobs are}} waiting for your answer`
  cuttings(count: Int)    | `{count, plural, one {# cutting is} other {# cuttings are}} waiting for your answer`
  corrections(count: Int) | `{count, plural, one {# correction is} other {# corrections are}} waiting for your answer`
}

Say is translated

pub fn total_to_answer(summary: Summary) -> Int {
  ToAnswer { proposals, jobs, cuttings, corrections, settlements } = summary.to_answer
  proposals + jobs + cuttings + corrections + settlements
}

pub view WaitingNotices(summary: Summary) {
  live waiting = summary.to_answer

  if total_to_answer(summary) > 0 {
    <div class="alert warning waiting">
      if @waiting.jobs > 0 {
        <a href="/partnerships/{summary.id}/jobs">{say(:jobs(@waiting.jobs))}</a>
      }
      if @waiting.cuttings > 0 {
        <a href="/partnerships/{summary.id}/cuttings">{say(:cuttings(@waiting.cuttings))}</a>
      }
      if @waiting.corrections > 0 {
        <a href="/partnerships/{summary.id}/cuttings">{say(:corrections(@waiting.corrections))}</a>
      }
      if @waiting.settlements > 0 {
        <a href="/partnerships/{summary.id}/settlements">
          {translate("A settlement is waiting for your answer")}
        </a>
      }
      if @waiting.proposals > 0 {
        <a href="/partnerships/{summary.id}/agreement">
          {translate("Proposed terms are waiting for your answer")}
        </a>
      }
    </div>
  }
}

// Takes the overview's place until terms have been agreed.
pub view FirstSteps(summary: Summary) {
  <hgroup>
    <h1>{translate("Before the first job")}</h1><PlaceLine summary={summary}/>
  </hgroup>
  <WaitingNotices summary={summary}/>
  <ol class="cards">
    <li class="card stack">
      <Icon name={icons.users} class="step-icon"/>
      <h2>
        <a class="covers-card" href="/partnerships/{summary.id}/people">
          {translate("Bring in the other side")}
        </a>
      </h2>
      <p class="muted">
        {translate("Each side confirms what the other records, so it takes two.")}
      </p>
      if summary.has_both_sides {
        <span class="status success">{translate("Both sides are here")}</span>
      }
    </li>
    <li class="card stack">
      <Icon name={icons.handshake} class="step-icon"/>
      <h2>
        <a class="covers-card" href="/partnerships/{summary.id}/agreement">
          {translate("Agree on the terms")}
        </a>
      </h2>
      <p class="muted">
        {translate("Give points to the land and to each job, and set the grower's minimum share.")}
      </p>
    </li>
  </ol>
}
