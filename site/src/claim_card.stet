// A side's claim to have done a job, while it waits for an answer.
import messages { translate }
import time { Date }
import ../../share/standing { Standing }
import ../../src/entry { Work }
import ../../src/shown { ShownEntry }
import ./entry_views { EntryButtons, Signatures }
import ./words

table Say                             | text: Literal? {
  done_by_grower(day: Date)           | `Done by the grower on {day, date, medium}`
  done_by_mill(day: Date)             | `Done by the mill on {day, date, medium}`
  moves_share(now: Text, later: Text) | `If confirmed, the grower's share goes from {now} to {later}.`
  keeps_share(now: Text)              | `If confirmed, the grower's share stays at {now}.`
}

Say is translated

pub view ClaimCard(
  id: Text,
  entry: ShownEntry,
  work: Work,
  standing: Standing,
  is_contested: Bool,
) {
  live side = entry.recorded.side
  live done = if @side is :grower {
    say(:done_by_grower(work.done_on))
  } else {
    say(:done_by_mill(work.done_on))
  }

  <li class="card stack side-card {@side.name}">
    <hgroup>
      <h3>{words.job_name(work.job)}</h3>
      <p>"{@done} · {words.points(work.job.points)}"</p>
    </hgroup>
    if not work.note.is_blank() { <p>"“{work.note}”"</p> }
    <p>{effect(standing, standing.with_award(@side, work.job.points))}</p>
    if is_contested and entry.may_answer {
      <p class="alert warning">
        {translate(
          "Both sides claim this job, and only one can get its points. Confirming this gives up your side's claim."
        )}
      </p>
    }
    <Signatures entry={entry}/>
    <EntryButtons id={id} entry={entry}/>
  </li>
}

fn effect(before: Standing, after: Standing) -> Text {
  (now, later) = (words.share(before, :grower), words.share(after, :grower))
  if now == later { say(:keeps_share(now)) } else { say(:moves_share(now, later)) }
}
