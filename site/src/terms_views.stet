// Terms as "Agreement", the logbook and the form for a proposal show them.
import fields
import messages { translate }
import extra/data_table
import ../../share/standing { Percent, Points, Standing }
import ../../src/shown { ShownEntry }
import ../../src/terms { Job, Terms }
import ./entry_views { Signatures, StatusBadge }
import ./words

table Say                      | text: Literal? {
  was(job: Text, points: Text) | `Was {job}, {points}`
}

Say is translated

pub fn terms_in(entry: read ShownEntry?) -> Terms? {
  if entry is some(shown) and shown.subject is :terms(terms) { terms } else { none }
}

// It marks whatever differs from `earlier`.
pub view TermsCard(
  heading: Str,
  entry: ShownEntry,
  earlier: Terms? = none,
  addresses: Map<Text, Text> = Map(),
  children: view(),
  ...article,
) {
  terms = terms_in(entry) else return
  <article class="card stack" ...>
    <div class="row"><h2>{heading}</h2><StatusBadge status={entry.status}/></div>
    <TermsFigures
      land={terms.land_points}
      minimum_share={terms.minimum_share}
      job_points={terms.jobs.sum(job => Int(job.points))}
    />
    <JobTable label={heading} rows={compare(terms.jobs, earlier?.jobs else terms.jobs)}/>
    <Signatures entry={entry} addresses={addresses}/>
    children()
  </article>
}

pub view TermsFigures(land: Points, minimum_share: Percent, job_points: Int) {
  live worst = Standing { land, grower_work: 0, mill_work: job_points, minimum_share }

  <dl class="stats">
    <div><dt>{translate("The land")}</dt><dd>{words.points(land)}</dd></div>
    <div><dt>{translate("All the jobs")}</dt><dd>{words.points(job_points)}</dd></div>
    <div><dt>{translate("Grower's minimum")}</dt><dd>"{minimum_share}%"</dd></div>
    <div>
      <dt>{translate("With no work, the grower gets")}</dt>
      <dd>{words.share(@worst, :grower)}</dd>
    </div>
  </dl>
}

data JobRow { job: Job, change: Text, is_dropped: Bool = false }

JobRow is fields.Fields

fn compare(jobs: [Job], earlier: [Job]) -> List<JobRow> {
  kept = jobs.map(job => JobRow { job, change: describe_change(job, earlier) })
  dropped = earlier.filter(job => jobs.all(other => other.id != job.id))
  rows = kept + dropped.map(job => JobRow { job, change: translate("Dropped"), is_dropped: true })
  rows.sorted_by(row => row.job.year)
}

fn describe_change(job: Job, earlier: [Job]) -> Text {
  before = earlier.first_where(other => other.id == job.id) else return translate("New")
  if before == job {
    ""
  } else {
    say(:was(words.job_name(before), words.points(before.points)))
  }
}

view JobTable(label: Str, rows: List<JobRow>) {
  live columns = [
    data_table.column("job.title", translate("Job"), cell_class: "wrap"),
    data_table.column("job.year", translate("Year")),
    data_table.column("job.points", translate("Points")),
  ]
  live table = data_table.table(rows, row => "{row.job.id}", @columns)

  <data_table.Table table={@table} label={label} cards={false}>
    view cell(row, field) {
      match field {
        "job.title" => {
          if row.is_dropped { <del>{row.job.title}</del> } else { {row.job.title} }
          if not row.change.is_empty() { " " <mark class="change">{row.change}</mark> }
        }
        "job.year" => "{row.job.year}"
        else => "{row.job.points}"
      }
    }
  </data_table.Table>
  if @table.page_count > 1 { <data_table.Footer table={@table} label={label}/> }
}
