// The agreed jobs, who has done each, and the form for recording one.
import calls
import fields
import locale
import messages { translate }
import time { Date }
import extra/data_table
import ../../share/calendar
import ../../share/side { Side }
import ../../src/jobs { ListedJob, Progress }
import ../../src/partnerships
import ../../src/shown { ShownEntry }
import ../../src/terms { Job }
import ./claim_card { ClaimCard }
import ./layout { Field }
import ./partnership_layout { NoAgreement, PartnershipLayout }
import ./recording_dialog { RecordingDialog, show_recorded }
import ./words

table Say                | text: Literal? {
  record(job: Text)      | `We did this: {job}`
  disputed(reason: Text) | `Last claim disputed: “{reason}”`
}

Say is translated

view JobsScreen(id: Text) at "/partnerships/{id}/jobs" in PartnershipLayout {
  live summary = await Server.partnerships.one(id)
  live all_jobs = await Server.jobs.list(id)
  live claimed = @all_jobs.filter(listed => listed.progress is :claimed(_) | :contested)
  var recording_id: Int? = none

  <title>{translate("Jobs")}</title>
  <hgroup>
    <h1>{translate("Jobs")}</h1>
    <p>
      {translate(
        "Record what your side did. Its points count from the day that the other side confirms it."
      )}
    </p>
  </hgroup>
  if @summary.standing is some(standing) {
    if not @claimed.is_empty() {
      <ul class="cards">
        for listed in @claimed key listed.job.id {
          for entry in listed.claims if entry.status is :waiting {
            :work(work) = entry.subject else continue
            <ClaimCard
              id={id}
              entry={entry}
              work={work}
              standing={standing}
              is_contested={listed.progress is :contested}
            />
          }
        }
      </ul>
    }
    // The jobs that are still to do come first.
    <JobTable
      rows={@all_jobs.map(row_for).sorted_by(row => row.winner is not none)}
      on.record={@recording_id = value}
    />
  } else {
    <NoAgreement id={id}/>
  }
  if @all_jobs.first_where(listed => listed.job.id == @recording_id) is some(listed) {
    <RecordDialog key={listed.job.id} id={id} job={listed.job} on.close={@recording_id = none}/>
  }
}

data JobRow {
  job: Job,
  status: Text,
  winner: Side?,
  confirmed_on: Date?,
  objection: Text,
  is_waiting: Bool,
  may_record: Bool,
}

JobRow is fields.Fields

fn row_for(listed: ListedJob) -> JobRow {
  award: read ShownEntry? = listed.claims.first_where(it => it.status is :confirmed)
  JobRow {
    job: listed.job,
    status: describe(listed.progress),
    winner: award?.recorded.side,
    confirmed_on: award?.closed?.day,
    objection: if listed.progress is :open { listed.claims.last()?.reason else "" } else { "" },
    is_waiting: listed.progress is :claimed(_) | :contested,
    may_record: listed.may_record,
  }
}

fn describe(progress: Progress) -> Text {
  match progress {
    :open => translate("To do")
    :claimed(:grower) => translate("Claimed by the grower")
    :claimed(:mill) => translate("Claimed by the mill")
    :contested => translate("Claimed by both")
    :awarded(:grower) => translate("Done by the grower")
    :awarded(:mill) => translate("Done by the mill")
  }
}

view JobTable(rows: List<JobRow>, on.record: Int) {
  live columns = [
    data_table.column("job.title", translate("Job"), cell_class: "wrap"),
    data_table.column("job.year", translate("Year")),
    data_table.column("job.points", translate("Points")),
    data_table.column("status", translate("Status"), filter: true),
    data_table.column("confirmed_on", translate("Confirmed on")),
    data_table.actions_column(translate("Record"), width: 150),
  ]
  live table = data_table.table(rows, row => "{row.job.id}", @columns)

  <data_table.DataTable table={@table} label={translate("Jobs")}>
    view cell(row, field) {
      match field {
        "job.title" => {
          {row.job.title}
          if not row.objection.is_empty() {
            <small>{say(:disputed(row.objection))}</small>
          }
        }
        "job.year" => "{row.job.year}"
        "status" => <JobStatus row={row}/>
        "confirmed_on" => if row.confirmed_on is some(day) { {locale.date(day)} }
        "actions" => if row.may_record {
          <button
            class="small"
            aria-label={say(:record(words.job_name(row.job)))}
            on.click={on.record(row.job.id)}
          >
            {translate("We did this")}
          </button>
        }
        else => "{@table.cell_text(row, field)}"
      }
    }
  </data_table.DataTable>
}

view JobStatus(row: JobRow) {
  if row.winner is some(side) {
    <span class="side-tag {side.name}">{row.status}</span>
  } else {
    <span class={if row.is_waiting { "badge warning" } else { "muted" }}>
      {row.status}
    </span>
  }
}

view RecordDialog(id: Text, job: Job, on.close) {
  live decision = calls.deciding_on(job)
  var today = calendar.day_of(Clock.now())

  <RecordingDialog
    title={words.job_name(job)}
    subtitle={words.points(job.points)}
    button={translate("Record the job")}
    on.submit={
      await Server.jobs.record(id, @decision.seen, form)
      show_recorded()
      on.close()
    }
    on.close={on.close()}
  >
    <Field label={translate("Finished on")} name="done_on" type="date" value={@today} required/>
    <label>
      {translate("Note (optional)")}
      <textarea
        name="note"
        rows="3"
        placeholder={translate("Which fields, how many people, what was used…")}
      ></textarea>
    </label>
  </RecordingDialog>
}
