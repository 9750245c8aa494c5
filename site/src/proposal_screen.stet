// The form for proposing terms, or an amendment to them.
import calls { Edit }
import drafts
import icons { Icon }
import messages { translate }
import router
import storage
import ../../share/calendar
import ../../src/agreement
import ../../src/terms { Terms }
import ./agreement_screen { TermsFigures }
import ./last_read { last_read }
import ./layout { Field }
import ./partnership_layout { PartnershipLayout }
import ./typical_terms { typical_terms }
import ./unsent_proposal { JobField, JobTexts, Unsent }

table Say          | text: Literal? {
  title(row: Int)  | `Job {row}`
  year(row: Int)   | `Year of job {row}`
  points(row: Int) | `Points for job {row}`
  remove(row: Int) | `Remove job {row}`
}

Say is translated

view ProposalScreen(id: Text) at "/partnerships/{id}/agreement/propose" in PartnershipLayout {
  live current = await Server.agreement.current(id)
  live is_signed = @current.in_force is not none
  var this_year: Int = calendar.day_of(Clock.now()).year
  live revision_read = last_read(@current.revision)

  // What's stored may be from an earlier visit or another tab, so it has a revision of its own.
  live stored = storage.slot<Unsent?>("proposal/{id}", none, area: :unsent)
  live unsent = @stored.value
    else Unsent { revision_read: @revision_read.version, begun_in: @this_year }
  var is_restored = @unsent.has_changes()

  // The form takes on someone else's proposal as it arrives, and sending it signs all of that.
  live texts = @unsent.over(@current.draft else typical_terms(@unsent.begun_in), @is_signed)
  live has_unread_changes =
    @revision_read.version != @current.revision or @unsent.revision_read != @current.revision

  // The warning outlasts this screen, even if nothing has been typed.
  task keep_warning {
    restart on @current.revision

    if @has_unread_changes and @stored.value is none { @stored.set(@unsent) }
  }

  fn change(make_change: fn(edit Unsent)) {
    var changed = @unsent
    make_change(edit changed)
    @stored.set(changed)
  }

  fn add_job() {
    (job_id, year) = (Random.below(1 << 50), @this_year)
    change(it => it.add_job(job_id, year))
  }

  fn clear_warning() {
    @revision_read.catch_up()
    @stored.set(
      if @unsent.has_changes() {
        Unsent { ..@unsent, revision_read: @revision_read.version }
      } else {
        none
      }
    )
  }

  fn finish() {
    @revision_read.catch_up()
    @stored.set(none)
    router.push("/partnerships/{id}/agreement")
  }

  fn send(take terms: Terms) {
    if @has_unread_changes { return }
    _ = await Server.agreement.propose(id, Edit.of(@current.draft, some(terms)))
    finish()
  }

  <title>{translate("Propose terms")}</title>
  <hgroup>
    <h1>{translate("Propose terms")}</h1>
    <p>{translate("Nothing changes until the other side confirms them.")}</p>
  </hgroup>

  // allow(unchecked-edit): `send` makes the Edit, since a Draft can lose what was typed.
  <form class="card medium" key={id} data-never-store="" on.submit={await send(form)}>
    <div class="pair">
      <Field
        label={translate("Points for the land")}
        type="number"
        name="land_points"
        value={@texts.land_points}
        on.input={change(it => it.land_points = value)}
        readonly={@is_signed}
        required
      />
      <Field
        label={translate("Grower's minimum share (%)")}
        type="number"
        name="minimum_share"
        value={@texts.minimum_share}
        on.input={change(it => it.minimum_share = value)}
        readonly={@is_signed}
        required
      />
    </div>
    <small class="muted">{translate("Once these two are agreed, they can't be changed.")}</small>
    <hgroup>
      <h2>{translate("Jobs")}</h2>
      <p>
        {translate(
          "Each job is awarded once, to one side. List work that's repeated or shared as separate jobs."
        )}
      </p>
    </hgroup>
    <div class="job-fields">
      <small aria-hidden="true">{translate("Job")}</small>
      <small aria-hidden="true">{translate("Year")}</small>
      <small aria-hidden="true">{translate("Points")}</small>
      for index, job in @texts.jobs {
        <JobFields
          job={job}
          index={index}
          on.type={change(it => it.type_in(job, value.0, value.1))}
          on.remove={change(it => it.removed_ids.push(job.id))}
        />
      }
    </div>
    <div>
      <button type="button" on.click={add_job()}>
        <Icon name={icons.plus}/>{translate("Add a job")}
      </button>
    </div>
    if @texts.figures() is some((land, minimum_share, job_points)) {
      <TermsFigures land={land} minimum_share={minimum_share} job_points={job_points}/>
    }
    if @is_restored and @unsent.has_changes() {
      <p class="muted" role="status">
        {translate("You typed this earlier, and it hasn't been saved.")}
      </p>
    }
    if @has_unread_changes {
      <p class="alert warning" role="alert">
        {translate(
          "These terms changed while you had them open. Read them again before you send them."
        )}
      </p>
      <div>
        <button type="button" on.click={clear_warning()}>
          {translate("I've read them again")}
        </button>
      </div>
    }
    <footer>
      <button type="button" on.click={finish()}>{translate("Cancel")}</button>
      <button class="primary" disabled={@has_unread_changes}>
        {translate("Send the proposal")}
      </button>
    </footer>
  </form>

  // An earlier build kept its drafts in Stet's own way, and this shows any that's left.
  <drafts.UnsavedDrafts/>
}

view JobFields(job: JobTexts, index: Int, on.type: (JobField, Text), on.remove) {
  row = index + 1

  <div>
    <input type="hidden" name="jobs[{index}].id" value={job.id}/>
    <div>
      <input
        aria-label={say(:title(row))}
        name="jobs[{index}].title"
        value={job.title}
        form-value={job.title}  // The field's own text has lost any line break.
        on.input={on.type((:title, value))}
        required
      />
    </div>
    <div>
      <input
        aria-label={say(:year(row))}
        inputmode="numeric"
        name="jobs[{index}].year"
        value={job.year}
        on.input={on.type((:year, value))}
        required
      />
    </div>
    <div>
      <input
        aria-label={say(:points(row))}
        inputmode="numeric"
        name="jobs[{index}].points"
        value={job.points}
        on.input={on.type((:points, value))}
        required
      />
    </div>
    <button type="button" class="ghost icon" aria-label={say(:remove(row))} on.click={on.remove()}>
      <Icon name={icons.x}/>
    </button>
  </div>
}
