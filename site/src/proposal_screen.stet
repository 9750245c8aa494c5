// The form for proposing terms, or an amendment to them.
import calls { Edit }
import drafts
import icons { Icon }
import messages { translate }
import router
import ../../share/calendar
import ../../src/agreement
import ../../src/terms { Terms }
import ./layout { Field }
import ./partnership_layout { PartnershipLayout }
import ./rereading { proposal_writing }
import ./terms_views { TermsFigures }
import ./typical_terms { typical_terms }
import ./unsent_proposal { JobField, JobTexts }

table Say          | text: Literal? {
  title(row: Int)  | `Job {row}`
  year(row: Int)   | `Year of job {row}`
  points(row: Int) | `Points for job {row}`
  remove(row: Int) | `Remove job {row}`
}

Say is translated

view ProposalScreen(id: Text) at "/partnerships/{id}/agreement/propose" in PartnershipLayout {
  live current = await Server.agreement.current(id)
  live are_agreed = @current.in_force is not none
  var this_year: Int = calendar.day_of(Clock.now()).year
  live writing = proposal_writing(id, @current.revision, @this_year)
  live unsent = @writing.unsent
  var is_restored = @unsent.has_changes()

  // The form takes on someone else's proposal as it arrives, and sending it signs all of that.
  live texts = @unsent.over(@current.draft else typical_terms(@unsent.begun_in), @are_agreed)

  fn add_job() {
    (job_id, year) = (Random.below(1 << 50), @this_year)
    @writing.change(it => it.add_job(job_id, year))
  }

  fn finish() {
    @writing.discard()
    router.push("/partnerships/{id}/agreement")
  }

  fn send(take terms: Terms) {
    if @writing.is_unread { return }
    _ = await Server.agreement.propose(id, Edit.of(@current.draft, some(terms)))
    finish()
  }

  <title>{translate("Propose terms")}</title>
  <hgroup>
    <h1>{translate("Propose terms")}</h1>
    <p>{translate("Nothing changes until the other side confirms them.")}</p>
  </hgroup>

  // allow(unchecked-edit): `send` makes the Edit, since a Draft can lose what was typed.
  <form class="card medium" key={id} data-never-store="" on.submit={await send(form)}>
    // These start over once they're agreed, since a field that was retyped just as it was would
    // otherwise stop following its `value`.
    <div class="pair" key={@are_agreed}>
      <Field
        label={translate("Points for the land")}
        type="number"
        name="land_points"
        value={@texts.land_points}
        on.input={@writing.change(it => it.land_points = value)}
        readonly={@are_agreed}
        required
      />
      <Field
        label={translate("Grower's minimum share (%)")}
        type="number"
        name="minimum_share"
        value={@texts.minimum_share}
        on.input={@writing.change(it => it.minimum_share = value)}
        readonly={@are_agreed}
        required
      />
    </div>
    <small class="muted">{translate("Once these two are agreed, they can't be changed.")}</small>
    <hgroup>
      <h2>{translate("Jobs")}</h2>
      <p>
        {translate(
          "Each job is awarded once, to one side. List work that's repeated or shared as separate jobs."
        )}
      </p>
    </hgroup>
    <div class="job-fields">
      <small aria-hidden="true">{translate("Job")}</small>
      <small aria-hidden="true">{translate("Year")}</small>
      <small aria-hidden="true">{translate("Points")}</small>
      for index, job in @texts.jobs {
        <JobFields
          job={job}
          index={index}
          on.type={@writing.change(it => it.type_in(job, value.0, value.1))}
          on.remove={@writing.change(it => it.removed_ids.push(job.id))}
        />
      }
    </div>
    <div>
      <button type="button" on.click={add_job()}>
        <Icon name={icons.plus}/>{translate("Add a job")}
      </button>
    </div>
    if @texts.figures() is some((land, minimum_share, job_points)) {
      <TermsFigures land={land} minimum_share={minimum_share} job_points={job_points}/>
    }
    if @is_restored and @unsent.has_changes() {
      <p class="muted" role="status">
        {translate("You typed this earlier, and it hasn't been saved.")}
      </p>
    }
    if @writing.is_unread {
      <p class="alert warning" role="alert">
        {translate(
          "These terms changed while you had them open. Read them again before you send them."
        )}
      </p>
      <div>
        <button type="button" on.click={@writing.mark_read()}>
          {translate("I've read them again")}
        </button>
      </div>
    }
    <footer>
      <button type="button" on.click={finish()}>{translate("Cancel")}</button>
      <button class="primary" disabled={@writing.is_unread}>
        {translate("Send the proposal")}
      </button>
    </footer>
  </form>

  // An earlier build kept its drafts in Stet's own way, and this shows any that's left.
  <drafts.UnsavedDrafts/>
}

view JobFields(job: JobTexts, index: Int, on.type: (JobField, Text), on.remove) {
  row = index + 1

  <div>
    <input type="hidden" name="jobs[{index}].id" value={job.id}/>
    <div>
      <input
        aria-label={say(:title(row))}
        name="jobs[{index}].title"
        value={job.title}
        form-value={job.title}  // The field's own text has lost any line break.
        on.input={on.type((:title, value))}
        required
      />
    </div>
    <div>
      <input
        aria-label={say(:year(row))}
        inputmode="numeric"
        name="jobs[{index}].year"
        value={job.year}
        on.input={on.type((:year, value))}
        required
      />
    </div>
    <div>
      <input
        aria-label={say(:points(row))}
        inputmode="numeric"
        name="jobs[{index}].points"
        value={job.points}
        on.input={on.type((:points, value))}
        required
      />
    </div>
    <button type="button" class="ghost icon" aria-label={say(:remove(row))} on.click={on.remove()}>
      <Icon name={icons.x}/>
    </button>
  </div>
}
