// The form for proposing terms, or an amendment to them.
import drafts
import editing { Draft }
import icons { Icon }
import messages { translate }
import router
import ../../share/calendar
import ../../src/agreement
import ../../src/terms { Job }
import ./agreement_screen { TermsFigures }
import ./layout { Field }
import ./partnership_layout { PartnershipLayout }
import ./typical_terms { typical_terms }

table Say          | text: Literal? {
  title(row: Int)  | `Job {row}`
  year(row: Int)   | `Year of job {row}`
  points(row: Int) | `Points for job {row}`
  remove(row: Int) | `Remove job {row}`
}

Say is translated

view ProposalScreen(id: Text) at "/partnerships/{id}/agreement/propose" in PartnershipLayout {
  live current = await Server.agreement.current(id)
  live is_signed = @current.in_force is not none
  var this_year: Int = calendar.day_of(Clock.now()).year
  var draft = Draft.of(@current.draft)
    .preset((edit new) => if @current.draft is none { new.set(typical_terms(@this_year)) })

  // The form takes on someone else's proposal as it arrives, and sending it signs all of that.
  live latest = (@current.draft, @is_signed)
  var last_read = @latest
  live has_unread_changes = @latest != @last_read

  // Agreeing locks two fields, which would otherwise be stuck with whatever had been typed in them.
  task restore_basis {
    run while @is_signed

    agreed = @current.draft else panic("the terms in force are there to start from")
    @draft.land_points.set(agreed.land_points)
    @draft.minimum_share.set(agreed.minimum_share)
  }

  fn add_job() {
    edit job = @draft.jobs.add()
    job.id.set(Random.below(1 << 50))
    job.year.set(@this_year)
  }

  <title>{translate("Propose terms")}</title>
  <hgroup>
    <h1>{translate("Propose terms")}</h1>
    <p>{translate("Nothing changes until the other side confirms them.")}</p>
  </hgroup>
  <form
    class="card medium"
    edits={edit @draft}
    key={id}
    on.submit={
      await Server.agreement.propose(id, form)
      @last_read = @latest
      router.push("/partnerships/{id}/agreement")
    }
  >
    <div class="pair">
      <Field
        label={translate("Points for the land")}
        type="number"
        value={edit @draft.land_points}
        readonly={@is_signed}
        required
      />
      <Field
        label={translate("Grower's minimum share (%)")}
        type="number"
        value={edit @draft.minimum_share}
        readonly={@is_signed}
        required
      />
    </div>
    <small class="muted">{translate("Once these two are agreed, they can't be changed.")}</small>
    <hgroup>
      <h2>{translate("Jobs")}</h2>
      <p>
        {translate(
          "Each job is awarded once, to one side. List work that's repeated or shared as separate jobs."
        )}
      </p>
    </hgroup>
    <div class="job-fields">
      <small aria-hidden="true">{translate("Job")}</small>
      <small aria-hidden="true">{translate("Year")}</small>
      <small aria-hidden="true">{translate("Points")}</small>
      for index, _job in @draft.jobs {
        <JobFields
          job={edit @draft.jobs[index]}
          row={index + 1}
          on.remove={_ = @draft.jobs.remove(index)}
        />
      }
    </div>
    <div>
      <button type="button" on.click={add_job()}>
        <Icon name={icons.plus}/>{translate("Add a job")}
      </button>
    </div>
    if @draft.value() is some(terms) { <TermsFigures terms={terms}/> }
    <drafts.Autosave name="proposal"/>
    if @has_unread_changes {
      <p class="alert warning" role="alert">
        {translate(
          "These terms changed while you had them open. Read them again before you send them."
        )}
      </p>
      <div>
        <button type="button" on.click={@last_read = @latest}>
          {translate("I've read them again")}
        </button>
      </div>
    }
    <footer>
      <button
        type="button"
        on.click={
          form.reset()
          router.push("/partnerships/{id}/agreement")
        }
      >
        {translate("Cancel")}
      </button>
      <button class="primary" disabled={@has_unread_changes}>
        {translate("Send the proposal")}
      </button>
    </footer>
  </form>
}

view JobFields(edit job: Draft<Job>, row: Int, on.remove) {
  <div>
    <div><input aria-label={say(:title(row))} value={edit @job.title} required/></div>
    <div>
      <input aria-label={say(:year(row))} inputmode="numeric" value={edit @job.year} required/>
    </div>
    <div>
      <input aria-label={say(:points(row))} inputmode="numeric" value={edit @job.points} required/>
    </div>
    <button type="button" class="ghost icon" aria-label={say(:remove(row))} on.click={on.remove()}>
      <Icon name={icons.x}/>
    </button>
  </div>
}
