// What someone has changed in the form for a proposal. It's kept apart from the terms, and laid
// over them only to be shown, so nothing that happens to the terms can undo it.
import json { Json }
import ../../share/standing { Percent, Points }
import ../../src/terms { Terms }

// These have the fields' text, which may not be valid yet.
pub data JobTexts { key id: Int, title: Text, year: Text, points: Text }
pub data TermsTexts { land_points: Text, minimum_share: Text, jobs: List<JobTexts> }

pub type JobField = title | year | points

// A field is none until it's typed in. `shown` gives the rest if the terms don't have this job.
pub data TypedJob { shown: JobTexts, title: Text? = none, year: Text? = none, points: Text? = none }

// `revision_read` is that of the terms that its writer last read, which rereading.stet sees to.
// `begun_in` is a year.
pub data Unsent {
  revision_read: Int,
  begun_in: Int,
  land_points: Text? = none,
  minimum_share: Text? = none,
  jobs: List<TypedJob> = [],
  removed_ids: List<Int> = [],
}

JobTexts is Json
TypedJob is Json
pub Unsent is Json

pub fn Unsent.has_changes(self) -> Bool {
  self != Unsent { revision_read: @revision_read, begun_in: @begun_in }
}

pub fn Unsent.add_job(edit self, id: Int, year: Int) {
  @jobs.push(TypedJob { shown: JobTexts { id, title: "", year: "{year}", points: "" } })
}

pub fn Unsent.type_in(edit self, shown: JobTexts, field: JobField, text: Str) {
  at = @jobs.find_where(it => it.shown.id == shown.id) else @jobs.size
  if at == @jobs.size { @jobs.push(TypedJob { shown }) }
  edit typed = @jobs[at]
  typed.shown = shown
  match field {
    :title => typed.title = text
    :year => typed.year = text
    :points => typed.points = text
  }
}

// Once terms `are_agreed`, the land's points and the minimum can't change, whatever was typed.
pub fn Unsent.over(self, terms: Terms, are_agreed: Bool) -> TermsTexts {
  theirs = terms.jobs.map(job => JobTexts {
    id: job.id,
    title: job.title,
    year: "{job.year}",
    points: "{job.points}",
  })

  others = @jobs.map(it => it.shown).filter(own => theirs.all(job => job.id != own.id))
  jobs = (theirs + others).filter(job => not @removed_ids.has(job.id)).map(job => @over_job(job))
  (land_points, minimum_share) = ("{terms.land_points}", "{terms.minimum_share}")
  if are_agreed { return TermsTexts { land_points, minimum_share, jobs } }
  TermsTexts {
    land_points: @land_points else land_points,
    minimum_share: @minimum_share else minimum_share,
    jobs,
  }
}

fn Unsent.over_job(self, job: JobTexts) -> JobTexts {
  typed = @jobs.first_where(it => it.shown.id == job.id) else return job
  JobTexts {
    id: job.id,
    title: typed.title else job.title,
    year: typed.year else job.year,
    points: typed.points else job.points,
  }
}

// The land's points, the minimum and all the jobs' points, or none if any of those isn't valid.
pub fn TermsTexts.figures(self) -> (Points, Percent, Int)? {
  var job_points = 0
  for job in @jobs { job_points += try read_points(job.points) }
  (try read_points(@land_points), try Percent.of(try @minimum_share.trim().to_int()), job_points)
}

fn read_points(text: Str) -> Points? { Points.of(try text.trim().to_int()) }
