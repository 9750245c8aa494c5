// What the two sides agree on: the points for the land and for each job, and the grower's minimum.
import unicode
import ../share/calendar { earliest_year }
import ../share/standing { Percent, Points }

pub type JobTitle = Text
  where not it.is_blank() and it.char_count() <= 80, "Name the job, in up to 80 characters."

pub type Year = Int where earliest_year <= it <= 2200, "Enter a year, such as 2027."

// A job is done once. Work that comes round again, as weeding does, is a job for each time.
// The id stays with it when the terms are amended. The year is only a plan.
pub data Job { key id: Int, title: JobTitle, year: Year, points: Points }

pub data Terms { land_points: Points, minimum_share: Percent, jobs: List<Job> }
  where 1 <= jobs.size <= 200, "List from 1 to 200 jobs."

// A job that was listed twice could be awarded twice.
pub fn Terms.repeats_a_job(self) -> Bool {
  claim result == @lists_a_job_twice()

  ids = Set.of(@jobs.map(job => job.id))
  names = Set.of(@jobs.map(job => (job.year, unicode.name_key(job.title))))
  ids.size < @jobs.size or names.size < @jobs.size
}

pub spec fn Terms.lists_a_job_twice(self) -> Bool {
  opaque
  any later in 0..@jobs.size {
    any earlier in 0..later { is_same_job(@jobs[earlier], @jobs[later]) }
  }
}

spec fn is_same_job(a: Job, b: Job) -> Bool {
  a.id == b.id or (a.year == b.year and unicode.name_key(a.title) == unicode.name_key(b.title))
}

pub fn Terms.has_same_basis(self, other: Terms) -> Bool {
  // The jobs are all that can differ.
  claim result == (Terms { ..self, jobs: other.jobs } == other)

  @land_points == other.land_points and @minimum_share == other.minimum_share
}
