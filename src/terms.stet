// What the two sides agree on: the points for the land and for each job, and the grower's minimum.
import ../share/calendar { earliest_year }
import ../share/standing { Percent, Points }
import ./spelling

pub type JobTitle = Text
  where not it.is_blank() and it.char_count() <= 80, "Name the job, in up to 80 characters."

pub type Year = Int where earliest_year <= it <= 2200, "Enter a year, such as 2027."

// A job is done once. Work that comes round again, as weeding does, is a job for each time.
// The id stays with it when the terms are amended. The year is only a plan.
pub data Job { key id: Int, title: JobTitle, year: Year, points: Points }

pub data Terms { land_points: Points, minimum_share: Percent, jobs: List<Job> }
  where 1 <= jobs.size <= 200, "List from 1 to 200 jobs."

// A job that was listed twice could be awarded twice. Names were once compared less strictly, so
// two that are both `in_force` may stay as they are.
pub fn Terms.repeats_a_job(self, in_force: [Job]) -> Bool {
  claim result == @lists_a_job_twice(in_force)

  keys = @jobs.map(job => (job.year, spelling.key(job.title)))
  are_kept = @jobs.map(job => job.is_named_so_in(in_force))
  for later, job in @jobs {
    for earlier in 0..later {
      if @jobs[earlier].id == job.id { return true }
      if keys[earlier] == keys[later] and not (are_kept[earlier] and are_kept[later]) {
        return true
      }
    }
  }

  false
}

pub fn Job.is_named_so_in(self, jobs: [Job]) -> Bool {
  jobs.any(it => it.id == @id and it.year == @year and it.title == @title)
}

pub spec fn Terms.lists_a_job_twice(self, in_force: [Job]) -> Bool {
  opaque
  any later in 0..@jobs.size {
    any earlier in 0..later { are_one_job(@jobs[earlier], @jobs[later], in_force) }
  }
}

spec fn are_one_job(a: Job, b: Job, in_force: [Job]) -> Bool {
  a.id == b.id
    or (a.year == b.year
      and spelling.key(a.title) == spelling.key(b.title)
      and not (is_kept(a, in_force) and is_kept(b, in_force)))
}

// Whether it's in force already, if only at other points.
spec fn is_kept(job: Job, in_force: [Job]) -> Bool {
  any agreed in in_force { Job { ..agreed, points: job.points } == job }
}

pub fn Terms.has_same_basis(self, other: Terms) -> Bool {
  // The jobs are all that can differ.
  claim result == (Terms { ..self, jobs: other.jobs } == other)

  @land_points == other.land_points and @minimum_share == other.minimum_share
}
