// The details, jobs and terms that the tests start from.
import time { Date }
import ../partnership { Profile }
import ../terms { Job, JobTitle, Terms, Year }

pub fn day(text: Str) -> Date { Date.parse(text) else panic("that's a date") }

pub fn boa_vista() -> Profile {
  Profile {
    name: "Sítio Boa Vista",
    place: "Itamarandiba, MG",
    hectares: 42.5,
    grower: "Ana Ribeiro",
    mill: "Celulose Rio Claro",
  }
}

pub const planting = Job { id: 1, title: "Planting", year: 2027, points: 40 }
pub const weeding = Job { id: 2, title: "Weeding", year: 2027, points: 15 }
pub const firebreaks = Job { id: 3, title: "Firebreaks", year: 2028, points: 5 }
pub const felling = Job { id: 4, title: "Felling", year: 2033, points: 35 }

// These run from 2027 to 2033.
pub fn four_job_terms() -> Terms {
  Terms { land_points: 20, minimum_share: 30, jobs: [planting, weeding, firebreaks, felling] }
}

// These have no firebreaks, and all their jobs are for 2027.
pub fn three_job_terms() -> Terms {
  Terms { ..four_job_terms(), jobs: [planting, weeding, Job { ..felling, year: 2027 }] }
}

pub fn with_job(terms: Terms, title: JobTitle, year: Year = 2027) -> Terms {
  Terms { ..terms, jobs: terms.jobs + [Job { id: 100 + terms.jobs.size, title, year, points: 40 }] }
}
