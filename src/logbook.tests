// Plays generated histories on the real server, and compares each division with a plain model's.
import server/scenarios { move_clock }
import ../share/standing { CubicMeters }
import ./agreement { sample_terms, signed_farm }
import ./answers
import ./cuttings { growers_parts, measuring }
import ./jobs { claiming, day }
import ./main { play }
import ./team { Farm, person_on }

with scenarios

type JobIndex = Int where 0 <= it <= 3
type Step = claim_job(Side, JobIndex) | answer(Side, JobIndex, Bool) | cut | next_day

// The model keeps running totals, and notes them down each evening.
data Model {
  waiting: Map<(Side, Int), Int> = Map(),
  awarded: Set<Int> = Set(),
  entry_count: Int = 1,
  points_by_day: List<(Int, Int)> = [(20, 0)],
  cutting_days: List<Int> = [],
}

fn Model.follow(edit self, farm: Farm, step: Step) {
  today = @points_by_day.size - 1
  match step {
    :claim_job(side, job) => {
      is_allowed = not @awarded.has(job) and not @waiting.has((side, job))
      reply = person_on(farm, side).post_call(claiming(farm.id, sample_terms().jobs[job]))
      expect reply.status() == if is_allowed { 200 } else { 400 }
      if not is_allowed { return }
      @entry_count += 1
      @waiting[(side, job)] = @entry_count
    }
    :answer(side, job, is_yes) => @answer_claim(farm, side, job, is_yes)
    :cut => {
      cut_on = day("2027-03-01").plus_days(today / 2) else panic("that's a date")
      farm.bruno.send(measuring(farm.id, "{cut_on}", 100, "Load {@entry_count}"))
      @entry_count += 1
      @cutting_days.push(today / 2)
    }
    :next_day => {
      move_clock(24h)
      @points_by_day.push(@points_by_day[today])
    }
  }
}

fn Model.answer_claim(edit self, farm: Farm, side: Side, job: Int, is_yes: Bool) {
  @follow(farm, :claim_job(side, job))
  number = @waiting.swap_remove((side, job)) else return
  witness = person_on(farm, side.other())
  if not is_yes {
    return witness.send(Server.answers.dispute(farm.id, number, "No"))
  }

  witness.send(Server.answers.confirm(farm.id, number))
  _ = @waiting.swap_remove((side.other(), job))
  _ = @awarded.add(job)
  edit totals = @points_by_day[@points_by_day.size - 1]
  points = sample_terms().jobs[job].points
  if side is :grower { totals.0 += points } else { totals.1 += points }
}

// A session lasts for 30 days.
type Steps = List<Step> where it.size <= 28

test "any history gives the divisions that running totals do" (steps: Steps) {
  set_time_limit(120s)
  play(() => {
    farm = signed_farm()
    var model = Model {}
    for step in steps { model.follow(farm, step) }
    expect growers_parts(farm) == model.cutting_days.map(index => {
      (grower, mill) = model.points_by_day[index]
      hundredths = (10_000.0 * F64(grower) / F64(grower + mill)).round()
      CubicMeters.units(hundredths.to_int_clamped(3_000, 10_000))
    })
  })
}
