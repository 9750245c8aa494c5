// How ownership of the standing crop has shifted since the terms were agreed.
import time { Date }
import server/backend { Now, User }
import ../share/calendar
import ../share/side { Side }
import ../share/standing { Standing }
import ./access
import ./entry { Entry }
import ./logbook { Logbook }
import ./state { State }
import ./terms { Job }

pub data Award { day: Date, side: Side, job: Job }

// How things stood at the end of a day, and the awards that were made on it.
pub data Shift { day: Date, standing: Standing, awards: List<Award> }

// The first shift is on the day that terms were agreed, and there are none before that.
pub data History { shifts: List<Shift>, today: Date }

export query history(user: User, db: State, now: Now, id: Text) -> History {
  book = access.partner(db, user.id, id).logbook(db)
  History { shifts: shifts_in(book), today: calendar.day_of(now) }
}

fn shifts_in(book: Logbook) -> List<Shift> {
  claim every shift in result { book.standing_on(shift.day) == shift.standing }
  claim every at in 1..result.size { result[at - 1].day <= result[at].day }

  agreed_on = book.agreed_on() else return []
  awards = book.entries.filter_map(award_in)
  var days = Set.of(awards.map(award => award.day))
  _ = days.add(agreed_on)

  var shifts = List<Shift>()
  for day in days {
    held = book.standing_on(day) else panic("terms have been agreed")
    shifts.push(Shift { day, standing: held, awards: awards.filter(award => award.day == day) })
  }

  shifts.sorted_by(shift => shift.day)
}

fn award_in(saved: Entry) -> Award? {
  :work(work) = saved.subject else return none
  if saved.status is not :confirmed { return none }
  Award { day: try saved.closed?.day, side: saved.recorded.side, job: work.job }
}
