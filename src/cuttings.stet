// Recording a measured cutting, and dividing it.
import calls
import time { Date }
import server/backend { Now, Tx, User }
import ../share/calendar
import ../share/standing { CubicMeters, Division, Standing }
import ./access
import ./entry { Cutting, Entry }
import ./logbook { Logbook }
import ./shown { ShownEntry, ShownNames }
import ./signing { signature }
import ./spelling
import ./state { State, is_lawful_by, signing_is_lawful, was_stalled }

// `cutting` is as it was recorded, and `volume` is what it counts as now, or 0 if it's struck out.
// `standing` is as of the cutting's date. While that `is_today`, more work can still count.
// `jobs_left_out` were said to be done by then, but hadn't been confirmed.
pub data DividedCutting {
  entry: ShownEntry,
  cutting: Cutting,
  volume: CubicMeters,
  is_corrected: Bool,
  is_settled: Bool,
  standing: Standing,
  division: Division,
  is_today: Bool,
  jobs_left_out: Int,
}

// The latest cutting is first. The totals are those of the confirmed ones.
pub data Harvest {
  cuttings: List<DividedCutting>,
  waiting_corrections: List<ShownEntry>,
  grower_total: CubicMeters,
  mill_total: CubicMeters,
}

export query harvest(user: User, db: State, now: Now, id: Text) -> Harvest {
  claim if succeeds {
    every listed in result.cuttings { is_as_saved(db, id, listed) }
  }

  claim if succeeds { adds_up(result) }

  partner = access.partner(db, user.id, id)
  book = partner.logbook(db)
  entries = shown.entries_where(
    db,
    partner,
    book,
    it => it.subject is :cutting(_) and it.status is not :withdrawn,
  )
  cuttings = entries.filter_map(it => divided(book, it, now))
  prove every listed in cuttings { is_as_saved(db, id, listed) }
  corrections = shown.entries_where(
    db,
    partner,
    book,
    it => it.subject is :correction(_) and it.status is :waiting,
  )
  with_totals(cuttings.sorted_by(it => it.cutting.cut_on).reversed(), corrections)
}

// Each side's total is its parts of the confirmed cuttings.
spec fn adds_up(listed: Harvest) -> Bool {
  counted = listed.cuttings.filter(it => it.entry.status is :confirmed)
  listed.grower_total.units == counted.sum(it => it.division.grower.units)
    and listed.mill_total.units == counted.sum(it => it.division.mill.units)
}

fn with_totals(
  take cuttings: List<DividedCutting>,
  take waiting_corrections: List<ShownEntry>,
) -> Harvest {
  claim identical(result.cuttings, old cuttings)
  claim adds_up(result)

  confirmed = cuttings.filter(it => it.entry.status is :confirmed)
  Harvest {
    cuttings,
    waiting_corrections,
    grower_total: confirmed.sum(it => it.division.grower),
    mill_total: confirmed.sum(it => it.division.mill),
  }
}

// One cutting, with the work behind its division, and each correction that was recorded for it.
pub data Statement {
  divided: DividedCutting,
  stated: ShownNames,
  counted: List<ShownEntry>,
  left_out: List<ShownEntry>,
  corrections: List<ShownEntry>,
}

export query statement(user: User, db: State, now: Now, id: Text, number: Int) -> Statement {
  claim if succeeds {
    result.divided.entry.number == number and is_as_saved(db, id, result.divided)
  }

  claim if succeeds { shown.has_due_names(db, id, number, result.stated) }

  // By `stalled_work_stays_so`, no later change can then take it off the list.
  claim if succeeds {
    every at: Int {
      if db.entry_at(id, at) is some(saved) and was_stalled(saved, result.divided.cutting.cut_on) {
        result.left_out.any(it => it.number == at) and result.divided.jobs_left_out > 0
      }
    }
  }

  partner = access.partner(db, user.id, id)
  book = partner.logbook(db)
  recorded = partner.entry(db, number)
  found = divided(book, shown.show(db, partner, number, recorded), now)
    else fail calls.not_found("There's no such cutting.")
  day = found.cutting.cut_on
  Statement {
    divided: found,
    stated: shown.show_names(db, partner, recorded),
    counted: shown.entries_where(db, partner, book, it => it.counts_on(day)),
    left_out: shown.entries_where(db, partner, book, it => is_left_out(it, day)),
    corrections: shown.entries_where(db, partner, book, it => it.corrects(number)),
  }
}

// Whether it's a saved cutting, at its corrected volume, divided by how the saved logbook stood on
// its date.
spec fn is_as_saved(db: State, id: Str, listed: DividedCutting) -> Bool {
  saved = db.entry_at(id, listed.entry.number) else return false
  saved.subject == :cutting(listed.cutting)
    and saved.status == listed.entry.status
    and listed.division == listed.standing.divide(listed.volume)
    and any book: Logbook {
      db.has_logbook(id, book)
        and book.standing_on(listed.cutting.cut_on) == listed.standing
        and listed.volume == book.volume_of(listed.entry.number, listed.cutting)
    }
}

fn divided(book: Logbook, listed: ShownEntry, now: Moment) -> DividedCutting? {
  claim if result is some(found) {
    found.entry == listed
      and listed.subject == :cutting(found.cutting)
      and book.standing_on(found.cutting.cut_on) == found.standing
      and found.volume == book.volume_of(listed.number, found.cutting)
      and found.division == found.standing.divide(found.volume)
      and found.jobs_left_out == count_left_out(book, found.cutting.cut_on)
  }

  // Whatever work has been done, the grower gets at least the minimum that the two sides agreed.
  claim if result is some(found) and book.agreed_terms() is some(agreed) {
    found.division.grower.units * 100 >= found.volume.units * agreed.minimum_share
  }

  :cutting(cutting) = listed.subject else return none
  held = book.standing_on(cutting.cut_on) else panic("terms are agreed before any cutting")
  volume = book.volume_of(listed.number, cutting)
  division = held.divide(volume)
  DividedCutting {
    entry: listed,
    cutting,
    volume,
    is_corrected: book.correction_of(listed.number) is not none,
    is_settled: division.grower > 0 and book.settled_for(listed.number) == division.grower,
    standing: held,
    division,
    is_today: cutting.cut_on >= calendar.day_of(now),
    jobs_left_out: count_left_out(book, cutting.cut_on),
  }
}

// A job that both sides claim is still one job.
fn count_left_out(book: Logbook, day: Date) -> Int {
  claim if book.entries.any(it => is_left_out(it, day)) { result > 0 }

  var job_ids = Set<Int>()
  for saved in book.entries {
    if saved.subject is :work(work) and is_left_out(saved, day) { _ = job_ids.add(work.job.id) }
  }

  job_ids.size
}

// Work that was waiting when the day ended is left out for good, or a late dispute could hide that.
fn is_left_out(saved: Entry, day: Date) -> Bool {
  :work(work) = saved.subject else return false
  saved.waited_past(day) or (work.done_on <= day and saved.stands() and not saved.counts_on(day))
}

// For showing how a cutting would be divided, before it's recorded.
export query standing_on(user: User, db: State, id: Text, day: Date) -> Standing {
  access.partner(db, user.id, id).logbook(db).standing_on(day)
    else fail calls.invalid("First, both sides have to agree on the terms.")
}

export mutation record(edit db: State, edit tx: Tx, id: Text, cutting: Cutting) {
  claim if succeeds { is_lawful_by(old db, db, tx.user_id, tx.now) }

  partner = access.partner(db, tx.user_id, id)
  book = partner.logbook(db)
  agreed_on =
    book.agreed_on() else fail calls.invalid("First, both sides have to agree on the terms.")
  if cutting.cut_on < agreed_on {
    fail calls.invalid("That's before the terms were agreed.", field: "cut_on")
  }

  if cutting.cut_on > calendar.day_of(tx.now) {
    fail calls.invalid("That day hasn't come yet.", field: "cut_on")
  }

  if is_already_recorded(book, cutting) {
    fail calls.invalid(
      "A cutting with that date and volume is already recorded. If this is another, add a note that tells them apart."
    )
  }

  signing.record(edit db, edit tx, partner, :cutting(cutting))
  proof signing_is_lawful(old db, db, id, (old db).next_number(id), signature(partner, tx.now))
}

// Both sides are there when timber is measured, so both may well record it.
fn is_already_recorded(book: Logbook, cutting: Cutting) -> Bool {
  note = spelling.key(cutting.note)
  for index, saved in book.entries {
    :cutting(earlier) = saved.subject else continue
    if saved.stands()
        and earlier.cut_on == cutting.cut_on
        and book.volume_of(index + 1, earlier) == cutting.volume
        and (note.is_empty() or note == spelling.key(earlier.note)) {
      return true
    }
  }

  false
}
