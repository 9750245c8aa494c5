// The only two ways in which a logbook changes: an entry is written, or its wait is ended.
import calls
import server/backend { Tx }
import server/private_rows { Private }
import ../share/calendar
import ./access { Partner }
import ./entry { Entry, Note, Signature, Status, Subject }
import ./notices
import ./state { State }

// Each screen reads the whole logbook. The limit is for each side, so neither can use up the
// other's.
const max_entries_per_side = 2_000

pub fn record(edit db: State, edit tx: Tx, partner: Partner, subject: Subject) {
  spec own_id = partner.partnership_id
  spec next = (old db).next_number(own_id)
  claim if succeeds {
    (old db).entries.row((own_id, next)) is none
      and state.puts_entry(old db, db, own_id, next, Entry {
        subject,
        recorded: signature(partner, tx.now),
      })
  }

  claim if succeeds { next <= Int.max_value() }
  claim tx.now == (old tx).now and tx.user_id == (old tx).user_id

  if partner.count_entries(db, it => it.recorded.side == partner.side) >= max_entries_per_side {
    fail calls.invalid("Your side has filled its part of this logbook.")
  }

  id = partner.partnership_id
  number = db.entries.count_under(id) + 1
  recorded = signature(partner, tx.now)

  // A day of truckloads needs only one mail.
  waiting_today = partner.count_entries(db, it => {
    it.status is :waiting and it.recorded.side == partner.side and it.recorded.day == recorded.day
  })

  written = Entry { subject, recorded }
  db.count_added(tx, state.entry_bytes(written))
  db.entries.insert((id, number), Private(id, written))
  if waiting_today == 0 {
    notices.tell_other_side(edit db, edit tx, partner, :recorded)
  }
}

pub fn close(
  edit db: State,
  tx: Tx,
  partner: Partner,
  number: Int,
  status: Status,
  reason: Note = "",
) {
  require status is not :waiting
  claim if succeeds {
    (old db).entry_at(partner.partnership_id, number) is some(saved)
      and state.puts_entry(old db, db, partner.partnership_id, number, Entry {
        ..saved,
        status,
        closed: signature(partner, tx.now),
        reason,
      })
  }

  id = partner.partnership_id
  closed = Entry { ..partner.entry(db, number), status, closed: signature(partner, tx.now), reason }
  db.count_added(tx, reason.size)
  db.entries.put((id, number), Private(id, closed))
}

// Closes the entry that's waiting, if there's one that `is_replaced` picks.
pub fn supersede(edit db: State, tx: Tx, partner: Partner, is_replaced: pure fn(Entry) -> Bool) {
  spec id = partner.partnership_id
  claim if succeeds {
    every key: (Text, Int) {
      if key.0 == id
          and (old db).entry_at(id, key.1) is some(saved)
          and saved.status is :waiting
          and is_replaced(saved) {
        db.entry_at(id, key.1)
          == Entry { ..saved, status: :superseded, closed: signature(partner, tx.now), reason: "" }
      } else {
        state.is_untouched(old db, db, key.0, key.1)
      }
    }
  }

  claim db.next_number(id) == (old db).next_number(id)
  claim identical(db.seats, (old db).seats) and identical(db.awards, (old db).awards)

  waiting = partner.logbook(db).numbers_where(it => it.status is :waiting and is_replaced(it))
  if waiting.size > 1 {
    panic("one proposal waits at a time, and one claim of a side's to a job")
  }

  if waiting.first() is some(number) { close(edit db, tx, partner, number, :superseded) }
}

pub fn signature(partner: Partner, at: Moment) -> Signature {
  Signature {
    user_id: partner.user_id,
    side: partner.side,
    at,
    day: calendar.day_of(at),
    edition: partner.edition,
  }
}
