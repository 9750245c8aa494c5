// Paying for the grower's timber or handing it over, and what's still owed.
import calls { Seen }
import time { Date }
import server/backend { Tx, User }
import ../share/calendar
import ../share/money { Price }
import ../share/standing { CubicMeters }
import ./access
import ./entry { Note, Settlement, SettlementLine }
import ./logbook { Balance, Logbook }
import ./shown { ShownEntry, ShownNames }
import ./signing { signature }
import ./state { State, is_lawful_by, signing_is_lawful }

// One that `is_outdated` is waiting, but can no longer be confirmed.
pub data ListedSettlement { entry: ShownEntry, is_outdated: Bool }

// The latest is first.
pub data Settlements { balance: Balance, listed: List<ListedSettlement> }

export query list(user: User, db: State, id: Text) -> Settlements {
  claim if succeeds {
    any book: Logbook {
      db.has_logbook(id, book)
        and result.balance.outstanding.units == book.owed_up_to(book.entries.size)
    }
  }

  partner = access.partner(db, user.id, id)
  book = partner.logbook(db)
  entries = shown.entries_where(
    db,
    partner,
    book,
    it => it.subject is :settlement(_) and it.status is not :withdrawn,
  )
  Settlements { balance: book.balance(), listed: entries.reversed().map(it => listed(book, it)) }
}

fn listed(book: Logbook, entry: ShownEntry) -> ListedSettlement {
  is_outdated = entry.status is :waiting
    and book.entry(entry.number).subject is :settlement(settlement)
    and not book.is_current(settlement)
  ListedSettlement { entry, is_outdated }
}

// A line, with its cutting's number, date and note.
pub data ShownLine { key cutting: Int, cut_on: Date, note: Text, volume: CubicMeters }

pub data SettlementStatement {
  listed: ListedSettlement,
  stated: ShownNames,
  lines: List<ShownLine>,
}

export query statement(user: User, db: State, id: Text, number: Int) -> SettlementStatement {
  claim if succeeds { is_as_saved(db, id, number, result) }
  claim if succeeds { shown.has_due_names(db, id, number, result.stated) }

  partner = access.partner(db, user.id, id)
  saved = partner.entry(db, number)
  :settlement(settlement) = saved.subject else fail calls.not_found("There's no such settlement.")
  book = partner.logbook(db)
  SettlementStatement {
    listed: listed(book, shown.show(db, partner, number, saved)),
    stated: shown.show_names(db, partner, saved),
    lines: settlement.lines.map(line => show_line(book, line)),
  }
}

// Whether it has the lines, the total and the amount that were saved.
spec fn is_as_saved(db: State, id: Str, number: Int, found: SettlementStatement) -> Bool {
  some(:settlement(saved)) = db.entry_at(id, number)?.subject else return false
  found.listed.entry.subject == :settlement(Settlement { ..saved, lines: [] })
    and found.lines.size == saved.lines.size
    and every at, line in saved.lines {
      found.lines[at].cutting == line.cutting and found.lines[at].volume == line.volume
    }
}

// For showing a settlement's lines before it's recorded.
export query lines_due(user: User, db: State, id: Text, last_day: Date) -> List<ShownLine> {
  book = access.partner(db, user.id, id).logbook(db)
  book.lines_due(last_day).map(line => show_line(book, line))
}

fn show_line(book: Logbook, line: SettlementLine) -> ShownLine {
  cutting = book.confirmed_cutting(line.cutting) else panic("a line is for a confirmed cutting")
  ShownLine {
    cutting: line.cutting,
    cut_on: cutting.cut_on,
    note: cutting.note,
    volume: line.volume,
  }
}

// The amount follows from the lines and the price, so `seen` vouches for that too.
export mutation record(
  edit db: State,
  edit tx: Tx,
  id: Text,
  seen: Seen<List<SettlementLine>>,
  last_day: Date,
  price: Price?,
  note: Note,
) {
  claim if succeeds { is_lawful_by(old db, db, tx.user_id, tx.now) }

  partner = access.partner(db, tx.user_id, id)
  book = partner.logbook(db)
  settlement = book.new_settlement(last_day, price, note)
  if book.settlement_refusal(settlement, calendar.day_of(tx.now)) is some(refusal) { fail refusal }
  seen.check_unchanged(settlement.lines)

  signing.record(edit db, edit tx, partner, :settlement(settlement))
  proof signing_is_lawful(old db, db, id, (old db).next_number(id), signature(partner, tx.now))
}
