// An entry as a screen shows it, with people's names. `team.addresses` has their addresses.
import time { Date }
import ../share/side { Side }
import ./access { Partner }
import ./account
import ./entry { Entry, Settlement, Signature, Status, Subject }
import ./logbook { Logbook }
import ./partnership { StatementNames }
import ./state { State }

pub data Signer { user_id: Text, name: Text, side: Side, day: Date }

pub data ShownEntry {
  key number: Int,
  subject: Subject,
  status: Status,
  recorded: Signer,
  closed: Signer?,
  reason: Text,
  may_answer: Bool,
  may_withdraw: Bool,
}

pub fn entries_where(
  db: State,
  partner: Partner,
  book: Logbook,
  is_wanted: fn(Entry) -> Bool,
) -> List<ShownEntry> {
  claim every listed in result {
    book.entries.get(listed.number - 1) is some(saved)
      and listed.subject == without_lines(saved.subject)
      and listed.status == saved.status
  }

  claim every at, saved in book.entries {
    if is_wanted(saved) { result.any(it => it.number == at + 1) }
  }

  book.numbers_where(is_wanted).map(number => show(db, partner, number, book.entry(number)))
}

pub fn show(db: State, partner: Partner, number: Int, saved: Entry) -> ShownEntry {
  ShownEntry {
    number,
    subject: without_lines(saved.subject),
    status: saved.status,
    recorded: signer(db, saved.recorded),
    closed: saved.closed.map(signature => signer(db, signature)),
    reason: saved.reason,
    may_answer: partner.entry_refusal(saved, :answer) is none,
    may_withdraw: partner.entry_refusal(saved, :withdraw) is none,
  }
}

// `have_changed` says whether today's are different.
pub data ShownNames { names: StatementNames, have_changed: Bool }

// For an entry's statement. Once it's confirmed, they stay as they were then.
pub fn show_names(db: State, partner: Partner, saved: Entry) -> ShownNames {
  today = partner.names_in(db, partner.edition)
  names = if saved.status is :confirmed and saved.closed is some(answer) {
    partner.names_in(db, answer.edition)
  } else {
    today
  }

  ShownNames { names, have_changed: names != today }
}

pub spec fn has_due_names(db: State, id: Str, number: Int, stated: ShownNames) -> Bool {
  saved = db.entry_at(id, number) else return false
  today = db.partnership_at(id) else return false
  db.names_due(id, saved) == stated.names
    and stated.have_changed == (stated.names != today.profile.names())
}

// A logbook can hold millions of lines, so only a settlement's own statement is sent them.
fn without_lines(subject: Subject) -> Subject {
  claim subject is :settlement(_) or result == subject

  :settlement(settlement) = subject else return subject
  :settlement(Settlement { ..settlement, lines: [] })
}

fn signer(db: State, signature: Signature) -> Signer {
  Signature { user_id, side, day, .. } = signature
  Signer { user_id, name: account.name_of(db, user_id), side, day }
}
