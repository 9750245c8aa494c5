// Starting a partnership, and listing one's own.
import calls { Edit }
import server/backend { Now, Tx, User }
import server/private_rows { Private }
import ../share/calendar
import ../share/side { Side }
import ../share/standing { Standing }
import ./access { Partner }
import ./logbook { Logbook }
import ./partnership { Partnership, Profile }
import ./state { State, keeps_names, names_bytes }

// `side` is the user's own. `standing` is today's, or none until terms have been agreed.
pub data Summary {
  key id: Text,
  profile: Profile,
  side: Side,
  standing: Standing?,
  has_both_sides: Bool,
  to_answer: ToAnswer,
}

// How many entries of each kind are waiting for the user's side to answer them.
pub data ToAnswer { proposals: Int, jobs: Int, cuttings: Int, corrections: Int, settlements: Int }

export query mine(user: User, db: State, now: Now) -> List<Summary> {
  claim if succeeds {
    every listed in result { db.seats.row((listed.id, user.id))?.is_active == true }
  }

  access.partnership_ids(db, user.id).map(id => summarize(db, access.partner(db, user.id, id), now))
}

export query one(user: User, db: State, now: Now, id: Text) -> Summary {
  summarize(db, access.partner(db, user.id, id), now)
}

fn summarize(db: State, partner: Partner, now: Moment) -> Summary {
  claim result.id == partner.partnership_id

  book = partner.logbook(db)
  Summary {
    id: partner.partnership_id,
    profile: partner.partnership(db).profile,
    side: partner.side,
    standing: book.standing_on(calendar.day_of(now)),
    has_both_sides: db.people_on(partner.partnership_id, partner.side.other()) > 0,
    to_answer: count_to_answer(partner, book),
  }
}

fn count_to_answer(partner: Partner, book: Logbook) -> ToAnswer {
  waiting = book.entries.filter(it => partner.entry_refusal(it, :answer) is none)
  ToAnswer {
    proposals: waiting.count(it => it.subject is :terms(_)),
    jobs: waiting.count(it => it.subject is :work(_)),
    cuttings: waiting.count(it => it.subject is :cutting(_)),
    corrections: waiting.count(it => it.subject is :correction(_)),
    settlements: waiting.count(it => it.subject is :settlement(_)),
  }
}

// Returns the new partnership's id.
export mutation start(edit db: State, edit tx: Tx, side: Side, profile: Profile) -> Text {
  id = tx.new_id()
  db.count_added(tx, names_bytes(profile.names()))
  db.partnerships.insert(id, Private(id, Partnership { profile, started_at: tx.now }))
  db.seats.insert((id, tx.user_id), db.new_seat(id, side, tx.now))
  id
}

export mutation describe(edit db: State, edit tx: Tx, id: Text, change: Edit<Profile>) -> Profile {
  claim if succeeds { keeps_names(old db, db) }

  partner = access.partner(db, tx.user_id, id)
  saved = partner.partnership(db)
  profile = change.over(saved.profile)
  partner.check_may_describe(db, saved.profile, profile)
  var edition = saved.edition
  if profile.names() != saved.profile.names() {
    db.count_added(tx, names_bytes(profile.names()))
    db.earlier_names.insert((id, edition), Private(id, saved.profile.names()))
    edition += 1
  }

  db.partnerships.put(id, Private(id, Partnership { ..saved, profile, edition }))

  // The edition that was the latest reads the same, whether or not it still is.
  prove db.partnership_at(id) == Partnership { ..saved, profile, edition }
  prove db.names_at(id, saved.edition) == saved.profile.names()

  profile
}
