// Starting a partnership, and listing one's own.
import calls
import server/backend { Tx, User }
import server/private_rows { Private }
import ../share/side { Side }
import ./access { Partner }
import ./partnership { Partnership, Profile, Seat }
import ./state { State }

// `side` is the user's own.
pub data Summary { key id: Text, profile: Profile, side: Side }

export query mine(user: User, db: State) -> List<Summary> {
  access.partnership_ids(db, user.id).map(id => summarize(db, access.partner(db, user.id, id)))
}

export query one(user: User, db: State, id: Text) -> Summary {
  summarize(db, access.partner(db, user.id, id))
}

fn summarize(db: State, partner: Partner) -> Summary {
  Summary {
    id: partner.partnership_id,
    profile: partner.partnership(db).profile,
    side: partner.side,
  }
}

// Returns the new partnership's id.
export mutation start(edit db: State, edit tx: Tx, side: Side, profile: Profile) -> Text {
  id = tx.new_id()
  db.partnerships.insert(id, Private(id, Partnership { profile, started_at: tx.now }))
  db.seats.insert((id, tx.user_id), Seat { side, joined_at: tx.now })
  id
}
