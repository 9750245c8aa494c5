// Who may see and do what. Queries and mutations get their rows from these functions, and don't
// test the user themselves.
import calls
import server/private_rows { Reader }
import ../share/side { Side }
import ./partnership { Partnership }
import ./state { State }

// Someone who acts for one side of a partnership. Only this module can make one, and it takes one
// to read that partnership's rows.
pub check Partner {
  pub readonly partnership_id: Text,
  pub readonly user_id: Text,
  pub readonly side: Side,
  reader: Reader,
}

// A stranger gets the same answer whether or not the partnership exists.
pub fn partner(db: State, user_id: Str, partnership_id: Str) -> Partner {
  claim succeeds == (db.seats.row((partnership_id, user_id))?.is_active == true)
  claim if succeeds {
    result.reader.owner == partnership_id
      and db.seats.row((partnership_id, user_id))?.side == result.side
  }

  side = db.side_of(partnership_id, user_id)
    else fail calls.not_found("That partnership doesn't exist, or you aren't in it.")
  Partner { partnership_id, user_id, side, reader: private_rows.read_as(partnership_id) }
}

pub fn partnership_ids(db: State, user_id: Str) -> List<Text> {
  db.seats.all_with_key(it => it.user, user_id).keys().map(key => key.0)
}

pub fn Partner.partnership(self, db: State) -> Partnership {
  stored = db.partnerships.get(@partnership_id) else panic("a seat's partnership exists")
  stored.read(@reader) else panic("a partnership owns its own row")
}
