// Reading the whole logbook.
import server/backend { User }
import ./access
import ./shown { ShownEntry }
import ./state { State }

export query list(user: User, db: State, id: Text) -> List<ShownEntry> {
  partner = access.partner(db, user.id, id)
  shown.entries_where(db, partner, partner.logbook(db), _ => true)
}

export query one(user: User, db: State, id: Text, number: Int) -> ShownEntry {
  partner = access.partner(db, user.id, id)
  shown.show(db, partner, number, partner.entry(db, number))
}
