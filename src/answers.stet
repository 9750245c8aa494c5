// What can be done to an entry that's waiting. An entry is never edited, so its number is enough to
// say what the person saw.
import server/backend { Tx }
import ./access
import ./agreement
import ./signing
import ./state { State }

pub type Reason = Text
  where not it.is_blank() and it.char_count() <= 500, "Say why, in up to 500 characters."

export mutation confirm(edit db: State, edit tx: Tx, id: Text, number: Int) {
  partner = access.partner(db, tx.user_id, id)
  match partner.entry_to(:answer, db, number).subject {
    :terms(terms) => agreement.check_amendment(partner.logbook(db), terms)
  }

  signing.close(edit db, tx, partner, number, :confirmed)
}

export mutation dispute(edit db: State, edit tx: Tx, id: Text, number: Int, reason: Reason) {
  partner = access.partner(db, tx.user_id, id)
  _ = partner.entry_to(:answer, db, number)
  signing.close(edit db, tx, partner, number, :disputed, reason: reason)
}

export mutation withdraw(edit db: State, edit tx: Tx, id: Text, number: Int) {
  partner = access.partner(db, tx.user_id, id)
  _ = partner.entry_to(:withdraw, db, number)
  signing.close(edit db, tx, partner, number, :withdrawn)
}
