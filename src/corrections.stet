// Giving a confirmed cutting another volume, or striking it out.
import server/backend { Tx }
import ./access
import ./entry { Correction }
import ./signing { signature }
import ./state { State, is_lawful_by, signing_is_lawful }

export mutation record(edit db: State, edit tx: Tx, id: Text, correction: Correction) {
  claim if succeeds { is_lawful_by(old db, db, tx.user_id, tx.now) }

  partner = access.partner(db, tx.user_id, id)
  if partner.logbook(db).correction_refusal(correction) is some(refusal) { fail refusal }

  signing.record(edit db, edit tx, partner, :correction(correction))
  proof signing_is_lawful(old db, db, id, (old db).next_number(id), signature(partner, tx.now))
}
