// Proves that a partnership tells an outsider nothing, not even that it exists. Nothing calls this.
import calls { CallError, Edit, Seen }
import email { Email }
import error
import time { Date }
import server/backend { Now, Tx, User }
import server/members { Members }
import ../share/money { Price }
import ../share/side { Side }
import ./agreement
import ./answers
import ./corrections
import ./cuttings
import ./entries
import ./entry { Correction, Cutting, Note, Reason, SettlementLine }
import ./jobs
import ./overview
import ./partnership { Profile }
import ./partnerships
import ./settlements
import ./state { State }
import ./team
import ./terms { Job, Terms }

// Every export that takes a partnership's id, with its other arguments. Add a case for each new
// one. `team.accept` and `team.decline` are left out, since they're for an invitee.
pub type Query =
  | addresses
  | agreement
  | entries
  | entry(Int)
  | harvest
  | history
  | jobs
  | lines_due(Date)
  | settlement(Int)
  | settlements
  | standing_on(Date)
  | statement(Int)
  | summary
  | team

pub type Mutation =
  | cancel_invitation(Text)
  | confirm(Int)
  | confirm_day(Date, Set<Int>)
  | describe(Edit<Profile>)
  | dispute(Int, Reason)
  | invite(Side, Email)
  | propose(Edit<Terms?>)
  | record_correction(Correction)
  | record_cutting(Cutting)
  | record_job(Seen<Job>, Date, Note)
  | record_settlement(Seen<List<SettlementLine>>, Date, Price?, Note)
  | remove(Text)
  | withdraw(Int)

// Whatever is saved, each query gives the same refusal to anyone without a seat. That includes an
// admin, an invitee and someone who has been removed.
pub fn queries_refuse_outsiders(
  db: State,
  accounts: Members,
  user: User,
  now: Now,
  id: Text,
  query: Query,
) -> ProofOnly<Bool> fails nothing {
  claim result

  if has_seat(db, user.id, id) { return proof_only(true) }
  says_nothing(() => ask(db, accounts, user, now, id, query))
}

pub fn mutations_refuse_outsiders(
  edit db: State,
  edit tx: Tx,
  user: User,
  id: Text,
  mutation: Mutation,
) -> ProofOnly<Bool> fails nothing {
  claim result

  if user.id != tx.user_id or has_seat(db, user.id, id) { return proof_only(true) }
  says_nothing(() => send(edit db, edit tx, user, id, mutation))
}

// This doesn't ask `access`, or a mistake there would change the rule along with the code.
fn has_seat(db: State, user_id: Str, id: Str) -> Bool {
  db.seats.get((id, user_id))?.is_active == true
}

fn says_nothing(call: fn() fails CallError | error.Error) -> ProofOnly<Bool> {
  call() catch failure {
    CallError(refusal) = failure else return proof_only(false)
    usual = calls.not_found("That partnership doesn't exist, or you aren't in it.")
    return proof_only(identical(refusal, usual))
  }

  proof_only(false)
}

fn ask(db: State, accounts: Members, user: User, now: Now, id: Text, query: Query) {
  match query {
    :addresses => _ = team.addresses_in(user, db, accounts, id)
    :agreement => _ = agreement.current(user, db, id)
    :entries => _ = entries.list(user, db, id)
    :entry(number) => _ = entries.one(user, db, id, number)
    :harvest => _ = cuttings.harvest(user, db, now, id)
    :history => _ = overview.history(user, db, now, id)
    :jobs => _ = jobs.list(user, db, id)
    :lines_due(last_day) => _ = settlements.lines_due(user, db, id, last_day)
    :settlement(number) => _ = settlements.statement(user, db, id, number)
    :settlements => _ = settlements.list(user, db, id)
    :standing_on(day) => _ = cuttings.standing_on(user, db, id, day)
    :statement(number) => _ = cuttings.statement(user, db, now, id, number)
    :summary => _ = partnerships.one(user, db, now, id)
    :team => _ = team.team_of(user, db, accounts, id)
  }
}

fn send(edit db: State, edit tx: Tx, user: User, id: Text, mutation: Mutation) {
  match mutation {
    :cancel_invitation(address) => team.cancel_invitation(user, edit db, id, address)
    :confirm(number) => answers.confirm(edit db, edit tx, id, number)
    :confirm_day(day, numbers) => answers.confirm_day(edit db, edit tx, id, day, numbers)
    :describe(change) => _ = partnerships.describe(edit db, edit tx, id, change)
    :dispute(number, reason) => answers.dispute(edit db, edit tx, id, number, reason)
    :invite(side, address) => team.invite(edit db, edit tx, id, side, address)
    :propose(change) => _ = agreement.propose(edit db, edit tx, id, change)
    :record_correction(correction) => corrections.record(edit db, edit tx, id, correction)
    :record_cutting(cutting) => cuttings.record(edit db, edit tx, id, cutting)
    :record_job(job, done_on, note) => jobs.record(edit db, edit tx, id, job, done_on, note)
    :record_settlement(seen, last_day, price, note) =>
      settlements.record(edit db, edit tx, id, seen, last_day, price, note)
    :remove(user_id) => team.remove(edit db, edit tx, id, user_id)
    :withdraw(number) => answers.withdraw(edit db, edit tx, id, number)
  }
}
