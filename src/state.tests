// These tests break each rule on purpose. The mutations never do, so nothing else would notice if
// a rule were weakened or removed.
import calls { Edit }
import ../share/standing { CubicMeters }
import ./agreement
import ./answers
import ./entry { Cutting, Payment, SettlementLine, Volume, Work }
import ./helpers/samples { boa_vista, felling, four_job_terms, planting, with_job }
import ./partnership { Name, Profile }
import ./terms { Job, JobTitle }

// Ana is the grower in the partnership "p", and Bruno and Carla are from the mill. They've agreed
// on the terms in entry 1, and entry 2 is an amendment of Bruno's that's waiting.
fn sample_state() -> State {
  var sample = State {}
  sample.partnerships.insert("p", partnership_named("Boa Vista"))
  sample.seats.insert(("p", "ana"), seat_on(:grower))
  for id in ["bruno", "carla"] { sample.seats.insert(("p", id), seat_on(:mill)) }
  put(edit sample, 1, closed_by("bruno", :confirmed, written_by("ana", :terms(four_job_terms()))))
  put(edit sample, 2, amendment())
  sample
}

fn amendment() -> Entry {
  written_by("bruno", :terms(Terms { ..four_job_terms(), jobs: four_job_terms().jobs[..2] }))
}

fn signature_of(user_id: Str) -> Signature {
  side: Side = if user_id == "ana" { :grower } else { :mill }
  Signature { user_id, side, at: Moment.epoch(), day: calendar.day_of(Moment.epoch()) }
}

fn written_by(user_id: Str, subject: Subject) -> Entry {
  Entry { subject, recorded: signature_of(user_id) }
}

fn closed_by(user_id: Str, status: Status, waiting: Entry) -> Entry {
  Entry { ..waiting, status, closed: signature_of(user_id) }
}

fn put(edit db: State, number: Int, saved: Entry) {
  db.entries.put(("p", number), Private("p", saved))
}

fn seat_on(side: Side) -> Seat { Seat { side, joined_at: Moment.epoch() } }

// Those in the sample all joined before this.
fn new_seat_on(side: Side) -> Seat { Seat { side, joined_at: Moment.epoch() + 1ms } }

fn partnership_named(name: Name) -> Private<Partnership> {
  Private("p", Partnership { profile: Profile { ..boa_vista(), name }, started_at: Moment.epoch() })
}

// Returns the name of the rule that refuses this change, or "" if it's allowed.
fn refusing_rule(take tx: saved_state.Tx, before: State, after: State) -> Text {
  saved_state.run_rules(before, after, edit tx)
  if tx.broken_rule is some(rule) { "{rule.text()}" } else { "" }
}

// The same, for someone's edit. It counts what that adds, as a mutation would.
fn broken_by(user_id: Str, before: State = sample_state(), make_edit: fn(edit State)) -> Text {
  var after = copy before
  make_edit(edit after)
  tx = saved_state.fake_tx(user_id, Moment.epoch())
  after.count_added(tx, bytes_added_by(before, after))
  refusing_rule(tx, before, after)
}

// The same, for Ana's writing a new entry.
fn broken_by_adding(before: State, subject: Subject) -> Text {
  number = before.entries.size() + 1
  broken_by("ana", before, db => put(edit db, number, written_by("ana", subject)))
}

// The same, for Ana's confirming a new entry of Bruno's.
fn broken_by_confirming(take before: State, subject: Subject) -> Text {
  (number, waiting) = (before.entries.size() + 1, written_by("bruno", subject))
  put(edit before, number, waiting)
  broken_by("ana", before, db => {
    put(edit db, number, closed_by("ana", :confirmed, waiting))
    if subject is :work(work) { db.awards.put(("p", work.job.id), number) }
  })
}

// ## Each person's account

test "only staff can set someone else's name" {
  expect broken_by("ana", db => db.user_names.put("ana", "Ana")) == ""
  expect broken_by("bruno", db => db.user_names.put("ana", "Ana"))
    == "only staff can set someone else's name"

  var renamed = sample_state()
  renamed.user_names.put("ana", "Ana")
  by_staff = saved_state.fake_tx("bruno", Moment.epoch(), Role.staff.rank())
  expect refusing_rule(by_staff, sample_state(), renamed) == ""
}

test "what's added is counted exactly, and only so much is allowed" {
  (earlier, counted, broken) = each(
    (0, 348, ""),
    (0, 0, "what's added is counted"),
    (0, 347, "what's added is counted"),
    (0, 349, "what's added is counted"),
    (3_999_652, 348, ""),
    (3_999_653, 348, "You've saved a lot today. Try again tomorrow."),
  )
  tx = saved_state.fake_tx("bruno", Moment.epoch())
  var before = sample_state()
  before.count_added(tx, earlier)
  var after = copy before
  put(edit after, 3, written_by("bruno", work_on(planting)))
  after.count_added(tx, counted)
  expect refusing_rule(tx, before, after) == broken
}

// ## A partnership and its people

test "nobody changes sides, or loses the seat that remembers theirs" {
  rule = "nobody changes sides"
  expect broken_by("bruno", db => db.seats.put(("p", "bruno"), seat_on(:grower))) == rule
  expect broken_by("bruno", db => db.seats.remove(("p", "carla"))) == rule
}

fn rename(edit db: State, name: Name) {
  saved = opened(db.partnerships.get("p") else panic("it's in the sample"))
  db.earlier_names.put(("p", saved.edition), Private("p", saved.profile.names()))
  profile = Profile { ..saved.profile, name }
  db.partnerships.put("p", Private("p", Partnership {
    ..saved,
    profile,
    edition: saved.edition + 1,
  }))
}

test "the names that were signed for never change" {
  var before = sample_state()
  rename(edit before, "Second")
  expect broken_by("ana", before, db => rename(edit db, "Third")) == ""

  rule = "the names that were signed for never change"
  forged = Private("p", boa_vista().names())
  expect broken_by("ana", db => db.partnerships.put("p", partnership_named("Second"))) == rule
  expect broken_by("ana", before, db => db.earlier_names.put(("p", 0), forged)) == rule
  expect broken_by("ana", before, db => db.earlier_names.remove(("p", 0))) == rule
  expect broken_by("ana", before, db => db.partnerships.put("p", partnership_named("Boa Vista")))
    == rule
  expect broken_by("ana", before, db => {
    rename(edit db, "Third")
    db.earlier_names.put(("p", 1), forged)
  }) == rule
}

test "only its own people change a partnership" {
  expect broken_by("ana", db => rename(edit db, "Mine now")) == ""
  rule = "only its own people change a partnership"
  expect broken_by("zeca", db => rename(edit db, "Mine now")) == rule
  expect broken_by("ana", db => db.partnerships.remove("p")) == rule

  var before = sample_state()
  key = ("p", "davi@example.com")
  before.invitations.put(key, Invitation { side: :grower, invited_by: "ana" })
  expect broken_by("ana", before, db => db.invitations.remove(key)) == ""
  expect broken_by("zeca", before, db => db.invitations.remove(key)) == rule
}

test "a side isn't emptied once the other has come" {
  leaving = Seat { ..seat_on(:grower), is_active: false }
  expect broken_by("ana", db => db.seats.put(("p", "ana"), leaving))
    == "a side isn't emptied once the other has come"

  var alone = sample_state()
  for id in ["bruno", "carla"] { alone.seats.remove(("p", id)) }
  expect broken_by("ana", alone, db => db.seats.put(("p", "ana"), leaving)) == ""
}

test "each side invites its own people" {
  rule = "each side invites its own people"
  key = ("p", "zeca@example.com")
  expect broken_by("ana", db => db.invitations.put(key, Invitation {
    side: :grower,
    invited_by: "ana",
  })) == ""

  to_the_mill = Invitation { side: :mill, invited_by: each("ana", "bruno") }
  expect broken_by("ana", db => db.invitations.put(key, to_the_mill)) == rule
}

test "people join by invitation, and only their side removes them" {
  rule = "people join by invitation, and only their side removes them"
  expect broken_by(each("zeca", "bruno"), db => db.seats.put(("p", "zeca"), seat_on(:mill))) == rule

  // A founder seats only themselves.
  expect broken_by("zeca", db => db.seats.put(("q", "zeca"), seat_on(:mill))) == ""
  expect broken_by("zeca", db => db.seats.put(("q", "ana"), seat_on(:mill))) == rule

  // An invitation is for one side, and lapses with its sender. A fake user's address is "".
  var invited = sample_state()
  invited.invitations.put(("p", ""), Invitation { side: :mill, invited_by: "carla" })
  expect broken_by("zeca", invited, db => db.seats.put(("p", "zeca"), new_seat_on(:mill))) == ""
  expect broken_by("zeca", invited, db => db.seats.put(("p", "zeca"), seat_on(:grower))) == rule

  removed = Seat { ..seat_on(:mill), is_active: false }
  invited.seats.put(("p", "carla"), removed)
  expect broken_by("zeca", invited, db => db.seats.put(("p", "zeca"), seat_on(:mill))) == rule

  expect broken_by("bruno", db => db.seats.put(("p", "carla"), removed)) == ""
  expect broken_by("ana", db => db.seats.put(("p", "carla"), removed)) == rule
}

// Seats another person at the mill, with a real account, and returns their id.
fn add_colleague(edit db: State, edit tx: saved_state.Tx, is_shut_out: Bool) -> Text {
  id = members.add_account(edit tx, "eva@example.com", members.no_password(), database).id
  if is_shut_out {
    members.disable(edit tx, id, members.allowed_by_app(), database)
  }

  db.seats.insert(("p", id), seat_on(:mill))
  id
}

test "nobody gets in by a disabled account's invitation" {
  (is_shut_out, broken) =
    each((false, ""), (true, "nobody gets in by a disabled account's invitation"))
  var before = sample_state(), tx = saved_state.fake_tx("zeca", Moment.epoch())
  invited_by = add_colleague(edit before, edit tx, is_shut_out)
  before.invitations.put(("p", ""), Invitation { side: :mill, invited_by })
  var after = copy before
  after.seats.put(("p", "zeca"), new_seat_on(:mill))
  expect refusing_rule(tx, before, after) == broken
}

test "a side isn't left to disabled accounts" {
  (is_shut_out, broken) = each((false, ""), (true, "a side isn't left to disabled accounts"))
  var before = sample_state(), tx = saved_state.fake_tx("bruno", Moment.epoch())
  before.seats.remove(("p", "carla"))
  _ = add_colleague(edit before, edit tx, is_shut_out)
  var after = copy before
  after.seats.put(("p", "bruno"), Seat { ..seat_on(:mill), is_active: false })
  expect refusing_rule(tx, before, after) == broken
}

test "whoever joins comes after the rest" {
  var invited = sample_state()
  invited.invitations.put(("p", ""), Invitation { side: :grower, invited_by: "ana" })
  seat = Seat { side: :grower, joined_at: Moment.epoch() - each(0s, 1h) }
  expect broken_by("davi", invited, db => db.seats.put(("p", "davi"), seat))
    == "whoever joins comes after the rest"
}

test "on the grower's side, nobody removes someone who was there before them" {
  var before = sample_state()
  before.seats.put(("p", "davi"), new_seat_on(:grower))
  (remover, removed, broken) = each(
    ("ana", "ana", ""),
    ("ana", "davi", ""),
    ("davi", "davi", ""),
    ("davi", "ana", "nobody removes someone who was on the grower's side before them"),
  )
  expect broken_by(remover, before, db => {
    _ = db.seats.update(("p", removed), seat => { seat.is_active = false })
  }) == broken
}

// ## The logbook

test "the logbook is never rewritten" {
  rule = "the logbook is never rewritten"
  planted = written_by("bruno", work_on(planting))
  expect broken_by("bruno", db => put(edit db, 3, planted)) == ""
  expect broken_by("bruno", db => put(edit db, 4, planted)) == rule
  expect broken_by("bruno", db => db.entries.remove(("p", 2))) == rule
  expect broken_by("bruno", db => put(edit db, 2, written_by("bruno", :terms(four_job_terms()))))
    == rule
  expect broken_by("ana", db => put(edit db, 3, closed_by("ana", :confirmed, amendment()))) == rule

  second_thoughts = closed_by("bruno", :disputed, written_by("ana", :terms(four_job_terms())))
  expect broken_by("bruno", db => put(edit db, 1, second_thoughts)) == rule

  taken_over = Entry { ..amendment(), recorded: signature_of("carla") }
  expect broken_by("carla", db => put(edit db, 2, taken_over)) == rule
  expect broken_by("bruno", db => db.entries.put(("p", 3), Private("q", amendment()))) == rule
}

test "people sign in their own name, for their own side, on the day" {
  (rule, own) = ("people sign in their own name, on the day", signature_of("bruno"))
  forged = each(
    signature_of("carla"),
    Signature { ..own, side: :grower },
    Signature { ..own, at: own.at - 1ms },
    Signature { ..own, at: own.at + 1ms },
    Signature { ..own, day: own.day.with_day(1) },
    Signature { ..own, day: tomorrow() },
    Signature { ..own, edition: 1 },
  )
  expect broken_by("bruno", db => put(edit db, 3, Entry { ..amendment(), recorded: forged }))
    == rule

  withdrawn = Entry { ..amendment(), status: :withdrawn, closed: forged }
  expect broken_by("bruno", db => put(edit db, 2, withdrawn)) == rule
}

test "a stranger signs nothing, and nor does someone who was removed" {
  var before = sample_state()
  before.seats.put(("p", "carla"), Seat { ..seat_on(:mill), is_active: false })
  outsider = each("zeca", "carla")
  expect broken_by(outsider, before, db => put(edit db, 3, written_by(outsider, work_on(planting))))
    == "people sign in their own name, on the day"
}

test "only the other side answers an entry, and only its own side withdraws it" {
  rule = "only the other side answers an entry"
  (answer, colleague) = (each(Status.confirmed, Status.disputed), each("bruno", "carla"))
  expect broken_by("ana", db => put(edit db, 2, closed_by("ana", answer, amendment()))) == ""
  expect broken_by(colleague, db => put(edit db, 2, closed_by(colleague, answer, amendment())))
    == rule
  expect broken_by("ana", db => put(edit db, 2, closed_by("ana", :withdrawn, amendment()))) == rule
}

// No mutation lets anyone change sides. If one ever did, this would still stand in the way.
test "nobody answers what they wrote for the other side" {
  var before = sample_state()
  own = Entry { ..amendment(), recorded: Signature { ..signature_of("ana"), side: :mill } }
  put(edit before, 2, own)
  answered = closed_by("ana", each(Status.confirmed, Status.disputed), own)
  expect broken_by("ana", before, db => put(edit db, 2, answered))
    == "only the other side answers an entry"
}

test "an amendment can't lower the minimum, or the land's points" {
  lowered = each(
    Terms { ..four_job_terms(), minimum_share: 29 },
    Terms { ..four_job_terms(), land_points: 19 },
  )
  expect broken_by_confirming(sample_state(), :terms(lowered))
    == "what's confirmed fits the agreement"
}

fn work_on(job: Job) -> Subject {
  :work(Work { job, done_on: signature_of("ana").day, note: "" })
}

// Entry 3 has awarded the felling to Ana.
fn state_with_award() -> State {
  var sample = sample_state()
  put(edit sample, 3, closed_by("bruno", :confirmed, written_by("ana", work_on(felling))))
  sample.awards.insert(("p", felling.id), 3)
  sample
}

test "a job's points are awarded only once" {
  expect broken_by_confirming(state_with_award(), work_on(planting)) == ""
  expect broken_by_confirming(state_with_award(), work_on(felling))
    == "a job's points are awarded only once"
}

test "work can't be confirmed behind the back of the table of awards" {
  var before = state_with_award()
  rival = written_by("bruno", work_on(felling))
  put(edit before, 4, rival)
  expect broken_by("ana", before, db => put(edit db, 4, closed_by("ana", :confirmed, rival)))
    == "a job's points are awarded only once"
}

test "a job earns just its agreed points, and an amendment can't take them back" {
  rule = "what's confirmed fits the agreement"
  expect broken_by_confirming(sample_state(), work_on(Job { ..planting, points: 41 })) == rule
  expect broken_by_confirming(state_with_award(), amendment().subject) == rule
}

fn today() -> Date { signature_of("ana").day }
fn tomorrow() -> Date { calendar.day_of(Moment.epoch() + 24h) }
fn cutting_on(cut_on: Date) -> Subject { :cutting(Cutting { cut_on, volume: 10, note: "" }) }

test "nothing is dated in the future" {
  rule = "nothing is dated in the future"
  expect broken_by_adding(sample_state(), work_on(planting)) == ""
  expect broken_by_adding(
    sample_state(),
    :work(Work { job: planting, done_on: tomorrow(), note: "" }),
  ) == rule
  expect broken_by_adding(sample_state(), cutting_on(today())) == ""
  expect broken_by_adding(sample_state(), cutting_on(tomorrow())) == rule
}

// Ana's proposal takes the place of Bruno's.
fn counter(edit db: State, jobs: [Job]) {
  put(edit db, 2, closed_by("ana", :superseded, amendment()))
  put(edit db, 3, written_by("ana", :terms(Terms { ..four_job_terms(), jobs })))
}

test "only one proposal waits at a time" {
  expect broken_by("ana", db => counter(edit db, [planting])) == ""
  proposed = Terms { ..four_job_terms(), jobs: [planting] }
  expect broken_by_adding(sample_state(), :terms(proposed)) == "only one proposal waits at a time"
}

test "no job is listed twice, though its name may come round in another year" {
  again =
    each(Job { ..planting, title: "Replanting" }, Job { ..planting, id: 9, title: " PLANTING" })
  expect broken_by("ana", db => counter(edit db, [planting, felling, again]))
    == "no job is listed twice"

  next_year = Job { ..planting, id: 9, year: 2028 }
  expect broken_by("ana", db => counter(edit db, [planting, next_year])) == ""
}

test "two look-alikes that are in force may stay as they're named, but get no third" {
  first = Job { ..planting, id: 8, title: "First weeding" }
  twin = Job { ..first, id: 9, title: "First  weeding" }
  var before = sample_state()
  in_force = written_by("ana", :terms(Terms { ..four_job_terms(), jobs: [first, twin] }))
  put(edit before, 1, closed_by("bruno", :confirmed, in_force))
  put(edit before, 2, closed_by("bruno", :withdrawn, amendment()))

  rule = "no job is listed twice"
  cases: List<(List<Job>, Text)> = [
    ([first, twin, planting], ""),
    ([Job { ..twin, points: 1 }, first], ""),
    ([first, twin, Job { ..first, id: 10 }], rule),
    ([first, Job { ..twin, id: 10 }], rule),
    ([first, Job { ..twin, title: first.title }], rule),
    ([Job { ..first, year: 2028 }, Job { ..twin, year: 2028 }], rule),
    ([first, first], rule),
  ]
  for (jobs, broken) in cases {
    expect broken_by_adding(before, :terms(Terms { ..four_job_terms(), jobs })) == broken
  }
}

test "with look-alikes and a blank name awarded by an earlier build, the terms can be amended" {
  titles: List<JobTitle> = ["First weeding", "First  weeding", "\u{ad}"]
  jobs = List.filled_by(3, id => Job { id, title: titles[id], year: 2027, points: 15 })
  in_force = Terms { ..four_job_terms(), jobs }
  var db = sample_state()
  put(edit db, 1, closed_by("bruno", :confirmed, written_by("ana", :terms(in_force))))
  put(edit db, 2, closed_by("bruno", :withdrawn, amendment()))
  for job in jobs {
    put(edit db, 3 + job.id, closed_by("ana", :confirmed, written_by("bruno", work_on(job))))
  }

  amended = with_job(in_force, "Firebreaks")
  var tx = saved_state.fake_tx("bruno", Moment.epoch())
  _ = agreement.propose(edit db, edit tx, "p", Edit.of(some(in_force), some(amended)))
  tx = saved_state.fake_tx("ana", Moment.epoch())
  answers.confirm(edit db, edit tx, "p", 6)
  book = db.logbook(private_rows.read_as("p"))
  expect book.agreed_terms() == amended and book.standing_on(today())?.mill_work == 45
}

test "terms are agreed before any cutting" {
  rule = "terms are agreed before any cutting"
  expect broken_by_adding(sample_state(), cutting_on(calendar.day_of(Moment.epoch() - 24h))) == rule

  // Neither confirmed work nor another partnership's terms will do.
  var before = sample_state()
  proposal = written_by("ana", :terms(four_job_terms()))
  put(edit before, 1, closed_by("bruno", :disputed, proposal))
  put(edit before, 3, closed_by("bruno", :confirmed, written_by("ana", work_on(felling))))
  before.entries.put(("q", 1), Private("q", closed_by("bruno", :confirmed, proposal)))
  cutting = written_by("ana", cutting_on(today()))
  expect broken_by("ana", before, db => put(edit db, 4, cutting)) == rule
}

test "a side can't set aside the other's job or cutting without disputing it" {
  var before = sample_state()
  waiting = written_by("ana", each(work_on(planting), cutting_on(today())))
  put(edit before, 3, waiting)
  expect broken_by("bruno", before, db => put(edit db, 3, closed_by("bruno", :superseded, waiting)))
    == "only the other side answers an entry"
}

test "a division is final at midnight, even if the clock goes back" {
  cutting = written_by("ana", cutting_on(today()))
  next_day = Signature { ..signature_of("bruno"), day: tomorrow() }
  rule = "a division is final at midnight"
  (saved, broken) = each(
    (cutting, ""),
    (Entry { ..cutting, recorded: next_day }, rule),
    (Entry { ..cutting, status: :confirmed, closed: next_day }, rule),
    (Entry { ..cutting, status: :disputed, closed: next_day }, ""),
  )
  var before = sample_state()
  put(edit before, 3, saved)
  expect broken_by_confirming(before, work_on(planting)) == broken
}

fn yesterday() -> Date { calendar.day_of(Moment.epoch() - 24h) }

// Entry 3 is a confirmed cutting of 10 m³ from yesterday, all of which is the grower's. Bruno's
// `later` entries follow it.
fn state_with_cutting(later: [(Subject, Status)] = []) -> State {
  var sample = sample_state()
  put(edit sample, 3, closed_by("ana", :confirmed, written_by("bruno", cutting_on(yesterday()))))
  for at, (subject, status) in later {
    waiting = written_by("bruno", subject)
    put(
      edit sample,
      4 + at,
      if status is :waiting { waiting } else { closed_by("ana", status, waiting) },
    )
  }

  sample
}

fn correction_of(cutting: Int, volume: Volume?) -> Subject {
  :correction(Correction { cutting, volume, reason: "Mistyped" })
}

test "a correction is of a confirmed cutting that isn't struck out, and only one waits" {
  rule = "a confirmed cutting has one correction at a time"
  expect broken_by_adding(state_with_cutting(), correction_of(3, 9)) == ""
  expect broken_by_adding(state_with_cutting(), correction_of(1, 9)) == rule
  expect broken_by_adding(state_with_cutting(), correction_of(3, 10)) == rule
  earlier = each((correction_of(3, 8), Status.waiting), (correction_of(3, none), Status.confirmed))
  expect broken_by_adding(state_with_cutting([earlier]), correction_of(3, 9)) == rule
}

fn settlement_of(volumes: [CubicMeters]) -> Settlement {
  lines = volumes.map(volume => SettlementLine { cutting: 3, volume })
  Settlement {
    last_day: yesterday(),
    payment: none,
    note: "",
    lines,
    total: volumes.sum(it => it),
    corrections_before: 0,
  }
}

test "one settlement waits, with just the lines and the amount that are due" {
  (rule, due) = ("one settlement waits, for just what's due", settlement_of([10]))
  paid = Settlement { ..due, payment: Payment { price: 2, amount: 20 } }
  expect broken_by_adding(state_with_cutting(), :settlement(paid)) == ""
  expect broken_by_adding(state_with_cutting([(:settlement(due), :waiting)]), :settlement(due))
    == rule
  expect broken_by_adding(
    state_with_cutting(),
    :settlement(Settlement { ..due, last_day: today() }),
  ) == "nothing is dated in the future"

  wrong = each(
    settlement_of([]),
    settlement_of([9.99]),
    settlement_of([10, 10]),
    Settlement { ..due, total: 11 },
    Settlement { ..due, corrections_before: 1 },
    Settlement { ..due, payment: Payment { price: 2, amount: 20.01 } },
  )
  expect broken_by_adding(state_with_cutting(), :settlement(wrong)) == rule
}

test "no timber is settled twice" {
  (rule, due) = ("no timber is settled twice", Subject.settlement(settlement_of([10])))
  expect broken_by_confirming(state_with_cutting(), due) == ""
  expect broken_by_confirming(state_with_cutting(), :settlement(settlement_of([10, 10]))) == rule
  earlier = each(due, correction_of(3, 11), correction_of(3, none))
  expect broken_by_confirming(state_with_cutting([(earlier, :confirmed)]), due) == rule
}

test "a settlement's lines and amount never change, not even as it's confirmed" {
  before = state_with_cutting([(:settlement(settlement_of([9])), :waiting)])
  changed = written_by("bruno", :settlement(settlement_of([10])))
  saved = each(changed, closed_by("ana", :confirmed, changed))
  expect broken_by("ana", before, db => put(edit db, 4, saved)) == "the logbook is never rewritten"
}

test "a side can't confirm its own correction or settlement" {
  subject = each(correction_of(3, 9), Subject.settlement(settlement_of([10])))
  own = closed_by("carla", :confirmed, written_by("bruno", subject))
  expect broken_by("carla", state_with_cutting([(subject, :waiting)]), db => put(edit db, 4, own))
    == "only the other side answers an entry"
}

test "a settlement's note and each of its lines count toward the allowance" {
  settlement = Settlement { ..settlement_of([1, 2, 3]), note: "Pix" }
  expect entry_bytes(written_by("ana", :settlement(settlement))) == 300 + 3 + 3 * 16
}
