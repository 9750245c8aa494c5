// Nobody sends or confirms terms that changed while they were reading or writing them, until they
// say that they've read them again.
import calls
import test_tabs { BrowserTab, css, role }
import server/scenarios { TestClient, becomes_true, wait }
import ../share/standing { Percent, Points }
import ./agreement
import ./answers
import ./entries
import ./helpers/farms { Farm, brought_in, entry_count, new_farm, signed_farm }
import ./helpers/requests { proposing }
import ./helpers/samples { four_job_terms, planting, three_job_terms, weeding }
import ./helpers/screens { confirm_on }
import ./helpers/users { sign_in_by_form, signed_in }
import ./main { play }
import ./terms { Job, Terms }

with scenarios, test_tabs

// This and `answer` wait until open screens have heard of it.
fn propose(person: TestClient, id: Str, terms: Terms) {
  _ = person.send(proposing(id, person.send(Server.agreement.current(id)).draft, terms))
  wait(5s)
}

fn answer(person: TestClient, call: calls.ExportCall<()>) {
  person.send(call)
  wait(5s)
}

fn terms_with(weeding_points: Points, felling_points: Points) -> Terms {
  felled = Job { ..three_job_terms().jobs[2], points: felling_points }
  Terms { ..three_job_terms(), jobs: [planting, Job { ..weeding, points: weeding_points }, felled] }
}

// ## What the others may do meanwhile

// Davi acts for the grower, and Bruno for the mill. There are few offers, so one often comes again.
type Party = davi | bruno
type Offer = usual | low_minimum | less_land | more_felling | less_weeding | no_felling | extra_job
type Move = offer(Party, Offer) | confirm | dispute | withdraw

fn terms_of(offer: Offer) -> Terms {
  usual = three_job_terms()
  match offer {
    :usual => usual
    :low_minimum => Terms { ..usual, minimum_share: 3 }
    :less_land => Terms { ..usual, land_points: 2 }
    :more_felling => terms_with(15, 350)
    :less_weeding => terms_with(5, 45)
    :no_felling => Terms { ..usual, jobs: usual.jobs[..2] }
    :extra_job => Terms { ..usual, jobs: usual.jobs + [Job { ..weeding, id: 9, title: "Advice" }] }
  }
}

// Ana's colleague and the mill, and the side and number of the proposal that's waiting.
data Others { farm: Farm, davi: TestClient, waiting: (Party, Int)? = none }

fn others_in(farm: Farm) -> Others {
  Others { farm, davi: brought_in(farm.ana, farm.id, :grower, "Davi") }
}

// Returns false if it isn't allowed.
fn Others.make(edit self, move: Move) -> Bool {
  if move is :offer(party, offer) {
    person = if party is :davi { copy @davi } else { copy @farm.bruno }
    began_from = person.send(Server.agreement.current(@farm.id)).draft
    if person.post_call(proposing(@farm.id, began_from, terms_of(offer))).status() != 200 {
      return false
    }

    @waiting = (party, entry_count(@farm))
    return true
  }

  (party, number) = @waiting else return false
  person = if (party is :davi) == (move is :withdraw) { copy @davi } else { copy @farm.bruno }
  person.send(match move {
    :confirm => Server.answers.confirm(@farm.id, number)
    :dispute => Server.answers.dispute(@farm.id, number, "No")
    else => Server.answers.withdraw(@farm.id, number)
  })

  @waiting = none
  true
}

// ## Reading a proposal

fn offers_confirm(tab: BrowserTab) -> Bool {
  tab.is_visible(role(:button, "Confirm: Proposed terms"))
}

test "a proposal that arrives on an open screen has to be read first, whatever was there before" {
  play(() => {
    Farm { id, ana, bruno } = new_farm()
    davi = brought_in(ana, id, :grower, "Davi")
    was_waiting = each(true, false)
    propose(bruno, id, three_job_terms())
    if not was_waiting { answer(davi, Server.answers.confirm(id, 1)) }
    tab = ana.open_tab("/partnerships/{id}/agreement")
    if was_waiting { answer(davi, Server.answers.confirm(id, 1)) }

    propose(bruno, id, terms_with(5, 45))
    expect tab.is_visible("This is a new proposal, which arrived while you were reading.")
    expect not offers_confirm(tab)
    expect offers_confirm(ana.open_tab("/partnerships/{id}/agreement"))

    tab.click("I've read the new one")
    confirm_on(tab, "Proposed terms")
    expect tab.texts(css(".in-force tbody tr > :last-child")) == ["40", "5", "45"]
  })
}

test "a proposal that's swapped while it's being read can't be confirmed unnoticed" {
  play(() => {
    Farm { id, ana, bruno } = new_farm()
    _ = bruno.send(proposing(id, none, four_job_terms()))
    tab = ana.open_tab("/partnerships/{id}/agreement")
    tab.click("Confirm: Proposed terms")
    _ = bruno.send(proposing(id, four_job_terms(), Terms { ..four_job_terms(), minimum_share: 5 }))
    expect becomes_true(15s, () => tab.is_visible("I've read the new one"))
    expect not tab.is_visible("Yes, confirm")
    expect not tab.is_visible(role(:button, "Confirm: Proposed terms"))
    tab.click("I've read the new one")
    expect tab.is_visible("Confirm: Proposed terms")
  })
}

type ReadingStep = others(Move) | mill_offers(Offer) | reread | open_again
type ReadingSteps = List<ReadingStep> where 4 <= it.size <= 10

test "whatever the others do, Confirm is offered just for a proposal that has been read" (
  steps: ReadingSteps,
) {
  set_time_limit(120s)
  play(() => {
    farm = new_farm()
    var others = others_in(farm), is_unread = false
    tab = farm.ana.open_tab("/partnerships/{farm.id}/agreement")
    for step in steps {
      match step {
        :others(move) => if others.make(move) { is_unread = others.waiting?.0 == :bruno }
        :mill_offers(offer) => if others.make(:offer(:bruno, offer)) { is_unread = true }
        :reread => if is_unread { tab.click("I've read the new one") }
        :open_again => {
          tab.visit("/partnerships/{farm.id}/jobs")
          tab.visit("/partnerships/{farm.id}/agreement")
        }
      }

      if step is :reread | :open_again { is_unread = false }
      wait(5s)
      expect tab.is_visible("I've read the new one") == is_unread
      expect offers_confirm(tab) == (others.waiting?.0 == :bruno and not is_unread)
    }
  })
}

// ## Writing a proposal

const minimum = "Grower's minimum share (%)"
const warning = "These terms changed while you had them open. Read them again before you send them."

fn open_form(farm: Farm) -> BrowserTab {
  tab = farm.ana.open_tab("/partnerships/{farm.id}/agreement")
  tab.click("Propose changes")
  tab
}

fn sent_by_ana(farm: Farm) -> List<Terms> {
  own = farm.ana.send(Server.entries.list(farm.id)).filter(it => it.recorded.name == "Ana")
  own.filter_map(it => if it.subject is :terms(terms) { some(terms) } else { none })
}

fn expect_held_back(farm: Farm, tab: BrowserTab) {
  expect tab.is_visible(warning) and tab.is_disabled("Send the proposal")
  tab.press_in("Points for the land", "enter")
  expect sent_by_ana(farm).is_empty()
}

// A half-written proposal is stored with one of these numbers, so no build may count otherwise.
test "the revision counts each change to what the form starts from, and the first agreement" {
  play(() => {
    farm = new_farm()
    var others = others_in(farm)
    expect farm.ana.send(Server.agreement.current(farm.id)).revision == 0
    history: List<(Move, Offer, Int)> = [
      (:offer(:bruno, :usual), :usual, 1),
      (:offer(:davi, :usual), :usual, 1),
      (:offer(:bruno, :low_minimum), :low_minimum, 2),
      (:dispute, :low_minimum, 2),
      (:offer(:bruno, :usual), :usual, 3),
      (:confirm, :usual, 4),
      (:offer(:bruno, :no_felling), :no_felling, 5),
      (:withdraw, :usual, 6),
      (:offer(:bruno, :extra_job), :extra_job, 7),
      (:offer(:davi, :extra_job), :extra_job, 7),
      (:dispute, :usual, 8),
      (:offer(:davi, :more_felling), :more_felling, 9),
      (:confirm, :more_felling, 9),
    ]
    for (move, starts_from, revision) in history {
      expect others.make(move)
      current = farm.ana.send(Server.agreement.current(farm.id))
      expect current.draft == terms_of(starts_from) and current.revision == revision
    }
  })
}

test "a minimum that's swapped under an open form isn't sent as the grower's own" {
  play(() => {
    Farm { id, ana, bruno } = new_farm()
    _ = bruno.send(proposing(id, none, four_job_terms()))
    tab = ana.open_tab("/partnerships/{id}/agreement/propose")
    _ = bruno.send(proposing(id, four_job_terms(), Terms { ..four_job_terms(), minimum_share: 3 }))
    expect becomes_true(15s, () => tab.value(minimum) == "3")
    tab.type("Points for job 2", "18")
    tab.press_in("Points for job 2", "enter")
    expect ana.send(Server.entries.list(id)).map(it => it.recorded.side) == [:mill, :mill]

    tab.click("I've read them again")
    tab.click("Send the proposal")
    expect tab.texts(css(".proposal dd"))[..3] == ["20 points", "98 points", "3%"]
      and tab.is_visible("Recorded by Ana on Mar 1, 2027")
  })
}

// What the form starts from, before the mill makes an offer.
type Opening = no_terms | mills_proposal | terms_in_force
type Typing = before_the_offer | after_the_offer

test "one press never signs terms that changed while the form was open" (
  opening: Opening,
  offer: Offer,
  is_withdrawn: Bool,
  typing: Typing,
) {
  set_time_limit(120s)
  play(() => {
    farm = new_farm()
    var others = others_in(farm)
    if opening is not :no_terms { expect others.make(:offer(:bruno, :usual)) }
    if opening is :terms_in_force { expect others.make(:confirm) }
    tab = farm.ana.open_tab("/partnerships/{farm.id}/agreement/propose")
    if typing is :before_the_offer { tab.type("Points for job 2", "18") }

    was_made = others.make(:offer(:bruno, offer))
    if was_made and is_withdrawn { expect others.make(:withdraw) }
    wait(5s)
    if typing is :after_the_offer { tab.type("Points for job 2", "18") }
    tab.press_in("Points for job 2", "enter")
    have_changed = was_made and (opening is :no_terms or offer is not :usual)
    expect sent_by_ana(farm).is_empty() == have_changed
  })
}

test "a form that's open when the terms are agreed can still be sent, as an amendment" {
  play(() => {
    Farm { id, ana, bruno } = new_farm()
    _ = ana.send(proposing(id, none, four_job_terms()))
    tab = ana.open_tab("/partnerships/{id}/agreement/propose")
    (field, agreed) = each((minimum, "30"), ("Points for the land", "20"))
    tab.type(field, each("35", ""))
    tab.type("Points for job 2", "18")
    bruno.send(Server.answers.confirm(id, 1))
    wait(5s)
    expect tab.value(field) == agreed

    tab.click("I've read them again")
    tab.click("Send the proposal")
    expect tab.texts(css(".proposal dd"))[..3] == ["20 points", "98 points", "30%"]
  })
}

test "a field that was retyped just as it was still goes back to the terms', once they're agreed" {
  play(() => {
    farm = new_farm()
    (offer, field, shown, agreed) = each(
      (Offer.low_minimum, minimum, "3", "30"),
      (Offer.less_land, "Points for the land", "2", "20"),
    )
    propose(farm.bruno, farm.id, terms_of(offer))
    tab = open_form(farm)
    tab.type(field, shown)
    tab.type("Points for job 2", "18")
    propose(farm.bruno, farm.id, three_job_terms())
    answer(farm.ana, Server.answers.confirm(farm.id, 2))
    expect tab.value(field) == agreed

    tab.click("I've read them again")
    tab.click("Send the proposal")
    expect sent_by_ana(farm) == [terms_with(18, 35)]
  })
}

test "an amendment that's half written is still there after a reload" {
  play(() => {
    Farm { id, ana, .. } = signed_farm()
    tab = ana.open_tab("/partnerships/{id}/agreement/propose")
    untouched = tab.screen()
    tab.reload()
    expect tab.screen() == untouched
    tab.type("Points for job 2", "18")
    tab.reload()
    expect tab.value("Points for job 2") == "18"
    tab.click("Send the proposal")
    expect tab.is_visible("Was Weeding (2027), 15 points")
  })
}

test "a half-written proposal comes back with a warning if the terms changed meanwhile" {
  play(() => {
    (farm, is_amendment) = (new_farm(), each(false, true))
    propose(farm.bruno, farm.id, three_job_terms())
    if is_amendment { answer(farm.ana, Server.answers.confirm(farm.id, 1)) }
    var tab = open_form(farm)
    tab.type("Points for job 2", "18")
    tab.click("Jobs")
    propose(farm.bruno, farm.id, terms_of(if is_amendment { :more_felling } else { :low_minimum }))

    (field, his) = if is_amendment { ("Points for job 3", "350") } else { (minimum, "3") }
    for way_back in ["back", "reload", "a new tab"] {
      match way_back {
        "back" => tab.back()
        "reload" => tab.reload()
        else => {
          tab.close()
          tab = open_form(farm)
        }
      }

      expect (tab.value("Points for job 2"), tab.value(field)) == ("18", his)
      expect_held_back(farm, tab)
    }

    tab.click("I've read them again")
    tab.type(field, if is_amendment { "35" } else { "30" })
    tab.click("Send the proposal")
    expect sent_by_ana(farm) == [terms_with(18, 35)]
  })
}

test "a half-written proposal comes back with no warning if nothing changed" {
  play(() => {
    farm = new_farm()
    propose(farm.bruno, farm.id, three_job_terms())
    tab = open_form(farm)
    tab.type("Points for job 2", "18")
    tab.click("Jobs")
    tab.back()
    expect tab.value("Points for job 2") == "18" and not tab.is_visible(warning)
    expect tab.is_visible("You typed this earlier, and it hasn't been saved.")
    tab.click("Send the proposal")
    expect sent_by_ana(farm) == [terms_with(18, 35)]
  })
}

test "after Cancel, the next form starts from the latest terms with no warning" {
  play(() => {
    farm = new_farm()
    propose(farm.bruno, farm.id, three_job_terms())
    tab = open_form(farm)
    tab.type("Points for job 2", "18")
    if each(false, true) { propose(farm.bruno, farm.id, terms_of(:more_felling)) }
    tab.click("Cancel")
    propose(farm.bruno, farm.id, terms_of(:low_minimum))
    tab.click("Propose changes")
    expect (tab.value("Points for job 2"), tab.value(minimum)) == ("15", "3")
    expect not tab.is_visible(warning) and not tab.is_disabled("Send the proposal")
  })
}

test "a typed minimum and the warning both stay when the terms change and change back" {
  play(() => {
    farm = new_farm()
    low = Terms { ..three_job_terms(), minimum_share: 10 }
    propose(farm.bruno, farm.id, low)
    tab = open_form(farm)
    tab.type(minimum, "30")
    for terms in [three_job_terms(), low] { propose(farm.bruno, farm.id, terms) }
    for _ in 0..2 {
      expect tab.value(minimum) == "30"
      expect_held_back(farm, tab)
      tab.reload()
    }

    tab.click("I've read them again")
    tab.click("Send the proposal")
    expect sent_by_ana(farm) == [three_job_terms()]
  })
}

test "typed points and a removed job stay so when the mill proposes the same, and withdraws it" {
  play(() => {
    farm = new_farm()
    propose(farm.bruno, farm.id, three_job_terms())
    answer(farm.ana, Server.answers.confirm(farm.id, 1))
    tab = open_form(farm)
    tab.type("Points for job 2", "25")
    tab.click("Remove job 3")
    hers = Terms { ..three_job_terms(), jobs: [planting, Job { ..weeding, points: 25 }] }
    propose(farm.bruno, farm.id, hers)
    answer(farm.bruno, Server.answers.withdraw(farm.id, 2))
    expect tab.value("Points for job 2") == "25" and not tab.is_visible("Remove job 3")
    expect_held_back(farm, tab)

    tab.click("I've read them again")
    tab.click("Send the proposal")
    expect sent_by_ana(farm) == [hers]
  })
}

test "a warning outlasts a reload even if nothing was typed, and so does clearing it" {
  play(() => {
    farm = new_farm()
    propose(farm.bruno, farm.id, three_job_terms())
    tab = open_form(farm)
    propose(farm.bruno, farm.id, terms_of(:low_minimum))
    tab.reload()
    expect_held_back(farm, tab)

    tab.click("I've read them again")
    tab.click("Jobs")
    propose(farm.bruno, farm.id, three_job_terms())
    tab.visit("/partnerships/{farm.id}/agreement/propose")
    expect tab.value(minimum) == "30" and not tab.is_visible(warning)
  })
}

test "an added job and one that the mill has dropped stay as they were left, valid or not" {
  play(() => {
    farm = new_farm()
    propose(farm.bruno, farm.id, three_job_terms())
    tab = open_form(farm)
    tab.type("Job 3", "Hauling")
    tab.type("Year of job 3", "2028")
    tab.click("Add a job")
    tab.type("Job 4", "Roads")
    tab.type("Points for job 4", "x")
    propose(farm.bruno, farm.id, terms_of(:no_felling))
    tab.reload()
    expect jobs_on(tab)[2..] == [("Hauling", "35"), ("Roads", "x")]

    tab.click("I've read them again")
    tab.click("Send the proposal")
    expect tab.texts(css(".field-error")) == ["Enter a whole number."]
    tab.type("Points for job 4", "4")
    expect tab.texts(css("form dd")) == ["20 points", "94 points", "30%", "30%"]
    tab.click("Send the proposal")
    expect sent_by_ana(farm)[0].jobs[2] == Job { id: 4, title: "Hauling", year: 2028, points: 35 }
    tab.click("Propose changes")
    expect jobs_on(tab).size == 4 and not tab.is_visible(warning)
  })
}

// A field drops line breaks, and an awarded job that came back without one would count as changed.
test "a job's name that isn't typed in is sent exactly as it was" {
  play(() => {
    farm = new_farm()
    odd = Job { ..planting, id: Int.min_value(), title: " Plan\nting " }
    propose(farm.bruno, farm.id, Terms { ..three_job_terms(), jobs: [odd, weeding] })
    tab = open_form(farm)
    tab.type("Points for job 1", "41")
    tab.reload()
    tab.click("Send the proposal")
    expect sent_by_ana(farm)[0].jobs == [Job { ..odd, points: 41 }, weeding]
  })
}

test "two tabs share what's typed, and each warns of a change until it's cleared there" {
  play(() => {
    farm = new_farm()
    propose(farm.bruno, farm.id, three_job_terms())
    (first, second) = (open_form(farm), open_form(farm))
    first.type("Points for job 2", "18")
    propose(farm.bruno, farm.id, terms_of(:low_minimum))
    first.click("I've read them again")
    expect second.value("Points for job 2") == "18"
    expect_held_back(farm, second)
  })
}

test "a half-written proposal waits for its writer, and isn't shown to the browser's next user" {
  play(() => {
    farm = new_farm()
    _ = brought_in(farm.ana, farm.id, :grower, "Davi")
    propose(farm.bruno, farm.id, three_job_terms())
    tab = open_form(farm)
    tab.type("Points for job 2", "18")
    tab.click("Sign out")
    propose(farm.bruno, farm.id, terms_of(:low_minimum))

    sign_in_by_form(tab, "Davi", "a-password")
    tab.visit("/partnerships/{farm.id}/agreement/propose")
    expect (tab.value("Points for job 2"), tab.value(minimum)) == ("15", "3")
    expect not tab.is_visible(warning)
    tab.click("Sign out")

    sign_in_by_form(tab, "Ana", "a-password")
    tab.visit("/partnerships/{farm.id}/agreement/propose")
    expect (tab.value("Points for job 2"), tab.value(minimum)) == ("18", "3")
    expect_held_back(Farm { ..farm, ana: signed_in("Ana") }, tab)  // Her first session has ended.
  })
}

// What Ana should find in her form, going by NOTES.md. `points` has what she typed, by job.
data ExpectedForm {
  terms: Terms,
  is_agreed: Bool,
  minimum: Percent? = none,
  points: Map<Text, Points> = Map(),
  removed: List<Text> = [],
  is_warned: Bool = false,
}

fn ExpectedForm.minimum_share(self) -> Percent {
  if @is_agreed { @terms.minimum_share } else { @minimum else @terms.minimum_share }
}

fn ExpectedForm.jobs(self) -> List<(Text, Text)> {
  var points = Map.of(@terms.jobs, job => ("{job.title}", job.points))
  for title, typed in @points { points[title] = typed }
  points.retain((title, _) => not @removed.has(title))
  points.map((title, worth) => (title, "{worth}")).sorted()
}

fn ExpectedForm.follow(edit self, farm: Farm) {
  current = farm.ana.send(Server.agreement.current(farm.id))
  now = (current.draft else panic("terms have been proposed"), current.in_force is not none)
  if now != (@terms, @is_agreed) { @is_warned = true }
  (@terms, @is_agreed) = now
}

fn jobs_on(tab: BrowserTab) -> List<(Text, Text)> {
  List.filled_by(
    tab.count(css(".job-fields > div")),
    at => (tab.value("Job {at + 1}"), tab.value("Points for job {at + 1}")),
  )
}

// She types just what the others may come to propose.
table Typed   | title: Str | points: Points {
  weeding_5   | "Weeding"  | 5
  weeding_15  | "Weeding"  | 15
  felling_350 | "Felling"  | 350
  advice_1    | "Advice"   | 1
}

type Change = type_minimum(Bool) | type_points(Typed) | remove(Typed)

fn ExpectedForm.make(edit self, tab: BrowserTab, change: Change) {
  match change {
    :type_minimum(is_low) => if not @is_agreed {
      @minimum = if is_low { 3 } else { 30 }
      tab.type(minimum, "{@minimum_share()}")
    }
    :type_points(typed) => if jobs_on(tab).find_where(it => it.0 == typed.title) is some(at) {
      tab.type("Points for job {at + 1}", "{typed.points}")
      @points[typed.title] = typed.points
    }
    :remove(typed) => if jobs_on(tab).find_where(it => it.0 == typed.title) is some(at) {
      tab.click("Remove job {at + 1}")
      @removed.push(typed.title)
    }
  }
}

type Whereabouts = on_the_form | reloading | on_jobs | off_the_site
type Moves = List<Move> where it.size <= 2

// Ana makes a change, the mill makes an offer, more may follow, and she may then reread the terms.
data Round { change: Change, whereabouts: Whereabouts, offer: Offer, moves: Moves, rereads: Bool }

type Rounds = List<Round> where 3 <= it.size <= 5

test "whatever the others do, a form keeps what was typed, and is only sent once it's reread" (
  is_agreed: Bool,
  rounds: Rounds,
) {
  set_time_limit(120s)
  play(() => {
    farm = new_farm()
    var others = others_in(farm)
    _ = others.make(:offer(:bruno, :usual))
    if is_agreed { _ = others.make(:confirm) }
    var tab = open_form(farm), expected = ExpectedForm { terms: three_job_terms(), is_agreed }
    tab.type("Points for job 1", "41")
    expected.points["Planting"] = 41

    for round in rounds {
      expected.make(tab, round.change)
      if round.whereabouts is :on_jobs { tab.click("Jobs") }
      if round.whereabouts is :off_the_site { tab.close() }
      for move in [Move.offer(:bruno, round.offer)] + round.moves {
        _ = others.make(move)
        expected.follow(farm)
        wait(5s)
      }

      match round.whereabouts {
        :on_the_form => {}
        :reloading => tab.reload()
        :on_jobs => tab.back()
        :off_the_site => tab = open_form(farm)
      }

      expect tab.is_visible(warning) == expected.is_warned
      expect jobs_on(tab).sorted() == expected.jobs()
      expect tab.value(minimum) == "{expected.minimum_share()}"
      if not expected.is_warned { continue }
      expect_held_back(farm, tab)
      if round.rereads {
        tab.click("I've read them again")
        expected.is_warned = false
      }
    }

    if expected.is_warned { tab.click("I've read them again") }
    tab.click("Send the proposal")
    sent = sent_by_ana(farm)
    expect sent.map(it => it.minimum_share) == [expected.minimum_share()]
    expect sent[0].jobs.map(job => ("{job.title}", "{job.points}")).sorted() == expected.jobs()
  })
}

// ## Going back

// Back shows a screen as it was left, until its queries have been answered.
test "terms that Back has shown for a while can't be swapped with no warning" {
  play(() => {
    farm = new_farm()
    propose(farm.bruno, farm.id, three_job_terms())
    (screen, button) =
      each(("agreement", "I've read the new one"), ("agreement/propose", "I've read them again"))
    is_offline = each(true, false)
    tab = farm.ana.open_tab("/partnerships/{farm.id}/{screen}")
    wait(5s)
    tab.click("Jobs")
    propose(farm.bruno, farm.id, terms_of(:low_minimum))
    if is_offline { tab.set_network(:offline) }
    tab.back()
    wait(3s)
    expect tab.texts(css("main dd"))[2] == if is_offline { "30%" } else { "3%" }

    tab.set_network(:ok)
    wait(10s)
    expect tab.texts(css("main dd"))[2] == "3%"
    expect tab.is_visible(button) == is_offline
  })
}
