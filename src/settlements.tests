import test_tabs { css }
import server/scenarios { move_clock, wait }
import ../share/money { Reais }
import ./answers
import ./cuttings
import ./helpers/farms {
  Farm, agree, award, entry_count, harvested_farm, load_a, load_b, settling, signed_farm,
  weeded_farm,
}
import ./helpers/requests { correcting, measuring, race }
import ./helpers/samples { felling, planting, three_job_terms }
import ./helpers/users { joined }
import ./main { play }

with scenarios

// Each line's volume, the total and the amount.
fn figures(farm: Farm, number: Int) -> (List<CubicMeters>, CubicMeters, Reais?) {
  found = farm.ana.send(Server.settlements.statement(farm.id, number))
  :settlement(settlement) = found.listed.entry.subject else panic("it's a settlement")
  (found.lines.map(it => it.volume), settlement.total, settlement.payment?.amount)
}

// What's settled, what's outstanding and what has been paid.
fn balance(farm: Farm) -> (CubicMeters, CubicMeters, Reais) {
  found = farm.ana.send(Server.settlements.list(farm.id)).balance
  expect found.grower_total == farm.ana.send(Server.cuttings.harvest(farm.id)).grower_total
  (found.settled, found.outstanding, found.paid)
}

test "a settlement covers the grower's parts up to a day that's over, once it's confirmed" {
  play(() => {
    farm = harvested_farm()
    Farm { id, ana, bruno } = farm
    for last_day in ["2027-03-04", "9999-12-31"] {
      expect bruno.send(settling(farm, last_day, 120.50)) fails e
        and e.message == "The last day has to be before today."
    }

    nothing = "There's nothing to settle up to that day."
    expect bruno.send(settling(farm, "2027-02-28", 120.50)) fails e and e.message == nothing

    bruno.send(settling(farm, "2027-03-02", 120.50))
    expect figures(farm, 6) == ([50, 180], 230, some(27_715))
    expect balance(farm) == (0, 230, 0)
    expect bruno.send(Server.answers.confirm(id, 6)) fails e and e.kind is :forbidden
    expect ana.send(settling(farm, "2027-03-01", none)) fails e
      and e.message == "Another settlement is already waiting."

    ana.send(Server.answers.confirm(id, 6))
    expect balance(farm) == (230, 0, 27_715)
    expect bruno.send(settling(farm, "2027-03-02", 120.50)) fails e and e.message == nothing
    expect bruno.send(correcting(id, 6, 23)) fails e and e.message.starts_with("Only a confirmed")
  })
}

test "a settled load that's corrected comes back as a minus, at the later settlement's price" {
  play(() => {
    farm = harvested_farm()
    agree(farm, settling(farm, "2027-03-02", 120.50))
    agree(farm, correcting(farm.id, load_b, 54))
    agree(farm, measuring(farm.id, "2027-03-03", 90))
    expect balance(farm) == (230, -120, 27_715)

    agree(farm, settling(farm, "2027-03-03", 130))
    expect figures(farm, 9) == ([-162, 42], -120, some(-15_600))
    expect balance(farm) == (110, 0, 12_115)
    expect figures(farm, 6) == ([50, 180], 230, some(27_715))
  })
}

test "a cutting that's confirmed while a settlement waits falls to a later one" {
  play(() => {
    farm = harvested_farm()
    farm.bruno.send(settling(farm, "2027-03-02", 120.50))
    agree(farm, measuring(farm.id, "2027-03-02", 30))
    farm.ana.send(Server.answers.confirm(farm.id, 6))
    expect balance(farm) == (230, 10, 27_715)

    agree(farm, settling(farm, "2027-03-02", none))
    expect figures(farm, 8) == ([10], 10, none)
    expect balance(farm) == (240, 0, 27_715)
  })
}

fn expect_outdated(farm: Farm, number: Int) {
  expect farm.ana.send(Server.settlements.statement(farm.id, number)).listed.is_outdated
  expect farm.ana.send(Server.answers.confirm(farm.id, number)) fails e
    and e.message.contains("has been corrected")
}

test "a settlement can't be confirmed once a cutting on its lines has been corrected" {
  play(() => {
    farm = harvested_farm()
    farm.bruno.send(settling(farm, "2027-03-02", 120.50))
    agree(farm, correcting(farm.id, load_b, 54))
    expect_outdated(farm, 6)
    expect figures(farm, 6) == ([50, 180], 230, some(27_715))

    farm.bruno.send(Server.answers.withdraw(farm.id, 6))
    agree(farm, settling(farm, "2027-03-02", 120.50))
    expect figures(farm, 8) == ([50, 18], 68, some(8_194))
  })
}

test "that's so even if the correction was recorded first, or leaves the grower's part as it was" {
  play(() => {
    farm = harvested_farm()
    farm.bruno.send(correcting(farm.id, load_b, 540.01))
    farm.bruno.send(settling(farm, "2027-03-02", 120.50))
    farm.ana.send(Server.answers.confirm(farm.id, 6))
    expect balance(farm) == (0, 230, 0)
    expect_outdated(farm, 7)

    agree(farm, correcting(farm.id, load_b, 540))
    expect_outdated(farm, 7)
    farm.ana.send(Server.answers.dispute(farm.id, 7, "Out of date"))
    expect balance(farm) == (0, 230, 0)
  })
}

test "a correction that only waits, or is of another cutting, doesn't hold up a settlement" {
  play(() => {
    farm = harvested_farm()
    farm.bruno.send(settling(farm, "2027-03-01", 100))
    farm.ana.send(correcting(farm.id, load_a, 15))
    agree(farm, correcting(farm.id, load_b, 54))
    farm.ana.send(Server.answers.confirm(farm.id, 6))
    expect balance(farm) == (50, 18, 5_000)
  })
}

test "an amount is rounded once, and a tie is in the grower's favor either way" {
  play(() => {
    farm = weeded_farm()
    for cut_on in ["2027-03-01", "2027-03-02"] { agree(farm, measuring(farm.id, cut_on, 0.75)) }
    farm.bruno.send(settling(farm, "2027-03-02", 120.10))
    expect figures(farm, 6) == ([0.25, 0.25], 0.5, some(60.05))
    farm.bruno.send(Server.answers.withdraw(farm.id, 6))

    agree(farm, settling(farm, "2027-03-01", 120.10))
    expect figures(farm, 7) == ([0.25], 0.25, some(30.03))
    agree(farm, correcting(farm.id, 4, none))
    agree(farm, settling(farm, "2027-03-01", 120.10))
    expect figures(farm, 9) == ([-0.25], -0.25, some(-30.02))
  })
}

test "a corrected cutting still gives the grower the minimum, and the difference is outstanding" {
  play(() => {
    farm = signed_farm()
    for job in [planting, felling] { award(farm, :mill, job) }
    agree(farm, measuring(farm.id, "2027-03-01", 100))
    move_clock(72h)
    agree(farm, settling(farm, "2027-03-01", none))
    expect balance(farm) == (30, 0, 0)

    agree(farm, correcting(farm.id, 4, 100.01))
    division = farm.ana.send(Server.cuttings.statement(farm.id, 4)).divided.division
    expect (division.grower, division.mill) == (30.01, 70)
    expect balance(farm) == (30, 0.01, 0)
  })
}

test "a load whose date is mended after it was settled gives lines that add up to nothing" {
  play(() => {
    farm = harvested_farm()
    agree(farm, settling(farm, "2027-03-02", 120.50))
    agree(farm, correcting(farm.id, load_a, none))
    agree(farm, measuring(farm.id, "2027-03-02", 150))
    agree(farm, settling(farm, "2027-03-02", 130))
    expect figures(farm, 9) == ([-50, 50], 0, some(0))
  })
}

// The 208th load is entry 211, and is waiting.
fn farm_with_207_loads() -> Farm {
  farm = weeded_farm()
  for load in 1..=208 {
    farm.bruno.send(measuring(farm.id, "2027-03-02", 54, "Truck {load}"))
    if load <= 207 { farm.ana.send(Server.answers.confirm(farm.id, load + 3)) }
  }

  farm
}

test "lines that have changed since they were seen are refused, and a stranger learns nothing" {
  set_time_limit(120s)
  play(() => {
    farm = farm_with_207_loads()
    Farm { id, ana, bruno } = farm
    as_he_saw = settling(farm, "2027-03-02", 120.50)
    ana.send(Server.answers.confirm(id, 211))
    expect bruno.send(as_he_saw) fails e and e.message.contains("has changed since you saw it")
    bruno.send(settling(farm, "2027-03-02", 120.50))
    expect figures(farm, 212) == (List.filled(208, CubicMeters(18)), 3_744, some(451_152))

    zeca = joined("Zeca")
    for asked in [id, "nowhere"] {
      expect zeca.send(Server.settlements.statement(asked, 212)) fails e
        and e.kind is :not_found
        and e.message == "That partnership doesn't exist, or you aren't in it."
    }
  })
}

test "if both sides record a settlement at once, only one waits" {
  play(() => {
    farm = harvested_farm()
    recording = settling(farm, "2027-03-02", 120.50)
    expect race([(farm.ana, recording), (farm.bruno, recording)]).sorted() == [200, 400]
    expect entry_count(farm) == 6
  })
}

test "a settlement that's confirmed at the same time as a correction is either paid or refused" {
  play(() => {
    farm = harvested_farm()
    Farm { id, ana, bruno } = farm
    bruno.send(settling(farm, "2027-03-02", 120.50))
    ana.send(correcting(id, load_b, 54))
    statuses = race([(ana, Server.answers.confirm(id, 6)), (bruno, Server.answers.confirm(id, 7))])
    outcome = (statuses, balance(farm))
    expect outcome == ([200, 200], (230, -162, 27_715)) or outcome == ([400, 200], (0, 68, 0))
  })
}

// ## Through the page

test "a settlement waits under the totals, which count it once it's confirmed" with test_tabs {
  play(() => {
    farm = harvested_farm()
    Farm { id, ana, bruno } = farm
    office = bruno.open_tab("/partnerships/{id}/settlements")
    expect office.is_visible("Nothing has been settled yet.")
    bruno.send(settling(farm, "2027-03-02", 120.50, "Pix 77"))

    tab = ana.open_tab("/")
    expect tab.is_visible("1 to answer")
    tab.visit("/partnerships/{id}")
    expect tab.texts(css("nav [href$=settlements] .nav-count")) == ["1"]
    tab.click("A settlement is waiting for your answer")
    expect tab.texts(css(".balance dd")) == ["230.00 m³", "0.00 m³", "230.00 m³", "R$ 0.00"]
    expect tab.is_visible("Confirming this says that it was paid or handed over.")
    tab.click("Confirm: Settlement up to Mar 2, 2027")
    expect tab.has_text(
      css("dialog"),
      "The mill pays the grower R$ 27,715.00 for 230.00 m³, at R$ 120.50 per m³ · Pix 77",
    )
    tab.click("Yes, confirm")
    expect tab.texts(css(".balance dd")) == ["230.00 m³", "230.00 m³", "0.00 m³", "R$ 27,715.00"]
  })
}

test "a statement has each line and both signatures, and says what the grower gives back"
    with test_tabs {
  play(() => {
    farm = harvested_farm()
    Farm { id, ana, .. } = farm
    agree(farm, settling(farm, "2027-03-02", 120.50))
    agree(farm, correcting(id, load_b, 54))
    agree(farm, measuring(id, "2027-03-03", 90, "Truck 3"))
    tab = ana.open_tab("/partnerships/{id}/cuttings")
    marks = css("tbody tr > :last-child")
    expect tab.texts(marks) == ["Confirmed", "Confirmed Corrected", "Confirmed Settled"]
    tab.click("Settlements")
    expect tab.is_visible("-120.00 m³") and tab.is_visible("For the grower to give back")

    agree(farm, settling(farm, "2027-03-03", 130))
    tab.reload()
    expect tab.texts(css(".balance dd")) == ["110.00 m³", "110.00 m³", "0.00 m³", "R$ 12,115.00"]
    given_back = "The grower gives back R$ 15,600.00 for 120.00 m³, at R$ 130.00 per m³"
    expect tab.texts(css("tbody tr:first-child > *"))
      == ["Mar 3, 2027", given_back, "-120.00 m³", "Confirmed"]
    tab.click("Mar 3, 2027")
    expect tab.is_visible(given_back)
    expect tab.texts(css("tbody tr > *"))
      == ["5", "Mar 2, 2027", "-162.00 m³", "8", "Mar 3, 2027 · Truck 3", "42.00 m³"]
    expect tab.texts(css(".signatures p"))
      == ["Recorded by Bruno on Mar 4, 2027", "Confirmed by Ana on Mar 4, 2027"]
    expect tab.texts(css(".address")) == ["bruno@example.com", "ana@example.com"]

    tab.click("Cuttings")
    expect tab.texts(marks)
      == ["Confirmed Settled", "Confirmed Corrected Settled", "Confirmed Settled"]
    tab.click("Logbook")
    expect tab.is_visible(given_back)
    tab.click("Settlement up to Mar 2, 2027")
    expect tab.texts(css("tbody tr > :last-child")) == ["50.00 m³", "180.00 m³"]
    tab.click("Português")
    expect tab.is_visible("A fábrica paga ao produtor R$ 27.715,00 por 230,00 m³, a R$ 120,50 o m³")
    tab.visit("/partnerships/{id}/settlements/{load_a}")
    expect tab.is_visible("Esse acerto não existe.")
  })
}

test "a settlement that a correction has overtaken says why, and can only be disputed or withdrawn"
    with test_tabs {
  play(() => {
    farm = harvested_farm()
    Farm { id, ana, bruno } = farm
    bruno.send(settling(farm, "2027-03-02", none))
    agree(farm, correcting(id, load_b, 54))
    (title, path) = ("Settlement up to Mar 2, 2027", each("settlements", "settlements/6"))
    for (person, button) in [(ana, "Dispute"), (bruno, "Withdraw")] {
      tab = person.open_tab("/partnerships/{id}/{path}")
      expect tab.texts(css(".changes-hands")) == ["The grower takes 230.00 m³ as timber"]
      expect tab.has_text(css(".settlement"), "has been corrected since it was recorded")
      expect tab.is_visible("{button}: {title}") and not tab.is_visible("Confirm: {title}")
    }
  })
}

test "the form shows the lines and the amount for the day that's chosen, and explains mistakes"
    with test_tabs {
  play(() => {
    farm = harvested_farm()
    office = farm.bruno.open_tab("/partnerships/{farm.id}/settlements")
    office.click("Record a settlement")
    expect office.value("Last day") == "2027-03-03"
    for (last_day, price, refusal) in [
      ("2027-03-02", "0", "Write a price from 0.01"),
      ("2027-03-04", "120,50", "The last day has to be before today."),
      ("2027-02-28", "120,50", "There's nothing to settle up to that day."),
    ] {
      office.type("Last day", last_day)
      office.type("Price (R$ per m³)", price)
      office.click("Record the settlement")
      expect office.has_text(css("dialog"), refusal) and entry_count(farm) == 5
    }

    office.type("Last day", "2027-03-02")
    expect office.texts(css("dialog tbody tr > :last-child")) == ["50.00 m³", "180.00 m³"]
    expect office.has_text(css("dialog"), "The mill pays the grower R$ 27,715.00 for 230.00 m³")

    // His own change of day isn't taken for someone else's.
    office.type("Last day", "2027-03-01")
    is_timber = each(false, true)
    if is_timber { office.click("Taken as timber, with no money") }
    shown_first = office.texts(css(".changes-hands"))
    office.click("Record the settlement")
    expect figures(farm, 6) == ([50], 50, if is_timber { none } else { some(6_025) })
    expect office.texts(css(".changes-hands")) == shown_first
    expect not office.is_visible("Record a settlement")
  })
}

test "loads that a correction made alike are both due, and stay so if their settlement is disputed"
    with test_tabs {
  play(() => {
    farm = weeded_farm(three_job_terms())
    Farm { id, ana, bruno } = farm
    agree(farm, measuring(id, "2027-03-03", 54, "Ticket 7"))
    agree(farm, measuring(id, "2027-03-03", 45, "Ticket 7"))
    agree(farm, correcting(id, 5, 54))
    tab = ana.open_tab("/partnerships/{id}/cuttings")
    expect tab.texts(css(".totals dd")) == ["108.00 m³", "50.40 m³", "57.60 m³"]

    tab.click("Settlements")
    tab.click("Record a settlement")
    tab.type("Last day", "2027-03-03")
    tab.type("Price (R$ per m³)", "120,5")
    tab.click("Record the settlement")
    expect figures(farm, 7) == ([25.20, 25.20], 50.40, some(6_073.20))

    bruno.send(Server.answers.dispute(id, 7, "Not paid"))
    wait(5s)
    expect tab.texts(css("tbody .badge")) == ["Disputed"] and tab.is_visible("Record a settlement")
    expect tab.texts(css(".balance dd")) == ["50.40 m³", "0.00 m³", "50.40 m³", "R$ 0.00"]
    tab.click("Mar 3, 2027")
    expect tab.is_visible("“Not paid”")
  })
}

test "a form whose lines have changed is refused, and shows the new ones" with test_tabs {
  set_time_limit(120s)
  play(() => {
    farm = farm_with_207_loads()
    office = farm.bruno.open_tab("/partnerships/{farm.id}/settlements")
    office.click("Record a settlement")
    office.type("Price (R$ per m³)", "120.50")
    expect office.count(css("dialog tbody tr")) == 207
    expect office.is_visible("207 cuttings · 3,726.00 m³")
    expect office.has_text(css("dialog"), "R$ 448,983.00")

    // Either the server stops him, or the page does, since it has heard of the change by then.
    is_heard = each(false, true)
    if not is_heard { office.set_network(:late_request(5s)) }
    if not is_heard { office.click("Record the settlement") }
    farm.ana.send(Server.answers.confirm(farm.id, 211))
    office.set_network(:ok)
    wait(10s)
    if is_heard { office.click("Record the settlement") }
    expect office.has_text(css("dialog"), "has changed") and entry_count(farm) == 211
    expect office.is_visible("208 cuttings · 3,744.00 m³")
    expect office.has_text(css("dialog"), "R$ 451,152.00")

    office.click("Record the settlement")
    expect figures(farm, 212) == (List.filled(208, CubicMeters(18)), 3_744, some(451_152))
    office.click("Settlement up to Mar 3, 2027")
    expect office.count(css("tbody tr")) == 208
  })
}

// The amount is over 2^53 ten-thousandths of a real before it's rounded.
test "the form's amount is exact for the largest loads at the highest price" with test_tabs {
  play(() => {
    farm = signed_farm()
    for load in 1..=11 {
      agree(farm, measuring(farm.id, "2027-03-01", 9_999_999.99, "{load}"))
    }

    move_clock(24h)
    office = farm.bruno.open_tab("/partnerships/{farm.id}/settlements")
    office.click("Record a settlement")
    office.type("Price (R$ per m³)", "9999.99")
    expect office.has_text(css("dialog"), "R$ 1,099,998,898,900.00 for 109,999,999.89 m³")
    office.click("Record the settlement")
    expect figures(farm, 13).2 == 1_099_998_898_900
  })
}
