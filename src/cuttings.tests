import test_tabs { css }
import server/scenarios { move_clock, wait }
import ../share/side { Side }
import ./answers
import ./entry { Status, Volume }
import ./helpers/farms { Farm, agree, award, growers_parts, grown_farm, signed_farm, weeded_farm }
import ./helpers/requests { claiming, measuring, race }
import ./helpers/samples { boa_vista, felling, firebreaks, planting, three_job_terms, weeding }
import ./helpers/screens { confirm_on }
import ./main { play }
import ./partnerships

with scenarios

test "a cutting counts work that's confirmed until midnight in Brasília, and none after" {
  play(() => {
    farm = signed_farm()
    award(farm, :mill, planting)
    farm.bruno.send(measuring(farm.id, "2027-03-01", 150))
    farm.ana.send(Server.answers.confirm(farm.id, 3))
    expect growers_parts(farm) == [50]

    move_clock(17h + 50m)
    award(farm, :grower, weeding)
    expect growers_parts(farm) == [70]

    move_clock(20m)
    award(farm, :grower, felling)
    expect growers_parts(farm) == [70]
  })
}

test "a clock that's set back doesn't reopen a division that was final" {
  play(() => {
    farm = signed_farm()
    award(farm, :mill, planting)
    farm.ana.send(claiming(farm.id, weeding))
    move_clock(24h)
    farm.bruno.send(measuring(farm.id, "2027-03-01", 150))

    move_clock(-24h)
    confirming = Server.answers.confirm(farm.id, 3)
    expect farm.bruno.send(confirming) fails e and e.message.contains("The server's date")
    expect growers_parts(farm) == [50]

    move_clock(24h)
    farm.bruno.send(confirming)
    expect growers_parts(farm) == [50]
  })
}

test "a clock that ran fast for a while doesn't hold up work that changes no final division" {
  play(() => {
    farm = signed_farm()
    farm.bruno.send(measuring(farm.id, "2027-03-01", 150))
    move_clock(24h * 20)
    farm.ana.send(Server.answers.confirm(farm.id, 2))
    move_clock(-24h * 19)
    award(farm, :mill, planting)
    expect growers_parts(farm) == [150]
  })
}

test "a cutting that's recorded late is divided as of its own date" {
  play(() => {
    farm = signed_farm()
    award(farm, :mill, planting)
    move_clock(48h)
    award(farm, :grower, weeding)
    for cut_on in ["2027-03-03", "2027-03-02"] { farm.ana.send(measuring(farm.id, cut_on, 150)) }
    expect growers_parts(farm) == [50, 70]
  })
}

test "a cutting needs agreed terms, and a date from then until today" {
  play(() => {
    Farm { id, ana, .. } = signed_farm()
    expect ana.send(measuring(id, "2027-02-28", 9)) fails e
      and e.message == "That's before the terms were agreed."
    expect ana.send(measuring(id, each("2027-03-02", "9999-12-31"), 9)) fails e
      and e.message == "That day hasn't come yet."

    unsigned_id = ana.send(Server.partnerships.start(:grower, boa_vista()))
    expect ana.send(measuring(unsigned_id, "2027-03-01", 9)) fails e
      and e.message == "First, both sides have to agree on the terms."
  })
}

test "a side can't confirm its own measurement, and the same timber isn't recorded twice" {
  play(() => {
    Farm { id, ana, bruno } = signed_farm()
    bruno.send(measuring(id, "2027-03-01", 54, "Truck 1"))
    expect bruno.send(Server.answers.confirm(id, 2)) fails e and e.kind is :forbidden
    expect ana.send(
      measuring(id, "2027-03-01", 54, each("", " ", "Truck 1", "Truck 1 ", "TRUCK 1"))
    ) fails e and e.message.contains("already recorded")
    ana.send(measuring(id, "2027-03-01", 54, "Truck 2"))
  })
}

test "spaces and characters that don't show don't tell two cuttings apart" {
  play(() => {
    Farm { id, ana, bruno } = signed_farm()
    move_clock(48h)
    bruno.send(measuring(id, "2027-03-03", 54, "Ticket 7"))
    for note in ["ticket7", "Ticket  7", "Ticket 7\u{200b}", "\u{200b}", "\u{ad}"] {
      expect ana.send(measuring(id, "2027-03-03", 54, note)) fails e
        and e.message.contains("already recorded")
    }

    ana.send(measuring(id, "2027-03-03", 54, "Ticket 8"))
  })
}

test "if both sides record the same cutting at once, it's there only once" {
  play(() => {
    Farm { id, ana, bruno } = signed_farm()
    recording = measuring(id, "2027-03-01", 54)
    expect race([(ana, recording), (bruno, recording)]).sorted() == [200, 400]
    expect ana.send(Server.cuttings.harvest(id)).cuttings.size == 1
  })
}

test "a cutting that was disputed or withdrawn can be recorded again, but not once it's confirmed" {
  play(() => {
    Farm { id, ana, bruno } = signed_farm()
    recording = measuring(id, "2027-03-01", 54, "Truck 1")
    bruno.send(recording)
    ana.send(Server.answers.dispute(id, 2, "I wasn't there."))
    bruno.send(recording)
    bruno.send(Server.answers.withdraw(id, 3))
    bruno.send(recording)
    ana.send(Server.answers.confirm(id, 4))
    expect bruno.send(recording) fails e and e.message.contains("already recorded")
    expect ana.send(Server.cuttings.harvest(id)).grower_total == 54
  })
}

test "a job that both sides claim is left out once, and one done afterward isn't missed" {
  play(() => {
    Farm { id, ana, bruno } = signed_farm()
    move_clock(24h)
    for person in [ana, bruno] { person.send(claiming(id, weeding, "2027-03-01")) }
    ana.send(claiming(id, planting, "2027-03-02"))
    ana.send(measuring(id, "2027-03-01", 10))
    expect ana.send(Server.cuttings.harvest(id)).cuttings[0].jobs_left_out == 1
  })
}

test "work that was disputed isn't said to have missed a cutting" {
  play(() => {
    Farm { id, ana, bruno } = signed_farm()
    ana.send(claiming(id, weeding))
    bruno.send(Server.answers.dispute(id, 2, "It wasn't done."))
    ana.send(measuring(id, "2027-03-01", 10))
    expect ana.send(Server.cuttings.statement(id, 3)).left_out.is_empty()
  })
}

// The mill's planting and a cutting of 150 m³ are confirmed on March 1. The cutting is entry 3.
fn cut_farm() -> Farm {
  farm = signed_farm()
  award(farm, :mill, planting)
  farm.bruno.send(measuring(farm.id, "2027-03-01", 150))
  farm.ana.send(Server.answers.confirm(farm.id, 3))
  farm
}

// The entries that the statement lists as left out, and its count of jobs.
fn left_out(farm: Farm) -> (List<(Int, Side, Status)>, Int) {
  Statement { divided, left_out: listed, .. } = farm.ana.send(Server.cuttings.statement(farm.id, 3))
  expect divided.division.grower == 50 and divided.division.mill == 100
  expect farm.bruno.send(Server.cuttings.harvest(farm.id)).cuttings == [divided]
  (listed.map(it => (it.number, it.recorded.side, it.status)), divided.jobs_left_out)
}

test "work that was waiting when a cutting's day ended stays listed after a late dispute" {
  play(() => {
    farm = cut_farm()
    farm.ana.send(claiming(farm.id, weeding, "2027-03-01"))
    move_clock(72h)
    farm.bruno.send(Server.answers.dispute(farm.id, 4, "Not done"))
    expect left_out(farm) == ([(4, :grower, :disputed)], 1)

    move_clock(24h)
    farm.ana.send(claiming(farm.id, weeding, "2027-02-20"))
    expect left_out(farm) == ([(4, :grower, :disputed), (5, :grower, :waiting)], 1)
  })
}

test "work that wasn't waiting at midnight in Brasília is listed only while it stands" {
  play(() => {
    farm = cut_farm()
    farm.ana.send(claiming(farm.id, weeding, "2027-03-01"))
    move_clock(17h + 50m)
    farm.bruno.send(Server.answers.dispute(farm.id, 4, "Not done"))
    expect left_out(farm) == ([], 0)

    move_clock(20m)
    farm.ana.send(claiming(farm.id, firebreaks, "2027-02-20"))
    expect left_out(farm) == ([(5, :grower, :waiting)], 1)
    farm.ana.send(Server.answers.withdraw(farm.id, 5))
    expect left_out(farm) == ([], 0)
  })
}

test "both sides' claims to a job stay listed when one is confirmed late" {
  play(() => {
    farm = cut_farm()
    for person in [farm.ana, farm.bruno] { person.send(claiming(farm.id, weeding, "2027-03-01")) }
    move_clock(72h)
    farm.bruno.send(Server.answers.confirm(farm.id, 4))
    expect left_out(farm) == ([(4, :grower, :confirmed), (5, :mill, :superseded)], 1)
  })
}

// ## Through the page

test "the form shows the division for the day that's chosen, and explains mistakes" with test_tabs {
  play(() => {
    farm = grown_farm()
    office = farm.bruno.open_tab("/partnerships/{farm.id}/cuttings")
    expect office.is_visible("Nothing has been cut yet.")
    office.click("Record a cutting")
    office.type("Measured volume (m³)", "1.100")
    office.click("Record the cutting")
    expect office.has_text(css("dialog"), "with no mark between the thousands")
    office.type("Measured volume (m³)", "1100,00")
    office.type("Cut on", "2027-03-03")
    expect office.texts(css("dialog dd")) == ["350.00 m³", "750.00 m³"]
    office.type("Cut on", "2027-02-02")
    office.click("Record the cutting")
    expect office.has_text(css("dialog"), "That's before the terms were agreed.")
    office.type("Cut on", "2027-03-02")
    expect office.texts(css("dialog dd")) == ["330.00 m³", "770.00 m³"]
    office.click("Record the cutting")

    tab = farm.ana.open_tab("/partnerships/{farm.id}/cuttings")
    expect tab.is_visible(
      "2 jobs were claimed but not confirmed by this date, so they don't count."
    )
    confirm_on(tab, "Cutting of 1,100.00 m³")
    expect tab.texts(css(".totals dd")) == ["1,100.00 m³", "330.00 m³", "770.00 m³"]
  })
}

test "the totals add up only the confirmed cuttings" with test_tabs {
  play(() => {
    Farm { id, ana, bruno } = grown_farm()
    bruno.send(measuring(id, "2027-03-03", 220))
    bruno.send(measuring(id, "2027-03-01", 100, "Ticket 7"))
    for volume in [CubicMeters.units(1100), 22, 33] {
      bruno.send(measuring(id, "2027-03-03", volume))
    }

    for number in [6, 7] { ana.send(Server.answers.confirm(id, number)) }
    ana.send(Server.answers.dispute(id, 9, "Wrong ticket"))
    bruno.send(Server.answers.withdraw(id, 10))

    tab = ana.open_tab("/partnerships/{id}/cuttings")
    expect tab.texts(css(".totals dd")) == ["320.00 m³", "100.00 m³", "220.00 m³"]
    expect tab.texts(css(".cuttings tbody tr > :nth-child(5)"))
      == ["—", "3.50 m³", "70.00 m³", "30.00 m³"]
    expect tab.texts(css(".cuttings tbody tr:last-child > *"))
      == ["No. 7", "Mar 1, 2027", "Ticket 7", "100.00 m³", "30.00 m³", "70.00 m³", "Confirmed"]
    expect tab.has_text(css(".day"), "this division is final at midnight")
  })
}

test "the list has 25 cuttings to a page, under the total of them all" with test_tabs {
  play(() => {
    farm = signed_farm()
    for load in 1..=26 {
      agree(farm, measuring(farm.id, "2027-03-01", 10, "Ticket {load}"))
    }

    tab = farm.ana.open_tab("/partnerships/{farm.id}/cuttings")
    notes = css(".cuttings tbody tr > :nth-child(3)")
    expect tab.texts(notes) == List.filled_by(25, at => "Ticket {26 - at}")
    expect tab.texts(css(".totals dd"))[0] == "260.00 m³"
    tab.click("Next page")
    expect tab.texts(notes) == ["Ticket 1"]
  })
}

test "a withdrawn cutting's statement has no division, and can only be printed" with test_tabs {
  play(() => {
    Farm { id, ana, bruno } = weeded_farm(three_job_terms())
    bruno.send(measuring(id, "2027-03-03", 60))
    bruno.send(Server.answers.withdraw(id, 4))
    for person in [ana, bruno] {
      tab = person.open_tab("/partnerships/{id}/cuttings/4")
      expect tab.texts(css("main .badge")) == ["Withdrawn"] and tab.count(css(".division")) == 0
      expect tab.texts(css("main button")) == ["Print"]
    }
  })
}

test "a statement lists the work that counted, the work that didn't, and the top-up"
    with test_tabs {
  play(() => {
    Farm { id, ana, bruno } = grown_farm()
    bruno.send(measuring(id, "2027-03-02", 950))
    tab = ana.open_tab("/partnerships/{id}/cuttings")
    tab.click(css(".day a", text: "No. 6"))
    expect tab.texts(css(".division dt")) == ["Grower · 30%", "Mill · 70%"]
    expect tab.texts(css(".division dd")) == ["285.00 m³", "665.00 m³"]
    expect (tab.attribute(css(".share-bar > .grower"), "style") else "").contains("width: 30")
    expect not tab.has_text(css("main"), "final at midnight")
    expect tab.is_visible("The 30% minimum adds 85.00 m³ to what the grower's points would give.")
    expect tab.has_text(css("main"), "The grower held 20 of the 95 points")
    expect tab.texts(css(".side-card.grower .number")) == ["20", "20 points"]
    expect tab.texts(css(".side-card.mill .number")) == ["40", "35", "75 points"]
    expect tab.texts(css(".left-out small")) == ["Waiting", "Confirmed by Bruno on Mar 3, 2027"]
    tab.visit("/partnerships/{id}/cuttings/2")
    expect tab.is_visible("There's no such cutting.")
  })
}

test "each line of the work that was left out says whose it was, and what became of it"
    with test_tabs {
  play(() => {
    Farm { id, ana, bruno } = cut_farm()
    for job in [weeding, firebreaks, felling] { ana.send(claiming(id, job, "2027-03-01")) }
    bruno.send(claiming(id, firebreaks, "2027-03-01"))
    move_clock(72h)
    bruno.send(Server.answers.dispute(id, 4, "Not done"))
    bruno.send(Server.answers.confirm(id, 5))
    ana.send(Server.answers.withdraw(id, 6))

    tab = ana.open_tab("/partnerships/{id}/cuttings/3")
    expect tab.texts(css(".left-out .side-tag")) == [
      "Grower · Weeding (2027)",
      "Grower · Firebreaks (2028)",
      "Grower · Felling (2033)",
      "Mill · Firebreaks (2028)",
    ]
    expect tab.texts(css(".left-out small")) == [
      "Disputed by Bruno on Mar 4, 2027", "“Not done”", "Confirmed by Bruno on Mar 4, 2027",
      "Withdrawn by Ana on Mar 4, 2027", "Superseded on Mar 4, 2027",
    ]
    expect tab.texts(css(".left-out h2")) == ["Claimed, but not confirmed by this date"]
    expect tab.is_visible(
      "3 jobs were claimed but not confirmed by this date, so they don't count."
    )
    expect tab.texts(css(".division dd")) == ["50.00 m³", "100.00 m³"]
  })
}

test "someone who confirms a cutting that was swapped as they read it is shown its real date"
    with test_tabs {
  play(() => {
    Farm { id, ana, bruno } = grown_farm()
    bruno.send(measuring(id, "2027-03-03", 1100))
    tab = ana.open_tab("/partnerships/{id}/cuttings")
    bruno.send(Server.answers.withdraw(id, 6))
    bruno.send(measuring(id, "2027-03-01", 1100))
    wait(5s)
    tab.click("Confirm: Cutting of 1,100.00 m³")
    expect tab.has_text(css("dialog"), "Mar 1, 2027")
  })
}
