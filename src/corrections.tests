import calls
import test_tabs { css }
import server/scenarios { move_clock }
import ../share/standing { CubicMeters, Division }
import ./answers
import ./cuttings
import ./entries
import ./entry { Cutting, Reason, Volume }
import ./helpers/farms { Farm, agree, brought_in, harvested_farm, load_a, load_b, totals }
import ./helpers/requests { correcting, measuring, race }
import ./helpers/samples { day }
import ./helpers/screens { confirm_on }
import ./main { play }

with scenarios

test "a correction counts once it's confirmed, by the work that counted on the cutting's date" {
  play(() => {
    farm = harvested_farm()
    Farm { id, ana, bruno } = farm
    bruno.send(correcting(id, load_b, 54))
    expect totals(farm) == (230, 460)
    expect bruno.send(Server.answers.confirm(id, 6)) fails e and e.kind is :forbidden
    expect ana.send(correcting(id, load_b, 45)) fails e
      and e.message == "A correction of that cutting is already waiting."

    ana.send(Server.answers.confirm(id, 6))
    statement = ana.send(Server.cuttings.statement(id, load_b))
    expect statement.divided.division == Division { grower: 18, mill: 36, top_up: 0 }
    expect statement.left_out.map(it => it.number) == [3]
    expect totals(farm) == (68, 136)
    expect ana.send(Server.entries.one(id, load_b)).subject
      == :cutting(Cutting { cut_on: day("2027-03-02"), volume: 540, note: "" })

    expect bruno.send(correcting(id, load_b, 54)) fails e
      and e.message == "That's the volume that it has now."
    expect bruno.send(measuring(id, "2027-03-02", 54)) fails e
      and e.message.contains("already recorded")
    bruno.send(measuring(id, "2027-03-02", 540))

    agree(farm, correcting(id, load_b, 540))
    expect totals(farm) == (230, 460)
  })
}

test "a struck-out cutting counts for nothing, can't be corrected, and may be recorded again" {
  play(() => {
    farm = harvested_farm()
    Farm { id, ana, bruno } = farm
    ana.send(correcting(id, load_a, none))
    bruno.send(Server.answers.confirm(id, 6))
    expect totals(farm) == (180, 360)
    expect ana.send(Server.cuttings.statement(id, load_a)).left_out.map(it => it.number) == [3]
    for volume in [some(Volume(150)), some(Volume(15)), none] {
      expect ana.send(correcting(id, load_a, volume)) fails e and e.message.contains("struck out")
    }

    // Entry 7 is that cutting, which is waiting. The rest aren't cuttings.
    ana.send(measuring(id, "2027-03-01", 150))
    for number in [7, 2, 1, 6, 8, 0, Int.min_value(), Int.max_value()] {
      expect bruno.send(correcting(id, number, 15)) fails e
        and e.message == "Only a confirmed cutting can be corrected."
    }
  })
}

test "a correction that's disputed or withdrawn changes nothing, and may be recorded again" {
  play(() => {
    farm = harvested_farm()
    Farm { id, ana, bruno } = farm
    bruno.send(correcting(id, load_b, none))
    ana.send(Server.answers.dispute(id, 6, "It was hauled."))
    bruno.send(correcting(id, load_b, 54))
    bruno.send(Server.answers.withdraw(id, 7))
    bruno.send(correcting(id, load_b, 54))
    bruno.send(correcting(id, load_a, 15))
    expect totals(farm) == (230, 460)
  })
}

test "of corrections to one cutting that are sent at once, only one waits" {
  play(() => {
    Farm { id, ana, bruno } = harvested_farm()
    carla = brought_in(bruno, id, :mill, "Carla")
    statuses = race([
      (ana, correcting(id, load_b, 54)),
      (bruno, correcting(id, load_b, 45)),
      (carla, correcting(id, load_b, none)),
    ])
    expect statuses.sorted() == [200, 400, 400]
  })
}

// ## Through the page

test "one side corrects a load on its statement, and the other is shown what that would change"
    with test_tabs {
  play(() => {
    Farm { id, ana, bruno } = harvested_farm()
    office = bruno.open_tab("/partnerships/{id}/cuttings/{load_b}")
    office.click("Correct")
    office.type("Reason", "A zero too many")
    for (typed, refusal) in [("1.054", "with no mark"), ("540", "the volume that it has now")] {
      office.type("Correct volume (m³)", typed)
      office.click("Record the correction")
      expect office.has_text(css("dialog"), refusal)
    }

    office.type("Correct volume (m³)", "54")
    expect office.texts(css("dialog dd")) == ["18.00 m³", "36.00 m³"]
    office.click("Record the correction")
    expect office.is_visible("Waiting for the other side") and not office.is_visible("Correct")

    tab = ana.open_tab("/")
    expect tab.is_visible("1 to answer")
    tab.visit("/partnerships/{id}")
    expect tab.texts(css("nav [href$=cuttings] .nav-count")) == ["1"]
    tab.click("1 correction is waiting for your answer")
    expect tab.is_visible("If confirmed, the cutting goes from 540.00 m³ to 54.00 m³.")
    expect tab.texts(css(".correction dd")) == ["18.00 m³", "36.00 m³"]
    expect tab.texts(css(".totals dd")) == ["690.00 m³", "230.00 m³", "460.00 m³"]
    confirm_on(tab, "Correction of cutting no. 5 to 54.00 m³")
    expect tab.texts(css(".totals dd")) == ["204.00 m³", "68.00 m³", "136.00 m³"]
    expect tab.texts(css("tbody tr:first-child > *"))
      == ["No. 5", "Mar 2, 2027", "", "54.00 m³", "18.00 m³", "36.00 m³", "Confirmed Corrected"]
  })
}

test "a statement has its number, its first volume, each correction and the work that was left out"
    with test_tabs {
  play(() => {
    farm = harvested_farm()
    Farm { id, ana, bruno } = farm
    bruno.send(correcting(id, load_b, 5.4))
    ana.send(Server.answers.dispute(id, 6, "Still wrong"))
    agree(farm, correcting(id, load_b, 45))
    agree(farm, correcting(id, load_a, 15))
    agree(farm, correcting(id, load_b, 54))

    tab = ana.open_tab("/partnerships/{id}/cuttings/{load_b}")
    expect tab.texts(css("h1")) == ["Cutting of 54.00 m³"]
    expect tab.has_text(css("main > header"), "No. 5 · March 2, 2027")
    expect tab.is_visible("First recorded as 540.00 m³.")
    expect tab.texts(css(".division dd")) == ["18.00 m³", "36.00 m³"]
    expect tab.texts(css(".correction h3"))
      == ["5.40", "45.00", "54.00"].map(volume => "Correction of cutting no. 5 to {volume} m³")
    expect tab.has_text(css(".correction:first-child"), "Disputed by Ana on Mar 4, 2027")
    expect tab.texts(css(".correction:last-child .address"))
      == ["bruno@example.com", "ana@example.com"]
    expect tab.texts(css(".left-out .side-tag")) == ["Grower · Weeding (2027)"]

    tab.visit("/partnerships/{id}/logbook")
    expect tab.is_visible("Cutting of 540.00 m³")
    tab.click("Correction of cutting no. 4 to 15.00 m³")
    expect tab.is_visible("First recorded as 150.00 m³.")
  })
}

test "a struck-out cutting is marked and has no division, but keeps its left-out work"
    with test_tabs {
  play(() => {
    Farm { id, ana, bruno } = harvested_farm()
    tab = ana.open_tab("/partnerships/{id}/cuttings/{load_a}")
    tab.click("Correct")
    tab.click("Strike it out")
    tab.type("Reason", "It was cut on the 2nd")
    tab.click("Record the correction")

    office = bruno.open_tab("/partnerships/{id}/cuttings")
    expect office.is_visible("If confirmed, this cutting of 150.00 m³ counts for nothing.")
    confirm_on(office, "Striking out of cutting no. 4")
    expect office.texts(css("tbody tr:last-child > *"))
      == ["No. 4", "Mar 1, 2027", "", "—", "—", "—", "Confirmed Struck out"]

    tab.reload()
    expect tab.is_visible("Struck out") and tab.is_visible("First recorded as 150.00 m³.")
    expect tab.count(css(".division")) == 0 and not tab.is_visible("Correct")
    expect tab.texts(css(".left-out .side-tag")) == ["Grower · Weeding (2027)"]
    expect tab.is_visible("1 job was claimed but not confirmed by this date, so it doesn't count.")
  })
}
