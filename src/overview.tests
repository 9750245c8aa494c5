import test_tabs { css }
import server/scenarios { becomes_true, move_clock }
import ./answers
import ./helpers/farms { Farm, award, growers_parts, grown_farm, new_farm, signed_farm }
import ./helpers/requests { measuring, proposing }
import ./helpers/samples { felling, four_job_terms, planting }
import ./helpers/users { signed_in }
import ./main { play }
import ./terms { Job, Terms }

with scenarios, test_tabs

test "the figures, the trees, the chart and its table all leave out unconfirmed work" {
  play(() => {
    farm = grown_farm()
    move_clock(48h)
    tab = farm.ana.open_tab("/partnerships/{farm.id}")
    expect tab.texts(css(".owner dd"))
      == ["31.8%", "20 points for the land, and 15 for work", "68.2%", "75 points for work"]
    expect tab.count(css(".tree.grower")) == 32 and tab.count(css(".tree.mill")) == 68

    // March 3 begins two fifths of the way through five days.
    expect tab.attribute(css(".edge"), "d") == "M0 700 H400 V682 H1000"
    expect tab.texts(css(".minimum")) == ["Minimum 30%"]
    expect (tab.attribute(css(".minimum"), "style") else "").contains("bottom: 30%")
    expect tab.texts(css("tbody tr:first-child > *"))
      == ["Mar 3, 2027", "Weeding (2027) Grower +15", "31.8%", "68.2%"]
    expect tab.texts(css("tbody tr > :nth-child(3)")) == ["31.8%", "30%"]

    farm.bruno.send(Server.answers.confirm(farm.id, 4))
    expect becomes_true(
      15s,
      () => tab.attribute(css(".edge"), "d") == "M0 700 H400 V682 H800 V652 H1000",
    )
  })
}

test "years later, it shows that the minimum is holding up the grower's share" {
  play(() => {
    farm = signed_farm()
    for job in [planting, felling] { award(farm, :mill, job) }
    move_clock(24h * 1_000)
    tab = signed_in("Ana").open_tab("/partnerships/{farm.id}")
    expect tab.is_visible("Points alone would give the grower 21.1%, so the 30% minimum applies.")
    expect tab.texts(css(".year")) == ["2028", "2029"]
  })
}

test "each side is shown only what's waiting for its own answer" {
  play(() => {
    Farm { id, ana, bruno } = grown_farm()
    for cut_on in ["2027-03-01", "2027-03-02"] { bruno.send(measuring(id, cut_on, 50)) }
    (tab, office) = (ana.open_tab("/"), bruno.open_tab("/"))
    expect tab.is_visible("2 to answer") and office.is_visible("1 to answer")
    expect tab.texts(css(".cards dd")) == ["31.8%", "68.2%"]
    for screen in [tab, office] { screen.click("Sítio Boa Vista") }
    expect tab.texts(css(".waiting a")) == ["2 cuttings are waiting for your answer"]
    expect office.texts(css(".waiting a")) == ["1 job is waiting for your answer"]
    expect tab.texts(css(`a[href$="cuttings"] .nav-count`)) == ["2"]
  })
}

test "until terms are agreed, it shows the first steps" {
  play(() => {
    Farm { id, ana, bruno } = new_farm()
    _ = bruno.send(proposing(id, none, four_job_terms()))
    tab = ana.open_tab("/partnerships/{id}")
    expect tab.is_visible("Both sides are here")
      and tab.is_visible("Proposed terms are waiting for your answer")
    tab.click(each("Jobs", "Cuttings"))
    expect tab.is_visible("First, both sides have to agree on the terms.")
  })
}

test "an amendment's job earns its points, and the history still starts at the first agreement" {
  play(() => {
    farm = signed_farm()
    move_clock(24h)
    replanting = Job { id: 9, title: "Replanting", year: 2027, points: 5 }
    _ = farm.bruno.send(proposing(farm.id, four_job_terms(), Terms {
      ..four_job_terms(),
      jobs: [replanting],
    }))

    farm.ana.send(Server.answers.confirm(farm.id, 2))
    award(farm, :mill, replanting)
    tab = farm.ana.open_tab("/partnerships/{farm.id}")
    expect tab.attribute(css(".edge"), "d") == "M0 0 H500 V200 H1000"

    for cut_on in ["2027-03-01", "2027-03-02"] { farm.ana.send(measuring(farm.id, cut_on, 10)) }
    expect growers_parts(farm) == [10, 8]
  })
}
