import test_tabs { css }
import server/scenarios
import ./answers
import ./entries
import ./helpers/farms { Farm, brought_in, entry_count, new_farm, signed_farm, weeded_farm }
import ./helpers/requests { proposing, race }
import ./helpers/samples { four_job_terms, three_job_terms, weeding, with_job }
import ./helpers/screens { confirm_on }
import ./main { play }
import ./terms { Job, JobTitle, Year }

with scenarios

test "terms come into force only when the other side confirms them" {
  play(() => {
    Farm { id, ana, bruno } = new_farm()
    carla = brought_in(bruno, id, :mill, "Carla")
    _ = bruno.send(proposing(id, none, four_job_terms()))
    for colleague in [bruno, carla] {
      expect colleague.send(Server.answers.confirm(id, 1)) fails e
        and e.message == "Your side recorded this, so only the other side can answer it."
    }

    expect ana.send(Server.answers.withdraw(id, 1)) fails e and e.kind is :forbidden
    expect ana.send(Server.agreement.current(id)).in_force is none
    ana.send(Server.answers.confirm(id, 1))
    expect ana.send(Server.agreement.current(id)).in_force?.number == 1
  })
}

test "a proposal that has been replaced can't be confirmed, or overwritten unseen" {
  play(() => {
    Farm { id, ana, bruno } = new_farm()
    _ = bruno.send(proposing(id, none, four_job_terms()))
    _ = bruno.send(proposing(id, four_job_terms(), Terms { ..four_job_terms(), minimum_share: 5 }))
    expect ana.send(Server.answers.confirm(id, 1)) fails e
      and e.message == "Another entry has taken that one's place."
    expect ana.send(proposing(id, four_job_terms(), Terms {
      ..four_job_terms(),
      minimum_share: 40,
    })) fails e and e.code == "changed_elsewhere"
  })
}

test "if both sides propose terms at once, only one proposal waits" {
  play(() => {
    Farm { id, ana, bruno } = new_farm()
    offers = [four_job_terms(), Terms { ..four_job_terms(), minimum_share: 5 }]
    statuses =
      race([(ana, proposing(id, none, offers[0])), (bruno, proposing(id, none, offers[1]))])
    expect statuses.count(it => it == 200) == 1
    first = if statuses[0] == 200 { 0 } else { 1 }
    expect ana.send(Server.entries.list(id)).map(it => (it.subject, it.status))
      == [(:terms(offers[first]), :waiting)]
  })
}

test "an amendment can't touch the land's points or the minimum" {
  play(() => {
    Farm { id, bruno, .. } = signed_farm()
    lowered = each(
      Terms { ..four_job_terms(), minimum_share: 29 },
      Terms { ..four_job_terms(), land_points: 19 },
    )
    expect bruno.send(proposing(id, four_job_terms(), lowered)) fails e
      and e.message.contains("can't change once they're agreed")
  })
}

test "a job can't be listed twice" {
  play(() => {
    Farm { id, ana, .. } = new_farm()
    again = each(Job { ..weeding, id: 9, title: "WEEDING " }, Job { ..weeding, year: 2028 })
    expect ana.send(proposing(id, none, Terms {
      ..four_job_terms(),
      jobs: [weeding, again],
    })) fails e and e.kind is :invalid
  })
}

test "a job can't be listed again under a name that looks the same, or under none" {
  play(() => {
    Farm { id, bruno, .. } = signed_farm()
    twice = "Two jobs in the same year have the same name."
    for (amended, why) in [
      (with_job(four_job_terms(), "Planting\u{200b}"), twice),
      (with_job(four_job_terms(), "Plan ting"), twice),
      (with_job(four_job_terms(), "Plan\u{ad}ting"), twice),
      (with_job(with_job(four_job_terms(), "First weeding"), "First  weeding"), twice),
      (with_job(four_job_terms(), "\u{ad}"), "Name the job, in up to 80 characters."),
    ] {
      expect bruno.send(proposing(id, four_job_terms(), amended)) fails e and e.message == why
    }

    distinct = with_job(with_job(four_job_terms(), "Planting 2"), "Planting", 2028)
    _ = bruno.send(proposing(id, four_job_terms(), distinct))
  })
}

// ## Through the page

test "the two sides haggle over the typical terms, and agree" with test_tabs {
  play(() => {
    Farm { id, ana, bruno } = new_farm()
    office = bruno.open_tab("/partnerships/{id}/agreement")
    office.click("Propose terms")
    office.type("Grower's minimum share (%)", "20")
    office.type("Points for job 1", "0")
    office.click("Send the proposal")
    expect office.is_visible("Enter from 1 to 10,000 points.")
    office.type("Points for job 1", "19")
    office.click("Send the proposal")
    expect office.is_visible("Waiting for the other side")
      and not office.is_visible("Confirm: Proposed terms")

    tab = ana.open_tab("/partnerships/{id}/agreement")
    expect tab.texts(css(".proposal dd")) == ["25 points", "85 points", "20%", "22.7%"]
    tab.click("Dispute: Proposed terms")
    tab.type("What's wrong with it?", "The minimum is too low.")
    tab.click("Send the dispute")
    expect tab.is_visible("Disputed by Ana on Mar 1, 2027")
      and tab.is_visible("“The minimum is too low.”")
    tab.click("Propose changes")
    tab.type("Grower's minimum share (%)", "35")
    tab.click("Send the proposal")

    office.reload()
    confirm_on(office, "Proposed terms")
    expect office.texts(css(".in-force dd")) == ["25 points", "85 points", "35%", "35%"]
    expect office.count(css(".proposal")) == 0
  })
}

test "an amendment shows each job that it adds, changes or drops" with test_tabs {
  play(() => {
    Farm { id, ana, .. } = signed_farm()
    tab = ana.open_tab("/partnerships/{id}/agreement/propose")
    tab.type("Points for job 2", "18")
    tab.click("Remove job 3")
    tab.click("Add a job")
    tab.type("Job 4", "Replanting")
    tab.type("Points for job 4", "7")
    tab.click("Send the proposal")
    expect tab.texts(css(".proposal tbody tr > :first-child")) == [
      "Planting",
      "Weeding Was Weeding (2027), 15 points",
      "Replanting New",
      "Firebreaks Dropped",
      "Felling",
    ]
    expect tab.texts(css(".in-force tbody tr > :last-child")) == ["40", "15", "5", "35"]
    tab.click("Withdraw: Proposed terms")
    expect tab.is_visible("Withdrawn by Ana on Mar 1, 2027")
  })
}

test "a long amendment is totaled whole, and turns its pages apart from the terms in force"
    with test_tabs {
  play(() => {
    jobs = List.filled_by(30, id => Job { id, title: "Job {id + 1}", year: 2027, points: 1 })
    terms = Terms { land_points: 20, minimum_share: 30, jobs }
    Farm { id, ana, bruno } = signed_farm(terms)
    amended = Terms { ..terms, jobs: jobs[..29] + [Job { ..jobs[29], points: 5 }] }
    _ = bruno.send(proposing(id, terms, amended))

    tab = ana.open_tab("/partnerships/{id}/agreement")
    first_page = jobs[..25].map(job => "{job.title}")
    expect tab.texts(css(".proposal dd"))[..2] == ["20 points", "34 points"]
    expect tab.texts(css(".proposal tbody tr > :first-child")) == first_page
    tab.click(css(`.proposal [aria-label*="Next page"]`))
    expect tab.texts(css(".proposal tbody tr > :first-child"))
      == ["Job 26", "Job 27", "Job 28", "Job 29", "Job 30 Was Job 30 (2027), 1 point"]
    expect tab.texts(css(".in-force tbody tr > :first-child")) == first_page
  })
}

test "the terms in force can't be proposed again" with test_tabs {
  play(() => {
    farm = weeded_farm(three_job_terms())
    tab = farm.ana.open_tab("/partnerships/{farm.id}/agreement")
    tab.click("Propose changes")
    tab.click("Send the proposal")
    expect tab.is_visible("Those terms are already in force.") and entry_count(farm) == 3
  })
}

test "a job whose whole name doesn't show is refused at its field" with test_tabs {
  play(() => {
    farm = signed_farm()
    tab = farm.ana.open_tab("/partnerships/{farm.id}/agreement/propose")
    tab.type("Job 2", each("\u{200b}", "\u{ad} \u{3164}"))
    tab.click("Send the proposal")
    expect tab.texts(css(".job-fields .field-error")) == ["Name the job, in up to 80 characters."]
    expect entry_count(farm) == 1
  })
}
