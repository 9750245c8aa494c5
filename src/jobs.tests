import test_tabs { css }
import server/scenarios { becomes_true, kill, move_clock, start, wait }
import ./answers
import ./helpers/farms { Farm, award, brought_in, new_farm, signed_farm }
import ./helpers/requests { claiming, proposing, race }
import ./helpers/samples { felling, firebreaks, four_job_terms, planting, weeding }
import ./helpers/screens { confirm_on }
import ./helpers/users { signed_in }
import ./main { play }
import ./terms { Terms }

with scenarios

fn listed(farm: Farm, job: Job) -> ListedJob {
  all_jobs = farm.ana.send(Server.jobs.list(farm.id))
  all_jobs.first_where(it => it.job.id == job.id) else panic("it's in the agreement")
}

test "neither the worker nor a colleague can confirm work, and a stranger can't find it" {
  play(() => {
    farm = signed_farm()
    carla = brought_in(farm.bruno, farm.id, :mill, "Carla")
    farm.bruno.send(claiming(farm.id, planting))
    confirming = Server.answers.confirm(farm.id, 2)
    expect farm.bruno.send(confirming) fails e and e.kind is :forbidden
    expect carla.send(confirming) fails e and e.kind is :forbidden
    expect signed_in("admin").send(confirming) fails e and e.kind is :not_found
    expect carla.send(claiming(farm.id, planting)) fails e
      and e.message == "Your side has already recorded that job."
    expect listed(farm, planting).progress is :claimed(:mill)
    farm.ana.send(confirming)
    expect listed(farm, planting).progress is :awarded(:mill)
  })
}

test "an award is final" {
  play(() => {
    farm = signed_farm()
    award(farm, :mill, planting)
    for person in [farm.ana, farm.bruno] {
      expect person.send(claiming(farm.id, planting)) fails e
        and e.message == "That job's points have already been awarded."
      for call in [Server.answers.withdraw(farm.id, 2), Server.answers.dispute(farm.id, 2, "No")] {
        expect person.send(call) fails e and e.message == "That has already been confirmed."
      }
    }
  })
}

test "if both sides claim a job and confirm each other at once, only one is awarded it" {
  play(() => {
    farm = signed_farm()
    Farm { id, ana, bruno } = farm
    for person in [ana, bruno] { person.send(claiming(id, weeding)) }
    expect listed(farm, weeding).progress is :contested

    statuses = race([(ana, Server.answers.confirm(id, 3)), (bruno, Server.answers.confirm(id, 2))])
    expect statuses.count(it => it == 200) == 1
    expect listed(farm, weeding).claims.map(it => it.status.name).sorted()
      == ["confirmed", "superseded"]
  })
}

test "a confirmation is saved once, even if the server crashes or its disk fails" {
  play(() => {
    farm = signed_farm()
    for person in [farm.ana, farm.bruno] { person.send(claiming(farm.id, weeding)) }
    same_call = farm.bruno.with_header("idempotency-key", "k1")
    _ = simulate(() => same_call.post_call(Server.answers.confirm(farm.id, 2)))
    same_call.send(Server.answers.confirm(farm.id, 2))
    kill()
    start([])
    expect listed(farm, weeding).claims.map(it => it.status) == [:confirmed, :superseded]
  })
}

test "work that's disputed can be recorded again" {
  play(() => {
    farm = signed_farm()
    farm.ana.send(claiming(farm.id, weeding))
    farm.bruno.send(Server.answers.dispute(farm.id, 2, "The lower field isn't done."))
    expect listed(farm, weeding).progress is :open
    award(farm, :grower, weeding)
  })
}

test "only an agreed job can be claimed, and only for its agreed points" {
  play(() => {
    Farm { id, ana, bruno } = new_farm()
    _ = ana.send(proposing(id, none, four_job_terms()))
    expect ana.send(claiming(id, weeding)) fails e
      and e.message == "That job isn't in the agreement."
    bruno.send(Server.answers.confirm(id, 1))
    expect ana.send(claiming(id, Job { ..weeding, points: 900 })) fails e
      and e.code == "changed_elsewhere"
  })
}

test "work can't be dated tomorrow, even when it's already tomorrow in UTC" {
  play(() => {
    Farm { id, ana, .. } = signed_farm()
    move_clock(17h)
    expect ana.send(claiming(id, weeding, "2027-03-02")) fails e
      and e.message == "That day hasn't come yet."
    expect ana.send(claiming(id, weeding, "0027-03-01")) fails e and e.message == "Check the year."
    move_clock(1h)
    ana.send(claiming(id, weeding, "2027-03-02"))
  })
}

test "an amendment can't change a job that's been claimed, even after it was proposed" {
  play(() => {
    Farm { id, ana, bruno } = signed_farm()
    cheaper = Terms { ..four_job_terms(), jobs: [planting, Job { ..weeding, points: 1 }] }
    _ = bruno.send(proposing(id, four_job_terms(), cheaper))
    ana.send(claiming(id, weeding))
    refusal = "Work has been recorded for Weeding (2027), so that job can't be changed or dropped."
    expect ana.send(Server.answers.confirm(id, 2)) fails e and e.message == refusal
    expect bruno.send(proposing(id, cheaper, Terms { ..cheaper, jobs: [planting] })) fails e
      and e.message == refusal
  })
}

test "a job is either claimed or dropped, if both are tried at once" {
  play(() => {
    Farm { id, ana, bruno } = signed_farm()
    _ = ana.send(proposing(id, four_job_terms(), Terms { ..four_job_terms(), jobs: [planting] }))
    statuses = race([(ana, claiming(id, weeding)), (bruno, Server.answers.confirm(id, 2))])
    expect statuses.sorted() == [200, 400]
    found = ana.send(Server.jobs.list(id)).first_where(it => it.job == weeding)
    expect found?.progress
      == if statuses[0] == 200 { some(Progress.claimed(:grower)) } else { none }
  })
}

test "a claim that came to nothing doesn't stop its job from being amended" {
  play(() => {
    Farm { id, ana, bruno } = signed_farm()
    ana.send(claiming(id, weeding))
    if each(true, false) {
      ana.send(Server.answers.withdraw(id, 2))
    } else {
      bruno.send(Server.answers.dispute(id, 2, "It wasn't done."))
    }

    amended = Terms { ..four_job_terms(), jobs: [planting, Job { ..weeding, points: 1 }] }
    _ = bruno.send(proposing(id, four_job_terms(), amended))
    ana.send(Server.answers.confirm(id, 3))
    expect ana.send(Server.jobs.list(id)).map(it => it.job) == amended.jobs
  })
}

// ## Through the page

test "the grower records a job, and the mill sees what it's worth and confirms it" with test_tabs {
  play(() => {
    farm = signed_farm()
    award(farm, :mill, planting)
    address = "/partnerships/{farm.id}/jobs"
    (tab, office) = (farm.ana.open_tab(address), farm.bruno.open_tab(address))
    tab.click("We did this: Weeding (2027)")
    expect tab.value("Finished on") == "2027-03-01"
    tab.type("Finished on", "2027-03-09")
    tab.type("Note (optional)", "By hoe, both fields")
    tab.click("Record the job")
    expect tab.is_visible("That day hasn't come yet.")
    tab.type("Finished on", "2027-02-09")
    tab.click("Record the job")
    expect not tab.is_visible("Confirm: Weeding (2027)")
      and not tab.is_visible("We did this: Weeding (2027)")

    expect becomes_true(15s, () => office.is_visible("“By hoe, both fields”"))
    expect office.is_visible("Done by the grower on Feb 9, 2027 · 15 points")
    expect office.is_visible("If confirmed, the grower's share goes from 33.3% to 46.7%.")
    confirm_on(office, "Weeding (2027)")
    expect office.texts(css("tbody tr:last-child > *"))[..5]
      == ["Weeding", "2027", "15", "Done by the grower", "Mar 1, 2027"]
  })
}

test "the list shows how far each job has got" with test_tabs {
  play(() => {
    Farm { id, ana, bruno } = signed_farm()
    ana.send(claiming(id, firebreaks))
    bruno.send(Server.answers.dispute(id, 2, "Overgrown"))
    for job in [planting, weeding] { bruno.send(claiming(id, job)) }
    for job in [weeding, felling] { ana.send(claiming(id, job)) }
    tab = ana.open_tab("/partnerships/{id}/jobs")
    expect tab.texts(css("tbody tr > :nth-child(4)"))
      == ["Claimed by the mill", "Claimed by both", "To do", "Claimed by the grower"]
    expect tab.is_visible("Last claim disputed: “Overgrown”")
    expect tab.has_text(css(".mill .alert"), "Confirming this gives up your side's claim.")
    confirm_on(tab, "Weeding (2027)")
    expect tab.texts(css(".cards h3")) == ["Planting (2027)", "Felling (2033)"]
  })
}

test "a job is recorded once, whatever the network does" with test_tabs {
  play(() => {
    farm = signed_farm()
    tab = farm.ana.open_tab("/partnerships/{farm.id}/jobs")
    tab.click("We did this: Weeding (2027)")
    tab.set_network(each(:lost_request(1), :lost_reply(1), :repeat(5s)))
    tab.click("Record the job")
    wait(45s)
    expect listed(farm, weeding).claims.size == 1 and not tab.is_visible("Record the job")
  })
}

test "someone who confirms work that has just been withdrawn is told so" with test_tabs {
  play(() => {
    farm = signed_farm()
    farm.ana.send(claiming(farm.id, weeding))
    office = farm.bruno.open_tab("/partnerships/{farm.id}/jobs")
    office.set_network(:late_request(2s))
    confirm_on(office, "Weeding (2027)")
    farm.ana.send(Server.answers.withdraw(farm.id, 2))
    expect becomes_true(10s, () => office.is_visible("That has been withdrawn."))
    expect listed(farm, weeding).progress is :open
  })
}
