// Nobody sends or confirms terms that changed while they were reading or writing them, until they
// say that they've read them again.
import calls
import test_tabs { BrowserTab, css, role }
import server/scenarios { TestClient, wait }
import ../share/standing { Points }
import ./agreement { confirm_on, planting, proposing, usual_terms, weeding }
import ./answers
import ./main { play }
import ./team { Farm, brought_in, new_farm }
import ./terms { Job, Terms }

with scenarios, test_tabs

// This and `answer` wait until open screens have heard of it.
fn propose(person: TestClient, id: Str, terms: Terms) {
  _ = person.send(proposing(id, person.send(Server.agreement.current(id)).draft, terms))
  wait(5s)
}

fn answer(person: TestClient, call: calls.ExportCall<()>) {
  person.send(call)
  wait(5s)
}

fn usual_terms_with(weeding_points: Points, felling_points: Points) -> Terms {
  felling = Job { ..usual_terms().jobs[2], points: felling_points }
  Terms { ..usual_terms(), jobs: [planting, Job { ..weeding, points: weeding_points }, felling] }
}

// ## Reading a proposal

fn offers_confirm(tab: BrowserTab) -> Bool {
  tab.is_visible(role(:button, "Confirm: Proposed terms"))
}

test "a proposal that arrives on an open screen has to be read first, whatever was there before" {
  play(() => {
    Farm { id, ana, bruno } = new_farm()
    davi = brought_in(ana, id, :grower, "Davi")
    was_waiting = each(true, false)
    propose(bruno, id, usual_terms())
    if not was_waiting { answer(davi, Server.answers.confirm(id, 1)) }
    tab = ana.open_tab("/partnerships/{id}/agreement")
    if was_waiting { answer(davi, Server.answers.confirm(id, 1)) }

    propose(bruno, id, usual_terms_with(5, 45))
    expect tab.is_visible("This is a new proposal, which arrived while you were reading.")
    expect not offers_confirm(tab)
    expect offers_confirm(ana.open_tab("/partnerships/{id}/agreement"))

    tab.click("I've read the new one")
    confirm_on(tab, "Proposed terms")
    expect tab.texts(css(".in-force tbody tr > :last-child")) == ["40", "5", "45"]
  })
}
