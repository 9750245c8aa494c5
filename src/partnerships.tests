import test_tabs { css, open_tab }
import server/scenarios { anonymous }
import ./helpers/farms { Farm, brought_in, new_farm }
import ./helpers/requests { proposing }
import ./helpers/samples { boa_vista, four_job_terms }
import ./helpers/users { join_by_form, joined }
import ./main { play }

with scenarios

test "a newcomer starts a partnership, which nobody else is shown" with test_tabs {
  play(() => {
    tab = open_tab("/")
    join_by_form(tab, "Ana")
    expect tab.has_text(css(".empty"), "You aren't in a partnership yet.")
    tab.click("Start a partnership")
    tab.type("Farm or stand", "Sítio Boa Vista")
    tab.type("Town and state", "Itamarandiba, MG")
    tab.type("Hectares", "0")
    tab.type("Grower's name", "Ana Ribeiro")
    tab.type("Mill's name", "Celulose Rio Claro")
    tab.click("Grower")
    tab.click("Start")
    expect tab.is_visible("Enter the planted area in hectares.")
    tab.type("Hectares", "42.5")
    tab.click("Start")
    expect tab.is_visible("You act for the grower")
    tab.visit("/")
    expect tab.is_visible("Sítio Boa Vista") and tab.is_visible("Itamarandiba, MG · 42.5 ha")

    expect joined("Zeca").send(Server.partnerships.mine()).is_empty()
    expect anonymous().send(Server.partnerships.mine()) fails e and e.kind is :signed_out
  })
}

test "signing out clears every tab" with test_tabs {
  play(() => {
    ana = joined("Ana")
    _ = ana.send(Server.partnerships.start(:grower, boa_vista()))
    tab = ana.open_tab("/")
    ana.open_tab("/").click("Sign out")
    expect tab.is_visible("Sign in") and not tab.is_visible("Sítio Boa Vista")
  })
}

test "either side can correct the details, but not the other's name" with test_tabs {
  play(() => {
    Farm { id, ana, bruno } = new_farm()
    office = bruno.open_tab("/partnerships/{id}")
    office.click("Edit details")
    office.type("Grower's name", "Someone else")
    office.click("Save")
    expect office.is_visible("Only the other side can change its own name.")
    office.type("Grower's name", "Ana Ribeiro")
    office.type("Mill's name", "Rio Claro S.A.")
    office.click("Save")
    expect ana.send(Server.partnerships.one(id)).profile
      == Profile { ..boa_vista(), mill: "Rio Claro S.A." }
  })
}

test "a partnership that's waiting for an answer is listed first" with test_tabs {
  play(() => {
    bruno = joined("Bruno")
    _ = bruno.send(Server.partnerships.start(:mill, Profile { ..boa_vista(), name: "Quiet" }))
    id = bruno.send(Server.partnerships.start(:mill, boa_vista()))
    _ = brought_in(bruno, id, :grower, "Ana").send(proposing(id, none, four_job_terms()))
    expect bruno.open_tab("/").texts(css(".cards h2")) == ["Sítio Boa Vista", "Quiet"]
  })
}
