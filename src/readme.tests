// README.md's example, step by step. If a step has to change here, change it there too.
import test_tabs { css, open_tab }
import server/scenarios { wait }
import ./helpers/screens { confirm_on }
import ./helpers/users { join_by_form }
import ./main { play }

with scenarios, test_tabs

test "two newcomers get from joining to a confirmed cutting and its two parts" {
  play(() => {
    (ana, bruno) = (open_tab("/"), open_tab("/", browser: "private"))
    join_by_form(ana, "Ana")
    join_by_form(bruno, "Bruno")

    ana.click("Start a partnership")
    ana.type("Farm or stand", "Boa Vista")
    for field in ["Town and state", "Grower's name", "Mill's name"] { ana.type(field, "Any") }
    ana.type("Hectares", "40")
    for button in ["Grower", "Start", "People"] { ana.click(button) }
    ana.type("Invite to the mill's side", "bruno@example.com")
    ana.click(css(".mill form button"))
    wait(5s)
    for button in ["Accept", "Boa Vista"] { bruno.click(button) }

    for button in ["Agreement", "Propose terms", "Send the proposal"] { ana.click(button) }
    wait(5s)
    bruno.click(css("nav [href$=agreement]"))
    confirm_on(bruno, "Proposed terms")
    wait(5s)

    for tab in [ana, bruno] { tab.click("Jobs") }
    for (worker, witness, job) in [
      (bruno, ana, "Planting (2027)"),
      (ana, bruno, "Weeding (2027)"),
    ] {
      worker.click("We did this: {job}")
      worker.click("Record the job")
      wait(5s)
      confirm_on(witness, job)
    }

    for tab in [ana, bruno] { tab.click("Cuttings") }
    bruno.click("Record a cutting")
    bruno.type("Measured volume (m³)", "54")
    bruno.click("Record the cutting")
    wait(5s)
    ana.click("Confirm the day: March 1, 2027")
    ana.click("Yes, confirm")
    expect ana.texts(css(".cuttings tbody tr > *"))[3..]
      == ["54.00 m³", "41.85 m³", "12.15 m³", "Confirmed"]

    ana.click("Mar 1, 2027")
    expect ana.has_text(css("main"), "The grower held 31 of the 40 points")
  })
}
