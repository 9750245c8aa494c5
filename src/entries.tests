import test_tabs { css }
import server/scenarios
import ./answers
import ./cuttings { grown_farm, measuring }
import ./main { play }
import ./team { Farm }

with scenarios, test_tabs

fn farm_with_dispute() -> Farm {
  farm = grown_farm()
  farm.bruno.send(measuring(farm.id, "2027-03-02", 1250.5, "Ticket 7"))
  farm.ana.send(Server.answers.dispute(farm.id, 6, "It was 1305"))
  farm
}

test "the logbook lists every entry, newest first, and leads to the terms" {
  play(() => {
    farm = farm_with_dispute()
    tab = farm.bruno.open_tab("/partnerships/{farm.id}/logbook")
    expect tab.texts(css("tbody .badge"))
      == ["Disputed", "Confirmed", "Waiting", "Confirmed", "Confirmed", "Confirmed"]
    expect tab.texts(css("tbody .side-tag"))
      == ["Mill", "Grower", "Grower", "Mill", "Mill", "Grower"]
    expect tab.texts(css("tbody tr:first-child small"))
      == ["Mar 2, 2027 · Ticket 7", "Bruno", "Ana, Mar 3, 2027", "“It was 1305”"]
    tab.click("Proposed terms")
    expect tab.texts(css(".stats dd")) == ["20 points", "95 points", "30%", "30%"]
  })
}

test "the logbook can be downloaded as a spreadsheet" {
  play(() => {
    farm = farm_with_dispute()
    tab = farm.ana.open_tab("/partnerships/{farm.id}/logbook")
    tab.click("Download a copy")
    unquoted = tab.downloads()[0].body.utf8_lossy().replace(`"`, "")
    lines = unquoted.lines()
    expect lines.size == 7 and lines[1].contains("Firebreaks (2028): 5. Felling (2033): 35.")
    expect lines[4] == "4,Firebreaks (2028),2027-02-20,5,,,Grower,Ana,2027-03-01,Waiting,,,"
    expect lines[6]
      == "6,Cutting of 1,250.50 m³,2027-03-02,,1250.50,Ticket 7,Mill,Bruno,2027-03-03,Disputed,Ana,2027-03-03,It was 1305"
  })
}

test "in Portuguese, the words, figures, refusals and spreadsheet are all Brazilian" {
  play(() => {
    farm = farm_with_dispute()
    tab = farm.ana.open_tab("/partnerships/{farm.id}/logbook")
    tab.click("Português")
    expect tab.is_visible("Corte de 1.250,50 m³")
    tab.click("Baixar uma cópia")
    expect tab.downloads()[0].body
      .utf8_lossy()
      .replace(`"`, "")
      .contains(";1250,50;Ticket 7;Fábrica;")

    tab.visit("/partnerships/{farm.id}/agreement/propose")
    tab.click("Remover o serviço 1")
    tab.click("Enviar a proposta")
    expect tab.has_text(css("form"), "Já há trabalho registrado em Planting (2027)")
  })
}
