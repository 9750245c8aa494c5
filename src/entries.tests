import calls { Seen }
import test_tabs { css }
import server/scenarios { move_clock }
import ../share/side { Side }
import ./agreement
import ./answers
import ./corrections
import ./cuttings
import ./entry { Correction, Cutting, Payment, Settlement, Subject, Work }
import ./helpers/farms {
  Farm, agree, brought_in, entry_count, grown_farm, harvested_farm, load_a, load_b, new_farm,
  own_id, settling, signed_farm, weeded_farm,
}
import ./helpers/requests { correcting, measuring, proposing }
import ./helpers/samples {
  boa_vista, day, felling, four_job_terms, planting, three_job_terms, weeding,
}
import ./helpers/screens { downloaded_rows }
import ./helpers/users { email_of, joined, joined_as, signed_in }
import ./jobs
import ./main { play }
import ./partnerships
import ./team
import ./terms { Job, Terms }

with scenarios, test_tabs

fn farm_with_dispute() -> Farm {
  farm = grown_farm()
  farm.bruno.send(measuring(farm.id, "2027-03-02", 1250.5, "Ticket 7"))
  farm.ana.send(Server.answers.dispute(farm.id, 6, "It was 1305"))
  farm
}

test "the logbook lists every entry, newest first, and leads to the terms" {
  play(() => {
    farm = farm_with_dispute()
    tab = farm.bruno.open_tab("/partnerships/{farm.id}/logbook")
    expect tab.texts(css("tbody .badge"))
      == ["Disputed", "Confirmed", "Waiting", "Confirmed", "Confirmed", "Confirmed"]
    expect tab.texts(css("tbody .side-tag"))
      == ["Mill", "Grower", "Grower", "Mill", "Mill", "Grower"]
    expect tab.texts(css("tbody tr:first-child small"))
      == ["Mar 2, 2027 · Ticket 7", "Bruno", "Ana, Mar 3, 2027", "“It was 1305”"]
    tab.click("Proposed terms")
    expect tab.texts(css(".stats dd")) == ["20 points", "95 points", "30%", "30%"]
  })
}

test "the logbook can be downloaded as a spreadsheet" {
  play(() => {
    farm = farm_with_dispute()
    tab = farm.ana.open_tab("/partnerships/{farm.id}/logbook")
    lines = downloaded_rows(tab, :english).map(cells => cells.join(","))
    expect lines.size == 7 and lines[1].contains("Firebreaks (2028): 5. Felling (2033): 35.")
    expect lines[4]
      == "4,Firebreaks (2028),2027-02-20,5,,,Grower,Ana,ana@example.com,2027-03-01,Waiting,,,,,,,,,,,"
    expect lines[6]
      == "6,Cutting of 1,250.50 m³,2027-03-02,,1250.50,Ticket 7,Mill,Bruno,bruno@example.com,2027-03-03,Disputed,Ana,ana@example.com,2027-03-03,It was 1305,,,,,,,"
  })
}

test "the download has corrections, settlements and each confirmed cutting's parts as they are now" {
  play(() => {
    farm = harvested_farm()
    agree(farm, settling(farm, "2027-03-02", 120.50, "Pix 77"))
    agree(farm, correcting(farm.id, load_b, 54))
    agree(farm, correcting(farm.id, load_a, none, "Wrong day"))
    agree(farm, settling(farm, "2027-03-01", none))
    farm.bruno.send(settling(farm, "2027-03-02", 130))
    farm.bruno.send(measuring(farm.id, "2027-03-03", 90))

    tab = farm.ana.open_tab("/partnerships/{farm.id}/logbook")
    tab.click("Português")
    rows = downloaded_rows(tab, :portuguese)
    expect rows[4..].map(cells => (cells[2..6] + cells[15..]).join(";")) == [
      "2027-03-01;;150,00;;0,00;0,00;;;;;",
      "2027-03-02;;540,00;;18,00;36,00;;;;;",
      "2027-03-02;;;Pix 77;;;;;230,00;120,50;27715,00",
      ";;;Mistyped;;;5;54,00;;;",
      ";;;Wrong day;;;4;0,00;;;",
      "2027-03-01;;;;;;;;-50,00;;",
      "2027-03-02;;;;;;;;-162,00;130,00;-21060,00",
      "2027-03-03;;90,00;;;;;;;;",
    ]
    expect rows[0].size == 22 and rows[8][1] == "Anulação do corte nº 4"
  })
}

test "a note that looks like a formula is one cell of the download, which won't be run" {
  play(() => {
    farm = weeded_farm(three_job_terms())
    agree(farm, measuring(farm.id, "2027-03-03", 54.50, `=1+1; "wet", top`))
    rows = downloaded_rows(farm.ana.open_tab("/partnerships/{farm.id}/logbook"), :english)
    expect rows[4].size == 22 and rows[4][5] == `'=1+1; "wet", top`
    expect rows[4][15..17] == ["25.43", "29.07"]
  })
}

test "the download has its headings, even with no entries" {
  play(() => {
    Farm { id, ana, .. } = new_farm()
    expect downloaded_rows(ana.open_tab("/partnerships/{id}/logbook"), :english) == [
      [
        "No.", "Entry", "Date", "Points", "m³", "Note", "Side", "Recorded by",
        "Recorded by (email)",
        "Recorded on", "Status", "Closed by", "Closed by (email)", "Closed on", "Reason",
        "Grower's part now (m³)", "Mill's part now (m³)", "Corrects no.", "Corrected to (m³)",
        "Settlement (m³)", "Price (R$ per m³)", "Amount (R$)",
      ],
    ]
  })
}

test "in Portuguese, the words, figures, refusals and spreadsheet are all Brazilian" {
  play(() => {
    farm = farm_with_dispute()
    tab = farm.ana.open_tab("/partnerships/{farm.id}/logbook")
    tab.click("Português")
    expect tab.is_visible("Corte de 1.250,50 m³")
    expect downloaded_rows(tab, :portuguese)[6][4..7] == ["1250,50", "Ticket 7", "Fábrica"]

    tab.visit("/partnerships/{farm.id}/agreement/propose")
    tab.click("Remover o serviço 1")
    tab.click("Enviar a proposta")
    expect tab.has_text(css("form"), "Já há trabalho registrado em Planting (2027)")
  })
}

// The catalog has these under their file's name, so moving a view can lose them.
test "a statement, an amendment and the lists of people have their own sentences in Portuguese" {
  play(() => {
    farm = harvested_farm()
    Farm { id, ana, bruno } = farm
    agree(farm, correcting(id, load_b, 54))
    amended = Terms {
      ..four_job_terms(),
      jobs: four_job_terms().jobs[..3] + [Job { ..felling, points: 9 }],
    }

    _ = bruno.send(proposing(id, four_job_terms(), amended))
    _ = brought_in(ana, id, :grower, "Davi")
    ana.send(Server.team.invite(id, :grower, email_of("zeca")))

    tab = ana.open_tab("/partnerships/{id}/cuttings/{load_b}?lang=pt-BR")
    expect tab.is_visible("Registrado inicialmente com 540,00 m³.")
    expect tab.has_text(css("main"), "O produtor tinha 20 dos 60 pontos")
    tab.visit("/partnerships/{id}/agreement?lang=pt-BR")
    expect tab.is_visible("Era Felling (2033), 35 pontos")
    tab.visit("/partnerships/{id}/people?lang=pt-BR")
    expect tab.is_visible("Remover Davi")
      and tab.is_visible("Cancelar o convite de zeca@example.com")

    office = signed_in("admin").open_tab("/people?lang=pt-BR")
    expect office.has_text(css(`[aria-label^="Tornar Ana@example.com equipe"]`), "Tornar equipe")
  })
}

// Bruno has seated an account of his own as the grower, under Ana's name. It has confirmed his
// terms, brought her in and left.
fn farm_with_impostor() -> Farm {
  (ana, bruno, other) = (joined("Ana"), joined("Bruno"), joined_as("other", "Ana"))
  id = bruno.send(Server.partnerships.start(:mill, boa_vista()))
  bruno.send(Server.team.invite(id, :grower, email_of("other")))
  other.send(Server.team.accept(id, Seen.of(Side.grower)))
  _ = bruno.send(proposing(id, none, four_job_terms()))
  other.send(Server.answers.confirm(id, 1))
  other.send(Server.team.invite(id, :grower, email_of("ana")))
  ana.send(Server.team.accept(id, Seen.of(Side.grower)))
  other.send(Server.team.remove(id, own_id(other, id)))
  Farm { id, ana, bruno }
}

test "a farmer sees the address that signed in her name, even after it has left" {
  play(() => {
    Farm { id, ana, .. } = farm_with_impostor()
    tab = ana.open_tab("/partnerships/{id}/people")
    expect tab.texts(css(".address")) == ["ana@example.com", "bruno@example.com"]

    tab.visit("/partnerships/{id}/logbook")
    expect tab.texts(css("tbody .address")) == ["bruno@example.com", "other@example.com"]
    expect downloaded_rows(tab, :english)[1][6..].join(",")
      == "Mill,Bruno,bruno@example.com,2027-03-01,Confirmed,Ana,other@example.com,2027-03-01,,,,,,,,"

    tab.click("Proposed terms")
    expect tab.texts(css(".signatures .address")) == ["bruno@example.com", "other@example.com"]
  })
}

test "someone who is only invited sees no address" {
  play(() => {
    (Farm { id, ana, .. }, davi) = (farm_with_impostor(), joined("Davi"))
    ana.send(Server.team.invite(id, :grower, email_of("davi")))
    tab = davi.open_tab("/")
    expect tab.is_visible("Accept") and not tab.screen().contains("@example.com")
    expect davi.send(Server.team.list(id)) fails e and e.kind is :not_found
    expect davi.send(Server.team.addresses(id)) fails e and e.kind is :not_found
  })
}

// Each is named for the screen where its entries are answered.
type Section = agreement | jobs | cuttings | settlements

// Each entry after the first differs from it in one way.
fn similar_entries(section: Section) -> List<Subject> {
  work = Work { job: planting, done_on: day("2027-02-20"), note: "By hand" }
  cutting = Cutting { cut_on: day("2027-03-02"), volume: 54, note: "Truck 1" }
  correction = Correction { cutting: load_a, volume: 54, reason: "Mistyped" }

  // The server works out the figures.
  settlement = Settlement {
    last_day: day("2027-03-02"),
    payment: none,
    note: "",
    lines: [],
    total: 0,
    corrections_before: 0,
  }

  match section {
    :agreement => [
      :terms(four_job_terms()),
      :terms(Terms { ..four_job_terms(), land_points: 2 }),
      :terms(Terms { ..four_job_terms(), minimum_share: 3 }),
    ]
    :jobs => [
      :work(work),
      :work(Work { ..work, job: weeding }),
      :work(Work { ..work, done_on: day("2027-02-21") }),
      :work(Work { ..work, note: "By tractor" }),
    ]
    :cuttings => [
      :cutting(cutting),
      :cutting(Cutting { ..cutting, cut_on: day("2027-03-01") }),
      :cutting(Cutting { ..cutting, volume: 45 }),
      :cutting(Cutting { ..cutting, note: "Truck 2" }),
      :correction(correction),
      :correction(Correction { ..correction, cutting: load_b }),
      :correction(Correction { ..correction, volume: 45 }),
      :correction(Correction { ..correction, volume: none }),
      :correction(Correction { ..correction, reason: "Remeasured" }),
    ]
    :settlements => [
      :settlement(settlement),
      :settlement(Settlement { ..settlement, last_day: day("2027-03-03") }),
      :settlement(Settlement { ..settlement, payment: Payment { price: 120, amount: 0 } }),
      :settlement(Settlement { ..settlement, payment: Payment { price: 130, amount: 0 } }),
      :settlement(Settlement { ..settlement, note: "Pix" }),
    ]
  }
}

// What the grower is asked before she confirms this entry of the mill's, which is then withdrawn.
fn question_about(farm: Farm, section: Section, subject: Subject) -> Text {
  Farm { id, ana, bruno } = farm
  match subject {
    :terms(terms) =>
      _ = bruno.send(proposing(id, ana.send(Server.agreement.current(id)).draft, terms))
    :work(work) => bruno.send(Server.jobs.record(id, Seen.of(work.job), work.done_on, work.note))
    :cutting(cutting) => bruno.send(Server.cuttings.record(id, cutting))
    :correction(correction) => bruno.send(Server.corrections.record(id, correction))
    :settlement(settlement) => bruno.send(
      settling(farm, "{settlement.last_day}", settlement.payment?.price, settlement.note)
    )
  }

  tab = ana.open_tab("/partnerships/{id}/{section.name}")
  tab.click(css(`.card button[aria-label^="Confirm:"]`))
  question = tab.texts(css("dialog")).join("")
  tab.close()
  bruno.send(Server.answers.withdraw(id, entry_count(farm)))
  question
}

test "the question before a confirmation tells any kind of entry from one that's like it" {
  play(() => {
    section = each(Section.agreement, Section.jobs, Section.cuttings, Section.settlements)
    farm = match section {
      :agreement => new_farm()
      :jobs => signed_farm()
      :cuttings | :settlements => harvested_farm()
    }

    move_clock(24h)
    questions = similar_entries(section).map(subject => question_about(farm, section, subject))
    expect Set.of(questions).size == questions.size
  })
}
