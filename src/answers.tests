// Confirming a day's cuttings together. Single answers are tested with each kind of entry.
import test_tabs { BrowserTab, becomes_true, css, in_row }
import server/scenarios { TestClient, kill, start, wait }
import ./entries
import ./entry { Status, Volume }
import ./helpers/farms {
  Farm, agree, award, brought_in, entry_count, settling, signed_farm, totals, weeded_farm,
}
import ./helpers/requests { claiming, confirming_day, correcting, measuring, race }
import ./helpers/samples { felling, planting }
import ./helpers/screens { confirm_on }
import ./helpers/users { joined }
import ./main { play }
import ./settlements

with scenarios

// Bruno records each load, with a note of its own. Returns their numbers.
fn haul(farm: Farm, cut_on: Str, volumes: [Volume]) -> List<Int> {
  first = entry_count(farm) + 1
  for index, volume in volumes {
    farm.bruno.send(measuring(farm.id, cut_on, volume, "Ticket {first + index}"))
  }

  List.filled_by(volumes.size, index => first + index)
}

const three_loads: List<Volume> = [54, 48.50, 51.25]

// It's March 4, and the three loads of March 3 are waiting, as entries 4 to 6.
fn hauled_farm() -> Farm {
  farm = weeded_farm()
  _ = haul(farm, "2027-03-03", three_loads)
  farm
}

// These are of the entries after the terms and the two jobs.
fn statuses(farm: Farm) -> List<Status> {
  farm.ana.send(Server.entries.list(farm.id))[3..].map(it => it.status)
}

fn signers(farm: Farm) -> List<Text> {
  listed = farm.ana.send(Server.entries.list(farm.id))
  listed[3..].map(it => it.closed.map(signer => "{signer.name} {signer.day}") else "")
}

test "a day's confirmation signs each cutting that it names, and no other" {
  play(() => {
    farm = hauled_farm()
    _ = haul(farm, "2027-03-02", [60])
    _ = haul(farm, "2027-03-03", [40])
    farm.ana.send(confirming_day(farm.id, "2027-03-03", [4, 5, 6]))
    expect statuses(farm) == [:confirmed, :confirmed, :confirmed, :waiting, :waiting]
    expect signers(farm) == ["Ana 2027-03-04", "Ana 2027-03-04", "Ana 2027-03-04", "", ""]
    expect totals(farm) == (71.75, 82)
  })
}

test "if one cutting is no longer waiting, none is confirmed, and the refusal says which" {
  play(() => {
    farm = hauled_farm()
    Farm { id, ana, bruno } = farm
    davi = brought_in(ana, id, :grower, "Davi")
    (status, number) = (each(Status.withdrawn, Status.disputed, Status.confirmed), each(4, 6))
    match status {
      :withdrawn => bruno.send(Server.answers.withdraw(id, number))
      :disputed => davi.send(Server.answers.dispute(id, number, "Wrong ticket"))
      else => davi.send(Server.answers.confirm(id, number))
    }

    before = ana.send(Server.entries.list(id))
    expect ana.send(confirming_day(id, "2027-03-03", [4, 5, 6])) fails e
      and e.message.starts_with("Cutting no. {number} has")
      and e.message.contains("been {status.name}, so nothing was signed")
    expect ana.send(Server.entries.list(id)) == before
  })
}

test "a day's confirmation can't carry a job, a correction, another day or one's own side's cutting" {
  play(() => {
    farm = hauled_farm()
    Farm { id, ana, bruno } = farm
    agree(farm, measuring(id, "2027-03-03", 150))
    bruno.send(claiming(id, felling, "2027-03-03"))
    bruno.send(correcting(id, 7, 140))
    bruno.send(settling(farm, "2027-03-03", none))
    _ = haul(farm, "2027-03-02", [60])
    brought_in(ana, id, :grower, "Davi").send(measuring(id, "2027-03-03", 33))

    before = ana.send(Server.entries.list(id))
    for stowaway in [1, 8, 9, 10, 11] {
      expect ana.send(confirming_day(id, "2027-03-03", [4, stowaway])) fails e
        and e.message == "Only that day's cuttings can be confirmed with it."
    }

    for missing in [Int.min_value(), 0, 13] {
      expect ana.send(confirming_day(id, "2027-03-03", [4, missing])) fails e
        and e.message == "There's no such entry."
    }

    for person in [ana, bruno] {
      expect person.send(confirming_day(id, "2027-03-03", [4, 12])) fails e and e.kind is :forbidden
    }

    expect ana.send(Server.entries.list(id)) == before
  })
}

test "a stranger who confirms a day gets the same refusal as for a partnership that doesn't exist" {
  play(() => {
    (farm, zeca) = (hauled_farm(), joined("Zeca"))
    for asked in [farm.id, "nowhere"] {
      expect zeca.send(confirming_day(asked, "2027-03-03", [4, 5, 6])) fails e
        and e.kind is :not_found
        and e.message == "That partnership doesn't exist, or you aren't in it."
    }

    expect statuses(farm) == [:waiting, :waiting, :waiting]
  })
}

test "a waiting correction and settlement are left as they are, and the day falls to a later one" {
  play(() => {
    farm = weeded_farm()
    Farm { id, ana, bruno } = farm
    agree(farm, measuring(id, "2027-03-01", 150))
    loads = haul(farm, "2027-03-03", three_loads)
    bruno.send(settling(farm, "2027-03-03", 120.50))
    bruno.send(correcting(id, 4, 140))

    ana.send(confirming_day(id, "2027-03-03", loads))
    expect statuses(farm) == [:confirmed, :confirmed, :confirmed, :confirmed, :waiting, :waiting]
    expect ana.send(Server.entries.one(id, 8)).subject is :settlement(settlement)
      and settlement.total == 50
      and settlement.payment?.amount == 6_025

    ana.send(Server.answers.confirm(id, 8))
    expect ana.send(Server.settlements.list(id)).balance.outstanding == 71.75
  })
}

test "if two people confirm a day as a load is withdrawn, just one of the three gets their way" {
  play(() => {
    farm = hauled_farm()
    Farm { id, ana, bruno } = farm
    davi = brought_in(ana, id, :grower, "Davi")
    whole_day = confirming_day(id, "2027-03-03", [4, 5, 6])
    replies = race([(ana, whole_day), (davi, whole_day), (bruno, Server.answers.withdraw(id, 5))])
    expect replies.sorted() == [200, 400, 400]
    expect signers(farm) == match replies.find(200) {
      some(0) => List.filled(3, Text("Ana 2027-03-04"))
      some(1) => List.filled(3, Text("Davi 2027-03-04"))
      else => ["", "Bruno 2027-03-04", ""]
    }
  })
}

test "a day is saved whole or not at all, even if the server crashes or its disk fails" {
  play(() => {
    farm = hauled_farm()
    same_call = farm.ana.with_header("idempotency-key", "k1")
    whole_day = confirming_day(farm.id, "2027-03-03", [4, 5, 6])
    _ = simulate(() => same_call.post_call(whole_day))
    kill()
    start([])
    expect statuses(farm) is [:waiting, :waiting, :waiting] | [:confirmed, :confirmed, :confirmed]

    same_call.send(whole_day)
    expect totals(farm) == (71.75, 82)
  })
}

// ## Through the page

fn cuttings_screen(person: TestClient, id: Str) -> BrowserTab {
  person.open_tab("/partnerships/{id}/cuttings")
}

// Each group's date, its count and volume, and each side's total.
fn groups(tab: BrowserTab) -> List<Text> {
  tab.texts(css(".day > .row h2, .day > .row .day-count, .day > .division dd"))
}

test "waiting cuttings are grouped by date, latest first, with a line for each" with test_tabs {
  play(() => {
    farm = hauled_farm()
    _ = haul(farm, "2027-03-02", [60])
    agree(farm, measuring(farm.id, "2027-03-01", 150))
    tab = cuttings_screen(farm.ana, farm.id)
    expect groups(tab) == [
      "March 3, 2027", "3 cuttings · 153.75 m³", "71.75 m³", "82.00 m³",
      "March 2, 2027", "1 cutting · 60.00 m³", "20.00 m³", "40.00 m³",
    ]
    expect tab.texts(css(".day tbody tr > :not(:last-child)")) == [
      "No. 4", "Ticket 4", "54.00 m³", "25.20 m³", "28.80 m³", "Bruno",
      "No. 5", "Ticket 5", "48.50 m³", "22.63 m³", "25.87 m³", "Bruno",
      "No. 6", "Ticket 6", "51.25 m³", "23.92 m³", "27.33 m³", "Bruno",
      "No. 7", "Ticket 7", "60.00 m³", "20.00 m³", "40.00 m³", "Bruno",
    ]
    tab.click(css(".day a", text: "No. 5"))
    expect tab.texts(css("h1")) == ["Cutting of 48.50 m³"]
  })
}

test "a line can be confirmed or withdrawn alone" with test_tabs {
  play(() => {
    farm = hauled_farm()
    tab = cuttings_screen(farm.ana, farm.id)
    confirm_on(tab, "Cutting of 54.00 m³")

    office = cuttings_screen(farm.bruno, farm.id)
    expect office.texts(css(".day .status")) == ["Waiting for the other side"]
    expect office.texts(css(".day button")) == ["Withdraw", "Withdraw"]
    office.click("Withdraw: Cutting of 51.25 m³")
    expect statuses(farm) == [:confirmed, :waiting, :withdrawn]
    expect groups(office) == ["March 3, 2027", "1 cutting · 48.50 m³", "22.63 m³", "25.87 m³"]
  })
}

test "a dispute that's being written stays with its line, when an earlier line goes"
    with test_tabs {
  play(() => {
    farm = hauled_farm()
    tab = cuttings_screen(farm.ana, farm.id)
    tab.click(in_row("No. 5", "Dispute: Cutting of 48.50 m³"))
    tab.type("What's wrong with it?", "The ticket says 45.80")
    farm.bruno.send(Server.answers.withdraw(farm.id, 4))
    wait(5s)
    tab.click("Send the dispute")
    expect statuses(farm) == [:withdrawn, :disputed, :waiting]
  })
}

// The grower has 20 points of 95.
test "a group says once what the minimum adds to its lines, and that today's can change"
    with test_tabs {
  play(() => {
    farm = signed_farm()
    for job in [planting, felling] { award(farm, :mill, job) }
    _ = haul(farm, "2027-03-01", [95, 190])
    tab = cuttings_screen(farm.ana, farm.id)
    expect groups(tab) == ["March 1, 2027", "2 cuttings · 285.00 m³", "85.50 m³", "199.50 m³"]
    expect tab.texts(css(".day small, .day .alert")) == [
      "The 30% minimum adds 25.50 m³ to what the grower's points would give.",
      "Work that's confirmed today still counts, so this division is final at midnight in Brasília.",
    ]
  })
}

const march_3 = "Confirm the day: March 3, 2027"

// Its title, its count and volume, and each side's total.
fn question(tab: BrowserTab) -> List<Text> { tab.texts(css("dialog :is(h2, .day-count, dd)")) }

fn confirmed_totals(tab: BrowserTab) -> List<Text> { tab.texts(css(".totals dd")) }

test "one button and one question confirm a day, and no other" with test_tabs {
  play(() => {
    farm = hauled_farm()
    _ = haul(farm, "2027-03-02", [60])
    tab = cuttings_screen(farm.ana, farm.id)
    tab.click(march_3)
    expect question(tab) == [march_3, "3 cuttings · 153.75 m³", "71.75 m³", "82.00 m³"]
    expect tab.has_text(css("dialog"), "this can't be undone") and tab.count(css(".alert")) == 1
    if each(false, true) { tab.click("Cancel") } else { tab.press("escape") }
    expect question(tab) == [] and statuses(farm) == [:waiting, :waiting, :waiting, :waiting]

    tab.click(march_3)
    tab.click("Yes, confirm")
    expect signers(farm) == ["Ana 2027-03-04", "Ana 2027-03-04", "Ana 2027-03-04", ""]
    expect groups(tab) == ["March 2, 2027", "1 cutting · 60.00 m³", "20.00 m³", "40.00 m³"]
    expect confirmed_totals(tab) == ["153.75 m³", "71.75 m³", "82.00 m³"]
    expect question(tab) == [] and tab.is_visible("Confirmed, and written in the logbook.")
  })
}

test "a day's totals are the sums of its rounded lines, and its caution is given once"
    with test_tabs {
  play(() => {
    farm = weeded_farm()
    _ = haul(farm, "2027-03-02", [50, 50, 50])
    tab = cuttings_screen(farm.ana, farm.id)
    expect groups(tab)[1..] == ["3 cuttings · 150.00 m³", "50.01 m³", "99.99 m³"]
    tab.click("Confirm the day: March 2, 2027")
    expect question(tab)[1..] == ["3 cuttings · 150.00 m³", "50.01 m³", "99.99 m³"]
    for place in [css(".day .alert"), css("dialog .alert")] {
      expect tab.texts(place)
        == ["1 job was claimed but not confirmed by this date, so it doesn't count."]
    }

    tab.click("Yes, confirm")
    expect confirmed_totals(tab) == ["150.00 m³", "50.01 m³", "99.99 m³"]
  })
}

test "a load that's disputed from its line leaves the group, and stays disputed" with test_tabs {
  play(() => {
    farm = hauled_farm()
    tab = cuttings_screen(farm.ana, farm.id)
    tab.click("Dispute: Cutting of 48.50 m³")
    tab.type("What's wrong with it?", "The ticket says 45.80")
    tab.click("Send the dispute")
    expect groups(tab) == ["March 3, 2027", "2 cuttings · 105.25 m³", "49.12 m³", "56.13 m³"]
    tab.click(march_3)
    tab.click("Yes, confirm")
    expect statuses(farm) == [:confirmed, :disputed, :confirmed] and groups(tab) == []
  })
}

test "a load that's recorded while the question is open stays waiting" with test_tabs {
  play(() => {
    farm = hauled_farm()
    tab = cuttings_screen(farm.ana, farm.id)
    tab.click(march_3)
    _ = haul(farm, "2027-03-03", [40])
    expect becomes_true(5s, () => groups(tab)[1] == "4 cuttings · 193.75 m³")
    expect question(tab)[1] == "3 cuttings · 153.75 m³"
    wait(1s)
    tab.click("Yes, confirm")
    expect statuses(farm) == [:confirmed, :confirmed, :confirmed, :waiting]
    expect groups(tab)[1] == "1 cutting · 40.00 m³"
  })
}

test "if a load stops waiting while the question is open, the page says so and shows the rest"
    with test_tabs {
  play(() => {
    farm = hauled_farm()
    Farm { id, ana, bruno } = farm
    davi = brought_in(ana, id, :grower, "Davi")
    tab = cuttings_screen(ana, id)
    tab.click(march_3)

    // She says yes either before the page has heard of it, or after.
    (is_heard, is_withdrawn) = (each(false, true), each(false, true))
    if not is_heard { tab.set_network(:late_request(5s)) }
    if not is_heard { tab.click("Yes, confirm") }
    if is_withdrawn {
      bruno.send(Server.answers.withdraw(id, 5))
    } else {
      davi.send(Server.answers.confirm(id, 5))
    }

    tab.set_network(:ok)
    wait(10s)
    if is_heard { tab.click("Yes, confirm") }
    what = if is_withdrawn { "has been withdrawn" } else { "has already been confirmed" }
    expect tab.screen().contains("Cutting no. 5 {what}, so nothing was signed.")
    expect question(tab) == [] and groups(tab)[1] == "2 cuttings · 105.25 m³"
    expect signers(farm) == ["", "{if is_withdrawn { "Bruno" } else { "Davi" }} 2027-03-04", ""]

    tab.click(march_3)
    tab.click("Yes, confirm")
    expect groups(tab) == [] and not tab.screen().contains("nothing was signed")
  })
}

test "it says why even if the whole group has gone, and in Portuguese too" with test_tabs {
  play(() => {
    farm = hauled_farm()
    Farm { id, ana, .. } = farm
    davi = brought_in(ana, id, :grower, "Davi")
    tab = cuttings_screen(ana, id)
    tab.click("Português")
    tab.click("Confirmar o dia: 3 de março de 2027")
    expect question(tab)[1..] == ["3 cortes · 153,75 m³", "71,75 m³", "82,00 m³"]
    davi.send(confirming_day(id, "2027-03-03", [4, 5, 6]))
    wait(5s)
    expect groups(tab) == []
    tab.click("Sim, confirmar")
    expect tab.screen().contains("O corte nº 4 já foi confirmado, então nada foi assinado.")
    expect signers(farm) == List.filled(3, Text("Davi 2027-03-04"))
  })
}

test "a day whose reply is lost isn't asked about again, or refused as already confirmed"
    with test_tabs {
  play(() => {
    farm = hauled_farm()
    tab = cuttings_screen(farm.ana, farm.id)
    tab.click(march_3)
    tab.set_network(each(:lost_reply(1), :late_request(5s)))
    tab.click("Yes, confirm")
    expect tab.is_disabled(march_3)
    tab.set_network(:ok)
    expect becomes_true(30s, () => tab.is_visible("Confirmed, and written in the logbook."))
    wait(10s)
    expect confirmed_totals(tab) == ["153.75 m³", "71.75 m³", "82.00 m³"]
    expect not tab.screen().contains("nothing was signed")
  })
}

test "where both sides recorded a day's loads, each confirms just the other's" with test_tabs {
  play(() => {
    farm = hauled_farm()
    Farm { id, ana, bruno } = farm
    brought_in(ana, id, :grower, "Davi").send(measuring(id, "2027-03-03", 30))
    tab = cuttings_screen(ana, id)
    expect groups(tab) == ["March 3, 2027", "4 cuttings · 183.75 m³", "85.75 m³", "98.00 m³"]
    tab.click(march_3)
    expect question(tab) == [march_3, "3 cuttings · 153.75 m³", "71.75 m³", "82.00 m³"]
    expect tab.has_text(css("dialog"), "This leaves out 1 cutting that your side recorded")
    tab.click("Yes, confirm")
    expect statuses(farm) == [:confirmed, :confirmed, :confirmed, :waiting]
    expect not tab.is_visible(march_3)

    office = cuttings_screen(bruno, id)
    office.click(march_3)
    office.click("Yes, confirm")
    expect confirmed_totals(office) == ["183.75 m³", "85.75 m³", "98.00 m³"]
  })
}

test "a day of 207 loads is confirmed in two clicks" with test_tabs {
  set_time_limit(120s)
  play(() => {
    farm = weeded_farm()
    _ = haul(farm, "2027-03-03", List.filled(207, Volume(54)))
    tab = cuttings_screen(farm.ana, farm.id)
    expect tab.count(css(".day tbody tr")) == 207
    tab.click(march_3)
    expect question(tab)[1..] == ["207 cuttings · 11,178.00 m³", "5,216.40 m³", "5,961.60 m³"]
    tab.click("Yes, confirm")
    expect confirmed_totals(tab) == ["11,178.00 m³", "5,216.40 m³", "5,961.60 m³"]
    expect groups(tab) == []
  })
}

// ## Layout, which takes Chromium

test "a day's lines are short, and they and their buttons fit the window in both languages"
    with test_tabs {
  set_time_limit(120s)
  play(() => {
    farm = hauled_farm()
    tab = cuttings_screen(farm.ana, farm.id)
    for other_language in ["Português", "English"] {
      for (width, tallest) in [(360, 80.0), (980, 48.0)] {
        tab.resize(width, 740)
        expect not tab.overflows_horizontally(css("html"))
        expect not tab.overflows_horizontally(css(".day-lines"))
        expect tab.bounding_box(css(".day tbody tr:first-child")).height <= tallest
      }

      tab.click(other_language)
    }
  })
}

test "each dialog opens in the middle of the window" with test_tabs {
  set_time_limit(120s)
  play(() => {
    farm = hauled_farm()
    agree(farm, measuring(farm.id, "2027-03-01", 150))
    tab = cuttings_screen(farm.ana, farm.id)
    for (path, button) in [
      ("cuttings", march_3),
      ("cuttings", "Record a cutting"),
      ("cuttings", "Confirm: Cutting of 54.00 m³"),
      ("cuttings", "Dispute: Cutting of 54.00 m³"),
      ("cuttings/4", "Dispute: Cutting of 54.00 m³"),
      ("cuttings/7", "Correct"),
      ("jobs", "We did this: Felling (2033)"),
      ("settlements", "Record a settlement"),
    ] {
      tab.visit("/partnerships/{farm.id}/{path}")
      tab.click(button)
      wait(1s)
      for width in [360, 1280] {
        tab.resize(width, 900)
        box = tab.bounding_box(css("dialog"))
        expect box.y > 0.0 and (box.y + box.height / 2.0 - 450.0).abs() < 1.0
        expect box.x > 0.0 and (box.x + box.width / 2.0 - F64(width) / 2.0).abs() < 1.0
      }

      tab.press("escape")
    }
  })
}
