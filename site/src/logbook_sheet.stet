// The logbook as a spreadsheet, so that each side can keep a copy of its own.
import csv
import locale
import messages { translate }
import ../../share/standing { CubicMeters, Division }
import ../../src/cuttings { Harvest }
import ../../src/entry { Subject }
import ../../src/shown { ShownEntry }
import ../../src/terms { Terms }
import ./words

pub fn logbook_sheet(entries: [ShownEntry], harvest: Harvest, addresses: Map<Text, Text>) -> Text {
  confirmed = harvest.cuttings.filter(it => it.entry.status is :confirmed)
  divisions = Map.of(confirmed, it => (it.entry.number, it.division))

  // Where a comma comes before the decimals, as in Brazil, a spreadsheet expects semicolons.
  var sheet = csv.Writer.for_people(if locale.decimal_mark() == "," { ';' } else { ',' })
  sheet.write_row([
    translate("No."),
    translate("Entry"),
    translate("Date"),
    translate("Points"),
    "m³",
    translate("Note"),
    translate("Side"),
    translate("Recorded by"),
    translate("Recorded by (email)"),
    translate("Recorded on"),
    translate("Status"),
    translate("Closed by"),
    translate("Closed by (email)"),
    translate("Closed on"),
    translate("Reason"),
    translate("Grower's part now (m³)"),
    translate("Mill's part now (m³)"),
    translate("Corrects no."),
    translate("Corrected to (m³)"),
    translate("Settlement (m³)"),
    translate("Price (R$ per m³)"),
    translate("Amount (R$)"),
  ])
  for entry in entries {
    sheet.write_cell("{entry.number}")
    sheet.write_cell(words.entry_title(entry.subject))
    cells = subject_cells(entry.subject)
      + signature_cells(entry, addresses)
      + timber_cells(entry.subject, divisions.get(entry.number))
    for cell in cells { sheet.write_cell(cell) }
    sheet.end_row()
  }

  // Without this mark, Excel garbles accents.
  "\u{feff}{sheet.take_text()}"
}

fn subject_cells(subject: Subject) -> List<Text> {
  match subject {
    :terms(terms) => ["", "", "", spell_out(terms)]
    :work(work) => ["{work.done_on}", "{work.job.points}", "", work.note]
    :cutting(cutting) => ["{cutting.cut_on}", "", figure(cutting.volume), cutting.note]
    :correction(correction) => ["", "", "", correction.reason]
    :settlement(settlement) => ["{settlement.last_day}", "", "", settlement.note]
  }
}

// Each figure has a column of its own, so that adding one up never counts timber twice.
fn timber_cells(subject: Subject, division: Division?) -> List<Text> {
  var cells = List.filled(7, Text(""))
  if division is some(parts) {
    (cells[0], cells[1]) = (figure(parts.grower), figure(parts.mill))
  }

  if subject is :correction(correction) {
    corrected: CubicMeters = correction.volume else 0
    (cells[2], cells[3]) = ("{correction.cutting}", figure(corrected))
  }

  if subject is :settlement(settlement) {
    cells[4] = figure(settlement.total)
    if settlement.payment is some(paid) {
      (cells[5], cells[6]) = (figure(paid.price), figure(paid.amount))
    }
  }

  cells
}

fn figure<D: Decimal>(value: D) -> Text { value.text().replace(".", locale.decimal_mark()) }

fn spell_out(terms: Terms) -> Text {
  jobs = terms.jobs.map(job => "{words.job_name(job)}: {job.points}")
  "{words.basis(terms)}. {jobs.join(". ")}."
}

fn signature_cells(entry: ShownEntry, addresses: Map<Text, Text>) -> List<Text> {
  [
    words.side_name(entry.recorded.side),
    entry.recorded.name,
    addresses.get(entry.recorded.user_id) else "",
    "{entry.recorded.day}",
    words.status_name(entry.status),
    entry.closed?.name else "",
    addresses.get(entry.closed?.user_id else "") else "",
    entry.closed.map(signer => "{signer.day}") else "",
    entry.reason,
  ]
}
