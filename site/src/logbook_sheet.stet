// The logbook as a spreadsheet, so that each side can keep a copy of its own.
import csv
import locale
import messages { translate }
import ../../src/entry { Subject }
import ../../src/shown { ShownEntry }
import ../../src/terms { Terms }
import ./words

pub fn logbook_sheet(entries: [ShownEntry], addresses: Map<Text, Text>) -> Text {
  // Where a comma comes before the decimals, as in Brazil, a spreadsheet expects semicolons.
  var sheet = csv.Writer.for_people(if locale.decimal_mark() == "," { ';' } else { ',' })
  sheet.write_row([
    translate("No."),
    translate("Entry"),
    translate("Date"),
    translate("Points"),
    "m³",
    translate("Note"),
    translate("Side"),
    translate("Recorded by"),
    translate("Recorded by (email)"),
    translate("Recorded on"),
    translate("Status"),
    translate("Closed by"),
    translate("Closed by (email)"),
    translate("Closed on"),
    translate("Reason"),
  ])
  for entry in entries {
    sheet.write_cell("{entry.number}")
    sheet.write_cell(words.entry_title(entry.subject))
    for cell in subject_cells(entry.subject) + signature_cells(entry, addresses) {
      sheet.write_cell(cell)
    }

    sheet.end_row()
  }

  // Without this mark, Excel garbles accents.
  "\u{feff}{sheet.take_text()}"
}

fn subject_cells(subject: Subject) -> List<Text> {
  match subject {
    :terms(terms) => ["", "", "", spell_out(terms)]
    :work(work) => ["{work.done_on}", "{work.job.points}", "", work.note]
    :cutting(cutting) => [
      "{cutting.cut_on}",
      "",
      "{cutting.volume}".replace(".", locale.decimal_mark()),
      cutting.note,
    ]
    :correction(correction) => ["", "", "", correction.reason]
    :settlement(settlement) => ["{settlement.last_day}", "", "", settlement.note]
  }
}

fn spell_out(terms: Terms) -> Text {
  jobs = terms.jobs.map(job => "{words.job_name(job)}: {job.points}")
  "{words.basis(terms)}. {jobs.join(". ")}."
}

fn signature_cells(entry: ShownEntry, addresses: Map<Text, Text>) -> List<Text> {
  [
    words.side_name(entry.recorded.side),
    entry.recorded.name,
    addresses.get(entry.recorded.user_id) else "",
    "{entry.recorded.day}",
    words.status_name(entry.status),
    entry.closed?.name else "",
    addresses.get(entry.closed?.user_id else "") else "",
    entry.closed.map(signer => "{signer.day}") else "",
    entry.reason,
  ]
}
