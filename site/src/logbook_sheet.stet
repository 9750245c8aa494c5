// The logbook as a spreadsheet, so that each side can keep a copy of its own.
import csv
import locale
import messages { translate }
import time { Date }
import ../../share/standing { CubicMeters, Division }
import ../../src/cuttings { Harvest }
import ../../src/entry { Correction, Cutting, Settlement, Subject, Work }
import ../../src/shown { ShownEntry }
import ../../src/terms { Terms }
import ./words

pub fn logbook_sheet(entries: [ShownEntry], harvest: Harvest, addresses: Map<Text, Text>) -> Text {
  confirmed = harvest.cuttings.filter(it => it.entry.status is :confirmed)
  divisions = Map.of(confirmed, it => (it.entry.number, it.division))
  columns = columns_for(entries, divisions, addresses)

  // Where a comma comes before the decimals, as in Brazil, a spreadsheet expects semicolons.
  var sheet = csv.Writer.for_people(if locale.decimal_mark() == "," { ';' } else { ',' })
  sheet.write_row(columns.map(it => it.heading))
  for row in 0..entries.size {
    for it in columns { sheet.write_cell(it.cells[row] else "") }
    sheet.end_row()
  }

  // Without this mark, Excel garbles accents.
  "\u{feff}{sheet.take_text()}"
}

// It has a cell for each entry, which is none if the column isn't for that kind.
data Column { heading: Text, cells: List<Text?> }

fn column(heading: Text, entries: [ShownEntry], cell: fn(ShownEntry) -> Text?) -> Column {
  Column { heading, cells: entries.map(cell) }
}

// `parts` are the confirmed cuttings', by number.
fn columns_for(
  all: [ShownEntry],
  parts: Map<Int, Division>,
  addresses: Map<Text, Text>,
) -> List<Column> {
  [
    column(translate("No."), all, it => "{it.number}"),
    column(translate("Entry"), all, it => words.entry_title(it.subject)),
    column(translate("Date"), all, it => "{try date_of(it.subject)}"),
    column(translate("Points"), all, it => "{try work_in(it)?.job.points}"),
    column("m³", all, it => figure(cutting_in(it)?.volume)),
    column(translate("Note"), all, it => note_of(it.subject)),
    column(translate("Side"), all, it => words.side_name(it.recorded.side)),
    column(translate("Recorded by"), all, it => it.recorded.name),
    column(translate("Recorded by (email)"), all, it => addresses.get(it.recorded.user_id)),
    column(translate("Recorded on"), all, it => "{it.recorded.day}"),
    column(translate("Status"), all, it => words.status_name(it.status)),
    column(translate("Closed by"), all, it => it.closed?.name),
    column(translate("Closed by (email)"), all, it => addresses.get(try it.closed?.user_id)),
    column(translate("Closed on"), all, it => "{try it.closed?.day}"),
    column(translate("Reason"), all, it => it.reason),

    // Each figure has a column of its own, so that adding one up never counts timber twice.
    column(translate("Grower's part now (m³)"), all, it => figure(parts.get(it.number)?.grower)),
    column(translate("Mill's part now (m³)"), all, it => figure(parts.get(it.number)?.mill)),
    column(translate("Corrects no."), all, it => "{try correction_in(it)?.cutting}"),
    column(translate("Corrected to (m³)"), all, it => figure(corrected_volume(it))),
    column(translate("Settlement (m³)"), all, it => figure(settlement_in(it)?.total)),
    column(translate("Price (R$ per m³)"), all, it => figure(settlement_in(it)?.payment?.price)),
    column(translate("Amount (R$)"), all, it => figure(settlement_in(it)?.payment?.amount)),
  ]
}

fn date_of(subject: Subject) -> Date? {
  match subject {
    :terms(_) | :correction(_) => none
    :work(work) => work.done_on
    :cutting(cutting) => cutting.cut_on
    :settlement(settlement) => settlement.last_day
  }
}

fn note_of(subject: Subject) -> Text {
  match subject {
    :terms(terms) => spell_out(terms)
    :work(work) => work.note
    :cutting(cutting) => cutting.note
    :correction(correction) => correction.reason
    :settlement(settlement) => settlement.note
  }
}

// It's 0 for a cutting that's struck out.
fn corrected_volume(entry: ShownEntry) -> CubicMeters? {
  volume: CubicMeters = (try correction_in(entry)).volume else 0
  volume
}

fn work_in(entry: ShownEntry) -> Work? {
  if entry.subject is :work(work) { work } else { none }
}

fn cutting_in(entry: ShownEntry) -> Cutting? {
  if entry.subject is :cutting(cutting) { cutting } else { none }
}

fn correction_in(entry: ShownEntry) -> Correction? {
  if entry.subject is :correction(correction) { correction } else { none }
}

fn settlement_in(entry: ShownEntry) -> Settlement? {
  if entry.subject is :settlement(settlement) { settlement } else { none }
}

fn figure<D: Decimal>(value: D?) -> Text? { (try value).text().replace(".", locale.decimal_mark()) }

fn spell_out(terms: Terms) -> Text {
  jobs = terms.jobs.map(job => "{words.job_name(job)}: {job.points}")
  "{words.basis(terms)}. {jobs.join(". ")}."
}
