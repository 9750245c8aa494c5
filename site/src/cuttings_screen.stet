// Each cutting, and what the two sides have had from them all.
import fields
import icons { Icon }
import locale
import messages { translate }
import time { Date }
import extra/data_table
import ../../share/standing { CubicMeters }
import ../../src/cuttings { DividedCutting }
import ../../src/entry { Status }
import ../../src/partnerships
import ./correction_views { CorrectionCard }
import ./cutting_dialog { CuttingDialog }
import ./division_views { HarvestTotals, Marks }
import ./entry_views { StatusBadge }
import ./partnership_layout { NoAgreement, PartnershipLayout }
import ./waiting_days { WaitingDays }
import ./words

view CuttingsScreen(id: Text) at "/partnerships/{id}/cuttings" in PartnershipLayout {
  live summary = await Server.partnerships.one(id)
  live harvest = await Server.cuttings.harvest(id)
  var is_recording = false

  <title>{translate("Cuttings")}</title>
  <header>
    <hgroup>
      <h1>{translate("Cuttings")}</h1>
      <p>{translate("Each is divided by the work that was confirmed by its date.")}</p>
    </hgroup>
    if @summary.standing is not none {
      <button class="primary" on.click={@is_recording = true}>
        <Icon name={icons.plus}/>{translate("Record a cutting")}
      </button>
    }
  </header>
  if @summary.standing is none {
    <NoAgreement id={id}/>
  } else {
    <HarvestTotals harvest={@harvest}/>
    if not @harvest.waiting_corrections.is_empty() {
      <ul class="cards">
        for entry in @harvest.waiting_corrections {
          :correction(correction) = entry.subject else continue
          divided = @harvest.cuttings.first_where(it => it.entry.number == correction.cutting)
            else panic("a correction is of a confirmed cutting")
          <CorrectionCard id={id} entry={entry} divided={divided}/>
        }
      </ul>
    }
    <WaitingDays id={id} cuttings={@harvest.cuttings}/>
    <CuttingTable id={id} rows={@harvest.cuttings.map(row_for)}/>
  }
  if @is_recording {
    <CuttingDialog id={id} on.close={@is_recording = false}/>
  }
}

data CuttingRow {
  number: Int,
  cut_on: Date,
  note: Text,
  volume: CubicMeters,
  grower: CubicMeters,
  mill: CubicMeters,
  status: Status,
  marks: List<Text>,
}

CuttingRow is fields.Fields

fn row_for(divided: DividedCutting) -> CuttingRow {
  DividedCutting { entry, cutting, division, .. } = divided
  CuttingRow {
    number: entry.number,
    cut_on: cutting.cut_on,
    note: cutting.note,
    volume: divided.volume,
    grower: division.grower,
    mill: division.mill,
    status: entry.status,
    marks: division_views.marks(divided),
  }
}

view CuttingTable(id: Text, rows: List<CuttingRow>) {
  live columns = [
    data_table.column("number", translate("No.")),
    data_table.column("cut_on", translate("Date"), cell_class: "card-top"),
    data_table.column("note", translate("Note"), cell_class: "wrap"),
    data_table.column("volume", translate("Measured")),
    data_table.column("grower", translate("Grower")),
    data_table.column("mill", translate("Mill")),
    data_table.column("status", translate("Status")),
  ]
  live table = data_table.table(rows, row => "{row.number}", @columns)

  <data_table.Table
    table={@table}
    label={translate("Cuttings")}
    class="cuttings"
    empty={translate("Nothing has been cut yet.")}
  >
    view cell(row, field) {
      match field {
        "number" => "{words.entry_number(row.number)}"
        "cut_on" => <a class="row-link" href="/partnerships/{id}/cuttings/{row.number}">
          {locale.date(row.cut_on)}
        </a>
        "note" => "{row.note}"
        "volume" | "grower" | "mill" if row.volume == 0 => "—"
        "volume" => "{words.volume(row.volume)}"
        "grower" | "mill" if row.status is :disputed => "—"
        "grower" => "{words.volume(row.grower)}"
        "mill" => "{words.volume(row.mill)}"
        else => {
          <StatusBadge status={row.status}/><Marks marks={row.marks}/>
        }
      }
    }
  </data_table.Table>
  if @table.page_count > 1 { <data_table.Footer table={@table}/> }
}
