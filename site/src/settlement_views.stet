// The parts that a settlement's card, statement and form share.
import fields
import locale
import messages { translate }
import time { Date }
import extra/data_table
import ../../share/standing { CubicMeters }
import ../../src/settlements { ListedSettlement, ShownLine }
import ./entry_views { EntryButtons, Signatures }
import ./words

// What it's for, who has signed it, and the buttons that answer it.
pub view SettlementSummary(id: Text, listed: ListedSettlement, addresses: Map<Text, Text> = Map()) {
  :settlement(settlement) = listed.entry.subject else return

  <p class="changes-hands">{words.what_changes_hands(settlement.total, settlement.payment)}</p>
  if not settlement.note.is_blank() { <p>"“{settlement.note}”"</p> }
  if listed.is_outdated {
    <p class="alert warning">
      {translate(
        "A cutting in this settlement has been corrected since it was recorded, so it can only be disputed or withdrawn."
      )}
    </p>
  } else if listed.entry.status is :waiting {
    <p class="alert">{translate("Confirming this says that it was paid or handed over.")}</p>
  }
  <Signatures entry={listed.entry} addresses={addresses}/>
  <EntryButtons id={id} entry={listed.entry} may_confirm={not listed.is_outdated}/>
}

data LineRow { cutting: Int, cut_on: Date, note: Text, volume: CubicMeters }

LineRow is fields.Fields

fn row_for(line: ShownLine) -> LineRow {
  LineRow { cutting: line.cutting, cut_on: line.cut_on, note: line.note, volume: line.volume }
}

// The lines are all on one page, since they're to be printed and signed for.
pub view LineTable(lines: List<ShownLine>) {
  live columns = [
    data_table.column("cutting", translate("No."), sortable: false),
    data_table.column(
      "cut_on",
      translate("Cutting"),
      sortable: false,
      cell_class: "wrap",
      also_shows: ["note"],
    ),
    data_table.column("volume", translate("Grower"), sortable: false),
  ]
  live query = data_table.Query { page_size: max(1, lines.size) }
  live table = data_table.table(lines.map(row_for), row => "{row.cutting}", @columns, @query)

  <data_table.Table
    table={@table}
    label={translate("Cuttings")}
    empty={translate("There's nothing to settle up to that day.")}
    class="lines"
    cards={false}
  >
    view cell(row, field) {
      match field {
        "cutting" => "{row.cutting}"
        "cut_on" => {
          {locale.date(row.cut_on)}
          if not row.note.is_blank() { " · {row.note}" }
        }
        else => "{words.volume(row.volume)}"
      }
    }
  </data_table.Table>
}
