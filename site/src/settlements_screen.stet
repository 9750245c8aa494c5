// Each settlement, under what the grower has had and is still owed.
import fields
import icons { Icon }
import locale
import messages { translate }
import time { Date }
import extra/data_table
import ../../share/standing { CubicMeters }
import ../../src/entry { Status }
import ../../src/logbook { Balance }
import ../../src/partnerships
import ../../src/settlements { ListedSettlement }
import ./entry_views { StatusBadge }
import ./partnership_layout { NoAgreement, PartnershipLayout }
import ./settlement_dialog { SettlementDialog }
import ./settlement_views { SettlementSummary }
import ./words

view SettlementsScreen(id: Text) at "/partnerships/{id}/settlements" in PartnershipLayout {
  live summary = await Server.partnerships.one(id)
  live found = await Server.settlements.list(id)
  live waiting = @found.listed.first_where(it => it.entry.status is :waiting)
  var is_recording = false

  <title>{translate("Settlements")}</title>
  <header>
    <hgroup>
      <h1>{translate("Settlements")}</h1>
      <p>{translate("The grower's timber is paid for or handed over as the harvest goes.")}</p>
    </hgroup>
    if @summary.standing is not none and @waiting is none {
      <button class="primary" on.click={@is_recording = true}>
        <Icon name={icons.plus}/>{translate("Record a settlement")}
      </button>
    }
  </header>
  if @summary.standing is none {
    <NoAgreement id={id}/>
  } else {
    <BalanceFigures balance={@found.balance}/>
    if @waiting is some(listed) {
      entry = listed.entry
      <div class="card stack side-card settlement {entry.recorded.side.name}" key={entry.number}>
        <h3>
          <a href="/partnerships/{id}/settlements/{entry.number}">
            {words.entry_title(entry.subject)}
          </a>
        </h3>
        <SettlementSummary id={id} listed={listed}/>
      </div>
    }
    <SettlementTable id={id} rows={@found.listed.filter_map(row_for)}/>
  }
  if @is_recording {
    <SettlementDialog id={id} on.close={@is_recording = false}/>
  }
}

view BalanceFigures(balance: Balance) {
  <dl class="stats balance">
    <div>
      <dt class="side-tag grower">{translate("The grower's total")}</dt>
      <dd>{words.volume(balance.grower_total)}</dd>
    </div>
    <div><dt>{translate("Settled")}</dt><dd>{words.volume(balance.settled)}</dd></div>
    <div>
      <dt>{translate("Outstanding")}</dt>
      <dd>{words.volume(balance.outstanding)}</dd>
      if balance.outstanding < 0 { <dd>{translate("For the grower to give back")}</dd> }
    </div>
    <div><dt>{translate("Net paid to the grower")}</dt><dd>{words.reais(balance.paid)}</dd></div>
  </dl>
}

data SettlementRow {
  number: Int,
  last_day: Date,
  total: CubicMeters,
  outcome: Text,
  note: Text,
  status: Status,
}

SettlementRow is fields.Fields

fn row_for(listed: ListedSettlement) -> SettlementRow? {
  :settlement(settlement) = listed.entry.subject else return none
  SettlementRow {
    number: listed.entry.number,
    last_day: settlement.last_day,
    total: settlement.total,
    outcome: words.what_changes_hands(settlement.total, settlement.payment),
    note: settlement.note,
    status: listed.entry.status,
  }
}

view SettlementTable(id: Text, rows: List<SettlementRow>) {
  live columns = [
    data_table.column("last_day", translate("Last day")),
    data_table.column(
      "outcome",
      translate("Settlement"),
      sortable: false,
      cell_class: "wrap",
      also_shows: ["note"],
    ),
    data_table.column("total", translate("Total")),
    data_table.column("status", translate("Status")),
  ]
  live table = data_table.table(rows, row => "{row.number}", @columns)

  <data_table.Table
    table={@table}
    label={translate("Settlements")}
    empty={translate("Nothing has been settled yet.")}
  >
    view cell(row, field) {
      match field {
        "last_day" => <a class="row-link" href="/partnerships/{id}/settlements/{row.number}">
          {locale.date(row.last_day)}
        </a>
        "outcome" => {
          {row.outcome}
          if not row.note.is_blank() { <small>{row.note}</small> }
        }
        "total" => "{words.volume(row.total)}"
        else => <StatusBadge status={row.status}/>
      }
    }
  </data_table.Table>
  if @table.page_count > 1 { <data_table.Footer table={@table}/> }
}
