// The form for recording a settlement, which shows its lines and its amount beforehand.
import calls
import messages { translate }
import ../../share/calendar
import ../../share/money { Price }
import ../../src/entry { Note, Payment, SettlementLine }
import ../../src/settlements { ShownLine }
import ./layout { Field }
import ./recording_dialog { RecordingDialog, show_recorded }
import ./settlement_views { LineTable }
import ./typed_figures { read_price }
import ./words

pub view SettlementDialog(id: Text, on.close) {
  var last_day = calendar.day_of(Clock.now() - 24h)
  var is_timber = false
  var typed = ""
  live due = Server.settlements.lines_due(id, @last_day)
  live decision = calls.deciding_on((@due else []).map(as_saved))

  fn record(note: Note) {
    price: Price? = if @is_timber {
      none
    } else {
      read_price(@typed) else fail calls.invalid(
        "Write a price from 0.01 to 10000, with no mark between the thousands.",
        field: "price",
      )
    }

    await Server.settlements.record(id, @decision.seen, @last_day, price, note)
    show_recorded()
    on.close()
  }

  // allow(unchecked-edit): It only suggests a last day, and replaces nothing.
  <RecordingDialog
    title={translate("New settlement")}
    button={translate("Record the settlement")}
    is_ready={@due is not none}
    dialog_class="settling"
    on.submit={await record(form)}
    on.close={on.close()}
  >
    <div class="pair">
      <div>
        <label>
          {translate("Last day")}
          <input name="last_day" type="date" required value={edit @last_day}/>
        </label>
      </div>
      if not @is_timber {
        <div>
          <label>
            {translate("Price (R$ per m³)")}
            <input
              name="price"
              inputmode="decimal"
              required
              autocomplete="off"
              value={edit @typed}
            />
          </label>
        </div>
      }
    </div>
    <label>
      <input type="checkbox" checked={edit @is_timber}/>
      {translate("Taken as timber, with no money")}
    </label>
    <Field label={translate("Note (optional)")} name="note"/>
    if @due is some(lines) {
      <LineTable lines={lines}/>
      if not lines.is_empty() {
        total = lines.sum(line => line.volume)
        <p class="lines-total">"{words.cuttings(lines.size)} · {words.volume(total)}"</p>
        if @is_timber {
          <p class="changes-hands">{words.what_changes_hands(total, none)}</p>
        } else if read_price(@typed) is some(price) {
          payment = Payment { price, amount: money.amount_for(total, price) }
          <p class="changes-hands">{words.what_changes_hands(total, payment)}</p>
        }
      }
    }
  </RecordingDialog>
}

fn as_saved(line: ShownLine) -> SettlementLine {
  SettlementLine { cutting: line.cutting, volume: line.volume }
}
