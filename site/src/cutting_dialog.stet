// The form for recording a cutting, which shows its division as it's typed.
import messages { translate }
import time { Date }
import ../../share/calendar
import ../../src/cuttings
import ../../src/entry { Cutting, Note }
import ./division_views { DivisionFigures }
import ./layout { Field }
import ./recording_dialog { RecordingDialog, show_recorded }
import ./typed_figures { read_volume, unreadable_volume }

pub view CuttingDialog(id: Text, on.close) {
  var today = calendar.day_of(Clock.now())
  var chosen_day: Date? = none
  var typed = ""
  live standing = Server.cuttings.standing_on(id, @chosen_day else @today)

  fn record(cut_on: Date, volume: Text, note: Note) {
    measured = read_volume(volume) else fail unreadable_volume()
    await Server.cuttings.record(id, Cutting { cut_on, volume: measured, note })
    show_recorded()
    on.close()
  }

  // allow(unchecked-edit): It only suggests today's date, and replaces nothing.
  <RecordingDialog
    title={translate("New cutting")}
    button={translate("Record the cutting")}
    on.submit={await record(form)}
    on.close={on.close()}
  >
    <div class="pair">
      <div>
        <label>
          {translate("Cut on")}
          <input name="cut_on" type="date" value={@today} required on.input={@chosen_day = value}/>
        </label>
      </div>
      <div>
        <label>
          {translate("Measured volume (m³)")}
          <input
            name="volume"
            inputmode="decimal"
            required
            autocomplete="off"
            on.input={@typed = value}
          />
        </label>
      </div>
    </div>
    <Field
      label={translate("Note (optional)")}
      name="note"
      placeholder={translate("Field, ticket number, who measured it…")}
    />
    if @standing is some(held) and read_volume(@typed) is some(volume) {
      <DivisionFigures standing={held} division={held.divide(volume)}/>
    }
  </RecordingDialog>
}
