// The form for correcting a cutting, and a correction as it waits or on the cutting's statement.
import messages { translate }
import ../../src/corrections
import ../../src/cuttings { DividedCutting }
import ../../src/entry { Correction, Reason, Volume }
import ../../src/shown { ShownEntry }
import ./division_views { DivisionFigures }
import ./entry_views { EntryButtons, Signatures }
import ./recording_dialog { RecordingDialog, show_recorded }
import ./typed_figures { read_volume, unreadable_volume }
import ./words

table Say                       | text: Literal? {
  correct(cutting: Int)         | `Correct cutting no. {cutting}`
  moves(now: Text, later: Text) | `If confirmed, the cutting goes from {now} to {later}.`
  strikes(now: Text)            | `If confirmed, this cutting of {now} counts for nothing.`
}

Say is translated

pub view CorrectionDialog(id: Text, divided: DividedCutting, on.close) {
  var is_striking = false
  var typed = ""

  fn record(reason: Reason) {
    volume: Volume? = if @is_striking {
      none
    } else {
      read_volume(@typed) else fail unreadable_volume()
    }

    await Server.corrections.record(id, Correction {
      cutting: divided.entry.number,
      volume,
      reason,
    })

    show_recorded()
    on.close()
  }

  // allow(unchecked-edit): It replaces nothing until the other side has confirmed it.
  <RecordingDialog
    title={say(:correct(divided.entry.number))}
    subtitle="{words.volume(divided.volume)} · {words.entry_detail(divided.entry.subject)}"
    button={translate("Record the correction")}
    on.submit={await record(form)}
    on.close={on.close()}
  >
    <label>
      <input type="checkbox" checked={edit @is_striking}/>{translate("Strike it out")}
    </label>
    if @is_striking {
      <p class="muted">
        {translate(
          "It will count for nothing. If its date was wrong, you can then record it again."
        )}
      </p>
    } else {
      <div>
        <label>
          {translate("Correct volume (m³)")}
          <input
            name="volume"
            inputmode="decimal"
            required
            autocomplete="off"
            autofocus
            value={edit @typed}
          />
        </label>
      </div>
      if read_volume(@typed) is some(volume) {
        <DivisionFigures standing={divided.standing} division={divided.standing.divide(volume)}/>
      }
    }
    <label>{translate("Reason")}<textarea name="reason" rows="2" required></textarea></label>
  </RecordingDialog>
}

// `divided` is the cutting that it's for.
pub view CorrectionCard(
  id: Text,
  entry: ShownEntry,
  divided: DividedCutting,
  addresses: Map<Text, Text> = Map(),
) {
  :correction(correction) = entry.subject else return

  <li class="card stack side-card correction {entry.recorded.side.name}">
    <hgroup>
      <h3>
        <a href="/partnerships/{id}/cuttings/{correction.cutting}">
          {words.entry_title(entry.subject)}
        </a>
      </h3>
      <p>{words.entry_detail(divided.entry.subject)}</p>
    </hgroup>
    <p>"“{correction.reason}”"</p>
    if entry.status is :waiting {
      now = words.volume(divided.volume)
      if correction.volume is some(volume) {
        <p>{say(:moves(now, words.volume(volume)))}</p>
        <DivisionFigures standing={divided.standing} division={divided.standing.divide(volume)}/>
      } else {
        <p>{say(:strikes(now))}</p>
      }
    }
    <Signatures entry={entry} addresses={addresses}/>
    <EntryButtons id={id} entry={entry}/>
  </li>
}
