// The cuttings that are waiting, in a group for each date, as people check them against tickets.
import fields
import icons { Icon }
import locale
import messages { translate }
import time { Date }
import extra/data_table
import widgets/dialog
import widgets/toasts
import ../../share/standing { Division }
import ../../src/answers
import ../../src/cuttings { DividedCutting }
import ./division_views { DivisionCautions, DivisionFigures }
import ./entry_views { EntryButtons }
import ./words

table Say              | text: Literal? {
  confirm(day: Date)   | `Confirm the day: {day, date, long}`
  own_side(count: Int) | `{count, plural, one {This leaves out # cutting that your side recorded, which only the other side can confirm.} other {This leaves out # cuttings that your side recorded, which only the other side can confirm.}}`
}

Say is translated

// Some of one date's cuttings, in the order that they were recorded. There's at least one.
data Day { key cut_on: Date, cuttings: List<DividedCutting> }

// The latest is first, in `cuttings` and in the result.
fn waiting_days(cuttings: [DividedCutting]) -> List<Day> {
  var by_date = Map<Date, List<DividedCutting>>()
  for divided in cuttings {
    if divided.entry.status is :waiting {
      by_date.get_or_insert(divided.cutting.cut_on, []).push(divided)
    }
  }

  by_date.map((cut_on, found) => Day { cut_on, cuttings: found.reversed() })
}

// Each cutting is rounded by itself, so this can differ from a division of their total volume.
fn Day.division(self) -> Division {
  Division {
    grower: @cuttings.sum(it => it.division.grower),
    mill: @cuttings.sum(it => it.division.mill),
    top_up: @cuttings.sum(it => it.division.top_up),
  }
}

// Nobody confirms what their own side recorded.
fn Day.to_answer(self) -> Day {
  Day { ..self, cuttings: @cuttings.filter(it => it.entry.may_answer) }
}

pub view WaitingDays(id: Text, cuttings: List<DividedCutting>) {
  // The day as it was when its question appeared. It's kept here since its group may change or go.
  var asked: Day? = none

  // The question closes first, so that a refusal is shown beside the day as it now is.
  action confirm(covered: Day) {
    skip if running

    @asked = none
    numbers = Set.of(covered.cuttings.map(it => it.entry.number))
    await Server.answers.confirm_day(id, covered.cut_on, numbers)
    toasts.show(translate("Confirmed, and written in the logbook."), kind: :success)
  }

  for day in waiting_days(cuttings) {
    <DayGroup id={id} day={day} is_saving={confirm.running} on.ask={@asked = day}/>
  }
  if @asked is some(day) {
    <DayQuestion day={day} on.confirm={confirm(value)} on.close={@asked = none}/>
  }
}

view DayQuestion(day: Day, on.confirm: Day, on.close) {
  live covered = day.to_answer()
  live own_side = day.cuttings.size - @covered.cuttings.size

  <dialog.AlertDialog class="day-question" aria-labelledby="day-title" on.close={on.close()}>
    <form on.submit={on.confirm(@covered)}>
      <hgroup>
        <h2 id="day-title">{say(:confirm(day.cut_on))}</h2>
        <DayCount day={@covered}/>
      </hgroup>
      <DayDivision day={@covered}/>
      if @own_side > 0 { <p class="alert">{say(:own_side(@own_side))}</p> }
      <p>{translate("You're signing for your whole side, and this can't be undone.")}</p>
      <footer>
        <button type="button" on.click={on.close()}>{translate("Cancel")}</button>
        <button class="primary">{translate("Yes, confirm")}</button>
      </footer>
    </form>
  </dialog.AlertDialog>
}

view DayGroup(id: Text, day: Day, is_saving: Bool, on.ask) {
  live date = locale.date(day.cut_on, :long)

  <article class="card stack day" aria-label={@date}>
    <div class="row">
      <hgroup>
        <h2>{@date}</h2>
        <DayCount day={day}/>
      </hgroup>
      if day.cuttings.any(it => it.entry.may_answer) {
        <button
          class="primary end no-print"
          aria-label={say(:confirm(day.cut_on))}
          disabled={is_saving}
          on.click={on.ask()}
        >
          <Icon name={icons.check_check}/>{translate("Confirm the day")}
        </button>
      } else {
        <span class="status warning end">{translate("Waiting for the other side")}</span>
      }
    </div>
    <DayDivision day={day}/>
    <DayLines id={id} day={day} label={@date}/>
  </article>
}

view DayCount(day: Day) {
  <p class="day-count">
    "{words.cuttings(day.cuttings.size)} · {words.volume(day.cuttings.sum(it => it.volume))}"
  </p>
}

// The points and the cautions go by the date alone, so any of its cuttings has them.
view DayDivision(day: Day) {
  <DivisionFigures standing={day.cuttings[0].standing} division={day.division()}/>
  <DivisionCautions divided={day.cuttings[0]}/>
}

data DayRow { number: Int }

DayRow is fields.Fields

// The lines are all on one page, since they're to be signed for together.
view DayLines(id: Text, day: Day, label: Text) {
  live by_number = Map.of(day.cuttings, it => (it.entry.number, it))
  live rows = day.cuttings.map(it => DayRow { number: it.entry.number })
  live columns = [
    data_table.column("number", translate("No."), sortable: false),
    data_table.column("note", translate("Note"), cell_class: "wrap", has_data: false),
    data_table.column("volume", translate("Measured"), numeric: true, has_data: false),
    data_table.column("grower", translate("Grower"), numeric: true, has_data: false),
    data_table.column("mill", translate("Mill"), numeric: true, has_data: false),
    data_table.column("recorder", translate("Recorded by"), cell_class: "wrap", has_data: false),
    data_table.column("buttons", translate("Actions"), numeric: true, has_data: false),
  ]
  live query = data_table.Query { page_size: day.cuttings.size }
  live table = data_table.table(@rows, row => "{row.number}", @columns, @query)

  <data_table.Table table={@table} label={label} class="day-lines" cards={false}>
    view cell(row, field) {
      divided = @by_number.get(row.number) else return
      entry = divided.entry
      match field {
        "number" => <a href="/partnerships/{id}/cuttings/{entry.number}">
          {words.entry_number(entry.number)}
        </a>
        "note" => "{divided.cutting.note}"
        "volume" => "{words.volume(divided.volume)}"
        "grower" => <span class="side-tag grower">{words.volume(divided.division.grower)}</span>
        "mill" => <span class="side-tag mill">{words.volume(divided.division.mill)}</span>
        "recorder" => "{entry.recorded.name}"
        else => <EntryButtons id={id} entry={entry} is_in_line/>
      }
    }
  </data_table.Table>
}
