// The cuttings that are waiting, in a group for each date, as people check them against tickets.
import fields
import locale
import messages { translate }
import time { Date }
import extra/data_table
import ../../share/standing { Division }
import ../../src/cuttings { DividedCutting }
import ./division_views { DivisionCautions, DivisionFigures }
import ./entry_views { EntryButtons }
import ./words

// Some of one date's cuttings, in the order that they were recorded. There's at least one.
data Day { key cut_on: Date, cuttings: List<DividedCutting> }

// The latest is first, in `cuttings` and in the result.
fn waiting_days(cuttings: [DividedCutting]) -> List<Day> {
  var by_date = Map<Date, List<DividedCutting>>()
  for divided in cuttings {
    if divided.entry.status is :waiting {
      by_date.get_or_insert(divided.cutting.cut_on, []).push(divided)
    }
  }

  by_date.map((cut_on, found) => Day { cut_on, cuttings: found.reversed() })
}

// Each cutting is rounded by itself, so this can differ from a division of their total volume.
fn Day.division(self) -> Division {
  Division {
    grower: @cuttings.sum(it => it.division.grower),
    mill: @cuttings.sum(it => it.division.mill),
    top_up: @cuttings.sum(it => it.division.top_up),
  }
}

pub view WaitingDays(id: Text, cuttings: List<DividedCutting>) {
  for day in waiting_days(cuttings) {
    <DayGroup id={id} day={day}/>
  }
}

view DayGroup(id: Text, day: Day) {
  live date = locale.date(day.cut_on, :long)

  <article class="card stack day" aria-label={@date}>
    <div class="row">
      <hgroup>
        <h2>{@date}</h2>
        <DayCount day={day}/>
      </hgroup>
      if not day.cuttings.any(it => it.entry.may_answer) {
        <span class="status warning end">{translate("Waiting for the other side")}</span>
      }
    </div>
    <DayDivision day={day}/>
    <DayLines id={id} day={day} label={@date}/>
  </article>
}

view DayCount(day: Day) {
  <p class="day-count">
    "{words.cuttings(day.cuttings.size)} · {words.volume(day.cuttings.sum(it => it.volume))}"
  </p>
}

// The points and the cautions go by the date alone, so any of its cuttings has them.
view DayDivision(day: Day) {
  <DivisionFigures standing={day.cuttings[0].standing} division={day.division()}/>
  <DivisionCautions divided={day.cuttings[0]}/>
}

data DayRow { number: Int }

DayRow is fields.Fields

// The lines are all on one page, since they're to be signed for together.
view DayLines(id: Text, day: Day, label: Text) {
  live by_number = Map.of(day.cuttings, it => (it.entry.number, it))
  live rows = day.cuttings.map(it => DayRow { number: it.entry.number })
  live columns = [
    data_table.column("number", translate("No."), sortable: false),
    data_table.column("note", translate("Note"), cell_class: "wrap", has_data: false),
    data_table.column("volume", translate("Measured"), numeric: true, has_data: false),
    data_table.column("grower", translate("Grower"), numeric: true, has_data: false),
    data_table.column("mill", translate("Mill"), numeric: true, has_data: false),
    data_table.column("recorder", translate("Recorded by"), cell_class: "wrap", has_data: false),
    data_table.column("buttons", translate("Actions"), numeric: true, has_data: false),
  ]
  live query = data_table.Query { page_size: day.cuttings.size }
  live table = data_table.table(@rows, row => "{row.number}", @columns, @query)

  <data_table.Table table={@table} label={label} class="day-lines" cards={false}>
    view cell(row, field) {
      divided = @by_number.get(row.number) else return
      entry = divided.entry
      match field {
        "number" => <a href="/partnerships/{id}/cuttings/{entry.number}">
          {words.entry_number(entry.number)}
        </a>
        "note" => "{divided.cutting.note}"
        "volume" => "{words.volume(divided.volume)}"
        "grower" => <span class="side-tag grower">{words.volume(divided.division.grower)}</span>
        "mill" => <span class="side-tag mill">{words.volume(divided.division.mill)}</span>
        "recorder" => "{entry.recorded.name}"
        else => <EntryButtons id={id} entry={entry} is_in_line/>
      }
    }
  </data_table.Table>
}
