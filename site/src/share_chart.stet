// The grower's share from the day of the agreement until today. The rest of the plot is the mill's.
import locale
import messages { translate }
import time { Date }
import ../../src/overview { Shift }

table Say             | text: Literal? {
  minimum(share: Int) | `Minimum {share}%`
}

Say is translated

// The plot is this many units wide and high, and is stretched to fit.
const extent = 1000

// `shifts` mustn't be empty.
pub view ShareChart(shifts: List<Shift>, today: Date) {
  live span = Span { first: shifts[0].day, last: today }
  live minimum = shifts[0].standing.minimum_share

  <figure class="chart">
    <div class="scale" aria-hidden="true">
      <span>"100%"</span><span>"50%"</span><span>"0%"</span>
    </div>
    <div class="plot">
      <svg
        viewBox="0 0 {extent} {extent}"
        preserveAspectRatio="none"
        role="img"
        aria-label={translate("The grower's share over time. The table below has its figures.")}
      >
        <rect class="area mill" width="100%" height="100%"/>
        <path class="area grower" d="{outline(shifts, @span)} V{extent} H0 Z"/>
        <path class="edge grower" d={outline(shifts, @span)}/>
      </svg>
      for day in @span.new_years_days() key day.year {
        <span class="year" style.left="{F64(@span.x(day)) / 10.0}%">"{day.year}"</span>
      }
      <span class="minimum" style.bottom="{@minimum}%"><b>{say(:minimum(@minimum))}</b></span>
    </div>
    <figcaption>
      <span>{locale.date(@span.first)}</span><span>{translate("Today")}</span>
    </figcaption>
  </figure>
}

data Span { first: Date, last: Date }

// Where `day` begins. The last day has a width too, so that its awards show.
fn Span.x(self, day: Date) -> Int {
  extent * time.days_between(@first, day) / max(1, time.days_between(@first, @last) + 1)
}

// Only some years are marked in a long span, so that their labels don't collide.
fn Span.new_years_days(self) -> List<Date> {
  step = 1 + (@last.year - @first.year) / 8
  var days = List<Date>()
  for year in @first.year + 1..=@last.year {
    if year % step == 0 { days.push(Date { year, month: 1, day: 1 }) }
  }

  days
}

// A share holds until the next award, so the line goes in steps.
fn outline(shifts: [Shift], span: Span) -> Text {
  var path = "M0 {height(shifts[0])}"
  for shift in shifts[1..] { path.add(" H{span.x(shift.day)} V{height(shift)}") }

  "{path} H{extent}"
}

fn height(shift: Shift) -> Int { extent - shift.standing.grower_part(extent) }
