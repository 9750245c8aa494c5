// Names and figures, as the reader writes them.
import locale
import messages { translate }
import time { Date }
import ../../share/money { Reais }
import ../../share/side { Side }
import ../../share/standing { CubicMeters, Standing }
import ../../src/entry { Payment, Status, Subject }
import ../../src/partnership { Profile }
import ../../src/terms { Job, Terms }

table Say                                       | text: Literal? {
  points(count: Int)                            | `{count, plural, one {# point} other {# points}}`
  basis(land: Text, minimum: Int)               | `{land} for the land, and a minimum of {minimum}%`
  to_answer(count: Int)                         | `{count, number} to answer`
  cutting(volume: Text)                         | `Cutting of {volume}`
  correction(cutting: Int, volume: Text)        | `Correction of cutting no. {cutting} to {volume}`
  striking(cutting: Int)                        | `Striking out of cutting no. {cutting}`
  number(entry: Int)                            | `No. {entry}`
  settlement(last_day: Date)                    | `Settlement up to {last_day, date, medium}`
  paid(amount: Text, volume: Text, price: Text) | `The mill pays the grower {amount} for {volume}, at {price} per m³`
  paid_back(amount: Text, volume: Text, price: Text) | `The grower gives back {amount} for {volume}, at {price} per m³`
  taken(volume: Text)                           | `The grower takes {volume} as timber`
  taken_back(volume: Text)                      | `The grower gives back {volume} as timber`
  cuttings(count: Int)                          | `{count, plural, one {# cutting} other {# cuttings}}`
}

Say is translated

pub fn side_name(side: Side) -> Text {
  match side {
    :grower => translate("Grower")
    :mill => translate("Mill")
  }
}

pub fn place_and_area(profile: Profile) -> Text {
  "{profile.place} · {locale.number(profile.hectares)} ha"
}

pub fn status_name(status: Status) -> Text {
  match status {
    :waiting => translate("Waiting")
    :confirmed => translate("Confirmed")
    :disputed => translate("Disputed")
    :withdrawn => translate("Withdrawn")
    :superseded => translate("Superseded")
  }
}

pub fn job_name(job: Job) -> Text { "{job.title} ({job.year})" }

pub fn basis(terms: Terms) -> Text { say(:basis(points(terms.land_points), terms.minimum_share)) }

pub fn entry_title(subject: Subject) -> Text {
  match subject {
    :terms(_) => translate("Proposed terms")
    :work(work) => job_name(work.job)
    :cutting(cutting) => cutting_title(cutting.volume)
    :correction(correction) => match correction.volume {
      some(corrected) => say(:correction(correction.cutting, volume(corrected)))
      none => say(:striking(correction.cutting))
    }
    :settlement(settlement) => say(:settlement(settlement.last_day))
  }
}

pub fn cutting_title(measured: CubicMeters) -> Text { say(:cutting(volume(measured))) }
pub fn entry_number(number: Int) -> Text { say(:number(number)) }

// What tells an entry from another with the same title.
pub fn entry_detail(subject: Subject) -> Text {
  parts: List<Text> = match subject {
    :terms(terms) => [basis(terms)]
    :work(work) => [locale.date(work.done_on), points(work.job.points), work.note]
    :cutting(cutting) => [locale.date(cutting.cut_on), cutting.note]
    :correction(correction) => [correction.reason]
    :settlement(settlement) => [
      what_changes_hands(settlement.total, settlement.payment),
      settlement.note,
    ]
  }

  parts.filter(part => not part.is_blank()).join(" · ")
}

pub fn what_changes_hands(total: CubicMeters, payment: Payment?) -> Text {
  timber = volume(total.abs())
  paid = payment else return if total < 0 { say(:taken_back(timber)) } else { say(:taken(timber)) }
  (amount, price) = (reais(paid.amount.abs()), reais(paid.price))
  if total < 0 { say(:paid_back(amount, timber, price)) } else { say(:paid(amount, timber, price)) }
}

pub fn to_answer(count: Int) -> Text { say(:to_answer(count)) }
pub fn cuttings(count: Int) -> Text { say(:cuttings(count)) }
pub fn points(count: Int) -> Text { say(:points(count)) }

// The mill's is what's left of the grower's, so that the two always add up to 100%.
pub fn share(held: Standing, side: Side) -> Text {
  thousandths = if side is :grower { held.grower_part(1000) } else { 1000 - held.grower_part(1000) }
  locale.percent(F64(thousandths) / 1000.0, max_decimals: 1)
}

pub fn volume(amount: CubicMeters) -> Text { "{locale.number(amount, decimals: 2)} m³" }
pub fn reais(amount: Reais) -> Text { "R$ {locale.number(amount, decimals: 2)}" }
