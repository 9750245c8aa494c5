// One entry in a partnership's logbook. Whatever it's about, one side records it, and it counts
// only once the other has confirmed it.
import time { Date }
import ../share/side { Side }
import ./terms { Terms }

pub type Note = Text where it.char_count() <= 500, "Keep this to 500 characters."

pub type Subject = terms(Terms)

// An entry is superseded when another takes its place, as a counterproposal does.
pub type Status = waiting | confirmed | disputed | withdrawn | superseded

// The day is saved as well as the moment, so that a change of time zone could never move it.
pub data Signature { user_id: Text, side: Side, at: Moment, day: Date }

// `closed` says who ended its wait, and `reason` is why they disputed it.
pub data Entry {
  subject: Subject,
  recorded: Signature,
  status: Status = :waiting,
  closed: Signature? = none,
  reason: Note = "",
} where (status is :waiting) == (closed is none)

pub fn Entry.terms(self) -> Terms? {
  match @subject {
    :terms(terms) => terms
  }
}
