// All that a partnership's two sides have recorded. The agreement is read from this, and isn't
// saved anywhere else.
import ./entry { Entry }
import ./terms { Terms }

// The entries are in the order that they were written, and are numbered from 1.
pub data Logbook { entries: List<Entry> }

pub fn Logbook.entry(self, number: Int) -> Entry { @entries[number - 1] }

pub fn Logbook.numbers_where(self, is_wanted: fn(Entry) -> Bool) -> List<Int> {
  var numbers = List<Int>()
  for index, entry in @entries {
    if is_wanted(entry) { numbers.push(index + 1) }
  }

  numbers
}

// Only one proposal waits at a time, so the last one written is also the last one confirmed.
pub fn Logbook.agreed_terms(self) -> Terms? {
  @entries.last_where(entry => entry.subject is :terms(_) and entry.status is :confirmed)?.terms()
}
