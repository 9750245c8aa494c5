// Both sides have to agree on what day it is, so every date is Brasília's, wherever the reader is.
import time { Date }

// Brazil has had no summer time since 2019.
const behind_utc = 3h

pub fn day_of(moment: Moment) -> Date {
  // A day in Brasília runs from 03:00 UTC until 03:00 UTC on the next. That's claimed from 1970
  // until the end of 9999, where dates run out.
  spec midnight = (result.day_number() * 24 + 3) * 3_600_000
  claim if 0 <= moment.ms() < 253_402_300_800_000 {
    midnight <= moment.ms() < midnight + 24 * 3_600_000
  }

  time.date(moment - behind_utc)
}

// An earlier year than this is a slip of the finger.
pub const earliest_year = 2000
