// Both sides have to agree on what day it is, so every date is Brasília's, wherever the reader is.
import time { Date }

// Brazil has had no summer time since 2019.
const behind_utc = 3h

pub fn day_of(moment: Moment) -> Date { time.date(moment - behind_utc) }

// An earlier year than this is a slip of the finger.
pub const earliest_year = 2000
