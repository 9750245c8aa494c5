// A partnership, and the people who act for its two sides.
import json { Json }
import time { Date }
import ../share/side { Side }

// A form shows the message that follows each `where`.
pub type Name = Text
  where not it.is_blank() and it.char_count() <= 80, "Enter a name of up to 80 characters."

pub type Area = Decimal(2)
pub type Hectares = Area where 0 < it <= 1_000_000, "Enter the planted area in hectares."

// One stand of trees, which a grower and a mill raise together. `edition` counts the times that
// its names have been corrected.
pub data Partnership { profile: Profile, started_at: Moment, edition: Int = 0 }

// How the partners describe their stand and themselves. None of this affects a share.
pub data Profile { name: Name, place: Name, hectares: Hectares, grower: Name, mill: Name }

// The part of a profile that's on a statement.
pub data StatementNames { farm: Name, place: Name, grower: Name, mill: Name }

pub StatementNames is Json

pub fn Profile.names(self) -> StatementNames {
  StatementNames { farm: @name, place: @place, grower: @grower, mill: @mill }
}

pub fn Profile.party(self, side: Side) -> Text {
  if side is :grower { @grower } else { @mill }
}

// A person's place in a partnership. It's kept when they're removed, so that they can never come
// back on the other side. `joined_at` is always later than in the partnership's earlier seats.
pub data Seat { side: Side, joined_at: Moment, is_active: Bool = true }

pub data Invitation { side: Side, invited_by: Text }
pub data DailyCount { day: Date, count: Int }

pub fn count_on(last: DailyCount?, day: Date) -> Int {
  if last is some(saved) and saved.day == day { saved.count } else { 0 }
}
