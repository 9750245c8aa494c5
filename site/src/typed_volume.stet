import calls { CallError }
import ../../share/standing { CubicMeters }
import ../../src/entry { Volume }

// Either a comma or a point can come before the decimals. Thousands can't be marked, since 1.200 is
// a thousand times more to a Brazilian than to an American.
pub fn read_volume(typed: Str) -> Volume? {
  text = typed.trim().replace(",", ".")
  (whole, after_mark) = text.cut('.')
  decimals = after_mark else "0"
  if whole.parse_digits(10) is none or decimals.parse_digits(10) is none or decimals.size > 2 {
    return none
  }

  Volume.of(try CubicMeters.read(text))
}

pub fn unreadable_volume() -> CallError {
  calls.invalid(
    "Write the volume like 1250 or 1250.75, with no mark between the thousands.",
    field: "volume",
  )
}

expect read_volume(each("1200,5", " 1200.50 ")) == 1200.5
expect read_volume("7") == 7
expect read_volume(each("1.200", "1,200", "1.200,50", "1e3", "-4", "0", "", "10000001")) is none
