import calls { CallError }
import ../../share/money { Price, Reais }
import ../../share/standing { CubicMeters }
import ../../src/entry { Volume }

// Either a comma or a point can come before the decimals. Thousands can't be marked, since 1.200 is
// a thousand times more to a Brazilian than to an American.
fn with_point(typed: Str) -> Text? {
  text = typed.trim().replace(",", ".")
  (whole, after_mark) = text.cut('.')
  decimals = after_mark else "0"
  if whole.parse_digits(10) is none or decimals.parse_digits(10) is none or decimals.size > 2 {
    return none
  }

  text
}

pub fn read_volume(typed: Str) -> Volume? { Volume.of(try CubicMeters.read(try with_point(typed))) }
pub fn read_price(typed: Str) -> Price? { Price.of(try Reais.read(try with_point(typed))) }

pub fn unreadable_volume() -> CallError {
  calls.invalid(
    "Write the volume like 1250 or 1250.75, with no mark between the thousands.",
    field: "volume",
  )
}

expect read_volume(each("1200,5", " 1200.50 ")) == 1200.5
expect read_volume("7") == 7
expect read_volume(each("1.200", "1,200", "1.200,50", "1e3", "-4", "0", "", "10000001")) is none
expect read_price(each("120,5", "120.50")) == 120.5
expect read_price("0,01") == 0.01 and read_price("10000") == 10_000
expect read_price(each("0", "0.001", "10.000", "10000.01", "-1", "")) is none
