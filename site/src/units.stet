// Lengths are kept in micrometers, and shown in millimeters.
import unicode

pub fn millimeters(micrometers: Int) -> F64 { F64(micrometers) / 1000.0 }

// To a hundredth. It rounds down, so that a wall is never shown thicker than it is.
pub fn mm(micrometers: Int) -> Text { millimeters(micrometers.round_down(10)).to_fixed(2) }

expect mm(6650) == "6.65" and mm(199) == "0.19" and mm(0) == "0.00"

// To the nearest hundredth, which is what rounding down gives after adding half of one.
pub fn nearest_mm(micrometers: Int) -> Text { mm(micrometers + 5) }

expect nearest_mm(996) == "1.00" and nearest_mm(-996) == "-1.00" and nearest_mm(-3) == "0.00"

// A difference, with its sign.
pub fn signed_mm(micrometers: Int) -> Text {
  if micrometers < 0 { "−{mm(-micrometers)}" } else { "+{mm(micrometers)}" }
}

expect signed_mm(-310) == "−0.31" and signed_mm(2010) == "+2.01"

type Hundredths = Decimal(2)

// Why a typed length is turned down, along with the range that it had to be in.
pub data BadLength { low: Int, high: Int, is_number: Bool }

// Reads a length that was typed in millimeters, to a hundredth.
pub fn read_mm(typed: Str, decimal_mark: Str, low: Int, high: Int) -> Int {
  claim if succeeds { low <= result <= high and result % 10 == 0 }

  number = Hundredths.read(respelled(typed, decimal_mark))
    else fail BadLength { low, high, is_number: false }
  if not (low.ceil_div(10) <= number.units <= high.floor_div(10)) {
    fail BadLength { low, high, is_number: true }
  }

  number.units * 10
}

// A Japanese keyboard types full-width figures, and some languages have a comma for the point.
fn respelled(typed: Str, decimal_mark: Str) -> Text {
  var plain = ""
  for char in unicode.trim(typed).replace(decimal_mark, ".").chars {
    plain.add(match char {
      '．' => "."
      '−' | '－' => "-"
      '＋' => "+"
      else => if unicode.digit_value(char) is some(digit) { "{digit}" } else { "{char}" }
    })
  }

  plain
}

expect read_mm(each("0.3", " .30 ", "０．３", "0,3"), ",", 300, 8000) == 300
expect read_mm("−1.25", ".", -2000, 0) == -1250

expect read_mm(each("0,3", "1.234", "", "1²"), ".", 0, 8000) fails BadLength {
  is_number: false,
  ..,
}

expect read_mm(each("0.29", "8.01"), ".", 300, 8000) fails BadLength { is_number: true, .. }
