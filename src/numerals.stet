// Writes exact numbers as text. In the claims, `fixed_point_text(n, places)` is std's term for
// n / 10^places, written with that many places.
import decimal

pub type Billionths = i128 where it >= 0

// units / 10^places, with no zero at the end of its decimals.
pub spec fn shortest_decimal(units: Int, places: Int) -> [u8] {
  if places > 0 and units % 10 == 0 {
    shortest_decimal(units / 10, places - 1)
  } else {
    fixed_point_text(units, places)
  }
}

// The nearest number that has six places. A tie rounds up.
pub spec fn six_places(numerator: Int, denominator: Int) -> [u8] {
  require denominator > 0

  fixed_point_text((2 * numerator * 1_000_000 + denominator) / (2 * denominator), 6)
}

// Whether the text is a ratio such as 2/3, or a whole number, that equals numerator / denominator.
pub spec fn is_exact_ratio(text: [u8], numerator: Int, denominator: Int) -> Bool {
  (above, below) = text.cut('/')
  top = parsed_int(above) else return false
  bottom = (if below is some(digits) { parsed_int(digits) } else { 1 }) else return false
  bottom > 0 and top * denominator == numerator * bottom
}

pub fn number_text(billionths: Billionths) -> Text {
  claim result == shortest_decimal(billionths, 9)

  var units = i128(billionths), places = 9
  while places > 0 and units % 10 == 0 {
    // Dropping a zero and a place keeps the number's value.
    invariant shortest_decimal(units, places) == shortest_decimal(billionths, 9)

    units /= 10
    places -= 1
  }

  fixed_text(units, places)
}

pub fn fraction_text(numerator: i128, denominator: i128) -> Text {
  require numerator >= 0, denominator > 0
  claim result == six_places(numerator, denominator)

  millionths =
    numerator.mul_div(1_000_000, denominator, :half_up) else panic("a fraction is at most one")
  prove millionths == (2 * numerator * 1_000_000 + denominator) / (2 * denominator)
  fixed_text(millionths, 6)
}

// In lowest terms.
pub fn ratio_text(numerator: i128, denominator: i128) -> Text {
  require numerator >= 0, denominator > 0
  claim is_exact_ratio(result, numerator, denominator)

  divisor = greatest_common_divisor(denominator, numerator)
  top = numerator / divisor
  bottom = denominator / divisor
  prove top >= 0 and bottom > 0 and top * denominator == numerator * bottom
  if bottom == 1 { "{top}" } else { "{top}/{bottom}" }
}

// This does what `decimal.text` does, which has no claim that a proof could use.
fn fixed_text(units: i128, places: decimal.Places) -> Text {
  require units >= 0
  claim result == fixed_point_text(units, places)

  if places == 0 { return "{units}" }
  scale = 10.pow(places)
  "{units / scale}.{Int(units % scale).zero_pad(places)}"
}

fn greatest_common_divisor(a: i128, b: i128) -> i128 {
  require a > 0, b >= 0
  claim result > 0 and a % result == 0 and b % result == 0

  if b == 0 { a } else { greatest_common_divisor(b, a % b) }
}
