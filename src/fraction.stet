// Note lengths and tempos are exact fractions, so that three triplets fill one beat.

pub type Term = Int where 1 <= it < 1 << 32  // Products of these fit in an i128.
pub data Fraction { top: Term, bottom: Term = 1 }

// A number in steps of 2^-64. Many fractions may have no common denominator that fits in a Term,
// so they're added up in these.
pub type Steps = i128 where it > 0

pub const steps_in_one: i128 = i128(1) << 64

pub fn Fraction.steps(self) -> Steps { i128(@top) * steps_in_one / @bottom }

// Reads a number above zero, written as 2, 1.5 or 3/4.
pub fn parse(text: Str) -> Fraction? {
  if text.cut('/') is (top, some(bottom)) {
    return Fraction { top: try parse_term(top), bottom: try parse_term(bottom) }
  }

  if text.cut('.') is (whole, some(places)) {
    if places.is_empty() { return none }
    return Fraction {
      top: try parse_term(whole + places),
      bottom: try parse_term("1" + "0".repeat(places.size)),
    }
  }

  Fraction { top: try parse_term(text) }
}

fn parse_term(digits: Str) -> Term? { Term.of(try digits.parse_digits(10)) }

expect parse("2") == Fraction { top: 2 }
expect parse("1/3") == Fraction { top: 1, bottom: 3 }
expect parse("1.5") == Fraction { top: 15, bottom: 10 }
expect parse(".25") == Fraction { top: 25, bottom: 100 }

test "zero, signs and huge numbers are refused" {
  expect parse(each("", "0", "0.0", "1/0", "-1", "+1", "1.", "1.2.3", "1/2/3", "99999999999"))
    is none
}
