// Lengths are whole millionths of an ångström, so that a distance right at a limit is exact.
import decimal

pub const places = 6

const most_digits = 36
const longest: i128 = 1_000_000_000_000_000_000_000_000_000_000_000_000

pub type Length = i128 where -longest <= it <= longest

pub fn is_number(word: Str) -> Bool { decimal.split(word) is not none }

// Reads a number of ångströms to the nearest millionth. Returns none if it's too large, or isn't a
// number. Ties go away from zero, so a mirror image has the same distances.
pub fn read(word: Str) -> Length? {
  written = try decimal.split(word)
  (digits, scale) = written.significant()
  whole_digits = digits.size + scale + places
  if whole_digits > most_digits { return none }

  var size: i128 = 0
  for at in 0..whole_digits { size = size * 10 + (digits.get(at) else '0') - '0' }
  if digits.get(whole_digits) is some('5'..='9') { size += 1 }
  if written.is_negative { -size } else { size }
}
