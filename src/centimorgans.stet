// Genetic distance. It's given to a millionth of a centimorgan, and measured to a thousandth.

const places = 6
const million = 1_000_000
const max_centimorgans = 100_000

// An amount that's given in a map or an option.
pub data Centimorgans { millionths: Millionths = 0 }

pub type Millionths = Int where 0 <= it <= max_centimorgans * million

// A position or a length that has been measured. With no map, a site is one of these.
pub type Thousandths = u32

Centimorgans is Shown {
  fn text(self) -> Text {
    "{@millionths / million}.{(@millionths % million).zero_pad(places)}".without_trailing_zeros()
  }
}

pub Centimorgans is FromText {
  misfit = "must be a number from 0 to 100000, with at most six decimals"

  fn read(text: Str) -> Centimorgans? { parse(text) }
}

// Accepts digits, perhaps followed by a point and one to six more.
pub fn parse(text: [u8]) -> Centimorgans? {
  (digits, decimals) = text.cut('.')
  var millionths = (try digits.parse_digits_max(10, max_centimorgans)) * million
  if decimals is some(fraction) {
    if fraction.size > places { return none }
    millionths += (try fraction.parse_digits(10)) * 10.pow(places - fraction.size)
  }

  Centimorgans { millionths: try Millionths.of(millionths) }
}

pub fn Centimorgans.is_reached_by(self, length: Int) -> Bool { length * 1000 >= @millionths }

// Appends the length in centimorgans, with exactly three decimals.
pub fn write_thousandths(length: Size, edit text: List<u8>) {
  text.extend_number(length / 1000, 10)
  text.push('.')
  for unit in [100, 10, 1] { text.push('0' + u8(length / unit % 10)) }
}
