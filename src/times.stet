// Times in a recording. They're rounded once, as they're read, and are whole milliseconds after
// that.

pub type Ms = Int where it >= 0

// The length of a video's frame, in milliseconds.
pub type Frame = Int where it >= 1

type Seconds = Decimal(3)

// Reads seconds with a decimal point or a decimal comma, to the nearest millisecond. Speech
// recognizers write floats such as 1.2000000000000002, so further digits can't be refused.
pub fn parse_seconds(text: Str) -> Ms? {
  number = try text.trim().replace(",", ".").to_float()
  if number < 0.0 { return none }
  seconds = try Seconds.from_float(number, :half_up)
  Ms.of(seconds.units)
}

// Formats a time as audio editors show it, as in 1:02:03.004.
pub fn clock(time: Ms) -> Text {
  hours = time / 3_600_000
  minutes = time / 60_000 % 60
  seconds = time / 1000 % 60
  "{hours}:{minutes.zero_pad(2)}:{seconds.zero_pad(2)}.{(time % 1000).zero_pad(3)}"
}

test "seconds are read to the nearest millisecond" {
  expect parse_seconds(each("1.2", "1,2", " 1.200 ", "1.2000000000000002", "1.1995")) == 1200
  expect parse_seconds("0") == 0
  expect parse_seconds(each("", "-0.0001", "1:30", "nan", "inf", "1e300", "1,2,3")) is none
}

test "whole milliseconds are read exactly" (time: u32) {
  expect parse_seconds("{time / 1000}.{(time % 1000).zero_pad(3)}") == Int(time)
}

expect clock(0) == "0:00:00.000"
expect clock(3_723_004) == "1:02:03.004"
expect clock(363_599_999) == "100:59:59.999"
