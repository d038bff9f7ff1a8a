// Times in a song, which are counted in frames.

pub const frames_per_second = 25
pub const max_frames = 2 * 60 * 60 * frames_per_second  // two hours

pub type Frame = Int where 0 <= it <= max_frames

pub const max_count_in = 30  // seconds

// The frames since an animation was opened. With a count-in, that can outlast the longest song.
pub type Elapsed = Int where 0 <= it <= max_frames + max_count_in * frames_per_second

// Reads a time such as 1:05 or 1:05.5, and returns the nearest frame. A tie goes to the later one.
pub fn parse(text: Str) -> Frame? {
  (minute_digits, some(rest)) = text.cut(':') else return none
  (second_digits, decimals) = rest.cut('.')
  fraction = decimals else "0"
  if second_digits.size != 2 or not (1 <= fraction.size <= 3) { return none }

  minutes = try u16.of(try minute_digits.parse_digits(10))
  seconds = try u8.of(try second_digits.parse_digits(10))
  thousandths = try u16.of(try fraction.pad_end(3, '0').parse_digits(10))
  if seconds >= 60 { return none }

  total = (Int(minutes) * 60 + seconds) * 1000 + thousandths
  Frame.of((total * frames_per_second + 500) / 1000)
}

// A frame lasts a whole number of hundredths of a second, so neither of these rounds.
pub fn millis(frame: Elapsed) -> Int { frame * 1000 / frames_per_second }

// Writes a time as 1:05.52.
pub fn clock(frame: Elapsed) -> Text {
  time = millis(frame) / 10
  "{time / 6000}:{(time / 100 % 60).zero_pad(2)}.{(time % 100).zero_pad(2)}"
}

test "a time goes to its nearest frame" {
  expect parse("0:00") == 0 and parse("1:05") == 1625 and parse("120:00") == max_frames
  expect parse("0:00.019") == 0 and parse("0:00.02") == 1 and parse("0:12.5") == 313
  expect clock(1638) == "1:05.52" and millis(1638) == 65_520
}

test "anything else isn't a time" {
  expect parse(each("", "12", "1:5", "1:60", "-1:00", "1:00.", "1:00.1234", ":10", "1:0x")) is none
  expect parse(each("120:00.04", "99999999999999999999:00", "1:00:00")) is none
}

test "a time that's written reads back as the same frame" (frame: Frame) {
  expect parse(clock(frame)) == frame
}
