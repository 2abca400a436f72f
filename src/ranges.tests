fn breaks_at(text: Str) -> Breaks { parse(text) else panic("those are good breaks") }

test "ranges are named by their breaks, as typed" {
  expect names(breaks_at("10,50")) == ["under 10", "10 to under 50", "50 or more"]
  expect names(breaks_at("-.50, 1e3")) == ["under -.50", "-.50 to under 1e3", "1e3 or more"]
  expect names(breaks_at("0")) == ["under 0", "0 or more"]
  expect names(breaks_at("1,2,3,4,5,6")).size == 7
}

test "breaks are one to six numbers that strictly rise" {
  expect parse(each("", "1,", ",1", "ten", "nan", "1,inf", "1,2,3,4,5,6,7")) is none
  expect parse(each("50,10", "10,10", "10,10.0", "-0,0", "1,3,2", "1,000")) is none
}

test "a value is in the range whose name says so" (tenths: i8) {
  breaks = breaks_at("-5,0,2.5,10")
  name = match Int(tenths) {
    -128..=-51 => "under -5"
    -50..=-1 => "-5 to under 0"
    0..=24 => "0 to under 2.5"
    25..=99 => "2.5 to under 10"
    else => "10 or more"
  }

  expect find(breaks, "{tenths}e-1") is some(range) and names(breaks)[range] == name
}

test "a value that's on a break is in the range above it" {
  breaks = breaks_at("-5,0,0.1")
  expect ["-5.0", "-0", "0", "0.10"].map(value => find(breaks, value)) == [1, 2, 2, 3]
}

test "a comma, a unit or a word isn't a number" {
  expect find(breaks_at("10"), each("1,234", "12,5", "1 234", "12%", "true", "NaN", "inf")) is none
}
