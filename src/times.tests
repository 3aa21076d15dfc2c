fn at(clock: Str) -> Minutes { parse(clock) else panic("the test's time is valid") }

test "times are hours and two digits of minutes" {
  expect parse("00:00") == 0 and parse("6:05") == 365 and parse("24:03") == 1443
  bad = each("", "605", "6:5", "6:005", "6:60", ":05", "6:", "-1:00", "+6:05", "6:05:00", "a:00")
  expect parse(bad) is none
}

test "a time that's too large is refused" {
  expect parse(each("16666666:41", "9223372036854775807:00", "99999999999999999999:00")) is none
  expect parse("16666666:40") == 1_000_000_000
}

test "a step back of more than 12 hours passes midnight" {
  expect carry(at("00:03"), at("23:58")) == at("24:03")
  expect carry(at("07:59"), at("20:00")) == at("31:59")
  expect carry(at("00:10"), at("24:03")) == at("24:10")
  expect carry(at("00:10"), at("47:50")) == at("48:10")
}

test "a smaller step back stays a step back, even across midnight" {
  expect carry(at("10:00"), at("10:05")) == at("10:00")
  expect carry(at("08:00"), at("20:00")) == at("08:00")
  expect carry(at("23:58"), at("24:03")) == at("23:58")
  expect carry(at("00:01"), at("24:03")) == at("24:01")
}

test "a time from 24:00 on is never carried" {
  expect carry(at("25:00"), at("47:00")) == at("25:00")
}

test in_full {
  0             => "00:00"
  545           => "09:05"
  1443          => "24:03"
  1_000_000_000 => "16666666:40"
}

test "a time that's written in full reads back" (time: Minutes) {
  expect parse(in_full(time)) == time
}

fn text(time: Minutes, period: Period) -> Text {
  var out = List<u8>()
  add_text(edit out, u32(time), period)
  out.utf8_lossy()
}

test "the day is shown only if there are several" {
  expect text(at("24:03"), minutes_per_day) == "00:03"
  expect text(at("24:03"), 2 * minutes_per_day) == "day 2 00:03"
  expect text(at("48:03"), 2 * minutes_per_day) == "day 1 00:03"
}
