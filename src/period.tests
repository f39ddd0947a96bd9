fn start_text(text: Str, period: Period) -> Text {
  "{timestamp(start_of(parse_time(text), period))}"
}

test "a period holds its start, but not its end" {
  expect start_text("2027-01-08T12:00:00Z", 600) == "2027-01-08T12:00:00Z"
  expect start_text("2027-01-08T12:09:59.999999999999Z", 600) == "2027-01-08T12:00:00Z"
  expect start_text("2027-01-08T12:10:00.0Z", 600) == "2027-01-08T12:10:00Z"
}

test "periods are counted from midnight UTC, whatever the offset or the year" {
  expect start_text("2026-12-31T20:30:00-04:00", 86_400) == "2027-01-01T00:00:00Z"
  expect start_text("2027-01-01T05:15:00.5+05:30", 3600) == "2026-12-31T23:00:00Z"
  expect start_text("2028-02-29T00:11:15-00:00", 675) == "2028-02-29T00:11:15Z"
  expect start_text("1969-12-31T23:59:59.5Z", 600) == "1969-12-31T23:50:00Z"
  expect start_text("0000-01-01T00:00:01Z", 86_400) == "0000-01-01T00:00:00Z"
  expect start_text("9999-12-31T23:59:59.9Z", 1) == "9999-12-31T23:59:59Z"
}

test "a leap second is in its own day's last period" {
  text = each("2016-12-31T23:59:60Z", "2016-12-31T19:59:60.9-04:00")
  expect start_text(text, 600) == "2016-12-31T23:50:00Z"
}

test "any other text isn't a time" {
  text = each(
    "",
    "noon",
    "2027-01-08",
    "2027-01-08T12:00Z",
    "2027-01-08T12:00:00",
    "2027-01-08T12:00:00.Z",
    "2027-01-08T12:00:00Z ",
    "2027-02-29T12:00:00Z",
    "2100-02-29T12:00:00Z",
    "2027-01-08T24:00:00Z",
    "2027-01-08T12:00:60Z",
    "2027-01-08T23:59:60Z",
    "2027-01-08 12:00:00Z",
    "2027-01-08t12:00:00Z",
    "2027-01-08T12:00:00z",
    "2027-01-08T12:00:00-04",
    "2027-01-08T12:00:00-0400",
    "2027-01-08T12:00:00+24:00",
    "2027-01-08T12:00:00+04:60",
    "0000-01-01T00:00:00+00:01",
    "9999-12-31T23:59:59-00:01",
  )
  expect parse_time(text) fails InvalidTime {}
}

type OffsetMinutes = Int where -1439 <= it <= 1439

// Returns none if the local time is outside the years 0 to 9999.
fn in_zone(second: Int, minutes: OffsetMinutes) -> Text? {
  local = try Second.of(second + minutes * 60)
  sign = if minutes < 0 { "-" } else { "+" }
  zone = "{sign}{(minutes.abs() / 60).zero_pad(2)}:{(minutes.abs() % 60).zero_pad(2)}"
  "{timestamp(local)}".replace("Z", zone)
}

test "any time reads back, in any zone" (second: Second, minutes: OffsetMinutes) {
  text = in_zone(second, minutes) else return
  expect parse_time(text) == second
}

type Year = Int where 0 <= it <= 9999

test "a 60th second counts with the 59th just if it ends a half year that's in range, in any zone" (
  year: Year,
  minutes: OffsetMinutes,
) {
  halves = [year, 9999].flat_map(one => ["06-30", "12-31"].map(day => "{one.zero_pad(4)}-{day}"))
  half_ends = halves.map(day => Int(parse_time("{day}T23:59:59Z")))
  before_year_0 = parse_time("0000-01-01T00:00:00Z") - 1
  for end in half_ends + [before_year_0] {
    for shift in [0, -60, 60, -3600, -86_400, 86_400] {
      plain = in_zone(end + shift, minutes) else continue
      text = "{plain[..17]}60{plain[19..]}"
      if half_ends.has(end + shift) {
        expect parse_time(text) == end + shift
      } else {
        expect parse_time(text) fails InvalidTime {}
      }
    }
  }
}
