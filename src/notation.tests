import time

fn berlin() -> Zone {
  zone.parse_posix("CET-1CEST,M3.5.0,M10.5.0/3") else panic("that's a time zone")
}

fn utc(text: Str) -> Moment { time.parse(text) else panic("that's a time") }

test "a time is local unless it has an offset" {
  expect parse_time("2027-01-06T06:00", berlin()) == utc("2027-01-06T05:00:00Z")
  expect parse_time("2027-07-06 06:00", berlin()) == utc("2027-07-06T04:00:00Z")
  expect parse_time("2027-01-06T06:00Z", berlin()) == utc("2027-01-06T06:00:00Z")
  expect parse_time("2027-10-31T02:30+01:00", berlin()) == utc("2027-10-31T01:30:00Z")
}

test "a time that isn't one moment is refused" {
  expect parse_time(
    each("", "06:00", "2027-01-06", "2027-01-06+01:00", "2027-02-30T06:00"),
    berlin(),
  ) fails :malformed
  expect parse_time("2027-10-31T02:30", berlin()) fails :repeated
  expect parse_time("2027-03-28T02:30", berlin()) fails :skipped
  expect parse_time(each("0001-01-01T23:59Z", "9999-12-30T00:00Z"), berlin()) fails :out_of_range
}

test "a time is printed with no more digits than it needs" {
  expect format_time(utc("2027-01-06T05:00:00Z"), berlin()) == "2027-01-06T06:00+01:00"
  expect format_time(utc("2027-07-06T05:00:09Z"), berlin()) == "2027-07-06T07:00:09+02:00"
  expect format_time(utc("2027-01-06T05:00:00.00025Z"), berlin())
    == "2027-01-06T06:00:00.000250+01:00"
}

test "a printed time reads back exactly" (offset: u64) {
  moment = earliest + 1us * Int(offset % u64((latest - earliest).micros()))
  local = zone.parse_posix(each("UTC0", "CET-1CEST,M3.5.0,M10.5.0/3", "NST3:30", "DMT0:25:21"))
    else panic("that's a time zone")
  expect parse_time(format_time(moment, local), local) == moment
}

test "a length needs its unit" {
  expect parse_hours("96h") == 96 and parse_hours("4d") == 96 and parse_hours("4d12h") == 108
  expect parse_hours("0h") == 0
  expect parse_hours(each("", "4", "d", "h", "4d12", "-4d", "1.5d", "2m", "12h4d")) is none
  expect parse_hours(each("9999999d", "9223372036854775807d", "99999999999999999999h")) is none
}

test "a cow's tag is the same in any case" {
  expect parse_cow(" uk17 ") == "UK17" and parse_cow("Blümchen") == "BLÜMCHEN"
  expect parse_cow(each("", "  ", "1\n7", "1\t7")) is none
}

test "no character that can't be seen makes a cow of its own" {
  for code in 0..=0x10_ffff {
    char = Char.of(u32(code)) else continue

    // It's unseen if Unicode says so, or if it would be in a medicine's name.
    is_unseen = char.is_space()
      or unicode.is_default_ignorable(char)
      or unicode.category(char) is :control | :format
      or spelling.is_blank("{char}")
    if not is_unseen { continue }

    for text in ["{char}17", "17{char}"] { expect parse_cow(text) is none | some("17") }
    expect parse_cow("1{char}7") is none | some("1 7")
    expect parse_cow("{char}") is none
  }
}

test "a tag may be in any script, and have spaces and punctuation" {
  tag = each("UK 12/0034-5", "RÓSA", "ЗОРЬКА", "花子", "गौरी", "١٧", "🐄")
  expect parse_cow("\u{a0}{tag} ") == tag
}
