test "a time may be written in several ways" {
  written = each("2027-03-14 02:00 -05:00", "2027-03-14T02:00-0500", "2027-03-14T02:00:59-05:00")
  stamp = parse(written) else panic("refused")
  expect stamp.offset == -300
  expect text(stamp.reading, -300) == "2027-03-14 02:00 -05:00"
}

test "a time's offset is optional" {
  expect parse("0000-01-01 00:01") == Timestamp { reading: 1, has_seconds: false, offset: none }
  expect parse("0000-01-01 00:01:01Z") == Timestamp { reading: 1, has_seconds: true, offset: 0 }
}

test "what isn't a time is refused" {
  expect parse(each("", "2027-03-14", "2027-02-30 00:00", "2027-03-14 24:00", "2027-03-1é")) is none
  expect parse("2027-03-14 02:00 " + each("EST", "+5", "+24:00", "+01:60", "+01-00", "Z1")) is none
}

test "a time reads back as it's written" (reading: Reading, offset: Offset) {
  expect parse(text(reading, offset)) == Timestamp { reading, has_seconds: false, offset }
}

test "damaged times don't panic" (at: u8, junk: Text) {
  good = "2027-03-14 02:00:00 -05:00"
  cut = Int(at) % good.size
  _ = parse(good[..cut] + junk + good[cut + 1..])
}
