fn warned(expression: Str) -> Text { about(Schedule.parse(expression)).join(" ") }

test "impossible dates are named" {
  expect warned("0 0 30 2 *") == "February has no 30th."
  expect warned("0 0 15,31 1,4 mon") == "April has no 31st."
  expect warned("0 0 30,31 * *")
    == "February has no 30th or 31st. April, June, September and November have no 31st."
  expect warned("0 0 29 2 *") == "February has a 29th only in leap years."
}

test "dates that exist, or that nobody asked for, aren't" {
  expect warned(each("0 0 28 * *", "0 0 31 1,3 *", "0 0 29 4 *", "0 0 * 2 *", "0 0 1-31 2 *")) == ""
}
