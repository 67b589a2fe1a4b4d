import zone
import ./drawn { Drawn }

test "shortens each field" {
  expect rewrite("0,15,30,45 * 1-31 1,2,3 *") == "*/15 * * 1-3 *"
  expect rewrite("00 09,10,11,12 * JAN-DEC mon,tue,wed,thu,fri") == "0 9-12 * * 1-5"
}

test "what's no longer than its rewrite is left alone" {
  expression = each("*/30 * * * *", "0,30 * * * *", "0 1 * * 7", "5/15 2 * * *", "0 0 30 2 *")
  expect rewrite(expression) == expression
}

test "a star isn't added or dropped if the day rule would change" {
  expect rewrite("0 0 1,11,21,31 * *") == "0 0 */10 * *"
  expect rewrite("0 0 1,11,21,31 * mon") == "0 0 1-31/10 * 1"
  expect rewrite("0 0 */31 * mon") == "0 0 */31 * 1"
}

test "a full day field beside a restricted one comes to every day" {
  expect rewrite(each("0 0 1-31 * mon", "0 0 13 * 0-6")) == "@daily"
  expect rewrite(each("0 1 1-31 * mon", "0 1 13 * 0-6")) == "0 1 * * *"
}

test "a star isn't added or dropped if a clock change would tell" {
  expect rewrite("0,15,30,45 2 * * *") == "0-45/15 2 * * *"
  expect rewrite("0 0-23 * * *") == "0 0-23 * * *"
  expect rewrite("*/60 2 * * *") == "*/60 2 * * *"
  expect rewrite("*/60 0-23 * * *") == "@hourly"
  expect rewrite("*/60 0-23 * * 1") == "0 * * * 1"
}

test "a shorthand isn't used if a clock change would tell" {
  expect rewrite("00 0-11,12-23 * * *") == "0 0-23 * * *"
  expression = each("*/60 0 * * *", "0 */24 * * 0", "0 */24 1 * *", "*/60 0 1 1 *")
  expect rewrite(expression) == expression
}

test "nor if Vixie cron would read the days differently" {
  expression = each("0 0 */2 * 0-6", "0 0 1-31 * */2", "0 * */2 * 0-6")
  expect rewrite(expression) == expression
}

// The library has its own parser, and reads the day fields as Vixie cron does.
test "the standard library's cron can't tell a rewrite from its original" (drawn: Drawn) {
  original = zone.parse_cron(drawn.expression())
  rewritten = zone.parse_cron(rewrite(drawn.expression()))

  new_york = zone.parse_posix("EST5EDT,M3.2.0,M11.1.0") else panic("bad zone")
  for start in [1_804_993_200, 1_825_560_000] {  // a few hours before each change of 2027
    var after = Moment.from_seconds(start)
    for _ in 0..100 {
      next = original.next(new_york, after)
      expect rewritten.next(new_york, after) == next
      after = next else break
    }
  }
}
