fn job(expression: Str, command: Str) -> Line { :job(Job { expression, command }) }

test "a job's fields are split from its command" {
  expect Line.parse(" 0\t2  * * *   A=1  backup # all") == job("0 2 * * *", "A=1  backup # all")
  expect Line.parse("0 2 * * *") == job("0 2 * * *", "")
  expect Line.parse("0 2 *") == job("0 2 *", "")
}

test "comments, blank lines and settings aren't jobs" {
  expect Line.parse(each("", " \t", "  # 0 2 * * *", "MAILTO=root", "_PATH2 = /bin")) == :ignored
  expect Line.parse("CRON_TZ=Asia/Tokyo") == :time_zone
}

test "shorthands stand for five fields" {
  expect Line.parse("@weekly\trotate logs") == job("0 0 * * 0", "rotate logs")
  expect Line.parse("@reboot start") == :at_startup
  expect Line.parse("@often start") == :unknown_shorthand("@often")
}
