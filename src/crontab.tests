import ./drawn { Drawn }

fn job(expression: Str, command: Str) -> Kind {
  :job(Frozen.of(Job { expression, schedule: Schedule.parse(expression), command }))
}

test "a job's fields are split from its command" {
  expect Line.parse(" 0\t2  * * *   A=1  backup # all").kind
    == job("0 2 * * *", "A=1  backup # all")
  expect Line.parse("0 2 * * *").kind == job("0 2 * * *", "")
  expect Line.parse("0 2 *").kind is :mistake(:bad_expression("0 2 *", :field_count(3)))
}

test "comments, blank lines and settings aren't jobs" {
  expect Line.parse(each("", " \t", "  # 0 2 * * *")).kind == :comment
  expect Line.parse(each("MAILTO=root", "_PATH2 = /bin")).kind
    == :setting(Setting { is_time_zone: false, looks_like_job: false })
  expect Line.parse("CRON_TZ=Asia/Tokyo").kind
    == :setting(Setting { is_time_zone: true, looks_like_job: false })
}

test "shorthands stand for five fields" {
  expect Line.parse("@weekly\trotate logs").kind == job("0 0 * * 0", "rotate logs")
  expect Line.parse("@reboot start").kind == :at_startup
  expect Line.parse("@often start").kind is :mistake(:unknown_shorthand("@often"))
}

test "each shorthand is the one in crontab(5)" {
  (word, expression) = each(
    ("@hourly", "0 * * * *"),
    ("@daily", "0 0 * * *"),
    ("@midnight", "0 0 * * *"),
    ("@weekly", "0 0 * * 0"),
    ("@monthly", "0 0 1 * *"),
    ("@yearly", "0 0 1 1 *"),
    ("@annually", "0 0 1 1 *"),
  )

  expect Line.parse("{word} run").kind == job(expression, "run")
}

// The proofs start from the expression that a line was read as.
test "any five fields are found, whatever the spacing and the command" (
  drawn: Drawn,
  command: Text,
  has_tabs: Bool,
) {
  blank = if has_tabs { "\t \t" } else { " " }
  line = "{blank}{drawn.expression().replace(" ", blank)}{blank}{command}"
  expect Line.parse(line).kind == job(drawn.expression(), command.trim())
}
