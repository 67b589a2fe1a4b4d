fn shortest(unit: Unit, text: Str) -> Text {
  spellings(Field.parse(unit, text)).min_by(spelling => spelling.size) else panic("no spelling")
}

test "a field is spelled with ranges, steps and stars" {
  expect shortest(:minute, "3,1,2,2") == "1-3"
  expect shortest(:minute, "0,15,30,45") == "*/15"
  expect shortest(:minute, "5,15,25,35,45,55,7") == "5-55/10,7"
  expect shortest(:minute, "0-59/7,0-59/11") == "*/7,*/11"
  expect shortest(:hour, "1,2,3,4,5,7-11,13-17") == "1-5,7-11,13-17"
  expect shortest(:month, "jan-dec") == "*"
  expect shortest(:weekday, "fri,sat,sun") == "5-7"
}

// Tries the set of values whose bits are set, counting from the unit's lowest.
fn expect_same_values(unit: Unit, bits: u64) {
  var values = List<Text>()
  for value in unit.low..=unit.high {
    if ((bits >> (value - unit.low)) & 1) == 1 { values.push("{value}") }
  }

  if values.is_empty() { return }
  field = Field.parse(unit, values.join(","))
  for text in spellings(field) { expect Field.parse(unit, text).picks == field.picks }
}

test "the spellings of every set of months or weekdays keep its values" {
  for bits in 0..4096 { expect_same_values(:month, u64(bits)) }
  for bits in 0..128 { expect_same_values(:weekday, u64(bits)) }
}

test "any field's spellings keep its values" (unit: Unit, bits: u64) {
  expect_same_values(unit, bits)
}
