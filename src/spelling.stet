// Proposes short ways to write a field. The search is greedy, so it may miss the very shortest.
import ./field { Field, Unit, Value }

// Returns texts that pick the same values as the field, with the plainest first. If a text that
// begins with `*` can do that, one of them does.
pub fn spellings(field: Field) -> List<Text> {
  unit = field.unit
  values = field.values()
  var texts: List<Text> = [spell(unit, values, :ranges), spell(unit, values, :steps)]
  if unit is :weekday and field.has(0) { texts.push(spell(unit, values[1..] + [7], :steps)) }
  if field.has(unit.low) { texts.push(spell(unit, values, :star_first)) }
  texts
}

// Each style may use all that the one before it does.
type Style = ranges | steps | star_first

type Stride = Int where 1 <= it <= 60

// An item of a list, which picks `first` and each `step` after it, up to `last`.
type Item { first: Value, last: Value, step: Stride, is_star: Bool = false }

fn Item.has(self, value: Value) -> Bool {
  @first <= value <= @last and (value - @first) % @step == 0
}

fn Item.text(self) -> Text {
  if @first == @last and not @is_star { return "{@first}" }
  range: Text = if @is_star { "*" } else { "{@first}-{@last}" }
  if @step == 1 { range } else { "{range}/{@step}" }
}

// How many characters it saves over listing the values that it takes from `left`.
fn Item.saving(self, left: [Value]) -> Int {
  left.sum(value => if not @has(value) { 0 } else if value < 10 { 2 } else { 3 }) - @text().size - 1
}

// Covers the lowest value that's left with the item that saves most, until none is left.
fn spell(unit: Unit, values: [Value], style: Style) -> Text {
  var wanted = [false; 60], left = copy values, texts = List<Text>()
  for value in values { wanted[value] = true }
  while left.first() is some(lowest) {
    decreases left.size

    var items = if style is :star_first { stars_over(unit, wanted, lowest) } else { [] }
    if style is not :star_first or not texts.is_empty() {
      items += ranges_from(wanted, lowest, if style is :ranges { 1 } else { unit.high })
    }

    best = items.min_by(item => -item.saving(left)) else panic("some item has the lowest value")

    // So each pass takes at least one value away.
    prove best.has(lowest)
    texts.push(best.text())
    left.retain(value => not best.has(value))
  }

  texts.join(",")
}

// Returns the longest run of wanted values that starts at `first`.
fn longest_run(wanted: [Bool; 60], first: Value, step: Stride) -> Item {
  claim result.has(first)

  var last = first
  while wanted.get(last + step) == true { last += step }
  Item { first, last, step }
}

fn ranges_from(wanted: [Bool; 60], first: Value, max_step: Value) -> List<Item> {
  claim every item in result { item.has(first) }

  var items: List<Item> = [Item { first, last: first, step: 1 }]
  for step in 1..=max_step {
    run = longest_run(wanted, first, step)

    // Two values are no longer as a list.
    if run.last > first + step { items.push(run) }
  }

  items
}

// Returns each `*/n` that picks the value, and nothing unwanted. The unit's lowest has to be
// wanted.
fn stars_over(unit: Unit, wanted: [Bool; 60], value: Value) -> List<Item> {
  claim every item in result { item.has(value) }

  var items = List<Item>()
  for step in 1..=unit.high - unit.low + 1 {
    run = longest_run(wanted, unit.low, step)
    if run.last + step > unit.high and run.has(value) { items.push(Item { ..run, is_star: true }) }
  }

  items
}
