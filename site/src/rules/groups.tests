import ./amounts { find_amounts }
import ./codes { find_shields }
import ./tokens { tokenize }

fn groups_in(text: Str) -> List<Group> {
  tokens = tokenize(text)
  find_groups(tokens, find_amounts(text, tokens, find_shields(text, tokens, [])))
}

fn value_of(member: Member) -> Text {
  quantity = member.quantity else return "?"
  "{F64(quantity.ticks) / F64(ticks_per_unit)} {quantity.unit.name}"
}

fn found(text: Str) -> List<Text> {
  groups_in(text).map(group => "{group.form.name}: {group.members.map(value_of).join(", ")}")
}

test "a range shares its unit" {
  text = each(
    "10-12 in",
    "10 – 12 in",
    "10 to 12 in",
    "10- to 12-inch",
    "between 10 and 12 in",
    `10"-12"`,
  )
  expect found(text) == ["range: 10 inch, 12 inch"]
  expect found("8 oz to 2 lb") == ["range: 8 ounce, 2 pound"]
  expect found("1/2-3/4 in") == ["range: 0.5 inch, 0.75 inch"]
}

test "dimensions share their unit, with or without the names of their sides" {
  text = each(
    "24 x 18 x 30 in",
    "24×18×30in",
    `24"W x 18"D x 30"H`,
    "24W x 18D x 30H in",
    "W24 x D18 x H30 in",
    "24 in. wide by 18 in. deep by 30 in. high",
    "24 (L) x 18 (W) x 30 in",
    "24 L x 18 W x 30 H inches",
  )
  expect found(text) == ["dimensions: 24 inch, 18 inch, 30 inch"]
}

test "sides in different units are groups of their own" {
  expect found("2 x 4 in x 8 ft") == ["dimensions: 2 inch, 4 inch", "single: 8 foot"]
}

test "a list shares its unit" {
  expect found("In 8, 10, or 12 inch sizes") == ["list: 8 inch, 10 inch, 12 inch"]
  expect found("12 ± 0.5 in") == ["list: 12 inch, 0.5 inch"]
}

test "a count stays out of a group" {
  expect found("Set of 4 - 12 in plates") == ["single: 12 inch"]
  expect found(each("Ages 3-5, 30 in tall", "Seats 4 to 6, 30 in tall")) == ["single: 30 inch"]
  expect found("Seats 4, 30 in tall") == ["single: 30 inch"]
  expect found("2 x 12 oz") == ["single: 12 ounce"]
  expect found("6 ft x 2 pack") == ["single: 6 foot"]
  expect found("M6 x 2 in") == ["single: 2 inch"]
}

test "a first number that may be a count is noticed" {
  expect groups_in(
    each("6-12 oz cans", "24-12 oz", "2 x 6 ft USB cables", "Mark 2, 30 in")
  )[0].may_start_with_count
  expect not groups_in(each("6-12 oz each", "2 x 6 ft rug", "8 or 10 in"))[0].may_start_with_count
}

test "a group with a doubtful number has no value for it" {
  expect found(`24" x 36`) == ["dimensions: 24 inch, ?"]
  expect found("Fits 2-3, 72 in") == ["list: ?, ?, ?"]
  expect found("1 500 lb") == ["list: ?, ?"]
  expect found("-350°F safe, 20°F below zero") == ["single: ?", "single: ?"]
}

test "a temperature can be negative, or a change" {
  expect found(each("-20 to -4°F", "-20° to -4°F", "−20°F - −4°F"))
    == ["range: -20 fahrenheit, -4 fahrenheit"]
  expect found(each("20-40°F", "20 -40°F", "20°-40°F")) == ["range: 20 fahrenheit, 40 fahrenheit"]
  expect found("70 ±2°F") == ["list: 70 fahrenheit, 2 fahrenheit_change"]
  expect found(each("cools by up to 9°F", "9°F warmer")) == ["single: 9 fahrenheit_change"]
  expect found("Width -12 in") == ["single: 12 inch"]
}
