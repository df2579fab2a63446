import ./codes { find_shields }
import ./helpers { metric, verdicts_of }
import ./tokens { tokenize }

// Each amount as it's written, and then its value and unit as they were read.
fn found(text: Str) -> List<Text> {
  tokens = tokenize(text)
  find_amounts(text, tokens, find_shields(text, tokens, [])).map(amount => {
    span = amount.span(tokens)
    value = amount.number.map(it => "{F64(it.ticks) / F64(ticks_per_unit)}") else "?"
    "{text[span.start..span.end]} = {value} {amount.unit()?.name else "none"}"
  })
}

test "a unit is read however it's spelled" {
  written = each("12in", "12 IN", "12-inch", "12 inches", `12"`, "12”", "12''", "12&quot;")
  expect found("A {written} pan") == ["{written} = 12 inch"]
}

test "the longest unit wins" {
  expect found("8 fl. oz, 50 ft-lbs, 9 sq. ft, 5 ft², 20 miles per hour") == [
    "8 fl. oz = 8 fluid_ounce",
    "50 ft-lbs = 50 foot_pound",
    "9 sq. ft = 9 square_foot",
    "5 ft² = 5 square_foot",
    "20 miles per hour = 20 mile_per_hour",
  ]
  expect found("5 lb in a box") == ["5 lb = 5 pound"]
}

test "feet and inches are one amount, and so are pounds and ounces" {
  written = each(
    "5 ft 3 in",
    "5 ft. 3 in",
    "5 feet 3 inches",
    "5 feet, 3 inches",
    `5'3"`,
    `5'-3"`,
    "5’3”",
    "5'3",
    "5ft3in",
  )
  expect found(written) == ["{written} = 5.25 foot"]
  expect found("2 lbs 4 oz") == ["2 lbs 4 oz = 2.25 pound"]
  expect found(`6' 1-1/2"`) == [`6' 1-1/2" = 6.125 foot`]
}

test "a remainder that's too large is an amount of its own" {
  expect found("8 ft 24 in") == ["8 ft = 8 foot", "24 in = 24 inch"]
}

test "an abbreviation takes its point, unless that ends the sentence" {
  expect found("It's 12 in. wide") == ["12 in. = 12 inch"]
  expect found("Lodge 12 in. Cast Iron Pan") == ["12 in. = 12 inch"]
  expect found("Depth 12 in. Made of oak") == ["12 in = 12 inch"]
  expect found("12 in. Skillet") == ["12 in. = 12 inch"]
  expect found("12 in. Made of oak") == ["12 in = 12 inch"]
  expect found("It's 12 in.") == ["12 in = 12 inch"]
}

test "a unit whose number is missing or unclear is found, but has no value" {
  expect found("Weight (lbs)") == ["lbs = ? pound"]
  expect found("six feet, on rubber feet in a yard") == ["feet = ? foot"]
  expect found("2,5 lb and 100 ft2") == ["2,5 lb = ? pound", "100 ft2 = ? foot"]
}

test "prices, decades and codes have no unit" {
  expect found("$5 in the 1990's") == ["5 = 5 none", "1990 = 1990 none"]
  expect found("XR-12in, X5 and Model 500 LB") == ["XR-12in = ? none", "500 LB = ? none"]
}

test "a number is held if it isn't clear where it begins" {
  text = each(
    "Holds so much...5 lb",
    "Max load 1'500 lb",
    "1.5½ in wide",
    ".25,.5 in wide",
    "..5in",
    "a .½in",
    "x.½in",
    "1.5-,1in",
  )
  expect verdicts_of(text, "") == [:held(:unreadable)]
  expect metric("½1'1lb") == "½1'1lb"
}

test "a point or a comma before a number doesn't hold it otherwise" {
  expect metric(`Approx.5 lb. Then... .5 lb. Sizes 8",.5"; 5'11"`)
    == "Approx.2.26 kg. Then... 226 g. Sizes 20.3 cm,12.7 mm; 1.8 m"
}

test "a fraction with a space before its bar is held, where other numbers round a bar aren't" {
  text = each("Max load 1 / 2 lb", "2 3 /4 in wide")
  expect verdicts_of(text, "") == [:held(:unreadable)]
  expect metric("Set of 4 / 12 in wide") == "Set of 4 / 30.5 cm wide"
}

test "a unit isn't converted without the part of it that comes after" {
  text = each(
    "Covers 100 ft^2",
    "Covers 100 ft<sup>2</sup>",
    "Holds 2 yd³",
    "Covers 100 ft. sq.",
    "Gives 50 foot-candles",
    "Holds 5 gallons (imperial)",
    "Lifts 2 tons metric",
  )
  expect verdicts_of(text, "") == [:held(:unreadable)]
  expect metric("10 ft<sup>1</sup>, 12 in square") == "3.05 m<sup>1</sup>, 30.5 cm square"
}
