// Runs of sizes that have slashes or bars between them, and one unit at the end.
import ./helpers { answered, metric, one_of, ready, verdicts_of }
import ./marks { Format }
import ./rewriting { Rules, rewrite }
import ./verdicts { Choice }

test "a run is converted as a whole, and keeps the seller's signs and spaces" {
  expect ready("Hose in 25 / 50 / 100 ft", "Garden") == "Hose in 7.6 / 15.2 / 30.5 m"
  expect ready("Hose in 25|50|100 ft", "Garden") == "Hose in 7.6|15.2|30.5 m"
  expect ready("Hose in 25 /50 | 100 ft", "Garden", choices: [:no_count])
    == "Hose in 7.6 /15.2 | 30.5 m"
  expect ready("10- | 12- | 14-inch pans", "Kitchen") == "25.4 | 30.5 | 35.6 cm pans"
}

test "each limit in a run rounds to its safe side" {
  clearance = "Requires 30 / 36 / 42 in of clearance"
  expect ready(clearance, "Furniture") == "Requires 76.2 / 92 / 107 cm of clearance"
  expect verdicts_of(clearance, "Furniture") is [:convert(plan)] and plan.role == :minimum
  expect ready("Dumbbells 5 | 10 | 15 lb", "Sports") == "Dumbbells 2.26 | 4.5 | 6.8 kg"
}

test "the first of two numbers may be a count" {
  (capacity, shelves) = ("Capacity 250 / 300 lb", "Shelves: 4 / 48 in wide")
  text = each(capacity, shelves)
  expect verdicts_of(text, "Furniture") == [:held(:count)]
  expect metric(text, category: "Furniture") == text
  expect ready(capacity, "Furniture", choices: [:no_count]) == "Capacity 113 / 136 kg"
  expect ready(shelves, "Furniture", choices: [:count]) == "Shelves: 4 / 122 cm wide"
}

test "one answer about ounces covers a run" {
  text = "Tumblers 12 / 16 / 20 oz"
  expect verdicts_of(text, "Kitchen") == [:held(:ounces)]
  expect ready(text, "Kitchen", choices: [:fluid]) == "Tumblers 355 / 470 / 590 ml"
}

test "\"thru\" and \"and/or\" share a unit too" {
  expect ready("Width 36 thru 48 in", "Furniture") == "Width 91 thru 122 cm"
  expect ready("Width 36 and/or 48 in", "Furniture") == "Width 91 and/or 122 cm"
}

test "a number that the words make a count, a name or a price is in no run" {
  expect ready("Seats 4 / 250 lb max per seat", "Furniture") == "Seats 4 / 113 kg max per seat"
  expect ready("Pack of 2 | 10 lb each", "Furniture") == "Pack of 2 | 4.5 kg each"
  expect ready("Model 200 / 48 in wide", "Furniture") == "Model 200 / 122 cm wide"
  expect ready("$49 / 10 lb bag", "Furniture") == "$49 / 4.5 kg bag"
}

test "what may be a fraction is still held, and twins and trade sizes still stay" {
  expect verdicts_of("1 / 2 in long", "Tools") == [:held(:unreadable)]
  expect verdicts_of("Hose in 25/50/100 ft", "Garden") == [:held(:unreadable)]
  expect ready("100 kg / 220 lb max", "Furniture") == "100 kg / 220 lb max"
  expect ready(`Fits 43 / 50 / 55" TVs`, "Electronics") == `Fits 43 / 50 / 55" TVs`
}

test "a run is held whole if two of its numbers may be a fraction" {
  text = each("Max load 1 / 2 / 1 lb", "Weights 5 / 8 / 10 lb", "4 / 5 / 8 in long")
  expect verdicts_of(text, "Sports") == [:held(:unreadable)]
}

test "bars part a list of trade sizes as commas do" {
  text = each(`43" | 50" | 55" TVs`, `TV sizes: 43 | 50 | 55"`, `TV sizes: 43" / 50 / 55`)
  expect ready(text, "Electronics") == text
  expect ready(`55" TV | 48" wide`, "Electronics") == `55" TV | 122 cm wide`
  expect ready(`Cord 72", 120 / 240 Hz monitor`, "Electronics")
    == "Cord 183 cm, 120 / 240 Hz monitor"
}

test "a tolerance and a count before \"thru\" make no run" {
  expect ready("50 + / - 9°F", "Kitchen") == "10 + / - 5 °C"
  expect ready("Up to 4 thru bolts, 36 in long", "Furniture") == "Up to 4 thru bolts, 91 cm long"
}

test "the signs inside a run don't part it from the word that makes it a limit" {
  sign = each(" | ", " / ", ", ", " or ")
  expect ready("Leave 24 | 30 | 36 | 42 | 48 in".replace(" | ", sign), "Furniture")
    == "Leave 61 | 76.2 | 92 | 107 | 122 cm".replace(" | ", sign)
  expect ready("Holds 50 lb min 24 | 36 | 48 in".replace(" | ", sign), "Furniture")
    == "Holds 22.6 kg min 61 | 92 | 122 cm".replace(" | ", sign)
  warning = "Not for users over 100 | 150 | 200 | 220 | 250 lb".replace(" | ", sign)
  expect verdicts_of(warning, "Clothing") == [:held(:limit)]
}

test "a run's slashes don't end the phrase of an earlier size, where commas and bars do" {
  expect ready(`3/8" 50 / 80 / 100 ft-lb wrench`, "Tools") == `3/8" 68 / 108 / 136 Nm wrench`
  run = each("24, 27, 32", "24 | 27 | 32")
  expect ready("The 47\" top supports {run}\" monitors", "Office")
    == "The 120 cm top supports {run}\" monitors"
}

const openings: List<Text> = [
  "", "Max", "Maximum table width", "Weighs about", "Leave a space of", "Not for users over",
  "Holds 50 lb min", "Weight:", "TV sizes:", "Mount", "It's 30 in wide", "Clearances:\n-",
]

// No two of these make a fraction.
const sizes: List<Text> = ["5", "6", "7.5", "10", "12", "20", "36", "48", "250", "1,500"]

const endings: List<Text> = [
  " in", " in wide", " in of clearance", " in above it", `" TVs`, " ft", " lb", " lb max", " oz",
  " oz mugs", "°F", " lb (9 kg)", " in, 12 oz",
]

const stand_ins: List<(Text, Text)> = [
  (" / ", ", "), (" /", ", "), ("|", ", "), (" thru ", " through "), (" and/or ", " or "),
]

test "each sign is read just as the one that it stands for, whatever the sentence" (
  opening: u8,
  first: u8,
  others: List<u8>,
  ending: u8,
  choice: u8,
  is_count: Bool,
  format: Format,
) {
  (sign, usual) = stand_ins[Int(choice) % stand_ins.size]
  run = ([first].list() + others[..min(others.size, 6)]).map(it => one_of(sizes, it))
  [ours, theirs] = [sign, usual].map(link => {
    text = "{one_of(openings, opening)} {run.join(link)}{one_of(endings, ending)}"
    rules = answered(text, "Furniture", [if is_count { :count } else { :no_count }])
    (verdicts_of(text, "Furniture"), rewrite(text, "Furniture", Rules { ..rules, format }).text)
  }) else panic("there are two signs")

  expect ours.0 == theirs.0
  expect ours.1.replace(sign, usual) == theirs.1
}

test "a sentence with a run in it gives its other amounts the keys that browsers hold" {
  run = each("5 / 6 and/or 7", "5 and 6 or 7")
  marks = rewrite("A 12 oz jar, {run} in tall", "Food", Rules {}).marks
  expect marks[0].finding.key == "food / : a [12 oz] # jar and or # tall"
}

test "a temperature in a run keeps its sign" {
  sign = each(" / ", " | ", "|")
  (text, shown) = each(
    ("Bags for 30 | 20 | -4°F", "Bags for −1 | −7 | −20 °C"),
    ("From -4 | +140°F", "From −20 | +60 °C"),
    ("From -4 | +14°F", "From −20 | −10 °C"),
    ("From 0 | minus 4°F", "From −18 | −20 °C"),
    ("From 68°F | -4°F", "From 20 °C | −20 °C"),
  )
  choices = [Choice.no_count]
  expect ready(text.replace(" | ", sign), "Sports", choices: choices) == shown.replace(" | ", sign)
}

test "a fraction after a slash isn't torn apart" {
  expect ready("Pack of 2 / 3/8 in wide", "Tools") == "Pack of 2 / 9.5 mm wide"
  expect ready("Sizes 1 / 2 ½ / 3 in", "Tools") == "Sizes 2.54 / 6.4 / 7.6 cm"
  expect ready("Sizes 1 / 2 1/2 in", "Tools", choices: [:no_count]) == "Sizes 2.54 / 6.4 cm"
  expect verdicts_of(each("3/8 / 2 1/2 lb", "25/37 ½ ft"), "Tools") == [:held(:unreadable)]
}

test "sizes round a slash with no space before it are held together" {
  text = each("Bake at 350°/400°F", "½/¾ in wide", "1½/2 in wide", "From -4/+140°F", "0/-20°F")
  expect verdicts_of(text, "Kitchen") == [:held(:unreadable)]
}

test "\"and/or\" is one word between a cue and its amount" {
  expect ready("Maximum table width 36 and/or 48 in", "Furniture")
    == "Maximum table width 91 and/or 121 cm"
}

test "a side that may have lost its unit is still held, and so is the run that it begins" {
  text = each(`Rug 24" x 36 | 50 lb`, `Table 30" x 48 / 60 / 72"`, `Rug 24" x 6, 8 / 10 ft`)
  expect metric(text, category: "Furniture") == text
  expect verdicts_of(text, "Furniture").all(verdict => verdict == :held(:unreadable))
}

test "a run after a trade size, or after sides that have their unit, is converted" {
  expect ready(`5/8" x 25 / 50 / 100 ft hose`, "Garden") == `5/8" x 7.6 / 15.2 / 30.5 m hose`
  expect ready("24 x 36 / 30 x 40 in", "Furniture") == "61 x 91 / 76 x 102 cm"
  expect ready(`24" x 36 in thru 48 in`, "Furniture") == "61 cm x 91 cm thru 122 cm"
}

test "an answer for a run reaches no other run, and one about ounces comes from no other amount" {
  rules = answered("Capacity 250 / 300 lb", "Furniture", [:no_count])
  expect metric("Capacity 2 / 300 lb", category: "Furniture", rules: rules) == "Capacity 2 / 300 lb"

  text = "Tumblers 12 / 16 / 20 oz"
  lone = answered("Tumblers 20 oz", "Kitchen", [:fluid])
  expect metric(text, category: "Kitchen", rules: lone) == text
}

test "a count or a model number doesn't hide the first size of a run as the bottom of a fraction" {
  expect verdicts_of("Set of 3 / 4 / 6 / 8 / 10 in", "Furniture") == [:held(:unreadable)]
  expect ready("Model 3 / 4 / 6 / 10 in", "Furniture") == "Model 3 / 10.2 / 15.2 / 25.4 cm"
}

// README.md lists these.
test "other signs still leave a run half converted" {
  opening = each("5+10+", "5 &bull; ", "5-10; ", "5 10 ", "5 / 10 /\n", "5W / 10W / ")
  expect ready("{opening}15 lb", "Sports") == "{opening}6.8 kg"
}

test "a side or the start of a range isn't left behind while its last number is converted" {
  text = each(
    "Size L: 24 x W: 30 x H: 5 in",
    "A 24-by-30-inch rug",
    "Size <span>24</span>–<span>30 in</span>",
    "Size <b>24</b> x <b>30 in</b>",
    "Capacity 250 to\n300 lb",
    "Clearance 30 → 36 in",
    "Between -20 and -4°F",
    "Bags for 20, -4°F",
    "24W / 30W / 36W in",
  )
  expect verdicts_of(text, "Furniture") == [:held(:unreadable)]
}

test "a number that's only near a size doesn't hold it" {
  opening = each(
    "Drawers: 3\nWidth: ",
    "Drawers: 3\n- ",
    "Drawers: 3\nUp to ",
    "<li>3</li><li>Up to ",
    "(2) ",
    "60W, ",
    "2 rolls x ",
    "Set of 4 x\n",
    "Model 200 to\n",
  )
  expect ready("{opening}20 ft", "Furniture").starts_with("{opening}6.")
}

const sides_links: List<Text> = ["x", "X", "×", "*", "by", "✕", "х", "&times;"]

const range_links: List<Text> = [
  "to", "up to", "up-to", "upto", "thru", "till", "~", "～", "…", "→", "->", "&ndash;",
]

// Each has a # for the link.
const dressings: List<Text> = [
  " # ", "-#-", " #\n", " #<br>", " # <b>", "</b> # <b>", "&nbsp;#&nbsp;",
]

// Whether a text's first number is converted if its last is.
fn is_whole(text: Str) -> Bool {
  shown = metric(text, category: "Furniture")
  shown == text or not shown.contains("41")
}

test "however the link between two numbers is spelled, both are converted or neither is" {
  (dressing, opening, side) = (each(dressings), each("Size", "Max"), each("", "H: ", "(H) "))
  for link in sides_links {
    // "41-X-H" is a model number, and so it is with the Cyrillic letter.
    if dressing == "-#-" and link is "X" | "х" and side != "" { continue }
    expect is_whole("{opening} 41{dressing.replace("#", link)}{side}60 in")
  }

  for link in range_links {
    for last in ["60 in", "60 lb", "60°F"] {
      expect is_whole("{opening} 41{dressing.replace("#", link)}{last}")
    }
  }
}

test "a temperature's sign doesn't part it from the number before it" {
  link = each(",", " or", " and", ", and", " to", " thru", " through", " up to", " |")
  expect is_whole("For 41{link} {each("-", "−", "+", "minus ")}60°F")
}
