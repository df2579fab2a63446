// Counts that stand before an x, as in "1 x 6 ft cable".
import ./helpers { metric, one_of, ready, rewrite_under, verdicts_of }
import ./rewriting { Rules }
import ./verdicts { Choice }

test "a count before an x is asked about, and stays if it's one" {
  (text, choice, shown) = each(
    ("Package includes: 1 x 6ft cable", Choice.count, "Package includes: 1 x 1.83 m cable"),
    ("1 x 10 inch pan", Choice.count, "1 x 25.4 cm pan"),
    ("In the box:\n2 x 6 ft cable", Choice.count, "In the box:\n2 x 1.83 m cable"),
    ("Comes with 1 x 24 x 36 inch mat", Choice.count, "Comes with 1 x 61 x 91 cm mat"),
    ("Includes 8 x 10 inch frame", Choice.no_count, "Includes 20.3 x 25.4 cm frame"),
  )
  expect metric(text, category: "Home") == text
  expect verdicts_of(text, "Home") == [:held(:count)]
  expect ready(text, "Home", choices: [choice]) == shown
}

test "other dimensions need no question" {
  expect ready("Rug 5 x 7 ft", "Home") == "Rug 1.52 x 2.13 m"
  expect ready(`Includes 24" x 36" mat`, "Home") == "Includes 61 cm x 91 cm mat"
}

const words_for_contents: List<Text> = [
  "include", "includes", "included", "including", "contents", "comes with", "in the box",
]

// Each is a column's heading and the start of its cell, with an @ for one of those words.
const places: List<(Text, Text)> = [
  ("Description", "@ "),
  ("Description", "Package @: a lamp, a 2 m cord and "),
  ("Description", "@ a U.S. Plug, "),
  ("Description", "@:\n"),
  ("Description", "@:\n\n1 x Lamp\n"),
  ("Description", "@:\n1 x 2 m cord\n{"User manual\n".repeat(9)}"),
  ("Description", "Lamp:\n2 m tall\nKit @\n1 x Shade\n"),
  ("Description", "@\n- 1 x Lamp\n- "),
  ("Description", "@:\nCables:\n1 x 2 m cable\n"),
  ("Description", "@:\n1 x 2 m cord\n{"1 x Small spare part\n".repeat(6)}"),
  ("Description", "<h3>@</h3><ul><li>2 m cord</li><li>Manual</li><li>"),
  ("Package @", ""),
  ("@", "Lamp. "),
  ("Feature: @", ""),
]

const sizes: List<Text> = [
  " x 6ft",
  "x6 ft",
  ` × 10"`,
  " * 24 x 36 inch",
  ` X 24" x 36"`,
  " x 6-10 ft",
]

// Whether a cell stays as it is until it's asked about, and then keeps its count and no more.
fn keeps_count(heading: Str, opening: Str, size: Str) -> Bool {
  cell = "{opening}{size} cable"
  asked = rewrite_under(heading, cell, "Home")
  [mark] = asked.marks else return false
  rules = Rules {}.after(mark.finding.key_for(:count), :count)
  answered = rewrite_under(heading, cell, "Home", rules: rules)
  asked.text == cell
    and mark.verdict == :held(:count)
    and answered.text.starts_with(opening)
    and answered.text.ends_with("m cable")
}

test "however a box's contents are listed, no count is converted unasked" (
  word: u8,
  count: u8,
  size: u8,
  is_shouted: Bool,
) {
  (heading, opening) = each(places)
  plain = one_of(words_for_contents, word)
  spelled = if is_shouted { plain.upper_ascii() } else { Text(plain) }
  expect keeps_count(
    heading.replace("@", spelled),
    "{opening.replace("@", spelled)}{Int(count) + 1}",
    one_of(sizes, size),
  )
}

test "a 1 is asked about anywhere" {
  expect keeps_count("Description", each("1", "Lamp with 1", "Size:\n1"), each(sizes))
}

test "nothing is asked of a number that has a unit or isn't whole, or that no such word is about" {
  text = each(
    "Includes 1 ft x 6 ft mat",
    "Includes 1.5 x 6 ft mat",
    "Includes 1 1/2 x 6 ft mat",
    "Rug 5 x 7 ft, pad included",
    "Includes a pad. Rug 5 x 7 ft",
    "In the box:\nA pad\n\nRug 5 x 7 ft",
    "In the box:\n1 x Pad\nSize:\n5 x 7 ft",
    "In the box:\n1 x Pad\nDimensions\n5 x 7 ft",
    "Box 5 x 7 ft",
  )
  expect verdicts_of(text, "Home") is [:convert(_)]
}
