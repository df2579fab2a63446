// Counts that stand before an x, as in "1 x 6 ft cable".
import ./helpers { metric, ready, verdicts_of }
import ./verdicts { Choice }

test "a count before an x is asked about, and stays if it's one" {
  (text, choice, shown) = each(
    ("Package includes: 1 x 6ft cable", Choice.count, "Package includes: 1 x 1.83 m cable"),
    ("1 x 10 inch pan", Choice.count, "1 x 25.4 cm pan"),
    ("In the box:\n2 x 6 ft cable", Choice.count, "In the box:\n2 x 1.83 m cable"),
    ("Comes with 1 x 24 x 36 inch mat", Choice.count, "Comes with 1 x 61 x 91 cm mat"),
    ("Includes 8 x 10 inch frame", Choice.no_count, "Includes 20.3 x 25.4 cm frame"),
  )
  expect metric(text, category: "Home") == text
  expect verdicts_of(text, "Home") == [:held(:count)]
  expect ready(text, "Home", choices: [choice]) == shown
}

test "other dimensions need no question" {
  expect ready("Rug 5 x 7 ft", "Home") == "Rug 1.52 x 2.13 m"
  expect ready(`Includes 24" x 36" mat`, "Home") == "Includes 61 cm x 91 cm mat"
}
