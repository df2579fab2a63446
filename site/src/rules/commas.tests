// Runs of sizes that have semicolons, bullets or spaced pluses between them.
import ./helpers { asks, metric, one_of, ready, verdicts_of }
import ./marks { Format }
import ./rewriting { Rules, rewrite }
import ./verdicts { Choice, Verdict }

test "a load isn't half converted, whichever of those signs parts it" {
  sign = each("; ", ";", " • ", "·", " + ", " &#8226; ", "&nbsp;+&nbsp;")
  text = "Capacity 250{sign}300 lb"
  expect asks(text, "Furniture")
  expect ready(text, "Furniture", choices: [:no_count]) == "Capacity 113{sign}136 kg"
  expect ready(text, "Furniture", choices: [:count]) == "Capacity 250{sign}136 kg"
}

test "even a list that commas would vouch for is asked about" {
  (text, shown) = each(
    ("Plates 5 • 10 • 15 lb", "Plates 2.26 • 4.5 • 6.8 kg"),
    ("Plates 5, 10; and 15 lb", "Plates 2.26, 4.5; and 6.8 kg"),
    ("Thickness 3/8; 1/2 in", "Thickness 9.5; 12.7 mm"),
    ("Sizes 8 x 10; 11 x 14 in", "Sizes 20.3 x 25.4; 28 x 35.6 cm"),
    ("In 10-; 12-inch sizes", "In 25.4; 30.5 cm sizes"),
  )
  expect asks(text, "Sports")
  expect ready(text, "Sports", choices: [:no_count]) == shown
}

test "a count, or what a comma would make unreadable, is left out of the run" {
  (category, opening, size, shown) = each(
    ("Furniture", "Seats 4;", "250 lb max per seat", "113 kg max per seat"),
    ("Furniture", "Ages 3+", "36 in tall", "91 cm tall"),
    ("Tools", "Cord 12/3;", "50 ft", "15.2 m"),
    ("Garden", "Fertilizer 10-10-10 •", "40 lb bag", "18 kg bag"),
    ("Garden", "Zone 5;", "-4°F", "−20 °C"),
    ("Furniture", "Drawers: 3\n•", "20 ft", "6.1 m"),
    ("Furniture", "Drawers: 3;<br>", "20 ft", "6.1 m"),
  )
  expect ready("{opening} {size}", category) == "{opening} {shown}"
}

test "the sizes after such a number are still a run" {
  expect asks("Cord 12/3; 25; 50 ft", "Tools")
  expect ready("Cord 12/3; 25; 50 ft", "Tools", choices: [:no_count]) == "Cord 12/3; 7.6; 15.2 m"
}

test "a side that may have lost its unit is still held, unless it follows a trade size" {
  expect metric(`Rug 24" x 36; 50 lb`) == `Rug 24" x 36; 22.6 kg`
  expect verdicts_of(`5/8" x 25; 50 ft hose`, "Garden") == [:locked(:trade_size), :held(:count)]
}

test "no trade size is lost to such a run" {
  text = each("Grade 2; 2 x 4 x 8 ft stud", `1/4; 3/8" drive`)
  expect ready(text, "Tools") == text
  expect verdicts_of(`3/4" 100 + 150 psi. PVC pipe`, "Plumbing")[0] == :held(:trade_size)
  wrench = each(`3/8" 50 + 80 ft-lb wrench`, `3/8" 50 · 80 ft-lb wrench`)
  expect verdicts_of(wrench, "Tools")[0] == :locked(:trade_size)
}

const openings: List<Text> = [
  "", "Max", "Capacity", "Weighs about", "Leave a space of", "Not for users over",
  "Holds 50 lb min", "TV sizes:", "Mount", "It's 30 in wide", "Clearances:\n-", "HDMI",
]

const entries: List<Text> = ["2", "7.5", "10", "36", "250", "1,500", "3/8", "2½", "4 to 9"]

const endings: List<Text> = [
  " in", " in wide", " in of clearance", " in above it", `" TVs`, " ft", " lb", " lb max", " oz",
  "°F", " lb (9 kg)", " in, 12 oz",
]

const signs: List<Text> = ["; ", " ;", " • ", "•", " · ", " + "]

// The verdicts and the result, once the run's first number has been answered for.
fn outcome(text: Str, choice: Choice, format: Format) -> (List<Verdict>, Text) {
  var rules = Rules { format }
  for mark in rewrite(text, "Furniture", rules).marks {
    rules = rules.after(mark.finding.key, choice)
  }

  rewritten = rewrite(text, "Furniture", rules)
  (rewritten.marks.map(mark => mark.verdict), rewritten.text)
}

test "in any sentence, such a run waits for its answer, and is then just what commas make of it" (
  opening: u8,
  first: u8,
  others: List<u8>,
  last: u8,
  ending: u8,
  choice: u8,
  format: Format,
) {
  sign = one_of(signs, choice)
  run = ([first].list() + others[..min(others.size, 4)] + [last]).map(it => one_of(entries, it))
  [ours, theirs] = [sign, ", "].map(
    link => "{one_of(openings, opening)} {run.join(link)}{one_of(endings, ending)}"
  ) else panic("there are two signs")

  if verdicts_of(theirs, "Furniture").has(:held(:unreadable)) { return }
  expect metric(ours, category: "Furniture").contains(run.join(sign))
  (found, usual) = (outcome(ours, :no_count, format), outcome(theirs, :no_count, format))
  expect found.0 == usual.0 and found.1.replace(sign, ", ") == usual.1
}
