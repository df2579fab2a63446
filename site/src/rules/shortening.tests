// What comes out with "Metric only" on.
import ./catalog { Settings }
import ./figures { Precision }
import ./helpers { answered, metric_only, one_of, shortened }
import ./marks { Format }
import ./rewriting { Rules, find_carries, rewrite }
import ./scans { Place }
import ./styles { Style }
import ./tokens { tokenize }
import ./verdicts { Choice }

test "a pair comes out once, in the seller's figure at any precision" {
  (text, shown) = each(
    ("Shelf 48 in (122 cm) wide", "Shelf 122 cm wide"),
    (`Shelf 48" wide (122 cm)`, "Shelf 122 cm wide"),
    ("Shelf 122 cm (about 48 in)", "Shelf 122 cm"),
    ("Cord 10ft/3m", "Cord 3m"),
    ("Bake at 350°F or 180°C", "Bake at 180°C"),
    (`Adjusts 28"-48" (71cm-122cm)`, "Adjusts 71cm-122cm"),
    (`Box 10" (25 cm) x 8" (20 cm)`, "Box 25 cm x 20 cm"),
  )
  precision = each(Precision.all)
  expect shortened(text, rules: Rules { format: Format { precision, is_metric_only: true } })
    == shown
  expect shortened(text, rules: Rules { format: Format { precision } }) == text
}

test "the other amounts are converted, and a pair that's kept comes back whole" {
  text = "Mat 24 x 36 inches (60cm x 90cm). Weighs 31 lb."
  expect shortened(text) == "Mat 60cm x 90cm. Weighs 14\u{a0}kg."
  expect shortened(text, rules: answered(text, "Home", [:keep], rules: metric_only))
    == "Mat 24 x 36 inches (60cm x 90cm). Weighs 14\u{a0}kg."
}

test "a second imperial equal goes too, and ounces that match need no question" {
  (text, shown) = each(
    ("Net Wt 16 oz (1 lb) 454 g", "Net Wt 454 g"),
    ("Size: 12 oz | 355 ml", "Size: 355 ml"),
    ("Vanilla 30 ml | 1 fl oz", "Vanilla 30 ml"),
  )
  expect shortened(text, category: "Grocery") == shown
  expect shortened(text, rules: answered(text, "Home", [:keep], rules: metric_only)) == text
}

test "a pair's digits are restyled, and a lone metric amount's aren't" {
  (text, shown) = each(
    ("Pole 6 ft (1.83 m)", "Pole 1,83 m"),
    ("Pole 48 in (1,220 mm)", "Pole 1.220 mm"),
    ("Pole 1.83 m", "Pole 1.83 m"),
  )
  expect shortened(text, rules: Rules {
    format: Format { style: Style.german, is_metric_only: true },
  }) == shown
}

test "a pair stays whole if it isn't equal, says more, isn't safe or is a name" {
  text = each(
    "Cable 6 ft (3.5 mm)",
    "Cord 6 ft (2 m)",
    "1 inch = 2.54 cm",
    "Bench 48 in (122 cm with arms)",
    "Max load 220 lb (100 kg)",
    "Leave 28 in (71 cm) of clearance",
    `A 55" (140 cm) TV`,
    `TV 140 cm (55")`,
    "Model 500LB (226 kg)",
  )
  expect shortened(text, category: "TVs") == text
}

test "a pair is shortened once you say that the numbers before it are no sizes" {
  (text, choice, shown) = each(
    ("SPF 30 | 1.7 fl oz | 50 ml", Choice.count, "SPF 30 | 50 ml"),
    ("Zones 4 to 9 | 24 in | 61 cm", Choice.last_only, "Zones 4 to 9 | 61 cm"),
    ("Hose 50, 100 ft | 30 m", Choice.no_count, "Hose 15.2, 30.5\u{a0}m | 30 m"),
  )
  expect rewrite(text, "Home", metric_only).marks.map(mark => mark.verdict) == [:held(:count)]
  expect shortened(text, rules: answered(text, "Home", [choice], rules: metric_only)) == shown
}

test "a pair stays whole if you once called its imperial half a limit" {
  text = `Shelf 48" wide (122 cm)`
  expect shortened(text, rules: answered(text, "Home", [:role(:maximum)], rules: metric_only))
    == text
}

test "a pair is judged the same before and after its neighbors change" {
  expect shortened("16 oz (1 lb) 454 g up to 88 lb", category: "Grocery")
    == "454 g up to 39.9\u{a0}kg"

  // If "cm." ends no sentence, "Mat" is no heading, and the size under it is a clearance.
  (end, mat) = each((".", "2 x 3 ft (60cm x 90cm)"), ("!", "60cm x 90cm"))
  expect shortened(
    "Clearances:\n48 in | 122 cm{end} Clearances:\n12 cm{end} Mat\n2 x 3 ft (60cm x 90cm)"
  ) == "Clearances:\n122 cm{end} Clearances:\n12 cm{end} Mat\n{mat}"
  expect shortened("Clearances:\n12 in (30 cm) mugs; Load 8, 10 or 12 inches max.")
    .ends_with("cm max.")
  text = each("16 oz (454 g) up to 88 lb (39 kg)", `2 ft to 3 ft (61-91 cm) up to 10" (25 cm)`)
  expect shortened(text, category: "Grocery") == text
}

test "held ounces get no twin from the page's own figure" {
  text = "Size: 16 oz (1 lb), 4 ft (1.2 m) strap"
  once = rewrite(text, "Grocery", metric_only)
  expect once.text == "Size: 16 oz (450\u{a0}g), 1.2 m strap"
  expect once.marks[0].verdict == :held(:ounces)
}

test "a description is held if shortening one pair would make another amount lose its twin" {
  text = `Box 10" (25 cm) x 25 cm or 10 in x 48" wide (122 cm)`
  once = rewrite(text, "Home", metric_only)
  expect once.text == text and once.marks[0].verdict == :held(:unsteady)
}

// What joins two halves, and what then closes them.
const joints: List<(Text, Text)> = [
  (" (", ")"), (" [", "]"), (" / ", ""), (" | ", ""), (" or ", ""), (" (about ", ")"), (" - ", ""),
  (" approx. ", ""),
]

// The words round a size, its units with their rate from a handbook, and whether its metric may be
// above it or below it.
const phrasings: List<(Text, Text, Text, Text, F64, Bool, Bool)> = [
  ("Shelf ", " wide.", "inches", "cm", 2.54, true, true),
  ("Weighs ", ".", "lb", "kg", 0.45359237, true, true),
  ("Max load ", ".", "lb", "kg", 0.45359237, false, true),
  ("Sturdy, ", " max.", "lb", "kg", 0.45359237, false, true),
  ("Strong to ", ".", "lb", "kg", 0.45359237, false, true),
  ("Holds up to ", " of water.", "gal", "L", 3.785411784, false, true),
  ("Leave ", " free.", "inches", "cm", 2.54, true, false),
  ("Has ", " of clearance.", "ft", "m", 0.3048, true, false),
  ("Mount ", " above it.", "inches", "mm", 25.4, true, false),
  ("Ceilings ≥ ", ".", "ft", "m", 0.3048, true, false),
  ("Not for users over ", ".", "lb", "kg", 0.45359237, false, false),
]

test "a pair is shortened just if it's equal, and a shopper who trusts it stays inside the limit" (
  count: u8,
  error: u8,
  joint: u8,
  is_metric_first: Bool,
  style: Style,
) {
  (before, after, unit, symbol, rate, may_be_above, may_be_below) = each(phrasings)

  // It's off by an odd number of thousandths, so never by nothing or by just 5%.
  thousandths = (Int(error) + 35) % 70 * 2 - 69
  figure = ((F64(count) + 1.0) * rate * (1.0 + F64(thousandths) / 1000.0)).to_fixed(5)
  var halves = ["{Int(count) + 1} {unit}", "{figure} {symbol}"]
  if is_metric_first { halves.reverse() }
  (opening, closing) = joints[Int(joint) % joints.size]
  text = "{before}{halves[0]}{opening}{halves[1]}{closing}{after}"

  result = rewrite(text, "Home", Rules { format: Format { style, is_metric_only: true } }).text
  is_safe = if thousandths > 0 { may_be_above } else { may_be_below }
  if thousandths.abs() < 50 and is_safe {
    (whole, decimals) = figure.cut('.')
    grouped = (whole.to_int() else panic("it's a number")).with_commas().replace(",", style.gap)
    expect result == "{before}{grouped}{style.point}{decimals else ""} {symbol}{after}"
  } else {
    expect result == rewrite(text, "Home", Rules { format: Format { style } }).text
  }
}

// Each of these amounts is the equal of several others.
const amounts: List<Text> = [
  "48 in",
  `48"`,
  "4 ft",
  "48-inch",
  "48 in.",
  "122 cm",
  "1.22m",
  "1,220 mm",
  "16 oz",
  "1 lb",
  "454 g",
  `24" x 36"`,
  "2 x 3 ft",
  "61 x 91 cm",
  "-4°F",
  "-20°C",
  "7",
]

const glue: List<Text> = [
  " ", " (", ") ", ")", "(", " [", "] ", "/", " | ", " - ", "-", " or ", " (about ", " = ",
  " wide ", " wide (", " deep) ", "W ", " H ", " x ", " to ", ". ", ", ", "\n", " <b>", "</b> (",
  "</td><td>", " (~", " with arms) ", " max ", " TV ", " Model ", "&nbsp;", " dia. (", ".) ",
]

// The words and signs of the imperial halves above, and of what may join one to its twin. A side
// may only go if it's there twice.
const may_go: List<Text> = [
  "48",
  "in",
  `"`,
  "4",
  "ft",
  "inch",
  "16",
  "oz",
  "1",
  "lb",
  "24",
  "36",
  "2",
  "3",
  "x",
  "°",
  "f",
  "-",
  ".",
  "(",
  ")",
  "[",
  "]",
  "/",
  "|",
  "or",
  "about",
  "~",
  "to",
]

fn words_of(text: Str) -> List<Text> { tokenize(text).map(token => token.text) }

test "in any jumble of pairs, nothing goes but imperial halves and what joined them" (
  pieces: List<(u8, u8)>,
) {
  text = pieces.map(it => "{one_of(amounts, it.0)}{one_of(glue, it.1)}").join("")
  for mark in rewrite(text, "TVs", metric_only).marks {
    if mark.verdict != :shortened { continue }
    (before, after) = (words_of(mark.written), words_of(mark.shown))
    for word in before {
      lost = before.count(it => it == word) - after.count(it => it == word)
      is_side = word is "w" | "wide" | "h" | "deep" | "dia"
      is_repeated = is_side and words_of(text).count(it => it == word or it is "w" | "wide") > 1
      expect lost == 0 or lost > 0 and may_go.has(word) or is_repeated
    }

    expect after.all(word => before.has(word))
    expect not after.any(word => word is "48" | "4" | "16" | "1" | "24" | "36" | "2" | "3")
  }
}

const sizes: List<Text> = [
  `10" (25 cm)`, "25 cm or 10 in", `12"`, "3 ft", "16 oz (1 lb) 454 g", "31 lb", "6 ft (2 m)",
  `24" x 36" / 61 x 91 cm`, `48" wide (122 cm)`, "220 lb (100 kg)", "2 ft to 3 ft (61-91 cm)",
]

const links: List<Text> = [
  " x ", ", ", " and ", ". Holds ", " up to ", " long, with ", ":\n", ". Fits ", " to ", " max. ",
]

test "keeping amounts beside pairs never makes a description unsafe to rewrite" (
  pieces: List<(u8, u8, Bool)>,
  style: Style,
) {
  text = "Box " + pieces.map(it => "{one_of(sizes, it.0)}{one_of(links, it.1)}").join("")
  var settings = Settings { style, is_metric_only: true }
  marks = rewrite(text, "Home", settings.rules()).marks
  for at, mark in marks {
    if pieces.get(at)?.2 == true {
      settings.answers = settings.rules().after(mark.finding.key_for(:keep), :keep).answers
    }
  }

  settings.add_carries(find_carries(text, "Home", settings.rules(), Place {}))
  once = rewrite(text, "Home", settings.rules())
  expect once.marks.all(mark => mark.verdict != :held(:unsteady))
    or marks.any(mark => mark.verdict == :held(:unsteady))
  expect find_carries(text, "Home", settings.rules(), Place {}).is_empty()
  expect rewrite(once.text, "Home", settings.rules()).text == once.text
}
