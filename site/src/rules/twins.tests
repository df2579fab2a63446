// The amounts that a seller has given in both systems.
import ./helpers { metric, one_of, ready, verdicts_of }
import ./verdicts { Choice }

// Whether a text stays with no question, and for no other reason than its metric.
fn stays(text: Str, category: Str = "Home") -> Bool {
  verdicts = verdicts_of(text, category)
  not verdicts.is_empty() and verdicts.all(it => it == :locked(:already_metric))
}

test "a size stays beside its twin, and the other amounts are converted" {
  expect ready("Mat 24 x 36 inches (60cm x 90cm). Weighs 31 lb. Leave 28 in of clearance.", "Home")
    == "Mat 24 x 36 inches (60cm x 90cm). Weighs 14 kg. Leave 71.2 cm of clearance."
}

test "a range stays beside a metric one, whichever comes first" {
  expect stays(
    each(
      "Use at 32°F to 104°F (0°C to 40°C)",
      "Store at -20°C~60°C (-4°F~140°F)",
      `Adjusts 28"-48" (71cm-122cm)`,
    )
  )
}

test "a set of dimensions stays whole beside a metric one, whichever comes first" {
  expect stays(
    each(
      `Table 47.2" L x 23.6" W x 29.5" H (120 x 60 x 75 cm)`,
      `Table 120 x 60 x 75 cm (47.2"L x 23.6"W x 29.5"H)`,
      "Tape 2 in x 60 yd (48 mm x 55 m)",
      "Tape 48 mm x 55 m / 2 in x 60 yd",
      "Poster 24&quot; x 36&quot; (61&nbsp;cm x 91&nbsp;cm)",
    )
  )
}

test "a twin is found however tightly it's written" {
  expect stays(each(`24"x36" (60cmx90cm)`, "48MMX55M (2 in x 60 yd)", `W24" x H36" [W6cm x H9cm]`))
  expect stays(each("Tank 1-2 gal (4 L-8 L)", `71 CM-122 CM (28"-48")`))
  expect ready("Tank 4 - 8 L/1 - 2 gal", "Home") == "Tank 4 - 8 L/1 - 2 gal"
}

test "a size is converted beside a metric one that has more numbers or fewer, or is no twin" {
  (text, converted) = each(
    ("Tape 2 in x 60 yd (55 m)", "Tape 5.1 cm x 60 yd (55 m)"),
    ("Mat 24 x 36 inches (60cm x 90cm x 5mm)", "Mat 61 x 91 cm (60cm x 90cm x 5mm)"),
    ("Box 24 x 36 x 2 in (60cm x 90cm)", "Box 61 x 91 x 5.1 cm (60cm x 90cm)"),
    ("Mat 24 x 36 in (2kg-3kg)", "Mat 61 x 91 cm (2kg-3kg)"),
    ("Mat 24 x 36 in (30cm, 40cm)", "Mat 61 x 91 cm (30cm, 40cm)"),
    ("Mat 24 x 36 in (30cm x 45cm when folded)", "Mat 61 x 91 cm (30cm x 45cm when folded)"),
    ("Mat 24 x 36 in (box 30cm x 45cm)", "Mat 61 x 91 cm (box 30cm x 45cm)"),
  )
  expect ready(text, "Home") == converted
}

// Where a seller puts the units and the letters of a size that has several numbers.
type Manner = last_unit | each_unit | tight_units | letter_after | letter_before | letter_inside

// A size in one system. The numbers take their units from `units` in turn.
fn write_size(numbers: [Text], units: [Text], link: Str, manner: Manner) -> Text {
  List
    .filled_by(numbers.size, at => {
      (number, unit, letter) = (numbers[at], units[at % units.size], ["W", "H", "D"][at % 3])
      match manner {
        :last_unit => if at == numbers.size - 1 { "{number} {unit}" } else { number }
        :each_unit => "{number} {unit}"
        :tight_units => "{number}{unit}"
        :letter_after => "{number} {unit} {letter}"
        :letter_before => "{letter} {number} {unit}"
        :letter_inside => "{number} {unit} ({letter})"
      }
    })
    .join(link)
}

// The harm is either that one size comes out twice, or that keeping it spoils its neighbors.
fn expect_kept(pair: Str) {
  expect ready("Holds 220 lb, size {pair}, leave 28 in of clearance.", "Home")
    == "Holds 99.7 kg, size {pair}, leave 71.2 cm of clearance."
}

fn expect_kept_as_asides(imperial: Str, metric: Str) {
  for (opening, closing) in [(" (", ")"), (" [", "]"), (" / ", ""), ("/", "")] {
    expect_kept("{imperial}{opening}{metric}{closing}")
    expect_kept("{metric}{opening}{imperial}{closing}")
  }
}

data Side { imperial: u8, metric: u8 }
type Sides = List<Side> where 2 <= it.size <= 4

test "dimensions in brackets or after a slash stay, whatever their figures, units and letters" (
  sides: Sides,
  manners: (Manner, Manner),
  links: (u8, u8),
  is_mixed: Bool,
) {
  signs: List<Text> = [" x ", " × ", " X ", " * ", " by "]
  expect_kept_as_asides(
    write_size(
      sides.map(it => "{it.imperial}"),
      if is_mixed { ["inches", "ft", "yd"] } else { [`"`] },
      one_of(signs, links.0),
      manners.0,
    ),
    write_size(
      sides.map(it => "{it.metric}"),
      if is_mixed { ["mm", "m"] } else { ["cm"] },
      one_of(signs, links.1),
      manners.1,
    ),
  )
}

const unit_pairs: List<(Text, Text)> = [
  (`"`, "cm"), ("ft", "m"), ("lb", "kg"), ("oz", "g"), ("oz", "ml"), ("gal", "L"), ("psi", "bar"),
  ("°F", "°C"), ("℉", "℃"),
]

test "a range in brackets or after a slash stays, whatever its figures, units and signs" (
  ends: (Side, Side),
  manners: (u8, u8),
  links: (u8, u8),
  minuses: (Bool, Bool),
) {
  (imperial, metric) = each(unit_pairs)
  signs: List<Text> = ["-", " - ", "–", "~", " ~ ", "～", " to "]
  is_heat = imperial is "°F" | "℉"
  low = if is_heat and minuses.0 { "-" } else { "" }
  high = if is_heat and minuses.1 { "-" } else { "" }
  expect_kept_as_asides(
    write_size(
      ["{low}{ends.0.imperial}", "{high}{ends.1.imperial}"],
      [imperial],
      one_of(signs, links.0),
      Manner.all[Int(manners.0) % 3],
    ),
    write_size(
      ["{low}{ends.0.metric}", "{high}{ends.1.metric}"],
      [metric],
      one_of(signs, links.1),
      Manner.all[Int(manners.1) % 3],
    ),
  )
}

test "an amount stays if its metric equal is just before or after it" {
  expect stays(
    each(
      "Serum 50 ml | 1.7 fl oz",
      `Shelf 48" wide (122 cm)`,
      "Shelf 122 cm (about 48 in)",
      "Shelf <b>48 in</b> (122 cm)",
      "Bake at 350°F or 180°C",
      "Pole 100 inches | 241.3 cm",
    )
  )
}

test "ounces aren't taken for a weight beside the seller's own milliliters" {
  text = each("Spray, 12 oz (355 ml)", "355 ml / 12 oz")
  expect verdicts_of(text, each("Clothing", "Grocery")) == [:locked(:already_metric)]
}

test "a second imperial equal stays too, and ounces that match need no question" {
  text = each(
    "Net Wt 16 oz (1 lb) 454 g",
    "Net Wt 24 oz (1 lb 8 oz) 680 g",
    "64 FL OZ (2 QT) 1.89 L",
    "Size: 12 oz | 355 ml",
  )
  expect stays(text, category: "Grocery")
  expect verdicts_of("Size: 12 oz | 500 ml", "Grocery") == [:held(:ounces)]
}

test "an amount is converted if the metric one is too far off, in size or in words" {
  (text, converted) = each(
    ("Pole 100 inches or 241 cm", "Pole 254 cm or 241 cm"),
    ("Cord 6 ft long (2 m)", "Cord 1.83 m long (2 m)"),
    ("Shelf 24 in wide, 60 cm deep", "Shelf 61 cm wide, 60 cm deep"),
    ("Weighs 10 kg and holds 22 lb", "Weighs 10 kg and holds 9.9 kg"),
    ("Pole 72 in (6 ft)", "Pole 183 cm (1.83 m)"),
  )
  expect ready(text, "Home") == converted
}

test "an equal is found past a unit's point, a letter, a sign or a number that's no size" {
  expect stays(
    each(
      "1.7 fl. oz. | 50 ml",
      "454 g. (16 oz)",
      "NET WT 8 OZ. 227 g",
      "<b>48 in.</b> (122 cm)",
      `12" dia. (30 cm)`,
      `24"W/61cm`,
      "104°F | +40°C",
      "minus 20°C or minus 4°F",
      "20℃-68℉",
      "Warmer by 9°F or 5°C",
      "SPF 30 | 50 ml | 1.7 fl oz",
      "SPF 30 - 50 ml | 1.7 fl oz",
      "SPF 30 100 ml | 3.4 fl oz",
      "2 x 50 ml | 1.7 fl oz",
      "16 oz - 1 lb - 454 g",
      "454 g (1 lb) 16 oz",
      "8, 10 or 12 in | 20, 25 or 30 cm",
      "Tape 2 in x 60 yd | 50 mm x 55 m",
      `24" wide (61 cm) x 91 cm high`,
    )
  )
}

test "what only looks like an equal keeps nothing" {
  (text, converted) = each(
    ("Weighs 22 lb. 10 kg is the most", "Weighs 10 kg. 10 kg is the most"),
    ("Top 24 in. About 60 cm of cord", "Top 61 cm. About 60 cm of cord"),
    ("Rug 60 cm x 90 cm | 36 inches", "Rug 60 cm x 90 cm | 91 cm"),
    ("Rug 24 inches | 61 x 91 cm", "Rug 61 cm | 61 x 91 cm"),
    ("Rug 24 x 36 in | 91 cm", "Rug 61 x 91 cm | 91 cm"),
    ("At 68°F | -20°C", "At 20 °C | -20°C"),
    ("At 500°F or 250°C", "At 260 °C or 250°C"),
    ("Part XR-30cm | 12 inches", "Part XR-30cm | 30.5 cm"),
    ("Weighs 2 lb (1 lb) 454 g", "Weighs 900 g (1 lb) 454 g"),
    ("128 fl oz = 4 qt = 1 gal = 3.78 L", "3.8 L = 4 qt = 1 gal = 3.78 L"),
  )
  expect ready(text, "Home") == converted
}

test "a twin is still one on a second run, once the amount next to it has been converted" {
  (text, converted) = each(
    (`Mat 24" | 61 cm x 36"`, `Mat 24" | 61 cm x 91 cm`),
    ("From 4 ft to 2 m or 79 inches", "From 1.22 m to 2 m or 79 inches"),
    ("Mat 2 x 3 ft (6cm x 9cm) x 2 in", "Mat 2 x 3 ft (6cm x 9cm) x 5.1 cm"),
    ("Tape 2 in x 60 yd | 55 m", "Tape 5.1 cm x 60 yd | 55 m"),
  )
  expect ready(text, "Home") == converted
}

test "a size stays for its twin once you say that the numbers before it are no sizes" {
  (text, choice) = each(
    ("SPF 30 | 1.7 fl oz | 50 ml", Choice.count),
    ("Cans 24-12 oz | 355 ml", Choice.count),
    ("Grade 2, 24 x 36 in (60cm x 90cm)", Choice.count),
    ("Zones 4 to 9 | 24 in | 61 cm", Choice.last_only),
  )
  expect verdicts_of(text, "Home") == [:held(:count)]
  expect ready(text, "Home", choices: [choice]) == text
}

test "a list is converted whole if only its last size has a twin" {
  expect ready("Hose 50, 100 ft | 30 m", "Home", choices: [:no_count]) == "Hose 15.2, 30.5 m | 30 m"
}

// An imperial unit, some spellings of a metric one, and how many of those it makes, from a
// handbook.
const rates: List<(Text, Text, F64)> = [
  ("inches", "mm", 25.4),
  (`"`, "cm, centimeters, centimetres", 2.54),
  ("ft", "m, meter, meters, metre, metres", 0.3048),
  ("miles", "km", 1.609344),
  ("sq in", "cm²", 6.4516),
  ("sq ft", "m², sq m, sqm", 0.09290304),
  ("fl oz", "ml, mL", 29.5735295625),
  ("pints", "cl", 47.3176473),
  ("gal", "L, liter, liters, litre, litres", 3.785411784),
  ("oz", "g, grams", 28.349523125),
  ("oz", "ml", 29.5735295625),
  ("lb", "kg, kgs, kilograms", 0.45359237),
  ("mph", "km/h, kph", 1.609344),
  ("psi", "bar", 0.06894757293168361),
  ("psi", "kPa", 6.894757293168361),
  ("ft-lb", "Nm", 1.3558179483314004),
]

// What may lie between two equals, and what then closes it. No twin is taken on trust after these.
const near_gaps: List<(Text, Text)> = [
  (" ", ""), (" | ", ""), ("|", ""), (" - ", ""), (" — ", ""), (" = ", ""), (" or ", ""),
  (" OR about ", ""), (" approx. ", ""), (" (approximately ", ")"), (" / about ", ""),
  (" wide (", ")"), (" long [", "]"), (") ", ""), ("</b> <i>", "</i>"), ("</td><td>", ""),
  (" | (", ")"), ("（", "）"), ("&nbsp;&ndash;&nbsp;", ""),
]

const far_gaps: List<Text> = [
  ", ", "; ", ": ", " and ", " with ", " wide, ", " | 5 cups | ", "\n", " |\n", "<br>", "<BR />",
  "</p><p>", "</li><li>", "</td></tr><tr><td>", "! About ", " www.example.com ",
]

// One number of a size. Its metric is off by an odd number of thousandths, so never by just 5%.
data Drawn { count: u8, error: u8 }
type Numbers = List<Drawn> where 1 <= it.size <= 2

fn Drawn.thousandths(self) -> Int { (Int(@error) + 35) % 70 * 2 - 69 }

fn expect_judged(imperial: Str, twin: Str, is_equal: Bool, gaps: (u8, u8)) {
  (gap, closing) = near_gaps[Int(gaps.0) % near_gaps.size]
  for (between, end, is_twin) in [
    (gap, closing, is_equal),
    (Text(one_of(far_gaps, gaps.1)), "", false),
  ] {
    for pair in ["{imperial}{between}{twin}{end}", "{twin}{between}{imperial}{end}"] {
      if is_twin { expect_kept(pair) }
      expect verdicts_of(pair, "Home").has(:locked(:already_metric)) == is_twin
      expect metric(pair, category: "Home").contains(twin)
    }
  }
}

test "in any unit, an amount stays just if each metric number is within 5% and close by" (
  numbers: Numbers,
  spelling: u8,
  manners: (Bool, Bool),
  gaps: (u8, u8),
) {
  (unit, spellings, rate) = each(rates)
  link = if unit is `"` | "ft" { " x " } else { " to " }
  figures = numbers.map(
    it => ((F64(it.count) + 1.0) * rate * (1.0 + F64(it.thousandths()) / 1000.0)).to_fixed(6)
  )
  expect_judged(
    write_size(
      numbers.map(it => "{Int(it.count) + 1}"),
      [unit],
      link,
      if manners.0 { :each_unit } else { :last_unit },
    ),
    write_size(
      figures,
      [one_of(spellings.split_text(", ").list().map(it => Text(it)), spelling)],
      link,
      if manners.1 { :each_unit } else { :last_unit },
    ),
    numbers.all(it => it.thousandths().abs() < 50),
    gaps,
  )
}

test "a temperature stays just if the metric one is within 5 °C and close by" (
  step: u8,
  error: u8,
  gaps: (u8, u8),
) {
  // Nine degrees Fahrenheit are five Celsius, and the scales meet at −40.
  (steps, degrees_off) = (Int(step % 70), Int(error % 15) - 7)
  unit = each("°C", "℃", " degrees C", " degrees Celsius")
  twin = "{steps * 5 - 40 + degrees_off}{unit}"
  expect_judged("{steps * 9 - 40}°F", twin, degrees_off.abs() <= 5, gaps)
}
