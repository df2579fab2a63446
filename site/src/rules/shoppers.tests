// Reads the result as a shopper would. The units' names and sizes here come from a handbook, and
// not from the program's tables.
import ./figures { Precision }
import ./helpers { answered, metric, one_of }
import ./marks { Format }
import ./rewriting { Rules, rewrite }
import ./tokens { tokenize }

// Each unit's spellings, and its size in the metric unit that's named last.
const imperial_units: List<(Text, F64, Text)> = [
  (`in, inch, inches, ", '', &quot;`, 0.0254, "m"),
  ("ft, foot, feet, ', linear ft, linear feet", 0.3048, "m"),
  ("yd, yds, yard, yards", 0.9144, "m"),
  ("mi, mile, miles", 1609.344, "m"),
  ("sq in, sqin, sq inch, sq inches, square inch, square inches, in²", 0.00064516, "m²"),
  ("sq ft, sqft, sq feet, sq foot, square ft, square foot, square feet, ft²", 0.09290304, "m²"),
  ("sq yd, sq yds, square yard, square yards, yd²", 0.83612736, "m²"),
  ("acre, acres", 4046.8564224, "m²"),
  (
    "fl oz, floz, fl ounce, fl ounces, fluid oz, fluid ounce, fluid ounces, US fl oz",
    0.0295735295625,
    "L",
  ),
  ("pint, pints, US pint, US pints", 0.473176473, "L"),
  ("qt, qts, quart, quarts", 0.946352946, "L"),
  ("gal, gallon, gallons, US gal, US gallon, US gallons", 3.785411784, "L"),
  ("imperial pint, imperial pints, UK pint, UK pints", 0.56826125, "L"),
  ("imperial gallon, imperial gallons, imp gal, UK gal, UK gallon, UK gallons", 4.54609, "L"),
  ("cu in, cubic inch, cubic inches, in³", 0.016387064, "L"),
  ("cu ft, cuft, cubic ft, cubic foot, cubic feet, ft³", 28.316846592, "L"),
  ("oz, ozs, ounce, ounces", 0.028349523125, "kg"),
  ("lb, lbs, pound, pounds", 0.45359237, "kg"),
  ("ton, tons", 907.18474, "kg"),
  ("mph, miles per hour, miles an hour", 1.609344, "km/h"),
  ("psi, pounds per square inch", 0.06894757293168361, "bar"),
  ("in-lb, in-lbs, lb-in, inch pound, inch pounds", 0.1129848290276167, "Nm"),
  ("ft-lb, ft-lbs, lb-ft, lbs-ft, foot pound, foot pounds", 1.3558179483314004, "Nm"),
]

// A symbol's size in the unit that the list above uses for its kind.
fn size_of(symbol: Str) -> (F64, Str) {
  match symbol {
    "mm" => (0.001, "m")
    "cm" => (0.01, "m")
    "km" => (1000.0, "m")
    "cm²" => (0.0001, "m²")
    "ml" => (0.001, "L")
    "g" => (0.001, "kg")
    else => (1.0, symbol)
  }
}

// Every number in a text, each in the first unit that follows it.
fn read_all(text: Str, format: Format) -> List<(F64, Text)> {
  var found = List<(F64, Text)>(), symbol = ""
  for word in reverse text.split(' ').list() {
    if word.get(0) is not some('0'..='9') and not word.starts_with("−") { continue }
    (digits, unit) = word.cut_text("\u{a0}")
    if unit is some(own) { symbol = own }
    plain = digits.replace(format.style.gap, "").replace(format.style.point, ".").replace("−", "-")
    (scale, base) = size_of(symbol)
    found.push(((plain.to_float() else panic("that's no number")) * scale, base))
  }

  found.reversed()
}

type Side = either | at_most | at_least

table opening_for(side: Side) -> Str {
  :either   => "Measures"
  :at_most  => "Maximum"
  :at_least => "Minimum"
}

table allowed_error(precision: Precision) -> F64 {
  :round   => 0.03
  :natural => 0.01
  :fine    => 0.001
}

// The margin is for the floating point here, and is far below any digit that's printed.
fn is_right(seen: F64, exact: F64, side: Side, leeway: F64) -> Bool {
  margin = (exact.abs() + leeway) * 1e-13
  low = if side == :at_least { exact } else { exact - leeway }
  high = if side == :at_most { exact } else { exact + leeway }
  low - margin <= seen <= high + margin
}

fn convert(text: Str, format: Format) -> List<(F64, Text)> {
  read_all(rewrite(text, "Clothing", Rules { format }).text, format)
}

test "every spelling of every unit is converted by that unit's size" {
  (spellings, size, base) = each(imperial_units)
  format = Format { precision: :fine }
  for spelling in spellings.split_text(", ") {
    [(seen, unit)] = convert("Measures 2.5 {spelling}", format) else panic("there's one number")
    expect unit == base and is_right(seen, 2.5 * size, :either, 2.5 * size * 0.001)
  }
}

type Written = whole(u16) | decimal(u32) | grouped(u32) | fraction(u8) | mixed(u16, u8, Bool)

// A number's text, and its value.
fn write(written: Written) -> (Text, F64) {
  match written {
    :whole(count) => ("{count}", F64(count))
    :decimal(count) =>
      ("{count / 10_000 + 1}.{Int(count % 10_000).zero_pad(4)}", F64(count) / 10_000.0 + 1.0)
    :grouped(count) => (Int(count % 10_000_000).with_commas(), F64(count % 10_000_000))
    :fraction(top) => ("{top % 32 * 2 + 1}/64", F64(top % 32 * 2 + 1) / 64.0)
    :mixed(count, top, has_hyphen) => {
      (part, value) = write(:fraction(top))
      ("{count}{if has_hyphen { "-" } else { " " }}{part}", F64(count) + value)
    }
  }
}

test "in any unit, each number that's printed is near the seller's and on its safe side" (
  first: Written,
  second: Written,
  choice: u8,
  side: Side,
  format: Format,
) {
  (spellings, size, base) = imperial_units[Int(choice) % imperial_units.size]
  unit = spellings.split_text(", ").list()[1]
  (a, b) = (write(first), write(second))
  text = "{opening_for(side)} {a.0} {unit} or {b.0} {unit}"
  found = convert(text, format)
  expect found.size == 2
  for at, value in [a.1, b.1] {
    exact = value * size
    expect found[at].1 == base
    expect is_right(found[at].0, exact, side, exact * allowed_error(format.precision))
  }
}

test "the sides of a size, and the parts of a compound, each count" (
  width: u8,
  depth: u8,
  feet: u8,
  sixteenths: u8,
  side: Side,
  format: Format,
) {
  (pounds, inches) = (feet, sixteenths % 12)
  (text, exact) = each(
    ("{width} x {depth} in", [F64(width) * 0.0254, F64(depth) * 0.0254].list()),
    ("{feet} ft {inches} in", [F64(feet) * 0.3048 + F64(inches) * 0.0254].list()),
    ("{feet}'{inches}\"", [F64(feet) * 0.3048 + F64(inches) * 0.0254].list()),
    (
      "{pounds} lb {sixteenths % 16} oz",
      [(F64(pounds) + F64(sixteenths % 16) / 16.0) * 0.45359237].list(),
    ),
  )

  // A first side of 1 is asked about as a count.
  sentence = "{opening_for(side)} {text}"
  rules = answered(sentence, "Clothing", if text.starts_with("1 x") { [:no_count] } else { [] })
  found = read_all(rewrite(sentence, "Clothing", Rules { ..rules, format }).text, format)
  expect found.size == exact.size
  for at, value in exact {
    expect is_right(found[at].0, value, side, value * allowed_error(format.precision))
  }
}

const run_signs: List<Text> = [" / ", " /", " | ", "|", " |", ", ", " or ", " and/or ", " thru "]

// One size of a run, and the sign after it. Small whole numbers come often, as they do in shops.
data Offer { count: u8, has_half: Bool, sign: u8 }

fn Offer.value(self) -> F64 {
  F64(@count) + if @has_half { 1.5 } else { 1.0 }
}

// The sizes, with their signs between them.
fn write_run(offers: [Offer], last: Offer) -> Text {
  offers.map(it => "{it.value()}{one_of(run_signs, it.sign)}").join("") + "{last.value()}"
}

// Whether two neighbors could be read as a mark on a ruler, as "3 / 8" could.
fn may_be_fraction(top: Offer, bottom: Offer) -> Bool {
  (a, b) = (Int(top.count) + 1, Int(bottom.count) + 1)
  is_marked = b is 2 | 3 | 4 | 8 | 16 | 32 | 64 and a < b and a.gcd(b) == 1
  is_marked
    and not top.has_half
    and not bottom.has_half
    and one_of(run_signs, top.sign).starts_with(" /")
}

// The words before a run and after it, the size of its unit, and the side that they make safe.
const run_wordings: List<(Text, Text, F64, Side)> = [
  ("Hose in", "ft", 0.3048, :either),
  ("Capacity", "lb", 0.45359237, :at_most),
  ("Each shelf holds", "lbs", 0.45359237, :at_most),
  ("Rated", "psi", 0.06894757293168361, :at_most),
  ("Requires", "in of clearance", 0.0254, :at_least),
  ("Minimum", "inches", 0.0254, :at_least),
  ("Leave", "inches", 0.0254, :at_least),
  ("Allow a space of", "ft", 0.3048, :at_least),
]

test "a shopper can read every size of a run in its one unit, apart from a count" (
  first: Offer,
  others: List<Offer>,
  last: Offer,
  is_count: Bool,
  format: Format,
) {
  (opening, ending, size, side) = each(run_wordings)
  offers = [first].list() + others + [last]
  text = "{opening} {write_run(offers[..offers.size - 1], last)} {ending}"
  is_asked = rewrite(text, "Clothing", Rules {}).marks[0].verdict == :held(:count)
  rules = answered(text, "Clothing", [if is_count { :count } else { :no_count }])
  shown = rewrite(text, "Clothing", Rules { ..rules, format }).text
  expect rewrite(shown, "Clothing", Rules { ..rules, format }).text == shown
  if (offers.size - 1).any_below(at => may_be_fraction(offers[at], offers[at + 1])) {
    expect shown == text
    return
  }

  found = read_all(shown.replace("|", " ").replace(" /", " ").replace(", ", " "), format)
  expect found.size == offers.size
  for at, offer in offers {
    if at == 0 and is_asked and is_count {
      expect shown.starts_with("{opening} {offer.value()}{one_of(run_signs, offer.sign)}")
      continue
    }

    exact = offer.value() * size
    expect is_right(found[at].0, exact, side, exact * allowed_error(format.precision))
  }
}

// The numbers of a run, if it isn't held whole. This takes no first number for a count.
fn read_run(text: Str, format: Format) -> List<(F64, Text)>? {
  rules = Rules { ..answered(text, "Clothing", [:no_count]), format }
  rewritten = rewrite(text, "Clothing", rules)
  if rewritten.marks is [mark] and mark.verdict == :held(:unreadable) { return none }
  read_all(rewritten.text.replace("|", " ").replace("/", " ").replace("+", ""), format)
}

const run_numbers: List<(Text, F64)> = [
  ("1", 1.0), ("2", 2.0), ("3", 3.0), ("4", 4.0), (".5", 0.5), ("¾", 0.75), ("3/8", 0.375),
  ("2 1/2", 2.5), ("4-1/4", 4.25), ("2½", 2.5), ("8 ½", 8.5), ("1,500", 1500.0),
]

test "however its numbers are written, a run is held whole or is safe in every size" (
  chosen: List<(u8, u8)>,
  last: u8,
  format: Format,
) {
  var text = "Maximum ", values = List<F64>()
  for (choice, sign) in chosen[..min(chosen.size, 3)] {
    (written, value) = run_numbers[Int(choice) % run_numbers.size]

    // After a digit, a tight slash would make a fraction.
    text.add(
      written + one_of([" / ", " /", "|", if written.ends_with("½") { "/" } else { " | " }], sign)
    )
    values.push(value)
  }

  (written, value) = run_numbers[Int(last) % run_numbers.size]
  values.push(value)
  found = read_run("{text}{written} lb", format) else {
    expect text.has('/')
    return
  }

  expect found.size == values.size
  for at, pounds in values {
    exact = pounds * 0.45359237
    expect is_right(found[at].0, exact, :at_most, exact * allowed_error(format.precision))
  }
}

test "after a count, a price or a model number, a run is held whole or is right in every size" (
  first: u8,
  second: u8,
  format: Format,
) {
  (opening, sign) = (each("Set of ", "Seats ", "$", "Model "), each(" / ", " | "))
  (count, size) = (first % 8 + 1, second % 8 + 1)
  found = read_run("{opening}{count}{sign}{size}{sign}10{sign}20 ft", format) else {
    expect sign == " / " and count < size
    return
  }

  for at, feet in [F64(size), 10.0, 20.0] {
    exact = feet * 0.3048
    seen = found[found.size - 3 + at].0
    expect is_right(seen, exact, :either, exact * allowed_error(format.precision))
  }
}

test "each temperature of a run keeps its sign, unless a tight slash holds them all" (
  tens: (u8, u8, u8),
  has_plus: Bool,
  side: Side,
  format: Format,
) {
  sign = each(" / ", " /", " | ", "|", "/")
  degrees = [tens.0, tens.1, tens.2].map(it => (Int(it % 20) - 6) * 10)
  run = degrees.map(it => "{if has_plus and it > 0 { "+" } else { "" }}{it}").join(sign)
  found = read_run("{opening_for(side)} {run}°F", format)
  expect (found is none) == (sign == "/")
  for at, (seen, _) in found else [] {
    expect is_right(seen, (F64(degrees[at]) - 32.0) / 1.8, side, 1.0)
  }

  expect (found?.size else 3) == 3
}

test "a temperature keeps its sign, and is within a degree on its safe side" (
  count: u16,
  has_plus: Bool,
  side: Side,
  format: Format,
) {
  degrees = Int(count % 700) - 150
  sign = if has_plus and degrees > 0 { "+" } else { "" }
  unit = each("°F", "℉", " degrees F", " Fahrenheit")
  shown = rewrite("{opening_for(side)} {sign}{degrees}{unit}", "", Rules { format }).text
  expect not shown.contains("+−")
  [(seen, symbol)] = read_all(shown.replace("+", ""), format) else panic("there's one number")
  expect symbol == "°C" and is_right(seen, (F64(degrees) - 32.0) / 1.8, side, 1.0)
}

const crumbs: List<Text> = [
  "1", "2", "12", "500", "1.5", ".5", "½", "1/2", "0", "in", "inch", "\"", "'", "’", "ft", "lb",
  "oz", "°F", ".", ",", "-", "+", "/", "x", " ", " ", "minus", "to", "XR", "W", "(", "#",
]

test "however tightly it's written, no printed number runs into another, and no marks overlap" (
  chosen: List<u8>,
  format: Format,
) {
  text = chosen.map(it => copy crumbs[Int(it) % crumbs.size]).join("")
  rewritten = rewrite(text, "Clothing", Rules { format })
  tokens = tokenize(rewritten.text)
  var growth = 0
  for mark in rewritten.marks {
    start = mark.finding.span.start + growth
    growth += mark.shown.size - mark.written.size
    numbers =
      tokens.filter(it => it.shape == :number and start <= it.span.start < start + mark.shown.size)
    expect numbers
      .map(it => copy it.text)
      .ends_with(mark.figures.map(it => Text(it.number(format.style).trim_prefix("−"))))
  }
}

test "a length with a power after it is right as an area or a volume, or else is left" {
  (spellings, size, _) = each(imperial_units[..4].list())
  (power, factor, base) = each((2, size * size, "m²"), (3, size * size * size * 1000.0, "L"))
  signs = if power == 2 { ["²", " squared"] } else { ["³", " cubed"] }
  sign = each(signs.list() + ["^{power}", "<sup>{power}</sup>", "&sup{power};"])
  for spelling in spellings.split_text(", ") {
    text = "Measures 2.5 {spelling}{sign}"
    if metric(text, category: "Clothing") == text { continue }
    [(seen, unit)] = convert(text, Format {}) else panic("there's one number")
    expect unit == base and is_right(seen, 2.5 * factor, :either, 2.5 * factor * 0.01)
  }
}

test "in no unit is a range a model number, though its dash touches the first end's unit" {
  (spellings, _, _) = each(imperial_units + [("°F, ℉, Fahrenheit", 1.0, "°C")])
  for spelling in spellings.split_text(", ") {
    marks = rewrite("Maximum 40 {spelling}-50 {spelling}", "Clothing", Rules {}).marks
    expect marks.all(mark => mark.verdict is not :locked(_)) and not marks.is_empty()
  }
}
