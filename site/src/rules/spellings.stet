// The ways in which sellers spell units.
import ./tokens { Token, has_no_number, is_joined_at, is_shape_at, text_at }
import ./units { Kind, Metric, Unit }

// Metric amounts are found too, so that a converted sentence is read just as its original was.
pub type Suffix = bare | imperial(Unit) | metric(Kind)

pub fn Suffix.kind(self) -> Kind? {
  match self {
    :bare => none
    :imperial(unit) => unit.kind
    :metric(kind) => kind
  }
}

// A spelling has a space between its tokens, and none of the points or hyphens that may part them.
table imperial_spellings(unit: Unit) -> Str {
  :inch              => `in, inch, inches, ", ' ', & quot ;`
  :foot              => "ft, foot, feet, ', linear ft, linear feet"
  :yard              => "yd, yds, yard, yards"
  :mile              => "mi, mile, miles"
  :square_inch       => "sq in, sqin, sq inch, sq inches, square inch, square inches, in ²"
  :square_foot       => "sq ft, sqft, sq feet, sq foot, square ft, square foot, square feet, ft ²"
  :square_yard       => "sq yd, sq yds, square yard, square yards, yd ²"
  :acre              => "acre, acres"
  :fluid_ounce       => "fl oz, floz, fl ounce, fl ounces, fluid oz, fluid ounce, fluid ounces, us fl oz"
  :pint              => "pint, pints, us pint, us pints"
  :quart             => "qt, qts, quart, quarts"
  :gallon            => "gal, gallon, gallons, us gal, us gallon, us gallons"
  :imperial_pint     => "imperial pint, imperial pints, uk pint, uk pints"
  :imperial_gallon   => "imperial gallon, imperial gallons, imp gal, uk gal, uk gallon, uk gallons"
  :cubic_inch        => "cu in, cubic inch, cubic inches, in ³"
  :cubic_foot        => "cu ft, cuft, cubic ft, cubic foot, cubic feet, ft ³"
  :ounce             => "oz, ozs, ounce, ounces"
  :pound             => "lb, lbs, pound, pounds"
  :ton               => "ton, tons"
  :fahrenheit        => "° f, ℉, f, fahrenheit, ° fahrenheit, deg f, degree f, degrees f, degrees fahrenheit"
  :fahrenheit_change => "fahrenheit degrees"
  :mile_per_hour     => "mph, miles per hour, miles an hour"
  :psi               => "psi, pounds per square inch"
  :inch_pound        => "in lb, in lbs, lb in, inch pound, inch pounds"
  :foot_pound        => "ft lb, ft lbs, lb ft, lbs ft, foot pound, foot pounds"
}

// The metric units that sellers write, with their sizes in specks.
table SellersMetric  | kind: Kind   | specks: Int                      | spellings: Str {
  millimeter         | :length      | Metric.millimeter.specks         | "mm"
  centimeter         | :length      | Metric.centimeter.specks         | "cm, centimeters, centimetres"
  meter              | :length      | Metric.meter.specks              | "m, meter, meters, metre, metres"
  kilometer          | :length      | Metric.kilometer.specks          | "km"
  square_centimeter  | :area        | Metric.square_centimeter.specks  | "cm ²"
  square_meter       | :area        | Metric.square_meter.specks       | "m ², sq m, sqm"
  milliliter         | :volume      | Metric.milliliter.specks         | "ml"
  centiliter         | :volume      | Metric.liter.specks / 100        | "cl"
  liter              | :volume      | Metric.liter.specks              | "l, liter, liters, litre, litres"
  gram               | :weight      | Metric.gram.specks               | "g, grams"
  kilogram           | :weight      | Metric.kilogram.specks           | "kg, kgs, kilograms"
  celsius            | :temperature | Metric.celsius.specks            | "° c, ℃, degrees c, degrees celsius"
  kilometer_per_hour | :speed       | Metric.kilometer_per_hour.specks | "km / h, kph"
  bar                | :pressure    | Metric.bar.specks                | "bar"
  kilopascal         | :pressure    | Metric.bar.specks / 100          | "kpa"
  newton_meter       | :torque      | Metric.newton_meter.specks       | "nm"
}

const suffixes: Map<Text, Suffix> = list_suffixes()
pub const most_tokens = 4

fn list_suffixes() -> Map<Text, Suffix> {
  var all = Map<Text, Suffix>()
  for unit in Unit.all {
    for spelling in imperial_spellings(unit).split_text(", ") { all[spelling] = :imperial(unit) }
  }

  for metric in SellersMetric.all {
    for spelling in metric.spellings.split_text(", ") { all[spelling] = :metric(metric.kind) }
  }

  all
}

// These stand for width, height, depth and length.
pub fn is_side_letter(word: Str) -> Bool { word is "w" | "h" | "d" | "l" }

pub fn is_unit_word(word: Str) -> Bool { suffixes.has(word) }

pub fn unit_spelled(spelling: Str) -> Unit? {
  if suffixes.get(spelling) is some(:imperial(unit)) { unit } else { none }
}

pub fn specks_of_metric(spelling: Str) -> Int? {
  SellersMetric.all.first_where(it => it.spellings.split_text(", ").list().has(spelling))?.specks
}

// `next` is the position of the token after the unit.
pub data Spelled { suffix: Suffix, spelling: Text, next: Int }

// Reads the longest unit that starts at a token.
pub fn read_unit(tokens: [Token], start: Int) -> Spelled? {
  claim if result is some(unit) {
    start < unit.next and has_no_number(tokens, start, unit.next)
  }

  var found: Spelled? = none, spelling = "", at = start
  for _ in 0..most_tokens {
    invariant at == start or start < at and has_no_number(tokens, start, at)

    if not is_shape_at(tokens, at, :word) and not is_shape_at(tokens, at, :mark) { break }
    if not spelling.is_empty() { spelling.push(' ') }
    spelling.add(tokens[at].text)
    at += 1
    if suffixes.get(spelling) is some(suffix) and not is_lookalike(tokens, spelling, at) {
      found = Spelled { suffix, spelling, next: at }
    }

    if text_at(tokens, at) == "." and is_joined_at(tokens, at) { at += 1 }
    if text_at(tokens, at) == "-" and is_joined_at(tokens, at) { at += 1 }
  }

  found
}

fn is_lookalike(tokens: [Token], spelling: Str, next: Int) -> Bool {
  after = text_at(tokens, next)
  match spelling {
    // "The 1990's", "24 L x 12 W" and "5 lb in a box" have no feet, liters or torque.
    "'" => after == "s" and is_joined_at(tokens, next)
    "l" => after == "x"
      or text_at(tokens, next - 3) == "x" and is_side_letter(text_at(tokens, next - 4))
    "lb in" => text_at(tokens, next - 2) != "-"
    else => false
  }
}

// Whether what comes at `next` may make another unit of this one, as the "^2" of "ft^2" does.
pub fn is_qualified(tokens: [Token], unit: Unit, next: Int) -> Bool {
  has_link = text_at(tokens, next) is "." | "-" and is_joined_at(tokens, next)
  at = if has_link or text_at(tokens, next) == "(" { next + 1 } else { next }
  match (unit.kind, text_at(tokens, at)) {
    (:length, "²" | "³" | "squared" | "cubed") => true
    (:length, "^" | "<sup>") => text_at(tokens, at + 1) is "2" | "3"
    (:length, "&") => text_at(tokens, at + 1) == "sup"
    (:length, "sq") => unit != :inch
    (:length, "candle" | "candles") => unit == :foot and text_at(tokens, next) == "-"
    (:volume, "imperial" | "imp" | "uk") => unit is :fluid_ounce | :pint | :quart | :gallon
    (:weight, "metric") => unit == :ton
    else => false
  }
}
