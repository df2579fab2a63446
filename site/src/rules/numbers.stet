// Reads the numbers that sellers write: 12, 1,250.5, .75, 3/8, 1-1/2 and 2½.
import ./styles { is_digits }
import ./tokens { Token, is_joined_at, is_shape_at, text_at }
import ./units { Grain, ticks_per_unit }

pub data Number { ticks: Int, grain: Grain }

pub fn Number.is_whole(self) -> Bool { @grain == ticks_per_unit }

// Whether it's written like 3/8 or 2½. No such fraction is in tenths, as a decimal is.
pub fn Number.is_fraction(self) -> Bool { not @is_whole() and ticks_per_unit / @grain % 10 != 0 }

pub fn Number.is_between(self, low: Int, high: Int) -> Bool {
  low * ticks_per_unit <= @ticks <= high * ticks_per_unit
}

// What these tokens are worth in ticks, if they're just one number.
pub spec fn value_of(tokens: [Token]) -> Int? {
  if fraction_value(tokens) is some(part) { return part }
  whole = try decimal_value((try tokens.first()).text)
  if tokens.size == 1 { return whole }
  whole + try fraction_value(tokens[if tokens[1].text is "and" | "-" { 2 } else { 1 }..])
}

spec fn decimal_value(text: [u8]) -> Int? {
  (grouped, after_point) = text.cut('.')
  decimals = after_point else ""
  digits = grouped.filter(byte => byte != ',') + decimals
  if not is_digits(digits) or not has_commas_at_thousands(grouped) { return none }
  ratio(value_of_digits(digits, 10), 10.power(decimals.size))
}

spec fn has_commas_at_thousands(grouped: [u8]) -> Bool {
  every at, byte in grouped { byte != ',' or (grouped.size - at) % 4 == 0 }
}

spec fn fraction_value(tokens: [Token]) -> Int? {
  match tokens {
    [sign] if fraction_of_sign(sign.text) is some((top, bottom)) => ratio(top, bottom)
    [top, bar, bottom] if bar.text == "/" =>
      ratio(try parsed_int(top.text), try parsed_int(bottom.text))
    else => none
  }
}

// This is none if anything would be lost.
spec fn ratio(top: Int, bottom: Int) -> Int? {
  if bottom > 0 and top * ticks_per_unit % bottom == 0 {
    top * ticks_per_unit / bottom
  } else {
    none
  }
}

// Reads the number at a token, and gives the position after it. The number is none if it's written
// in a way that could be misread, such as 2,5 or 30/32.
pub fn read_number(tokens: [Token], at: Int) -> (Number?, Int) {
  claim at < result.1 <= tokens.size
  claim if result.0 is some(number) { value_of(tokens[at..result.1]) == some(number.ticks) }

  if read_fraction(tokens, at) is some(fraction) { return fraction }
  whole = read_decimal(tokens[at].text) else return (none, at + 1)
  if not whole.is_whole() { return (whole, at + 1) }

  link = text_at(tokens, at + 1)
  is_linked = link == "and" or (link == "-" and is_joined_at(tokens, at + 1))
  (part, next) =
    read_fraction(tokens, at + if is_linked { 2 } else { 1 }) else return (whole, at + 1)
  (part.map(it => Number { ticks: whole.ticks + it.ticks, grain: it.grain }), next)
}

fn read_fraction(tokens: [Token], at: Int) -> (Number?, Int)? {
  claim if result is some((_, next)) { 0 <= at < next <= tokens.size }
  claim if result is some((some(number), next)) {
    fraction_value(tokens[at..next]) == some(number.ticks)
  }

  if not is_shape_at(tokens, at, :number) { return none }
  if fraction_of_sign(tokens[at].text) is some((top, bottom)) {
    return (fraction(top, bottom), at + 1)
  }

  if text_at(tokens, at + 1) != "/" or not is_shape_at(tokens, at + 2, :number) { return none }

  // "1 / 2 in" may be half an inch, or two things.
  if not tokens[at + 1].is_joined {
    if begins_longer_number(tokens, at + 2) { return none }
    _ = try fraction(try tokens[at].text.to_int(), try tokens[at + 2].text.to_int())
    return (none, at + 3)
  }

  // A run such as 5/8/10 is a list or a date.
  var next = at + 3
  while text_at(tokens, next) == "/" and is_shape_at(tokens, next + 1, :number) { next += 2 }
  if next == at + 3 and tokens[at].text.to_int() is some(top) {
    if tokens[at + 2].text.to_int() is some(bottom) { return (fraction(top, bottom), next) }
  }

  (none, next)
}

// The 2 of "2/3", "2 1/4" or "2 500" isn't the bottom of a fraction before it.
fn begins_longer_number(tokens: [Token], at: Int) -> Bool {
  if is_joined_at(tokens, at + 1) {
    text_at(tokens, at + 1) == "/" and is_shape_at(tokens, at + 2, :number)
  } else {
    is_shape_at(tokens, at + 1, :number)
  }
}

// Only a fraction that's on a ruler or a measuring cup counts, since 8/10 may mean "8 or 10".
fn fraction(top: Int, bottom: Int) -> Number? {
  claim if result is some(number) { ratio(top, bottom) == some(number.ticks) }

  if bottom is not 2 | 3 | 4 | 8 | 16 | 32 | 64 or not 0 < top < bottom { return none }
  if top.gcd(bottom) != 1 { return none }
  Number { ticks: top * ticks_per_unit / bottom, grain: ticks_per_unit / bottom }
}

table fraction_of_sign(sign: Str) -> (Int, Int)? {
  "½"  => (1, 2)
  "⅓"  => (1, 3)
  "⅔"  => (2, 3)
  "¼"  => (1, 4)
  "¾"  => (3, 4)
  "⅛"  => (1, 8)
  "⅜"  => (3, 8)
  "⅝"  => (5, 8)
  "⅞"  => (7, 8)
  else => none
}

// Seven digits and six decimals keep every later product inside an i128.
fn read_decimal(text: Str) -> Number? {
  claim if result is some(number) { decimal_value(text) == some(number.ticks) }

  (grouped, after_point) = text.cut('.')
  decimals = after_point else ""
  if grouped.has(',') and not is_grouped_in_threes(grouped) { return none }

  whole = grouped.replace(",", "")
  if whole.size > 7 or decimals.size > 6 { return none }
  grain = ticks_per_unit / 10.pow(decimals.size)
  digits = try "{whole}{decimals}".bytes.parse_digits(10)
  proof commas_drop_out(grouped)
  prove ratio(digits, 10.power(decimals.size)) == some(digits * grain)
  Number { ticks: digits * grain, grain }
}

fn is_grouped_in_threes(grouped: Str) -> Bool {
  grouped[0] is not '0' | ','
    and grouped.size.all_below(at => (grouped[at] == ',') == ((grouped.size - at) % 4 == 0))
}

proof fn commas_drop_out(grouped: [u8]) {
  decreases grouped.size
  claim grouped.replace(",", "") == grouped.filter(byte => byte != ',')

  if grouped.find_bytes(",") is some(at) {
    commas_drop_out(grouped[at + 1..])
    prove grouped[..at].filter(byte => byte != ',') == grouped[..at]
  }
}
