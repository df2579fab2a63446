// Reads the numbers that sellers write: 12, 1,250.5, .75, 3/8, 1-1/2 and 2½.
import ./tokens { Token, is_joined_at, is_shape_at, text_at }
import ./units { Grain, ticks_per_unit }

pub data Number { ticks: Int, grain: Grain }

pub fn Number.is_whole(self) -> Bool { @grain == ticks_per_unit }

pub fn Number.is_between(self, low: Int, high: Int) -> Bool {
  low * ticks_per_unit <= @ticks <= high * ticks_per_unit
}

// Reads the number at a token, and gives the position after it. The number is none if it's written
// in a way that could be misread, such as 2,5 or 30/32.
pub fn read_number(tokens: [Token], at: Int) -> (Number?, Int) {
  if read_fraction(tokens, at) is some(fraction) { return fraction }
  whole = read_decimal(tokens[at].text) else return (none, at + 1)
  if not whole.is_whole() { return (whole, at + 1) }

  link = text_at(tokens, at + 1)
  is_linked = link == "and" or (link == "-" and is_joined_at(tokens, at + 1))
  (part, next) =
    read_fraction(tokens, at + if is_linked { 2 } else { 1 }) else return (whole, at + 1)
  (part.map(it => Number { ticks: whole.ticks + it.ticks, grain: it.grain }), next)
}

fn read_fraction(tokens: [Token], at: Int) -> (Number?, Int)? {
  if not is_shape_at(tokens, at, :number) { return none }
  if fraction_of_sign(tokens[at].text) is some((top, bottom)) {
    return (fraction(top, bottom), at + 1)
  }

  has_slash = text_at(tokens, at + 1) == "/" and is_joined_at(tokens, at + 1)
  if not has_slash or not is_shape_at(tokens, at + 2, :number) { return none }

  // A run such as 5/8/10 is a list or a date.
  var next = at + 3
  while text_at(tokens, next) == "/" and is_shape_at(tokens, next + 1, :number) { next += 2 }
  if next == at + 3 and tokens[at].text.to_int() is some(top) {
    if tokens[at + 2].text.to_int() is some(bottom) { return (fraction(top, bottom), next) }
  }

  (none, next)
}

// Only a fraction that's on a ruler or a measuring cup counts, since 8/10 may mean "8 or 10".
fn fraction(top: Int, bottom: Int) -> Number? {
  if bottom is not 2 | 3 | 4 | 8 | 16 | 32 | 64 or not 0 < top < bottom { return none }
  if top.gcd(bottom) != 1 { return none }
  Number { ticks: top * ticks_per_unit / bottom, grain: ticks_per_unit / bottom }
}

table fraction_of_sign(sign: Str) -> (Int, Int)? {
  "½"  => (1, 2)
  "⅓"  => (1, 3)
  "⅔"  => (2, 3)
  "¼"  => (1, 4)
  "¾"  => (3, 4)
  "⅛"  => (1, 8)
  "⅜"  => (3, 8)
  "⅝"  => (5, 8)
  "⅞"  => (7, 8)
  else => none
}

// Seven digits and six decimals keep every later product inside an i128.
fn read_decimal(text: Str) -> Number? {
  (grouped, after_point) = text.cut('.')
  decimals = after_point else ""
  groups = grouped.split(',').list()
  if groups.size > 1 and not is_grouped_in_threes(groups) { return none }

  whole = groups.join("")
  if whole.size > 7 or decimals.size > 6 { return none }
  grain = ticks_per_unit / 10.pow(decimals.size)
  Number { ticks: (try "{whole}{decimals}".to_int()) * grain, grain }
}

fn is_grouped_in_threes(groups: [Str]) -> Bool {
  1 <= groups[0].size <= 3 and groups[0][0] != '0' and groups[1..].all(group => group.size == 3)
}
