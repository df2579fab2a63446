// The second stage, which finds each number and the unit after it. A compound such as 5 ft 3 in is
// one amount.
import ./codes { Shield }
import ./numbers { Number, read_number, value_of }
import ./spans { Span }
import ./spellings { Spelled, Suffix, is_qualified, is_side_letter, read_unit, unit_spelled }
import ./tokens { Token, has_no_number, is_bar, is_joined_at, is_shape_at, text_at }
import ./units { Unit, ticks_per_unit }

// An amount takes up the tokens from `first` to just before `next`.
pub data Amount {
  first: Int,
  next: Int,
  // This is none if the number can't be read, or if a unit has no number.
  number: Number?,
  suffix: Suffix = :bare,
  spelling: Text = "",
  // What lies between the number and its unit, as the H does in "30H in".
  side: Text = "",
  // A code stands here only if it could be taken for a measurement.
  is_code: Bool = false,
  // No token lies between this amount and the one before it.
  is_crowded: Bool = false,
  // The semicolon, bullet or plus between this amount and the one before it is read as a comma.
  follows_weak_comma: Bool = false,
}

pub fn Amount.span(self, tokens: [Token]) -> Span {
  tokens[@first].span.through(tokens[@next - 1].span)
}

pub fn Amount.unit(self) -> Unit? {
  if @suffix is :imperial(unit) { unit } else { none }
}

// Whether this is a compound such as 10 ft 2 in.
pub fn Amount.ends_in_inches(self) -> Bool { @unit() == :foot and unit_spelled(@spelling) == :inch }

// Whether this is a possible fraction whose bottom may begin a run, as the 4 of "3 / 4 / 6 in" may.
pub fn Amount.may_hide_size(self, tokens: [Token]) -> Bool {
  @suffix == :bare and @next == @first + 3 and is_bar(tokens, @first + 1) and is_bar(tokens, @next)
}

// Whether an amount's value accounts for every digit in it, either as one number or as feet and
// inches or pounds and ounces.
pub spec fn is_read_right(amount: Amount, tokens: [Token]) -> Bool {
  number = amount.number else return true
  is_worth(tokens, amount.first, amount.next, number.ticks)
    or amount.unit() == :foot and is_compound(tokens, amount.first, amount.next, number.ticks, 12)
    or amount.unit() == :pound and is_compound(tokens, amount.first, amount.next, number.ticks, 16)
}

// These tokens are a number with this value, and then no other.
spec fn is_worth(tokens: [Token], first: Int, next: Int, ticks: Int) -> Bool {
  0 <= first < next <= tokens.size and any end in first + 1..=next {
    value_of(tokens[first..end]) == some(ticks) and has_no_number(tokens, end, next)
  }
}

spec fn is_compound(tokens: [Token], first: Int, next: Int, ticks: Int, parts: Int) -> Bool {
  any middle in first..next {
    any whole: Int {
      is_worth(tokens, first, middle, whole)
        and is_worth(tokens, middle, next, (ticks - whole) * parts)
    }
  }
}

// The later amount may still take the token before it as its sign, unless it's crowded.
pub spec fn precedes(earlier: Amount, later: Amount) -> Bool {
  earlier.next <= later.first - if later.is_crowded { 0 } else { 1 }
}

pub spec fn are_amounts_in_order(amounts: [Amount]) -> Bool {
  every later, amount in amounts {
    amount.first < amount.next and every earlier in 0..later { precedes(amounts[earlier], amount) }
  }
}

pub fn find_amounts(text: Str, tokens: [Token], shields: [Shield]) -> List<Amount> {
  claim are_amounts_in_order(result)
  claim every amount in result { is_read_right(amount, tokens) }

  codes = shields.filter(shield => shield.protection != :phrase)
  var amounts = List<Amount>(), at = 0
  while at < tokens.size {
    invariant are_amounts_in_order(amounts) and every amount in amounts { amount.next <= at }

    is_crowded = amounts.last()?.next == at
    if codes.first_where(code => code.span.overlaps(tokens[at].span)) is some(code) {
      amount = read_code(text, tokens, at, code)
      at = amount.next
      if amount.is_code { amounts.push(Amount { ..amount, is_crowded }) }
    } else if read_amount(text, tokens, at) is some(amount) {
      amounts.push(Amount { ..amount, is_crowded })
      at = amount.next
    } else {
      at += 1
    }
  }

  amounts
}

// A code takes in any unit that follows it, as "Model 500 LB" does.
fn read_code(text: Str, tokens: [Token], first: Int, code: Shield) -> Amount {
  claim result.number is none and result.first == first
  claim if 0 <= first < tokens.size and code.span.overlaps(tokens[first].span) {
    first < result.next
  }

  var at = first, is_code = code.protection == :thread
  while at < tokens.size and code.span.overlaps(tokens[at].span) {
    amount = read_amount(text, tokens, at)
    is_code = is_code or amount?.suffix is some(:imperial(_))
    at = if amount is some(it) and not it.may_hide_size(tokens) { it.next } else { at + 1 }
  }

  Amount { first, next: at, number: none, is_code }
}

fn read_amount(text: Str, tokens: [Token], first: Int) -> Amount? {
  claim if result is some(amount) { is_read_right(amount, tokens) }
  claim if result is some(amount) { amount.first == first and first < amount.next }

  var amount = if tokens[first].shape == :number {
    with_remainder(text, tokens, read_simple(text, tokens, first))
  } else {
    try read_stray_unit(tokens, first)
  }

  if is_run_into(tokens, first) or may_hold_count(tokens, amount) { amount.number = none }
  if amount.unit() is some(unit) and is_qualified(tokens, unit, amount.next) {
    amount.number = none
  }

  has_point = amount.suffix is :imperial(_) and ends_in_abbreviation(tokens, amount.next)
  if has_point and continues_sentence(text, tokens, amount) { amount.next += 1 }

  amount
}

fn read_simple(text: Str, tokens: [Token], first: Int) -> Amount {
  claim result.first == first and first < result.next
  claim if result.number is some(number) { is_worth(tokens, first, result.next, number.ticks) }

  (number, after) = read_number(tokens, first)
  bare = Amount { first, next: after, number }
  prove if number is some(it) { is_worth(tokens, first, after, it.ticks) }
  if text_at(tokens, first - 1) is "$" | "£" | "€" { return bare }

  has_hyphen = text_at(tokens, after) == "-" and is_joined_at(tokens, after)
  if read_unit(tokens, if has_hyphen { after + 1 } else { after }) is some(unit) {
    return with_unit(bare, unit)
  }

  if is_side_letter(text_at(tokens, after)) and read_unit(tokens, after + 1) is some(unit) {
    side = text[tokens[after - 1].span.end..tokens[after].span.end]
    if unit.suffix.kind() == :length { return Amount { ..with_unit(bare, unit), side } }
  }

  bare
}

// There's no telling where the number begins in "1.5½", ".25,.5" or "so roomy...5 lb".
fn is_run_into(tokens: [Token], first: Int) -> Bool {
  if not tokens[first].is_joined { return false }
  is_tight = is_joined_at(tokens, first - 1)
  earlier = text_at(tokens, first - 2)
  match text_at(tokens, first - 1) {
    "." => {
      ends_word = is_tight and is_shape_at(tokens, first - 2, :word) and earlier != "x"
      not ends_word or tokens[first].text.starts_with(".")
    }
    "," | "'" =>
      is_tight and is_shape_at(tokens, first - if earlier == "-" { 3 } else { 2 }, :number)
    else => is_shape_at(tokens, first - 1, :number)
  }
}

// "Pack of 4 1/2 in" may be four things, or one of four and a half inches.
fn may_hold_count(tokens: [Token], amount: Amount) -> Bool {
  second = amount.first + 1
  second < amount.next
    and is_shape_at(tokens, second, :number)
    and not is_joined_at(tokens, second)
    and follows_how_many(tokens, amount.first)
}

pub fn follows_how_many(tokens: [Token], at: Int) -> Bool {
  (earlier, before) = (text_at(tokens, at - 2), text_at(tokens, at - 1))
  before == "qty"
    or before == ":" and earlier == "qty"
    or before == "of" and earlier is "set" | "pack" | "box" | "case" | "lot"
}

fn with_unit(amount: Amount, unit: Spelled) -> Amount {
  Amount { ..amount, next: unit.next, suffix: unit.suffix, spelling: unit.spelling }
}

// How many of the smaller unit make one of the larger, for the pairs that are written together.
table parts_in(larger: Unit?, smaller: Unit?) -> Int? {
  some(:foot)  | some(:inch)  => 12
  some(:pound) | some(:ounce) => 16
  _            | _            => none
}

// Adds the inches of 5 ft 3 in, or the ounces of 2 lb 4 oz.
fn with_remainder(text: Str, tokens: [Token], whole: Amount) -> Amount {
  proved require if whole.number is some(number) {
    is_worth(tokens, whole.first, whole.next, number.ticks)
  }

  claim is_read_right(result, tokens)
  claim result.first == whole.first and whole.next <= result.next

  if whole.unit() is not some(:foot | :pound) { return whole }
  var at = whole.next
  for link in [".", "-"] {
    if text_at(tokens, at) == link and is_joined_at(tokens, at) { at += 1 }
  }

  // "3 feet, 4 inches" is one height, but "6 ft, 2 in wide" is two sides.
  if text_at(tokens, at) is "," | "and" and whole.spelling is "feet" | "pounds" {
    if text_at(tokens, at + 2) is "inch" | "inches" | "ounce" | "ounces" { at += 1 }
  }

  if not is_shape_at(tokens, at, :number) { return whole }
  part = read_simple(text, tokens, at)
  is_tight = part.suffix == :bare and at == whole.next and tokens[at].is_joined
  smaller = if is_tight and whole.spelling == "'" { some(Unit.inch) } else { part.unit() }
  if parts_in(whole.unit(), smaller) is some(parts) and is_remainder(whole, part, parts) {
    prove if whole.number is some(larger) { is_worth(tokens, whole.first, at, larger.ticks) }

    // The 5/8" of `50 ft 5/8" hose` is more likely to be its thickness.
    is_thickness = smaller == :inch
      and not tokens[at].is_joined
      and 0 < (part.number?.ticks else 0) < ticks_per_unit
      and tokens[at].text != "0"
    return Amount {
      ..whole,
      next: part.next,
      number: if is_thickness { none } else { sum(whole, part, parts) },
      spelling: part.spelling,
    }
  }

  // There's no telling whether "100 ft2" is an area, or whether "5 foot 2" is a height.
  is_height = part.suffix == :bare and whole.spelling == "foot" and at == whole.next
  if is_tight or is_height { Amount { ..whole, next: part.next, number: none } } else { whole }
}

fn is_remainder(whole: Amount, part: Amount, parts: Int) -> Bool {
  whole.number?.is_whole() == true and (part.number?.ticks else 0) < parts * ticks_per_unit
}

fn sum(whole: Amount, part: Amount, parts: Int) -> Number? {
  claim if result is some(total) {
    whole.number is some(larger)
      and part.number is some(smaller)
      and (total.ticks - larger.ticks) * parts == smaller.ticks
  }

  (larger, smaller) = (try whole.number, try part.number)
  if smaller.ticks % parts != 0 { return none }
  Number { ticks: larger.ticks + smaller.ticks / parts, grain: smaller.grain / parts }
}

// A unit with no digits before it, as in "Weight (lbs)" or "half an inch", needs a person.
fn read_stray_unit(tokens: [Token], first: Int) -> Amount? {
  if tokens[first].shape != :word { return none }
  unit = try read_unit(tokens, first)
  if unit.suffix is not :imperial(_) { return none }

  before = text_at(tokens, first - if text_at(tokens, first - 1) == "-" { 2 } else { 1 })
  is_unit = match unit.spelling {
    "in" => before == "(" and text_at(tokens, unit.next) == ")"
    "f" | "mi" | "gal" | "ton" | "tons" => false
    "foot" | "feet" | "yard" | "yards" | "mile" | "miles" | "pint" | "pound" =>
      is_number_word(before)
    else => true
  }

  if is_unit { with_unit(Amount { first, next: first, number: none }, unit) } else { none }
}

fn is_number_word(word: Str) -> Bool {
  word is "one" | "two" | "three" | "four" | "five" | "six" | "seven" | "eight" | "nine" | "ten"
    or word is "eleven" | "twelve" | "fifteen" | "twenty" | "thirty" | "fifty" | "hundred" | "half"
}

// Whether the token at `next` is a point, which may belong to the unit before it.
pub fn ends_in_abbreviation(tokens: [Token], next: Int) -> Bool {
  last = tokens[next - 1]
  is_short = last.shape == :word and last.text.size <= 3 and last.text is not "ton" | "f"
  is_short and text_at(tokens, next) == "." and is_joined_at(tokens, next)
}

// The point in "12 in. wide" goes with the unit, but the one in "12 in. Made of oak" has to stay.
fn continues_sentence(text: Str, tokens: [Token], amount: Amount) -> Bool {
  at = amount.next + 1
  after = tokens.get(at) else return false
  match after.shape {
    // A minus sign begins a number, as the digit that it may have replaced did.
    :mark if after.written(text) == "−" => false
    :mark => after.text is "," | ";" | ":" | ")" | "(" | "/" | "-" | "."
    :word if not after.is_capitalized(text) or after.text == "x" or is_side_letter(after.text) =>
      true
    :word => is_in_title(text, tokens, amount.first, at)
    else => false
  }
}

// A title is like "10 in. Skillet" or "Lodge 10 in. Cast Iron Skillet".
fn is_in_title(text: Str, tokens: [Token], first: Int, after: Int) -> Bool {
  if first == 0 or tokens[first - 1].shape == :line_break {
    return not is_shape_at(tokens, after + 1, :word) or tokens[after + 1].is_capitalized(text)
  }

  [first - 1, after + 1].all(
    at => is_shape_at(tokens, at, :word) and tokens[at].is_capitalized(text)
  )
}
