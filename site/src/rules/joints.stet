// Reads what lies between and round a pair's halves. Each token there has to be known to only join
// them, or else to be one that can stay.
import ./amounts { ends_in_abbreviation }
import ./halves { Halves }
import ./links { Link }
import ./signs { has_minus }
import ./spans { Span }
import ./spellings { is_side_letter, unit_spelled }
import ./tags { is_inline_tag }
import ./tokens { Token, is_joined_at, is_shape_at, text_at }
import ./twins { Reader, Run, is_tilde }

// The metric half and then `kept` take the place of `span`. `imperial` is the first imperial half.
pub data Cut { span: Span, metric: Span, imperial: Span, kept: Text }

// The tokens from `first` to just before `next`.
data Stretch { first: Int, next: Int }

fn Stretch.span(self, tokens: [Token]) -> Span {
  tokens[@first].span.through(tokens[@next - 1].span)
}

// What has been met since the first half. Every token that isn't `kept` goes.
data Joint {
  first: Int,
  kept: List<Stretch> = [],
  // The closing brackets that are still to come.
  unclosed: List<Text> = [],
  // The bracket that closes one before the first half, as in "(1 lb) 454 g".
  closer: Stretch? = none,
  // A word such as "wide" that follows a half.
  side: Side? = none,
  // A sign or a word has come since the last half, so what follows is about the next.
  is_parted: Bool = false,
}

// This is none if shortening the pair would lose or change something else that the text says.
pub fn cut_for(reader: Reader, halves: Halves) -> Cut? {
  if not says_one_thing(reader, halves) { return none }
  tokens = reader.tokens[..]
  stretches = halves.runs.map(run => stretch_of(reader, run))
  var joint = Joint { first: stretches[0].first }, at = stretches[0].next
  for half in stretches[1..] {
    while at < half.first { at = try joint.pass(tokens, at, half.first) }
    (at, joint.is_parted) = (half.next, false)
  }

  is_bracketed = not joint.unclosed.is_empty()
  while not joint.unclosed.is_empty() { at = try joint.pass(tokens, at, tokens.size) }
  if joint.has_two_sides(tokens, at, is_bracketed) { return none }

  // A side that's named again just after the pair needn't be named twice.
  if joint.side is some(side) and side_at(tokens, past_tags(tokens, at))?.name == side.name {
    joint.kept.retain(it => it != side.stretch)
  }

  var whole = Stretch { first: joint.first, next: at }
  if joint.closer is some(closer) and not is_bracketed and stands_apart(reader, halves.runs[0]) {
    joint.kept.retain(it => it != closer)
    whole.first -= 1
  }

  var metric = stretch_of(reader, halves.metric)
  if metric.next < at and ends_in_abbreviation(tokens, metric.next) { metric.next += 1 }

  // The point of "g." or "dia." can end the sentence too.
  last = joint.kept.last() else metric
  if tokens[last.next - 1].text == "." and text_at(tokens, at) == "." { whole.next += 1 }
  is_tight = is_joined_at(tokens, whole.next)
    and tokens[whole.next].shape is not :mark | :markup
    and tokens[whole.next].shape != :line_break
  Cut {
    span: whole.span(tokens),
    metric: metric.span(tokens),
    imperial: stretch_of(reader, halves.imperial()[0]).span(tokens),
    kept: joint.kept.map(it => spaced(reader, it)).join("") + if is_tight { " " } else { "" },
  }
}

// A half takes in its temperature's sign.
fn stretch_of(reader: Reader, run: Run) -> Stretch {
  (opening, tokens) = (reader.terms[run.first], reader.tokens[..])
  first = opening.amount.first
  is_negative = if opening.member is some(member) {
    member.span.start < tokens[first].span.start
  } else {
    has_minus(tokens, opening.amount, -1)
  }

  has_sign = opening.bearer.suffix.kind() == :temperature
    and (is_negative or text_at(tokens, first - 1) == "+" and tokens[first].is_joined)
  Stretch {
    first: if has_sign { first - 1 } else { first },
    next: reader.terms[run.next - 1].amount.next,
  }
}

// Takes in what's at this token, and gives the position after it. The next half begins at `half`.
fn Joint.pass(edit self, tokens: [Token], at: Int, half: Int) -> Int? {
  (word, own) = ((try tokens.get(at)).text[..], Stretch { first: at, next: at + 1 })
  if side_at(tokens, at) is some(side) and not @is_parted and not leads(tokens, side, half) {
    if @side is none { @kept.push(side.stretch) }
    if (@side?.name else side.name) != side.name { return none }
    @side = @side else side
    return side.stretch.next
  }

  if closer_of(word) is some(closer) {
    @unclosed.push(closer)
    @is_parted = true
  } else if @unclosed.last() == word {
    _ = @unclosed.pop()
  } else if @unclosed.is_empty() and closer_of(text_at(tokens, @first - 1)) == word {
    if @closer is not none { return none }
    @closer = own
    @kept.push(own)
  } else if is_inline_tag(tokens[at]) {
    @kept.push(own)
  } else if only_joins(tokens, at, @is_parted) {
    // Neither a unit's point nor the hyphens of "48-inch-wide" part anything.
    is_hyphen = word == "-" and tokens[at].is_joined and is_joined_at(tokens, at + 1)
    @is_parted = @is_parted or word != "." and not is_hyphen
  } else if at + 1 != half or word != text_at(tokens, @first - 1) or not may_lead_both(word) {
    return none
  }

  at + 1
}

table closer_of(opener: Str) -> Str? {
  "("  => ")"
  "["  => "]"
  "\{" => "}"
  "（" => "）"
  else => none
}

// An "=" isn't among these, since "1 inch = 2.54 cm" is about the units.
fn only_joins(tokens: [Token], at: Int, is_parted: Bool) -> Bool {
  match tokens[at].text {
    "|" | "/" | "≈" | "or" | "about" | "approx" | "approximately" => true
    "." => text_at(tokens, at - 1) == "approx" or ends_in_abbreviation(tokens, at)
    // The dash of "2 in (-5 cm)" is a minus sign.
    "-" => not is_parted or not is_joined_at(tokens, at + 1)
    else => is_tilde(tokens[at])
  }
}

// These can go from the later half if the first has them too, as in "±1 in (±25 mm)".
fn may_lead_both(word: Str) -> Bool {
  side_named(word) is not none or word is "±" | "-" | "+" | "≥" | "≤" | ">" | "<"
}

// A word or a letter that says which way something was measured.
data Side { name: Text, stretch: Stretch }

table side_named(word: Str) -> Str? {
  "w" or "wide" or "width"            => "width"
  "h" or "high" or "tall" or "height" => "height"
  "d" or "deep" or "depth"            => "depth"
  "l" or "long" or "length"           => "length"
  "thick" or "thickness"              => "thickness"
  "dia" or "across" or "diameter"     => "diameter"
  "round"                             => "round"
  "square"                            => "square"
  else                                => none
}

// A noun or a letter may come before its amount, but these only follow one.
fn is_adjective(word: Str) -> Bool {
  word is "wide" | "high" | "tall" | "deep" | "long" | "thick" | "across" | "round" | "square"
}

fn side_at(tokens: [Token], at: Int) -> Side? {
  word = text_at(tokens, at)
  if word == "(" and is_side_letter(text_at(tokens, at + 1)) and text_at(tokens, at + 2) == ")" {
    return Side {
      name: try side_named(tokens[at + 1].text),
      stretch: Stretch { first: at, next: at + 3 },
    }
  }

  next = if word == "dia" and text_at(tokens, at + 1) == "." { at + 2 } else { at + 1 }
  Side { name: try side_named(word), stretch: Stretch { first: at, next } }
}

// Whether a side is about the half after it, as in "24 in Depth 60 cm".
fn leads(tokens: [Token], side: Side, half: Int) -> Bool {
  word = tokens[side.stretch.first]
  past_tags(tokens, side.stretch.next) == half
    and word.shape == :word
    and not word.is_joined
    and not is_adjective(word.text)
}

fn past_tags(tokens: [Token], start: Int) -> Int {
  var at = start
  while at < tokens.size and is_inline_tag(tokens[at]) { at += 1 }
  at
}

// Whether the halves may be two things that happen to be equal, as in "24 in wide | 60 cm deep".
fn Joint.has_two_sides(self, tokens: [Token], end: Int, is_bracketed: Bool) -> Bool {
  label = tokens[..@first].last_where(it => it.text != ":" and not is_inline_tag(it))?.text else ""
  before = if is_adjective(label) { none } else { side_named(label) }
  at = past_tags(tokens, end)
  word = text_at(tokens, at)
  side = @side
    else return not is_bracketed
      and is_adjective(word)
      and before is some(it)
      and side_named(word) != it

  if (before else side.name) != side.name { return true }
  if is_bracketed { return false }
  if side_at(tokens, at) is some(after) { return after.name != side.name }
  is_shape_at(tokens, at, :word) and word is not "x" | "by" | "and"
}

// Whether the brackets round a first half can go. Those of "pack of 2 (12 oz) 340 g" can't.
fn stands_apart(reader: Reader, run: Run) -> Bool {
  opener = stretch_of(reader, run).first - 1
  not reader.tokens[opener].is_joined
    and not is_shape_at(reader.tokens, opener - 1, :number)
    and reader.terms.get(run.first - 1)?.amount.next != opener
}

// A side stays with the space before it, and gets one if it had none, as in `24"W`.
fn spaced(reader: Reader, kept: Stretch) -> Text {
  (tokens, span) = (reader.tokens[..], kept.span(reader.tokens))
  before = tokens[kept.first - 1]
  if side_at(tokens, past_tags(tokens, kept.first)) is none {
    return reader.text[span.start..span.end]
  }

  is_tight =
    tokens[kept.first].is_joined and tokens[kept.first].shape != :markup and before.shape != :markup
  "{if is_tight { " " } else { "" }}{reader.text[before.span.end..span.end]}"
}

// Whether the metric half says all that the imperial ones do inside them.
fn says_one_thing(reader: Reader, halves: Halves) -> Bool {
  imperial = halves.imperial()
  metric = outline_of(reader, halves.metric)
  has_all = imperial.all(run => {
    own = outline_of(reader, run)
    own.is_balanced
      and own.links == metric.links
      and (own.sides.is_empty() or own.sides == metric.sides)
  })

  has_all
    and metric.is_balanced
    and imperial.size.all_below(
      later => later.all_below(earlier => restates(reader, imperial[earlier], imperial[later]))
    )
}

// What a half has besides its numbers and units. Each side comes with the position of its number.
data Outline { links: List<Link?> = [], sides: List<(Int, Text)> = [], is_balanced: Bool = true }

fn outline_of(reader: Reader, run: Run) -> Outline {
  var outline = Outline {}
  for at, term in reader.terms[run.first..run.next] {
    var words = [term.amount.side.trim().lower_ascii()].list()
    if at + 1 < run.size() {
      link = reader.tokens[term.amount.next..reader.terms[run.first + at + 1].amount.first]
      words += link.map(token => token.text)
      outline.links.push(match term.link_to_next {
        some(:dash) => :to
        some(:conjunction) => :comma
        other => other
      })
    }

    outline.sides += words.filter_map(word => side_named(word).map(name => (at, Text(name))))
    if words.count(it => it == "(") != words.count(it => it == ")") { outline.is_balanced = false }
  }

  outline
}

// Whether one imperial half is the other in another unit, and not a range's end or another size, as
// in `47"-48" (122 cm)` or "5 ft 10 in or 6 ft (180 cm)".
fn restates(reader: Reader, earlier: Run, later: Run) -> Bool {
  between = reader.tokens[stretch_of(reader, earlier).next..stretch_of(reader, later).first]
  may_differ = between.any(token => token.text is "-" | "or")
  earlier.size().all_below(at => {
    (a, b) = (reader.terms[earlier.first + at], reader.terms[later.first + at])
    (own, other) = (a.member?.quantity else return false, b.member?.quantity else return false)
    is_same_unit =
      own.unit == other.unit and unit_spelled(a.bearer.spelling) == unit_spelled(b.bearer.spelling)
    not is_same_unit and (not may_differ or (own.size() - other.size()).abs() * 100 <= own.size())
  })
}
