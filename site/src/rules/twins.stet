// Finds the imperial amounts that the seller has given in metric too.
import ./amounts { Amount, ends_in_abbreviation, find_amounts }
import ./codes { Shield, find_shields, is_extent_word }
import ./figures { Quantity }
import ./groups { Group, Member }
import ./links { Link, is_count, link_between }
import ./signs { has_minus, twin_may_be_negative }
import ./spans { Span }
import ./spellings { Suffix, is_side_letter, specks_of_metric }
import ./tags { breaks_line }
import ./tokens { Token, is_joined_at, is_shape_at, text_at, tokenize }
import ./units { Metric, Unit }

// Whether a group has a metric amount in brackets or after a slash, as in "12 in (30 cm)", or is
// there itself.
pub fn has_metric_aside(tokens: [Token], amounts: [Amount], group: Group) -> Bool {
  unit = group.unit else return false
  (first, next) = (group.first_token(), group.next_token())
  if amounts.last_where(it => it.next < first) is some(twin) and is_metric_for(twin.suffix, unit) {
    if twin.next + 1 == first and is_aside(tokens, twin.next, next) { return true }
  }

  twin = amounts.first_where(it => it.first > next and it.suffix != :bare) else return false
  is_one_amount =
    tokens[next + 1..twin.first].all(it => it.shape != :word or it.text is "x" | "to" | "approx")
  is_metric_for(twin.suffix, unit) and is_one_amount and is_aside(tokens, next, twin.next)
}

// A plain ounce may be a volume.
fn is_metric_for(twin: Suffix, unit: Unit) -> Bool {
  twin == :metric(unit.kind) or unit == :ounce and twin == :metric(:volume)
}

// An aside follows a slash, or fills a pair of brackets.
pub fn is_aside(tokens: [Token], opening: Int, closing: Int) -> Bool {
  match text_at(tokens, opening) {
    "/" => true
    "(" | "[" => text_at(tokens, closing) is ")" | "]"
    else => false
  }
}

// A number in either system. `bearer` is the amount that has its unit, which may be a later one.
pub data Term { amount: Amount, bearer: Amount, link_to_next: Link?, member: Member? }

fn Term.is_metric(self) -> Bool { @bearer.suffix is :metric(_) }

// The terms from `first` to just before `next`.
pub data Run { first: Int, next: Int }

pub fn Run.size(self) -> Int { @next - @first }

pub data Reader { text: Str, tokens: List<Token>, terms: List<Term> }

// The members of these groups that have a twin, each by its first byte.
pub fn find_twinned(text: Str, groups: [Group]) -> Set<Int> {
  reader = Reader(text, groups.flat_map(group => copy group.members))
  var runs = reader.tied_runs().filter(run => reader.has_twin_aside(run) or reader.has_equal(run))

  // A group may be a list, or part of a longer run. And "16 oz - 1 lb" may be no range at all.
  runs += groups.map(group => reader.run_in(group.span())).filter(run => reader.has_equal(run))
  runs += reader.lone_runs().filter(run => reader.has_equal(run))

  var twinned = Set<Int>()
  for run in runs {
    for term in reader.terms[run.first..run.next] {
      if term.member is some(member) { _ = twinned.add(member.span.start) }
    }
  }

  twinned
}

// Whether it's worth reading a text afresh for its twins.
pub fn may_have_metric(text: Str, tokens: [Token], shields: [Shield], amounts: [Amount]) -> Bool {
  amounts.any(amount => amount.suffix is :metric(_))
    or shields.any(shield => shield.may_end_amount(tokens))
    or not shields.is_empty() and respell(text) != text
}

// The text is read afresh, since the other stages take "60cmx90cm" for a model number, and likewise
// the "L-8" of "4 L-8 L".
pub fn Reader.new(text: Str, members: [Member]) -> Reader {
  from text

  respelled = respell(text)
  tokens = tokenize(respelled)
  shields = find_shields(respelled, tokens, []).filter(shield => not shield.may_end_amount(tokens))
  terms = find_terms(tokens, find_amounts(respelled, tokens, shields), members)
  Reader { text, tokens, terms }
}

// A star is read as an x that's a word of its own, and every byte keeps its place.
fn respell(text: Str) -> Text { text.replace("mx", "m*").replace("MX", "M*") }

fn find_terms(tokens: [Token], amounts: [Amount], members: [Member]) -> List<Term> {
  // A unit comes after its numbers, so this works from the end.
  var terms = List<Term>()
  for amount in reverse amounts {
    link = if terms.last() is some(after) { link_of(tokens, amount, after.amount) } else { none }
    is_sharing = amount.suffix == :bare
    if amount.is_code or is_sharing and (link is none or is_count(tokens, amount)) { continue }

    span = tokens[amount.first].span
    member = members.get(members.partition_point(it => it.span.end <= span.start))
    terms.push(Term {
      amount,
      bearer: if is_sharing { terms[terms.size - 1].bearer } else { amount },
      link_to_next: link,
      member: if member?.span.overlaps(span) == true { member } else { none },
    })
  }

  terms.reversed()
}

// The ends of "-40°F~-4°F" are in no group together, but they're one range.
fn link_of(tokens: [Token], left: Amount, right: Amount) -> Link? {
  match tokens[left.next..right.first] {
    [tilde] if is_tilde(tilde) => :dash
    [tilde, sign] if is_tilde(tilde) and sign.text is "-" | "+" => :dash
    else => link_between(tokens, left, right)
  }
}

pub fn is_tilde(token: Token) -> Bool { token.text is "~" | "～" }

// Whether this term and the next are in one range or set of dimensions, and in one system.
fn Reader.is_tied(self, at: Int) -> Bool {
  (left, right) = (@terms.get(at) else return false, @terms.get(at + 1) else return false)
  kind = left.bearer.suffix.kind()
  if left.is_metric() != right.is_metric() or kind != right.bearer.suffix.kind() { return false }
  if left.link_to_next is not some(:dash | :to | :times) { return false }

  // The x of "(61 cm) x 91 cm" is outside the brackets, and that of "2 x 50 ml" follows a count.
  between = @tokens[left.amount.next..right.amount.first]
  between.count(it => it.text == "(") == between.count(it => it.text == ")")
    and (left.link_to_next != :times or kind == :length)
}

// Each range and set of dimensions, whatever units its numbers have.
pub fn Reader.tied_runs(self) -> List<Run> {
  var runs = List<Run>(), first = 0
  for next in 1..=@terms.size {
    if @is_tied(next - 1) { continue }
    if next - first > 1 { runs.push(Run { first, next }) }
    first = next
  }

  runs
}

// Each imperial number that has a unit of its own.
pub fn Reader.lone_runs(self) -> List<Run> {
  List
    .filled_by(@terms.size, at => Run { first: at, next: at + 1 })
    .filter(run => @terms[run.first].amount.unit() is not none)
}

pub fn Reader.run_in(self, span: Span) -> Run {
  Run {
    first: @terms.partition_point(term => term.amount.span(@tokens).end <= span.start),
    next: @terms.partition_point(term => term.amount.span(@tokens).start < span.end),
  }
}

pub type Way = before | after

// As many terms again, just before or after a run, if they're linked and end in a unit.
pub fn Reader.beside(self, run: Run, way: Way) -> Run? {
  shift = if way == :before { -run.size() } else { run.size() }
  (first, next) = (run.first + shift, run.next + shift)
  if not 0 <= first < next <= @terms.size or @terms[next - 1].amount.suffix == :bare { return none }
  is_linked = @terms[first..next - 1].all(term => term.link_to_next is not none | some(:gap))
  if is_linked { Run { first, next } } else { none }
}

// Whether `twin` has a metric number of the right kind for each of these, and no more.
fn Reader.is_counterpart(self, run: Run, twin: Run) -> Bool {
  has_kinds = run.size().all_below(
    at => @terms[run.first + at].bearer.unit() is some(unit)
      and is_metric_for(@terms[twin.first + at].bearer.suffix, unit)
  )

  has_kinds and not @runs_on(twin.first - 1, twin.first) and not @runs_on(twin.next, twin.next - 1)
}

// Whether the term just outside a twin is more of the same size. One that the page may have written
// isn't, or a twin could be lost on a second run, once its imperial neighbor had been converted.
fn Reader.runs_on(self, outside: Int, inside: Int) -> Bool {
  at = min(outside, inside)
  left = @terms.get(at) else return false

  // The dash of "SPF 30 - 50 ml" needn't make a range.
  is_loose = left.amount.suffix == :bare
    and text_at(@tokens, left.amount.next) == "-"
    and not is_joined_at(@tokens, left.amount.next)
  if is_loose or not @is_tied(at) { return false }
  span = @terms[outside].bearer.span(@tokens)
  not @text[span.start..span.end].contains("\u{a0}")
}

// Whether a range or a set of dimensions has a metric one in brackets or after a slash, or is there
// itself. The figures aren't compared.
fn Reader.has_twin_aside(self, run: Run) -> Bool {
  Way.all.any(way => {
    twin = @beside(run, way) else return false
    (earlier, later) = if way == :before { (twin, run) } else { (run, twin) }
    opening = @end_of(earlier)
    is_aside(@tokens, opening, @end_of(later))
      and @tokens[opening + 1..@terms[later.first].amount.first].all(it => may_open_aside(it.text))
      and (twin.size() - 1).all_below(at => @is_tied(twin.first + at))
      and @is_counterpart(run, twin)
  })
}

fn may_open_aside(word: Str) -> Bool {
  is_side_letter(word) or word is "approx" | "." | "~" | "-" | "+" | "minus"
}

// The token after a run, past its unit's point and its last letter, as in "30 in. (H)".
pub fn Reader.end_of(self, run: Run) -> Int {
  var at = @terms[run.next - 1].amount.next
  if ends_in_abbreviation(@tokens, at) { at += 1 }
  if is_side_letter(text_at(@tokens, at)) { return at + 1 }
  has_letter = text_at(@tokens, at) == "("
    and is_side_letter(text_at(@tokens, at + 1))
    and text_at(@tokens, at + 2) == ")"
  if has_letter { at + 3 } else { at }
}

// Whether a run has its metric equal close by, or just past another imperial equal.
fn Reader.has_equal(self, run: Run) -> Bool {
  Way.all.any(way => {
    near = @close_to(run, way) else return false
    @is_equal(run, near)
      or @close_to(near, way) is some(far) and @is_equal(near, far) and @is_equal(run, far)
  })
}

fn Reader.is_equal(self, run: Run, twin: Run) -> Bool {
  @is_counterpart(run, twin) and @has_equal_figures(run, twin)
}

pub fn Reader.has_equal_figures(self, run: Run, twin: Run) -> Bool {
  run.size().all_below(at => {
    equation = @equation(run, twin, at) else return false
    is_about(equation.quantity, equation.size)
      or twin_may_be_negative(self, twin.first + at) and is_about(equation.quantity, -equation.size)
  })
}

// An imperial number, and the metric size that the seller gave for it.
pub data Equation { quantity: Quantity, size: i128 }

pub fn Reader.equation(self, run: Run, twin: Run, at: Int) -> Equation? {
  quantity = try @terms[run.first + at].member?.quantity
  suffix = @terms[twin.first + at].bearer.suffix
  if not is_metric_for(suffix, quantity.unit) { return none }
  is_fluid = suffix == :metric(:volume) and quantity.unit == :ounce
  Equation {
    quantity: if is_fluid { Quantity { ..quantity, unit: :fluid_ounce } } else { quantity },
    size: try @metric_size(twin, twin.first + at),
  }
}

// The size of one of a twin's terms, on the scale of `exact_size`.
fn Reader.metric_size(self, twin: Run, at: Int) -> i128? {
  term = @terms[at]
  size = i128((try term.amount.number).ticks) * try specks_of_metric(term.bearer.spelling)
  is_negative = term.bearer.suffix == :metric(:temperature)
    and has_minus(
      @tokens,
      term.amount,
      if at > twin.first { @terms[at - 1].amount.next } else { -1 },
    )
  if is_negative { -size } else { size }
}

// Whether a metric size is within 5% of a quantity, or within 5 °C of a temperature.
pub fn is_about(quantity: Quantity, size: i128) -> Bool {
  error = (size - quantity.size()).abs()
  if quantity.unit.kind == :temperature {
    error <= Metric.celsius.millionth() * 5_000_000
  } else {
    error * 100 <= quantity.size() * 5
  }
}

// The run beside this one, if they're on one line and nothing between them says anything new.
pub fn Reader.close_to(self, run: Run, way: Way) -> Run? {
  other = try @beside(run, way)
  (earlier, later) = if way == :before { (other, run) } else { (run, other) }
  (last, opening) = (@terms[earlier.next - 1], @terms[later.first])
  var (first, next) = (last.amount.next, opening.amount.first)
  if ends_in_abbreviation(@tokens, first) and not @may_begin_sentence(first + 1, later) {
    first += 1
  }

  if opening.bearer.suffix.kind() == :temperature and text_at(@tokens, next - 1) is "+" | "minus" {
    next -= 1
  }

  if (next - first).all_below(at => may_part_equals(@tokens, first + at)) { other } else { none }
}

// A sentence may begin after the point of "22 lb. 10 kg is the most", but not of "8 oz. 227 g".
fn Reader.may_begin_sentence(self, start: Int, later: Run) -> Bool {
  opening = @tokens[start..].first_where(token => token.shape != :markup) else return false
  opening.is_capitalized(@text)
    or opening.shape == :number and is_shape_at(@tokens, @terms[later.next - 1].amount.next, :word)
}

fn may_part_equals(tokens: [Token], at: Int) -> Bool {
  match tokens[at].text {
    "(" | ")" | "[" | "]" | "\{" | "}" | "（" | "）" | "|" | "/" | "-" | "=" => true
    "or" | "about" | "approx" | "approximately" => true
    "." => text_at(tokens, at - 1) is "approx" | "dia"
    _ if tokens[at].shape == :markup => not breaks_line(tokens[at])
    word => is_extent_word(word) or is_side_letter(word)
  }
}
