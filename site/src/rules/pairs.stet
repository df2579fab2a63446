// Decides which sizes in both systems can come out once, in the seller's own metric.
import ./changes { twin_hides_change }
import ./codes { Shield, find_shields }
import ./figures { shown_size, stated_size }
import ./findings { Finding, Protections, find, is_locked_as_name, shields_in }
import ./groups { Member }
import ./halves { Halves, find_halves }
import ./joints { Cut, cut_for }
import ./limits { Limit }
import ./numerals { Numeral, numerals_in, restyle }
import ./points { is_doubtful_point }
import ./scans { Place }
import ./signs { pair_may_lose_minus }
import ./spans { Span }
import ./splicing { Edit, splice }
import ./styles { Style }
import ./tokens { tokenize }
import ./twins { Equation, Reader, is_about }
import ./units { metric_for }
import ./verdicts { Facts, Sizes, stated_role }

// Why a pair stays whole. One that's `unsafe(:unstated)` is a weight that may be a load.
pub type Obstacle =
  | unequal
  | says_more
  | in_doubt
  | protected
  | trade_size
  | unsafe(Limit)
  | other_part

// A number of a pair. It `is_top` if it's the largest of its range.
pub data Compared { equation: Equation, is_top: Bool, may_be_load: Bool }

// A pair that can be shortened.
pub type Pair {
  pub readonly cut: Cut,
  pub readonly numerals: List<Numeral>,
  pub readonly sizes: Sizes,
  pub readonly numbers: List<Compared>,
}

// The harm, from the shopper's side. Whatever limit the seller stated for a finding, each metric
// figure of its pair is inside it.
spec fn is_inside(numbers: [Compared], limit: Limit) -> Bool {
  every it in numbers {
    (metric, imperial) = (it.equation.size, stated_size(it.equation.quantity))
    (limit != :maximum or metric <= imperial)
      and (limit != :minimum or metric >= imperial)
      and (limit != :window or if it.is_top { metric <= imperial } else { metric >= imperial })
  }
}

spec fn is_equal(it: Equation) -> Bool {
  error = (Int(it.size) - stated_size(it.quantity)).abs()
  if it.quantity.unit.kind == :temperature {
    error <= shown_size(5_000_000, :celsius)
  } else {
    error * 20 <= stated_size(it.quantity)
  }
}

// A pair is equal, and takes in no name, no possible trade size and no limit that it would break.
// A shield may only lie inside a metric half that no style changes.
pub spec fn is_harmless(pair: Pair, found: [Finding], shields: [Shield]) -> Bool {
  (every it in pair.numbers { is_equal(it.equation) })
    and (every shield in shields {
      not shield.span.overlaps(pair.cut.span)
        or pair.cut.metric.covers(shield.span) and pair.numerals.is_empty()
    })
    and every finding in found {
      not finding.span.overlaps(pair.cut.span)
        or finding.sighting is none
          and not is_locked_as_name(finding.facts.lock)
          and is_inside(pair.numbers, finding.facts.limit_for(pair.sizes))
    }
}

// Whether this is that finding, apart from what's said of its twin.
spec fn is_paired_from(it: Finding, finding: Finding) -> Bool {
  it == Finding { ..finding, obstacle: it.obstacle }
    or finding.sighting is none
      and not is_locked_as_name(finding.facts.lock)
      and stands_for_pair(it, finding)
}

spec fn stands_for_pair(it: Finding, finding: Finding) -> Bool {
  it.facts.paired is not none
    and it.facts.lock is none
    and it.facts.may_be_trade_size == finding.facts.may_be_trade_size
    and it == Finding { ..finding, facts: it.facts, pair: it.pair, pair_keys: it.pair_keys }
}

pub fn Pair.shortened(self, text: Str, style: Style) -> Text {
  restyle(text, @cut.metric, @numerals, style) + @cut.kept
}

// Whether someone who trusts the metric figure is still inside the imperial limit.
fn Compared.is_safe(self, limit: Limit) -> Bool {
  (metric, imperial) = (@equation.size, @equation.quantity.size())
  match limit {
    :maximum => metric <= imperial
    :minimum => metric >= imperial
    :window => if @is_top { metric <= imperial } else { metric >= imperial }
    :unclear => metric == imperial
    :unstated => metric <= imperial or not @may_be_load
    :plain => true
  }
}

// A pair that nothing but its halves and their joint would be cut from.
data Draft { halves: Halves, cut: Cut, sizes: Sizes }

// The same findings, but that each pair which can be shortened is one finding, and any other that
// has a twin says why it can't be.
pub fn pair_up(
  text: Str,
  category: Str,
  protections: Protections,
  place: Place,
  found: [Finding],
) -> List<Finding> {
  proved require every finding in found { finding.facts.paired is none }
  claim every it in result {
    any finding in found { is_paired_from(it, finding) }
  }

  claim every it in result {
    it.facts.paired is none
      or it.pair is some(pair) and is_harmless(pair, found, shields_in(text, protections))
  }

  // A finding is only left out if it's in a pair, so no name or possible trade size is.
  claim every finding in found {
    finding.sighting is none and not is_locked_as_name(finding.facts.lock)
      or any it in result { it == Finding { ..finding, obstacle: it.obstacle } }
  }

  if found.all(finding => twinned_members(finding).is_empty()) { return found }
  judged = judge(text, category, protections, place, found)
  found.filter_map(
    finding => paired(finding, found, judged.pairs, judged.obstacles.get(finding.span.start))
  )
}

// The pairs that can be shortened, and the obstacle to each other finding, by its first byte.
data Judged { pairs: List<Pair>, obstacles: Map<Int, Obstacle> }

fn judge(
  text: Str,
  category: Str,
  protections: Protections,
  place: Place,
  found: [Finding],
) -> Judged {
  claim every pair in result.pairs { is_harmless(pair, found, shields_in(text, protections)) }

  // A trade size's twin has to be read past too, or it would hide the rest of its list.
  twinned = found
    .map(it => if it.facts.lock == :trade_size { it.members } else { twinned_members(it) })
    .filter(members => not members.is_empty())
  reader = Reader(text, twinned.flat_map(members => copy members))
  shields = find_shields(text, tokenize(text), protections.phrases)

  var obstacles = Map<Int, Obstacle>(), drafts = List<Draft>()
  for halves in find_halves(reader, twinned.map(it => it[0].span.through(it[it.size - 1].span))) {
    drafts.push(draft_for(reader, halves, found) catch obstacle {
      note(edit obstacles, found, span_of(reader, halves), obstacle)
      continue
    })
  }

  var pairs = List<(Pair, Int?)>(), broken = Set<Int>()
  for at, alone in read_alone(reader, category, protections, place, found, drafts) {
    limit = alone.first_where(may_be_limit)?.span.start
    pair = pair_for(reader, drafts[at], found, alone, shields) catch obstacle {
      note(edit obstacles, found, drafts[at].cut.span, obstacle)
      if limit is some(start) { _ = broken.add(start) }
      continue
    }

    pairs.push((pair, limit))
  }

  // The parts of one limit go together, or a second run would find no range in
  // `fits 28" (71 cm) to 48" (121 cm)`.
  var kept = List<Pair>()
  for (pair, limit) in pairs {
    if limit is some(start) and broken.has(start) {
      note(edit obstacles, found, pair.cut.span, :other_part)
    } else {
      kept.push(pair)
    }
  }

  Judged { pairs: kept, obstacles }
}

// The numbers that stay for a twin, if only once the editor has said that the first is no size.
fn twinned_members(finding: Finding) -> List<Member> {
  if finding.facts.lock is some(lock) {
    return if lock == :already_metric { finding.members } else { [] }
  }

  sizes = Sizes.all.first_where(it => finding.facts.rest_for(it)?.has_twin == true) else return []
  finding.members[sizes.skipped(finding.members.size)..]
}

fn span_of(reader: Reader, halves: Halves) -> Span {
  (first, last) = (halves.runs[0].first, halves.runs[halves.runs.size - 1].next - 1)
  reader.terms[first].amount.span(reader.tokens)
    .through(reader.terms[last].amount.span(reader.tokens))
}

fn findings_in(span: Span, found: [Finding]) -> List<Finding> {
  found.filter(finding => finding.span.overlaps(span))
}

fn note(edit obstacles: Map<Int, Obstacle>, found: [Finding], span: Span, obstacle: Obstacle) {
  for finding in findings_in(span, found) { obstacles[finding.span.start] = obstacle }
}

fn draft_for(reader: Reader, halves: Halves, found: [Finding]) -> Draft fails Obstacle {
  if pair_may_lose_minus(reader, halves) { fail Obstacle.in_doubt }
  cut = cut_for(reader, halves) else fail Obstacle.says_more
  covered = findings_in(cut.span, found)

  // Any other number of these findings would be left without its unit, as in "50, 100 ft (30 m)".
  names = covered[0].members.count(member => member.span.end <= cut.span.start)
  numbers = covered.sum(finding => finding.members.size)
  if numbers - names != halves.imperial().sum(run => run.size()) { fail Obstacle.says_more }
  sizes = Sizes.all.first_where(it => it.skipped(numbers) == names) else fail Obstacle.says_more
  has_twins = if sizes == :every_number {
    covered.all(finding => finding.facts.lock is not none)
  } else {
    covered is [only] and only.facts.lock is none and only.facts.rest_for(sizes)?.has_twin == true
  }

  if not has_twins { fail Obstacle.says_more }
  if covered.any(finding => finding.facts.may_be_model_number) { fail Obstacle.protected }
  if covered.any(finding => finding.facts.may_be_no_unit) and may_be_no_unit(reader, halves) {
    fail Obstacle.in_doubt
  }

  // The page may have written the metric of "16 oz (450 g)" itself, from "16 oz (1 lb)", while the
  // ounces were held. And the 3M of "3M 10 ft tape" may be its maker.
  metric = reader.text[cut.metric.start..cut.metric.end]
  may_be_held = covered.any(it => it.facts.ounces == :unclear or it.facts.may_be_no_unit)
  if may_be_held and metric.contains("\u{a0}") or metric == "3M" and not halves.is_aside(reader) {
    fail Obstacle.in_doubt
  }

  Draft { halves, cut, sizes }
}

// An equal twin shows that the F of "350F" is a unit. But a mark may still close a quotation, and a
// last "in" may be a word, as in "10 cm | 4 in each box".
fn may_be_no_unit(reader: Reader, halves: Halves) -> Bool {
  halves.imperial().any(run => match reader.terms[run.next - 1].bearer.spelling {
    "\"" | "'" => true
    "in" => halves.runs.last() == run
    else => false
  })
}

// What each imperial half would be if every pair were just that half. A twin can stand between it
// and its words, as in `TV 140 cm (55")` or "≥ 71 cm (28 in)".
fn read_alone(
  reader: Reader,
  category: Str,
  protections: Protections,
  place: Place,
  found: [Finding],
  drafts: [Draft],
) -> List<List<Finding>> {
  if drafts.is_empty() { return [] }

  text = reader.text
  halves = drafts.map(it => {
    (span, imperial) = (it.cut.span, it.cut.imperial)
    gap = if imperial.end == span.end { gap_after(reader, imperial) } else { " " }
    Edit { span, text: text[imperial.start..imperial.end].trim_suffix(".") + gap + it.cut.kept }
  })

  others = found.filter(it => not drafts.any(draft => draft.cut.span.overlaps(it.span)))
  edits =
    (halves + others.flat_map(it => as_if_converted(reader, it))).sorted_by(it => it.span.start)
  again = find(splice(text, edits), category, protections, place: place)
  var alone = List<List<Finding>>(), growth = 0
  for change in edits {
    start = change.span.start + growth
    if drafts.get(alone.size)?.cut.span == change.span {
      alone.push(findings_in(Span { start, end: start + change.text.size }, again))
    }

    growth += change.text.size - (change.span.end - change.span.start)
  }

  alone
}

// A second run has to judge a pair as the first did, so it's read beside its neighbors as they may
// come out. Otherwise "16 oz (454 g) up to 88 lb" would be a range the first time only.
fn as_if_converted(reader: Reader, finding: Finding) -> List<Edit> {
  if finding.facts.lock is not none or finding.sighting is not none { return [] }
  finding.members.filter(member => member.has_unit).filter_map(member => {
    quantity = try member.quantity
    symbol = metric_for(quantity.unit, quantity.size()).symbol
    Edit { span: member.span, text: "1 {symbol}{gap_after(reader, member.span)}" }
  })
}

// A space keeps a sentence's point from passing for the unit's, unless it already may be.
fn gap_after(reader: Reader, amount: Span) -> Text {
  next = reader.tokens.partition_point(token => token.span.start < amount.end)
  if is_doubtful_point(reader.text, reader.tokens, next) { "" } else { " " }
}

fn may_be_limit(finding: Finding) -> Bool {
  finding.facts.limit != :plain and (finding.facts.limit != :unstated or finding.facts.may_be_load)
}

fn pair_for(
  reader: Reader,
  draft: Draft,
  found: [Finding],
  alone: [Finding],
  shields: [Shield],
) -> Pair fails Obstacle {
  claim if succeeds { is_harmless(result, found, shields) }

  (cut, sizes) = (draft.cut, draft.sizes)
  own = findings_in(cut.span, found)
  if own.filter_map(it => obstacle_in(it, sizes)).first() is some(obstacle) { fail obstacle }
  if alone.filter_map(it => obstacle_in(it, sizes)).first() is some(obstacle) { fail obstacle }

  // Such a twin was worked out as a temperature.
  if twin_hides_change(own, alone) { fail Obstacle.unequal }

  // A metric half such as "60cmx90cm" passes for a model number, and may move but not change.
  numerals = numerals_in(reader, draft.halves.metric)
  is_shielded = shields.any(
    it => it.span.overlaps(cut.span) and not (cut.metric.covers(it.span) and numerals.is_empty())
  )
  if is_shielded { fail Obstacle.protected }

  limits = limits_of(own, alone, sizes)
  numbers = compare(reader, draft.halves, if alone.is_empty() { own } else { alone })
  if not numbers.all(it => is_about(it.equation.quantity, it.equation.size)) {
    fail Obstacle.unequal
  }

  if limits.first_where(limit => not numbers.all(it => it.is_safe(limit))) is some(limit) {
    fail Obstacle.unsafe(limit)
  }

  Pair { cut, numerals, sizes, numbers }
}

fn obstacle_in(finding: Finding, sizes: Sizes) -> Obstacle? {
  if finding.sighting is not none { return :trade_size }
  if finding.facts.lock is not none | some(:already_metric) { return :protected }
  is_readable = finding.facts.is_readable and finding.facts.rest_for(sizes)?.is_readable != false
  if is_readable { none } else { :in_doubt }
}

// A limit that's stated in either reading counts. Where they stand, the later half only borrows the
// words of the earlier, so the 22 lb of "weighs 10 kg (22 lb)" would be a possible load.
fn limits_of(own: [Finding], alone: [Finding], sizes: Sizes) -> List<Limit> {
  (in_place, apart) =
    (own.map(it => it.facts.limit_for(sizes)), alone.map(it => it.facts.limit_for(sizes)))
  is_settled = apart.any(limit => limit != :unstated)
  apart + in_place.filter(limit => stated_role(limit) is not none or not is_settled)
}

// Each imperial number beside its metric one. `groups` have all the numbers of its range.
fn compare(reader: Reader, halves: Halves, groups: [Finding]) -> List<Compared> {
  top = groups.flat_map(it => it.members.filter_map(member => member.quantity?.size())).max()
  halves.imperial().flat_map(run => List.filled_by(run.size(), at => {
    equation = reader.equation(run, halves.metric, at) else panic("the halves can be compared")
    Compared {
      equation,
      is_top: reader.terms[halves.imperial()[0].first + at].member?.quantity?.size() == top,
      may_be_load: equation.quantity.unit.kind == :weight
        and groups.any(it => it.facts.may_be_load),
    }
  }))
}

// The first finding of a pair stands for them all.
fn paired(finding: Finding, found: [Finding], pairs: [Pair], obstacle: Obstacle?) -> Finding? {
  claim if every pair in pairs { not pair.cut.span.overlaps(finding.span) } {
    result is some(it) and it == Finding { ..finding, obstacle: it.obstacle }
  } else if result is some(it) {
    it.pair is some(pair)
      and pairs.has(pair)
      and pair.cut.span.overlaps(finding.span)
      and stands_for_pair(it, finding)
  }

  pair = pairs.first_where(it => it.cut.span.overlaps(finding.span)) else {
    if twinned_members(finding).is_empty() { return finding }
    usual: Obstacle = if finding.facts.is_readable { :unequal } else { :in_doubt }
    return Finding { ..finding, obstacle: obstacle else usual }
  }

  covered = findings_in(pair.cut.span, found)
  if covered[0].span != finding.span { return none }
  var facts = Facts { ..finding.facts, lock: none, paired: pair.sizes }
  if pair.sizes == :every_number { (facts.past_first, facts.last_only) = (none, none) }
  Finding { ..finding, facts, pair, pair_keys: covered[1..].flat_map(it => it.keys()) }
}
