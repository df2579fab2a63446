// Runs the stages over a description, and gathers all that's known about each group of amounts.
import ./amounts { Amount, ends_in_abbreviation, find_amounts, is_read_right }
import ./codes { Phrase, Shield, find_shields, is_extent_word }
import ./commas { join_weak_commas }
import ./counts { follows_contents, leading_number, names_contents }
import ./cues { find_mentions }
import ./doubts
import ./groups {
  Form, Group, Member, are_groups_in_order, borrow_units, dangles, find_groups, groups_are_apart,
  is_gathered_from, is_loose_side, stands_for,
}
import ./keys { key_of, key_of_list, key_of_ounces, written }
import ./labels { Label }
import ./limits { Limit, read_limit }
import ./lists { SizeList, find_lists }
import ./pairs { Obstacle, Pair }
import ./readings { read_cues, read_lasts, read_past_first, read_sizes }
import ./scans { Context, Place, Scan, context_of, joined_context }
import ./sentences { Item }
import ./signs { may_lose_minus }
import ./spans { Span }
import ./strays { is_stray }
import ./temperatures { names_change }
import ./tokens {
  Token, has_sellers_digits, is_joined_at, is_shape_at, reads_literally, text_at, tokenize,
}
import ./trades {
  Sighting, Trade, find_trade, find_trade_of_label, find_trade_of_list, surest, trades_in,
}
import ./twins { find_twinned, has_metric_aside, may_have_metric }
import ./units { Unit }
import ./verdicts { Answer, Choice, Facts, Lock, Rest, decide }
import ./versions { may_start_with_name }

// The editor's own names, and the trade sizes that they'd sooner be asked about than have kept.
pub data Protections { phrases: List<Phrase> = [], asked_trades: List<Trade> = [] }

pub data Finding {
  span: Span,
  form: Form,
  members: List<Member>,
  facts: Facts,
  // The words that made it a limit, and the noun that made it a trade size.
  cues: List<Text>,
  sighting: Sighting?,
  // An answer is filed under this, and so applies wherever the sentence appears in this category.
  key: Text,
  // What its ounces are is filed under this, which no other text or row has.
  ounces_key: Text?,
  // Whether a list of trade sizes is kept or converted is one answer, which is filed under this.
  list_key: Text?,
  // Browsers may also hold answers under these, which cut a list or a run short, take in a limit
  // after a list, or read the text literally.
  former_keys: List<Text>,
  literal: LiteralKey? = none,
  // The first token of each of its numbers that a weak comma joins to the one before.
  weak_commas: List<Int>,
  // Whether its metric form would run into the text on either side, as in `2"x8'`.
  is_tight_before: Bool,
  is_tight_after: Bool,
  // With "Metric only" on, a finding that has a twin has one of these.
  pair: Pair? = none,
  obstacle: Obstacle? = none,
}

// The key of a finding's last size when the text is read literally, and no weak comma joins a run.
pub data LiteralKey { key: Text, has_same_start: Bool }

pub spec fn Finding.is_filed_under(self, key: Text) -> Bool {
  key == @key
    or some(key) == @ounces_key
    or some(key) == @list_key
    or @former_keys.has(key)
    or some(key) == @literal?.key
}

// The key that has the shortest reach comes first.
pub fn Finding.keys(self) -> List<Text> {
  claim every key: Text { result.has(key) == @is_filed_under(key) }

  var keys = List<Text>()
  if @ounces_key is some(ounces_key) { keys.push(ounces_key) }
  keys.push(@key)
  if @list_key is some(list_key) { keys.push(list_key) }
  keys.extend(@former_keys)
  if @literal is some(literal) { keys.push(literal.key) }
  keys
}

pub fn Finding.key_for(self, choice: Choice) -> Text {
  claim @is_filed_under(result)
  claim choice is :keep | :measurement | :weight | :fluid or result == @key
  claim if choice is :weight | :fluid and @ounces_key is some(key) { result == key }

  match choice {
    :keep | :measurement => @list_key else @key
    :weight | :fluid => @ounces_key else @key
    else => @key
  }
}

// The model numbers, threads and protected names in a text.
pub spec fn shields_in(text: Str, protections: Protections) -> [Shield] {
  find_shields(text, tokenize(text), protections.phrases)
}

// Such a lock holds even with "Metric only" on.
pub spec fn is_locked_as_name(lock: Lock?) -> Bool { lock is not none | some(:already_metric) }

// A finding that so much as touches a shield is locked.
pub spec fn is_locked_by(finding: Finding, shields: [Shield]) -> Bool {
  every shield in shields {
    not shield.span.overlaps(finding.span) or is_locked_as_name(finding.facts.lock)
  }
}

// Whether the words make this a trade size for sure, in a trade that the editor hasn't switched
// off.
pub spec fn is_protected_size(finding: Finding, protections: Protections) -> Bool {
  finding.sighting is some(it) and it.is_sure and not protections.asked_trades.has(it.trade)
}

// A protected size is locked as one unless a shield came first, and any other that was sighted is
// in doubt. Nothing else is locked as a trade size, or shares a list's answer.
pub spec fn heeds_sighting(finding: Finding, protections: Protections) -> Bool {
  (if is_protected_size(finding, protections) {
    finding.facts.lock is some(:trade_size | :model_number | :thread | :phrase)
  } else {
    finding.facts.lock != :trade_size
  })
    and finding.facts.may_be_trade_size == (finding.sighting is not none)
    and (finding.list_key is none or finding.sighting is not none)
}

// Under a heading such as "Model", every finding is locked.
pub spec fn heeds_model_label(finding: Finding, label: Label) -> Bool {
  label.names_model != :surely or is_locked_as_name(finding.facts.lock)
}

spec fn has_key_for_ounces(finding: Finding) -> Bool {
  (finding.ounces_key is none) == (finding.facts.ounces is none)
}

// Each number of a finding is an amount that's written in that place, with the value of its digits.
pub spec fn has_sellers_values(finding: Finding, text: Str, protections: Protections) -> Bool {
  tokens = tokenize(text)
  amounts = find_amounts(text, tokens, find_shields(text, tokens, protections.phrases))
  is_spanned(finding)
    and borrow_units(finding.members)
    and (every token in tokens { has_sellers_digits(token, text) })
    and is_made_of(finding.members, amounts, tokens)
}

// A finding takes in no words before its first number, or after its last unit.
spec fn is_spanned(finding: Finding) -> Bool {
  finding.members.first()?.span.start == finding.span.start
    and finding.members.last()?.span.end == finding.span.end
}

spec fn is_made_of(members: [Member], amounts: [Amount], tokens: [Token]) -> Bool {
  every member in members {
    any amount in amounts {
      stands_for(member, amount, tokens) and is_read_right(amount, tokens)
    }
  }
}

// No two findings overlap, so each can be put in its own place.
spec fn are_apart(findings: [Finding]) -> Bool {
  every later, finding in findings {
    every earlier in 0..later { findings[earlier].span.end <= finding.span.start }
  }
}

pub fn find(
  text: Str,
  category: Str,
  protections: Protections,
  place: Place = Place {},
) -> List<Finding> {
  claim every finding in result { is_locked_by(finding, shields_in(text, protections)) }
  claim are_apart(result)
  claim every finding in result { heeds_sighting(finding, protections) }
  claim every finding in result { has_key_for_ounces(finding) }
  claim every finding in result { heeds_model_label(finding, place.label) }
  claim every finding in result { has_sellers_values(finding, text, protections) }
  claim every finding in result { finding.facts.paired is none }

  var parted = Set<Int>(), findings = find_once(text, category, protections, place)

  // A weak comma mustn't make a size unreadable. Parting a run at its first is often enough, as in
  // "12/3; 25; 50 ft".
  for most in [1, Int.max_value()] {
    stuck = findings
      .filter(it => not it.facts.is_readable)
      .flat_map(it => it.weak_commas[..min(most, it.weak_commas.size)].list())
    if stuck.is_empty() { break }
    for token in stuck { _ = parted.add(token) }
    findings = find_once(text, category, protections, place, parted: parted)
  }

  has_weak_comma = findings.any(it => not it.weak_commas.is_empty())
  if findings.is_empty() or not has_weak_comma and reads_literally(text) { return findings }
  literals = find_once(text, category, protections, place, is_literal: true)
  findings.map(finding => with_literal_keys(finding, literals))
}

fn with_literal_keys(finding: Finding, literals: [Finding]) -> Finding {
  claim result == Finding { ..finding, former_keys: result.former_keys, literal: result.literal }

  first = literals.partition_point(it => it.span.end <= finding.span.start)
  next = literals.partition_point(it => it.span.start < finding.span.end)
  last = literals[first..next].last() else return finding
  known = finding.keys()
  keys = literals[first..next].flat_map(it => it.keys().filter(key => key != it.ounces_key))
  Finding {
    ..finding,
    former_keys: finding.former_keys + keys.filter(key => key != last.key and not known.has(key)),
    literal: LiteralKey { key: last.key, has_same_start: last.span.start == finding.span.start },
  }
}

// No weak comma joins an amount that begins at a `parted` token, or any in a literal reading.
fn find_once(
  text: Str,
  category: Str,
  protections: Protections,
  place: Place,
  parted: Set<Int> = Set(),
  is_literal: Bool = false,
) -> List<Finding> {
  claim every finding in result {
    is_literal or is_locked_by(finding, shields_in(text, protections))
  }

  claim are_apart(result)
  claim every finding in result { heeds_sighting(finding, protections) }
  claim every finding in result { has_key_for_ounces(finding) }
  claim every finding in result { heeds_model_label(finding, place.label) }
  claim every finding in result { is_literal or has_sellers_values(finding, text, protections) }
  claim every finding in result { finding.facts.paired is none }

  tokens = tokenize(text, is_literal: is_literal)
  shields = find_shields(text, tokens, protections.phrases)
  var amounts = find_amounts(text, tokens, shields)
  spec unjoined = amounts
  if not is_literal { amounts = join_weak_commas(tokens, amounts, parted) }
  var groups =
    find_groups(tokens, amounts).filter(group => not doubts.is_figure_of_speech(tokens, group))
  if groups.is_empty() { return [] }

  // A literal reading only gives keys, so it needs no twins.
  has_metric = not is_literal and may_have_metric(text, tokens, shields, amounts)
  twinned = if has_metric { find_twinned(text, groups) } else { Set() }

  scan = Scan(text, category, place, tokens, shields, amounts, twinned: twinned)
  lists = find_lists(scan.tokens, scan.amounts)
  range_keys = split_off_limits(scan, lists, edit groups)
  listed = find_listed(scan, lists, groups)
  loose = find_loose_sides(scan, groups, listed, protections)
  prove every group in groups { is_made_of(group.members, unjoined, scan.tokens) }

  lasts = read_lasts(
    scan,
    groups.filter(
      group => group.members.size >= 3
        and is_first_in_doubt(scan, group, listed.get(group.first_token()))
    ),
  )
  proof groups_are_apart(groups, scan.tokens)
  var findings = List<Finding>()
  for at, group in groups {
    invariant findings.size == at and every done, finding in findings {
      finding.members == groups[done].members and is_spanned(finding)
    }

    token = group.first_token()
    findings.push(
      finding_for(
        scan,
        group,
        listed.get(token),
        range_keys.get(token),
        protections,
        has_loose_side: loose.has(token),
        last_only: lasts.get(token),
      )
    )
  }

  findings
}

fn finding_for(
  scan: Scan,
  group: Group,
  listed: Listed?,
  range_key: Text?,
  protections: Protections,
  has_loose_side: Bool = false,
  take last_only: Rest? = none,
) -> Finding {
  claim is_locked_by(result, scan.shields)
  claim heeds_sighting(result, protections)
  claim has_key_for_ounces(result)
  claim heeds_model_label(result, scan.label)
  claim result.facts.paired is none
  claim result.members == group.members and is_spanned(result)
  claim if listed?.sighting.is_sure == true { result.sighting?.is_sure == true }

  span = group.span()
  context = context_of(scan, group.first_token(), group.next_token())

  // Only the cues can rule out a trade size or a doubt, so `TVs 55" and up` is still a screen size.
  cued = read_cues(group.members[0], group.form == :range, context)
  reading = read_sizes(scan, group, 0, context)
  own = if sizing_of(group) is some(sizing) {
    sighting_of(scan, context, sizing, cued.limit)
  } else {
    none
  }

  sighting =
    surest([own, listed?.sighting, sighting_of_inches(scan, group, context)].filter_map(it => it))
  is_trade_size = sighting is some(it) and it.is_sure and not protections.asked_trades.has(it.trade)
  may_be_model_number = doubts.may_be_model_number(scan.text, scan.tokens, group, scan.label)
  facts = Facts {
    lock: lock_for(scan, group, is_trade_size),
    is_readable: not has_loose_side
      and not may_be_change(scan.label, group)
      and not has_loose_minus(scan, group)
      and group.members.all(member => member.quantity is not none),
    may_be_trade_size: sighting is not none,
    may_be_no_unit: may_be_model_number
      or doubts.may_be_no_unit(scan.tokens, scan.amounts, group, cued.limit),
    may_be_model_number,
    past_first: if is_first_in_doubt(scan, group, listed) {
      read_past_first(scan, group, context, reading)
    } else {
      none
    },
    last_only,
    ounces: doubts.read_ounces(
      group, scan.label.words, context.before, context.after, scan.department,
    ),
    limit: reading.limit,
    may_be_load: group.unit?.kind == :weight and scan.bears_loads,
  }

  part_keys = group.parts(scan.tokens).map(part => key_of(scan, context.sentence, part))
  key = key_of(scan, context.sentence, group)
  Finding {
    span,
    form: group.form,
    members: group.members,
    facts,
    cues: reading.phrases,
    sighting,
    key,
    ounces_key: if facts.ounces is none { none } else { key_of_ounces(scan, key) },
    list_key: listed?.key,
    former_keys: [listed?.former_key, range_key].filter_map(it => it) + part_keys,
    weak_commas: group.amounts[1..].filter(it => it.follows_weak_comma).map(it => it.first),
    is_tight_before: is_tight_before(scan.tokens, group.first_token()),
    is_tight_after: is_tight_after(scan.tokens, group.next_token()),
  }
}

// The 2°F under "Accuracy" may be a change in temperature.
fn may_be_change(label: Label, group: Group) -> Bool {
  label.words.any(item => names_change(item.word()))
    and group.members.any(member => member.quantity?.unit == :fahrenheit)
}

fn has_loose_minus(scan: Scan, group: Group) -> Bool {
  if group.unit?.kind != :temperature { return false }
  first = scan.amounts.partition_point(amount => amount.first < group.first_token())
  group.amounts.size.any_below(
    at => may_lose_minus(
      scan.text,
      scan.tokens,
      scan.amounts.get(first + at - 1),
      group.amounts[at],
      at > 0,
    )
  )
}

fn is_first_in_doubt(scan: Scan, group: Group, listed: Listed?) -> Bool {
  group.may_start_with_count
    or may_count_contents(scan, group)
    or may_start_with_name(scan.tokens, group, scan.label.words, listed?.key is not none)
}

fn may_count_contents(scan: Scan, group: Group) -> Bool {
  number = leading_number(scan.tokens, group) else return false
  own = context_of(scan, group.first_token(), group.next_token())
  number == 1
    or names_contents(scan.label.words)
    or follows_contents(own.sentence, own.before)
    or joined_context(scan, group) is some(it) and follows_contents(it.sentence, it.before)
}

// `1" up to 10 ft` is no range if it ends a list of trade sizes. This splits each such group, and
// returns the key that it had, by the first token of either part.
fn split_off_limits(scan: Scan, lists: [SizeList], edit groups: List<Group>) -> Map<Int, Text> {
  proved require every group in groups { is_gathered_from(group, scan.amounts, scan.tokens) }
  proved require are_groups_in_order(groups, scan.tokens)
  claim every group in groups { is_gathered_from(group, scan.amounts, scan.tokens) }
  claim are_groups_in_order(groups, scan.tokens)

  var keys = Map<Int, Text>()
  for list in lists {
    token = list.limit_at else continue
    at = groups.partition_point(group => group.next_token() <= token)
    range = groups.get(at) else continue
    (size, limit) = range.split_at(scan.tokens, token) else continue
    sizing = sizing_of(size) else continue
    sighting = sighting_of_list(scan, list, sizing) else finding_alone(scan, size).sighting
    if sighting is none { continue }

    // A group that's kept or in doubt as a whole stays whole, or its limit would go unasked.
    if not is_clear_alone(scan, range) { continue }
    if sighting_of_list(scan, list, sizing_of(range) else continue) is not none { continue }

    key = finding_alone(scan, range).key
    for part in [size, limit] { keys[part.first_token()] = key }
    groups[at] = size
    groups.insert(at + 1, limit)
  }

  keys
}

// The first token of each group that a number may belong to, if that's either a side or the start
// of a run. After a size that's locked, as in `5/8" x 25 / 50 ft hose`, it's the start of a run.
// A stray number before a group may belong to it too.
fn find_loose_sides(
  scan: Scan,
  groups: [Group],
  listed: Map<Int, Listed>,
  protections: Protections,
) -> Set<Int> {
  var loose = Set<Int>()
  for at, group in groups {
    (token, amounts) = (group.first_token(), group.amounts[..])
    if follows_stray(scan, group)
        or (amounts.size - 1).any_below(
          it => is_loose_side(scan.tokens, amounts[it], amounts[it + 1..])
        ) {
      _ = loose.add(token)
    }

    run = groups.get(at + 1) else continue
    last = amounts[amounts.size - 1]
    is_loose = is_loose_side(scan.tokens, last, run.amounts)
      or run.has_weak_comma() and dangles(scan.tokens, last, run.amounts[0])
    if not is_loose { continue }
    if finding_for(scan, group, listed.get(token), none, protections).facts.lock is none {
      _ = loose.add(token)
      _ = loose.add(run.first_token())
    }
  }

  loose
}

fn follows_stray(scan: Scan, group: Group) -> Bool {
  kind = group.unit?.kind else return false
  at = scan.amounts.partition_point(amount => amount.first < group.first_token())
  at > 0 and is_stray(scan.text, scan.tokens, scan.amounts[at - 1], group.amounts[0], kind)
}

// The trade of the list that a group is in, and that list's key if it has other groups.
data Listed { sighting: Sighting, key: Text?, former_key: Text? }

// Each group that's in a list of trade sizes, by its first token.
fn find_listed(scan: Scan, lists: [SizeList], groups: [Group]) -> Map<Int, Listed> {
  var listed = Map<Int, Listed>()
  for list in lists {
    first = groups.partition_point(group => group.first_token() < list.first_token())
    next = groups.partition_point(group => group.first_token() < list.next_token())

    // A long list is only read once for each unit.
    var known = Map<Sizing, Sighting?>(), sizes = List<Sized>()
    for group in groups[first..next] {
      sizing = sizing_of(group) else continue
      if not known.has(sizing) { known[sizing] = sighting_of_list(scan, list, sizing) }
      some(some(sighting)) = known.get(sizing) else continue
      sizes.push(Sized { group, sighting })
    }

    key = if sizes.size > 1 {
      some(key_of_list(scan, list, sizes.map(it => written(scan, it.group))))
    } else {
      none
    }

    earlier = sizes.partition_point(it => it.group.first_token() < list.last_entry().first)
    former_key = if list.limit_at is not none and earlier > 0 {
      some(key_of_list(scan, list, sizes[..earlier].map(it => written(scan, it.group))))
    } else {
      none
    }

    for at, size in sizes {
      // An answer for the earlier sizes covers the last, unless that had a question of its own.
      is_covered = former_key is none or at < earlier or is_clear_alone(scan, size.group)
      listed[size.group.first_token()] = Listed {
        sighting: size.sighting,
        key,
        former_key: if is_covered { former_key } else { none },
      }
    }
  }

  listed
}

data Sized { group: read Group, sighting: Sighting }

// How a group is read if it's in no list.
fn finding_alone(scan: Scan, group: Group) -> Finding {
  finding_for(scan, group, none, none, Protections {})
}

// That its first number may be a name has no say in what's a trade size, or which answers cover
// one.
fn is_clear_alone(scan: Scan, group: Group) -> Bool {
  not group.may_start_with_count
    and decide(finding_alone(scan, group).facts, Answer { starts_with_count: false }) is :convert(_)
}

// A noun that's found for any size in a list is found for them all.
fn sighting_of_list(scan: Scan, list: SizeList, sizing: Sizing) -> Sighting? {
  contexts = list.entries.map(entry => context_of(scan, entry.first, entry.next))

  // The words of a limit that follows the list can't make clearances of its sizes.
  hinted = contexts[..contexts.size - if list.last_entry().stops_at_limit { 1 } else { 0 }]
  limit = read_limit(hinted.flat_map(it => copy it.hints), false, false).limit
  found = contexts.filter_map(context => sighting_of(scan, context, sizing, limit))

  opening = contexts[0]
  is_on_own_line = opening.before.all(item => item.part == :pause)
  lead = if is_on_own_line { opening.sentence.heading[..] } else { opening.before }
  is_plain = limit != :minimum and not list.is_described(scan.tokens)
  introduced = find_trade_of_list(lead, sizing.trades(), scan.department, is_plain)
  surest([surest(found), introduced].filter_map(it => it))
}

// The unit in which a group would be a trade size.
data Sizing { unit: Unit, is_plank: Bool }

fn sizing_of(group: Group) -> Sizing? {
  // The feet of "2 x 4 x 8 ft" are only the last number's, even in "grade 2; 2 x 4 x 8 ft".
  entry = group.amounts.find_last_where(amount => amount.follows_weak_comma) else 0
  sides = group.members.size - entry
  is_plank = group.unit == :foot and sides == 3 and group.form == :dimensions
  Sizing { unit: if is_plank { :inch } else { try group.unit }, is_plank }
}

fn Sizing.trades(self) -> List<Trade> {
  if @is_plank { [:lumber] } else { trades_in(@unit) }
}

fn sighting_of(scan: Scan, context: Context, sizing: Sizing, limit: Limit) -> Sighting? {
  // Under "Screen Size", the 48 of `55" (48" wide)` may still be a measurement.
  is_plain = limit != :minimum and not is_extent_word(context.after.first()?.word() else "")
  labeled = find_trade_of_label(scan.label.words, sizing.trades(), scan.department, is_plain)
  surest([sighting_in_sentence(scan, context, sizing, limit), labeled].filter_map(it => it))
}

fn sighting_in_sentence(scan: Scan, context: Context, sizing: Sizing, limit: Limit) -> Sighting? {
  // A minimum after a noun may be the least size, as in `TVs 32" or larger`, or else a clearance.
  before = if limit == :minimum { context.before[..0] } else { context.before }
  found = find_trade(
    before,
    context.after,
    sizing.trades(),
    scan.department,
    clause_end: context.clause_end,
  )
  if found is not none { return found }

  least = if limit == :minimum and not is_distance(context) {
    find_trade(context.before, context.after, sizing.trades(), scan.department)
  } else {
    none
  }

  past_point = words_past_point(scan, context)
  possible = least else find_trade([], past_point, trades_in(sizing.unit), scan.department)
  possible.map(it => Sighting { ..it, is_sure: false })
}

// The inches of "10 ft 2 in pipe" may be part of its length, or its trade size.
fn sighting_of_inches(scan: Scan, group: Group, context: Context) -> Sighting? {
  if not group.amounts[group.amounts.size - 1].ends_in_inches() { return none }
  find_trade([], context.after, trades_in(:inch), scan.department)
    .map(it => Sighting { ..it, is_sure: false })
}

// "Keep the TV 4 in from the wall" gives no screen size.
fn is_distance(context: Context) -> Bool {
  [.., article, _] = context.before else return false
  article.word() is "the" | "your"
    and find_mentions(context.after).first()?.cue is some(:away | :clearance)
}

// The last point in "a 55 in. TV" or "3/4 in. x 10 ft. PVC pipe" was taken to end a sentence, and
// maybe it does. A metric symbol counts too, since the last size of a list may have been converted.
fn words_past_point(scan: Scan, context: Context) -> List<Item> {
  is_at_point = if context.after.is_empty() {
    ends_in_abbreviation(scan.tokens, context.next_token)
  } else {
    context.after.all(item => item.part is :amount(_) or item.is_light)
  }

  // A title may go on with "4K", where "4 screws" begins a sentence.
  opening = context.next_sentence.first() else return []
  is_word = opening.part is :word(_)
    or opening.part == :count and is_joined_at(scan.tokens, opening.token + 1)
  if is_at_point and is_word { context.next_sentence } else { [] }
}

fn lock_for(scan: Scan, group: Group, is_trade_size: Bool) -> Lock? {
  claim if scan.shields.any(shield => shield.span.overlaps(group.span())) {
    is_locked_as_name(result)
  }

  if scan.shields.first_where(it => it.span.overlaps(group.span())) is some(shield) {
    return match shield.protection {
      :model_number => :model_number
      :thread => :thread
      :phrase => :phrase
    }
  }

  if scan.label.names_model == :surely { return :model_number }
  if is_trade_size { return :trade_size }
  has_metric = scan.has_twins(group.members) or has_metric_aside(scan.tokens, scan.amounts, group)
  if has_metric { :already_metric } else { none }
}

fn is_tight_before(tokens: [Token], first: Int) -> Bool {
  tokens[first].is_joined
    and text_at(tokens, first - 1) == "x"
    and is_joined_at(tokens, first - 1)
    and not is_shape_at(tokens, first - 2, :number)
}

fn is_tight_after(tokens: [Token], next: Int) -> Bool {
  is_joined_at(tokens, next) and (tokens[next].shape is :word | :number | :address)
}
