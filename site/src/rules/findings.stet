// Runs the stages over a description, and gathers all that's known about each group of amounts.
import ./amounts { Amount, are_amounts_in_order, find_amounts, is_read_right }
import ./changes { label_suggests_change }
import ./codes { Phrase, Shield, find_shields }
import ./commas { join_weak_commas }
import ./counts { follows_contents, leading_number, names_contents }
import ./doubts
import ./former_keys {
  LiteralKey, find_former_keys, find_literally, may_differ_literally, with_literal_keys,
}
import ./groups {
  Form, Group, Member, are_groups_in_order, borrow_units, dangles, find_groups, groups_are_apart,
  is_gathered_from, is_loose_side, stands_for,
}
import ./keys { key_of, key_of_ounces }
import ./labels { Label }
import ./lists { find_lists }
import ./pairs { Obstacle, Pair }
import ./readings { read_cues, read_lasts, read_past_first, read_sizes }
import ./scans { Place, Scan, context_of, joined_context }
import ./sightings { Listed, find_listed, find_sighting, find_trade_lists, split_off_limits }
import ./signs { group_may_lose_minus }
import ./spans { Span }
import ./strays { is_stray }
import ./tokens {
  Token, are_tokens_in_order, has_sellers_digits, is_joined_at, is_shape_at, text_at, tokenize,
}
import ./trades { Sighting, Trade }
import ./twins { find_twinned, has_metric_aside, may_have_metric }
import ./verdicts { Answer, Choice, Facts, Lock, Rest, decide }
import ./versions { may_start_with_name }

// The editor's own names, and the trade sizes that they'd sooner be asked about than have kept.
pub data Protections { phrases: List<Phrase> = [], asked_trades: List<Trade> = [] }

pub data Finding {
  span: Span,
  form: Form,
  members: List<Member>,
  facts: Facts,
  // The words that made it a limit, and the noun that made it a trade size.
  phrases: List<Text>,
  sighting: Sighting?,
  // An answer is filed under this, and so applies wherever the sentence appears in this category.
  key: Text,
  // What its ounces are is filed under this, which no other text or row has.
  ounces_key: Text?,
  // Whether a list of trade sizes is kept or converted is one answer, which is filed under this.
  list_key: Text?,
  // If it stands for a pair, these are the keys of that pair's other findings.
  pair_keys: List<Text> = [],
  // These two are only for older saved answers, and all that's in them comes from former_keys.stet.
  former_keys: List<Text> = [],
  literal: LiteralKey? = none,
  // The first token of each of its numbers that a weak comma joins to the one before.
  weak_commas: List<Int>,
  // Whether its metric form would run into the text on either side, as in `2"x8'`.
  is_tight_before: Bool,
  is_tight_after: Bool,
  // With "Metric only" on, a finding that has a twin has one of these.
  pair: Pair? = none,
  obstacle: Obstacle? = none,
}

pub spec fn Finding.is_filed_under(self, key: Text) -> Bool {
  key == @key
    or some(key) == @ounces_key
    or some(key) == @list_key
    or @former_keys.has(key)
    or @pair_keys.has(key)
    or some(key) == @literal?.key
}

// The key that has the shortest reach comes first.
pub fn Finding.keys(self) -> List<Text> {
  claim every key: Text { result.has(key) == @is_filed_under(key) }

  var keys = List<Text>()
  if @ounces_key is some(ounces_key) { keys.push(ounces_key) }
  keys.push(@key)
  if @list_key is some(list_key) { keys.push(list_key) }
  keys.extend(@former_keys)
  keys.extend(@pair_keys)
  if @literal is some(literal) { keys.push(literal.key) }
  keys
}

pub fn Finding.key_for(self, choice: Choice) -> Text {
  claim @is_filed_under(result)
  claim choice is :keep | :measurement | :weight | :fluid or result == @key
  claim if choice is :weight | :fluid and @ounces_key is some(key) { result == key }

  match choice {
    :keep | :measurement => @list_key else @key
    :weight | :fluid => @ounces_key else @key
    else => @key
  }
}

// The model numbers, threads and protected names in a text.
pub spec fn shields_in(text: Str, protections: Protections) -> [Shield] {
  find_shields(text, tokenize(text), protections.phrases)
}

// Such a lock holds even with "Metric only" on.
pub spec fn is_locked_as_name(lock: Lock?) -> Bool { lock is not none | some(:already_metric) }

// A finding that so much as touches a shield is locked.
pub spec fn is_locked_by(finding: Finding, shields: [Shield]) -> Bool {
  every shield in shields {
    not shield.span.overlaps(finding.span) or is_locked_as_name(finding.facts.lock)
  }
}

// Whether the words make this a trade size for sure, in a trade that the editor hasn't switched
// off.
pub spec fn is_protected_size(finding: Finding, protections: Protections) -> Bool {
  finding.sighting is some(it) and it.is_sure and not protections.asked_trades.has(it.trade)
}

// A protected size is locked as one unless a shield came first, and any other that was sighted is
// in doubt. Nothing else is locked as a trade size, or shares a list's answer.
pub spec fn heeds_sighting(finding: Finding, protections: Protections) -> Bool {
  (if is_protected_size(finding, protections) {
    finding.facts.lock is some(:trade_size | :model_number | :thread | :phrase)
  } else {
    finding.facts.lock != :trade_size
  })
    and finding.facts.may_be_trade_size == (finding.sighting is not none)
    and (finding.list_key is none or finding.sighting is not none)
}

// Under a heading such as "Model", every finding is locked.
pub spec fn heeds_model_label(finding: Finding, label: Label) -> Bool {
  label.names_model != :surely or is_locked_as_name(finding.facts.lock)
}

spec fn has_key_for_ounces(finding: Finding) -> Bool {
  (finding.ounces_key is none) == (finding.facts.ounces is none)
}

// Each number of a finding is an amount that's written in that place, with the value of its digits.
pub spec fn has_sellers_values(finding: Finding, text: Str, protections: Protections) -> Bool {
  tokens = tokenize(text)
  amounts = find_amounts(text, tokens, find_shields(text, tokens, protections.phrases))
  is_spanned(finding)
    and borrow_units(finding.members)
    and (every token in tokens { has_sellers_digits(token, text) })
    and is_made_of(finding.members, amounts, tokens)
}

// A finding takes in no words before its first number, or after its last unit.
spec fn is_spanned(finding: Finding) -> Bool {
  finding.members.first()?.span.start == finding.span.start
    and finding.members.last()?.span.end == finding.span.end
}

spec fn is_made_of(members: [Member], amounts: [Amount], tokens: [Token]) -> Bool {
  every member in members {
    any amount in amounts {
      stands_for(member, amount, tokens) and is_read_right(amount, tokens)
    }
  }
}

// No two findings overlap, so each can be put in its own place.
spec fn are_apart(findings: [Finding]) -> Bool {
  every later, finding in findings {
    every earlier in 0..later { findings[earlier].span.end <= finding.span.start }
  }
}

pub fn find(
  text: Str,
  category: Str,
  protections: Protections,
  place: Place = Place {},
) -> List<Finding> {
  claim every finding in result { is_locked_by(finding, shields_in(text, protections)) }
  claim are_apart(result)
  claim every finding in result { heeds_sighting(finding, protections) }
  claim every finding in result { has_key_for_ounces(finding) }
  claim every finding in result { heeds_model_label(finding, place.label) }
  claim every finding in result { has_sellers_values(finding, text, protections) }
  claim every finding in result { finding.facts.paired is none }

  var parted = Set<Int>(), findings = find_once(text, category, protections, place)

  // A weak comma mustn't make a size unreadable. Parting a run at its first is often enough, as in
  // "12/3; 25; 50 ft".
  for most in [1, Int.max_value()] {
    stuck = findings
      .filter(it => not it.facts.is_readable)
      .flat_map(it => it.weak_commas[..min(most, it.weak_commas.size)].list())
    if stuck.is_empty() { break }
    for token in stuck { _ = parted.add(token) }
    findings = find_once(text, category, protections, place, parted: parted)
  }

  if not may_differ_literally(text, findings) { return findings }
  literals = find_literally(text, category, protections, place)
  findings.map(finding => with_literal_keys(finding, literals))
}

// No weak comma joins an amount that begins at a `parted` token.
fn find_once(
  text: Str,
  category: Str,
  protections: Protections,
  place: Place,
  parted: Set<Int> = Set(),
) -> List<Finding> {
  claim every finding in result { is_locked_by(finding, shields_in(text, protections)) }
  claim are_apart(result)
  claim every finding in result { heeds_sighting(finding, protections) }
  claim every finding in result { has_key_for_ounces(finding) }
  claim every finding in result { heeds_model_label(finding, place.label) }
  claim every finding in result { has_sellers_values(finding, text, protections) }
  claim every finding in result { finding.facts.paired is none }

  tokens = tokenize(text)
  shields = find_shields(text, tokens, protections.phrases)
  amounts = join_weak_commas(tokens, find_amounts(text, tokens, shields), parted)
  groups = find_sizes(tokens, amounts)
  if groups.is_empty() { return [] }

  has_metric = may_have_metric(text, tokens, shields, amounts)
  twinned = if has_metric { find_twinned(text, groups) } else { Set() }
  scan = Scan(text, category, place, tokens, shields, amounts, twinned: twinned)
  find_in(scan, groups, protections)
}

// The groups that are no figures of speech.
pub fn find_sizes(tokens: [Token], amounts: [Amount]) -> List<Group> {
  proved require are_amounts_in_order(amounts)
  claim every group in result { is_gathered_from(group, amounts, tokens) }
  claim are_groups_in_order(result, tokens)

  find_groups(tokens, amounts).filter(group => not doubts.is_figure_of_speech(tokens, group))
}

pub fn find_in(scan: Scan, take groups: List<Group>, protections: Protections) -> List<Finding> {
  proved require every group in groups { is_gathered_from(group, scan.amounts, scan.tokens) }
  proved require are_tokens_in_order(scan.tokens) and are_groups_in_order(groups, scan.tokens)
  claim every finding in result { is_locked_by(finding, scan.shields) }
  claim are_apart(result)
  claim every finding in result { heeds_sighting(finding, protections) }
  claim every finding in result { has_key_for_ounces(finding) }
  claim every finding in result { heeds_model_label(finding, scan.label) }
  claim every finding in result { is_spanned(finding) and is_drawn_from(finding.members, scan) }
  claim every finding in result { finding.facts.paired is none }

  lists = find_lists(scan.tokens, scan.amounts)
  split_off_limits(scan, lists, edit groups)
  trade_lists = find_trade_lists(scan, lists, groups)
  listed = find_listed(scan, trade_lists)
  loose = find_loose_sides(scan, groups, listed, protections)
  lasts = read_lasts(
    scan,
    groups.filter(
      group => group.members.size >= 3
        and is_first_in_doubt(scan, group, listed.get(group.first_token()))
    ),
  )

  former_keys = find_former_keys(scan, trade_lists, groups)
  proof groups_are_apart(groups, scan.tokens)
  var findings = List<Finding>()
  for at, group in groups {
    invariant findings.size == at and every done, finding in findings {
      finding.members == groups[done].members and is_spanned(finding)
    }

    token = group.first_token()
    var finding = finding_for(
      scan,
      group,
      listed.get(token),
      protections,
      has_loose_side: loose.has(token),
      last_only: lasts.get(token),
    )
    finding.former_keys = former_keys[at]
    findings.push(finding)
  }

  findings
}

spec fn is_drawn_from(members: [Member], scan: Scan) -> Bool {
  borrow_units(members) and every member in members {
    any amount in scan.amounts { stands_for(member, amount, scan.tokens) }
  }
}

fn finding_for(
  scan: Scan,
  group: Group,
  listed: Listed?,
  protections: Protections,
  has_loose_side: Bool = false,
  take last_only: Rest? = none,
) -> Finding {
  claim is_locked_by(result, scan.shields)
  claim heeds_sighting(result, protections)
  claim has_key_for_ounces(result)
  claim heeds_model_label(result, scan.label)
  claim result.facts.paired is none
  claim result.members == group.members and is_spanned(result)
  claim if listed?.sighting.is_sure == true { result.sighting?.is_sure == true }

  span = group.span()
  context = context_of(scan, group.first_token(), group.next_token())

  // Only the cues can rule out a trade size or a doubt, so `TVs 55" and up` is still a screen size.
  cued = read_cues(group.members[0], group.form == :range, context)
  reading = read_sizes(scan, group, 0, context)
  sighting = find_sighting(scan, group, context, cued.limit, listed?.sighting)
  is_trade_size = sighting is some(it) and it.is_sure and not protections.asked_trades.has(it.trade)
  may_be_model_number = doubts.may_be_model_number(scan.text, scan.tokens, group, scan.label)
  facts = Facts {
    lock: lock_for(scan, group, is_trade_size),
    is_readable: not has_loose_side
      and not label_suggests_change(scan.label, group)
      and not group_may_lose_minus(scan, group)
      and group.members.all(member => member.quantity is not none),
    may_be_trade_size: sighting is not none,
    may_be_no_unit: may_be_model_number
      or doubts.may_be_no_unit(scan.tokens, scan.amounts, group, cued.limit),
    may_be_model_number,
    past_first: if is_first_in_doubt(scan, group, listed) {
      read_past_first(scan, group, context, reading)
    } else {
      none
    },
    last_only,
    ounces: doubts.read_ounces(
      group, scan.label.words, context.before, context.after, scan.department,
    ),
    limit: reading.limit,
    may_be_load: group.unit?.kind == :weight and scan.bears_loads,
  }

  key = key_of(scan, context.sentence, group)
  Finding {
    span,
    form: group.form,
    members: group.members,
    facts,
    phrases: reading.phrases,
    sighting,
    key,
    ounces_key: if facts.ounces is none { none } else { key_of_ounces(scan, key) },
    list_key: listed?.key,
    weak_commas: group.amounts[1..].filter(it => it.follows_weak_comma).map(it => it.first),
    is_tight_before: is_tight_before(scan.tokens, group.first_token()),
    is_tight_after: is_tight_after(scan.tokens, group.next_token()),
  }
}

fn is_first_in_doubt(scan: Scan, group: Group, listed: Listed?) -> Bool {
  group.may_start_with_count
    or may_count_contents(scan, group)
    or may_start_with_name(scan.tokens, group, scan.label.words, listed?.key is not none)
}

fn may_count_contents(scan: Scan, group: Group) -> Bool {
  number = leading_number(scan.tokens, group) else return false
  own = context_of(scan, group.first_token(), group.next_token())
  number == 1
    or names_contents(scan.label.words)
    or follows_contents(own.sentence, own.before)
    or joined_context(scan, group) is some(it) and follows_contents(it.sentence, it.before)
}

// The first token of each group that a number may belong to, if that's either a side or the start
// of a run. After a size that's locked, as in `5/8" x 25 / 50 ft hose`, it's the start of a run.
// A stray number before a group may belong to it too.
fn find_loose_sides(
  scan: Scan,
  groups: [Group],
  listed: Map<Int, Listed>,
  protections: Protections,
) -> Set<Int> {
  var loose = Set<Int>()
  for at, group in groups {
    (token, amounts) = (group.first_token(), group.amounts[..])
    if follows_stray(scan, group)
        or (amounts.size - 1).any_below(
          it => is_loose_side(scan.tokens, amounts[it], amounts[it + 1..])
        ) {
      _ = loose.add(token)
    }

    run = groups.get(at + 1) else continue
    last = amounts[amounts.size - 1]
    is_loose = is_loose_side(scan.tokens, last, run.amounts)
      or run.has_weak_comma() and dangles(scan.tokens, last, run.amounts[0])
    if not is_loose { continue }
    if finding_for(scan, group, listed.get(token), protections).facts.lock is none {
      _ = loose.add(token)
      _ = loose.add(run.first_token())
    }
  }

  loose
}

fn follows_stray(scan: Scan, group: Group) -> Bool {
  kind = group.unit?.kind else return false
  at = scan.amounts.partition_point(amount => amount.first < group.first_token())
  at > 0 and is_stray(scan.text, scan.tokens, scan.amounts[at - 1], group.amounts[0], kind)
}

// How a group is read if it's in no list.
pub fn finding_alone(scan: Scan, group: Group) -> Finding {
  finding_for(scan, group, none, Protections {})
}

// That its first number may be a name has no say in what's a trade size, or which answers cover
// one.
pub fn is_clear_alone(scan: Scan, group: Group) -> Bool {
  not group.may_start_with_count
    and decide(finding_alone(scan, group).facts, Answer { starts_with_count: false }) is :convert(_)
}

fn lock_for(scan: Scan, group: Group, is_trade_size: Bool) -> Lock? {
  claim if scan.shields.any(shield => shield.span.overlaps(group.span())) {
    is_locked_as_name(result)
  }

  if scan.shields.first_where(it => it.span.overlaps(group.span())) is some(shield) {
    return match shield.protection {
      :model_number => :model_number
      :thread => :thread
      :phrase => :phrase
    }
  }

  if scan.label.names_model == :surely { return :model_number }
  if is_trade_size { return :trade_size }
  has_metric = scan.has_twins(group.members) or has_metric_aside(scan.tokens, scan.amounts, group)
  if has_metric { :already_metric } else { none }
}

fn is_tight_before(tokens: [Token], first: Int) -> Bool {
  tokens[first].is_joined
    and text_at(tokens, first - 1) == "x"
    and is_joined_at(tokens, first - 1)
    and not is_shape_at(tokens, first - 2, :number)
}

fn is_tight_after(tokens: [Token], next: Int) -> Bool {
  is_joined_at(tokens, next) and (tokens[next].shape is :word | :number | :address)
}
