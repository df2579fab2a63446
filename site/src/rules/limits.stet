// Decides which amounts of a sentence are limits. Where the words could be read two ways, it takes
// the reading that rounds safely, or leaves the question to the editor.
import ./bounds { Bound }
import ./cues { Cue, Mention, Sense, find_mentions }
import ./sentences { Family, Item, Sentence }

// A word that bears on an amount, and what it means there. One that `is_remote` is a neighbor's or
// a heading's, or has a comma or several words between it and the amount.
pub data Hint {
  cue: Cue,
  sense: Sense,
  phrase: Text,
  is_after: Bool = false,
  is_remote: Bool = false,
}

// This many words can lie between a cue and an amount that it's close to.
const closeness = 3

// The hints for each of a sentence's items. Only amounts have any.
pub fn find_hints(sentence: Sentence) -> List<List<Hint>> {
  items = sentence.lead + sentence.items
  var hints = List.filled(items.size, List<Hint>())
  mentions = find_mentions(items)
  is_negated = has_negation(items, mentions)
  for at, item in items {
    if item.bound != :at_most { continue }

    // The sign is read as "up to" is, though it's no item.
    sign = Mention { cue: :up_to, phrase: Bound.at_most.sign, first: at, next: at }
    hints[at].push(hint_for(sign, items, at, is_negated, false))
  }

  for mention in mentions {
    if mention.cue.sense == :idle { continue }
    for rank, owner in owners_of(mention, items, hints) {
      hint = hint_for(mention, items, owner, is_negated, rank > 0)
      is_in_lead = mention.first < sentence.lead.size
      hints[owner].push(Hint { ..hint, is_remote: hint.is_remote or is_in_lead })
    }
  }

  hints.remove_range(0, sentence.lead.size)
  inherit(edit hints, sentence)
  hints
}

fn has_negation(items: [Item], mentions: [Mention]) -> Bool {
  items.size.any_below(at => {
    // The "t" is what's left of "don't" and "can't".
    word = items[at].word()
    (word is "not" | "never" | "no" | "t" | "cannot" | "avoid" | "unsafe" | "unsuitable"
        or word is "nothing" | "dont" | "remove")
      and not mentions.any(mention => mention.first <= at < mention.next)
  })
}

// The positions of the amounts that a cue is about.
fn owners_of(mention: Mention, items: [Item], hints: [List<Hint>]) -> List<Int> {
  behind = amount_behind(mention, items)
  ahead = amount_ahead(mention, items)
  is_label = items.get(mention.next)?.part == :colon
  if behind is some(previous) and is_unbroken(items[previous + 1..mention.first]) and not is_label {
    next = ahead else return [previous]
    may_open_sentence = items[previous..mention.first].any(item => item.has_point)
    if not may_open_sentence and not is_unbroken(items[mention.next..next]) { return [previous] }

    // In "min 22 lb max 48 lb" the first amount is spoken for, but in "300 lb max 12 lb" it isn't.
    return if hints[previous].any(is_limit) { [next] } else { [previous, next] }
  }

  if ahead is some(next) { return [next] }
  previous = behind else return []
  is_plain = hints[previous].any(hint => hint.sense == :plain)
  if mention.cue.place == :either and not is_plain { [previous] } else { [] }
}

fn amount_behind(mention: Mention, items: [Item]) -> Int? {
  if mention.cue.place is :before | :just_before { return none }
  at = try items[..mention.first].find_last_where(item => stops(mention, item))
  if items[at].part == :count { none } else { at }
}

fn amount_ahead(mention: Mention, items: [Item]) -> Int? {
  if mention.cue.place == :after { return none }
  at = mention.next + try items[mention.next..].find_where(item => stops(mention, item))

  // A limit holds for every size of a run, however long that is.
  distance =
    items[mention.next..at].count(item => not item.is_in_run or mention.cue.sense == :plain)
  is_too_far = mention.cue.place == :just_before and distance > closeness

  // The weight in "weighs little, can handle 220 lb" is in another clause.
  is_parted = mention.cue.sense == :plain and distance > 1 and items[mention.next..at].any(is_break)
  if is_too_far or is_parted or items[at].part == :count { none } else { at }
}

// "Up to" is used up by the first number that it meets, but "load" passes over all but a load.
fn stops(mention: Mention, item: Item) -> Bool {
  match item.part {
    :amount(family) => mention.cue.suits(family)
    :count => mention.cue.family is none and mention.cue.sense != :window
    else => false
  }
}

fn is_unbroken(between: [Item]) -> Bool {
  between.count(item => not item.is_in_run) <= closeness and not between.any(is_break)
}

fn is_break(item: Item) -> Bool {
  not item.is_in_run and (item.part == :pause or item.word() is "and" | "with" | "but")
}

// A cue `is_shared` if it may just be about the amount before it.
fn hint_for(
  mention: Mention,
  items: [Item],
  owner: Int,
  is_negated: Bool,
  is_shared: Bool,
) -> Hint {
  cue = mention.cue
  is_after = owner < mention.first
  between = if is_after { items[owner + 1..mention.first] } else { items[mention.next..owner] }
  is_remote = between.size > 1 or between.any(is_break)

  // A slip in one of these directions would overstate a load or understate a clearance, so it takes
  // a word that's close and plain. "Not for 250 lb or more" is a maximum.
  is_risky = match items[owner].part {
    :amount(:load) => cue.sense == :lower
    :amount(:length) => cue.sense == :upper
    else => false
  }

  is_turned = is_negated and cue is :up_to | :within | :or_less | :at_least | :or_more
  is_parted = cue.sense == :lower and (is_shared or between.any(is_break))
  is_loose = cue.family is none and (between.size > closeness or cue == :or_more or is_parted)
  sense: Sense = if is_risky and (is_turned or is_loose) { :unsure } else { cue.sense }
  Hint { cue, sense, phrase: mention.phrase, is_after, is_remote }
}

pub fn is_limit(hint: Hint) -> Bool { hint.sense is :upper | :lower | :mild | :unsure }

fn is_settled(hints: [Hint]) -> Bool { hints.any(hint => hint.sense != :window) }

// An amount with no word of its own is read like its neighbor, or else by the heading above it.
fn inherit(edit hints: List<List<Hint>>, sentence: Sentence) {
  items = sentence.items
  for at, item in items {
    :amount(family) = item.part else continue
    if is_settled(hints[at]) { continue }

    // A ≤ is only about its own length, since the next may be a clearance.
    passes_sign = family == :length or item.bound == :at_least
    previous = items[..at].find_last_where(
      other => other.part == item.part and not (passes_sign and other.bound == :at_most)
    ) else continue
    shared = borrow(hints[previous], family, is_alternative(items[previous + 1..at]))
    hints[at] += shared
  }

  has_words = items.any(item => item.part is :word(_))
  for at, item in reverse items {
    :amount(family) = item.part else continue
    if not is_settled(hints[at]) and partner_of(items, at, family) is some(partner) {
      shared = hints[partner].filter(hint => hint.is_after)
      hints[at] += borrow(shared, family, is_alternative(items[at + 1..partner]))
    }

    if is_settled(hints[at]) { continue }

    // A line with no words of its own can only be about its heading.
    headed = hints_from_heading(sentence.headings.nearest, family)
    hints[at] += borrow(headed, family, not has_words)
    if not has(headed, :plain) {
      hints[at] += hints_from_outer(sentence.headings.outer, family)
    }
  }
}

fn is_alternative(between: [Item]) -> Bool { between is [only] and only.word() == "or" }

// Unless they're surely about the same thing, borrowed words can't make an amount plain, or round a
// load up. In "weighs 12 lb, can handle 220 lb" only one is the product's own weight.
fn borrow(hints: [Hint], family: Family, is_same_thing: Bool) -> List<Hint> {
  if is_same_thing { return hints.map(hint => Hint { ..hint, is_remote: true }) }
  is_plain = has(hints, :plain)
  hints.filter(hint => not (is_plain and hint.sense is :plain | :unsure)).map(hint => Hint {
    ..hint,
    sense: if family == :load and hint.sense == :lower { :unsure } else { hint.sense },
    is_remote: true,
  })
}

// The later amount whose words this one shares, as in "4 in behind and 6 in above for ventilation".
fn partner_of(items: [Item], at: Int, family: Family) -> Int? {
  next = at + 1 + try items[at + 1..].find_where(other => other.part == :amount(family))
  link = items[next - 1]
  is_linked = next == at + 1 or link.word() is "and" | "or" | "by" or link.part == :pause
  if is_linked { next } else { none }
}

fn hints_from_heading(heading: [Item], family: Family) -> List<Hint> {
  find_mentions(heading)
    .filter(it => it.cue.suits(family) and it.cue.place != :after and it.cue.sense != :idle)
    .map(it => Hint { cue: it.cue, sense: it.cue.sense, phrase: it.phrase })
}

// A heading that's further off may be over, so it can only round a load down or a length up.
fn hints_from_outer(outer: [Item], family: Family) -> List<Hint> {
  borrow(hints_from_heading(outer, family), family, true)
    .filter(hint => (family, hint.sense) is (:load, :upper) | (:length, :lower))
}

// A column's label bears on every amount in a cell. But it's only surely about one that `is_first`,
// with no words of the cell's own before it.
pub fn hints_from_label(label: [Item], family: Family, is_first: Bool) -> List<Hint> {
  borrow(hints_from_heading(label, family), family, is_first)
}

// What the words make of a group. `unstated` means that they say nothing either way.
pub type Limit = maximum | minimum | window | unclear | plain | unstated

pub data Reading {
  limit: Limit,
  // The cues that gave it this limit. Later rules go by these.
  cues: List<Cue> = [],
  // The seller's words for it, which are only for showing to the editor.
  phrases: List<Text> = [],
  // It's a maximum, and every word that says so is remote.
  is_remote: Bool = false,
}

pub fn read_limit(hints: [Hint], is_range: Bool, is_cold: Bool) -> Reading {
  // No other word can make a plain measurement of a limit, or turn it round without a question.
  claim if hints.any(hint => hint.sense == :upper) { result.limit is :maximum | :unclear }
  claim if hints.any(hint => hint.sense == :lower) { result.limit is :minimum | :unclear }

  limit: Limit = match (has(hints, :upper), has(hints, :lower)) {
    (true, true) => :unclear
    (true, false) => :maximum
    (false, true) => :minimum
    _ if is_range and (has(hints, :window) or has(hints, :mild)) => :window
    _ if has(hints, :mild) => if is_cold { :minimum } else { :maximum }
    _ if has(hints, :plain) => :plain
    _ if has(hints, :unsure) => :unclear
    _ => :unstated
  }

  (cues, phrases) = grounds_for(limit, hints)
  Reading {
    limit,
    cues,
    phrases,
    is_remote: limit == :maximum and hints.all(hint => hint.sense != :upper or hint.is_remote),
  }
}

fn has(hints: [Hint], sense: Sense) -> Bool { hints.any(hint => hint.sense == sense) }

fn grounds_for(limit: Limit, hints: [Hint]) -> (List<Cue>, List<Text>) {
  var cues = List<Cue>(), phrases = List<Text>()
  for hint in hints {
    if not explains(hint.sense, limit) { continue }
    if not cues.has(hint.cue) { cues.push(hint.cue) }
    if not phrases.has(hint.phrase) { phrases.push(hint.phrase) }
  }

  (cues, phrases)
}

table explains(sense: Sense, limit: Limit) -> Bool {
  :upper  | :maximum or :unclear            => true
  :lower  | :minimum or :unclear            => true
  :mild   | :maximum or :minimum or :window => true
  :window | :window                         => true
  :unsure | :unclear                        => true
  :plain  | :plain                          => true
  _       | _                               => false
}
