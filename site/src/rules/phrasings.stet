// Finds the limits that no one word marks, as in "until baby weighs 22 lb". An amount is only read
// this way if its cues have made no limit of it. Otherwise it can only be put in doubt.
import ./bounds { Bound }
import ./codes { is_extent_word }
import ./cues { find_mentions }
import ./limits { Reading }
import ./sentences { Item }

// A weight that's compared or made a condition is a limit, but the words don't say which kind.
pub fn reread_weight(cued: Reading, heading: [Item], before: [Item], is_range: Bool) -> Reading {
  claim result == cued
    or (cued.limit is :plain | :unstated or cued.limit == :minimum and is_range)
      and result.limit == :unclear

  // The top of "a minimum of 22 lb to 220 lb" may be a load.
  if cued.limit == :minimum and is_range { return Reading { ..cued, limit: :unclear } }

  is_weighed = cued.limit == :unstated or cued.limit == :plain and cued.cues.has(:weighs)
  if not is_weighed { return cued }

  // The verb may be on a line above, as in "If your child weighs:".
  is_headed = heading.any(is_weighs) and not before.any(is_weighs)
  warning = if is_headed { warning_in(heading + before) } else { warning_in(before) }
  Reading { limit: :unclear, phrases: ["weighs", warning else return cued] }
}

// The word that makes a condition of what something weighs, or compares it.
fn warning_in(before: [Item]) -> Text? {
  lead = past_own_weight(before)
  verb = try lead.find_last_where(is_weighs)
  condition = lead.first_where(item => item.word() is "if" | "unless" | "until" | "when")
  if condition is some(item) { return item.word() }
  find_mentions(lead[verb..]).first_where(mention => mention.cue == :over)?.phrase
}

fn is_weighs(item: Item) -> Bool { item.word() == "weighs" }

// A sentence that begins with "Weighs" is about the product, but for a later clause that has a
// subject of its own, as in "Weighs 3 lb, but stop if baby weighs 22 lb".
fn past_own_weight(lead: [Item]) -> [Item] {
  if lead.first_where(item => item.part is :word(_))?.word() != "weighs" { return lead }
  verb = lead.find_last_where(is_weighs) else return lead
  if verb == 0 or lead[verb - 1].word() is "" | "and" | "but" | "it" { return lead[..0] }
  clause = lead[..verb].find_last_where(item => item.part == :pause) else 0
  lead[clause..]
}

// A length is a minimum if it's left open above, or if it's how far off something has to be put.
pub fn reread_length(
  cued: Reading,
  label: [Item],
  before: [Item],
  after: [Item],
  bound: Bound?,
  is_range: Bool,
) -> Reading {
  claim result == cued
    or cued.limit is :plain | :unstated and result.limit is :minimum | :window
    or cued.limit == :maximum and result.limit == :unclear

  // What's "within 36 in of" a heater may have to stay that close, or may have to go.
  if cued.limit == :maximum and cued.cues.has(:within) and next_words(after).first() == "of" {
    return Reading { limit: :unclear, phrases: ["within", "of"] }
  }

  is_remote_maximum = cued.limit == :maximum and cued.is_remote
  if cued.limit is not :plain | :unstated and not is_remote_maximum { return cued }
  phrased = if bound == :at_least {
    Reading { limit: :minimum, phrases: [Bound.at_least.sign] }
  } else {
    clearance_in(label, before, after, is_range) else return cued
  }

  // The "max" of `max width 20", mount 28" above` may or may not be about the 28.
  if is_remote_maximum {
    Reading { limit: :unclear, phrases: cued.phrases + phrased.phrases }
  } else {
    phrased
  }
}

pub fn clearance_in(label: [Item], before: [Item], after: [Item], is_range: Bool) -> Reading? {
  words = next_words(after)
  if open_end_in(words) is some(phrase) { return Reading { limit: :minimum, phrases: [phrase] } }

  (position, instruction) =
    (try position_in(words), try (instruction_in(before) else instruction_in(label)))
  Reading { limit: if is_range { :window } else { :minimum }, phrases: [instruction, position] }
}

// The few words after a length. It shares them with its alternatives, as in `28" or 30" above`.
fn next_words(after: [Item]) -> List<Text> {
  var start = 0
  for at, item in after {
    if item.part == :amount(:length) {
      start = at + 1
    } else if item.part != :pause and item.word() is not "or" | "and" | "to" {
      break
    }
  }

  after[start..min(start + 4, after.size)].map(item => item.word())
}

// One word may come first, as in "9 ft ceilings or higher".
fn open_end_in(words: [Text]) -> Text? {
  for at in 0..min(words.size - 1, 2) {
    phrase = "{words[at]} {words[at + 1]}"
    is_up_to = phrase == "and up" and words.get(at + 2) == "to"
    if phrase is "or higher" | "or taller" | "and up" and not is_up_to { return phrase }
    if words[at] == "" { break }
  }

  none
}

// No noun may come first, since the 36 of `hang the 36" mirror above it` is the mirror's size.
fn position_in(words: [Text]) -> Text? {
  first = try words.first()
  is_qualified = is_extent_word(first) or first is "directly" | "space"
  match words[if is_qualified { 1 } else { 0 }..] {
    [word, ..] if word is "above" | "below" | "between" | "behind" => word
    ["in", "front", ..] => "in front"
    else => none
  }
}

fn instruction_in(before: [Item]) -> Text? {
  for at, item in reverse before {
    word = item.word()
    if word is "mount" | "install" | "hang" | "place" | "position" | "ensure" { return word }
    if word == "make" and before.get(at + 1)?.word() == "sure" { return "make sure" }
  }

  none
}
