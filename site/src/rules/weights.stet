// Reads a plain "weight". That's the product's own, unless it's a range or a limit comes before it.
import ./cues { Mention, find_mentions }
import ./limits { Hint, Reading, is_limit }
import ./links { Link }
import ./phrasings { clearance_in }
import ./sentences { Item, Sentence }
import ./spellings { is_unit_word }
import ./tokens { Token }

// The words that introduce an amount: its clause's, or else its heading's if its line has none.
pub fn caption_of(label: [Item], heading: [Item], before: [Item]) -> List<Text> {
  if before.any(item => item.part is :word(_)) { return clause_of(before) }
  words = (if heading.is_empty() { label } else { heading }).map(item => Text(item.word()))
  words.filter(word => word != "" and not is_unit_word(word))
}

pub fn clause_of(before: [Item]) -> List<Text> {
  clause = before[(before.find_last_where(it => it.part == :pause) else -1) + 1..]
  clause.filter(item => item.part != :colon).map(item => Text(item.word()))
}

// The reading of a weight that's `own` so far, where products bear loads.
pub fn reread_plain_weight(
  own: Reading,
  caption: [Text],
  links: [Link?],
  follows_limit: Bool,
) -> Reading {
  // A limit that other words state stands.
  claim result == own or own.limit is :plain | :unstated

  is_plain = own.limit == :unstated or own.limit == :plain and own.phrases == ["weight"]
  if not is_plain or caption is not ["weight"] | ["weight", "range"] { return own }
  if links is [some(:dash | :to)] {
    return Reading { limit: :window, phrases: [caption.join(" ")] }
  }

  has_range = links.any(link => link is some(:dash | :to))
  if follows_limit or has_range { Reading { limit: :unstated } } else { own }
}

// The token from which a plain weight in this sentence follows a limit. `hints` are its items'.
pub fn find_first_limit(
  tokens: [Token],
  label: [Item],
  sentence: Sentence,
  hints: [List<Hint>],
) -> Int? {
  items = sentence.items[..]
  if not items.any(item => item.word() == "weight") { return none }
  headings = sentence.headings()
  is_headed = find_mentions(label).any(is_limit_word)
    or headings.any(it => it.any(item => item.bound is not none) or marks_limit(it))
  if is_headed { return 0 }

  all = sentence.lead + items
  worded = find_mentions(all).first_where(it => is_limit_word(it) and has_subject(tokens, all, it))
  stated = List
    .filled_by(items.size, at => at)
    .first_where(
      at => items[at].bound is not none or hints[at].any(is_limit) or is_phrased(label, items, at)
    )

  // The number after a sign may be no item, as in "Age ≥ 8".
  (start, end) = (all[0].token, items[items.size - 1].token)
  signed = tokens[start..end].find_where(token => token.text is "≥" | "≤")
  [
    worded.map(it => all[it.first].token),
    stated.map(at => items[at].token),
    signed.map(at => start + at),
  ]
    .filter_map(it => it)
    .min()
}

// The "for" of "Suitable for:" marks a limit, but not that of a title such as "Bench for home".
fn marks_limit(heading: [Item]) -> Bool {
  has_colon = heading.any(item => item.part == :colon)
  find_mentions(heading).any(it => is_limit_word(it) and (has_colon or it.cue != :meant_for))
}

// "From" and the like only mark the length that they follow.
pub fn is_limit_word(mention: Mention) -> Bool {
  mention.cue.sense is not :plain | :idle and mention.cue != :away
}

// Whether a word's clause has something for it to limit, as "Max 2 riders" has and "No assembly
// required" hasn't. A number that has no unit may be no item.
fn has_subject(tokens: [Token], items: [Item], mention: Mention) -> Bool {
  opening = items[..mention.first].last_where(it => it.part == :pause) else items[0]
  closing = items[mention.next..].first_where(it => it.part == :pause) else items[items.size - 1]
  tokens[opening.token..=closing.token].any(token => token.shape == :number or token.text == ":")
}

fn is_phrased(label: [Item], items: [Item], at: Int) -> Bool {
  items[at].part == :amount(:length)
    and clearance_in(label, items[..at], items[at + 1..], "", false) is not none
}
