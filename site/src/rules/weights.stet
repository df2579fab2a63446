// Reads a plain "weight". That's the product's own, unless it's a range or a limit comes before it.
import ./bounds { find_bound }
import ./cues { Mention, find_mentions }
import ./limits { Hint, Reading, is_limit }
import ./links { Link }
import ./phrasings { clearance_in }
import ./sentences { Item, Sentence }
import ./spellings { is_unit_word }
import ./tokens { Token }

// The words that introduce a weight, if they're a plain "weight" or the like and no more. Each rule
// counts different ones.
//
// - After one that `is_own`, the weight is the product's own, where "adult weight" may be a limit.
// - After one that `may_be_riders`, it's a load after all if it's a range or follows a limit.
// - One that `may_end_label` may be the rest of a label that a point cut short, as in "Min. Occ.
//   Weight". Only then can the words before that point make a minimum of a weight.
pub table Caption | phrase: Str    | is_own: Bool | may_be_riders: Bool | may_end_label: Bool {
  weight          | "weight"       | true         | true                | true
  weight_range    | "weight range" | false        | true                | false
  wt              | "wt"           | false        | false               | true
  other           | ""             | false        | false               | false
}

fn Caption.of_words(words: [Str]) -> Caption {
  match words {
    ["weight"] => :weight
    ["weight", "range"] => :weight_range
    ["wt"] => :wt
    else => :other
  }
}

// The caption in the clause that these items end with.
pub fn Caption.of_clause(before: [Item]) -> Caption {
  clause = before[(before.find_last_where(it => it.part == :pause) else -1) + 1..]
  var words = List<Str>()
  for item in clause {
    if item.part != :colon { words.push(item.word()) }
  }

  Caption.of_words(words)
}

// A heading or a column's label may name a unit too, as "Weight (lb)" does.
pub fn Caption.of_heading(heading: [Item]) -> Caption {
  Caption.of_words(
    heading.map(it => it.word()).filter(word => word != "" and not is_unit_word(word))
  )
}

// An amount's caption is its clause's, or else its heading's if its line has no words.
pub fn Caption.of(label: [Item], heading: [Item], before: [Item]) -> Caption {
  if before.any(item => item.part is :word(_)) { return Caption.of_clause(before) }
  Caption.of_heading(if heading.is_empty() { label } else { heading })
}

// What a caption that `is_own` says of its amount.
pub const own_weight_hint = Hint { cue: :own_weight, sense: :plain, phrase: Caption.weight.phrase }

// The reading of a weight that's `own` so far, where products bear loads.
pub fn reread_plain_weight(
  own: Reading,
  caption: Caption,
  links: [Link?],
  follows_limit: Bool,
) -> Reading {
  // A limit that other words state stands.
  claim result == own or own.limit is :plain | :unstated

  is_plain = own.limit == :unstated or own.limit == :plain and own.cues is [:own_weight]
  if not is_plain or not caption.may_be_riders { return own }
  if links is [some(:dash | :to)] { return Reading { limit: :window, phrases: [caption.phrase] } }

  has_range = links.any(link => link is some(:dash | :to))
  if follows_limit or has_range { Reading { limit: :unstated } } else { own }
}

// The token from which a plain weight in this sentence follows a limit. `hints` are its items'.
pub fn find_first_limit(
  tokens: [Token],
  label: [Item],
  sentence: Sentence,
  hints: [List<Hint>],
) -> Int? {
  items = sentence.items[..]
  if not items.any(item => item.word() == "weight") { return none }
  is_headed = find_mentions(label).any(is_limit_word)
    or sentence.headings.any_over_list(
      it => it.any(item => item.bound is not none) or marks_limit(it)
    )
  if is_headed { return 0 }

  all = sentence.lead + items
  worded = find_mentions(all).first_where(it => is_limit_word(it) and has_subject(tokens, all, it))
  stated = List
    .filled_by(items.size, at => at)
    .first_where(
      at => items[at].bound is not none or hints[at].any(is_limit) or is_phrased(label, items, at)
    )

  (start, end) = (all[0].token, items[items.size - 1].token)
  signed = find_bound(tokens[start..end])
  [
    worded.map(it => all[it.first].token),
    stated.map(at => items[at].token),
    signed.map(at => start + at),
  ]
    .filter_map(it => it)
    .min()
}

// The "for" of "Suitable for:" marks a limit, but not that of a title such as "Bench for home".
fn marks_limit(heading: [Item]) -> Bool {
  has_colon = heading.any(item => item.part == :colon)
  find_mentions(heading).any(it => is_limit_word(it) and (has_colon or it.cue != :meant_for))
}

// "From" and the like only mark the length that they follow.
pub fn is_limit_word(mention: Mention) -> Bool {
  mention.cue.sense is not :plain | :idle and mention.cue != :away
}

// Whether a word's clause has something for it to limit, as "Max 2 riders" has and "No assembly
// required" hasn't. A number that has no unit may be no item.
fn has_subject(tokens: [Token], items: [Item], mention: Mention) -> Bool {
  opening = items[..mention.first].last_where(it => it.part == :pause) else items[0]
  closing = items[mention.next..].first_where(it => it.part == :pause) else items[items.size - 1]
  tokens[opening.token..=closing.token].any(token => token.shape == :number or token.text == ":")
}

fn is_phrased(label: [Item], items: [Item], at: Int) -> Bool {
  items[at].part == :amount(:length)
    and clearance_in(label, items[..at], items[at + 1..], false) is not none
}
