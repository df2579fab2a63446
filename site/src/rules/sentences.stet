// The fourth stage, which reduces a description to the words round its amounts.
//
// Numbers, units and the signs between them are left out, so a sentence has the same outline before
// and after it's converted. That's why a second run judges what's left just as the first did.
import ./amounts { Amount }
import ./bounds { Bound, bound_before }
import ./codes { is_extent_word }
import ./headings { Headings, headings_after, last_words }
import ./links { find_sharing_links, is_weak_comma, link_between }
import ./spellings { is_side_letter }
import ./tags { is_sentence_end }
import ./tokens { Token, is_bar, is_shape_at, text_at }
import ./units { Kind }

// Ounces may turn out to be a weight or a volume, so those are in one family.
pub type Family = length | load | heat | other

// A `count` is a number of things, as in "6 bottles".
pub type Part = word(Text) | pause | colon | count | amount(Family)

// `token` is the position of the item's first token. An amount's item stands where its unit does,
// so what `is_in_run` comes before it, as the comma and the "or" of "8, 10 or 12 in" do. A
// slash, a plus or a middle dot there is a pause too, but one that `is_light`: it ends no phrase.
pub data Item {
  part: Part,
  token: Int,
  is_in_run: Bool = false,
  is_light: Bool = false,
  // The sign before an amount, or before the run, the sides or the alternatives that it's among.
  bound: Bound? = none,
  // A point after it may have ended the sentence.
  has_point: Bool = false,
}

// `lead` has the words that an abbreviation's point cut off, as in "Min. Ceiling Height". It's no
// part of a key.
pub data Sentence {
  items: List<Item> = [],
  lead: List<Item> = [],
  headings: Headings = Headings {},
}

pub table family_of(kind: Kind) -> Family {
  :length                                    => :length
  :weight or :volume or :pressure or :torque => :load
  :temperature                               => :heat
  else                                       => :other
}

pub fn Item.word(self) -> Str {
  match @part {
    :word(word) => if word == "and or" { "or" } else { word }
    else => ""
  }
}

// The sentence as text, with the amount at `token` spelled out. It's the same wherever that
// sentence appears, and whichever of its other amounts have been converted.
pub fn Sentence.outline(self, token: Int, written: Str) -> Text {
  at = @items.partition_point(item => item.token < token)
  (before, after) = (@items[..at], @items[at..])
  "{outline_of(@headings.nearest)}: {outline_of(before)} [{written}] {outline_of(after)}"
}

fn outline_of(items: [Item]) -> Text {
  var words = List<Str>()
  for item in items {
    if item.part is :word(word) { words.push(word) }
    if item.part is :amount(_) { words.push("#") }
  }

  words.join(" ")
}

// No sentence ends at a token that's `passed`.
pub fn find_sentences(
  text: Str,
  tokens: [Token],
  amounts: [Amount],
  passed: Set<Int> = Set(),
) -> List<Sentence> {
  sharing = find_sharing_links(tokens, amounts)
  var sentences = List<Sentence>(), current = Sentence {}, at = 0, amounts_done = 0
  var start = 0, bound: Bound? = none
  while at < tokens.size {
    if amounts.get(amounts_done) is some(amount) and amount.first == at {
      bound = bound_before(tokens, at) else bound
      if part_for_amount(tokens, amount) is some(part) {
        current.items.push(Item { part, token: at, bound })
      }

      if bound is not none
          and sharing[amounts_done] is none
          and not is_continued(tokens, amounts[amounts_done..]) {
        bound = none
      }

      (at, amounts_done) = (amount.next, amounts_done + 1)
      continue
    }

    if amounts_done > 0 and sharing[amounts_done - 1] is some(:comma | :conjunction | :to) {
      if part_in_run(tokens, at, amounts[amounts_done]) is some(part) {
        current.items.push(Item {
          part,
          token: at,
          is_in_run: true,
          is_light: tokens[at].text is "/" | "+" | "·",
        })
      }
    } else if not ends_sentence(text, tokens, at, current.items) {
      if part_for_token(tokens, at) is some(part) { current.items.push(Item { part, token: at }) }
    } else if passed.has(at) {
      if edit current.items.last() is some(last) { last.has_point = true }
    } else {
      next = Sentence {
        lead: lead_after(text, current, tokens, at),
        headings: headings_after(current, tokens, start, at, sentences),
      }

      if not current.items.is_empty() { sentences.push(current) }
      (current, start) = (next, at + 1)
    }

    at += 1
  }

  sentences.push(current)
  sentences
}

// Whether the first of these amounts goes on to another side or an alternative.
fn is_continued(tokens: [Token], amounts: [Amount]) -> Bool {
  [amount, next, ..] = amounts else return false
  link = link_between(tokens, amount, next)
  link == :times or link == :conjunction and text_at(tokens, next.first - 1) == "or"
}

fn part_for_amount(tokens: [Token], amount: Amount) -> Part? {
  if amount.suffix.kind() is some(kind) { return :amount(family_of(kind)) }
  after = text_at(tokens, amount.next)
  is_linking = after is "x" | "by" | "to" | "up" | "through" | "and" | "or"
    or after == "thru" and is_shape_at(tokens, amount.next + 1, :number)
    or is_side_letter(after)
    or is_extent_word(after)
  if is_shape_at(tokens, amount.next, :word) and not is_linking { :count } else { none }
}

// "And/or" is one item, as "or" is. It has both words, since browsers hold keys that have both.
fn part_in_run(tokens: [Token], at: Int, next: Amount) -> Part? {
  if is_bar(tokens, at) or next.follows_weak_comma and is_weak_comma(tokens, at) { return :pause }
  match tokens[at].text {
    "and" if text_at(tokens, at + 1) == "/" => :word("and or")
    "or" if text_at(tokens, at - 1) == "/" and text_at(tokens, at - 2) == "and" => none
    else => part_for_token(tokens, at)
  }
}

fn part_for_token(tokens: [Token], at: Int) -> Part? {
  token = tokens[at]
  if token.shape is :word | :address {
    return match token.text {
      "x" | "w" | "h" | "d" | "l" | "minus" => none
      "to" if is_range_word(tokens, at) => none
      "min" if is_minutes(tokens, at) => :word("minutes")
      "maximum" => :word("max")
      "minimum" => :word("min")
      else => :word(token.text)
    }
  }

  match token.text {
    ":" | "?" | "=" => :colon
    "," | ";" | "|" | "•" => :pause
    else => none
  }
}

// "10-20°F" comes out as "−12 to −7 °C", and that "to" mustn't change the outline.
fn is_range_word(tokens: [Token], at: Int) -> Bool {
  before = text_at(tokens, at - 1)
  is_shape_at(tokens, at - 1, :number) or before is "°" | "f" | "c" | "℉"
}

fn is_minutes(tokens: [Token], at: Int) -> Bool {
  is_shape_at(tokens, at - 1, :number) or text_at(tokens, at - 1) is "/" | "per"
}

fn ends_sentence(text: Str, tokens: [Token], at: Int, so_far: [Item]) -> Bool {
  token = tokens[at]
  last_word = so_far.last()?.word() else ""
  runs_on = is_shape_at(tokens, at + 1, :word) and not tokens[at + 1].is_capitalized(text)
  match token.shape {
    :markup => is_sentence_end(token)
    :line_break => not runs_on and last_word is not "of" | "is" | "to" | "least" | "than" | "and"
    :mark if token.text == "." => not runs_on and not is_abbreviation(tokens, at - 1)
    else => token.text == "!"
  }
}

// "Max. 50 lb" goes on, but "50 lb max. Folds flat" is two sentences.
fn is_abbreviation(tokens: [Token], at: Int) -> Bool {
  match text_at(tokens, at) {
    "approx" | "wt" | "no" | "cap" | "incl" | "req" => true
    "max" | "min" =>
      not is_shape_at(tokens, at + 2, :word) or names_quantity(text_at(tokens, at + 2))
    else => false
  }
}

pub fn names_quantity(word: Str) -> Bool {
  is_extent_word(word) or word is "load" | "weight" | "capacity" | "clearance" | "distance" | "user"
}

// The clause before this token, if that's a point which may just shorten a word of a label.
fn lead_after(text: Str, ended: Sentence, tokens: [Token], at: Int) -> List<Item> {
  pause = ended.items.find_last_where(item => item.part == :pause)
  clause = if pause is some(it) { ended.items[it + 1..].list() } else { ended.lead + ended.items }
  last = clause.last() else return []
  if tokens[at].text != "." or clause.any(item => item.part is :amount(_)) { return [] }

  is_short = match text_at(tokens, at - 1) {
    // "Turn it to the max." is a whole sentence.
    "max" | "min" => clause.size == 1 or tokens[last.token].is_capitalized(text)
    "ht" | "hgt" | "dist" | "dia" | "rec" | "temp" => true
    else => text_at(tokens, at + 1) == ":"
  }

  if is_short { last_words(clause) } else { [] }
}
